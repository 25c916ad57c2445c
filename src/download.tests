import ./inputs { Bottleneck, Kilobytes, LagMs, LossPercent, PathLimit, UsualDistance, busy_port }
import ./paths { Path }
import ./wording { last_check_line, warning }

type LoadPercent = Int where 80 <= it <= 160

test "a clean path carries each byte once, and then the report" {
  size = each(0, 1, 1171, 1172, 100_000)
  outcome = paths.run(Path {}, size)
  expect outcome.has_file and outcome.has_report and outcome.report.ending == :complete
  expect outcome.report.acknowledged_bytes == size and outcome.report.resent_bytes == 0
}

test "the file arrives despite loss and reordering" (loss_percent: LossPercent, seed: u64) {
  outcome = paths.run(Path { loss_percent, jitter: 8ms, seed }, 60_000)
  expect outcome.has_file and outcome.has_report and outcome.report.ending == :complete
}

test "a download fills a bottleneck, and doesn't flood it" {
  report = paths.run(Path { bytes_per_ms: 1000, queue_bytes: 40_000 }, 3_000_000).report
  expect report.elapsed < 3.6s and report.resent_bytes < 300_000
}

test "a download copes with a round trip that's longer than its first timeout" {
  expect paths.run(Path { delay: 1s }, 50_000).has_file
}

test "a download outlasts a short outage, and gives up on a long one" {
  short = paths.run(Path { limits: [(0s, 9000), (50ms, 0), (10s, 9000)] }, 200_000)
  expect short.has_file and short.report.ending == :complete and short.falls().is_empty()

  long = paths.run(Path { limits: [(0s, 9000), (50ms, 0)] }, 200_000)
  expect long.report.ending == :silent and 30s < long.report.elapsed < 31s
}

test "a caller can't keep a download open by acknowledging nothing new" {
  var transfer = Download.new(1000, paths.usual_sizes, 28, 1), now = 0s
  while not transfer.is_over(now) {
    now += 10s
    transfer.acknowledge([1 << 40], now)
    transfer.advance(now)
    while transfer.next_packet(now) is not none {}
  }

  expect transfer.report(now).ending == :stalled and now == 10m
}

test "the search finds a path's limit to the byte" (limit: PathLimit) {
  expect paths.run(Path { limits: [(0s, limit)] }, 10_000).limits() == [limit]
}

test "the search works at the ends of its range" {
  (minimum, maximum, limit) = each(
    (512, 65_507, 512),
    (512, 65_507, 65_506),
    (512, 65_507, 65_507),
    (1200, 1200, 9000),
    (1200, 1201, 1200),
    (1200, 1201, 9000),
  )
  outcome = paths.run(Path { limits: [(0s, limit)] }, 10_000, Sizes { minimum, maximum })
  expect outcome.has_file and outcome.limits() == [min(limit, maximum)]
}

test "the file travels in the size that was found" {
  outcome = paths.run(Path { limits: [(0s, 1472)] }, 8_000_000)
  expect outcome.largest_piece == 1472 and outcome.report.entries[0].offset < 8_000_000
}

test "ordinary loss isn't taken for a limit" (limit: PathLimit, seed: u64) {
  outcome = paths.run(Path { limits: [(0s, limit)], loss_percent: 10, jitter: 3ms, seed }, 60_000)
  expect outcome.has_file and outcome.limits() == [limit] and outcome.falls().is_empty()
}

test "an outage during the search isn't taken for a limit" {
  start = 10ms * each(0..20)
  path = Path { limits: [(0s, 4000), (start, 0), (start + 3s, 4000)] }
  expect paths.run(path, 60_000).limits() == [4000]
}

test "when the limit falls, the download is recut and goes on" (limit: PathLimit, seed: u64) {
  // The first probes may be lost too, so the path waits until 8972 has surely been confirmed.
  path = Path { limits: [(0s, 9000), (2s, limit - 1)], loss_percent: 1, seed }
  outcome = paths.run(path, 2_500_000, Sizes { minimum: 1199, maximum: 8972 })
  expect outcome.has_file and outcome.falls() == [8972] and outcome.limits() == [8972, limit - 1]
}

test "a fall that a lower limit explains doesn't mention a busy port" {
  outcome = paths.run(Path { limits: [(0s, 8972), (500ms, 1472)] }, 1_000_000)
  expect outcome.limits() == [8972, 1472] and outcome.falls() == [8972]
  text = outcome.report.render()
  expect not text.contains("busy port") and text.ends_with(last_check_line(1472, 0, 0))
}

test "a limit that falls during the search is still found" {
  outcome = paths.run(Path { limits: [(0s, 8000), (20ms * each(0..25), 1400)] }, each(0, 300_000))
  expect outcome.has_file and outcome.limits() == [1400]
}

test "the report has the evidence for each limit" {
  path = Path { limits: [(0s, 9000), (500ms, 4000), (6s, 1472)], queue_bytes: 30_000 }
  expect paths.run(path, 5_000_000).report.render() == """
    Download complete.
    5,000,000 of 5,000,000 bytes were acknowledged in 10.542 s, and 515,490 were sent again.
    At 0.040 s, byte 29,596: the limit is 8972 bytes (IP packet 9000).
      The caller asked for nothing larger.
      The caller then acknowledged a packet of 8972 bytes.
    At 2.226 s, byte 521,461: 8972 bytes (IP packet 9000) stopped getting through.
      8 probes of 8972 bytes were lost, each between two small packets that arrived.
      26,829 unacknowledged bytes were recut.
    At 5.264 s, byte 2,491,672: the limit is 4000 bytes (IP packet 4028).
      8 probes of 4001 bytes were lost, each between two small packets that arrived.
      8 packets of 4000 bytes, sent beside those probes, arrived.
      The caller then acknowledged a packet of 4000 bytes.
    At 7.724 s, byte 3,246,162: 4000 bytes (IP packet 4028) stopped getting through.
      8 probes of 4000 bytes were lost, each between two small packets that arrived.
      23,826 unacknowledged bytes were recut.
    At 10.450 s, byte 4,932,910: the limit is 1472 bytes (IP packet 1500).
      8 probes of 1473 bytes were lost, each between two small packets that arrived.
      8 packets of 1472 bytes, sent beside those probes, arrived.
      The caller then acknowledged a packet of 1472 bytes.
    Last check: 0 of 100 probes of 1472 bytes were lost, and 0 of the 200 small packets beside them.

    """
}

test "a path that drops the minimum ends the download, and the caller is told" {
  outcome = paths.run(Path { limits: [(0s, 9000), (each(0s, 100ms), 1000)] }, 300_000)
  expect not outcome.has_file and outcome.has_report and outcome.report.ending == :minimum_dropped
  expect outcome.report.render().contains("8 probes of 1200 bytes were lost")
}

test "a path that grows is noticed within a long download, or else at its end" {
  path = Path { limits: [(0s, 1472), (9s, 4000)], bytes_per_ms: 100, queue_bytes: 12_000 }
  long = paths.run(path, 5_000_000)
  expect long.limits() == [1472, 4000] and long.largest_piece == 4000

  short = paths.run(path, 1_000_000)
  expect short.limits() == [1472, 4000] and short.largest_piece == 1472
}

test "a queue that the download keeps full isn't taken for a limit" (limit: PathLimit, spare: u16) {
  outcome = paths.run(Path { limits: [(0s, limit)], queue_bytes: 10_000 + spare }, 1_000_000)
  expect outcome.has_file and outcome.limits() == [limit] and outcome.falls().is_empty()
}

test "the file and the last limit are right however the path changes" (
  changes: [(u8, PathLimit)],
  loss_percent: LossPercent,
  seed: u64,
) {
  steps = changes.first_items(5).map(((ticks, limit)) => (4ms * ticks, Int(limit))).sorted()
  limits = [(0s, 9000)] + steps
  outcome = paths.run(Path { limits, loss_percent, jitter: 3ms, seed }, 1_100_000)
  expect outcome.has_file and outcome.has_report and outcome.report.ending == :complete
  expect outcome.limits().last() == min(limits[limits.size - 1].1, 8972)
}

test "a limit that never stops changing ends the download before its report grows too long" {
  var transfer = Download.new(1000, paths.usual_sizes, 28, 1)
  for index in 0..max_entries {
    transfer.advance(0s)
    expect transfer.closing is none
    transfer.record(:limit(1200 + index % 2, none), 0s)
  }

  transfer.advance(0s)
  expect transfer.report(0s).ending == :unstable
}

test "acknowledging a probe before it's sent confirms nothing" {
  var transfer = Download.new(100_000, paths.usual_sizes, 28, 1)
  transfer.acknowledge([0, 1, 2], 0s)
  expect transfer.next_packet(0s) == :trial(Probe { number: 1, size: 8972 })
  transfer.advance(1ms)
  expect transfer.prober.limit == 1200

  transfer.acknowledge([1], 2ms)
  expect transfer.prober.limit == 8972
}

test "a report that cuts the search short gives the size that was in use" {
  // With no data queued ahead of its probes, the search tries 8972, 5086 and 3143 by the outage.
  report = paths.run(Path { limits: [(0s, 4000), (330ms, 0)] }, 0).report
  expect report.ending == :silent and report.entries.is_empty() and report.unsettled_limit == 3143
  expect paths.run(Path { limits: [(0s, 4000)] }, 200_000).report.unsettled_limit is none
}

test "probes don't starve the file where there's only room for one large packet" {
  path = Path {
    bytes_per_ms: 12_500,
    queue_bytes: 10_000,
    delay: 500us,
    is_policed: each(false, true),
  }

  outcome = paths.run(path, 1_000_000)
  expect outcome.has_file and outcome.report.elapsed < 10s
}

test "nor do they where the round trip, or a check, takes longer than the time between checks" {
  far = Path { bytes_per_ms: 1250, queue_bytes: 10_000, delay: each(500ms, 2s) }
  expect paths.run(far, 200_000).has_file

  policed = Path { bytes_per_ms: 125, queue_bytes: 70_000, delay: 500us, is_policed: true }
  outcome = paths.run(policed, 2_000_000, Sizes { minimum: 1200, maximum: 65_507 })
  expect outcome.has_file and outcome.report.elapsed < 2m
}

test "the file keeps moving through any bottleneck" (bottleneck: Bottleneck) {
  path = bottleneck.path()
  size = 600_000
  outcome = paths.run(path, size)

  // It does no worse than to send one packet of the minimum size at a time, and wait for each.
  one_packet = path.delay * 2 + 1ms * 1200 / path.bytes_per_ms

  // The search costs the file more where even its lost probes take room in the queue.
  search = if path.is_queue_first { 15s } else { 10s }
  expect outcome.has_file and outcome.report.elapsed < search + one_packet * (size / 1171)
}

test "a policer that the download itself exhausts isn't taken for a limit" {
  path = Path {
    limits: [(0s, 8971)],
    bytes_per_ms: 125,
    queue_bytes: 20_000,
    delay: 500us,
    is_policed: true,
  }

  outcome = paths.run(path, 2_000_000)
  expect outcome.limits() == [8971] and outcome.falls().is_empty()
}

test "a path that never changes has one finding, whatever its bottleneck" (
  bottleneck: Bottleneck,
  kilobytes: Kilobytes,
) {
  outcome = paths.run(bottleneck.path(), kilobytes * 1000)
  expect outcome.has_file and outcome.limits() == [bottleneck.limit]
  expect outcome.report.entries.size == 1 and outcome.report.unsettled_limit is none
}

test "the search ends though each lost probe holds up the small packet behind it" {
  path = Path { limits: [(0s, 1472)], bytes_per_ms: 125, delay: 10ms, is_queue_first: true }
  expect paths.run(path, 0).limits() == [1472]
}

test "a limit is found if a probe and its witness leave no room for a small packet" {
  path = Path {
    limits: [(0s, each(4975..4995))],
    bytes_per_ms: 125,
    queue_bytes: 10_000,
    delay: 500us,
    is_policed: each(false, true),
    is_queue_first: true,
  }

  expect paths.run(path, 0).limits() == [path.limits[0].1]
}

test "large packets that are only slower than small ones aren't taken for lost" {
  outcome = paths.run(Path { delay: 500us, lag: each(100ms, 300ms) }, 100_000)
  expect outcome.report.ending == :complete and outcome.limits() == [8972]
}

test "the file and the limit are right if large packets lag by up to a second" (
  limit: PathLimit,
  distance: UsualDistance,
  lag_ms: LagMs,
) {
  path = Path { limits: [(0s, limit)], delay: distance.delay(), lag: 1ms * lag_ms }
  outcome = paths.run(path, each(0, 100_000))
  expect outcome.has_file and outcome.has_report and outcome.limits() == [limit]
  expect outcome.report.entries.size == 1 and outcome.report.unsettled_limit is none
}

test "a busy port isn't taken for a limit" {
  outcome = paths.run(busy_port(each(120, 150), each(1, 2, 3)), 1_000_000)
  expect outcome.has_file and outcome.has_report and outcome.ended_at < 90s
  expect outcome.limits().filter(limit => limit != 8972) == []
  busy_lines =
    outcome.report.render().count("No lower limit was found. A busy port can do this too.")
  expect busy_lines == outcome.falls().size
}

test "a search that finds no edge gives up, and says so" {
  outcome = paths.run(busy_port(200, 1), 0)
  expect outcome.report.ending == :complete and outcome.ended_at < 1m
  expect outcome.limits() == [] and outcome.report.render().contains("The search didn't finish.")
  expect outcome.report.losses?.size == outcome.report.unsettled_limit
}

test "a limit is found behind a busy port" (seed: u64) {
  outcome = paths.run(Path { ..busy_port(120, seed), limits: [(0s, 1472)] }, 1_000_000)
  expect outcome.has_file and outcome.limits() == [1472]
  expect outcome.report.render()
    .contains("  8 packets of 1472 bytes, sent beside those probes, arrived.\n")
}

test "a file that fits is complete, though the minimum doesn't get through" {
  report = paths.run(Path { limits: [(0s, 1100)] }, each(0, 500)).report
  expect report.ending == :complete and report.entries.size == 1
  expect report.entries[0].finding is :minimum_dropped(_)
  expect report.render().ends_with(last_check_line(1200, 100, 0) + warning)
}

test "however busy the port, the only limit that's named is the path's own" (
  limit: PathLimit,
  load_percent: LoadPercent,
  seed: u64,
) {
  path = Path { ..busy_port(load_percent, seed), limits: [(0s, limit)] }
  outcome = paths.run(path, each(0, 200_000))
  expect outcome.has_file and outcome.has_report and outcome.report.ending == :complete
  expect outcome.limits().filter(named => named != limit) == []
  expect outcome.limits().has(limit) or outcome.report.unsettled_limit is not none
}

test "the last check follows a search that ran out of time" {
  // This caller acknowledges nothing but each trial's first small packet.
  var transfer = Download.new(0, paths.usual_sizes, 28, 1), now = 0s
  while transfer.closing is none {
    while transfer.next_packet(now) is some(packet) {
      if packet is :trial(probe) { transfer.acknowledge([probe.number - 1], now) }
    }

    now += 1s
    transfer.advance(now)
  }

  report = transfer.report(now)
  expect report.ending == :complete and report.unsettled_limit == 1200 and report.elapsed == 0s
  expect report.render().ends_with(last_check_line(1200, 100, 100) + warning)
}
