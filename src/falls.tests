// Downloads through a path whose limit falls, for good or for a while.
import /share/wire { PacketSize, Sizes }
import ./inputs { Distance, LossPercent, PathLimit }
import ./paths { Path, starting_at }
import ./wording { last_check_line }

test "when the limit falls, the download is recut and goes on" (limit: PathLimit, seed: u64) {
  // The first probes may be lost too, so the path waits until 8972 has surely been confirmed.
  path = Path { limits: [(0s, 9000), (2s, limit - 1)], loss_percent: 1, seed }
  outcome = paths.run(path, 2_500_000, Sizes { minimum: 1199, maximum: 8972 })
  expect outcome.has_file and outcome.falls() == [8972] and outcome.limits() == [8972, limit - 1]
}

test "a fall that a lower limit explains doesn't mention a busy port" {
  outcome = paths.run(Path { limits: [(0s, 8972), (500ms, 1472)] }, 1_000_000)
  expect outcome.limits() == [8972, 1472] and outcome.falls() == [8972]
  text = outcome.report.render()
  expect not text.contains("busy port") and text.ends_with(last_check_line(1472, 0, 0))
}

test "a limit that falls during the search is still found" {
  outcome = paths.run(Path { limits: [(0s, 8000), (20ms * each(0..25), 1400)] }, each(0, 300_000))
  expect outcome.has_file and outcome.limits() == [1400]
}

test "the report has the evidence for each limit" {
  path = Path { limits: [(0s, 9000), (500ms, 4000), (6s, 1472)], queue_bytes: 30_000 }
  expect paths.run(path, 5_000_000).report.render() == """
    Download complete.
    5,000,000 of 5,000,000 bytes were acknowledged in 10.542 s, and 515,490 were sent again.
    At 0.040 s, byte 29,596: the limit is 8972 bytes (IP packet 9000).
      The caller asked for nothing larger.
      The caller then acknowledged a packet of 8972 bytes.
    At 2.226 s, byte 521,461: 8972 bytes (IP packet 9000) stopped getting through.
      8 probes of 8972 bytes were lost, each between two small packets that arrived.
      26,829 unacknowledged bytes were recut.
    At 5.264 s, byte 2,491,672: the limit is 4000 bytes (IP packet 4028).
      8 probes of 4001 bytes were lost, each between two small packets that arrived.
      8 packets of 4000 bytes, sent beside those probes, arrived.
      The caller then acknowledged a packet of 4000 bytes.
    At 7.724 s, byte 3,246,162: 4000 bytes (IP packet 4028) stopped getting through.
      8 probes of 4000 bytes were lost, each between two small packets that arrived.
      23,826 unacknowledged bytes were recut.
    At 10.450 s, byte 4,932,910: the limit is 1472 bytes (IP packet 1500).
      8 probes of 1473 bytes were lost, each between two small packets that arrived.
      8 packets of 1472 bytes, sent beside those probes, arrived.
      The caller then acknowledged a packet of 1472 bytes.
    Last check: 0 of 100 probes of 1472 bytes were lost, and 0 of the 200 small packets beside them.

    """
}

test "the file and the last limit are right however the path changes" (
  changes: [(u8, PathLimit)],
  loss_percent: LossPercent,
  seed: u64,
) {
  steps = changes.first_items(5).map(((ticks, limit)) => (4ms * ticks, Int(limit))).sorted()
  limits = [(0s, 9000)] + steps
  outcome = paths.run(Path { limits, loss_percent, jitter: 3ms, seed }, 1_100_000)
  expect outcome.has_file and outcome.has_report and outcome.report.ending == :complete
  expect outcome.limits().last() == min(limits[limits.size - 1].1, 8972)
}

const fall_of_8972 = """
  8972 bytes (IP packet 9000) stopped getting through.
    8 probes of 8972 bytes were lost, each between two small packets that arrived.
  """

test "a fall of four or six seconds is reported, with a round trip of 300 ms" {
  // The download begins a round trip after the first request.
  limits: List<(Duration, Int)> = [(0s, 9000), (1.5s, 1472), (each(5.5s, 7.5s), 9000)]
  path = Path { limits, delay: 150ms, bytes_per_ms: 125_000, queue_bytes: 10_000_000 }
  outcome = paths.run(path, 3_000_000, starting_at(8972))
  expect outcome.report.render().contains(fall_of_8972)
  expect outcome.verdict(8972) == "fell, limit 8972"
}

test "a fall of two and a half seconds is reported, behind a queue that the file has filled" {
  limits: List<(Duration, Int)> = [(0s, 9000), (1.92s, 1472), (4.42s, 9000)]
  path = Path { limits, delay: 40ms, bytes_per_ms: 3750, queue_bytes: 400_000 }
  outcome = paths.run(path, 30_000_000, starting_at(8972))
  expect outcome.report.render().contains(fall_of_8972)
  expect outcome.verdict(8972) == "fell, limit 8972"
}

test "a download that begins during a fall is only ok if no more than that was expected" {
  (start, target, verdict) = each<(PacketSize?, PacketSize, Str)>(
    (8972, 8972, "rose, limit 8972"),
    (none, 8972, "rose, limit 8972"),
    (1472, 1472, "ok, limit 8972"),
  )
  path = Path { limits: [(0s, 1472), (20s, 9000)], delay: 10ms, bytes_per_ms: 1250 }
  expect paths.run(path, 30_000_000, Sizes { ..paths.usual_sizes, start }).verdict(target)
    == verdict
}

type AboveMinimum = PathLimit where it > 1200
type Percent = Int where 0 <= it <= 100

// Whether the path's next fall is reported, if it ends once it has held up the file for just two
// seconds and five round trips. One that comes after the file holds up nothing.
fn reports_fall(path: Path, from: Duration, sizes: Sizes, queue_wait: Duration = 0s) -> Bool {
  var falling = copy path
  falling.limits.push((from, 1200))
  lasting = paths.run(falling, 2_000_000, sizes)
  held_at = lasting.oversized_at.first_where(at => at >= from) else return true
  falling.limits.push((held_at + 2s + (path.delay * 2 + queue_wait) * 5, path.limits[0].1))
  paths.run(falling, 2_000_000, sizes).report.gist().has_fall
}

// It carries 4 Mbit/s.
fn clean_path(limit: AboveMinimum, distance: Distance) -> Path {
  Path { limits: [(0s, limit)], delay: distance.delay(), bytes_per_ms: 500, queue_bytes: 40_000 }
}

test "every fall that holds up the file for two seconds and five round trips is reported" (
  limit: AboveMinimum,
  has_start: Bool,
  percent: Percent,
) {
  distance = each(Distance.all)
  from = distance.round_trip + (4s + distance.round_trip * 20) * percent / 100
  sizes = if has_start { starting_at(limit) } else { paths.usual_sizes }
  expect reports_fall(clean_path(each(limit, 8972), distance), from, sizes)
}

test "a fall is reported though it follows a short one" (percent: Percent) {
  distance = each(Distance.local, :regional, :continental)
  var path = clean_path(8972, distance)
  path.limits.extend([(1s, 1200), (1.1s, 8972)])
  expect reports_fall(path, 1.6s + 8ms * percent, starting_at(8972))
}

test "the wait in a deep queue counts as part of a fall's five round trips" (percent: Percent) {
  path = Path { delay: 10ms, bytes_per_ms: each(125, 500), queue_bytes: each(100_000, 400_000) }
  queue_wait = 1ms * path.queue_bytes / path.bytes_per_ms
  expect reports_fall(path, 20ms + 40ms * percent, starting_at(8972), queue_wait)
}
