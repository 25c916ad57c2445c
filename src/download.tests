import ./paths { Outcome, Path }

type LossPercent = Int where 0 <= it <= 25
type PathLimit = Int where 1200 <= it <= 8972

fn Outcome.limits(self) -> List<Int> {
  @report.entries.filter_map(entry => if entry.finding is :limit(size, _) { size } else { none })
}

test "a clean path carries each byte once, and then the report" {
  size = each(0, 1, 1171, 1172, 100_000)
  outcome = paths.run(Path {}, size)
  expect outcome.has_file and outcome.has_report and outcome.report.ending == :complete
  expect outcome.report.acknowledged_bytes == size and outcome.report.resent_bytes == 0
}

test "the file arrives despite loss and reordering" (loss_percent: LossPercent, seed: u64) {
  outcome = paths.run(Path { loss_percent, jitter: 8ms, seed }, 60_000)
  expect outcome.has_file and outcome.has_report and outcome.report.ending == :complete
}

test "a download fills a bottleneck, and doesn't flood it" {
  report = paths.run(Path { bytes_per_ms: 1000, queue_bytes: 40_000 }, 3_000_000).report
  expect report.elapsed < 3.6s and report.resent_bytes < 300_000
}

test "a download copes with a round trip that's longer than its first timeout" {
  expect paths.run(Path { delay: 1s }, 50_000).has_file
}

test "a download outlasts a short outage, and gives up on a long one" {
  short = paths.run(Path { limits: [(0s, 9000), (50ms, 0), (10s, 9000)] }, 200_000)
  expect short.has_file and short.report.ending == :complete

  long = paths.run(Path { limits: [(0s, 9000), (50ms, 0)] }, 200_000)
  expect long.report.ending == :silent and 30s < long.report.elapsed < 31s
}

test "a caller can't keep a download open by acknowledging nothing new" {
  var transfer = Download.new(1000, paths.usual_sizes, 28), now = 0s
  while not transfer.is_over(now) {
    now += 10s
    transfer.acknowledge([1 << 40], now)
    transfer.advance(now)
    while transfer.next_packet(now) is not none {}
  }

  expect transfer.report(now).ending == :stalled and now == 10m
}

test "the search finds a path's limit to the byte" (limit: PathLimit) {
  expect paths.run(Path { limits: [(0s, limit)] }, 10_000).limits() == [limit]
}

test "the search works at the ends of its range" {
  (minimum, maximum, limit) = each(
    (512, 65_507, 512),
    (512, 65_507, 65_506),
    (512, 65_507, 65_507),
    (1200, 1200, 9000),
    (1200, 1201, 1200),
    (1200, 1201, 9000),
  )
  outcome = paths.run(Path { limits: [(0s, limit)] }, 10_000, Sizes { minimum, maximum })
  expect outcome.has_file and outcome.limits() == [min(limit, maximum)]
}

test "the file travels in the size that was found" {
  outcome = paths.run(Path { limits: [(0s, 1472)] }, 8_000_000)
  expect outcome.largest_piece == 1472 and outcome.report.entries[0].offset < 8_000_000
}

test "ordinary loss isn't taken for a limit" (limit: PathLimit, seed: u64) {
  outcome = paths.run(Path { limits: [(0s, limit)], loss_percent: 10, jitter: 3ms, seed }, 60_000)
  expect outcome.has_file and outcome.limits() == [limit]
}

test "an outage during the search isn't taken for a limit" {
  start = 10ms * each(0..20)
  path = Path { limits: [(0s, 4000), (start, 0), (start + 3s, 4000)] }
  expect paths.run(path, 60_000).limits() == [4000]
}
