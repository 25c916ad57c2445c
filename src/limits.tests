// The limits that downloads find, on paths that have no other fault than loss, delay or an outage.
import /share/wire { Sizes }
import ./inputs { LagMs, PathLimit, UsualDistance }
import ./paths { Path }

test "the search finds a path's limit to the byte" (limit: PathLimit) {
  expect paths.run(Path { limits: [(0s, limit)] }, 10_000).limits() == [limit]
}

test "the search works at the ends of its range" {
  (minimum, maximum, limit) = each(
    (512, 65_507, 512),
    (512, 65_507, 65_506),
    (512, 65_507, 65_507),
    (1200, 1200, 9000),
    (1200, 1201, 1200),
    (1200, 1201, 9000),
  )
  outcome = paths.run(Path { limits: [(0s, limit)] }, 10_000, Sizes { minimum, maximum })
  expect outcome.has_file and outcome.limits() == [min(limit, maximum)]
}

test "the file travels in the size that was found" {
  outcome = paths.run(Path { limits: [(0s, 1472)] }, 8_000_000)
  expect outcome.largest_piece == 1472 and outcome.report.entries[0].offset < 8_000_000
}

test "ordinary loss isn't taken for a limit" (limit: PathLimit, seed: u64) {
  outcome = paths.run(Path { limits: [(0s, limit)], loss_percent: 10, jitter: 3ms, seed }, 60_000)
  expect outcome.has_file and outcome.limits() == [limit] and outcome.falls().is_empty()
}

test "an outage during the search isn't taken for a limit" {
  start = 10ms * each(0..20)
  path = Path { limits: [(0s, 4000), (start, 0), (start + 3s, 4000)] }
  expect paths.run(path, 60_000).limits() == [4000]
}

test "large packets that are only slower than small ones aren't taken for lost" {
  outcome = paths.run(Path { delay: 500us, lag: each(100ms, 300ms) }, 100_000)
  expect outcome.report.ending == :complete and outcome.limits() == [8972]
}

test "the file and the limit are right if large packets lag by up to a second" (
  limit: PathLimit,
  distance: UsualDistance,
  lag_ms: LagMs,
) {
  path = Path { limits: [(0s, limit)], delay: distance.delay(), lag: 1ms * lag_ms }
  outcome = paths.run(path, each(0, 100_000))
  expect outcome.has_file and outcome.has_report and outcome.limits() == [limit]
  expect outcome.report.entries.size == 1 and outcome.report.unsettled_limit is none
}

test "a path that grows is noticed within a long download, or else at its end" {
  path = Path { limits: [(0s, 1472), (9s, 4000)], bytes_per_ms: 100, queue_bytes: 12_000 }
  long = paths.run(path, 5_000_000)
  expect long.limits() == [1472, 4000] and long.largest_piece == 4000

  short = paths.run(path, 1_000_000)
  expect short.limits() == [1472, 4000] and short.largest_piece == 1472
}
