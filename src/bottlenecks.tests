// Downloads through a queue or a policer that they fill themselves.
import /share/wire { Sizes }
import ./inputs { Bottleneck, Kilobytes, PathLimit }
import ./paths { Path }

test "a download fills a bottleneck, and doesn't flood it" {
  report = paths.run(Path { bytes_per_ms: 1000, queue_bytes: 40_000 }, 3_000_000).report
  expect report.elapsed < 3.6s and report.resent_bytes < 300_000
}

test "the file keeps moving through any bottleneck" (bottleneck: Bottleneck) {
  path = bottleneck.path()
  size = 600_000
  outcome = paths.run(path, size)

  // It does no worse than to send one packet of the minimum size at a time, and wait for each.
  one_packet = path.delay * 2 + 1ms * 1200 / path.bytes_per_ms

  // The search costs the file more where even its lost probes take room in the queue.
  search = if path.is_queue_first { 15s } else { 10s }
  expect outcome.has_file and outcome.report.elapsed < search + one_packet * (size / 1171)
}

test "probes don't starve the file where there's only room for one large packet" {
  path = Path {
    bytes_per_ms: 12_500,
    queue_bytes: 10_000,
    delay: 500us,
    is_policed: each(false, true),
  }

  outcome = paths.run(path, 1_000_000)
  expect outcome.has_file and outcome.report.elapsed < 10s
}

test "probes don't starve the file where the round trip is long, or a policer is slow" {
  far = Path { bytes_per_ms: 1250, queue_bytes: 10_000, delay: each(500ms, 2s) }
  expect paths.run(far, 200_000).has_file

  policed = Path { bytes_per_ms: 125, queue_bytes: 70_000, delay: 500us, is_policed: true }
  outcome = paths.run(policed, 2_000_000, Sizes { minimum: 1200, maximum: 65_507 })
  expect outcome.has_file and outcome.report.elapsed < 2m
}

test "a queue that the download keeps full isn't taken for a limit" (limit: PathLimit, spare: u16) {
  outcome = paths.run(Path { limits: [(0s, limit)], queue_bytes: 10_000 + spare }, 1_000_000)
  expect outcome.has_file and outcome.limits() == [limit] and outcome.falls().is_empty()
}

test "a policer that the download itself exhausts isn't taken for a limit" {
  path = Path {
    limits: [(0s, 8971)],
    bytes_per_ms: 125,
    queue_bytes: 20_000,
    delay: 500us,
    is_policed: true,
  }

  outcome = paths.run(path, 2_000_000)
  expect outcome.limits() == [8971] and outcome.falls().is_empty()
}

test "a path that never changes has one finding, whatever its bottleneck" (
  bottleneck: Bottleneck,
  kilobytes: Kilobytes,
) {
  outcome = paths.run(bottleneck.path(), kilobytes * 1000)
  expect outcome.has_file and outcome.limits() == [bottleneck.limit]
  expect outcome.report.entries.size == 1 and outcome.report.unsettled_limit is none
}

test "the search ends though each lost probe holds up the small packet behind it" {
  path = Path { limits: [(0s, 1472)], bytes_per_ms: 125, delay: 10ms, is_queue_first: true }
  expect paths.run(path, 0).limits() == [1472]
}

test "a limit is found if a probe and its witness leave no room for a small packet" {
  path = Path {
    limits: [(0s, each(4975..4995))],
    bytes_per_ms: 125,
    queue_bytes: 10_000,
    delay: 500us,
    is_policed: each(false, true),
    is_queue_first: true,
  }

  expect paths.run(path, 0).limits() == [path.limits[0].1]
}
