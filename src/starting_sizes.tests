// Downloads whose search has a size to try first.
import /share/wire
import ./download { Download }
import ./inputs { Bottleneck, Kilobytes, LagMs, PathLimit, UsualDistance, busy_port }
import ./paths { Path, starting_at }

test "a search that starts at the limit tries no other size but its edge" (limit: PathLimit) {
  outcome = paths.run(Path { limits: [(0s, limit)], delay: 40ms }, 100_000, starting_at(limit))
  expect outcome.limits() == [limit] and outcome.report.entries[0].at < 3s
  expect outcome.trials.all(trial => limit <= trial.size <= limit + 1)
}

test "the starting size never changes the limit or the gist" (
  limit: PathLimit,
  start: PathLimit,
  distance: UsualDistance,
  lag_ms: LagMs,
) {
  path = Path { limits: [(0s, limit)], delay: distance.delay(), lag: 1ms * lag_ms }
  size = each(0, 100_000)
  outcome = paths.run(path, size, starting_at(start))
  expect outcome.has_file and outcome.has_report and outcome.limits() == [limit]
  expect outcome.report.gist() == paths.run(path, size).report.gist()
}

test "a starting size next to the limit, the minimum or the maximum changes no result" {
  path = Path {
    limits: [(0s, each(0, 600, 1199, 1200, 1201, 1472, 8971, 8972, 9000))],
    delay: each(40ms, 2s),
  }

  size = each(0, 500, 20_000)
  start = each(1200, 1201, 1202, 1471, 1472, 1473, 8971, 8972)
  outcome = paths.run(path, size, starting_at(start))
  plain = paths.run(path, size)
  expect outcome.limits() == plain.limits() and outcome.report.gist() == plain.report.gist()
  expect outcome.has_file == plain.has_file and outcome.has_report == plain.has_report
}

test "a path that never changes has one finding, whatever its bottleneck and starting size" (
  bottleneck: Bottleneck,
  other: PathLimit?,
  kilobytes: Kilobytes,
) {
  sizes = starting_at(other else bottleneck.limit)
  outcome = paths.run(bottleneck.path(), kilobytes * 1000, sizes)
  expect outcome.has_file and outcome.limits() == [bottleneck.limit]
  expect outcome.report.entries.size == 1 and outcome.report.unsettled_limit is none
}

test "ordinary loss doesn't make the starting size a limit" (
  limit: PathLimit,
  start: PathLimit,
  seed: u64,
) {
  path = Path { limits: [(0s, limit)], loss_percent: 10, jitter: 3ms, seed }
  outcome = paths.run(path, 60_000, starting_at(start))
  expect outcome.has_file and outcome.limits() == [limit] and outcome.falls().is_empty()
}

test "a busy port doesn't make the starting size a limit" {
  path = busy_port(each(120, 150), each(1, 2, 3))
  outcome = paths.run(path, 200_000, starting_at(each(1200, 1472, 4000, 8972)))
  expect outcome.has_file and outcome.limits().filter(limit => limit != 8972) == []
}

test "a starting size that got through can fall like any other" {
  path = Path { limits: [(0s, 4000), (4s, 1472)] }
  outcome = paths.run(path, 5_000_000, starting_at(each(1200, 1472, 4000)))
  expect outcome.has_file and outcome.falls() == [4000] and outcome.limits().last() == 1472
}

test "the file travels in its starting size from the first byte, and then in nothing smaller" (
  one: PathLimit,
  other: PathLimit,
) {
  start = min(one, other)
  path = Path { limits: [(0s, each(start, max(one, other)))], delay: each(500us, 40ms, 2400ms) }
  sent = paths.run(path, 100_000, starting_at(start)).piece_sizes
  expect sent[0] == start and sent[..sent.size - 1].all(size => size >= start)
}

test "the file waits for its starting size though a probe or two are lost" {
  start = each(1201, 1472, 8972)
  var path = Path { limits: [(0s, start)] }
  for index in 0..3 {
    outcome = paths.run(path, 100_000, starting_at(start))
    expect outcome.piece_sizes[0] == start
    path.lost_numbers.push(outcome.trials[index].probe)
  }
}

test "a starting size that's too big carries no data, and the file soon starts without it" {
  (limit, start) = each((1200, 1201), (1472, 1473), (1472, 8972))
  outcome = paths.run(Path { limits: [(0s, limit)], delay: 40ms }, 100_000, starting_at(start))
  expect outcome.piece_sizes[0] == 1200 and outcome.piece_sizes.all(size => size <= limit)
  expect outcome.report.resent_bytes == 0 and outcome.report.elapsed < 3s
}

test "the file doesn't wait for ever on trials that are unclear" {
  // This caller acknowledges nothing but each trial's first small packet.
  var download = Download.new(100_000, starting_at(1472), 28, 1), now = 0s
  while download.file.ledger.first_unsent == 0 {
    expect now < 5s
    now += 100ms
    download.advance(now)
    while download.next_packet(now) is some(packet) and packet is not :piece(_, _) {
      if packet is :trial(trial) { download.acknowledge([trial.probe - 1], now) }
    }
  }

  expect now == 5s and download.file.ledger.first_unsent == 1200 - wire.piece_overhead
}
