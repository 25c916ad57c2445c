// Downloads through a port that other senders keep busy, and that so drops large packets first.
import ./inputs { PathLimit, busy_port }
import ./paths { Path }

type LoadPercent = Int where 80 <= it <= 160

test "a busy port isn't taken for a limit" {
  outcome = paths.run(busy_port(each(120, 150), each(1, 2, 3)), 1_000_000)
  expect outcome.has_file and outcome.has_report and outcome.ended_at < 90s
  expect outcome.limits().filter(limit => limit != 8972) == []
  busy_lines =
    outcome.report.render().count("No lower limit was found. A busy port can do this too.")
  expect busy_lines == outcome.falls().size
}

test "a search that finds no edge gives up, and says so" {
  outcome = paths.run(busy_port(200, 1), 0)
  expect outcome.report.ending == :complete and outcome.ended_at < 1m
  expect outcome.limits() == [] and outcome.report.render().contains("The search didn't finish.")
  expect outcome.report.losses?.size == outcome.report.unsettled_limit
}

test "a limit is found behind a busy port" (seed: u64) {
  outcome = paths.run(Path { ..busy_port(120, seed), limits: [(0s, 1472)] }, 1_000_000)
  expect outcome.has_file and outcome.limits() == [1472]
  expect outcome.report.render()
    .contains("  8 packets of 1472 bytes, sent beside those probes, arrived.\n")
}

test "however busy the port, the only limit that's named is the path's own" (
  limit: PathLimit,
  load_percent: LoadPercent,
  seed: u64,
) {
  path = Path { ..busy_port(load_percent, seed), limits: [(0s, limit)] }
  outcome = paths.run(path, each(0, 200_000))
  expect outcome.has_file and outcome.has_report and outcome.report.ending == :complete
  expect outcome.limits().filter(named => named != limit) == []
  expect outcome.limits().has(limit) or outcome.report.unsettled_limit is not none
}
