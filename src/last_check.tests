// The last check's count and warning, in downloads over simulated paths.
import ./inputs { Bottleneck, LagMs, LossPercent, PathLimit, UsualDistance }
import ./paths { Path }
import ./report { Ending }
import ./wording { last_check_line, warning }

type FaultPercent = Int where 0 <= it <= 60

test "a link that drops every second large packet gets a warning" {
  outcome = paths.run(Path { fault: :every_second }, each(0, 1_000_000))
  expect outcome.has_file and outcome.has_report and outcome.limits() == [8972]
  expect outcome.report.render().ends_with(last_check_line(8972, 50, 0) + warning)
}

test "whatever a path loses, the report ends with what became of the last 100 trials" (
  limit: PathLimit,
  fault_percent: FaultPercent,
  loss_percent: LossPercent,
  lag_ms: LagMs,
  seed: u64,
) {
  path = Path {
    limits: [(0s, limit)],
    fault: :at_random(fault_percent),
    loss_percent,
    jitter: 3ms,
    lag: 1ms * lag_ms,
    seed,
  }

  outcome = paths.run(path, 30_000)
  trials = outcome.trials.last_items(100)
  size = trials[0].size
  probes = trials.count(trial => not outcome.acknowledged.has(trial.probe))
  small =
    trials.sum(trial => [-1, 1].count(side => not outcome.acknowledged.has(trial.probe + side)))
  line = last_check_line(size, probes, small)
  is_warned = F64(probes) - F64(small) / 2.0 >= 15.0
  expect outcome.report.render().ends_with(if is_warned { line + warning } else { line })
  expect trials.all(trial => trial.size == size)
  expect (outcome.report.unsettled_limit else outcome.limits().last()) == size
}

test "a healthy path loses nothing in the last check, which takes under three seconds" {
  path = Path { delay: each(100us, 40ms), jitter: each(0s, 5ms) }
  outcome = paths.run(path, each(0, 1_000_000))
  report = outcome.report
  expect outcome.limits() == [8972] and report.entries.size == 1
  expect report.render().ends_with("a packet of 8972 bytes.\n" + last_check_line(8972, 0, 0))
  expect outcome.ended_at - max(report.elapsed, report.entries[0].at) < 3s
}

test "the last check doesn't get a warning by filling a queue itself" (bottleneck: Bottleneck) {
  report = paths.run(Path { ..bottleneck.path(), is_policed: false }, 0).report
  expect report.losses is some(losses) and losses.probes <= 5
}

test "the warning needs 15 percentage points, and the last check never moves the limit" {
  (probes, small, is_warned) =
    each((15, 0, true), (14, 0, false), (20, 10, true), (20, 11, false), (100, 0, true))
  clean = paths.run(Path {}, 100_000)
  numbers = clean.trials.last_items(100).map(trial => Int(trial.probe))
  lost_numbers = numbers.last_items(probes) + numbers.last_items(small).map(number => number + 1)
  outcome = paths.run(Path { lost_numbers }, 100_000)
  expect outcome.has_report and outcome.report.ending == :complete

  findings = clean.report.render().trim_suffix(last_check_line(8972, 0, 0))
  ending = last_check_line(8972, probes, small) + if is_warned { warning } else { "" }
  expect outcome.report.render() == findings + ending
}

test "a probe of the last check that's only late isn't lost" (
  lag_ms: LagMs,
  distance: UsualDistance,
) {
  report = paths.run(Path { lag: 1ms * lag_ms, delay: distance.delay() }, 0).report
  expect report.render().ends_with(last_check_line(8972, 0, 0))
}

test "a download that stops before or during the last check has no count and no warning" {
  (limits, ending) = each<(List<(Duration, Int)>, Ending)>(
    ([(0s, 1100)], :minimum_dropped),
    ([(0s, 9000), (1s, 0)], :silent),
  )
  report = paths.run(Path { limits }, 100_000).report
  expect report.ending == ending
  expect not report.render().contains("Last check") and not report.render().contains("Warning")
}
