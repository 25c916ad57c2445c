// Downloads through a round-robin bundle, whose losses can keep step with the trials.
import /share/wire { Sizes }
import ./inputs { Kilobytes, PathLimit }
import ./paths { Bundle, Outcome, Path, starting_at }

// The round trip is 20 ms, and the links are fast.
fn path_through(bundle: Bundle, seed: u64) -> Path {
  Path { bundle, delay: 10ms, bytes_per_ms: 125_000, queue_bytes: 10_000_000, seed }
}

test "a bundle of two, three or four gets the warning if one member drops large packets" (
  seed: u64,
) {
  members = each(2, 3, 4)
  path = path_through(Bundle { members, bad: each(0..members), limit: 1472 }, seed)
  outcome = paths.run(path, 3_000_000, starting_at(8972))
  expect outcome.has_file and outcome.report.losses?.size == 8972
  expect outcome.report.gist().has_warning
}

type Members = Int where 2 <= it <= 16
type FewKilobytes = Kilobytes where it <= 200

test "the last check counts a bad member's share of the probes, in any bundle" (
  members: Members,
  kilobytes: FewKilobytes,
  seed: u64,
) {
  // The minimum is too big for that member, so the last check is too, whatever the search finds.
  path = path_through(Bundle { members, bad: each(0..members), limit: 1000 }, seed)
  losses = paths.run(path, kilobytes * 1000).report.losses else panic("there was no last check")
  expect (F64(losses.probes) - 100.0 / F64(members)).abs() <= 2.0 and losses.small == 0
}

// The whole file came, and the report has that limit, with no other finding and no warning.
fn only_finds(outcome: Outcome, limit: Int) -> Bool {
  outcome.verdict(1200) == "ok, limit {limit}" and outcome.report.entries.size == 1
}

test "a dead member isn't taken for a limit, a fall or a dropped minimum" (seed: u64) {
  (members, size, sizes) = each(
    (4, 10_000, starting_at(1472)),
    (3, 100, starting_at(8972)),
    (3, 100_000, Sizes { minimum: 8972, maximum: 8972 }),
  )
  path = path_through(Bundle { members, bad: each(0..members), limit: 0 }, seed)
  expect only_finds(paths.run(path, size, sizes), 8972)
}

test "loss that comes in turn is never blamed on size" (
  kilobytes: FewKilobytes,
  start: PathLimit?,
  seed: u64,
) {
  members = each(2..=8)
  path = path_through(Bundle { members, bad: each(0..members), limit: 0 }, seed)
  sizes = Sizes { minimum: each(1200, start else 8972), maximum: 8972, start }
  expect only_finds(paths.run(path, each(100, kilobytes * 1000), sizes), 8972)
}

fn with_dead_member(members: Int, limit: Int, seed: u64) -> Path {
  path = path_through(Bundle { members, bad: each(0..members), limit: 0 }, seed)
  Path { ..path, limits: [(0s, limit)] }
}

test "a limit of 1472 is found within 30 seconds, though one member of three or four is dead" {
  set_time_limit(120s)
  path = with_dead_member(each(3, 4), 1472, 0)
  var in_time = 0
  for seed in 0..100 {
    outcome = paths.run(Path { ..path, seed: u64(seed) }, 100_000)
    expect only_finds(outcome, 1472)
    if outcome.ended_at < 30s { in_time += 1 }
  }

  expect in_time >= 95
}

test "a dead member of three or more hides no limit" (
  limit: PathLimit,
  kilobytes: FewKilobytes,
  start: PathLimit?,
  seed: u64,
) {
  path = with_dead_member(each(3..=8), limit, seed)
  outcome = paths.run(path, kilobytes * 1000, Sizes { ..paths.usual_sizes, start })
  expect only_finds(outcome, limit) and outcome.ended_at < 1m
}

test "a dead member of three or more hides no lasting fall" (limit: PathLimit, seed: u64) {
  var path = with_dead_member(each(3..=8), 8972, seed)
  path.limits.push((1s, limit - 1))
  outcome = paths.run(path, 2_000_000, Sizes { minimum: 1199, maximum: 8972, start: 8972 })

  // The first probes can all be lost, and a size that never got through isn't a fall.
  verdict = if outcome.oversized_at.is_empty() { "ok" } else { "fell" }
  expect outcome.verdict(1199) == "{verdict}, limit {limit - 1}"
}

// A witness is two packets from its probe, so the two always take the same member.
test "a dead member of two leaves the search unsettled, and nothing is blamed on size" (
  limit: PathLimit,
  kilobytes: FewKilobytes,
  seed: u64,
) {
  outcome = paths.run(with_dead_member(2, limit - 1, seed), kilobytes * 1000, Sizes {
    minimum: 1199,
    maximum: 8972,
  })

  expect outcome.verdict(1199) == "unsettled" and outcome.report.entries.is_empty()
  expect not outcome.report.gist().has_warning
}

test "eight lost probes in a row aren't all one member's" {
  // These once came by chance, and the minimum was said not to get through.
  path = with_dead_member(2, 1199, 5_925_456_341_567_338_192)
  outcome = paths.run(path, 158_000, Sizes { minimum: 1199, maximum: 8972 })
  expect outcome.has_file and outcome.report.entries.is_empty()
}
