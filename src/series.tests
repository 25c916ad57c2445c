test "a lost probe is a strike only if both small packets arrived" {
  has_leader = each(false, true)
  has_trailer = each(false, true)
  var series = Series.new(1500)
  _ = series.start_trial(11, 1s)
  if has_leader { expect series.acknowledge_companion(10) == 1s }
  if has_trailer { expect series.acknowledge_companion(12) == 1s }

  expect series.judge(100ms, 1099ms) is none
  expect series.judge(100ms, 1100ms) is not none
  strikes = if has_leader and has_trailer { 1 } else { 0 }
  Tally { size, strikes: counted, unclear, refused, .. } = series.tally()
  expect (size, counted, unclear, refused) == (1500, strikes, 1 - strikes, 0)
}

test "repeats, and the small packets of an earlier trial, don't make a strike" {
  var series = Series.new(1500)
  _ = series.start_trial(11, 0s)
  _ = series.judge(100ms, 1s)
  _ = series.start_trial(21, 1s)
  expect series.acknowledge_companion(20) == 1s
  for number in [10, 12] { expect series.acknowledge_companion(number) == 0s }
  for number in [10, 12, 20] { expect series.acknowledge_companion(number) is none }

  _ = series.judge(100ms, 2s)
  expect series.tally().strikes == 0
}

test "a probe that was only late still passes its size" {
  var series = Series.new(1500)
  _ = series.start_trial(11, 0s)
  _ = series.judge(100ms, 1s)
  expect series.is_passed_by(11) and not series.is_passed_by(10) and not series.is_passed_by(12)
}

test "a series only counts refusals of its own probes" {
  var series = Series.new(1500)
  _ = series.start_trial(11, 0s)
  for number in [8, 10, 11, 12] { series.note_refusal(number) }
  expect series.tally().refused == 1
}

// Runs a trial whose probe is lost and whose small packets arrive.
fn Series.lose_probe(edit self, has_witness: Bool) -> TrialState {
  probe = 10 + @probes.size * 10
  witness = if @next_witness == :ahead { probe - 2 } else { probe + 2 }
  if witness < probe { @start_witness(witness, 0s) }
  expect @start_trial(probe, 0s).has_witness_behind == (witness > probe)
  _ = @acknowledge_companion(probe - 1)
  _ = @acknowledge_companion(probe + 1)
  if has_witness { _ = @acknowledge_companion(witness) }
  @judge(100ms, 1s) else panic("the trial is overdue")
}

test "a strike at an edge needs its witness, and each doubt sets one aside, up to eight" {
  (lost_witnesses, trials) = each((0, 1), (1, 1), (2, 2), (16, 9), (40, 9))
  var series = Series.new(1500, is_edge: true)
  for _ in 0..lost_witnesses { _ = series.lose_probe(has_witness: false) }
  for _ in 0..trials {
    expect series.struck.is_empty()
    _ = series.lose_probe(has_witness: true)
  }

  expect series.tally().strikes == 1 and series.tally().unclear == 0
}

test "a witness only goes ahead once one has been lost behind its trial" {
  var series = Series.new(1500, is_edge: true)
  arrivals = [true, false, true, false, false, false, true]
  expect arrivals.map(has_witness => series.lose_probe(has_witness).is_witness_ahead())
    == [false, false, true, false, true, false, true]
}
