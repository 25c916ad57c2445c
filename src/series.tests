test "a lost probe is a strike only if both small packets arrived" {
  has_leader = each(false, true)
  has_trailer = each(false, true)
  var series = Series.new(1500)
  series.start_trial(11, 1s)
  if has_leader { expect series.acknowledge_small(10) == 1s }
  if has_trailer { expect series.acknowledge_small(12) == 1s }

  expect series.judge(100ms, 1099ms) is none
  expect series.judge(100ms, 1100ms) is not none
  strikes = if has_leader and has_trailer { 1 } else { 0 }
  Tally { size, strikes: counted, unclear, refused, .. } = series.tally()
  expect (size, counted, unclear, refused) == (1500, strikes, 1 - strikes, 0)
}

test "repeats, and the small packets of an earlier trial, don't make a strike" {
  var series = Series.new(1500)
  series.start_trial(11, 0s)
  _ = series.judge(100ms, 1s)
  series.start_trial(21, 1s)
  expect series.acknowledge_small(20) == 1s
  for number in [10, 12] { expect series.acknowledge_small(number) == 0s }
  for number in [10, 12, 20] { expect series.acknowledge_small(number) is none }

  _ = series.judge(100ms, 2s)
  expect series.tally().strikes == 0
}

test "a probe that was only late still passes its size" {
  var series = Series.new(1500)
  series.start_trial(11, 0s)
  _ = series.judge(100ms, 1s)
  expect series.is_passed_by(11) and not series.is_passed_by(10) and not series.is_passed_by(12)
}

test "a series only counts refusals of its own probes" {
  var series = Series.new(1500)
  series.start_trial(11, 0s)
  for number in [8, 10, 11, 12] { series.note_refusal(number) }
  expect series.tally().refused == 1
}
