type Trip {
  prober: Prober,
  round_trip: RoundTrip = RoundTrip.new(),
  number: Size = 0,
  probes: List<Size> = [],  // the numbers of those that were sent
  now: Duration = 0s,
}

// Sends the next trial, after any spacers.
fn Trip.start_trial(edit self) -> Trial {
  loop {
    packet = @prober.next_packet(@number, @now) else panic("no trial was due")
    @number = packet.next_number()
    :trial(trial) = packet else continue
    @probes.push(trial.probe)
    return trial
  }
}

// Sends the next trial, acknowledges the packets that arrive, and waits out the rest.
fn Trip.run_trial(edit self, leader: Bool, probe: Bool, trailer: Bool) {
  sent = @start_trial()
  if leader { _ = @prober.acknowledge_companion(sent.probe - 1) }
  if probe { _ = @prober.acknowledge_probe(sent.probe) }
  if trailer { _ = @prober.acknowledge_companion(sent.probe + 1) }
  if sent.has_witness_behind { _ = @prober.acknowledge_companion(sent.probe + 2) }
  @number += 10  // These are left for the file's pieces.
  @now += 1m
  @prober.judge(edit @round_trip, @now)
  _ = @prober.advance(@now)
}

// The limit has settled at 9000, and then a piece has gone missing.
fn in_doubt() -> Trip {
  var trip = Trip { prober: Prober.new(Sizes { minimum: 1200, maximum: 9000 }, 1) }
  for _ in 0..2 { trip.run_trial(true, true, true) }
  expect trip.prober.is_settled() and trip.prober.limit == 9000
  trip.prober.note_loss(trip.number - 1, trip.round_trip, trip.now)
  trip
}

test "the limit falls at the eighth strike, and not before" {
  var trip = in_doubt()
  for _ in 0..8 {
    expect trip.prober.limit == 9000
    trip.run_trial(true, false, true)
  }

  expect trip.prober.limit == 1200
}

test "probes that are lost along with a small packet never lower the limit" {
  var trip = in_doubt()
  (leader, trailer) = each((false, false), (true, false), (false, true))
  for _ in 0..50 { trip.run_trial(leader, false, trailer) }
  expect trip.prober.limit == 9000
}

test "one probe or full-size piece that arrives clears the strikes" {
  var trip = in_doubt()
  lost = trip.number - 1
  for _ in 0..7 { trip.run_trial(true, false, true) }

  // An older piece, or a smaller one, shows nothing.
  _ = trip.prober.acknowledge_piece(lost - 1, 9000)
  _ = trip.prober.acknowledge_piece(trip.probes[2] + 4, 8999)
  expect not trip.prober.is_settled()

  if each(true, false) {
    trip.run_trial(true, true, true)
  } else {
    _ = trip.prober.acknowledge_piece(trip.probes[2] + 5, 9000)
  }

  expect trip.prober.is_settled() and trip.prober.limit == 9000
}

test "a timeout that has backed off doesn't put off the next verification" {
  var trip = in_doubt()
  trip.round_trip.measure(20ms)
  probed_at = trip.now
  trip.run_trial(true, true, true)
  for _ in 0..8 { trip.round_trip.back_off() }
  trip.prober.note_loss(trip.number, trip.round_trip, probed_at + 1.1s)
  expect trip.prober.verifier.trials is not none
}

test "a review doesn't clear a verification's strikes" {
  var trip = in_doubt()
  for _ in 0..7 { trip.run_trial(true, false, true) }
  trip.prober.review()
  trip.run_trial(true, false, true)
  expect trip.prober.limit == 1200
}

test "a probe from before a fall confirms nothing after it" {
  var trip = in_doubt()
  for _ in 0..8 { trip.run_trial(true, false, true) }
  for number in 0..trip.number { _ = trip.prober.acknowledge_probe(number) }
  expect trip.prober.limit == 1200
}

test "a size isn't reported as too big if one of its probes turns up late" {
  var trip = Trip { prober: Prober.new(Sizes { minimum: 1200, maximum: 1201 }, 1) }
  for _ in 0..8 { trip.run_trial(true, false, true) }
  verification = trip.start_trial()
  expect verification.size == 1200

  expect trip.prober.acknowledge_probe(trip.probes[each(0, 7)]) is none
  expect trip.prober.acknowledge_probe(verification.probe) is none
  expect trip.prober.limit == 1201
}

test "a second fall only gives up the search if a size got through after a strike" {
  var trip = in_doubt()
  for _ in 0..8 { trip.run_trial(true, false, true) }
  is_erratic = each(false, true)
  if is_erratic { trip.run_trial(true, false, true) }
  trip.run_trial(true, true, true)
  expect trip.prober.limit == 5100

  trip.prober.note_loss(trip.number, trip.round_trip, trip.now)
  for _ in 0..8 { trip.run_trial(true, false, true) }
  expect trip.prober.limit == 1200 and not trip.prober.is_settled()
  expect trip.prober.is_idle() == is_erratic

  trip.prober.review()
  expect not trip.prober.is_idle()
}
