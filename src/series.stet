// The trials of one size. A trial is three packets sent back to back: a small one, a probe of that
// size, and another small one. They meet the same queues and outages, so if only the probe is lost,
// that's a *strike* against its size. If a small one is lost too, the trial says nothing.
//
// A full queue makes strikes too, but it has no *edge*, where one size arrives and one byte more
// doesn't. So each trial of an edge has a fourth packet, its *witness*, which is one byte smaller
// than the probe, and a strike needs that to arrive too. A trial that's no strike even though its
// witness went ahead of it is a *doubt*.
import /share/wire { PacketSize }
import ./round_trip { RoundTrip }
import ./trial { Trial, leader_of, probe_from, trailer_of, witness_ahead_of, witness_behind_of }

// If a tenth of all packets are lost, this many strikes come by chance once in a hundred million.
pub const strikes_to_conclude = 8

// Where both sizes are often lost, it's about an even chance which of them arrives next. So for
// each doubt, up to this many, a later strike is set aside.
const max_set_aside = 8

// A trial that was sent, and which of the packets beside its probe have been acknowledged.
pub data TrialState {
  probe: Size,
  sent_at: Duration,
  witness: Size? = none,
  has_leader: Bool = false,
  has_trailer: Bool = false,
  has_witness: Bool = false,
}

fn TrialState.is_witness_ahead(self) -> Bool { @witness is some(number) and number < @probe }

pub fn TrialState.is_doubt(self) -> Bool {
  @is_witness_ahead() and not (@has_witness and @has_leader and @has_trailer)
}

// A queue may only have room for whichever large packet comes first. That's the probe, so that its
// witness can't cause a strike. But when a witness is lost behind its trial, the next one goes
// ahead.
pub type WitnessTurn = behind | ahead | sent(number: Size)

pub data Tally {
  size: PacketSize,
  strikes: Size,
  unclear: Size,  // trials that lost a small packet too
  // probes that this machine wouldn't send, as when they're too big for its own link
  refused: Size,
  struck: ProofOnly<List<Int>>,  // the numbers of the probes that were strikes
}

pub type Series {
  pub readonly size: PacketSize,
  pub readonly is_edge: Bool,
  pub readonly probes: Set<Int> = Set(),     // the numbers of all that were sent
  pub readonly struck: List<Int> = [],       // those that were strikes
  pub readonly witnesses: Set<Int> = Set(),  // the numbers of all that were sent
  pub readonly next_witness: WitnessTurn = :behind,
  pub readonly pending: List<TrialState> = [],  // those that haven't been judged, oldest first
  pub readonly heard: ProofOnly<List<Int>> = proof_only([]),  // every acknowledged number
  awaited: Map<Int, Duration> = Map(),  // when each unacknowledged small packet or witness was sent
  first_probe: Size? = none,
  stride: Int = 0,  // the largest number that divides the distance between any two probes
  unclear: Size = 0,
  refused: Size = 0,
  doubts: Size = 0,
  set_aside: Size = 0,
}
  // Each strike is a different probe, and the caller acknowledged the packets on both sides of it.
  claim every probe in @struck {
    @probes.has(probe) and @heard.has(probe - 1) and @heard.has(probe + 1)
  }
  claim every probe in @struck { @struck.count(each => each == probe) == 1 }
  claim if @first_probe is some(first) { @probes.has(first) }
  claim every j in 0..@pending.size {
    every i in 0..j { @pending[i].probe != @pending[j].probe }
  }
  claim every trial in @pending {
    @probes.has(trial.probe)
      and not @struck.has(trial.probe)
      and (not trial.has_leader or @heard.has(trial.probe - 1))
      and (not trial.has_trailer or @heard.has(trial.probe + 1))
  }

  // Each strike at an edge has a witness that the caller acknowledged.
  claim not @is_edge or every probe in @struck { is_witnessed(probe, @witnesses, @heard) }
  claim every number in @witnesses { @awaited.has(number) or @heard.has(number) }
  claim if @next_witness is :sent(number) { @witnesses.has(number) }
  claim not @is_edge or every trial in @pending {
    trial.witness is some(witness)
      and @witnesses.has(witness)
      and is_beside(witness, trial.probe)
      and (not trial.has_witness or @heard.has(witness))
  }

// The packet is the last before that probe's first small packet, or the next after its second.
pub spec fn is_beside(number: Int, probe: Int) -> Bool {
  number == probe - 2 or number == probe + 2
}

spec fn is_witnessed(probe: Int, witnesses: Set<Int>, heard: [Int]) -> Bool {
  any number in heard { is_beside(number, probe) and witnesses.has(number) }
}

pub fn Series.new(size: PacketSize, is_edge: Bool = false) -> Series { Series { size, is_edge } }

pub fn Series.tally(self) -> Tally {
  claim result.size == @size and result.strikes == @struck.size and result.struck == @struck

  Tally {
    size: @size,
    strikes: @struck.size,
    unclear: @unclear,
    refused: @refused,
    struck: proof_only(@struck),
  }
}

// Records the witness that goes ahead of the next trial.
pub fn Series.start_witness(edit self, number: Size, now: Duration) {
  _ = @witnesses.add(number)
  @awaited[number] = now
  @next_witness = :sent(number)
}

pub fn Series.start_trial(edit self, probe: Size, now: Duration) -> Trial {
  require not @probes.has(probe)

  var state = TrialState { probe, sent_at: now }, sent = Trial { probe, size: @size }
  if @next_witness is :sent(number) and number == witness_ahead_of(probe) {
    state.witness = number
    state.has_witness = not @awaited.has(number)
  } else if @is_edge {
    number = witness_behind_of(probe)
    sent.has_witness_behind = true
    state.witness = number
    _ = @witnesses.add(number)
    @awaited[number] = now
  }

  _ = @probes.add(probe)
  @awaited[leader_of(probe)] = now
  @awaited[trailer_of(probe)] = now
  @first_probe = @first_probe else probe
  @stride = @stride_with(probe)
  @next_witness = :behind
  @pending.push(state)
  sent
}

fn Series.stride_with(self, probe: Int) -> Int { @stride.gcd(probe - (@first_probe else probe)) }

// Whether one member of a round-robin bundle could take all of its probes, if the next trial began
// with the packet `number`.
pub fn Series.is_in_step(self, number: Size) -> Bool {
  @stride_with(probe_from(number, has_witness_ahead: @next_witness == :ahead)) > 1
}

pub fn Series.began_before(self, number: Size) -> Bool {
  claim if result {
    any probe in @probes { probe < number }
  }

  @first_probe is some(first) and first < number
}

pub fn Series.note_refusal(edit self, probe: Size) {
  if @probes.has(probe) { @refused += 1 }
}

// Any of its probes shows that the size gets through, even one that was given up for lost.
pub fn Series.is_passed_by(self, number: Size) -> Bool { @probes.has(number) }

// Returns when the packet was sent, if it's a small one or a witness that was awaited. One that's
// too late for its trial is still timed, or the timeout might never grow long enough for it.
pub fn Series.acknowledge_companion(edit self, number: Size) -> Duration? {
  claim @heard == old @heard + [Int(number)]

  @heard = proof_only(@heard + [Int(number)])
  for edit trial in @pending {
    if number == leader_of(trial.probe) { trial.has_leader = true }
    if number == trailer_of(trial.probe) { trial.has_trailer = true }
    if trial.witness == number { trial.has_witness = true }
  }

  @awaited.swap_remove(number)
}

// Whether the next strike will be set aside.
fn Series.is_in_doubt(self) -> Bool { @set_aside < min(@doubts, max_set_aside) }

// Whether its next trial is the last, unless one that's pending turns out to be no strike.
pub fn Series.is_last_trial_next(self) -> Bool {
  @struck.size + @pending.size == strikes_to_conclude - 1 and not @is_in_doubt()
}

// Its strikes, and the pending trials that have only their probe still missing.
pub fn Series.likely_strikes(self) -> Int {
  @struck.size + @pending.count(trial => trial.has_leader and trial.has_trailer)
}

// Ends the oldest trial if its probe is overdue, and returns it.
fn Series.judge(edit self, timeout: Duration, now: Duration) -> TrialState? {
  if now < (try @pending.first()).sent_at + timeout { return none }

  trial = @pending.remove(0)
  if trial.is_doubt() { @doubts += 1 }
  if not trial.has_leader or not trial.has_trailer {
    @unclear += 1
  } else if @is_edge and not trial.has_witness {
    if not trial.is_witness_ahead() { @next_witness = :ahead }
  } else if @is_in_doubt() {
    @set_aside += 1
  } else {
    @struck.push(trial.probe)
  }

  trial
}

// The same, but it goes by the round trip's timeout, and lets that learn from the trial.
pub fn Series.end_overdue(edit self, edit round_trip: RoundTrip, now: Duration) -> TrialState? {
  trial = try @judge(round_trip.timeout, now)
  if trial.has_leader and trial.has_trailer { round_trip.note_strike(trial.probe, trial.sent_at) }
  if not trial.has_leader and not trial.has_trailer { round_trip.back_off() }
  trial
}

// When the next trial will be overdue.
pub fn Series.deadline(self, round_trip: RoundTrip) -> Duration {
  if @pending.first() is some(trial) { trial.sent_at + round_trip.timeout } else { forever }
}
