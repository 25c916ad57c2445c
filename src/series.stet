// The trials of one size. A trial is three packets sent back to back: a small one, a probe of that
// size, and another small one. They meet the same queues and outages, so if only the probe is lost,
// that's a *strike* against its size. If a small one is lost too, the trial says nothing.
import /share/wire { PacketSize }

// The small packets have the numbers on either side of `probe`.
pub data Trial {
  probe: Size,
  sent_at: Duration,
  has_leader: Bool = false,
  has_trailer: Bool = false,
}

pub data Tally {
  size: PacketSize,
  strikes: Size,
  unclear: Size,  // trials that lost a small packet too
  // probes that this machine wouldn't send, as when they're too big for its own link
  refused: Size,
  struck: ProofOnly<List<Int>>,  // the numbers of the probes that were strikes
}

pub type Series {
  pub readonly size: PacketSize,
  pub readonly probes: Set<Int> = Set(),  // the numbers of all that were sent
  pub readonly struck: List<Int> = [],    // those that were strikes
  pub readonly trial: Trial? = none,
  pub readonly heard: ProofOnly<List<Int>> = proof_only([]),  // every acknowledged number
  awaited: Map<Int, Duration> = Map(),  // when each unacknowledged small packet was sent
  first_probe: Size? = none,
  unclear: Size = 0,
  refused: Size = 0,
}
  // Each strike is a different probe, and the caller acknowledged the packets on both sides of it.
  claim every probe in @struck {
    @probes.has(probe) and @heard.has(probe - 1) and @heard.has(probe + 1)
  }
  claim every probe in @struck { @struck.count(each => each == probe) == 1 }
  claim if @first_probe is some(first) { @probes.has(first) }
  claim if @trial is some(trial) {
    @probes.has(trial.probe)
      and not @struck.has(trial.probe)
      and (not trial.has_leader or @heard.has(trial.probe - 1))
      and (not trial.has_trailer or @heard.has(trial.probe + 1))
  }

pub fn Series.new(size: PacketSize) -> Series { Series { size } }

pub fn Series.tally(self) -> Tally {
  claim result.size == @size and result.strikes == @struck.size and result.struck == @struck

  Tally {
    size: @size,
    strikes: @struck.size,
    unclear: @unclear,
    refused: @refused,
    struck: proof_only(@struck),
  }
}

pub fn Series.start_trial(edit self, probe: Size, now: Duration) {
  require @trial is none, not @probes.has(probe)

  _ = @probes.add(probe)
  @awaited[probe - 1] = now
  @awaited[probe + 1] = now
  @first_probe = @first_probe else probe
  @trial = Trial { probe, sent_at: now }
}

pub fn Series.began_before(self, number: Size) -> Bool {
  claim if result {
    any probe in @probes { probe < number }
  }

  @first_probe is some(first) and first < number
}

pub fn Series.note_refusal(edit self, probe: Size) {
  if @probes.has(probe) { @refused += 1 }
}

// Any of its probes shows that the size gets through, even one that was given up for lost.
pub fn Series.is_passed_by(self, number: Size) -> Bool { @probes.has(number) }

// Returns when the packet was sent, if it's a small one that was awaited. One that comes too late
// for its trial is still timed, or the timeout might never grow long enough for it.
pub fn Series.acknowledge_small(edit self, number: Size) -> Duration? {
  claim @heard == old @heard + [Int(number)]

  @heard = proof_only(@heard + [Int(number)])
  if edit @trial is some(trial) {
    if number == trial.probe - 1 { trial.has_leader = true }
    if number == trial.probe + 1 { trial.has_trailer = true }
  }

  @awaited.swap_remove(number)
}

// Ends the trial if its probe is overdue, and returns it.
pub fn Series.judge(edit self, timeout: Duration, now: Duration) -> Trial? {
  trial = copy try @trial
  if now < trial.sent_at + timeout { return none }

  @trial = none
  if trial.has_leader and trial.has_trailer { @struck.push(trial.probe) } else { @unclear += 1 }
  trial
}
