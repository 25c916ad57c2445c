// The trials that end a download, all at the size in use. One probe that arrives confirms a size,
// so the search can't see a link that only drops some large packets. These trials are just counted.
import /share/wire { PacketSize }
import ./packet { Packet }
import ./round_trip { RoundTrip }
import ./trial { Trial, leader_of, probe_from, trailer_of }

pub const trial_count = 100
const warning_points = 15

// The trials take two seconds, and at the usual maximum they need under 4 Mbit/s.
const interval = 20ms

// Once this many probes are unacknowledged, each trial waits for the last. Otherwise they would
// overflow a slow link's queue, and count their own doing.
const max_missing = 5

// A trial is three packets, so in a bundle of three, six or nine that take turns, a run of trials
// only probes a third of the members. A spacer after this many moves on to the next third.
const run_length = 34

// Large packets may take this much longer than small ones.
const max_lag = 1s

// How many of the probes were lost, and how many of the small packets.
pub data Losses { size: PacketSize, probes: Size, small: Size }

pub fn Losses.needs_warning(self) -> Bool {
  // Each probe is one percentage point of the probes, and each small packet is half a point.
  claim result == (2 * @probes - @small >= 30)

  100 * (2 * @probes - @small) >= warning_points * 2 * trial_count
}

pub type LastCheck {
  pub readonly size: PacketSize,
  pub readonly probes: List<Int> = [],               // the numbers of those that were sent
  pub readonly awaited: Map<Int, Duration> = Map(),  // when each unacknowledged packet was sent
  sent_at: Duration = 0s,                            // of the latest trial
}
  claim @probes.size <= trial_count

pub fn LastCheck.new(size: PacketSize) -> LastCheck { LastCheck { size } }

pub fn LastCheck.losses(self) -> Losses {
  Losses {
    size: @size,
    probes: @probes.count(probe => @awaited.has(probe)),
    small: @probes.count(probe => @awaited.has(leader_of(probe)))
      + @probes.count(probe => @awaited.has(trailer_of(probe))),
  }
}

// Whether the next trial waits for an answer to the latest.
fn LastCheck.is_held_up(self) -> Bool {
  latest = @probes.last() else return false
  @losses().probes >= max_missing and @awaited.has(latest) and @awaited.has(trailer_of(latest))
}

// When the next trial is due, or after the last, when the count is final.
pub fn LastCheck.deadline(self, round_trip: RoundTrip) -> Duration {
  if @probes.is_empty() { return 0s }
  if @probes.size < trial_count {
    return @sent_at + if @is_held_up() { round_trip.timeout } else { interval }
  }

  if @awaited.is_empty() { @sent_at } else { @sent_at + round_trip.timeout + max_lag }
}

pub fn LastCheck.is_over(self, round_trip: RoundTrip, now: Duration) -> Bool {
  @probes.size == trial_count and now >= @deadline(round_trip)
}

// Whether the packet `number` comes straight after a run of trials.
fn LastCheck.needs_spacer(self, number: Size) -> Bool {
  latest = @probes.last() else return false
  @probes.size % run_length == 0 and number == trailer_of(latest) + 1
}

// Returns the trial or spacer that's due, if either is. Its first packet gets `number`.
pub fn LastCheck.next_packet(
  edit self,
  number: Size,
  edit round_trip: RoundTrip,
  now: Duration,
) -> Packet? {
  if @needs_spacer(number) { return :spacer(number) }
  if @probes.size == trial_count or now < @deadline(round_trip) { return none }

  // An outage shouldn't use up the trials.
  if @is_held_up() { round_trip.back_off() }
  probe = probe_from(number)
  @probes.push(probe)
  @awaited[leader_of(probe)] = now
  @awaited[probe] = now
  @awaited[trailer_of(probe)] = now
  @sent_at = now
  :trial(Trial { probe, size: @size })
}

// Returns when the packet was sent, or none if it wasn't awaited.
pub fn LastCheck.acknowledge(edit self, number: Size) -> Duration? { @awaited.swap_remove(number) }
