// Tests whether the limit itself still gets through. A *verification* is a series of trials of that
// size. One runs when file data or a witness goes missing, and another before a limit is reported.
// It passes as soon as one packet of that size arrives.
import /share/wire { PacketSize }
import ./round_trip { RoundTrip }
import ./series { Series, strikes_to_conclude }
import ./trial { Trial }

// A verification's probes can crowd out the data behind them, and that loss would start the next
// one. So the file has this long to itself, once that data has timed out.
const interval = 1s

// A fall has to be caught within two seconds and five round trips. So a file that stands still this
// long after a loss doesn't wait out the interval. And once a verification seems to be failing, its
// trials are at most this far apart, even if the earlier ones are still pending.
const max_standstill = 200ms
const max_trial_interval = 50ms

// What the file has done since a loss that came within the interval. Once a standstill is spent,
// the file has to move again before another counts.
type Standstill = moving | until(at: Duration) | spent

pub type Verifier {
  pub readonly trials: Series? = none,  // those of the verification that's under way
  probed_at: Duration = -forever,       // when the latest trial was sent
  standstill: Standstill = :moving,
  newest_full_size: Int = -1,  // the newest acknowledged piece that was as large as the limit
}

pub fn Verifier.new() -> Verifier { Verifier {} }

// A verification that has already begun keeps its strikes.
pub fn Verifier.start(edit self, limit: PacketSize) {
  if @trials is none { @trials = Series.new(limit) }
}

pub fn Verifier.stop(edit self) { @trials = none }

// A piece or a witness is missing. That's ordinary if a later piece of the full size has arrived.
pub fn Verifier.note_loss(
  edit self,
  number: Int,
  limit: PacketSize,
  round_trip: RoundTrip,
  now: Duration,
) {
  if @trials is not none or number <= @newest_full_size { return }
  if now >= @probed_at + round_trip.overtaken_timeout + interval {
    @start(limit)
  } else if @standstill == :moving {
    @standstill = :until(now + max_standstill)
  }
}

// A piece as large as the limit has arrived.
pub fn Verifier.note_full_piece(edit self, number: Size) {
  @newest_full_size = max(@newest_full_size, number)
  @standstill = :moving
}

pub fn Verifier.start_if_stuck(edit self, limit: PacketSize, now: Duration) {
  if @standstill is :until(at) and now >= at {
    @standstill = :spent
    @start(limit)
  }
}

// When its next trial may start, if the search isn't in the way.
pub fn Verifier.due_at(self, rested_at: Duration) -> Duration {
  trials = @trials else return forever
  if trials.is_last_trial_next() {
    return if trials.likely_strikes() == strikes_to_conclude - 1 { rested_at } else { forever }
  }

  latest = trials.pending.last() else return 0s
  has_enough = trials.struck.size + trials.pending.size >= strikes_to_conclude
  if has_enough or trials.likely_strikes() == 0 {
    forever
  } else {
    latest.sent_at + max_trial_interval
  }
}

pub fn Verifier.start_trial(edit self, probe: Size, now: Duration) -> Trial? {
  edit trials = @trials else return none
  @probed_at = now
  trials.start_trial(probe, now)
}

pub fn Verifier.note_refusal(edit self, number: Size) {
  if edit @trials is some(trials) { trials.note_refusal(number) }
}

pub fn Verifier.acknowledge_companion(edit self, number: Size) -> Duration? {
  if edit @trials is some(trials) { trials.acknowledge_companion(number) } else { none }
}

// Ends the trials that are overdue.
pub fn Verifier.judge(edit self, edit round_trip: RoundTrip, now: Duration) {
  if edit @trials is some(trials) {
    while trials.end_overdue(edit round_trip, now) is not none {}
  }
}

// When a trial will be overdue, or the file will have stood still for too long.
pub fn Verifier.deadline(self, round_trip: RoundTrip) -> Duration {
  if @trials is some(trials) { return trials.deadline(round_trip) }
  if @standstill is :until(at) { at } else { forever }
}
