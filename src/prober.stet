// Decides which sizes to probe, and holds the limit: the largest size that file data may travel in.
//
// The search tries the maximum, and then halves the range between the limit and the smallest size
// that seems too big. Those verdicts are quick, since a wrong one only misleads the search. It ends
// with a long series at one byte over the limit, and starts again if that size gets through.
import /share/wire { PacketSize, Sizes }
import ./round_trip { RoundTrip }
import ./series { Series, Tally }

const strikes_to_narrow = 3

// If a tenth of all packets are lost, this many strikes come by chance once in a hundred million.
const strikes_to_conclude = 8

pub data Probe { number: Size, size: PacketSize }

pub type Finding =
  | limit(size: PacketSize, too_big: Tally?)  // There's no tally if it's the caller's maximum.

type Stage = searching(Series) | settled

pub type Prober {
  pub readonly sizes: Sizes,
  pub readonly limit: PacketSize,
  ceiling: Int,  // the smallest size that seems too big
  stage: Stage,
}

pub fn Prober.new(sizes: Sizes) -> Prober {
  stage: Stage = :searching(Series.new(sizes.maximum))
  Prober { sizes, limit: sizes.minimum, ceiling: sizes.maximum + 1, stage }
}

pub fn Prober.is_settled(self) -> Bool { @stage is :settled }

fn Prober.search_on(edit self) -> Finding? {
  if @limit == @sizes.maximum {
    @stage = :settled
    return :limit(@limit, none)
  }

  size = if @ceiling > @sizes.maximum { @sizes.maximum } else { (@limit + @ceiling + 1) / 2 }
  @stage = :searching(Series.new(size))
  none
}

// Starts a trial if one is due. Its probe gets `number`.
pub fn Prober.next_probe(edit self, number: Size, now: Duration) -> Probe? {
  if edit @stage is :searching(search) and search.trial is none {
    search.start_trial(number, now)
    return Probe { number, size: search.size }
  }

  none
}

pub fn Prober.note_refusal(edit self, number: Size) {
  if edit @stage is :searching(search) { search.note_refusal(number) }
}

// Returns when the packet was sent, if it's a small one that was awaited.
pub fn Prober.acknowledge_small(edit self, number: Size) -> Duration? {
  if edit @stage is :searching(search) { search.acknowledge_small(number) } else { none }
}

pub fn Prober.acknowledge_probe(edit self, number: Size) -> Finding? {
  if @stage is :searching(search) and search.is_passed_by(number) {
    @limit = search.size
    if @limit >= @ceiling { @ceiling = @sizes.maximum + 1 }
    return @search_on()
  }

  none
}

fn judge(edit trials: Series, edit round_trip: RoundTrip, now: Duration) {
  trial = trials.judge(round_trip.timeout, now) else return
  if not trial.has_leader and not trial.has_trailer { round_trip.back_off() }
}

// Ends the trials that are overdue, and acts on their verdicts.
pub fn Prober.advance(edit self, edit round_trip: RoundTrip, now: Duration) -> Finding? {
  if edit @stage is :searching(search) { judge(edit search, edit round_trip, now) }
  :searching(search) = @stage else return none
  tally = search.tally()
  is_last = tally.size == @limit + 1
  if tally.strikes < if is_last { strikes_to_conclude } else { strikes_to_narrow } { return none }

  @ceiling = tally.size
  if not is_last { return @search_on() }
  @stage = :settled
  :limit(@limit, tally)
}

// When the next trial will be overdue.
pub fn Prober.deadline(self, round_trip: RoundTrip) -> Duration? {
  :searching(search) = @stage else return none
  (try search.trial).sent_at + round_trip.timeout
}
