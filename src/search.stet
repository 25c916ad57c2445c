// Chooses the sizes to try above the limit.
//
// The *search* tries the maximum, and then halves the range between the limit and the smallest size
// that seems too big. Those verdicts are quick, since a wrong one only misleads the search. It ends
// with a long series at the edge, one byte over the limit, and starts again if that size gets
// through. A busy port has no edge, so the search gives up once its *patience* runs out, or if
// the limit keeps falling on an *erratic* path.
//
// If the caller gave a *starting size*, the search tries that first, and then its edge.
import /share/wire { PacketSize, Sizes }
import ./round_trip { RoundTrip }
import ./series { Series, strikes_to_conclude }
import ./trial { Trial }

const strikes_to_narrow = 3

// Each doubt costs one. So a real edge is usually found in time, even if two witnesses in three are
// lost.
const full_patience = 48

// A slow link has no room for large packets that come quickly. So as patience runs down, the trials
// of an edge get further apart, and a witness that goes ahead gets more of a start, up to these
// times.
const max_edge_interval = 1s
const max_head_start = 100ms

pub type Stage =
  | trying(Series)
  | found(too_big: Series?)  // The limit is reported once it has been verified.
  | settled
  | given_up

type Patience = Int where 1 <= it <= full_patience

// What the limit has done since the last edge or review. It's erratic if it fell, and then a size
// got through that had a strike. Such a size may only have been lucky, and the file would crawl in
// it.
type Course = steady | fallen | erratic

pub type Search {
  pub readonly ceiling: Int,  // the smallest size that seems too big
  pub readonly stage: Stage = :settled,
  is_reported: Bool = false,  // The limit hasn't changed since it was reported.
  patience: Patience = full_patience,
  course: Course = :steady,
  next_edge_at: Duration = 0s,  // No trial of an edge starts before this.
}

pub fn Search.new(sizes: Sizes) -> Search {
  var search = Search { ceiling: sizes.maximum + 1 }
  if sizes.start is some(size) and size > sizes.minimum {
    search.stage = trying(size, sizes.minimum)
  } else {
    search.go_on(sizes.minimum, sizes)
  }

  search
}

fn trying(size: PacketSize, limit: PacketSize) -> Stage {
  :trying(Series.new(size, is_edge: size == limit + 1))
}

fn Search.go_on(edit self, limit: PacketSize, sizes: Sizes) {
  @stage = if limit == sizes.maximum {
    :found(none)
  } else if limit == sizes.start {
    trying(limit + 1, limit)
  } else if @ceiling > sizes.maximum {
    trying(sizes.maximum, limit)
  } else {
    trying((limit + @ceiling + 1) / 2, limit)
  }
}

// Searches again, since nothing else would show that the path has grown, or its port is less busy.
pub fn Search.review(edit self, limit: PacketSize, sizes: Sizes) {
  @patience = full_patience
  @course = :steady
  if @stage is :settled | :given_up { @go_on(limit, sizes) }
}

// Those of the size that it's trying.
pub fn Search.trials(self) -> read Series? {
  if @stage is :trying(trials) { trials } else { none }
}

// A review that strikes out finds nothing new, so it needn't hold up the file.
pub fn Search.needs_rest(self) -> Bool {
  @stage is :trying(trials) and trials.is_last_trial_next() and not @is_reported
}

pub fn Search.is_witness_ahead(self) -> Bool {
  @stage is :trying(trials) and trials.next_witness is :sent(_)
}

// When its next witness or trial may be sent, if no verification is in the way.
pub fn Search.due_at(self, rested_at: Duration) -> Duration {
  :trying(trials) = @stage else return forever
  if not trials.pending.is_empty() { return forever }
  if not trials.is_edge { return 0s }
  if @needs_rest() and not @is_witness_ahead() { rested_at } else { @next_edge_at }
}

// Records the witness that goes ahead of its next trial.
pub fn Search.start_witness(edit self, number: Size, now: Duration) {
  if edit @stage is :trying(trials) { trials.start_witness(number, now) }
  @next_edge_at = now + max_head_start / @patience
}

pub fn Search.start_trial(edit self, probe: Size, now: Duration) -> Trial? {
  if edit @stage is :trying(trials) { trials.start_trial(probe, now) } else { none }
}

pub fn Search.note_refusal(edit self, number: Size) {
  if edit @stage is :trying(trials) { trials.note_refusal(number) }
}

pub fn Search.acknowledge_companion(edit self, number: Size) -> Duration? {
  if edit @stage is :trying(trials) { trials.acknowledge_companion(number) } else { none }
}

// Returns the new limit, if that was a probe of the size that's being tried. Until a size has been
// reported as too big, even a late probe shows that it isn't.
pub fn Search.acknowledge_probe(edit self, number: Size, sizes: Sizes) -> PacketSize? {
  :trying(trials) | :found(some(trials)) = @stage else return none
  if not trials.is_passed_by(number) { return none }

  limit = trials.size
  @note_pass(had_strike: not trials.struck.is_empty())
  @is_reported = false
  if limit >= @ceiling { @ceiling = sizes.maximum + 1 }
  @go_on(limit, sizes)
  limit
}

// A probe got through, either its own or a verification's.
pub fn Search.note_pass(edit self, had_strike: Bool) {
  if @course == :fallen and had_strike { @course = :erratic }
}

// Ends its trial if that's overdue. Returns the probe's number if the trial was a doubt.
pub fn Search.judge(edit self, edit round_trip: RoundTrip, now: Duration) -> Size? {
  :trying(trials) = edit @stage else return none
  trial = try trials.end_overdue(edit round_trip, now)
  if not trials.is_edge { return none }

  if trial.is_doubt() {
    if @patience > 1 { @patience -= 1 } else { @stage = :given_up }
  }

  @next_edge_at = trial.sent_at + max_edge_interval / @patience
  if trial.is_doubt() { trial.probe } else { none }
}

// Moves on from a size that has enough strikes. Returns true if that was the edge.
pub fn Search.narrow(edit self, limit: PacketSize, sizes: Sizes) -> Bool {
  :trying(trials) = @stage else return false
  is_edge = trials.is_edge
  needed = if is_edge { strikes_to_conclude } else { strikes_to_narrow }
  if trials.struck.size < needed { return false }

  @ceiling = trials.size
  if is_edge { @stage = :found(trials) } else { @go_on(limit, sizes) }
  is_edge
}

// The limit that it found has been reported.
pub fn Search.settle(edit self) {
  if @stage is :found(some(_)) { @course = :steady }
  @stage = :settled
  @is_reported = true
  @patience = full_patience
}

// Even the minimum doesn't get through, so there's nothing to look for.
pub fn Search.stop(edit self) { @stage = :settled }

// The limit has fallen from that size to the minimum.
pub fn Search.start_over(edit self, fallen: PacketSize, sizes: Sizes) {
  @ceiling = fallen
  @is_reported = false
  if @course == :erratic {
    @stage = :given_up
  } else {
    @course = :fallen
    @go_on(sizes.minimum, sizes)
  }
}

// When its trial will be overdue.
pub fn Search.deadline(self, round_trip: RoundTrip) -> Duration {
  if @stage is :trying(trials) { trials.deadline(round_trip) } else { forever }
}
