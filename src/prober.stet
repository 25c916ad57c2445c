// Decides which sizes to probe, and holds the limit: the largest size that file data may travel in.
//
// The *search* tries the maximum, and then halves the range between the limit and the smallest size
// that seems too big. Those verdicts are quick, since a wrong one only misleads the search. It ends
// with a long series at the edge, one byte over the limit, and starts again if that size gets
// through. A busy port has no edge, so the search gives up once its *patience* runs out, or if
// the limit keeps falling on an *erratic* path.
//
// If the caller gave a *starting size*, the search tries that first, and then its edge.
//
// Only a failed verification can lower the limit, and then it falls to the minimum, since whatever
// was confirmed in between was confirmed on the old path.
//
// A full queue or a policer drops large packets and passes small ones, just as a limit does, and
// the download may be what's filling it. So the last trial before a new finding needs a *rested*
// path. A bundle's dead member could take every probe and none of their small packets. So if
// they've all been in step, *spacers* go before that rest, until the last one won't be.
import /share/wire { PacketSize, Sizes }
import ./round_trip { RoundTrip }
import ./series { Probe, Series, Tally, Trial, strikes_to_conclude }
import ./verifier { Verifier }

const strikes_to_narrow = 3

// Each doubt costs one. So a real edge is usually found in time, even if two witnesses in three are
// lost.
const full_patience = 48

// A slow link has no room for large packets that come quickly. So as patience runs down, the trials
// of an edge get further apart, and a witness that goes ahead gets more of a start, up to these
// times.
const max_edge_interval = 1s
const max_head_start = 100ms

pub type Finding =
  | limit(size: PacketSize, too_big: Tally?)  // There's no tally if it's the caller's maximum.
  | fall(Tally)                               // A confirmed size stopped getting through.
  | minimum_dropped(Tally)

type Stage =
  | searching(Series)
  | confirming(too_big: Series?)  // The limit is reported once a verification has passed.
  | settled
  | given_up

type Patience = Int where 1 <= it <= full_patience

// What the limit has done since the last edge or review. It's erratic if it fell, and then a size
// got through that had a strike. Such a size may only have been lucky, and the file would crawl in
// it.
type Course = steady | fallen | erratic

pub type Prober {
  pub readonly sizes: Sizes,
  pub readonly limit: PacketSize,
  ceiling: Int,  // the smallest size that seems too big
  stage: Stage = :settled,
  pub readonly verifier: Verifier = Verifier.new(),
  is_reported: Bool = false,  // The limit hasn't changed since it was reported.
  patience: Patience = full_patience,
  course: Course = :steady,
  next_edge_at: Duration = 0s,  // No trial of an edge starts before this.

  // The probes that were sent since the limit last fell, and the numbers acknowledged since then.
  pub readonly probed: ProofOnly<List<Probe>> = proof_only([]),
  pub readonly heard: ProofOnly<List<Int>> = proof_only([]),
  pub readonly witnesses: ProofOnly<List<Probe>> = proof_only([]),  // all that were sent
}
  claim @sizes.minimum <= @limit <= @sizes.maximum and @limit < @ceiling

  // The limit is the agreed minimum, or the size of a probe that the caller has acknowledged.
  claim @limit == @sizes.minimum
    or any probe in @probed { probe.size == @limit and @heard.has(probe.number) }

  // Each number belongs to one size.
  claim every probe in @probed {
    every other in @probed { probe.number != other.number or probe.size == other.size }
  }

  claim if @verifier.trials is some(verification) {
    verification.size == @limit and is_unanswered(verification, @probed, @heard)
  }
  claim if @stage is :searching(search) | :confirming(some(search)) {
    @limit < search.size <= @sizes.maximum and is_unanswered(search, @probed, @heard)
  }

  // A search at one byte over the limit has witnesses of exactly the limit.
  claim if @stage is :searching(search) | :confirming(some(search)) {
    search.is_edge == (search.size == @limit + 1)
      and every number in search.witnesses { was_probed(@witnesses, number, @limit) }
  }
  claim if @verifier.trials is some(verification) { not verification.is_edge }

  claim if @stage is :confirming(none) { @limit == @sizes.maximum }
  claim if @stage is :confirming(some(too_big)) {
    too_big.size == @limit + 1 and too_big.struck.size >= 8
  }
  claim if @stage is :confirming(some(too_big)) and @verifier.trials is some(verification) {
    every number in too_big.probes {
      every later in verification.probes { number < later }
    }
  }

  claim every pub method { @sizes == old @sizes }
  claim every pub method except [next_probe, advance] { @probed == old @probed }
  claim every pub method except [next_witness, next_probe] { @witnesses == old @witnesses }
  claim every pub method except [acknowledge_probe, advance] { @heard == old @heard }

  // One lost probe never lowers the limit. It takes a verification with eight that are struck or
  // pending.
  claim every pub method {
    if @limit < old @limit {
      old @verifier.trials is some(verification)
        and verification.struck.size + verification.pending.size >= 8
    }
  }

spec fn was_probed(probed: [Probe], number: Int, size: Int) -> Bool {
  any probe in probed { probe.number == number and probe.size == size }
}

// The series' probes were sent and none was acknowledged, but its small packets were.
spec fn is_unanswered(trials: Series, probed: [Probe], heard: [Int]) -> Bool {
  (every number in trials.probes {
    was_probed(probed, number, trials.size) and not heard.has(number)
  }) and (every number in trials.heard { heard.has(number) })
}

pub spec fn Prober.has_struck_out(self, tally: Tally) -> Bool {
  tally.strikes >= 8 and tally.struck.size == tally.strikes and every number in tally.struck {
    tally.struck.count(each => each == number) == 1
      and was_probed(@probed, number, tally.size)
      and @heard.has(number - 1)
      and not @heard.has(number)
      and @heard.has(number + 1)
  }
}

spec fn Prober.has_witness(self, probe: Int) -> Bool {
  any number in @heard {
    series.is_beside(number, probe) and was_probed(@witnesses, number, @limit)
  }
}

// The finding is of this limit, and one byte more was ruled out before the packet `number` was
// sent.
pub spec fn Prober.has_bounded(self, finding: Finding, number: Int) -> Bool {
  finding is :limit(size, too_big) and size == @limit and match too_big {
    none => size == @sizes.maximum
    some(tally) => tally.size == size + 1
      and size < @sizes.maximum
      and @has_struck_out(tally)
      and every struck in tally.struck { struck < number and @has_witness(struck) }
  }
}

pub fn Prober.new(sizes: Sizes) -> Prober {
  var prober = Prober { sizes, limit: sizes.minimum, ceiling: sizes.maximum + 1 }
  if sizes.start is some(size) and size > sizes.minimum {
    prober.search_at(size)
  } else {
    prober.search_on()
  }

  prober
}

pub fn Prober.is_settled(self) -> Bool { @stage is :settled and @verifier.trials is none }

// Whether there's nothing to probe, with or without a limit to report.
pub fn Prober.is_idle(self) -> Bool { @stage is :settled | :given_up and @verifier.trials is none }

// A verification means that even the minimum is in doubt, and holds up the search.
pub fn Prober.is_trying_start(self) -> Bool {
  @verifier.trials is none and @stage is :searching(search) and search.size == @sizes.start
}

fn Prober.search_on(edit self) {
  if @limit == @sizes.maximum { return @confirm(none) }
  if @limit == @sizes.start { return @search_at(@limit + 1) }
  @search_at(if @ceiling > @sizes.maximum { @sizes.maximum } else { (@limit + @ceiling + 1) / 2 })
}

fn Prober.search_at(edit self, size: PacketSize) {
  proved require @limit < size <= @sizes.maximum

  @stage = :searching(Series.new(size, is_edge: size == @limit + 1))
}

// Searches again, since nothing else would show that the path has grown, or its port is less busy.
pub fn Prober.review(edit self) {
  @patience = full_patience
  @course = :steady
  if @stage is :settled | :given_up { @search_on() }
}

// The path may have shrunk since the limit was last seen to arrive.
fn Prober.confirm(edit self, take too_big: Series?) {
  proved require if too_big is some(series) {
    @stage is :searching(search)
      and identical(search, series)
      and series.size == @limit + 1
      and series.struck.size >= 8
  } else {
    @limit == @sizes.maximum
  }

  // A verification has to follow the edge's strikes. Otherwise one that has begun keeps its own.
  if too_big is not none { @verifier.stop() }
  @verifier.start(@limit)
  @stage = :confirming(too_big)
}

// A review that strikes out finds nothing new, so it needn't hold up the file.
fn Prober.search_needs_rest(self) -> Bool {
  @stage is :searching(search) and search.is_last_trial_next() and not @is_reported
}

fn Prober.verification_needs_rest(self) -> Bool {
  @verifier.trials is some(verification) and verification.is_last_trial_next()
}

fn Prober.is_witness_ahead(self) -> Bool {
  @stage is :searching(search) and search.next_witness is :sent(_)
}

// Whether the file has to wait, so that the path is rested, or so that no other packet comes
// between a witness and its trial.
pub fn Prober.needs_quiet(self) -> Bool {
  @is_witness_ahead() or @search_needs_rest() or @verification_needs_rest()
}

// Whether the packet `number` should be a spacer.
pub fn Prober.needs_spacer(self, number: Size) -> Bool {
  if @is_witness_ahead() { return false }
  if @verifier.trials is some(verification) {
    return verification.is_last_trial_next() and verification.is_in_step(number)
  }

  @search_needs_rest() and @stage is :searching(search) and search.is_in_step(number)
}

// When the verification's next trial may start.
fn Prober.verification_due_at(self, rested_at: Duration) -> Duration {
  if @is_witness_ahead() { forever } else { @verifier.due_at(rested_at) }
}

// When the search's next trial may start. That of an edge waits for a verification, whose probes
// would take the room that it needs.
fn Prober.search_due_at(self, rested_at: Duration) -> Duration {
  :searching(search) = @stage else return forever
  if not search.pending.is_empty() { return forever }
  if @is_witness_ahead() { return @next_edge_at }
  if not search.is_edge {
    return if @verification_needs_rest() { forever } else { 0s }
  }

  if @verifier.trials is not none { return forever }
  if @search_needs_rest() { rested_at } else { @next_edge_at }
}

// When the next witness or trial may be sent, if nothing else is sent first.
pub fn Prober.due_at(self, rested_at: Duration) -> Duration {
  min(@verification_due_at(rested_at), @search_due_at(rested_at))
}

// Returns a size if a witness is due to go ahead of its trial, as the packet `number`.
pub fn Prober.next_witness(
  edit self,
  number: Size,
  rested_at: Duration,
  now: Duration,
) -> PacketSize? {
  claim @witnesses
    == old @witnesses + if result is some(size) { [Probe { number, size }] } else { [] }

  if now >= @search_due_at(rested_at)
      and edit @stage is :searching(search)
      and search.next_witness == :ahead {
    search.start_witness(number, now)
    @witnesses = proof_only(@witnesses + [Probe { number, size: @limit }])
    @next_edge_at = now + max_head_start / @patience
    return @limit
  }

  none
}

// Starts a trial if one is due. Its probe gets `number`.
pub fn Prober.next_probe(edit self, number: Size, rested_at: Duration, now: Duration) -> Probe? {
  proved require not @heard.has(number), every probe in @probed { probe.number < number }
  claim if result is some(probe) {
    probe.number == number and probe.size <= @sizes.maximum and @probed == old @probed + [probe]
  } else {
    @probed == old @probed
  }

  claim every witness in @witnesses {
    (old @witnesses).has(witness)
      or (result is some(probe)
        and probe.has_witness_behind
        and witness.number == number + 2
        and witness.size == probe.size - 1)
  }

  if now >= @verification_due_at(rested_at) and @verifier.start_trial(number, now) is some(probe) {
    @probed = proof_only(@probed + [probe])
    return probe
  }

  if now >= @search_due_at(rested_at) and edit @stage is :searching(search) {
    probe = search.start_trial(number, now)
    if probe.has_witness_behind {
      witness = Probe { number: number + 2, size: @limit }
      @witnesses = proof_only(@witnesses + [witness])
    }

    @probed = proof_only(@probed + [probe])
    return probe
  }

  none
}

pub fn Prober.note_refusal(edit self, number: Size) {
  @verifier.note_refusal(number)
  if edit @stage is :searching(search) { search.note_refusal(number) }
}

// Returns when the packet was sent, if it's a small one or a witness that was awaited.
pub fn Prober.acknowledge_companion(edit self, number: Size) -> Duration? {
  proved require @heard.has(number)

  if @verifier.acknowledge_companion(number) is some(sent_at) { return sent_at }
  if edit @stage is :searching(search) { search.acknowledge_companion(number) } else { none }
}

fn Course.after_passing(self, trials: Series) -> Course {
  if self == :fallen and not trials.struck.is_empty() { :erratic } else { self }
}

pub fn Prober.acknowledge_probe(edit self, number: Size) -> Finding? {
  claim @heard == old @heard + [Int(number)]
  claim if result is some(finding) {
    @has_bounded(finding, number) and was_probed(@probed, number, @limit)
  }

  // A probe that arrives clears all the strikes of its verification.
  claim if old @verifier.trials is some(verification) and verification.probes.has(number) {
    @verifier.trials is none and @limit == old @limit
  }

  @heard = proof_only(@heard + [Int(number)])
  if @verifier.trials is some(verification) and verification.is_passed_by(number) {
    @course = @course.after_passing(verification)
    @verifier.stop()
    return @settle()
  }

  // Until a size has been reported as too big, even a late probe shows that it isn't.
  if @stage is :searching(search) | :confirming(some(search)) and search.is_passed_by(number) {
    @course = @course.after_passing(search)
    @limit = search.size
    @is_reported = false
    @verifier.stop()
    @stage = :settled
    if @limit >= @ceiling { @ceiling = @sizes.maximum + 1 }
    @search_on()
  }

  none
}

// File data that was sent during a verification is as good as a probe, if it's as large.
pub fn Prober.acknowledge_piece(edit self, number: Size, size: Int) -> Finding? {
  claim if result is some(finding) { @has_bounded(finding, number) and size == @limit }

  if size != @limit { return none }
  @verifier.note_full_piece(number)
  if not (@verifier.trials?.began_before(number) else false) { return none }
  @verifier.stop()
  @settle()
}

// Reports the limit, if that was only waiting for a verification to pass.
fn Prober.settle(edit self) -> Finding? {
  :confirming(too_big) = @stage else return none
  finding: Finding = :limit(@limit, too_big?.tally())
  @stage = :settled
  @is_reported = true
  @patience = full_patience
  if @limit < @sizes.maximum { @course = :steady }
  finding
}

// A piece of the file is missing.
pub fn Prober.note_loss(edit self, number: Int, round_trip: RoundTrip, now: Duration) {
  @verifier.note_loss(number, @limit, round_trip, now)
}

fn Prober.note_edge_trial(edit self, trial: Trial, round_trip: RoundTrip, now: Duration) {
  if trial.is_doubt() {
    @note_loss(trial.probe, round_trip, now)
    if @patience > 1 { @patience -= 1 } else { @stage = :given_up }
  }

  @next_edge_at = trial.sent_at + max_edge_interval / @patience
}

// Ends the trials that are overdue, and acts on their verdicts.
pub fn Prober.advance(edit self, edit round_trip: RoundTrip, now: Duration) -> Finding? {
  // Each fall is reported with its evidence, and withdraws all that was confirmed.
  claim (@limit != old @limit) == (result is some(:fall(_)))
  claim if result is some(:fall(tally)) {
    tally.size == old @limit
      and tally.strikes >= 8
      and @limit == @sizes.minimum
      and @heard == []
      and @probed == []
  } else {
    @heard == old @heard and @probed == old @probed
  }

  claim if result is some(finding) {
    finding is :fall(tally) | :minimum_dropped(tally)
      and tally.size == old @limit
      and (finding is :minimum_dropped(_)) == (tally.size == @sizes.minimum)
      and (old self).has_struck_out(tally)
  }

  @verifier.judge(edit round_trip, now)
  if edit @stage is :searching(search)
      and search.end_overdue(edit round_trip, now) is some(trial)
      and search.is_edge {
    @note_edge_trial(trial, round_trip, now)
  }

  if @verifier.trials is some(verification) and verification.struck.size >= strikes_to_conclude {
    return @fail_verification(verification.tally())
  }

  @narrow()
  @verifier.start_if_stuck(@limit, now)
  none
}

fn Prober.narrow(edit self) {
  :searching(search) = @stage else return
  tally = search.tally()
  is_last = tally.size == @limit + 1
  needed = if is_last { strikes_to_conclude } else { strikes_to_narrow }
  if tally.strikes < needed { return }

  @ceiling = tally.size
  if is_last { @confirm(search) } else { @search_on() }
}

fn Prober.fail_verification(edit self, tally: Tally) -> Finding {
  @verifier.stop()
  @stage = :settled
  if @limit == @sizes.minimum { return :minimum_dropped(tally) }

  @ceiling = @limit
  @limit = @sizes.minimum
  @is_reported = false
  @probed = proof_only([])
  @heard = proof_only([])
  if @course == :erratic {
    @stage = :given_up
  } else {
    @course = :fallen
    @search_on()
  }

  :fall(tally)
}

// When `advance` next has something to do.
pub fn Prober.deadline(self, round_trip: RoundTrip) -> Duration {
  searched = if @stage is :searching(search) { search.deadline(round_trip) } else { forever }
  min(searched, @verifier.deadline(round_trip))
}
