// Decides which sizes to probe, and holds the limit: the largest size that file data may travel in.
//
// The *search* tries the maximum, and then halves the range between the limit and the smallest size
// that seems too big. Those verdicts are quick, since a wrong one only misleads the search. It ends
// with a long series at the edge, one byte over the limit, and starts again if that size gets
// through. A busy port has no edge, so the search gives up once its *patience* runs out, or if
// the limit keeps falling on an *erratic* path.
//
// If the caller gave a *starting size*, the search tries that first, and then its edge.
//
// A *check* is a series at the limit itself. One runs when file data or a witness goes missing, and
// another before a limit is reported. Only a check can lower the limit, and then it falls to the
// minimum, since whatever was confirmed in between was confirmed on the old path.
//
// A full queue or a policer drops large packets and passes small ones, just as a limit does, and
// the download may be what's filling it. So the last trial before a new finding needs a *rested*
// path. A bundle's dead member could take every probe and none of their small packets. So if
// they've all been in step, *spacers* go before that rest, until the last one won't be.
import /share/wire { PacketSize, Sizes }
import ./round_trip { RoundTrip }
import ./series { Probe, Series, Tally, Trial }

const strikes_to_narrow = 3

// If a tenth of all packets are lost, this many strikes come by chance once in a hundred million.
const strikes_to_conclude = 8

// Each doubt costs one. So a real edge is usually found in time, even if two witnesses in three are
// lost.
const full_patience = 48

// A slow link has no room for large packets that come quickly. So as patience runs down, the trials
// of an edge get further apart, and a witness that goes ahead gets more of a start, up to these
// times.
const max_edge_interval = 1s
const max_head_start = 100ms

// A check's probes can crowd out the data behind them, and that loss would start the next check. So
// the file has this long to itself, once that data has timed out.
const check_interval = 1s

// A fall has to be caught within two seconds and five round trips. So a file that stands still this
// long after a loss gets an early check. And once a check seems to be failing, its trials are at
// most this far apart, even if the earlier ones are still pending.
const max_standstill = 200ms
const max_trial_interval = 50ms

pub type Finding =
  | limit(size: PacketSize, too_big: Tally?)  // There's no tally if it's the caller's maximum.
  | fall(Tally)                               // A confirmed size stopped getting through.
  | minimum_dropped(Tally)

type Stage =
  | searching(Series)
  | confirming(too_big: Series?)  // The limit is reported once a check has passed.
  | settled
  | given_up

type Patience = Int where 1 <= it <= full_patience

// What the limit has done since the last edge or review. It's erratic if it fell, and then a size
// got through that had a strike. Such a size may only have been lucky, and the file would crawl in
// it.
type Course = steady | fallen | erratic

// A check that doesn't wait for the interval. The file has to move again before there's another.
type EarlyCheck = allowed | due(at: Duration) | used

pub type Prober {
  pub readonly sizes: Sizes,
  pub readonly limit: PacketSize,
  ceiling: Int,  // the smallest size that seems too big
  stage: Stage = :settled,
  pub readonly check: Series? = none,
  is_reported: Bool = false,  // The limit hasn't changed since it was reported.
  patience: Patience = full_patience,
  course: Course = :steady,
  next_edge_at: Duration = 0s,      // No trial of an edge starts before this.
  checked_at: Duration = -forever,  // when a check last sent a trial
  early_check: EarlyCheck = :allowed,
  newest_full_size: Int = -1,  // the newest acknowledged piece that was as large as the limit

  // The probes that were sent since the limit last fell, and the numbers acknowledged since then.
  pub readonly probed: ProofOnly<List<Probe>> = proof_only([]),
  pub readonly heard: ProofOnly<List<Int>> = proof_only([]),
  pub readonly witnesses: ProofOnly<List<Probe>> = proof_only([]),  // all that were sent
}
  claim @sizes.minimum <= @limit <= @sizes.maximum and @limit < @ceiling

  // The limit is the agreed minimum, or the size of a probe that the caller has acknowledged.
  claim @limit == @sizes.minimum
    or any probe in @probed { probe.size == @limit and @heard.has(probe.number) }

  // Each number belongs to one size.
  claim every probe in @probed {
    every other in @probed { probe.number != other.number or probe.size == other.size }
  }

  claim if @check is some(check) {
    check.size == @limit and is_unanswered(check, @probed, @heard)
  }
  claim if @stage is :searching(search) | :confirming(some(search)) {
    @limit < search.size <= @sizes.maximum and is_unanswered(search, @probed, @heard)
  }

  // A search at one byte over the limit has witnesses of exactly the limit.
  claim if @stage is :searching(search) | :confirming(some(search)) {
    search.is_edge == (search.size == @limit + 1)
      and every number in search.witnesses { was_probed(@witnesses, number, @limit) }
  }
  claim if @check is some(check) { not check.is_edge }

  claim if @stage is :confirming(none) { @limit == @sizes.maximum }
  claim if @stage is :confirming(some(too_big)) {
    too_big.size == @limit + 1 and too_big.struck.size >= 8
  }
  claim if @stage is :confirming(some(too_big)) and @check is some(check) {
    every number in too_big.probes {
      every later in check.probes { number < later }
    }
  }

  claim every pub method { @sizes == old @sizes }
  claim every pub method except [next_probe, advance] { @probed == old @probed }
  claim every pub method except [next_witness, next_probe] { @witnesses == old @witnesses }
  claim every pub method except [acknowledge_probe, advance] { @heard == old @heard }

  // One lost probe never lowers the limit. It takes a check with eight that are struck or pending.
  claim every pub method {
    if @limit < old @limit {
      old @check is some(check) and check.struck.size + check.pending.size >= 8
    }
  }

spec fn was_probed(probed: [Probe], number: Int, size: Int) -> Bool {
  any probe in probed { probe.number == number and probe.size == size }
}

// The series' probes were sent and none was acknowledged, but its small packets were.
spec fn is_unanswered(trials: Series, probed: [Probe], heard: [Int]) -> Bool {
  (every number in trials.probes {
    was_probed(probed, number, trials.size) and not heard.has(number)
  }) and (every number in trials.heard { heard.has(number) })
}

pub spec fn Prober.has_struck_out(self, tally: Tally) -> Bool {
  tally.strikes >= 8 and tally.struck.size == tally.strikes and every number in tally.struck {
    tally.struck.count(each => each == number) == 1
      and was_probed(@probed, number, tally.size)
      and @heard.has(number - 1)
      and not @heard.has(number)
      and @heard.has(number + 1)
  }
}

spec fn Prober.has_witness(self, probe: Int) -> Bool {
  any number in @heard {
    series.is_beside(number, probe) and was_probed(@witnesses, number, @limit)
  }
}

// The finding is of this limit, and one byte more was ruled out before the packet `number` was
// sent.
pub spec fn Prober.has_bounded(self, finding: Finding, number: Int) -> Bool {
  finding is :limit(size, too_big) and size == @limit and match too_big {
    none => size == @sizes.maximum
    some(tally) => tally.size == size + 1
      and size < @sizes.maximum
      and @has_struck_out(tally)
      and every struck in tally.struck { struck < number and @has_witness(struck) }
  }
}

pub fn Prober.new(sizes: Sizes) -> Prober {
  var prober = Prober { sizes, limit: sizes.minimum, ceiling: sizes.maximum + 1 }
  if sizes.start is some(size) and size > sizes.minimum {
    prober.search_at(size)
  } else {
    prober.search_on()
  }

  prober
}

pub fn Prober.is_settled(self) -> Bool { @stage is :settled and @check is none }

// Whether there's nothing to probe, with or without a limit to report.
pub fn Prober.is_idle(self) -> Bool { @stage is :settled | :given_up and @check is none }

// A check means that even the minimum is in doubt, and holds up the search.
pub fn Prober.is_trying_start(self) -> Bool {
  @check is none and @stage is :searching(search) and search.size == @sizes.start
}

fn Prober.search_on(edit self) {
  if @limit == @sizes.maximum { return @confirm(none) }
  if @limit == @sizes.start { return @search_at(@limit + 1) }
  @search_at(if @ceiling > @sizes.maximum { @sizes.maximum } else { (@limit + @ceiling + 1) / 2 })
}

fn Prober.search_at(edit self, size: PacketSize) {
  proved require @limit < size <= @sizes.maximum

  @stage = :searching(Series.new(size, is_edge: size == @limit + 1))
}

// Searches again, since nothing else would show that the path has grown, or its port is less busy.
pub fn Prober.review(edit self) {
  @patience = full_patience
  @course = :steady
  if @stage is :settled | :given_up { @search_on() }
}

// The path may have shrunk since the limit was last seen to arrive.
fn Prober.confirm(edit self, take too_big: Series?) {
  proved require if too_big is some(series) {
    @stage is :searching(search)
      and identical(search, series)
      and series.size == @limit + 1
      and series.struck.size >= 8
  } else {
    @limit == @sizes.maximum
  }

  // A check has to follow the edge's strikes. Otherwise one that has begun keeps its own.
  if too_big is not none or @check is none { @check = Series.new(@limit) }
  @stage = :confirming(too_big)
}

// Whether its next trial is the last, unless one that's pending turns out to be no strike.
fn is_last_trial_next(trials: Series) -> Bool {
  trials.struck.size + trials.pending.size == strikes_to_conclude - 1 and not trials.is_in_doubt()
}

// A review that strikes out finds nothing new, so it needn't hold up the file.
fn Prober.search_needs_rest(self) -> Bool {
  @stage is :searching(search) and is_last_trial_next(search) and not @is_reported
}

fn Prober.check_needs_rest(self) -> Bool { @check is some(check) and is_last_trial_next(check) }

fn Prober.is_witness_ahead(self) -> Bool {
  @stage is :searching(search) and search.next_witness is :sent(_)
}

// Whether the file has to wait, so that the path is rested, or so that no other packet comes
// between a witness and its trial.
pub fn Prober.needs_quiet(self) -> Bool {
  @is_witness_ahead() or @search_needs_rest() or @check_needs_rest()
}

// Whether the packet `number` should be a spacer.
pub fn Prober.needs_spacer(self, number: Size) -> Bool {
  if @is_witness_ahead() { return false }
  if @check is some(check) {
    return is_last_trial_next(check) and check.is_in_step(number)
  }

  @search_needs_rest() and @stage is :searching(search) and search.is_in_step(number)
}

// When the check's next trial may start.
fn Prober.check_due_at(self, rested_at: Duration) -> Duration {
  check = @check else return if @early_check is :due(at) { at } else { forever }
  if @is_witness_ahead() { return forever }
  if is_last_trial_next(check) {
    return if check.likely_strikes() == strikes_to_conclude - 1 { rested_at } else { forever }
  }

  latest = check.pending.last() else return 0s
  has_enough = check.struck.size + check.pending.size >= strikes_to_conclude
  if has_enough or check.likely_strikes() == 0 {
    forever
  } else {
    latest.sent_at + max_trial_interval
  }
}

// When the search's next trial may start. That of an edge waits for a check, whose probes would
// take the room that it needs.
fn Prober.search_due_at(self, rested_at: Duration) -> Duration {
  :searching(search) = @stage else return forever
  if not search.pending.is_empty() { return forever }
  if @is_witness_ahead() { return @next_edge_at }
  if not search.is_edge {
    return if @check_needs_rest() { forever } else { 0s }
  }

  if @check is not none { return forever }
  if @search_needs_rest() { rested_at } else { @next_edge_at }
}

// When the next witness or trial may be sent, if nothing else is sent first.
pub fn Prober.due_at(self, rested_at: Duration) -> Duration {
  min(@check_due_at(rested_at), @search_due_at(rested_at))
}

// Returns a size if a witness is due to go ahead of its trial, as the packet `number`.
pub fn Prober.next_witness(
  edit self,
  number: Size,
  rested_at: Duration,
  now: Duration,
) -> PacketSize? {
  claim @witnesses
    == old @witnesses + if result is some(size) { [Probe { number, size }] } else { [] }

  if now >= @search_due_at(rested_at)
      and edit @stage is :searching(search)
      and search.next_witness == :ahead {
    search.start_witness(number, now)
    @witnesses = proof_only(@witnesses + [Probe { number, size: @limit }])
    @next_edge_at = now + max_head_start / @patience
    return @limit
  }

  none
}

// Starts a trial if one is due. Its probe gets `number`.
pub fn Prober.next_probe(edit self, number: Size, rested_at: Duration, now: Duration) -> Probe? {
  proved require not @heard.has(number), every probe in @probed { probe.number < number }
  claim if result is some(probe) {
    probe.number == number and probe.size <= @sizes.maximum and @probed == old @probed + [probe]
  } else {
    @probed == old @probed
  }

  claim every witness in @witnesses {
    (old @witnesses).has(witness)
      or (result is some(probe)
        and probe.has_witness_behind
        and witness.number == number + 2
        and witness.size == probe.size - 1)
  }

  if now >= @check_due_at(rested_at) and edit @check is some(check) {
    probe = check.start_trial(number, now)
    @checked_at = now
    @probed = proof_only(@probed + [probe])
    return probe
  }

  if now >= @search_due_at(rested_at) and edit @stage is :searching(search) {
    probe = search.start_trial(number, now)
    if probe.has_witness_behind {
      witness = Probe { number: number + 2, size: @limit }
      @witnesses = proof_only(@witnesses + [witness])
    }

    @probed = proof_only(@probed + [probe])
    return probe
  }

  none
}

pub fn Prober.note_refusal(edit self, number: Size) {
  if edit @check is some(check) { check.note_refusal(number) }
  if edit @stage is :searching(search) { search.note_refusal(number) }
}

// Returns when the packet was sent, if it's a small one or a witness that was awaited.
pub fn Prober.acknowledge_companion(edit self, number: Size) -> Duration? {
  proved require @heard.has(number)

  if edit @check is some(check) and check.acknowledge_companion(number) is some(sent_at) {
    return sent_at
  }

  if edit @stage is :searching(search) { search.acknowledge_companion(number) } else { none }
}

fn Course.after_passing(self, trials: Series) -> Course {
  if self == :fallen and not trials.struck.is_empty() { :erratic } else { self }
}

pub fn Prober.acknowledge_probe(edit self, number: Size) -> Finding? {
  claim @heard == old @heard + [Int(number)]
  claim if result is some(finding) {
    @has_bounded(finding, number) and was_probed(@probed, number, @limit)
  }

  // A probe that arrives clears all the strikes of its check.
  claim if old @check is some(check) and check.probes.has(number) {
    @check is none and @limit == old @limit
  }

  @heard = proof_only(@heard + [Int(number)])
  if @check is some(check) and check.is_passed_by(number) {
    @course = @course.after_passing(check)
    @check = none
    return @settle()
  }

  // Until a size has been reported as too big, even a late probe shows that it isn't.
  if @stage is :searching(search) | :confirming(some(search)) and search.is_passed_by(number) {
    @course = @course.after_passing(search)
    @limit = search.size
    @is_reported = false
    @check = none
    @stage = :settled
    if @limit >= @ceiling { @ceiling = @sizes.maximum + 1 }
    @search_on()
  }

  none
}

// File data that was sent during a check is as good as a probe, if it's as large.
pub fn Prober.acknowledge_piece(edit self, number: Size, size: Int) -> Finding? {
  claim if result is some(finding) { @has_bounded(finding, number) and size == @limit }

  if size != @limit { return none }
  @newest_full_size = max(@newest_full_size, number)
  @early_check = :allowed
  if not (@check?.began_before(number) else false) { return none }
  @check = none
  @settle()
}

// Reports the limit, if that was only waiting for a check to pass.
fn Prober.settle(edit self) -> Finding? {
  :confirming(too_big) = @stage else return none
  finding: Finding = :limit(@limit, too_big?.tally())
  @stage = :settled
  @is_reported = true
  @patience = full_patience
  if @limit < @sizes.maximum { @course = :steady }
  finding
}

// A piece or a witness is missing. That's ordinary if a later piece of the full size has arrived.
pub fn Prober.note_loss(edit self, number: Int, round_trip: RoundTrip, now: Duration) {
  if @check is not none or number <= @newest_full_size { return }
  if now >= @checked_at + round_trip.overtaken_timeout + check_interval {
    @check = Series.new(@limit)
  } else if @early_check == :allowed {
    @early_check = :due(now + max_standstill)
  }
}

fn judge(edit trials: Series, edit round_trip: RoundTrip, now: Duration) -> Trial? {
  trial = try trials.judge(round_trip.timeout, now)
  if trial.has_leader and trial.has_trailer { round_trip.note_strike(trial.probe, trial.sent_at) }
  if not trial.has_leader and not trial.has_trailer { round_trip.back_off() }
  trial
}

fn Prober.note_edge_trial(edit self, trial: Trial, round_trip: RoundTrip, now: Duration) {
  if trial.is_doubt() {
    @note_loss(trial.probe, round_trip, now)
    if @patience > 1 { @patience -= 1 } else { @stage = :given_up }
  }

  @next_edge_at = trial.sent_at + max_edge_interval / @patience
}

// Ends the trials that are overdue, and acts on their verdicts.
pub fn Prober.advance(edit self, edit round_trip: RoundTrip, now: Duration) -> Finding? {
  // Each fall is reported with its evidence, and withdraws all that was confirmed.
  claim (@limit != old @limit) == (result is some(:fall(_)))
  claim if result is some(:fall(tally)) {
    tally.size == old @limit
      and tally.strikes >= 8
      and @limit == @sizes.minimum
      and @heard == []
      and @probed == []
  } else {
    @heard == old @heard and @probed == old @probed
  }

  claim if result is some(finding) {
    finding is :fall(tally) | :minimum_dropped(tally)
      and tally.size == old @limit
      and (finding is :minimum_dropped(_)) == (tally.size == @sizes.minimum)
      and (old self).has_struck_out(tally)
  }

  if edit @check is some(check) {
    while judge(edit check, edit round_trip, now) is not none {}
  }

  if edit @stage is :searching(search)
      and judge(edit search, edit round_trip, now) is some(trial)
      and search.is_edge {
    @note_edge_trial(trial, round_trip, now)
  }

  if @check is some(check) and check.struck.size >= strikes_to_conclude {
    return @fail_check(check.tally())
  }

  @narrow()
  if @early_check is :due(at) and now >= at {
    @early_check = :used
    if @check is none { @check = Series.new(@limit) }
  }

  none
}

fn Prober.narrow(edit self) {
  :searching(search) = @stage else return
  tally = search.tally()
  is_last = tally.size == @limit + 1
  needed = if is_last { strikes_to_conclude } else { strikes_to_narrow }
  if tally.strikes < needed { return }

  @ceiling = tally.size
  if is_last { @confirm(search) } else { @search_on() }
}

fn Prober.fail_check(edit self, tally: Tally) -> Finding {
  @check = none
  @stage = :settled
  if @limit == @sizes.minimum { return :minimum_dropped(tally) }

  @ceiling = @limit
  @limit = @sizes.minimum
  @is_reported = false
  @probed = proof_only([])
  @heard = proof_only([])
  if @course == :erratic {
    @stage = :given_up
  } else {
    @course = :fallen
    @search_on()
  }

  :fall(tally)
}

// When the next trial will be overdue.
pub fn Prober.deadline(self, round_trip: RoundTrip) -> Duration? {
  var earliest = @check?.pending.first()?.sent_at
  if @stage is :searching(search) and search.pending.first() is some(trial) {
    earliest = min(earliest else trial.sent_at, trial.sent_at)
  }

  (try earliest) + round_trip.timeout
}
