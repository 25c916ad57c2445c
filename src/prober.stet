// Holds the limit: the largest size that file data may travel in. The search tries sizes above it,
// and a probe of one that's acknowledged raises it. The verifier tries the limit itself, and the
// pacer decides when either of them may send.
//
// Only a failed verification can lower the limit, and then it falls to the minimum, since whatever
// was confirmed in between was confirmed on the old path.
import /share/wire { PacketSize, Sizes }
import ./pacer { Pacer }
import ./packet { Packet }
import ./round_trip { RoundTrip }
import ./search { Search }
import ./series { Series, Tally, strikes_to_conclude }
import ./trial { Trial, Witness, probe_from }
import ./verifier { Verifier }

pub type Finding =
  | limit(size: PacketSize, too_big: Tally?)  // There's no tally if it's the caller's maximum.
  | fall(Tally)                               // A confirmed size stopped getting through.
  | minimum_dropped(Tally)

pub type Prober {
  pub readonly sizes: Sizes,
  pub readonly limit: PacketSize,
  search: Search,
  verifier: Verifier = Verifier.new(),
  pacer: Pacer,

  // The trials that were sent since the limit last fell, and the numbers acknowledged since then.
  pub readonly probed: ProofOnly<List<Trial>> = proof_only([]),
  pub readonly heard: ProofOnly<List<Int>> = proof_only([]),
  pub readonly witnesses: ProofOnly<List<Witness>> = proof_only([]),  // all that were sent
}
  claim @sizes.minimum <= @limit <= @sizes.maximum and @limit < @search.ceiling

  // The limit is the agreed minimum, or the size of a probe that the caller has acknowledged.
  claim @limit == @sizes.minimum
    or any sent in @probed { sent.size == @limit and @heard.has(sent.probe) }

  // Each number belongs to one size.
  claim every sent in @probed {
    every other in @probed { sent.probe != other.probe or sent.size == other.size }
  }

  claim if @verifier.trials is some(verification) {
    verification.size == @limit and is_unanswered(verification, @probed, @heard)
  }
  claim if @search.stage is :trying(trials) | :found(some(trials)) {
    @limit < trials.size <= @sizes.maximum and is_unanswered(trials, @probed, @heard)
  }

  // A search at one byte over the limit has witnesses of exactly the limit.
  claim if @search.stage is :trying(trials) | :found(some(trials)) {
    trials.is_edge == (trials.size == @limit + 1)
      and every number in trials.witnesses { was_witness(@witnesses, number, @limit) }
  }
  claim if @verifier.trials is some(verification) { not verification.is_edge }

  claim if @search.stage is :found(none) { @limit == @sizes.maximum }
  claim if @search.stage is :found(some(too_big)) {
    too_big.size == @limit + 1 and too_big.struck.size >= 8
  }
  claim if @search.stage is :found(some(too_big)) and @verifier.trials is some(verification) {
    every number in too_big.probes {
      every later in verification.probes { number < later }
    }
  }

  claim every pub method { @sizes == old @sizes }
  claim every pub method except [next_packet, advance] { @probed == old @probed }
  claim every pub method except [next_packet] { @witnesses == old @witnesses }
  claim every pub method except [acknowledge_probe, advance] { @heard == old @heard }

  // One lost probe never lowers the limit. It takes a verification that had struck out eight before
  // the call, and no method but `advance` acts on that.
  claim every pub method {
    if @limit < old @limit {
      old @verifier.trials is some(verification) and verification.struck.size >= 8
    }
  }
  claim every pub method except [advance] { @limit >= old @limit }

spec fn was_probed(probed: [Trial], number: Int, size: Int) -> Bool {
  any sent in probed { sent.probe == number and sent.size == size }
}

spec fn was_witness(witnesses: [Witness], number: Int, size: Int) -> Bool {
  any witness in witnesses { witness.number == number and witness.size == size }
}

// The series' probes were sent and none was acknowledged, but its small packets were.
spec fn is_unanswered(trials: Series, probed: [Trial], heard: [Int]) -> Bool {
  (every number in trials.probes {
    was_probed(probed, number, trials.size) and not heard.has(number)
  }) and (every number in trials.heard { heard.has(number) })
}

pub spec fn Prober.has_struck_out(self, tally: Tally) -> Bool {
  tally.strikes >= 8 and tally.struck.size == tally.strikes and every number in tally.struck {
    tally.struck.count(each => each == number) == 1
      and was_probed(@probed, number, tally.size)
      and @heard.has(number - 1)
      and not @heard.has(number)
      and @heard.has(number + 1)
  }
}

spec fn Prober.has_witness(self, probe: Int) -> Bool {
  any number in @heard {
    series.is_beside(number, probe) and was_witness(@witnesses, number, @limit)
  }
}

// The finding is of this limit, and one byte more was ruled out before the packet `number` was
// sent.
pub spec fn Prober.has_bounded(self, finding: Finding, number: Int) -> Bool {
  finding is :limit(size, too_big) and size == @limit and match too_big {
    none => size == @sizes.maximum
    some(tally) => tally.size == size + 1
      and size < @sizes.maximum
      and @has_struck_out(tally)
      and every struck in tally.struck { struck < number and @has_witness(struck) }
  }
}

pub fn Prober.new(sizes: Sizes, seed: u64) -> Prober {
  var prober = Prober {
    sizes,
    limit: sizes.minimum,
    search: Search.new(sizes),
    pacer: Pacer.new(seed),
  }

  prober.verify_if_found()
  prober
}

pub fn Prober.is_settled(self) -> Bool { @search.stage is :settled and @verifier.trials is none }

// Whether there's nothing to probe, with or without a limit to report.
pub fn Prober.is_idle(self) -> Bool {
  @search.stage is :settled | :given_up and @verifier.trials is none
}

// A verification means that even the minimum is in doubt, and holds up the search.
pub fn Prober.is_trying_start(self) -> Bool {
  @verifier.trials is none and @search.trials() is some(trials) and trials.size == @sizes.start
}

pub fn Prober.review(edit self) {
  @search.review(@limit, @sizes)
  @verify_if_found()
}

// The path may have shrunk since the limit was last seen to arrive.
fn Prober.verify_if_found(edit self) {
  if @search.stage is :found(_) { @verifier.start(@limit) }
}

pub fn Prober.holds_file(self) -> Bool { @pacer.plan(@search, @verifier).holds_file }

// Returns the trial, witness or spacer that's due, if any is. Its first packet gets `number`.
pub fn Prober.next_packet(edit self, number: Size, now: Duration) -> Packet? {
  proved require not @heard.has(number + 1), every sent in @probed { sent.probe <= number }
  claim result is not some(:piece(_, _) | :report(_, _))
  claim if result is some(packet) { packet.first_number() == number }
  claim if result is some(:trial(sent)) {
    sent.size <= @sizes.maximum and @probed == old @probed + [sent]
  } else {
    @probed == old @probed
  }

  claim @witnesses
    == old @witnesses + match result {
      some(:witness(witness)) => [witness]
      some(:trial(sent)) if sent.has_witness_behind => [
        Witness { number: sent.probe + 2, size: sent.size - 1 },
      ]
      else => []
    }

  match try @pacer.take_turn(@search, @verifier, number, now) {
    :spacer => :spacer(number)
    :witness => {
      witness = Witness { number, size: @limit }
      @search.start_witness(number, now)
      @witnesses = proof_only(@witnesses + [witness])
      :witness(witness)
    }
    :verification => {
      sent = try @verifier.start_trial(probe_from(number), now)
      @probed = proof_only(@probed + [sent])
      :trial(sent)
    }
    :search => {
      sent = try @search.start_trial(probe_from(number), now)
      @probed = proof_only(@probed + [sent])
      if sent.witness_behind() is some(witness) { @witnesses = proof_only(@witnesses + [witness]) }
      :trial(sent)
    }
  }
}

// Any packet puts off the path's rest, even one of the file.
pub fn Prober.note_sent(edit self, now: Duration) { @pacer.note_sent(now) }

pub fn Prober.note_refusal(edit self, number: Size) {
  @verifier.note_refusal(number)
  @search.note_refusal(number)
}

// Returns when the packet was sent, if it's a small one or a witness that was awaited.
pub fn Prober.acknowledge_companion(edit self, number: Size) -> Duration? {
  proved require @heard.has(number)

  @verifier.acknowledge_companion(number) else @search.acknowledge_companion(number)
}

pub fn Prober.acknowledge_probe(edit self, number: Size) -> Finding? {
  claim @heard == old @heard + [Int(number)]
  claim if result is some(finding) {
    @has_bounded(finding, number) and was_probed(@probed, number, @limit)
  }

  // A probe that arrives clears all the strikes of its verification.
  claim if old @verifier.trials is some(verification) and verification.probes.has(number) {
    @verifier.trials is none and @limit == old @limit
  }

  @heard = proof_only(@heard + [Int(number)])
  if @verifier.trials is some(verification) and verification.is_passed_by(number) {
    @search.note_pass(had_strike: not verification.struck.is_empty())
    @verifier.stop()
    return @settle()
  }

  if @search.acknowledge_probe(number, @sizes) is some(size) {
    @limit = size
    @verifier.stop()
    @verify_if_found()
  }

  none
}

// File data that was sent during a verification is as good as a probe, if it's as large.
pub fn Prober.acknowledge_piece(edit self, number: Size, size: Int) -> Finding? {
  claim if result is some(finding) { @has_bounded(finding, number) and size == @limit }

  if size != @limit { return none }
  @verifier.note_full_piece(number)
  if not (@verifier.trials?.began_before(number) else false) { return none }
  @verifier.stop()
  @settle()
}

// Reports the limit, if that was only waiting for a verification to pass.
fn Prober.settle(edit self) -> Finding? {
  :found(too_big) = @search.stage else return none
  finding: Finding = :limit(@limit, too_big?.tally())
  @search.settle()
  finding
}

// A piece of the file is missing.
pub fn Prober.note_loss(edit self, number: Int, round_trip: RoundTrip, now: Duration) {
  @verifier.note_loss(number, @limit, round_trip, now)
}

// Ends the trials that are overdue.
pub fn Prober.judge(edit self, edit round_trip: RoundTrip, now: Duration) {
  @verifier.judge(edit round_trip, now)
  if @search.judge(edit round_trip, now) is some(doubt) { @note_loss(doubt, round_trip, now) }
}

// Acts on the strikes so far. Call it after `judge`.
pub fn Prober.advance(edit self, now: Duration) -> Finding? {
  // Each fall is reported with its evidence, and withdraws all that was confirmed.
  claim (@limit != old @limit) == (result is some(:fall(_)))
  claim if result is some(:fall(tally)) {
    tally.size == old @limit
      and tally.strikes >= 8
      and @limit == @sizes.minimum
      and @heard == []
      and @probed == []
  } else {
    @heard == old @heard and @probed == old @probed
  }

  claim if result is some(finding) {
    finding is :fall(tally) | :minimum_dropped(tally)
      and tally.size == old @limit
      and (finding is :minimum_dropped(_)) == (tally.size == @sizes.minimum)
      and (old self).has_struck_out(tally)
  }

  if @verifier.trials is some(verification) and verification.struck.size >= strikes_to_conclude {
    return @fail_verification(verification.tally())
  }

  // A verification has to follow the edge's strikes, so one that's under way begins again.
  if @search.narrow(@limit, @sizes) {
    @verifier.stop()
    @verifier.start(@limit)
  }

  @verifier.start_if_stuck(@limit, now)
  none
}

fn Prober.fail_verification(edit self, tally: Tally) -> Finding {
  @verifier.stop()
  if @limit == @sizes.minimum {
    @search.stop()
    return :minimum_dropped(tally)
  }

  @search.start_over(@limit, @sizes)
  @limit = @sizes.minimum
  @probed = proof_only([])
  @heard = proof_only([])
  :fall(tally)
}

// When `judge`, `advance` or `next_packet` next has something to do.
pub fn Prober.wake_at(self, round_trip: RoundTrip) -> Duration {
  plan = @pacer.plan(@search, @verifier)
  overdue_at = min(@search.deadline(round_trip), @verifier.deadline(round_trip))
  min(overdue_at, min(plan.verify_at, plan.search_at))
}
