// Decides whose turn it is to send: the verifier's, the search's, or else the file's.
//
// A full queue or a policer drops large packets and passes small ones, just as a limit does, and
// the download may be what's filling it. So the last trial before a new finding needs a *rested*
// path.
//
// Trials could also keep step with a round-robin bundle, whose dead member would take every probe
// and none of their small packets. *Spacers* prevent that. A few follow each repeated trial, and if
// the probes have still all been in step, more go before the rest, until the last one won't be.
import random
import ./search { Search }
import ./series { Series }
import ./verifier { Verifier }

// In this time even a 1 Mbit/s policer makes room for the largest probe.
const rest = 1s

// How many may follow a repeated trial. Their number is chosen at random.
const max_spacers = 5

// The witness is one that goes ahead of the search's trial.
pub type Turn = spacer | verification | witness | search

// Who may send when, if nothing else is sent first.
pub data Plan {
  verify_at: Duration = forever,
  search_at: Duration = forever,
  holds_file: Bool = false,
  resting: read Series? = none,  // the series whose last trial follows the rest
}

pub type Pacer {
  rng: random.Rng,
  spacers_due: Size = 0,
  rested_at: Duration = 0s,  // when the path will be rested, if nothing more is sent
}

pub fn Pacer.new(seed: u64) -> Pacer { Pacer { rng: random.new(seed) } }

pub fn Pacer.note_sent(edit self, now: Duration) { @rested_at = now + rest }

pub fn Pacer.plan(self, search: Search, verifier: Verifier) -> Plan {
  from search, verifier

  // No other packet may come between a witness and its trial.
  search_at = search.due_at(@rested_at)
  if search.is_witness_ahead() { return Plan { search_at, holds_file: true } }

  holds_file = search.needs_rest()
  verification = verifier.trials else return Plan {
    search_at,
    holds_file,
    resting: if holds_file { search.trials() } else { none },
  }

  verify_at = verifier.due_at(@rested_at)
  if verification.is_last_trial_next() {
    return Plan { verify_at, holds_file: true, resting: verification }
  }

  // A verification's probes would take the room that the trial of an edge needs.
  if search.trials()?.is_edge == true { return Plan { verify_at, holds_file } }
  Plan { verify_at, search_at, holds_file }
}

// Says what the packet `number` is to be, or returns none if no probing is due.
pub fn Pacer.take_turn(
  edit self,
  search: Search,
  verifier: Verifier,
  number: Size,
  now: Duration,
) -> Turn? {
  if @spacers_due > 0 {
    @spacers_due -= 1
    return :spacer
  }

  plan = @plan(search, verifier)
  if plan.resting is some(trials) and trials.is_in_step(number) { return :spacer }
  if now >= plan.verify_at and verifier.trials is some(trials) {
    @space_out(trials)
    return :verification
  }

  if now < plan.search_at { return none }
  trials = try search.trials()
  if trials.next_witness == :ahead { return :witness }
  @space_out(trials)
  :search
}

// Call this just before the series starts a trial.
fn Pacer.space_out(edit self, trials: Series) {
  if not trials.probes.is_empty() { @spacers_due = @rng.between(0, max_spacers) }
}
