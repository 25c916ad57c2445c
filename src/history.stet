// What a download has sent and what the caller has acknowledged, for claims to refer to. None of it
// is kept at run time.
import /share/wire { Message, Sizes }
import ./last_check { Losses }
import ./ledger { Span }
import ./prober { Finding }
import ./series { Tally }

pub spec type Content = probe(size: Int) | piece(Span) | report(Span) | spacer

// A packet's number is its place in `sent`, so no two packets have the same one.
pub spec data History { sent: List<Content> = [], acknowledged: List<Int> = [] }

pub spec fn History.with_sent(self, packets: [Content]) -> History {
  History { sent: @sent + packets, acknowledged: @acknowledged }
}

pub spec fn History.with_acknowledged(self, number: Int) -> History {
  History { sent: @sent, acknowledged: @acknowledged + [number] }
}

// That packet was a probe of this size, with a small packet on each side.
pub spec fn History.is_trial(self, number: Int, size: Int) -> Bool {
  0 < number < @sent.size - 1
    and @sent[number - 1] == :probe(wire.small_size)
    and @sent[number] == :probe(size)
    and @sent[number + 1] == :probe(wire.small_size)
}

pub spec fn History.is_piece(self, number: Int, span: Span) -> Bool {
  0 <= number < @sent.size and @sent[number] == :piece(span)
}

// The message has this number, and holds what the history says that packet did.
pub spec fn History.describes(self, number: Int, message: Message) -> Bool {
  0 <= number < @sent.size and match message {
    :probe(own, size) => own == number
      and (@sent[number] == :probe(size) or (@sent[number] == :spacer and size == wire.small_size))
    :piece(own, offset, bytes) => own == number
      and @sent[number] is :piece(span)
      and span.start == offset
      and span.end == offset + bytes.size
    :report(own, _) => own == number and @sent[number] is :report(_)
    else => false
  }
}

pub spec fn History.led_to(self, later: History) -> Bool {
  @sent.is_prefix_of(later.sent) and @acknowledged.is_prefix_of(later.acknowledged)
}

// As many different probes as the tally says, and at least eight, "were lost, each between two
// small packets that arrived".
spec fn History.has_strikes(self, tally: Tally) -> Bool {
  tally.strikes >= 8 and tally.struck.size == tally.strikes and every number in tally.struck {
    tally.struck.count(each => each == number) == 1
      and @is_trial(number, tally.size)
      and @acknowledged.has(number - 1)
      and not @acknowledged.has(number)
      and @acknowledged.has(number + 1)
  }
}

// The packet just before that probe's trial, or just after it, had this size and was acknowledged.
spec fn History.has_witness(self, probe: Int, size: Int) -> Bool {
  any number in @acknowledged { series.is_beside(number, probe) and @has_size(number, size) }
}

// That packet was a probe or a piece of exactly this size.
pub spec fn History.has_size(self, number: Int, size: Int) -> Bool {
  0 <= number < @sent.size and match @sent[number] {
    :probe(own) => own == size
    :piece(span) => span.end - span.start + wire.piece_overhead == size
    :report(_) | :spacer => false
  }
}

// The evidence that the report gives for a finding.
pub spec fn History.bears_out(self, finding: Finding, sizes: Sizes) -> Bool {
  match finding {
    :limit(size, none) => size == sizes.maximum
      and any number in @acknowledged { @has_size(number, size) }
    :limit(size, some(too_big)) => too_big.size == size + 1
      and size < sizes.maximum
      and @has_strikes(too_big)
      and (every struck in too_big.struck { @has_witness(struck, size) })
      and any number in @acknowledged {
        @has_size(number, size) and every struck in too_big.struck { struck < number }
      }
    :fall(tally) => tally.size > sizes.minimum and @has_strikes(tally)
    :minimum_dropped(tally) => tally.size == sizes.minimum and @has_strikes(tally)
  }
}

// The path carries just the packets of up to `limit` bytes, and keeps a trial's in order.
pub spec fn History.has_steady_limit(self, limit: Int) -> Bool {
  every number, content in @sent {
    match content {
      :probe(size) if size > limit => not @acknowledged.has(number)
      :probe(size) => if @is_trial(number, size) and @acknowledged.has(number + 1) {
        @acknowledged.has(number)
      } else {
        true
      }
      :piece(span) =>
        span.end - span.start + wire.piece_overhead <= limit or not @acknowledged.has(number)
      :report(_) | :spacer => true
    }
  }
}

// On such a path only one limit can be borne out, wherever the search started.
pub proof fn only_the_real_limit_is_found(
  history: History,
  finding: Finding,
  sizes: Sizes,
  limit: Int,
) {
  require history.has_steady_limit(limit), history.bears_out(finding, sizes)
  claim if finding is :limit(size, _) { size == min(limit, sizes.maximum) }
}

// The latest packets are those probes' trials, one after another and all of this size, and spacers.
pub spec fn History.ends_with_trials(self, probes: [Int], size: Int) -> Bool {
  every at, probe in probes {
    @is_trial(probe, size)
      and @has_only_spacers(
        probe + 2,
        if at + 1 < probes.size { probes[at + 1] - 1 } else { @sent.size },
      )
  }
}

spec fn History.has_only_spacers(self, start: Int, end: Int) -> Bool {
  0 <= start <= end <= @sent.size and every number in start..end { @sent[number] == :spacer }
}

// The last packets were 100 trials, and the figures count those of theirs that weren't
// acknowledged.
pub spec fn History.has_lost(self, losses: Losses, probes: [Int]) -> Bool {
  probes.size == 100
    and @ends_with_trials(probes, losses.size)
    and losses.probes == probes.count(probe => not @acknowledged.has(probe))
    and losses.small
      == probes.count(probe => not @acknowledged.has(probe - 1))
        + probes.count(probe => not @acknowledged.has(probe + 1))
}
