// What a download has sent and what the caller has acknowledged, for claims to refer to. None of it
// is kept at run time.
import /share/wire { Message }
import ./ledger { Span }

pub spec type Content = probe(size: Int) | piece(Span) | report(Span)

// A packet's number is its place in `sent`, so no two packets have the same one.
pub spec data History { sent: List<Content> = [], acknowledged: List<Int> = [] }

pub spec fn History.with_sent(self, packets: [Content]) -> History {
  History { sent: @sent + packets, acknowledged: @acknowledged }
}

pub spec fn History.with_acknowledged(self, number: Int) -> History {
  History { sent: @sent, acknowledged: @acknowledged + [number] }
}

// That packet was a probe of this size, with a small packet on each side.
pub spec fn History.is_trial(self, number: Int, size: Int) -> Bool {
  0 < number < @sent.size - 1
    and @sent[number - 1] == :probe(wire.small_size)
    and @sent[number] == :probe(size)
    and @sent[number + 1] == :probe(wire.small_size)
}

pub spec fn History.is_piece(self, number: Int, span: Span) -> Bool {
  0 <= number < @sent.size and @sent[number] == :piece(span)
}

// The message has this number, and holds what the history says that packet did.
pub spec fn History.describes(self, number: Int, message: Message) -> Bool {
  0 <= number < @sent.size and match message {
    :probe(own, size) => own == number and @sent[number] == :probe(size)
    :piece(own, offset, bytes) => own == number
      and @sent[number] is :piece(span)
      and span.start == offset
      and span.end == offset + bytes.size
    :report(own, _) => own == number and @sent[number] is :report(_)
    else => false
  }
}
