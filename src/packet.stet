// What a download asks to have sent.
import /share/wire
import ./history { Content }
import ./ledger { Span }
import ./trial { Trial, Witness }

pub type Packet =
  | piece(number: Size, span: Span)  // these bytes of the file
  | trial(Trial)
  | witness(Witness)                  // one that goes ahead of its trial
  | report(number: Size, span: Span)  // these bytes of the report's text
  // a small packet that only takes a turn, in case the path is a bundle whose members take turns
  | spacer(number: Size)

// The first number that's free after it.
pub fn Packet.next_number(self) -> Size {
  match self {
    :piece(number, _) | :report(number, _) | :spacer(number) => number + 1
    :witness(witness) => witness.number + 1
    :trial(sent) => sent.last_number() + 1
  }
}

pub spec fn Packet.first_number(self) -> Int {
  match self {
    :piece(number, _) | :report(number, _) | :spacer(number) => number
    :witness(witness) => witness.number
    :trial(sent) => sent.probe - 1
  }
}

pub spec fn Packet.contents(self) -> [Content] {
  match self {
    :piece(_, span) => [:piece(span)]
    :witness(witness) => [:probe(witness.size)]
    :trial(sent) if sent.has_witness_behind => [
      :probe(wire.small_size),
      :probe(sent.size),
      :probe(wire.small_size),
      :probe(sent.size - 1),
    ]
    :trial(sent) => [:probe(wire.small_size), :probe(sent.size), :probe(wire.small_size)]
    :report(_, span) => [:report(span)]
    :spacer(_) => [:spacer]
  }
}
