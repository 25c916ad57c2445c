// What a download asks to have sent.
import /share/wire { PacketSize }
import ./history { Content }
import ./ledger { Span }
import ./series { Probe }

pub type Packet =
  | piece(number: Size, span: Span)  // these bytes of the file
  // the probe, between small packets that have the numbers on either side of its own, and then
  // any witness that goes behind
  | trial(Probe)
  | witness(number: Size, size: PacketSize)  // one that goes ahead of its trial
  | report(number: Size, span: Span)         // these bytes of the report's text
  // a small packet that only takes a turn, in case the path is a bundle whose members take turns
  | spacer(number: Size)

// The first number that's free after it.
pub fn Packet.next_number(self) -> Size {
  match self {
    :piece(number, _) | :witness(number, _) | :report(number, _) | :spacer(number) => number + 1
    :trial(probe) => probe.number + if probe.has_witness_behind { 3 } else { 2 }
  }
}

pub spec fn Packet.first_number(self) -> Int {
  match self {
    :piece(number, _) | :witness(number, _) | :report(number, _) | :spacer(number) => number
    :trial(probe) => probe.number - 1
  }
}

pub spec fn Packet.contents(self) -> [Content] {
  match self {
    :piece(_, span) => [:piece(span)]
    :witness(_, size) => [:probe(size)]
    :trial(probe) if probe.has_witness_behind => [
      :probe(wire.small_size),
      :probe(probe.size),
      :probe(wire.small_size),
      :probe(probe.size - 1),
    ]
    :trial(probe) => [:probe(wire.small_size), :probe(probe.size), :probe(wire.small_size)]
    :report(_, span) => [:report(span)]
    :spacer(_) => [:spacer]
  }
}
