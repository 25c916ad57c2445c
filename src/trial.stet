// Lays out a trial's packets. They have consecutive numbers, in this order:
//
//     witness ahead, leader, probe, trailer, witness behind
//
// The leader and the trailer are small. Only the trial of an edge has a witness, on one side or the
// other, and that's one byte smaller than the probe.
import /share/wire { PacketSize, ProbeSize }

// The packets that leave back to back. A witness that goes ahead is sent earlier, by itself.
pub data Trial { probe: Size, size: PacketSize, has_witness_behind: Bool = false }

pub data Witness { number: Size, size: ProbeSize }

// The number of the probe, in a trial whose first packet has that one.
pub fn probe_from(first: Size, has_witness_ahead: Bool = false) -> Size {
  first + if has_witness_ahead { 2 } else { 1 }
}

pub fn witness_ahead_of(probe: Int) -> Int { probe - 2 }
pub fn leader_of(probe: Int) -> Int { probe - 1 }
pub fn trailer_of(probe: Int) -> Int { probe + 1 }
pub fn witness_behind_of(probe: Int) -> Int { probe + 2 }

pub fn Trial.witness_behind(self) -> Witness? {
  if not @has_witness_behind { return none }
  Witness { number: witness_behind_of(@probe), size: @size - 1 }
}

pub fn Trial.last_number(self) -> Size { @witness_behind()?.number else trailer_of(@probe) }
