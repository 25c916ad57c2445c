// Puts pieces back in order. After a recut they may overlap, since the same bytes can arrive both
// in a late large packet and in several small ones.
import sorted { SortedMap }

// This is four times the most that the server has in flight.
const max_held_bytes = 64 << 20
const bytes_per_entry = 64

pub type Reassembly {
  pub readonly delivered: Size = 0,  // Everything before this offset has been passed on.
  early: SortedMap<Size, List<u8>> = SortedMap.new(),
  held_bytes: Int = 0,
}

pub fn Reassembly.new() -> Reassembly { Reassembly {} }

fn cost(bytes: [u8]) -> Int { bytes.size + bytes_per_entry }

// Passes each byte that is now in order to `deliver`, once. Returns false if the piece is early and
// there's no room to keep it, and then it mustn't be acknowledged.
pub fn Reassembly.add<E>(edit self, offset: Size, bytes: [u8], deliver: fn([u8]) fails E) -> Bool {
  if offset > @delivered { return @hold(offset, bytes) }

  @deliver_new_part(offset, bytes, deliver)
  while @early.first() is some(next) and next.key <= @delivered {
    piece = @early.pop_first() else panic("there was a first piece")
    @held_bytes -= cost(piece.value)
    @deliver_new_part(piece.key, piece.value, deliver)
  }

  true
}

fn Reassembly.hold(edit self, offset: Size, bytes: [u8]) -> Bool {
  if @early.get(offset) is some(held) and held.size >= bytes.size { return true }
  if @held_bytes + cost(bytes) > max_held_bytes { return false }
  @held_bytes += cost(bytes)
  if @early.put(offset, bytes) is some(shorter) { @held_bytes -= cost(shorter) }
  true
}

fn Reassembly.deliver_new_part<E>(edit self, offset: Size, bytes: [u8], deliver: fn([u8]) fails E) {
  repeated = @delivered - offset
  if repeated >= bytes.size { return }
  deliver(bytes[repeated..])
  @delivered = offset + bytes.size
}
