// Puts pieces back in order. After a recut they may overlap, since the same bytes can arrive both
// in a late large packet and in several small ones.
import sorted { SortedMap }

// This is four times the most that the server has in flight.
const max_held_bytes = 64 << 20
const bytes_per_entry = 64

pub spec data Piece { offset: Int, bytes: List<u8> }

pub type Reassembly {
  pub readonly delivered: Size = 0,  // Everything before this offset has been passed on.
  early: SortedMap<Size, List<u8>> = SortedMap.new(),
  held_bytes: Int = 0,
  pub readonly kept: ProofOnly<List<Piece>> = proof_only([]),  // the pieces that `add` accepted
  pub readonly output: ProofOnly<List<u8>> = proof_only([]),   // the bytes that were passed on
}
  claim @early.is_valid() and @output.size == @delivered

pub spec fn Reassembly.is_cut_from(self, file: [u8]) -> Bool {
  every piece in @kept { appears_at(file, piece.bytes, piece.offset) }
}

// Every byte that was passed on or is held has its original offset.
spec fn Reassembly.is_faithful(self) -> Bool {
  every file: List<u8> {
    if @is_cut_from(file) {
      appears_at(file, @output, 0)
        and every entry in @early.entries() { appears_at(file, entry.value, entry.key) }
    }
  }
}

// Every piece that was accepted has been passed on, or is still held.
spec fn Reassembly.has_lost_nothing(self) -> Bool {
  every piece in @kept {
    piece.offset + piece.bytes.size <= @delivered or any entry in @early.entries() {
      entry.key == piece.offset and entry.value.size >= piece.bytes.size
    }
  }
}

// This holds until a delivery fails, which ends the download.
pub spec fn Reassembly.is_sound(self) -> Bool {
  @is_faithful()
    and @has_lost_nothing()
    and every entry in @early.entries() { entry.key > @delivered }
}

// What has been passed on is the start of the file that the pieces were cut from.
pub proof fn keeps_offsets(order: Reassembly, file: [u8]) {
  require order.is_sound(), order.is_cut_from(file)
  claim appears_at(file, order.output, 0) and order.output.size == order.delivered
}

// It only stops at a byte that no accepted piece had.
pub proof fn stops_at_a_gap(order: Reassembly) {
  require order.is_sound()
  claim every piece in order.kept {
    not (piece.offset <= order.delivered < piece.offset + piece.bytes.size)
  }
}

pub fn Reassembly.new() -> Reassembly {
  claim result.is_sound() and result.kept == [] and result.output == []

  Reassembly {}
}

fn cost(bytes: [u8]) -> Int { bytes.size + bytes_per_entry }

// Passes each byte that is now in order to `deliver`, once. Returns false if the piece is early and
// there's no room to keep it, and then it mustn't be acknowledged.
pub fn Reassembly.add<E>(edit self, offset: Size, bytes: [u8], deliver: fn([u8]) fails E) -> Bool {
  proved require @is_sound()
  claim if succeeds { @is_sound() }
  claim if succeeds {
    @kept == old @kept + if result { [Piece { offset, bytes }] } else { [] }
  }

  // The piece that's needed next is never refused.
  claim if succeeds and offset <= old @delivered { result }

  if offset > @delivered {
    if not @hold(offset, bytes) { return false }
    @kept = proof_only(@kept + [Piece { offset, bytes }])
    return true
  }

  @kept = proof_only(@kept + [Piece { offset, bytes }])
  @deliver_new_part(offset, bytes, deliver)
  while @early.first() is some(next) and next.key <= @delivered {
    invariant @is_faithful() and @has_lost_nothing()
    invariant @kept == old @kept + [Piece { offset, bytes }]

    piece = @early.pop_first() else panic("there was a first piece")
    @held_bytes -= cost(piece.value)
    @deliver_new_part(piece.key, piece.value, deliver)
  }

  true
}

fn Reassembly.hold(edit self, offset: Size, bytes: [u8]) -> Bool {
  if @early.get(offset) is some(held) and held.size >= bytes.size { return true }
  if @held_bytes + cost(bytes) > max_held_bytes { return false }
  @held_bytes += cost(bytes)
  if @early.put(offset, bytes) is some(shorter) { @held_bytes -= cost(shorter) }
  true
}

fn Reassembly.deliver_new_part<E>(edit self, offset: Size, bytes: [u8], deliver: fn([u8]) fails E) {
  repeated = @delivered - offset
  if repeated >= bytes.size { return }
  deliver(bytes[repeated..])
  @output = proof_only(@output + bytes[repeated..])
  @delivered = offset + bytes.size
}
