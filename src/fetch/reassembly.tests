type Offset = Int where 0 <= it < 20
type Length = Int where 0 <= it <= 8

test "overlapping pieces in any order give the file up to its first gap" (
  pieces: [(Offset, Length)],
) {
  file = List.filled_by(30, at => u8(at))
  var order = Reassembly.new(), output = List<u8>(), has_arrived = [false; 30]
  for (offset, length) in pieces {
    expect order.add(offset, file[offset..offset + length], bytes => output.extend(bytes))
    for at in offset..offset + length { has_arrived[at] = true }
    expect has_arrived.find(false) is some(gap) and output == file[..gap]
  }
}

test "early pieces are refused when there's no room, but the missing one isn't" {
  megabyte = List.filled(1 << 20, u8(0))
  var order = Reassembly.new()
  for index in 1..64 {
    expect order.add(index << 20, megabyte, _ => {})
  }

  expect not order.add(64 << 20, megabyte, _ => {})
  expect order.add(0, megabyte, _ => {})
  expect order.delivered == 64 << 20 and order.held_bytes == 0
}
