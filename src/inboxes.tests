fn key(address: addr.Addr, id: Int) -> Key {
  Key { caller: addr.Endpoint { address, port: 1 }, id: u64(id) }
}

test "the server's quota holds across addresses" with Inboxes = Registry.new() {
  openings = List.filled_by(257, index => Inboxes.open(key(:v4(u32(index)), 0)))
  expect openings.count(opening => opening is :opened(_)) == 256 and openings[256] is :full
}

test "the addresses of one IPv6 network share a quota" with Inboxes = Registry.new() {
  openings = List.filled_by(17, index => Inboxes.open(key(:v6(1, u64(index)), index)))
  expect openings[15] is :opened(_) and openings[16] is :full
  expect Inboxes.open(key(:v6(2, 0), 0)) is :opened(_)
}
