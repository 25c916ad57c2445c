test "the IP packet's size counts the headers of the caller's own family" {
  (address, size) =
    each<(addr.Addr, Int)>((:v4(0x7f00_0001), 28), (:v6(0, 0xffff_7f00_0001), 28), (:v6(0, 1), 48))
  expect header_size(addr.Endpoint { address, port: 1 }) == size
}
