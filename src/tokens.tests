import keys { FakeKeys }

with Keys, KeyChecks = FakeKeys.new()

fn endpoint(address: u32, port: u16) -> addr.Endpoint {
  addr.Endpoint { address: :v4(address), port }
}

test "a token is no good for another address, even with the same port" {
  issuer = Issuer.new()
  token = issuer.issue(endpoint(1, 11), 1) else panic("nothing interrupts a test")
  expect issuer.accepts(endpoint(1, 11), 1, token)
  expect not issuer.accepts(endpoint(2, 11), 1, token)

  // The port's digits don't run into the id's.
  expect not issuer.accepts(endpoint(1, 1), 11, token)
}

test "a token is no good with any byte changed, or at another server" {
  issuer = Issuer.new()
  var token = issuer.issue(endpoint(1, 11), 1) else panic("nothing interrupts a test")
  expect not Issuer.new().accepts(endpoint(1, 11), 1, token)
  token[each(0..32)] ^= 1
  expect not issuer.accepts(endpoint(1, 11), 1, token)
}
