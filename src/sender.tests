// Sends all that the window allows, in packets of 1,000 bytes, and returns their offsets.
fn Sender.fill(edit self, now: Duration) -> List<Int> {
  var offsets = List<Int>()
  while @cut(@next_number, 1000, now) is some(span) { offsets.push(span.start) }
  offsets
}

fn measured(time: Duration) -> RoundTrip {
  var path = RoundTrip.new()
  path.measure(time)
  path
}

test "the window doubles while everything arrives" {
  var sender = Sender.new(1_000_000)
  expect sender.fill(0s).size == 12
  for number in 0..12 { expect sender.acknowledge(number, 10ms) is not none }
  expect sender.fill(10ms).size == 24
}

test "a repeated or made-up acknowledgment changes nothing" {
  var sender = Sender.new(1_000_000)
  _ = sender.fill(0s)
  expect sender.acknowledge(3, 10ms) == Sent { number: 3, at: 0s, size: 1000 }
  expect sender.acknowledge(each(3, 12, -1), 10ms) is none
  expect sender.fill(10ms).size == 2
}

test "overtaken packets get a moment to arrive, and then halve the window once" {
  var sender = Sender.new(1_000_000), path = measured(10ms)
  _ = sender.fill(0s)
  for number in 2..12 { _ = sender.acknowledge(number, 10ms) }
  expect sender.take_back_lost(edit path, 11ms) is none
  expect sender.take_back_lost(edit path, 14ms) == 1

  offsets = sender.fill(14ms)
  expect offsets.size == 11 and offsets[..3] == [0, 1000, 12_000]
}

test "silence takes back everything, and doubles the timeout" {
  var sender = Sender.new(1_000_000), path = measured(10ms)
  _ = sender.fill(0s)
  timeout = path.timeout
  expect sender.take_back_lost(edit path, timeout - 1us) is none
  expect sender.take_back_lost(edit path, timeout) == 11
  expect sender.fill(timeout) == [0, 1000]
  expect sender.deadline(path) == timeout * 3
}

test "a caller who only has room for the bytes that it needs next still gets them" {
  var sender = Sender.new(12_000), path = measured(10ms), now = 0s
  _ = sender.fill(now)
  for number in 1..12 by 2 { _ = sender.acknowledge(number, now) }
  for needed in 0..12_000 by 2000 {
    now += 10s
    _ = sender.take_back_lost(edit path, now)
    first_number = sender.next_number
    expect sender.fill(now).first() == needed
    _ = sender.acknowledge(first_number, now)
  }

  expect sender.ledger.is_complete()
}
