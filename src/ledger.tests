type Room = Int where 1 <= it <= 9
type Number = Int where 0 <= it < 12
type Step = cut(Room) | acknowledge(Number) | take_back(Number)

test "lost packets are joined, and cut again at the same offsets" {
  var ledger = Ledger.new(25)
  expect ledger.cut(0, 10) == Span { start: 0, end: 10 }
  expect ledger.cut(1, 10) == Span { start: 10, end: 20 }
  ledger.take_back(0)
  ledger.take_back(1)
  expect ledger.outstanding() == 20
  expect ledger.cut(2, 7) == Span { start: 0, end: 7 }
  expect ledger.cut(3, 7) == Span { start: 7, end: 14 }
  expect ledger.cut(4, 7) == Span { start: 14, end: 20 }
  expect ledger.cut(5, 7) == Span { start: 20, end: 25 }
  expect not ledger.has_waiting() and not ledger.is_complete()
}

test "the earliest bytes are cut again first, in whatever order they were lost" {
  var ledger = Ledger.new(60)
  for number in 0..5 { _ = ledger.cut(number, 10) }
  for number in each([0, 2, 4], [4, 2, 0], [2, 0, 4], [4, 0, 2]) { ledger.take_back(number) }
  expect List.filled_by(4, index => ledger.cut(5 + index, 10).start) == [0, 20, 40, 50]
}

expect Ledger.new(0).is_complete()

test "each byte is acknowledged exactly once, whatever is lost or recut" (size: u8, steps: [Step]) {
  var ledger = Ledger.new(size), times = List.filled(size, 0), sent = 0
  var flying = Map<Int, Span>(), next = 0

  // After the generated steps, everything that's left gets through.
  while not ledger.is_complete() {
    step: Step = steps.get(next) else :cut(9)
    var arrivals = if next < steps.size { List<Int>() } else { flying.keys() }
    match step {
      :cut(room) => if ledger.has_waiting() {
        flying[sent] = ledger.cut(sent, room)
        sent += 1
      }
      :acknowledge(number) => arrivals.push(number)
      :take_back(number) => {
        ledger.take_back(number)
        _ = flying.swap_remove(number)
      }
    }

    for number in arrivals {
      ledger.acknowledge(number)
      span = flying.swap_remove(number) else continue
      for offset in span.start..span.end { times[offset] += 1 }
    }

    next += 1
  }

  expect times.all(count => count == 1)
}
