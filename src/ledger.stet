// Keeps track of where each byte of a download is: waiting, in flight or acknowledged. It holds
// offsets and no packets, so what comes back unacknowledged can be cut again at any size.

// The bytes from `start` up to but not including `end`.
pub data Span { start: Size, end: Size } where start < end

pub fn Span.size(self) -> Size { @end - @start }

pub spec fn covers(span: Span, offset: Int) -> Bool { span.start <= offset < span.end }

spec fn are_apart(a: Span, b: Span) -> Bool { a.end <= b.start or b.end <= a.start }

pub type Ledger {
  pub readonly size: Size,
  pub readonly first_unsent: Size = 0,
  returned: List<Span> = [],  // These were sent but not acknowledged. The earliest is last.
  pub readonly in_flight: Map<Int, Span> = Map(),  // by packet number
  pub readonly acknowledged: ProofOnly<List<Span>> = proof_only([]),
}
  claim @first_unsent <= @size
  claim every span in @returned { span.end <= @first_unsent }
  claim every _, span in @in_flight { span.end <= @first_unsent }

  // No byte is waiting or in flight twice.
  claim every j in 0..@returned.size {
    every i in 0..j { @returned[j].end <= @returned[i].start }
  }
  claim every _, span in @in_flight {
    every other in @returned { are_apart(span, other) }
  }
  claim every number, span in @in_flight {
    every other_number, other in @in_flight { number == other_number or are_apart(span, other) }
  }

  // No byte is skipped.
  claim every offset in 0..@first_unsent {
    (any span in @returned { covers(span, offset) })
      or (any _, span in @in_flight { covers(span, offset) })
      or (any span in @acknowledged { covers(span, offset) })
  }

pub fn Ledger.new(size: Size) -> Ledger { Ledger { size } }

pub fn Ledger.has_waiting(self) -> Bool { not @returned.is_empty() or @first_unsent < @size }

pub fn Ledger.is_complete(self) -> Bool {
  claim if result {
    every offset in 0..@size {
      any span in @acknowledged { covers(span, offset) }
    }
  }

  not @has_waiting() and @in_flight.is_empty()
}

// Cuts at most `room` waiting bytes, to be sent as the packet `number`.
pub fn Ledger.cut(edit self, number: Int, room: Size) -> Span {
  require room > 0, @has_waiting(), not @in_flight.has(number)
  claim result.size() <= room and result.end <= @size
  claim @in_flight.get(number) == result
  claim @size == old @size and @acknowledged == old @acknowledged

  // No earlier byte is left waiting. A caller whose buffer is full can only take the earliest.
  claim every offset in 0..result.start {
    (any _, span in @in_flight { covers(span, offset) })
      or (any span in @acknowledged { covers(span, offset) })
  }

  if @returned.pop() is some(whole) {
    span = Span { start: whole.start, end: min(whole.end, whole.start + room) }
    if span.end < whole.end { @returned.push(Span { start: span.end, end: whole.end }) }
    @in_flight[number] = span
    return span
  }

  span = Span { start: @first_unsent, end: min(@size, @first_unsent + room) }
  @first_unsent = span.end
  @in_flight[number] = span
  span
}

// Does nothing if that packet isn't in flight.
pub fn Ledger.acknowledge(edit self, number: Int) {
  // Only the bytes that were in that packet count as acknowledged.
  claim @acknowledged
    == old @acknowledged + if (old @in_flight).get(number) is some(span) { [span] } else { [] }
  claim @size == old @size

  span = @in_flight.swap_remove(number) else return
  @acknowledged = proof_only(@acknowledged + [span])
}

// Gives up on a packet, so that its bytes wait to be cut again. Neighbors are joined, or each would
// leave a sliver when it's cut at a smaller size.
pub fn Ledger.take_back(edit self, number: Int) {
  claim @size == old @size and @acknowledged == old @acknowledged

  span = @in_flight.swap_remove(number) else return
  at = @returned.partition_point(other => other.start > span.start)
  var joined = copy span
  if @returned.get(at)?.end == span.start { joined.start = @returned.remove(at).start }
  if @returned.get(at - 1)?.start == span.end {
    @returned[at - 1].start = joined.start
  } else {
    @returned.insert(at, joined)
  }
}

// The bytes that have been sent, but not acknowledged.
pub fn Ledger.outstanding(self) -> Int {
  @returned.sum(span => span.size()) + @in_flight.values().sum(span => span.size())
}
