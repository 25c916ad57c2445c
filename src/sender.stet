// Gets a run of bytes across a path that loses packets. It decides when a packet may be sent and
// when one is lost. Times are counted from the start of the download.
import ./ledger { Ledger, Span }
import ./round_trip { RoundTrip }
import ./window { Window }

pub data Sent { number: Int, at: Duration, size: Size }

pub type Sender {
  pub readonly ledger: Ledger,
  window: Window = Window.new(),
  in_flight: Map<Int, Sent> = Map(),
  order: Deque<Int> = Deque(),  // Their numbers, oldest first, among some that have since arrived.
  bytes_in_flight: Int = 0,
  next_number: Int = 0,
  last_acknowledged_at: Duration = 0s,
  newest_acknowledged: Int = -1,
}
  claim every number, sent in @in_flight {
    @ledger.in_flight.get(number) is some(span)
      and span.size() == sent.size
      and sent.number == number
  }

  claim every method { @ledger.size == old @ledger.size }

  // A packet's bytes are fixed when it's cut, and only its acknowledgment delivers them.
  claim every method except [cut] {
    every number, span in @ledger.in_flight { (old @ledger.in_flight).get(number) == span }
  }
  claim every method except [acknowledge] { @ledger.acknowledged == old @ledger.acknowledged }

pub fn Sender.new(size: Size) -> Sender { Sender { ledger: Ledger.new(size) } }

// Returns the bytes to send as the packet `number`, or none if there's nothing to send yet.
pub fn Sender.cut(edit self, number: Int, room: Size, now: Duration) -> Span? {
  require room > 0, number >= @next_number
  claim if result is some(span) {
    span.size() <= room and @ledger.in_flight.get(number) == span
  }

  if not @ledger.has_waiting() or not @window.allows(@bytes_in_flight, room) { return none }
  span = @ledger.cut(number, room)
  @in_flight[number] = Sent { number, at: now, size: span.size() }
  @order.push_back(number)
  @bytes_in_flight += span.size()
  @next_number = number + 1
  span
}

// Returns the packet, or none if it wasn't in flight.
pub fn Sender.acknowledge(edit self, number: Int, now: Duration) -> Sent? {
  claim if result is some(sent) {
    (old @ledger.in_flight).get(number) is some(span) and span.size() == sent.size
  }

  sent = try @in_flight.swap_remove(number)
  @ledger.acknowledge(number)
  @bytes_in_flight -= sent.size
  @window.on_acknowledged(number, sent.size)
  @last_acknowledged_at = now
  @newest_acknowledged = max(@newest_acknowledged, number)
  while @order.first() is some(first) and not @in_flight.has(first) { @order.pop_front() }
  sent
}

fn Sender.oldest(self) -> Sent? { @in_flight.get(try @order.first()) }

fn Sender.is_overtaken(self, sent: Sent) -> Bool { sent.number < @newest_acknowledged }

// When the oldest packet in flight will count as lost.
pub fn Sender.deadline(self, round_trip: RoundTrip) -> Duration? {
  oldest = try @oldest()
  if @is_overtaken(oldest) { return oldest.at + round_trip.overtaken_timeout }
  max(oldest.at, @last_acknowledged_at) + round_trip.timeout
}

fn Sender.take_back(edit self, sent: Sent) {
  _ = @in_flight.swap_remove(sent.number)
  @ledger.take_back(sent.number)
  @bytes_in_flight -= sent.size
  while @order.first() is some(first) and not @in_flight.has(first) { @order.pop_front() }
}

// Takes back all that's in flight, to be cut again for a path that has changed. The losses were of
// size and not of congestion, so the window starts afresh.
pub fn Sender.start_over(edit self) {
  while @oldest() is some(sent) { @take_back(sent) }
  @window = Window.new()
}

// Takes back the packets that are overdue, and returns the newest one's number.
pub fn Sender.take_back_lost(edit self, edit round_trip: RoundTrip, now: Duration) -> Int? {
  var newest: Int? = none
  while @deadline(round_trip) is some(deadline) and deadline <= now and @oldest() is some(oldest) {
    if not @is_overtaken(oldest) {
      // Nothing has been acknowledged for a whole timeout, so the rest are lost too.
      while @oldest() is some(sent) {
        newest = sent.number
        @take_back(sent)
      }

      @window.on_timeout(@next_number)
      round_trip.back_off()
      break
    }

    newest = oldest.number
    @take_back(oldest)
    @window.on_lost(oldest.number, @next_number)
  }

  newest
}
