// Congestion control, after NewReno (RFC 9002). It limits the file bytes that are in flight.

const first_bytes = 12_000
const max_bytes = 16 << 20
const min_packets = 2

pub type Window {
  bytes: Int = first_bytes,
  threshold: Int = max_bytes,  // Below this, the window doubles in each round trip.
  recovered_at: Int = 0,       // Packets with lower numbers were sent before the last reduction.
}

pub fn Window.new() -> Window { Window {} }

pub fn Window.allows(self, bytes_in_flight: Int, packet_size: Int) -> Bool {
  bytes_in_flight + packet_size <= max(@bytes, min_packets * packet_size)
}

pub fn Window.on_acknowledged(edit self, number: Int, size: Int) {
  if number < @recovered_at { return }
  growth = if @bytes < @threshold { size } else { (size * size).ceil_div(max(@bytes, size)) }
  @bytes = min(@bytes + growth, max_bytes)
}

// All the losses of one round trip halve it once.
pub fn Window.on_lost(edit self, number: Int, next_number: Int) {
  if number < @recovered_at { return }
  @bytes /= 2
  @threshold = @bytes
  @recovered_at = next_number
}

// Several timeouts in a row only lower the threshold once.
pub fn Window.on_timeout(edit self, next_number: Int) {
  if @bytes > 0 { @threshold = @bytes / 2 }
  @bytes = 0
  @recovered_at = next_number
}
