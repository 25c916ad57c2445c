// The values that tests of simulated downloads draw their paths and files from.
import ./paths { Path }

pub type PathLimit = Int where 1200 <= it <= 8972
pub type LossPercent = Int where 0 <= it <= 25
pub type LagMs = Int where 0 <= it <= 1000
pub type Kilobytes = Int where 0 <= it <= 2000

pub table Distance | round_trip: Duration {
  local            | 1ms
  regional         | 20ms
  continental      | 80ms
  overseas         | 300ms
  satellite        | 1s
  farthest         | 4s
}

pub type UsualDistance = Distance where it is :local | :regional | :overseas

// In each direction.
pub fn Distance.delay(self) -> Duration { @round_trip / 2 }

// A path that only loses what its bottleneck has no room for. An idle one has room for any trial.
pub data Bottleneck {
  limit: PathLimit,
  speed: Speed,
  queue: Queue,
  distance: UsualDistance,
  is_policed: Bool,
  is_queue_first: Bool,
}

pub table Speed | bytes_per_ms: Int {
  slow          | 125
  medium        | 1250
  fast          | 12_500
}

pub table Queue | bytes: Int {
  one_packet    | 10_000
  two_packets   | 20_000
  deep          | 64_000
}

pub fn Bottleneck.path(self) -> Path {
  Path {
    limits: [(0s, @limit)],
    bytes_per_ms: @speed.bytes_per_ms,
    queue_bytes: @queue.bytes,
    delay: @distance.delay(),
    is_policed: @is_policed,
    is_queue_first: @is_queue_first,
  }
}

// A 100 Mbit/s port, so each percent of load is 1 Mbit/s.
pub fn busy_port(load_percent: Int, seed: u64) -> Path {
  Path { bytes_per_ms: 12_500, queue_bytes: 128_000, load_percent, seed }
}
