// Plays a simulated path: which packets get through it, and when their acknowledgments come back.
import random
import /share/wire
import ./packet { Packet }
import ./paths { Bundle, Path }

// The challenge came before the packet numbered 0.
fn Bundle.drops(self, number: Int, size: Int) -> Bool {
  (number + 1) % @members == @bad and size > @limit
}

type Ack { at: Duration, numbers: List<Size> }

fn is_earlier(a: Ack, b: Ack) -> Bool { a.at < b.at }

pub type Link {
  path: Path,
  rng: random.Rng,
  free_at: Duration = -200ms,
  next_other_at: Duration = -200ms,  // The other senders have filled the queue by the start.
  large_packets: Int = 0,
  recent: List<Size> = [],
  acks: Heap<Ack> = Heap(),
}

pub fn Link.new(path: Path) -> Link { Link { path, rng: random.new(path.seed) } }

fn Link.is_lost(edit self) -> Bool { @rng.below(100) < @path.loss_percent }

fn Link.is_hit_by_fault(edit self, size: Int) -> Bool {
  if size <= 1472 { return false }
  @large_packets += 1
  match @path.fault {
    none => false
    some(:every_second) => @large_packets % 2 == 0
    some(:at_random(percent)) => @rng.below(100) < percent
  }
}

fn Link.has_room(self, size: Int, now: Duration) -> Bool {
  queued = (max(@free_at, now) - now).micros() * @path.bytes_per_ms / 1000
  queued + size <= @path.queue_bytes
}

fn Link.enqueue(edit self, size: Int, now: Duration) {
  @free_at = max(@free_at, now) + 1us * (size * 1000 / @path.bytes_per_ms)
}

fn Link.carry_others(edit self, now: Duration) {
  while @path.load_percent > 0 and @next_other_at <= now {
    if @has_room(1500, @next_other_at) { @enqueue(1500, @next_other_at) }
    mean_micros = 1500.0 * 100_000.0 / F64(@path.bytes_per_ms * @path.load_percent)
    micros = -mean_micros * (1.0 - @rng.float()).ln()
    @next_other_at += 1us * (micros.round().to_int() else panic("a gap is finite"))
  }
}

// Returns whether the packet arrives.
fn Link.carry(edit self, number: Size, size: Int, now: Duration) -> Bool {
  limit = @path.limit_at(now)
  @carry_others(now)
  if @path.lost_numbers.has(number) { return false }
  if @path.bundle is some(bundle) and bundle.drops(number, size) { return false }
  if size > limit and not @path.is_queue_first { return false }
  if not @has_room(size, now) or @is_lost() or @is_hit_by_fault(size) { return false }
  @enqueue(size, now)
  if size > limit { return false }

  leaves_at = if @path.is_policed { now } else { @free_at }
  at = leaves_at + @path.delay * 2 + 1us * @rng.below(@path.jitter.micros() + 1)
  ack = if @path.lag > 0s and size > wire.small_size {
    Ack { at: at + @path.lag, numbers: [number] }
  } else {
    @recent = @recent.last_items(3) + [number]
    Ack { at, numbers: @recent }
  }

  if not @is_lost() { @acks.push(ack, is_earlier) }
  true
}

// Returns whether the packet arrives, or for a trial, whether its probe does.
pub fn Link.send(edit self, packet: Packet, now: Duration) -> Bool {
  match packet {
    :piece(number, span) => @carry(number, span.size() + wire.piece_overhead, now)
    :report(number, span) => @carry(number, span.size() + wire.report_overhead, now)
    :witness(witness) => @carry(witness.number, witness.size, now)
    :spacer(number) => @carry(number, wire.small_size, now)
    :trial(trial) => {
      _ = @carry(trial.probe - 1, wire.small_size, now)
      has_arrived = @carry(trial.probe, trial.size, now)
      _ = @carry(trial.probe + 1, wire.small_size, now)
      if trial.has_witness_behind { _ = @carry(trial.probe + 2, trial.size - 1, now) }
      has_arrived
    }
  }
}

pub fn Link.next_ack_at(self) -> Duration { @acks.peek()?.at else forever }

// Returns the numbers in an acknowledgment that reaches the server just now.
pub fn Link.receive(edit self, now: Duration) -> List<Size>? {
  if @next_ack_at() == now { @acks.pop(is_earlier)?.numbers } else { none }
}
