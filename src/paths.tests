// Runs a download over a simulated path, and checks the rules at every packet from outside.
import random
import /share/wire { Gist, PacketSize, Sizes }
import ./download { Download }
import ./fetch/verdict { Look }
import ./report { Entry, Report }
import ./series { Probe }

pub data Path {
  // From each time on, larger packets are dropped. A limit of 0 is an outage.
  limits: List<(Duration, Int)> = [(0s, wire.largest_size)],
  loss_percent: Int = 0,  // in each direction, whatever the size
  delay: Duration = 5ms,  // in each direction
  jitter: Duration = 0s,
  lag: Duration = 0s,  // Small packets have priority, and all the others take this much longer.
  bytes_per_ms: Int = 1000,
  queue_bytes: Int = 100_000,

  // A policer drops what such a queue would, but it passes the rest on without making it wait.
  is_policed: Bool = false,

  // The queue comes before the link that has the limit, so even a packet that's too big takes room.
  is_queue_first: Bool = false,

  // Other senders offer the queue this share of its speed, in 1500-byte packets at random times.
  load_percent: Int = 0,
  fault: Fault? = none,
  bundle: Bundle? = none,
  lost_numbers: List<Int> = [],  // These packets are dropped.
  seed: u64 = 1,
}

// What a half-broken link drops of the packets over 1472 bytes.
pub type Fault = every_second | at_random(percent: Int)

// It gives the server's datagrams to its members in turn, and the bad one drops those over `limit`.
pub data Bundle { members: Int, bad: Int, limit: Int }

// The challenge came before the packet numbered 0.
fn Bundle.drops(self, number: Int, size: Int) -> Bool {
  (number + 1) % @members == @bad and size > @limit
}

pub data Outcome {
  report: Report,
  has_file: Bool,  // Every byte of the file reached the caller.
  has_report: Bool,
  ended_at: Duration,
  probes: List<Probe>,
  acknowledged: Set<Int>,  // the numbers that the server had heard when it wrote the report
  largest_piece: Int,  // the largest packet of file data that arrived
  piece_sizes: List<Int>,  // the packets that the file was first sent in, before any recutting
  oversized_at: List<Duration>,  // when each piece was sent that was over the path's limit
}

pub fn Outcome.limits(self) -> List<Int> {
  @report.entries.filter_map(entry => if entry.finding is :limit(size, _) { size } else { none })
}

pub fn Outcome.falls(self) -> List<Int> {
  @report.entries.filter_map(entry => if entry.finding is :fall(tally) { tally.size } else { none })
}

// What a sweep would say of this download.
pub fn Outcome.verdict(self, target: PacketSize) -> Text {
  gist = if @has_file and @has_report { some(@report.gist()) } else { none }
  Look { port: 1, gist }.verdict(target).describe()
}

type Ack { at: Duration, numbers: List<Size> }

fn is_earlier(a: Ack, b: Ack) -> Bool { a.at < b.at }

type Link {
  path: Path,
  rng: random.Rng,
  free_at: Duration = -200ms,
  next_other_at: Duration = -200ms,  // The other senders have filled the queue by the start.
  large_packets: Int = 0,
  recent: List<Size> = [],
  acks: Heap<Ack> = Heap(),
}

fn Link.is_lost(edit self) -> Bool { @rng.below(100) < @path.loss_percent }

fn Link.is_hit_by_fault(edit self, size: Int) -> Bool {
  if size <= 1472 { return false }
  @large_packets += 1
  match @path.fault {
    none => false
    some(:every_second) => @large_packets % 2 == 0
    some(:at_random(percent)) => @rng.below(100) < percent
  }
}

fn Link.has_room(self, size: Int, now: Duration) -> Bool {
  queued = (max(@free_at, now) - now).micros() * @path.bytes_per_ms / 1000
  queued + size <= @path.queue_bytes
}

fn Link.enqueue(edit self, size: Int, now: Duration) {
  @free_at = max(@free_at, now) + 1us * (size * 1000 / @path.bytes_per_ms)
}

fn Link.carry_others(edit self, now: Duration) {
  while @path.load_percent > 0 and @next_other_at <= now {
    if @has_room(1500, @next_other_at) { @enqueue(1500, @next_other_at) }
    mean_micros = 1500.0 * 100_000.0 / F64(@path.bytes_per_ms * @path.load_percent)
    micros = -mean_micros * (1.0 - @rng.float()).ln()
    @next_other_at += 1us * (micros.round().to_int() else panic("a gap is finite"))
  }
}

fn Path.limit_at(self, now: Duration) -> Int {
  @limits.last_where(((from, _)) => from <= now)?.1 else panic("no limit at 0s")
}

// Returns whether the packet arrives.
fn Link.carry(edit self, number: Size, size: Int, now: Duration) -> Bool {
  limit = @path.limit_at(now)
  @carry_others(now)
  if @path.lost_numbers.has(number) { return false }
  if @path.bundle is some(bundle) and bundle.drops(number, size) { return false }
  if size > limit and not @path.is_queue_first { return false }
  if not @has_room(size, now) or @is_lost() or @is_hit_by_fault(size) { return false }
  @enqueue(size, now)
  if size > limit { return false }

  leaves_at = if @path.is_policed { now } else { @free_at }
  at = leaves_at + @path.delay * 2 + 1us * @rng.below(@path.jitter.micros() + 1)
  ack = if @path.lag > 0s and size > wire.small_size {
    Ack { at: at + @path.lag, numbers: [number] }
  } else {
    @recent = @recent.last_items(3) + [number]
    Ack { at, numbers: @recent }
  }

  if not @is_lost() { @acks.push(ack, is_earlier) }
  true
}

fn fills(spans: [(Int, Int)], size: Int) -> Bool {
  var reached = 0
  for (start, end) in spans.sorted() {
    if start > reached { return false }
    reached = max(reached, end)
  }

  reached == size
}

type SentTrial { size: Int, at: Duration, is_rested: Bool }

// Whether the finding's last trial followed a second in which nothing was sent.
fn follows_rest(entry: Entry, trials: [SentTrial]) -> Bool {
  :limit(_, some(tally)) | :fall(tally) | :minimum_dropped(tally) = entry.finding else return true
  trials.last_where(trial => trial.size == tally.size and trial.at < entry.at)?.is_rested == true
}

// What a person would take from the report's text.
fn gist_of(text: Str) -> Gist {
  limits = text.split_text("the limit is ")[1..].filter_map(rest => rest.cut(' ').0.to_int())
  Gist {
    is_complete: text.starts_with("Download complete."),
    is_minimum_dropped: text.contains("doesn't get through."),
    has_fall: text.contains("stopped getting through."),
    has_warning: text.contains("Warning:"),
    limit: if limits.last() is some(size) and not text.contains("The search didn't finish.") {
      PacketSize(size)
    } else {
      none
    },
    lowest_limit: limits.min().map(size => PacketSize(size)),
  }
}

pub const usual_sizes = Sizes { minimum: 1200, maximum: 8972 }

pub fn starting_at(start: PacketSize) -> Sizes { Sizes { ..usual_sizes, start } }

pub fn run(path: Path, file_size: Size, sizes: Sizes = usual_sizes) -> Outcome {
  var transfer = Download.new(file_size, sizes, 28, ~path.seed), now = 0s
  var link = Link { path, rng: random.new(path.seed) }
  var pieces = List<(Int, Int)>(), report_parts = List<(Int, Int)>()
  var probe_sizes = Map<Int, Int>(), confirmed: Int = sizes.minimum, limit: Int = sizes.minimum
  var piece_sizes = List<Int>(), reached = 0, oversized_at = List<Duration>()
  var probes = List<Probe>(), acknowledged = Set<Int>(), is_reported = false
  var sent_at = 0s, is_rested = false, trials = List<SentTrial>()
  loop {
    transfer.advance(now)
    if transfer.is_over(now) { break }

    // After a fall, only new probes confirm anything.
    if transfer.prober.limit < limit {
      confirmed = sizes.minimum
      probe_sizes.clear()
    }

    limit = transfer.prober.limit
    while transfer.next_packet(now) is some(packet) {
      if packet is :trial(probe) {
        trials.push(SentTrial {
          size: probe.size,
          at: now,
          is_rested: is_rested or now >= sent_at + 1s,
        })
      }

      // A witness that goes ahead belongs to its trial.
      is_rested = packet is :witness(_, _) and now >= sent_at + 1s
      sent_at = now
      match packet {
        :piece(number, span) => {
          size = span.size() + wire.piece_overhead
          expect size <= confirmed
          if span.end > reached { piece_sizes.push(size) }
          if size > path.limit_at(now) { oversized_at.push(now) }
          reached = max(reached, span.end)
          if link.carry(number, size, now) { pieces.push((span.start, span.end)) }
        }
        :trial(probe) => {
          expect probe.size <= sizes.maximum
          probes.push(probe)
          probe_sizes[probe.number] = probe.size
          _ = link.carry(probe.number - 1, wire.small_size, now)
          _ = link.carry(probe.number, probe.size, now)
          _ = link.carry(probe.number + 1, wire.small_size, now)
          if probe.has_witness_behind { _ = link.carry(probe.number + 2, probe.size - 1, now) }
        }
        :witness(number, size) => _ = link.carry(number, size, now)
        :spacer(number) => _ = link.carry(number, wire.small_size, now)
        :report(number, span) => {
          is_reported = true
          size = span.size() + wire.report_overhead
          expect size <= wire.smallest_size
          if link.carry(number, size, now) { report_parts.push((span.start, span.end)) }
        }
      }
    }

    expect transfer.wake_at() > now  // Otherwise the server would spin.
    now = min(transfer.wake_at(), link.acks.peek()?.at else forever)
    while link.acks.peek()?.at == now and link.acks.pop(is_earlier) is some(ack) {
      for number in ack.numbers {
        if not is_reported { _ = acknowledged.add(number) }
        if probe_sizes.swap_remove(number) is some(size) { confirmed = max(confirmed, size) }
      }

      transfer.acknowledge(ack.numbers, now)
    }
  }

  expect transfer.report(now).entries.all(entry => follows_rest(entry, trials))
  expect transfer.report_gist() == gist_of(transfer.report_text())
  Outcome {
    report: transfer.report(now),
    largest_piece: pieces.map(((start, end)) => end - start + wire.piece_overhead).max() else 0,
    piece_sizes,
    oversized_at,
    ended_at: now,
    probes,
    acknowledged,
    has_file: fills(pieces, file_size),
    has_report: fills(report_parts, transfer.report_text().size),
  }
}
