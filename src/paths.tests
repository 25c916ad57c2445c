// Runs a download over a simulated path. A link plays the path, and a referee checks the rules.
import /share/wire { PacketSize, Sizes }
import ./download { Download }
import ./fetch/verdict { Sample }
import ./links { Link }
import ./packet { Packet }
import ./referee { Referee }
import ./report { Report }
import ./trial { Trial }

pub data Path {
  // From each time on, larger packets are dropped. A limit of 0 is an outage.
  limits: List<(Duration, Int)> = [(0s, wire.largest_size)],
  loss_percent: Int = 0,  // in each direction, whatever the size
  delay: Duration = 5ms,  // in each direction
  jitter: Duration = 0s,
  lag: Duration = 0s,  // Small packets have priority, and all the others take this much longer.
  bytes_per_ms: Int = 1000,
  queue_bytes: Int = 100_000,

  // A policer drops what such a queue would, but it passes the rest on without making it wait.
  is_policed: Bool = false,

  // The queue comes before the link that has the limit, so even a packet that's too big takes room.
  is_queue_first: Bool = false,

  // Other senders offer the queue this share of its speed, in 1500-byte packets at random times.
  load_percent: Int = 0,
  fault: Fault? = none,
  bundle: Bundle? = none,
  lost_numbers: List<Int> = [],  // These packets are dropped.
  seed: u64 = 1,
}

// What a half-broken link drops of the packets over 1472 bytes.
pub type Fault = every_second | at_random(percent: Int)

// It gives the server's datagrams to its members in turn, and the bad one drops those over `limit`.
pub data Bundle { members: Int, bad: Int, limit: Int }

pub fn Path.limit_at(self, now: Duration) -> Int {
  @limits.last_where(((from, _)) => from <= now)?.1 else panic("no limit at 0s")
}

pub data Outcome {
  report: Report,
  has_file: Bool,  // Every byte of the file reached the caller.
  has_report: Bool,
  ended_at: Duration,
  trials: List<Trial>,
  acknowledged: Set<Int>,  // the numbers that the server had heard when it wrote the report
  largest_piece: Int,  // the largest packet of file data that arrived
  piece_sizes: List<Int>,  // the packets that the file was first sent in, before any recutting
  oversized_at: List<Duration>,  // when each piece was sent that was over the path's limit
}

pub fn Outcome.limits(self) -> List<Int> {
  @report.entries.filter_map(entry => if entry.finding is :limit(size, _) { size } else { none })
}

pub fn Outcome.falls(self) -> List<Int> {
  @report.entries.filter_map(entry => if entry.finding is :fall(tally) { tally.size } else { none })
}

// What a sweep would say of this download.
pub fn Outcome.verdict(self, target: PacketSize) -> Text {
  gist = if @has_file and @has_report { some(@report.gist()) } else { none }
  Sample { port: 1, gist }.verdict(target).describe()
}

// What a download has sent and heard so far, from which its outcome is gathered.
type Journal {
  pieces: List<(Int, Int)> = [],        // the spans of the file that arrived
  report_parts: List<(Int, Int)> = [],  // and those of the report
  reached: Int = 0,                     // how much of the file has been sent
  is_reported: Bool = false,
  trials: List<Trial> = [],
  acknowledged: Set<Int> = Set(),
  piece_sizes: List<Int> = [],
  oversized_at: List<Duration> = [],
}

fn Journal.note_sent(edit self, packet: Packet, has_arrived: Bool, path: Path, now: Duration) {
  match packet {
    :piece(_, span) => {
      size = span.size() + wire.piece_overhead
      if span.end > @reached { @piece_sizes.push(size) }
      if size > path.limit_at(now) { @oversized_at.push(now) }
      if has_arrived { @pieces.push((span.start, span.end)) }
      @reached = max(@reached, span.end)
    }
    :report(_, span) => {
      @is_reported = true
      if has_arrived { @report_parts.push((span.start, span.end)) }
    }
    :trial(trial) => @trials.push(trial)
    :witness(_) | :spacer(_) => {}
  }
}

fn Journal.note_acknowledged(edit self, numbers: [Size]) {
  if @is_reported { return }
  for number in numbers { _ = @acknowledged.add(number) }
}

fn fills(spans: [(Int, Int)], size: Int) -> Bool {
  var reached = 0
  for (start, end) in spans.sorted() {
    if start > reached { return false }
    reached = max(reached, end)
  }

  reached == size
}

fn Journal.outcome(self, download: Download, file_size: Size, now: Duration) -> Outcome {
  Outcome {
    report: download.report(now),
    has_file: fills(@pieces, file_size),
    has_report: fills(@report_parts, download.report_text().size),
    ended_at: now,
    trials: @trials,
    acknowledged: @acknowledged,
    largest_piece: @pieces.map(((start, end)) => end - start + wire.piece_overhead).max() else 0,
    piece_sizes: @piece_sizes,
    oversized_at: @oversized_at,
  }
}

pub const usual_sizes = Sizes { minimum: 1200, maximum: 8972 }

pub fn starting_at(start: PacketSize) -> Sizes { Sizes { ..usual_sizes, start } }

pub fn run(path: Path, file_size: Size, sizes: Sizes = usual_sizes) -> Outcome {
  var download = Download.new(file_size, sizes, 28, ~path.seed), now = 0s
  var link = Link.new(path), referee = Referee.new(sizes), journal = Journal {}
  loop {
    download.advance(now)
    if download.is_over(now) { break }

    referee.note_limit(download.prober.limit)
    while download.next_packet(now) is some(packet) {
      referee.judge_packet(packet, now)
      journal.note_sent(packet, link.send(packet, now), path, now)
    }

    expect download.wake_at() > now  // Otherwise the server would spin.
    now = min(download.wake_at(), link.next_ack_at())
    while link.receive(now) is some(numbers) {
      referee.note_acknowledged(numbers)
      journal.note_acknowledged(numbers)
      download.acknowledge(numbers, now)
    }
  }

  referee.judge_report(download, now)
  journal.outcome(download, file_size, now)
}
