// One download, from its first packet to its report. It does no input or output: it's told what was
// acknowledged and what time it is, and says what to send. Times are counted from its start.
import /share/wire { Gist, Sizes }
import ./history { History }
import ./last_check { LastCheck }
import ./ledger
import ./packet { Packet }
import ./prober { Finding, Prober }
import ./report { Ending, Entry, Report }
import ./round_trip { RoundTrip }
import ./sender { Sender }

const max_silence = 30s
const max_stall = 5m
const review_interval = 30s
const max_entries = 10_000
const report_room = wire.smallest_size - wire.report_overhead

// The file waits for its starting size to be confirmed. But trials can be unclear for ever, and no
// round trip takes longer than this.
const max_start_wait = 5s

// Once it's past delivering, the file and the limit are left as they are. A download that stops
// early has no last check.
type Phase =
  | delivering  // The file is sent, and its path is probed.
  | last_check(LastCheck)
  | closing(Closing)  // The report is sent.

pub type Download {
  header_size: Int,
  pub readonly file: Sender,
  pub readonly prober: Prober,
  entries: List<Entry> = [],
  round_trip: RoundTrip = RoundTrip.new(),
  next_number: Size = 0,  // No number is used twice, even for the same bytes.
  pub readonly history: ProofOnly<History> = proof_only(History {}),
  sent_bytes: Int = 0,
  acknowledged_bytes: Int = 0,
  heard_at: Duration = 0s,
  progressed_at: Duration = 0s,
  review_at: Duration = forever,
  phase: Phase = :delivering,
}
  claim @next_number == @history.sent.size
  claim every number in @history.acknowledged { 0 <= number < @next_number }

  // The limit is the agreed minimum, or the size of the one packet that had an acknowledged number.
  claim @prober.limit == @prober.sizes.minimum
    or any number in @history.acknowledged { @history.is_trial(number, @prober.limit) }

  // Bytes only count as delivered if the one packet that had an acknowledged number held them.
  claim every span in @file.ledger.acknowledged {
    any number in @history.acknowledged { @history.is_piece(number, span) }
  }

  // Each finding in the report was borne out by what had been sent and acknowledged by then.
  claim every entry in @entries {
    entry.history.bears_out(entry.finding, @prober.sizes) and entry.history.led_to(@history)
  }
  claim if @phase is :closing(closing) { identical(closing.report.entries, @entries) }

  // The last check follows the file, at the size in use.
  claim if @phase is :last_check(check) {
    @file.ledger.is_complete() and check.size == @prober.limit
  }

  // Just a complete download has its figures, and they were true when the report was written.
  claim if @phase is :closing(closing) {
    (closing.report.losses is not none) == (closing.report.ending == :complete)
      and closing.history.led_to(@history)
  }
  claim if @phase is :closing(closing) and closing.report.losses is some(losses) {
    @file.ledger.is_complete()
      and losses.size == @prober.limit
      and closing.history.has_lost(losses, closing.last_probes)
  }

  // The prober, the ledger and the last check go by what really happened.
  claim every sent in @prober.probed { @history.is_trial(sent.probe, sent.size) }
  claim every witness in @prober.witnesses { @history.has_size(witness.number, witness.size) }
  claim every number in @prober.heard { @history.acknowledged.has(number) }
  claim @phase is not :delivering or every sent in @prober.probed {
    @prober.heard.has(sent.probe) == @history.acknowledged.has(sent.probe)
  }
  claim every number, span in @file.ledger.in_flight { @history.is_piece(number, span) }
  claim if @phase is :last_check(check) {
    @history.ends_with_trials(check.probes, check.size) and every probe in check.probes {
      every number in probe - 1..probe + 2 {
        check.awaited.has(number) == not @history.acknowledged.has(number)
      }
    }
  }

  claim every method { @file.ledger.size == old @file.ledger.size }
  claim every pub method except [next_packet] { @history.sent == old @history.sent }
  claim every pub method except [acknowledge] { @history.acknowledged == old @history.acknowledged }

  // The last check's trials are only counted.
  claim every method {
    if old @phase is not :delivering {
      @phase is not :delivering
        and @prober.limit == old @prober.limit
        and identical(@entries, old @entries)
    }
  }

  // Only an acknowledgment can raise the limit, or count bytes as delivered.
  claim every pub method except [acknowledge] {
    @prober.limit <= old @prober.limit
      and @file.ledger.acknowledged == old @file.ledger.acknowledged
  }

// The report travels as the file did, but in the protocol's smallest size.
type Closing {
  report: Report,
  text: Text,
  sender: Sender,
  started_at: Duration,
  history: ProofOnly<History>,
  last_probes: ProofOnly<List<Int>>,  // the numbers of the last check's, if there was one
}

fn Closing.stalled_at(self) -> Duration { @started_at + max_stall }

pub fn Download.new(file_size: Size, sizes: Sizes, header_size: Int, seed: u64) -> Download {
  Download { header_size, file: Sender.new(file_size), prober: Prober.new(sizes, seed) }
}

fn Download.silent_at(self) -> Duration { @heard_at + max_silence }

fn Download.stalled_at(self) -> Duration { @progressed_at + max_stall }

fn Download.is_file_waiting(self, now: Duration) -> Bool {
  @file.ledger.first_unsent == 0 and now < max_start_wait and @prober.is_trying_start()
}

// Returns none if there's nothing to send before the next acknowledgment or `wake_at`.
pub fn Download.next_packet(edit self, now: Duration) -> Packet? {
  claim if result is some(:piece(number, span)) {
    span.size() + wire.piece_overhead <= @prober.limit
      and @file.ledger.in_flight.get(number) == span
  }

  // Each packet gets the first number that hasn't been used.
  claim if result is some(packet) {
    packet.first_number() == old @history.sent.size
      and @history.sent == old @history.sent + packet.contents()
  } else {
    @history.sent == old @history.sent
  }

  number = @next_number
  packet: Packet = match edit @phase {
    :delivering => if @prober.next_packet(number, now) is some(probing) {
      probing
    } else if @prober.holds_file() or @is_file_waiting(now) {
      return none
    } else {
      span = try @file.cut(number, @prober.limit - wire.piece_overhead, now)
      @sent_bytes += span.size()
      :piece(number, span)
    }
    :last_check(check) => try check.next_packet(number, edit @round_trip, now)
    :closing(closing) => :report(number, try closing.sender.cut(number, report_room, now))
  }

  @next_number = packet.next_number()
  @prober.note_sent(now)
  @history = proof_only(@history.with_sent(packet.contents()))
  packet
}

// Records that this machine wouldn't send that probe.
pub fn Download.note_refusal(edit self, number: Size) { @prober.note_refusal(number) }

fn Download.plan_review(edit self, now: Duration) {
  @review_at = if @file.ledger.is_complete() { forever } else { now + review_interval }
}

fn Download.record(edit self, finding: Finding, now: Duration) {
  proved require @phase is :delivering, @history.bears_out(finding, @prober.sizes)

  if finding is :limit(size, _) {
    @plan_review(now)

    // A review that finds the same limit isn't news.
    if @entries.last()?.finding is some(:limit(last_size, _)) and last_size == size { return }
  }

  @entries.push(Entry {
    at: now,
    offset: @file.ledger.first_unsent,
    outstanding: @file.ledger.outstanding(),
    finding,
    history: @history,
  })

  if finding is :fall(_) { @file.start_over() }
}

pub fn Download.acknowledge(edit self, numbers: [Size], now: Duration) {
  // A number that's acknowledged before it has been used confirms nothing.
  claim every number: Int {
    @history.acknowledged.has(number)
      == ((old @history.acknowledged).has(number)
        or (number < @history.sent.size and any each in numbers { each == number }))
  }

  // An earlier packet's first acknowledgment may have been lost, so only the latest one is timed.
  var latest_sent_at: Duration? = none
  for done, number in numbers {
    invariant every heard: Int {
      @history.acknowledged.has(heard)
        == ((old @history.acknowledged).has(heard)
          or (heard < @history.sent.size and any at in 0..done { numbers[at] == heard }))
    }

    @heard_at = now
    @round_trip.note_arrival(number, now)
    sent_at = @acknowledge_packet(number, now) else continue
    latest_sent_at = max(latest_sent_at else sent_at, sent_at)
  }

  if latest_sent_at is some(sent_at) { @round_trip.measure(now - sent_at) }
}

// Returns when the packet was sent, or none if it wasn't awaited.
fn Download.acknowledge_packet(edit self, number: Size, now: Duration) -> Duration? {
  claim @history
    == if number < @next_number { (old @history).with_acknowledged(number) } else { old @history }
  claim @next_number == old @next_number

  if number >= @next_number { return none }
  @history = proof_only(@history.with_acknowledged(number))
  match edit @phase {
    :delivering => {}
    :last_check(check) => return check.acknowledge(number)
    :closing(closing) => return closing.sender.acknowledge(number, now)?.at
  }

  if @prober.acknowledge_probe(number) is some(finding) { @record(finding, now) }
  sent = @file.acknowledge(number, now) else return @prober.acknowledge_companion(number)
  @acknowledged_bytes += sent.size
  @progressed_at = now

  // The last review runs after the file, when no queue of its data can hide an edge, or that the
  // path has grown.
  if @file.ledger.is_complete() { @review_at = now }
  if @prober.acknowledge_piece(number, sent.size + wire.piece_overhead) is some(finding) {
    @record(finding, now)
  }

  sent.at
}

// Acts on the timeouts that have passed. Call it after `acknowledge` and before `next_packet`.
pub fn Download.advance(edit self, now: Duration) {
  match edit @phase {
    :delivering => @advance_delivery(now)
    :last_check(_) => {}
    :closing(closing) => {
      _ = closing.sender.take_back_lost(edit @round_trip, now)
      return
    }
  }

  if @ending(now) is some(ending) { @phase = :closing(@write_report(ending, now)) }
}

fn Download.advance_delivery(edit self, now: Duration) {
  proved require @phase is :delivering

  if @file.take_back_lost(edit @round_trip, now) is some(number) {
    @prober.note_loss(number, @round_trip, now)
  }

  @prober.judge(edit @round_trip, now)
  if @prober.advance(now) is some(finding) { @record(finding, now) }

  // A search that has given up is reviewed as a limit is.
  if @review_at == forever and @prober.is_idle() { @plan_review(now) }
  if now >= @review_at {
    @review_at = forever
    @prober.review()
  }

  // A short file is sent long before the search ends, so the last check waits for that.
  if @file.ledger.is_complete() and (@prober.is_idle() or now >= @stalled_at()) {
    @phase = :last_check(LastCheck.new(@prober.limit))
  }
}

fn Download.ending(self, now: Duration) -> Ending? {
  claim if result == :complete {
    every offset in 0..@file.ledger.size {
      any span in @file.ledger.acknowledged { ledger.covers(span, offset) }
    }
  }

  is_silent = now >= @silent_at()
  if @phase is :last_check(check) {
    if is_silent { return :silent }
    return if check.is_over(@round_trip, now) { :complete } else { none }
  }

  if @entries.last()?.finding is some(:minimum_dropped(_)) { return :minimum_dropped }
  if @entries.size >= max_entries { return :unstable }
  if is_silent { return :silent }
  if now >= @stalled_at() { :stalled } else { none }
}

fn Download.summarize(self, ending: Ending, now: Duration) -> Report {
  Report {
    ending,
    file_size: @file.ledger.size,
    acknowledged_bytes: @acknowledged_bytes,
    resent_bytes: @sent_bytes - @file.ledger.first_unsent,
    elapsed: if @file.ledger.is_complete() { @progressed_at } else { now },
    header_size: @header_size,
    entries: @entries,
    unsettled_limit: if @prober.is_settled() { none } else { @prober.limit },
    losses: if ending == :complete and @phase is :last_check(check) {
      check.losses()
    } else {
      none
    },
  }
}

fn Download.write_report(self, ending: Ending, now: Duration) -> Closing {
  proved require if ending == :complete {
    @phase is :last_check(check) and check.probes.size == 100
  }

  claim if result.report.losses is some(losses) { @history.has_lost(losses, result.last_probes) }

  summary = @summarize(ending, now)
  text = summary.render()
  Closing {
    report: summary,
    sender: Sender.new(text.size),
    text,
    started_at: now,
    history: @history,
    last_probes: proof_only(if @phase is :last_check(check) { check.probes } else { [] }),
  }
}

// What was sent to the caller, or what's known so far if the download hasn't got there.
pub fn Download.report(self, now: Duration) -> Report {
  claim identical(result.entries, @entries)

  if @phase is :closing(closing) { closing.report } else { @summarize(:interrupted, now) }
}

// The text that `Packet.report` refers to.
pub fn Download.report_text(self) -> Str {
  :closing(closing) = @phase else panic("the report is written before any of it is sent")
  closing.text
}

pub fn Download.report_gist(self) -> Gist {
  :closing(closing) = @phase else panic("the report is written before any of it is sent")
  closing.report.gist()
}

pub fn Download.is_over(self, now: Duration) -> Bool {
  :closing(closing) = @phase else return false
  closing.sender.ledger.is_complete() or now >= min(@silent_at(), closing.stalled_at())
}

// When `advance` or `next_packet` next has something to do, unless an acknowledgment comes first.
pub fn Download.wake_at(self) -> Duration {
  due_at = match @phase {
    :delivering => {
      packets = min(@file.deadline(@round_trip) else forever, @prober.wake_at(@round_trip))
      min(packets, min(@review_at, @stalled_at()))
    }
    :last_check(check) => check.deadline(@round_trip)
    :closing(closing) =>
      min(closing.sender.deadline(@round_trip) else forever, closing.stalled_at())
  }

  min(due_at, @silent_at())
}
