// The caller's side of a download: it asks for a file, and acknowledges what arrives.
import net
import tasks
import /share/wire { Gist, Message, ReportPart, Request }
import ./reassembly { Piece, Reassembly }

const request_interval = 500ms
const max_silence = 30s
const max_report_size = 16 << 20

// Each packet is named in at least two acknowledgments, so losing one of them costs nothing.
const numbers_per_ack = 16
const packets_per_ack = 8

pub type Failure = refused(wire.Refusal) | not_listening | silent | interrupted | long_report

Failure is Shown {
  fn text(self) -> LogLine {
    match self {
      :refused(refusal) => "{refusal.message}"
      :not_listening => "nothing is listening at that address"
      :silent => "nothing came from the server for {max_silence}"
      :interrupted => "the download was interrupted"
      :long_report => "the server's report is too long"
    }
  }
}

pub data Outcome { report: Text, gist: Gist, has_whole_file: Bool }

pub type Receiver {
  socket: read net.Socket,
  id: u64,
  request: Request,
  heard_at: MonotonicTime,
  recent: List<Size> = [],  // the numbers of the latest packets, so it's empty until the first
  unacknowledged: Int = 0,
  file: Reassembly = Reassembly.new(),
  report: Reassembly = Reassembly.new(),
  report_text: List<u8> = [],
  received: ProofOnly<List<Message>> = proof_only([]),
}
  // The server never sends acknowledged bytes again, so only a packet that was kept is named.
  claim every number in @recent {
    any message in @received { is_kept(message, number, @file.kept, @report.kept) }
  }

  claim every piece in @file.kept {
    any message in @received {
      message is :piece(_, offset, bytes) and piece == Piece { offset, bytes }
    }
  }

spec fn is_kept(message: Message, number: Int, file: [Piece], report: [Piece]) -> Bool {
  match message {
    :piece(own, offset, bytes) => own == number and file.has(Piece { offset, bytes })
    :report(own, part) =>
      own == number and report.has(Piece { offset: part.offset, bytes: part.bytes })
    :probe(own, _) => own == number
    else => false
  }
}

// Whatever the message says about the file is true of these contents.
spec fn agrees_with(message: Message, contents: [u8]) -> Bool {
  match message {
    :piece(_, offset, bytes) => appears_at(contents, bytes, offset)
    :report(_, part) => part.file_size == contents.size
    else => true
  }
}

spec fn Receiver.is_sound(self) -> Bool { @file.is_sound() and @report.is_sound() }

pub spec fn Receiver.is_new(self) -> Bool { @is_sound() and @received == [] and @file.output == [] }

pub fn Receiver.new(socket: net.Socket, take request: Request) -> Receiver {
  claim result.is_new()

  // A small buffer only makes the download slower, so it doesn't matter if the system refuses.
  _ = Datagrams.set_option(socket, :receive_buffer, :number(4 << 20))

  id = Random.bytes(8).be64(0) else panic("eight bytes make a number")
  Receiver { socket, id, request, heard_at: Clock.monotonic() }
}

// A datagram that can't be sent is as good as lost.
fn Receiver.send(self, message: Message) {
  proved require if message is :ack(numbers) { numbers == @recent }

  _ = Udp.write(@socket, wire.encode(@id, message))
}

fn Receiver.ask(self) { @send(:request(@request)) }

fn Receiver.acknowledge(edit self) {
  if @unacknowledged > 0 { @send(:ack(@recent)) }
  @unacknowledged = 0
}

fn Receiver.note_arrival(edit self, number: Size) {
  proved require any message in @received { is_kept(message, number, @file.kept, @report.kept) }

  @heard_at = Clock.monotonic()
  if @recent.size == numbers_per_ack { _ = @recent.remove(0) }
  @recent.push(number)
  @unacknowledged += 1
  if @unacknowledged == packets_per_ack { @acknowledge() }
}

// The network's word for this can be forged, so it isn't taken once the download has begun.
fn Receiver.note_unreachable(self) {
  if @recent.is_empty() { fail Failure.not_listening }
}

// Leaves the next datagram in `bytes`, or nothing if none came for a while.
fn Receiver.receive(edit self, edit bytes: List<u8>) {
  bytes.clear()
  match Udp.receive_now(@socket, edit bytes, wire.largest_size) {
    :ok(_, _) => return
    :refused => @note_unreachable()
    :empty | :closed => {}
  }

  @acknowledge()
  match tasks.limit_waits(
    request_interval,
    () => Udp.receive(@socket, edit bytes, wire.largest_size),
  ) {
    :ok(_, _) => {}
    :refused => @note_unreachable()
    :timed_out => if @recent.is_empty() { @ask() }
    :closed | :canceled | :malformed => fail Failure.interrupted
  }
}

// Returns the outcome once the whole report is here.
fn Receiver.add_to_report(edit self, number: Size, part: ReportPart) -> Outcome? {
  proved require @report.is_sound(), @received.has(:report(number, part))

  if part.offset + part.bytes.size > max_report_size { fail Failure.long_report }
  if @report.add(part.offset, part.bytes, bytes => @report_text.extend(bytes)) {
    @note_arrival(number)
  }

  if @report.delivered < part.text_size { return none }
  Outcome {
    report: @report_text.utf8_lossy(),
    gist: part.gist,
    has_whole_file: @file.delivered == part.file_size,
  }
}

// Returns the outcome if this message ends the download.
fn Receiver.handle<E>(edit self, message: Message, write: fn([u8]) fails E) -> Outcome? {
  proved require @is_sound()
  claim if succeeds {
    @is_sound() and @received == old @received + [message] and @id == old @id
  }

  claim if succeeds and result is some(outcome) {
    message is :report(_, part)
      and outcome.gist == part.gist
      and outcome.has_whole_file == (@file.delivered == part.file_size)
  }

  @received = proof_only(@received + [message])
  match message {
    :challenge(token) => if @recent.is_empty() {
      @request.token = token
      @ask()
    }
    :refusal(refusal) => fail Failure.refused(refusal)
    :piece(number, offset, contents) => {
      if @file.add(offset, contents, write) { @note_arrival(number) }
    }
    :probe(number, _) => @note_arrival(number)
    :report(number, part) => return @add_to_report(number, part)
    :request(_) | :ack(_) | :close => {}
  }

  none
}

// Passes the file's bytes to `write` in order.
pub fn Receiver.run<E>(edit self, write: fn([u8]) fails E) -> Outcome {
  proved require @is_new()

  // However its pieces were cut, repeated and reordered, a whole file is the one that was sent.
  claim every contents: List<u8> {
    if succeeds and result.has_whole_file and was_sent(old @id, contents) {
      @file.output == contents
    }
  }

  // The gist came in a report that has this download's id.
  claim if succeeds {
    last wire.decode returned some(datagram)
      and datagram.id == old @id
      and datagram.message is :report(_, part)
      and result.gist == part.gist
  }

  var bytes = List<u8>()
  bytes.reserve(wire.largest_size + 1)
  @ask()
  loop {
    invariant @is_sound() and @id == old @id
    invariant every contents: List<u8> {
      if was_sent(old @id, contents) {
        every message in @received { agrees_with(message, contents) }
      }
    }

    if Clock.monotonic() - @heard_at > max_silence { fail Failure.silent }
    @receive(edit bytes)
    datagram = wire.decode(bytes) else continue
    if datagram.id != @id { continue }
    if @handle(datagram.message, write) is some(outcome) { return outcome }
  }
}

// Every datagram of this download that has been read agrees with these contents.
spec fn was_sent(id: u64, contents: [u8]) -> Bool {
  every wire.decode(_) returned decoded {
    if decoded is some(datagram) and datagram.id == id { agrees_with(datagram.message, contents) }
  }
}

// A claim can't name what a callback is given. This shows that it's just the file's `output`.
pub fn Receiver.collect(edit self, edit written: List<u8>) -> Outcome {
  proved require @is_new(), written.is_empty()
  claim if succeeds { written == @file.output }

  @run(bytes => written.extend(bytes))
}

// Nothing answers this, so it's sent a few times. If they're all lost, the server times out.
pub fn Receiver.close(self) {
  as_cleanup(() => for _ in 0..3 { @send(:close) })
}
