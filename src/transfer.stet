// Connects one download to the socket, its file and the clock.
import addr
import file_details
import io
import net
import system { FileTime }
import tasks
import /share/wire { Message, Refusal, ReportPart, Sizes }
import ./download { Download }
import ./inboxes { Lease }
import ./ledger { Span }
import ./report { Report }
import ./trial { Trial, Witness, leader_of, trailer_of }

// After this many packets, acknowledgments and other downloads get a turn.
const max_burst = 32

pub data Transfer { socket: read net.Socket, peer: net.Peer, lease: Lease, file: io.File }

// A writer can put a file's modification time back, but not the time of its last change.
type Version { size: Int, modified: FileTime, changed: FileTime }

fn Transfer.version(self) -> Version {
  metadata = file_details.metadata_of(@file)
  Version { size: metadata.size, modified: metadata.modified, changed: metadata.changed }
}

// Returns false if this machine wouldn't send it. Either way it may be lost, and is then sent
// again.
fn Transfer.send(self, message: Message) -> Bool {
  proved require message is not :piece(_, _, _)  // File data only leaves by `send_piece`.

  Udp.reply(@socket, @peer, wire.encode(@lease.key.id, message)) is not :refused
}

fn Transfer.send_piece(self, state: Download, number: Size, span: Span) {
  proved require span.size() + wire.piece_overhead <= state.prober.limit
  proved require state.file.ledger.in_flight.get(number) == span

  // The whole datagram fits the limit.
  claim before Udp.reply(_, _, datagram) { datagram.size <= state.prober.limit }

  // Its bytes were read at the offset that it names, which is where the ledger will credit them.
  claim before wire.encode(_, message) {
    message is :piece(sent_number, offset, bytes)
      and sent_number == number
      and offset == span.start
      and bytes.size == span.size()
      and (last io.File.read_exact(_, at, _) returned contents
        and at == offset
        and contents == bytes)
  }

  piece = @file.read_exact(span.start, span.size()) else fail Refusal.changed
  _ = Udp.reply(@socket, @peer, wire.encode(@lease.key.id, :piece(number, span.start, piece)))
}

fn Transfer.send_witness(self, witness: Witness) { _ = @send(:probe(witness.number, witness.size)) }

// Returns false if this machine wouldn't send the probe.
fn Transfer.send_trial(self, sent: Trial) -> Bool {
  require sent.probe > 0
  claim result == (Udp.reply.calls.get(1)?.result != :refused)

  // The probe leaves between its two small packets, and nothing but its witness is sent with them.
  spec id = @lease.key.id
  claim Udp.reply.calls.map(call => call.args.bytes)
    == [
      wire.encode(id, :probe(sent.probe - 1, wire.small_size)),
      wire.encode(id, :probe(sent.probe, sent.size)),
      wire.encode(id, :probe(sent.probe + 1, wire.small_size)),
    ]
      + if sent.has_witness_behind {
        [wire.encode(id, :probe(sent.probe + 2, sent.size - 1))]
      } else {
        []
      }

  _ = @send(:probe(leader_of(sent.probe), wire.small_size))
  was_sent = @send(:probe(sent.probe, sent.size))
  _ = @send(:probe(trailer_of(sent.probe), wire.small_size))
  if sent.witness_behind() is some(witness) { @send_witness(witness) }
  was_sent
}

fn report_part(state: Download, span: Span) -> ReportPart {
  text = state.report_text().bytes
  ReportPart {
    file_size: state.file.ledger.size,
    gist: state.report_gist(),
    text_size: text.size,
    offset: span.start,
    bytes: text[span.start..span.end],
  }
}

// Returns false if there was nothing to send.
fn Transfer.send_next(self, edit state: Download, opened: Version, now: Duration) -> Bool {
  // What leaves is just what the download added to its history, in that order.
  spec first = (old state.history).sent.size
  claim before wire.encode(_, message) {
    last Download.next_packet(after, _) returned _
      and after.history.describes(first + wire.encode.calls.size, message)
  }

  claim if succeeds { state.history.sent.size == first + wire.encode.calls.size }

  // A refusal is put down to the probe that was refused.
  claim before Download.note_refusal(_, number) {
    last Transfer.send_trial(_, sent) returned false and number == sent.probe
  }

  packet = state.next_packet(now) else return false
  match packet {
    :piece(number, span) => @send_piece(state, number, span)
    :witness(witness) => @send_witness(witness)
    :spacer(number) => _ = @send(:probe(number, wire.small_size))
    :trial(sent) => if not @send_trial(sent) { state.note_refusal(sent.probe) }
    :report(number, span) => {
      // The report tells the caller to keep the file, which mustn't be a mix of two versions.
      if @version() != opened { fail Refusal.changed }
      _ = @send(:report(number, report_part(state, span)))
    }
  }

  true
}

// The bytes of IP and UDP headers, without options.
fn header_size(caller: addr.Endpoint) -> Int {
  if caller.address.unmapped() is :v4(_) { 28 } else { 48 }
}

// Runs until the download is over, or the caller closes it.
fn Transfer.drive(self, edit state: Download, opened: Version, started: MonotonicTime) {
  proved require state.history.sent == [], state.file.ledger.size == opened.size

  // The caller is told the file's real size, and that's how it knows whether it has it all.
  claim before wire.encode(_, message) {
    if message is :report(_, part) { part.file_size == opened.size }
  }

  // No two packets have the same number, since each has the count of those before it.
  claim before wire.encode(_, message) {
    message is :piece(number, _, _) | :probe(number, _) | :report(number, _)
      and number == wire.encode.calls.size
  }

  claim before Udp.reply(_, peer, datagram) {
    peer == @peer
      and wire.encode.calls.size == Udp.reply.calls.size + 1
      and last wire.encode(id, _) returned encoded
      and id == @lease.key.id
      and encoded == datagram
  }

  // The download is only told of acknowledgments that came to its inbox.
  claim before Download.acknowledge(_, numbers, _) {
    last Lease.next_mail returned mail and numbers == mail.acknowledged
  }

  var now = 0s
  loop {
    invariant state.history.sent.size == wire.encode.calls.size
    invariant Udp.reply.calls.size == wire.encode.calls.size
    invariant state.file.ledger.size == opened.size

    state.advance(now)
    if state.is_over(now) { return }

    var sent = 0
    while sent < max_burst and @send_next(edit state, opened, now) {
      invariant state.history.sent.size == wire.encode.calls.size
      invariant Udp.reply.calls.size == wire.encode.calls.size
      invariant state.file.ledger.size == opened.size

      sent += 1
    }

    pause = if sent == max_burst { 0s } else { started + state.wake_at() - Clock.monotonic() }
    mail = @lease.next_mail(pause)
    now = Clock.monotonic() - started
    state.acknowledge(mail.acknowledged, now)
    if mail.is_closed { return }
    if tasks.is_canceled() { fail Refusal.stopping }
  }
}

// However the download ends, the server prints the evidence that it has.
pub fn Transfer.run(self, name: Str, sizes: Sizes) {
  opened = @version()
  started = Clock.monotonic()
  seed = Random.bytes(8).be64(0) else panic("eight bytes make a number")
  var state = Download.new(opened.size, sizes, header_size(@lease.key.caller), seed)
  @drive(edit state, opened, started) catch e {
    // The caller is refused, even if the report that it was being sent says otherwise.
    @print_report(name, Report {
      ..state.report(Clock.monotonic() - started),
      ending: :interrupted,
    })

    fail e
  }

  @print_report(name, state.report(Clock.monotonic() - started))
}

fn Transfer.print_report(self, name: Str, summary: Report) {
  Console.line("{name} to {@lease.key.caller}:")
  Console.print(summary.render())
}
