// Connects one download to the socket, its file and the clock.
import io
import net
import tasks
import /share/wire { Message, Refusal, Sizes }
import ./download { Download, Packet }
import ./inboxes { Lease }

// After this many packets, acknowledgments and other downloads get a turn.
const max_burst = 32

pub data Transfer { socket: read net.Socket, peer: net.Peer, lease: Lease, file: io.File }

fn Transfer.message_for(self, packet: Packet, state: Download, opened: io.Stat) -> Message {
  match packet {
    :piece(number, span) => {
      bytes = @file.read_exact(span.start, span.size()) else fail Refusal.changed
      :piece(number, span.start, bytes)
    }
    :report(number, span) => {
      // The report tells the caller to keep the file, which mustn't be a mix of two versions.
      if @file.stat() != opened { fail Refusal.changed }
      text = state.report_text().bytes
      part = wire.ReportPart {
        file_size: state.file.ledger.size,
        text_size: text.size,
        offset: span.start,
        bytes: text[span.start..span.end],
      }

      :report(number, part)
    }
  }
}

// Returns false if there was nothing to send. A packet that can't be sent is as good as lost.
fn Transfer.send_next(self, edit state: Download, opened: io.Stat, now: Duration) -> Bool {
  packet = state.next_packet(now) else return false
  _ = Udp.reply(@socket, @peer, wire.encode(@lease.key.id, @message_for(packet, state, opened)))
  true
}

// Runs until the download is over, the caller closes it or the server stops.
pub fn Transfer.run(self, name: Str, sizes: Sizes) {
  opened = @file.stat()
  started = Clock.monotonic()
  var state = Download.new(opened.size, sizes), now = 0s
  while not tasks.is_canceled() {
    state.advance(now)
    if state.is_over(now) { break }

    var sent = 0
    while sent < max_burst and @send_next(edit state, opened, now) { sent += 1 }

    pause = if sent == max_burst { 0s } else { started + state.wake_at() - Clock.monotonic() }
    mail = @lease.next_mail(pause)
    now = Clock.monotonic() - started
    state.acknowledge(mail.acknowledged, now)
    if mail.is_closed { break }
  }

  Console.line("{name} to {@lease.key.caller}:")
  Console.print(state.report(now).render())
}
