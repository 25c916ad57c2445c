// Receives every datagram on the server's one socket, and answers requests.
import io
import net
import /share/wire { Message, Refusal, Request }
import ./tokens

pub data Server { socket: net.Socket, root: io.Folder, issuer: tokens.Issuer }

// A datagram that can't be sent is as good as lost, and the caller asks again.
fn Server.answer(self, peer: net.Peer, id: u64, message: Message) {
  _ = Udp.reply(@socket, peer, wire.encode(id, message))
}

fn Server.open(self, name: Str) -> io.File fails Refusal {
  @root.open(name) catch e {
    if e.reason is :missing | :invalid | :link | :not_folder | :is_folder | :not_file {
      fail :not_found
    }

    Log.line("{e}")
    fail :unreadable
  }
}

fn Server.handle_request(self, peer: net.Peer, id: u64, request: Request) {
  caller = peer.endpoint() else panic("a UDP sender has an address")
  is_genuine = @issuer.accepts(caller, id, request.token) catch _ { return }
  if not is_genuine {
    if @issuer.issue(caller, id) is some(token) { @answer(peer, id, :challenge(token)) }
    return
  }

  _ = @open(request.name) catch refusal { return @answer(peer, id, :refusal(refusal)) }
}

// Returns when it's canceled, or the socket fails.
pub fn Server.run(self) {
  loop {
    var bytes = List<u8>()
    match Udp.receive(@socket, edit bytes, wire.smallest_size) {
      :ok(_, peer) => {
        datagram = wire.decode(bytes) else continue

        // Two servers that answered each other's answers would never stop.
        if datagram.message is :request(request) { @handle_request(peer, datagram.id, request) }
      }
      :refused | :timed_out => {}
      :closed | :canceled | :malformed => return
    }
  }
}
