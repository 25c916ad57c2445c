// Receives every datagram on the server's one socket, and starts a task for each download. They all
// send from that socket, so a download and its probes take the same path through routers and NATs.
import io
import net
import tasks
import /share/wire { Message, Refusal, Request }
import ./inboxes { Inboxes, Key }
import ./tokens
import ./transfer { Transfer }

pub data Server { socket: net.Socket, is_ipv6: Bool, root: io.Folder, issuer: tokens.Issuer }

// A request from a caller who has shown that its address is its own.
type Job { peer: net.Peer, key: Key, request: Request }

// A datagram that can't be sent is as good as lost, and the caller asks again.
fn Server.answer(self, peer: net.Peer, id: u64, message: Message) {
  proved require message is :challenge(_) | :refusal(_)

  _ = Udp.reply(@socket, peer, wire.encode(id, message))
}

fn Server.open(self, name: Str) -> io.File {
  @root.open(name) catch e {
    if e.reason is :missing | :invalid | :link | :not_folder | :is_folder | :not_file {
      fail Refusal.not_found
    }

    fail e
  }
}

fn Server.send_file(self, job: Job) {
  claim before Transfer.run(running, _, _) { running.peer == job.peer }

  // An IPv6 socket's option against fragmenting doesn't cover its IPv4 callers.
  if @is_ipv6 and job.key.caller.address.unmapped() is :v4(_) { fail Refusal.needs_ipv6 }

  lease = match Inboxes.open(job.key) {
    :opened(lease) => lease
    :repeated => return
    :full => fail Refusal.busy
  }

  running = Transfer { socket: @socket, peer: job.peer, lease, file: @open(job.request.name) }
  Inboxes.begin(job.key)
  running.run(job.request.name, job.request.sizes)
}

fn Server.work(self, job: Job) {
  @send_file(job) catch e {
    refusal: Refusal = match e {
      Refusal(refusal) => refusal
      io.Error(reason) => {
        Log.line("{reason}")
        :unreadable
      }
    }

    as_cleanup(() => @answer(job.peer, job.key.id, :refusal(refusal)))
  }
}

fn Server.admit(self, peer: net.Peer, key: Key, request: Request) -> Job? {
  is_genuine = @issuer.accepts(key.caller, key.id, request.token) catch _ { return none }
  if is_genuine { return Job { peer, key, request } }
  @answer(peer, key.id, :challenge(try @issuer.issue(key.caller, key.id)))
  none
}

fn Server.handle(self, peer: net.Peer, bytes: [u8]) -> Job? {
  datagram = try wire.decode(bytes)
  key = Key { caller: peer.endpoint() else panic("a UDP sender has an address"), id: datagram.id }
  match datagram.message {
    :request(request) => return @admit(peer, key, request)
    :ack(numbers) => Inboxes.acknowledge(key, numbers)
    :close => Inboxes.close(key)

    // Two servers that answered each other's answers would never stop.
    :challenge(_) | :refusal(_) | :piece(_, _, _) | :probe(_, _) | :report(_, _) => {}
  }

  none
}

fn Server.next_job(self) -> tasks.Next<Job> {
  // A download only goes to an address that sent back a good token for that address and download.
  claim if result is :ok(job) {
    job.peer.endpoint() == job.key.caller
      and any tokens.Issuer.accepts(_, caller, id, token) returned true {
        caller == job.key.caller and id == job.key.id and token == job.request.token
      }
  }

  loop {
    var bytes = List<u8>()
    match Udp.receive(@socket, edit bytes, wire.smallest_size) {
      :ok(_, peer) => if @handle(peer, bytes) is some(job) { return :ok(job) }
      :refused | :timed_out => return :not_yet
      :closed | :canceled | :malformed => return :done
    }
  }
}

// Returns when it's canceled, or the socket fails.
pub fn Server.run(self) {
  // A full pool would stop receiving acknowledgments, so the inboxes limit the downloads instead.
  tasks.workers<Job>(
    max_tasks: tasks.unlimited,
    limits: tasks.request_limits,
    () => @next_job(),
    job => @work(job),
  )
}
