// Opens sockets on known local ports. A flow's addresses and ports pick its member of a bundle.
import addr { Addr }
import net
import settings
import sockets { SocketError }

pub const highest_port = 65_535

pub type SourcePort = Int where 1 <= it <= highest_port
pub type FlowCount = Int where 1 <= it <= 256

// The port is held for as long as this is, so nothing else can take it between two downloads.
pub type Flow { pub readonly port: SourcePort, pub readonly socket: net.Socket }

pub type Failure = unreachable(net.Host) | no_port(wanted: SourcePort?, reason: SocketError)

Failure is Shown {
  fn text(self) -> LogLine {
    match self {
      :unreachable(host) => "can't reach {host}"
      :no_port(some(number), :in_use) => "port {number} is in use"
      :no_port(some(number), reason) => "can't use port {number}: {reason}"
      :no_port(none, reason) => "can't get a local port: {reason}"
    }
  }
}

fn bind(address: Addr, wanted: SourcePort?) -> Flow {
  // It asks for no other port, and the flow has the one that the system says its socket has.
  claim before Datagrams.bind(_, _, number) { number.number() == (wanted else 0) }
  claim if succeeds {
    last Datagrams.bind returned :done
      and last LocalPort.of_socket(socket) returned some(number)
      and number == result.port
      and identical(socket, result.socket)
  }

  socket = match Datagrams.open(if address is :v4(_) { :ipv4 } else { :ipv6 }) {
    :ok(socket) => socket
    :failed(reason) => fail Failure.no_port(wanted, reason)
  }

  number = net.Port.of(wanted else 0) else panic("a source port is in range")
  bound = if address is :v4(_) {
    Datagrams.bind(socket, "0.0.0.0", number)
  } else {
    Datagrams.bind(socket, "::", number)
  }

  if bound is :failed(reason) { fail Failure.no_port(wanted, reason) }
  Flow { port: LocalPort.of_socket(socket) else panic("a bound socket has a port"), socket }
}

// Opens flows from `first` and the ports after it, or else from the system's choice. This sends
// nothing. A socket that's already bound can't be connected by name.
pub fn open(server: settings.Peer, first: SourcePort?, count: FlowCount) -> List<Flow> {
  require if first is some(number) { number + count - 1 <= highest_port }
  claim if succeeds { result.size == count }

  claim before Datagrams.connect(_, host, number) {
    identical(host, server.host) and identical(number, server.port)
  }

  address = addr.parse(server.host) else panic("a name is refused as a bad option")
  var flows = List<Flow>()
  for index in 0..count {
    flow = bind(address, first.map(number => SourcePort(number + index)))
    :done = Datagrams.connect(flow.socket, server.host, server.port)
      else fail Failure.unreachable(server.host)
    flows.push(flow)
  }

  flows
}

// Opens the socket of a download that's no part of a sweep. With no port wanted, the server may be
// a name.
pub fn connect(server: settings.Peer, wanted: SourcePort?) -> net.Socket {
  if wanted is not none {
    var opened = open(server, wanted, 1)
    Flow { socket, .. } = opened.remove(0)
    return socket
  }

  :ok(socket) = Udp.connect(server.host, server.port) else fail Failure.unreachable(server.host)
  socket
}
