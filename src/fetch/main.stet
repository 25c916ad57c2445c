// fetch --server HOST:PORT [--out FILE] [--minimum SIZE] [--maximum SIZE] [--source-port P] NAME
//
// Downloads a file from the server, and prints its report on the path between them.
import cli
import io
import net
import settings
import sockets
import /share/wire { PacketSize, Request, Sizes }
import ./flows { SourcePort }
import ./receiver { Outcome, Receiver }

// The claims about acknowledgments are on `send`, so nothing may reach the socket around it.
claim never uses Udp.write except [Receiver.send]

// Downloads a file, and reports the largest packet that got through.
data Options {
  name: Text,                  // the file, in the server's folder
  server: settings.Peer,       // where the server listens
  out: cli.File?,              // where to save the file, which is otherwise thrown away
  minimum: PacketSize = 1200,  // the UDP payload that file data may always travel in
  maximum: PacketSize = 8972,  // the largest UDP payload to try
  source_port: SourcePort?,    // the local port to download from
}

Options is cli.Cli { name as "NAME" }

data Incomplete {}

Incomplete is Shown {
  fn text(self) -> LogLine { "the download stopped before the end of the file" }
}

// A terminal would act on control characters from the server.
fn printable(text: Str) -> Text {
  var safe = ""
  for char in text.chars {
    safe.push_char(if char != '\n' and char.is_unsafe_to_print() { '?' } else { char })
  }

  safe
}

fn download<E>(socket: net.Socket, request: Request, write: fn([u8]) fails E) {
  // A failure is what stops `io.save_with` from saving part of a file.
  claim if succeeds {
    last Receiver.run returned outcome and outcome.has_whole_file
  }

  var session = Receiver.new(socket, request)
  outcome = session.run(write) catch e {
    session.close()
    fail e
  }

  session.close()
  Console.print(printable(outcome.report).trim_end())
  if not outcome.has_whole_file { fail Incomplete {} }
}

fn fetch(socket: net.Socket, request: Request, out: Path?) {
  if out is some(path) {
    io.save_with(path, write => download(socket, request, write))
  } else {
    download(socket, request, _ => {})
  }
}

fn run() -> u8 {
  options = cli.read<Options>("fetch") catch e { return cli.report(e) }
  Options { name, server, out, minimum, maximum, source_port } = options
  if minimum > maximum {
    return cli.report(cli.invalid("fetch", "--minimum is over --maximum"))
  }

  if name.size > wire.max_name_size { return cli.report(cli.invalid("fetch", "NAME is too long")) }

  token = List.filled(wire.token_size, u8(0))
  request = Request { token, sizes: Sizes { minimum, maximum }, name }
  {
    if source_port is none {
      :ok(socket) =
        Udp.connect(server.host, server.port) else fail flows.Failure.unreachable(server.host)
      fetch(socket, request, out?.path())
    } else {
      fetch(flows.open(server, [source_port])[0].socket, request, out?.path())
    }
  } catch e {
    return io.report(1, "fetch: {e}")
  }

  0
}

// A signal cancels the download, so that the server is told and no part of the file is left.
fn main() -> u8 {
  (exit_code, received) = sockets.until_signal([:int, :term, :hup], 5s, run)
  if received is some(signal) { Signals.exit_with_signal(signal) }
  exit_code
}
