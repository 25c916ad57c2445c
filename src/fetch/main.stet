// fetch --server HOST:PORT [--out FILE] [--minimum SIZE] [--maximum SIZE]
//       [--source-port P] [--flows N] [--expect SIZE] NAME
//
// Downloads a file from the server, and prints its report on the path between them. A sweep
// does that from several ports, to find the one bad link in a bundle.
import cli
import io
import sockets
import ./flows
import ./options { Options }
import ./receiver { Receiver }
import ./retrieval { retrieve }
import ./rounds { run_sweep }

// The claims about acknowledgments are on `send`, so nothing may reach the socket around it.
claim never uses Udp.write except [Receiver.send]

fn download_once(options: Options) {
  socket = flows.connect(options.server, options.source_port)
  _ = retrieve(socket, options.request(), options.out?.path(), report => Console.print(report))
}

fn sweep_flows(options: Options) -> u8 {
  all = flows.open(options.server, options.source_port, options.flow_count else 1)
  run_sweep(all, options.request(), options.expected, options.out?.path())
}

fn run() -> u8 {
  options = cli.read<Options>("fetch") catch e { return cli.report(e) }
  if options.mistake() is some(mistake) { return cli.report(cli.invalid("fetch", mistake)) }

  {
    if options.is_sweep() { return sweep_flows(options) }
    download_once(options)
  } catch e {
    return io.report(1, "fetch: {e}")
  }

  0
}

// A signal cancels the download, so that the server is told and no part of the file is left.
fn main() -> u8 {
  (exit_code, received) = sockets.until_signal([:int, :term, :hup], 5s, run)
  if received is some(signal) { Signals.exit_with_signal(signal) }
  exit_code
}
