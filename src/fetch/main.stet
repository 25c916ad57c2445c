// fetch --server HOST:PORT [--out FILE] [--minimum SIZE] [--maximum SIZE]
//       [--source-port P] [--flows N] [--expect SIZE] NAME
//
// Downloads a file from the server, and prints its report on the path between them. A sweep
// does that from several ports, to find the one bad link in a bundle.
import addr
import cli
import io
import net
import settings
import sockets
import tasks
import /share/wire { Gist, PacketSize, Request, Sizes }
import ./flows { Flow, FlowCount, SourcePort }
import ./receiver { Receiver }
import ./sweep { Sweep, next_sizes }
import ./verdict { Sample }

// The claims about acknowledgments are on `send`, so nothing may reach the socket around it.
claim never uses Udp.write except [Receiver.send]

// Downloads a file, and reports the largest packet that got through.
data Options {
  name: Text,                  // the file, in the server's folder
  server: settings.Peer,       // where the server listens
  out: cli.File?,              // where to save the file, which is otherwise thrown away
  minimum: PacketSize = 1200,  // the UDP payload that file data may always travel in
  maximum: PacketSize = 8972,  // the largest UDP payload to try
  source_port: SourcePort?,    // the local port to download from, or a sweep's first
  flow_count: FlowCount?,      // sweep: download this many times, each from a different port
  expected: PacketSize?,       // sweep: the limit that every flow should reach
}

Options is cli.Cli {
  name as "NAME",
  source_port as "--source-port P",
  flow_count as "--flows N",
  expected as "--expect SIZE"
}

fn Options.is_sweep(self) -> Bool { @flow_count is not none or @expected is not none }

fn Options.mistake(self) -> LogLine? {
  if @minimum > @maximum { return "--minimum is over --maximum" }
  if @name.size > wire.max_name_size { return "NAME is too long" }
  if @expected is some(size) and not (@minimum <= size <= @maximum) {
    return "--expect has to be from --minimum to --maximum"
  }

  if (@is_sweep() or @source_port is not none) and addr.parse(@server.host) is none {
    return "give --server a numeric IPv4 or IPv6 address to use --source-port, --flows or --expect"
  }

  count = @flow_count else 1
  if @source_port is some(first) and first + count - 1 > flows.highest_port {
    return "the flows' ports would pass 65535"
  }

  if count > 1 and @out is not none { "--out needs a single flow" } else { none }
}

data Incomplete {}

Incomplete is Shown {
  fn text(self) -> LogLine { "the download stopped before the end of the file" }
}

// A terminal would act on control characters from the server.
fn printable(text: Str) -> Text {
  var safe = ""
  for char in text.chars {
    safe.push_char(if char != '\n' and char.is_unsafe_to_print() { '?' } else { char })
  }

  safe
}

// Prints the heading with the report, once that has come.
fn download<E>(
  socket: net.Socket,
  request: Request,
  heading: Str,
  write: fn([u8]) fails E,
) -> Gist {
  // A failure is what stops `io.save_with` from saving part of a file.
  claim if succeeds {
    last Receiver.run returned outcome and outcome.has_whole_file and result == outcome.gist
  }

  var session = Receiver.new(socket, request)
  outcome = session.run(write) catch e {
    session.close()
    fail e
  }

  session.close()
  Console.print(heading + printable(outcome.report).trim_end())
  if not outcome.has_whole_file { fail Incomplete {} }
  outcome.gist
}

fn fetch(socket: net.Socket, request: Request, out: Path?, heading: Str = "") -> Gist {
  path = out else return download(socket, request, heading, _ => {})
  var gist: Gist? = none
  io.save_with(path, write => { gist = download(socket, request, heading, write) })
  gist else panic("a file is only saved after its download")
}

// Only fails with what stops the whole sweep.
fn take_sample(flow: Flow, request: Request, out: Path?) -> Sample {
  // The sample is of one new download from that flow's socket, and has the gist of its report.
  claim Receiver.run.calls.size <= 1
  claim before Receiver.new(socket, _) { identical(socket, flow.socket) }
  claim if succeeds { result.port == flow.port }
  claim if succeeds and result.gist is some(gist) {
    last Receiver.run returned outcome and outcome.has_whole_file and gist == outcome.gist
  }

  heading = "From port {flow.port}:\n"
  gist = fetch(flow.socket, request, out, heading) catch e {
    match e {
      Incomplete(_) => {}
      receiver.Failure(reason) if reason is :silent | :long_report => {
        Console.print("{heading}No report: {reason}.")
      }
      else => fail e
    }

    return Sample { port: flow.port, gist: none }
  }

  Sample { port: flow.port, gist }
}

spec fn are_downloads(samples: [Sample]) -> Bool {
  take_sample.calls.size == samples.size
    and every at, sample in samples { take_sample.calls[at].result == sample }
}

fn run_sweep(all: [Flow], request: Request, expected: PacketSize?, out: Path?) -> u8 {
  // The summary is of just the downloads that were made, in their order.
  claim before Sweep.summary(sweep) { are_downloads(sweep.first + sweep.again) }

  // It only exits with 0 if each flow had a download that was ok.
  claim if succeeds and result == 0 {
    every flow in all {
      any take_sample(_, _, _) returned sample {
        sample.port == flow.port and sample.shows_ok(expected)
      }
    }
  }

  // With no size expected, it never exits with 0 if one flow carried less than another.
  claim if succeeds and result == 0 and expected is none {
    every call in take_sample.calls {
      every other in take_sample.calls { call.result?.gist?.limit == other.result?.gist?.limit }
    }
  }

  var first = List<Sample>()
  for done, flow in all {
    invariant first.size == done and are_downloads(first)
    invariant every at, sample in first { sample.port == all[at].port }

    sizes = next_sizes(request.sizes, expected, first)
    first.push(take_sample(flow, Request { ..request, sizes }, out))
  }

  var sweep = Sweep.new(first, expected)
  prove if expected is none and sweep.is_all_ok() {
    every sample in sweep.first { sample.gist?.limit == sweep.target }
  }

  places = sweep.second_look()
  for done, place in places {
    invariant sweep.again.size == done and are_downloads(sweep.first + sweep.again)
    invariant every at, sample in sweep.again { sample.port == sweep.first[places[at]].port }

    sizes = next_sizes(request.sizes, expected, copy sweep.first + copy sweep.again)
    sweep.add_again(take_sample(all[place], Request { ..request, sizes }, out))
  }

  // A signal may have come too late to stop the last download.
  if tasks.is_canceled() { fail receiver.Failure.interrupted }
  Console.print(sweep.summary())
  if sweep.is_all_ok() { 0 } else { 3 }
}

fn run() -> u8 {
  options = cli.read<Options>("fetch") catch e { return cli.report(e) }
  if options.mistake() is some(mistake) { return cli.report(cli.invalid("fetch", mistake)) }

  Options { name, server, out, minimum, maximum, source_port, flow_count, expected } = options
  token = List.filled(wire.token_size, u8(0))
  request = Request { token, sizes: Sizes { minimum, maximum }, name }
  {
    if options.is_sweep() {
      return run_sweep(
        flows.open(server, source_port, flow_count else 1),
        request,
        expected,
        out?.path(),
      )
    }

    if source_port is not none {
      _ = fetch(flows.open(server, source_port, 1)[0].socket, request, out?.path())
    } else {
      :ok(socket) =
        Udp.connect(server.host, server.port) else fail flows.Failure.unreachable(server.host)
      _ = fetch(socket, request, out?.path())
    }
  } catch e {
    return io.report(1, "fetch: {e}")
  }

  0
}

// A signal cancels the download, so that the server is told and no part of the file is left.
fn main() -> u8 {
  (exit_code, received) = sockets.until_signal([:int, :term, :hup], 5s, run)
  if received is some(signal) { Signals.exit_with_signal(signal) }
  exit_code
}
