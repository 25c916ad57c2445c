// Makes a sweep's downloads: one from each flow, and then those of the second look.
import tasks
import /share/wire { PacketSize, Request }
import ./flows { Flow }
import ./receiver { Receiver }
import ./retrieval { Incomplete, retrieve }
import ./sweep { Sweep, next_sizes }
import ./verdict { Sample }

// Only fails with what stops the whole sweep.
fn take_sample(flow: Flow, request: Request, out: Path?) -> Sample {
  // The sample is of one new download from that flow's socket, and has the gist of its report.
  claim Receiver.run.calls.size <= 1
  claim before Receiver.new(socket, _) { identical(socket, flow.socket) }
  claim if succeeds { result.port == flow.port }
  claim if succeeds and result.gist is some(gist) {
    last Receiver.run returned outcome and outcome.has_whole_file and gist == outcome.gist
  }

  heading = "From port {flow.port}:\n"
  gist = retrieve(flow.socket, request, out, report => Console.print(heading + report)) catch e {
    match e {
      Incomplete(_) => {}
      receiver.Failure(reason) if reason is :silent | :long_report => {
        Console.print("{heading}No report: {reason}.")
      }
      else => fail e
    }

    return Sample { port: flow.port, gist: none }
  }

  Sample { port: flow.port, gist }
}

spec fn are_downloads(samples: [Sample]) -> Bool {
  take_sample.calls.size == samples.size
    and every at, sample in samples { take_sample.calls[at].result == sample }
}

// Prints each report and then the summary, and returns the exit code.
pub fn run_sweep(all: [Flow], request: Request, expected: PacketSize?, out: Path?) -> u8 {
  // The summary is of just the downloads that were made, in their order.
  claim before Sweep.summary(sweep) { are_downloads(sweep.first + sweep.again) }

  // It only exits with 0 if each flow had a download that was ok.
  claim if succeeds and result == 0 {
    every flow in all {
      any take_sample(_, _, _) returned sample {
        sample.port == flow.port and sample.shows_ok(expected)
      }
    }
  }

  // With no size expected, it never exits with 0 if one flow carried less than another.
  claim if succeeds and result == 0 and expected is none {
    every call in take_sample.calls {
      every other in take_sample.calls { call.result?.gist?.limit == other.result?.gist?.limit }
    }
  }

  var first = List<Sample>()
  for done, flow in all {
    invariant first.size == done and are_downloads(first)
    invariant every at, sample in first { sample.port == all[at].port }

    sizes = next_sizes(request.sizes, expected, first)
    first.push(take_sample(flow, Request { ..request, sizes }, out))
  }

  var sweep = Sweep.new(first, expected)
  prove if expected is none and sweep.is_all_ok() {
    every sample in sweep.first { sample.gist?.limit == sweep.target }
  }

  places = sweep.second_look()
  for done, place in places {
    invariant sweep.again.size == done and are_downloads(sweep.first + sweep.again)
    invariant every at, sample in sweep.again { sample.port == sweep.first[places[at]].port }

    sizes = next_sizes(request.sizes, expected, copy sweep.first + copy sweep.again)
    sweep.add_again(take_sample(all[place], Request { ..request, sizes }, out))
  }

  // A signal may have come too late to stop the last download.
  if tasks.is_canceled() { fail receiver.Failure.interrupted }
  Console.print(sweep.summary())
  if sweep.is_all_ok() { 0 } else { 3 }
}
