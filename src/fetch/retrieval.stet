// Makes one download: it saves the whole file or nothing, and shows the server's report.
import io
import net
import /share/wire { Gist, Request }
import ./receiver { Outcome, Receiver }

pub data Incomplete {}

Incomplete is Shown {
  fn text(self) -> LogLine { "the download stopped before the end of the file" }
}

// A terminal would act on control characters from the server.
fn printable(text: Str) -> Text {
  var safe = ""
  for char in text.chars {
    safe.push_char(if char != '\n' and char.is_unsafe_to_print() { '?' } else { char })
  }

  safe
}

// The server is told when it's over, however it ends.
fn receive<E>(socket: net.Socket, request: Request, write: fn([u8]) fails E) -> Outcome {
  var session = Receiver.new(socket, request)
  outcome = session.run(write) catch e {
    session.close()
    fail e
  }

  session.close()
  outcome
}

fn gist_if_whole(outcome: Outcome) -> Gist {
  // A failure is what stops `io.save_with` from saving part of a file.
  claim if succeeds { outcome.has_whole_file and result == outcome.gist }

  if not outcome.has_whole_file { fail Incomplete {} }
  outcome.gist
}

fn save_or_discard<E>(out: Path?, produce: fn(fn([u8]) fails io.Error) fails E) {
  if out is some(path) {
    io.save_with(path, produce)
  } else {
    produce(_ => {})
  }
}

// Passes the report to `show` once that has come, even if the file then isn't saved.
pub fn retrieve(socket: net.Socket, request: Request, out: Path?, show: fn(Str)) -> Gist {
  claim if succeeds {
    last Receiver.run returned outcome and outcome.has_whole_file and result == outcome.gist
  }

  var gist: Gist? = none
  save_or_discard(out, write => {
    outcome = receive(socket, request, write)
    show(printable(outcome.report).trim_end())
    gist = gist_if_whole(outcome)
  })

  gist else panic("a file is only saved after its download")
}
