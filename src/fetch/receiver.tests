// These tests play the server, to send what the real one seldom does.
import fake_net
import /share/wire { Sizes }

with fake_net

const gist = Gist {
  is_complete: true,
  is_minimum_dropped: false,
  has_fall: true,
  has_warning: false,
  limit: 1200,
  lowest_limit: 1400,
}

type Ends { server: net.Socket, client: net.Socket }
type Pair { server: read net.Socket, client: Receiver }

fn connect() -> Ends {
  fake_net.Network.set_faults(fake_net.no_faults)
  :ok(server) = Udp.listen("127.0.0.1", 8090) else panic("the port is free")
  :ok(client) = Udp.connect("127.0.0.1", 8090) else panic("the server is listening")
  Ends { server, client }
}

fn Ends.begin(self) -> Pair {
  token = List.filled(wire.token_size, u8(0))
  request = Request { token, sizes: Sizes { minimum: 1200, maximum: 1200 }, name: "file" }
  Pair { server: @server, client: Receiver.new(@client, request) }
}

// Sends these datagrams to the client, and then lets it run.
fn Pair.play(edit self, datagrams: [(u64, Message)], edit written: List<u8>) -> Outcome {
  @client.ask()
  var request = List<u8>()
  :ok(_, peer) = Udp.receive(@server, edit request, 512) else panic("the client asked")
  for (id, message) in datagrams { _ = Udp.reply(@server, peer, wire.encode(id, message)) }
  @client.collect(edit written)
}

fn ending(number: Size, file_size: Size) -> Message {
  :report(number, ReportPart { file_size, gist, text_size: 4, offset: 0, bytes: "done" })
}

test "a piece is only acknowledged once there's room to keep it" {
  ends = connect()
  var pair = ends.begin()
  megabyte = List.filled(1 << 20, u8(0))
  for index in 1..=64 {
    _ = pair.client.handle(:piece(index, index << 20, megabyte), _ => {})
  }

  expect pair.client.recent.last() == 63

  _ = pair.client.handle(:piece(65, 0, megabyte), _ => {})
  _ = pair.client.handle(:piece(66, 64 << 20, megabyte), _ => {})
  expect pair.client.recent.last_items(3) == [63, 65, 66]
  expect pair.client.file.delivered == 65 << 20
}

test "a late large piece may overlap the small ones that replaced it" {
  ends = connect()
  var pair = ends.begin(), written = List<u8>()
  id = pair.client.id
  pieces: List<Message> = [:piece(3, 4, "ef"), :piece(1, 0, "ab"), :piece(0, 0, "abcde")]
  outcome = pair.play(pieces.map(piece => (id, piece)) + [(id, ending(4, 6))], edit written)
  expect outcome == Outcome { report: "done", gist, has_whole_file: true } and written == "abcdef"
}

test "another download's piece doesn't fill a gap" {
  ends = connect()
  var pair = ends.begin(), written = List<u8>()
  id = pair.client.id
  outcome = pair.play(
    [
      (id, :piece(0, 0, "ab")),
      (id ^ 1, :piece(1, 2, "XX")),
      (id, :piece(2, 4, "ef")),
      (id, ending(3, 6)),
    ],
    edit written,
  )
  expect not outcome.has_whole_file and written == "ab" and pair.client.recent == [0, 2, 3]
}

test "a report's parts are put in order too" {
  ends = connect()
  var pair = ends.begin(), written = List<u8>()
  id = pair.client.id
  parts: List<(u64, Message)> = [(2, "ne"), (0, "do")].map(((offset, text)) => {
    (
      id,
      Message.report(offset, ReportPart {
        file_size: 0,
        gist,
        text_size: 4,
        offset,
        bytes: text.bytes,
      }),
    )
  })

  expect pair.play(parts, edit written) == Outcome { report: "done", gist, has_whole_file: true }
}

test "a report can't grow without limit" {
  ends = connect()
  var pair = ends.begin()
  part = ReportPart { file_size: 0, gist, text_size: 1 << 40, offset: max_report_size, bytes: "x" }
  expect pair.client.handle(:report(0, part), _ => {}) fails Failure.long_report
}
