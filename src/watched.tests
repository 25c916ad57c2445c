// Runs the real main for a caller who keeps every datagram that the server sends, even those that
// its path drops, and checks the rules and the report against them.
import fake_net { Network }
import server/scenarios { udp_connect_to, write_bytes }
import /share/wire { Message, Request, Sizes }
import ./machines { contents, with_server }

with scenarios

const file_size = 60_000
const sizes = Sizes { minimum: 1200, maximum: 1204 }

type Seen { message: Message, size: Int, has_arrived: Bool }

// The packets are in the order that they were sent.
type Capture { packets: List<Seen> = [], report: Text = "" }

fn exchange(message: Message?) -> List<u8> {
  bytes = message.map(each => wire.encode(1, each)) else []
  write_bytes("ann", bytes, 10s).bytes()
}

fn request(token: wire.Token) -> Message { :request(Request { token, sizes, name: "file" }) }

// `limit_at(n)` is the largest packet that arrives, once the server has got to byte n of the file.
fn download(limit_at: fn(Int) -> Int) -> Capture {
  Network.set_faults(fake_net.no_faults)
  udp_connect_to("ann", 8090)
  challenge = exchange(request(List.filled(wire.token_size, u8(0))))
  some(:challenge(token)) = wire.decode(challenge)?.message else panic("there was no challenge")

  var capture = Capture {}, answer: Message? = request(token), reached = 0
  loop {
    bytes = exchange(answer)
    message = wire.decode(bytes)?.message else panic("the server fell silent")
    if message is :piece(_, offset, _) { reached = max(reached, offset) }
    has_arrived = bytes.size <= limit_at(reached)

    // Packets are numbered in the order that they leave, so no two have the same number.
    number = capture.packets.size
    expect message is :piece(sent, _, _) | :probe(sent, _) | :report(sent, _) and sent == number
    capture.packets.push(Seen { message, size: bytes.size, has_arrived })
    answer = if has_arrived { :ack([number]) } else { none }
    if message is :report(_, part) and part.offset == capture.report.size {
      capture.report += part.bytes.utf8_lossy()
      if capture.report.size == part.text_size { return capture }
    }
  }
}

fn Seen.is_small(self) -> Bool { @message is :probe(_, _) and @size == wire.small_size }

fn Seen.is_probe(self) -> Bool { @message is :probe(_, _) and not @is_small() }

fn Capture.lost_probes(self, size: Int) -> Int {
  @packets.count(seen => seen.is_probe() and seen.size == size and not seen.has_arrived)
}

fn Capture.is_between_small(self, at: Int) -> Bool {
  [at - 1, at + 1].all(beside => @packets.get(beside)?.is_small() else false)
}

// The packet is next to the trial of a probe that's one byte larger.
fn Capture.is_witness(self, at: Int) -> Bool {
  @packets[at].is_probe() and [at - 2, at + 2].any(probe => {
    @is_between_small(probe) and @packets[probe].size == @packets[at].size + 1
  })
}

test "what really leaves the server bears out its report" {
  with_server(file_size, () => {
    original = contents(file_size)
    capture = download(reached => if reached < 30_000 { 9000 } else { 1202 })
    var confirmed: Int = sizes.minimum, file = List.filled(file_size, u8(255))
    var witnesses = List<Int>()
    for at, seen in capture.packets {
      if seen.is_probe() {
        expect capture.is_between_small(at) or capture.is_witness(at)
        if seen.has_arrived and capture.is_witness(at) { witnesses.push(seen.size) }
        if seen.has_arrived { confirmed = max(confirmed, seen.size) }
      }

      :piece(_, offset, bytes) = seen.message else continue
      expect seen.size <= confirmed and bytes == original[offset..offset + bytes.size]
      if seen.has_arrived {
        for index, byte in bytes { file[offset + index] = byte }
      }
    }

    expect file == original
    expect capture.report.contains(
      "1204 bytes (IP packet 1232) stopped getting through.\n  8 probes"
    )
    expect capture.report.contains("the limit is 1202 bytes (IP packet 1230).\n  8 probes of 1203")
    expect capture.lost_probes(1204) == 8 and capture.lost_probes(1203) == 8
    expect capture.report.contains("8 packets of 1202 bytes, sent beside those probes, arrived.")
    expect witnesses == List.filled(8, 1202)

    var last_check =
      copy capture.packets.filter(seen => seen.message is not :report(_, _)).last_items(302)
    for trials in [34, 68] { expect last_check.remove(3 * trials).is_small() }  // the two spacers
    for at, seen in last_check {
      expect seen.size == if at % 3 == 1 { 1202 } else { wire.small_size }
    }

    expect capture.report.contains("Last check: 0 of 100 probes of 1202 bytes were lost, and 0 of")
  })
}
