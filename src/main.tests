// These tests run the real main on a simulated network and clock.
import sim
import tasks
import server/scenarios { checkpoint, main_host, send_sigterm, udp_connect_to, wait, write_bytes }
import /share/wire { Message, Request, Sizes, Token }
import ./machines { with_server }

with scenarios

const no_token: Token = List.filled(wire.token_size, u8(0))

fn request(name: Str, token: Token = no_token) -> Message {
  :request(Request { token, sizes: Sizes { minimum: 1200, maximum: 1200 }, name })
}

// Sends a datagram, unless it's empty, and returns the next message that arrives within the limit.
fn exchange(caller: Str, bytes: [u8], limit: Duration) -> Message? {
  wire.decode(write_bytes(caller, bytes, limit).bytes())?.message
}

// The same, but it ignores probes.
fn exchange_past_probes(caller: Str, bytes: [u8], limit: Duration) -> Message? {
  var message = exchange(caller, bytes, limit)
  while message is some(:probe(_, _)) { message = exchange(caller, [], limit) }
  message
}

fn send(caller: Str, id: u64, message: Message) -> Message? {
  exchange_past_probes(caller, wire.encode(id, message), 100ms)
}

fn receive(caller: Str, limit: Duration) -> Message? { exchange_past_probes(caller, [], limit) }

// Acknowledges the packet `first` of download 1, and then each piece and probe that follows.
// Returns the first message of another kind.
fn acknowledge_all(caller: Str, first: Size) -> Message? {
  var number = first
  loop {
    match try exchange(caller, wire.encode(1, :ack([number])), 5s) {
      :piece(next, _, _) | :probe(next, _) => number = next
      other => return other
    }
  }
}

fn token_for(caller: Str, id: u64) -> Token {
  udp_connect_to(caller, 8090)
  some(:challenge(token)) = send(caller, id, request("")) else panic("there was no challenge")
  token
}

fn begin(caller: Str, id: u64) -> Message? {
  send(caller, id, request("small", token_for(caller, id)))
}

test "a request without a token gets one answer, which is no longer than it" {
  with_server(() => {
    udp_connect_to("ann", 8090)
    bytes = wire.encode(1, request(each("", "small")))
    expect 0 < write_bytes("ann", bytes, 100ms).bytes().size <= bytes.size
    expect write_bytes("ann", [], 1m).bytes().is_empty()
  })
}

test "a token is only good for its own sender and download, and not for long" {
  with_server(() => {
    token = token_for("ann", 1)
    udp_connect_to("bob", 8090)
    expect send("bob", 1, request("missing", token)) is some(:challenge(_))
    expect send("ann", 2, request("missing", token)) is some(:challenge(_))
    wait(10s)
    expect send("ann", 1, request("missing", token)) == :refusal(:not_found)
    wait(10s)
    expect send("ann", 1, request("missing", token)) is some(:challenge(_))
  })
}

test "only files inside the folder can be asked for" {
  with_server(() => {
    name = each("missing", "", "inner", "small/x", "../secret", "inner/../../secret", "/secret")
    expect send("ann", 1, request(name, token_for("ann", 1))) == :refusal(:not_found)
  })
}

test "an IPv6 socket refuses an IPv4 caller, whose probes it would fragment" {
  with_server(address: "[::]:8090", () => { expect begin("ann", 1) == :refusal(:needs_ipv6) })
}

test "what isn't a request gets no answer" {
  with_server(() => {
    udp_connect_to("ann", 8090)
    expect send("ann", 1, :challenge(no_token)) is none
    expect send("ann", 1, :refusal(:not_found)) is none
    expect write_bytes("ann", "GET / HTTP/1.1", 100ms).bytes().is_empty()
  })
}

test "a file is sent until it's acknowledged, and then so is the report" {
  with_server(() => {
    since = checkpoint()
    expect begin("ann", 1) == :piece(3, 0, "hello")
    expect receive("ann", 1s) == :piece(4, 0, "hello")

    some(:report(number, part)) = acknowledge_all("ann", 4) else panic("there was no report")
    expect part.file_size == 5 and part.bytes.starts_with("Download complete.")
    expect send("ann", 1, :ack([number])) is none and receive("ann", 1m) is none
    expect since.output().contains("Download complete.")
    expect since.output().contains("Last check: 0 of 100 probes of 1200 bytes were lost")
  })
}

test "a repeated request doesn't start a second download" {
  with_server(() => {
    token = token_for("ann", 1)
    expect send("ann", 1, request("small", token)) is some(:piece(_, _, _))
    expect send("ann", 1, request("small", token)) is none
  })
}

test "a late copy of a request doesn't carry on with another version of the file" {
  with_server(() => {
    first_request = request("small", token_for("ann", 1))
    expect send("ann", 1, first_request) == :piece(3, 0, "hello")
    main_host().edit_disk(disk => disk.files["files/small"] = "bye")
    expect receive("ann", 1s) == :refusal(:changed)

    // If that refusal was lost, the caller would join the two versions.
    expect send("ann", 1, first_request) is not some(:piece(_, _, _))
  })
}

type End = finished | closed | abandoned | file_changed

test "a download only begins once, however it ends and whenever its request is repeated" {
  with_server(() => {
    first_request = request("small", token_for("ann", 1))
    expect send("ann", 1, first_request) is some(:piece(_, _, _))
    match each(End.all) {
      :finished => {
        some(:report(number, _)) = acknowledge_all("ann", 3) else panic("there was no report")
        _ = send("ann", 1, :ack([number]))
      }
      :closed => _ = send("ann", 1, :close)
      :abandoned => while receive("ann", 10s) is not none {}
      :file_changed => {
        main_host().edit_disk(disk => disk.files["files/small"] = "bye")
        expect receive("ann", 1s) == :refusal(:changed)
      }
    }

    for _ in 0..40 {
      expect send("ann", 1, first_request) is none | some(:challenge(_))
      wait(1s)
    }

    expect begin("ann", 2) is some(:piece(_, _, _))
  })
}

test "a request that was refused before it began is answered each time" {
  with_server(() => {
    missing = request("missing", token_for("ann", 1))
    for _ in 0..2 { expect send("ann", 1, missing) == :refusal(:not_found) }
  })
}

test "only its own caller can acknowledge or close a download" {
  with_server(() => {
    _ = begin("ann", 1)
    udp_connect_to("bob", 8090)
    message = each<Message>(:ack([3]), :close)
    expect send("bob", 1, message) is none and send("ann", 2, message) is none
    expect receive("ann", 1s) == :piece(4, 0, "hello")
    expect send("ann", 1, :close) is none and receive("ann", 1m) is none
  })
}

test "a download is refused if its file changes" {
  with_server(() => {
    since = checkpoint()
    _ = begin("ann", 1)
    main_host().edit_disk(disk => disk.files["files/small"] = "bye")
    answer = if each(true, false) { acknowledge_all("ann", 3) } else { receive("ann", 1s) }
    expect answer == :refusal(:changed)
    expect since.output().contains("of 5 bytes were acknowledged")
  })
}

test "the server doesn't call a download complete if it refused the caller" {
  with_server(() => {
    since = checkpoint()
    _ = begin("ann", 1)
    main_host().edit_disk(disk => disk.files["files/small"] = "bye")
    expect acknowledge_all("ann", 3) == :refusal(:changed)
    expect since.output().contains("Download stopped early.")
  })
}

test "whenever and however a caller is refused, the server says that it stopped early" {
  with_server(() => {
    since = checkpoint()
    _ = begin("ann", 1)
    is_sending_report = each(false, true)
    if is_sending_report { expect acknowledge_all("ann", 3) is some(:report(_, _)) }
    match each<wire.Refusal>(:changed, :stopping) {
      :changed => main_host().edit_disk(disk => disk.files["files/small"] = "bye")
      else => send_sigterm()
    }

    expect receive("ann", 1s) is some(:refusal(_))
    expect since.output().contains("Download stopped early.")
    expect since.output().count("Download ") == 1
  })
}

test "callers at one address share a quota, which a finished download gives back" {
  with_server(() => {
    // Each use of the key would otherwise take a few milliseconds, and the last caller waits
    // for 100.
    sim.set_max_delay(0ms)
    answers = simulate(only: [], () => tasks.map_index(17, i => begin("caller-{i}", 1)))
    expect answers.count(answer => answer == :refusal(:busy)) == 1
    expect answers.count(answer => answer is some(:piece(_, _, _))) == 16
    wait(31s)
    expect begin("ann", 1) is some(:piece(_, _, _))
  })
}

test "a shutdown doesn't wait for a download" {
  with_server(() => {
    _ = begin("ann", 1)
    since = checkpoint()
    send_sigterm()
    expect since.exit_codes() == [0] and checkpoint().at - since.at < 1000
    expect receive("ann", 1s) == :refusal(:stopping)
    expect since.output().contains("Download stopped early.")
  })
}

test "every packet leaves with \"don't fragment\", whatever ICMP has said" {
  with_server(() => {
    // This is IP_PMTUDISC_PROBE, from <linux/in.h>.
    expect Datagrams.set_option(what: :mtu_discover, value: :number(3)) returned :done
  })
}

test "a server that can't turn off fragmentation doesn't start" {
  Datagrams.set_option.answer_next(:failed(:denied))
  scenarios.run(main, autostart: false, files: [("files/small", "hello")], () => {
    result = main_host().run_command("--listen 127.0.0.1:8090 --root files")
    expect result.exit_code == 1 and result.stderr.contains("can't turn off fragmentation")
  })
}

test "a server doesn't start if its folder is missing, or another has its port" {
  with_server(() => {
    (options, exit_code, reason) = each(
      ("--listen 0.0.0.0:8091 --root missing", 2, "no such file or folder"),
      ("--listen 0.0.0.0:8090 --root files", 1, "the address is already in use"),
    )
    result = main_host().run_command(options)
    expect result.exit_code == exit_code and result.stderr.contains(reason)
    expect not (result.stdout + result.stderr).contains("listening on")
  })
}
