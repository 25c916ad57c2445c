// Runs sweeps of the real client against the real server, through a relay that plays a bundle.
import fake_net { Faults, Network }
import net
import tasks
import server/scenarios { CommandResult, checkpoint, host, kill, main_host, wait }
import /share/wire
import ./machines { contents, run_fetch, run_fetch_by_name, with_server }
import ./wording { last_check_line }

with scenarios

// A datagram from the server. Downloads count from 0, in the order that they began.
type Packet { port: Int, download: Int, size: Int, is_probe: Bool, is_piece: Bool }

fn port_of(peer: net.Peer) -> Int { peer.endpoint()?.port else panic("a sender has a port") }

fn relay(carries: fn(Packet) -> Bool) {
  socket = net.listen_udp("0.0.0.0", 7070) catch _ { panic("the port is free") }
  var callers = List<(u64, net.Peer)>()
  loop {
    var bytes = List<u8>()
    :ok(size, sender) = Udp.receive(socket, edit bytes, wire.largest_size) else return
    wire.Datagram { id, message } = wire.decode(bytes) else panic("nothing is damaged")
    if port_of(sender) != 8090 {
      callers.push_unique((id, sender))
      _ = Udp.send(socket, "server", 8090, bytes)
    } else if callers.find_where(caller => caller.0 == id) is some(download) {
      caller = callers[download].1
      if carries(Packet {
        port: port_of(caller),
        download,
        size,
        is_probe: message is :probe(_, _),
        is_piece: message is :piece(_, _, _),
      }) {
        _ = Udp.reply(socket, caller, bytes)
      }
    }
  }
}

fn sweep(arguments: Str, carries: fn(Packet) -> Bool) -> CommandResult {
  address = host("relay").address()
  desk = host("desk").start_command("--server {address}:7070 file {arguments}", program: "fetch")
  tasks.cancel_when(
    () => host("relay").run_function(() => relay(carries)),
    () => { _ = desk.wait_for_exit(1h) },
  )
  exit_code = desk.exit_code() else panic("the sweep has ended")
  CommandResult { exit_code, stdout: desk.stdout(), stderr: desk.stderr() }
}

// The lines from the first that begins with "Port" to the end.
fn summary(result: CommandResult) -> Text {
  result.stdout.cut_text("\nPort ").1.map(rest => "Port {rest.trim_end()}") else ""
}

// The number after each place where this text is.
fn ports_after(text: Str, start: Str) -> List<Int> {
  text.split_text(start)[1..].filter_map(rest => rest.cut(':').0.to_int())
}

test "each flow has a port and a report of its own" {
  with_server(() => {
    since = checkpoint()
    has_source_port = each(true, false)
    result = run_fetch(
      if has_source_port { "file --flows 3 --source-port 40000" } else { "file --flows 3" }
    )
    wait(1s)
    served = since.output(on: main_host())
    ports = ports_after(served, " to {host("desk").address()}:")
    expect Set.of(ports).size == 3 and (ports == [40_000, 40_001, 40_002] or not has_source_port)

    reports =
      served.replace("\"file\" to {host("desk").address()}:", "From port ").replace("\n\n", "\n")
    lines = ports.map(number => "Port {number}: ok, limit 8972.\n")
    expect result == CommandResult { stdout: "{reports}{lines.join("")}Flows ok: 3 of 3.\n" }
  })
}

test "the ports that are bad twice are named" {
  with_server(() => {
    result = sweep("--flows 3 --source-port 40000", packet => {
      packet.port == 40_000 or (packet.port == 40_001 and packet.size <= 1472)
    })

    expect ports_after(result.stdout, "From port ")
      == [40_000, 40_001, 40_002, 40_001, 40_002, 40_000]
    expect result.exit_code == 3 and summary(result) == """
      Port 40000: ok, limit 8972.
      Port 40001: low, limit 1472.
      Port 40002: failed.
      Port 40001 again: low, limit 1472.
      Port 40002 again: failed.
      Port 40000 again: ok, limit 8972.
      Flows ok: 1 of 3.
      Bad twice, while port 40000 stayed ok: 40001, 40002.
      """
  })
}

test "the second look is from the very ports that the system chose" {
  with_server(() => {
    var seen = List<Int>()
    result = sweep("--flows 3", packet => {
      if packet.download == seen.size { seen.push(packet.port) }
      packet.port != seen[0] or packet.size <= 1472
    })

    expect seen[3..] == seen[..2] and ports_after(result.stdout, "From port ") == seen
    expect result.exit_code == 3
    expect summary(result).ends_with("Bad twice, while port {seen[1]} stayed ok: {seen[0]}.")
  })
}

test "no port is blamed if the whole path shrank" {
  with_server(() => {
    result =
      sweep("--flows 3 --source-port 40000", packet => packet.download == 0 or packet.size <= 1472)
    expect result.exit_code == 3 and summary(result) == """
      Port 40000: ok, limit 8972.
      Port 40001: low, limit 1472.
      Port 40002: low, limit 1472.
      Port 40001 again: low, limit 1472.
      Port 40002 again: low, limit 1472.
      Port 40000 again: low, limit 1472.
      Flows ok: 1 of 3.
      The fault didn't follow the flow.
      """
  })
}

test "no port is blamed for a fault that passed, but the sweep isn't ok" {
  with_server(() => {
    result =
      sweep("--flows 3 --source-port 40000", packet => packet.download != 1 or packet.size <= 1472)
    expect result.exit_code == 3 and summary(result) == """
      Port 40000: ok, limit 8972.
      Port 40001: low, limit 1472.
      Port 40002: ok, limit 8972.
      Port 40001 again: ok, limit 8972.
      Port 40000 again: ok, limit 8972.
      Flows ok: 2 of 3.
      The fault didn't follow the flow.
      """
  })
}

test "a flow whose limit rose isn't ok, and gets a second look" {
  with_server(() => {
    var began_at: MonotonicTime? = none
    result = sweep("--flows 2 --source-port 40000 --expect 8972", packet => {
      if packet.download != 1 { return true }
      now = Clock.monotonic()
      began_at = began_at else now

      // This file is small, so it's held back until the fault has ended.
      now >= (began_at else now) + 20s or (packet.size <= 1472 and not packet.is_piece)
    })

    expect result.exit_code == 3 and summary(result) == """
      Port 40000: ok, limit 8972.
      Port 40001: rose, limit 8972.
      Port 40001 again: ok, limit 8972.
      Port 40000 again: ok, limit 8972.
      Flows ok: 1 of 2.
      The fault didn't follow the flow.
      """
  })
}

test "a flow that drops every second large packet is lossy" {
  with_server(() => {
    var large = 0
    result = sweep("--flows 2 --source-port 40000", packet => {
      if packet.port != 40_001 or packet.size <= 1472 { return true }
      large += 1
      large % 2 == 1
    })

    expect result.exit_code == 3 and summary(result) == """
      Port 40000: ok, limit 8972.
      Port 40001: lossy, limit 8972.
      Port 40001 again: lossy, limit 8972.
      Port 40000 again: ok, limit 8972.
      Flows ok: 1 of 2.
      Bad twice, while port 40000 stayed ok: 40001.
      """
  })
}

test "one member of five that drops large packets makes a flow lossy, but one of eight leaves it ok" {
  (members, counts, verdict, exit_code) =
    each<(Int, List<Int>, Str, Int)>((5, [19, 20, 21], "lossy", 3), (8, [12, 13], "ok", 0))
  with_server(() => {
    // The round trip takes 20 ms, since it crosses the network four times.
    Network.set_faults(Faults { min_datagram_delay_ms: 5, max_datagram_delay_ms: 5 })
    var turn = each(0..members)
    result = sweep("--expect 8972 --source-port 40000", packet => {
      turn += 1
      turn % members != 0 or packet.size <= 1472
    })

    expect counts.any(lost => result.stdout.contains(last_check_line(8972, lost, 0)))
    expect result.stdout.contains("Warning") == (verdict == "lossy")
    expect result.exit_code == exit_code
      and summary(result).starts_with("Port 40000: {verdict}, limit 8972.")
  })
}

test "flows that all have one limit are ok, unless more is expected" {
  with_server(() => {
    (option, verdict, ok_count, exit_code) = each(
      ("", "ok", 2, 0),
      ("--expect 1472", "ok", 2, 0),
      ("--expect 1400", "ok", 2, 0),
      ("--expect 1473", "low", 0, 3),
    )
    result = sweep("--flows 2 --source-port 40000 {option}", packet => packet.size <= 1472)
    expect result.exit_code == exit_code and summary(result) == """
      Port 40000: {verdict}, limit 1472.
      Port 40001: {verdict}, limit 1472.
      Flows ok: {ok_count} of 2.
      """
  })
}

test "a flow that shrinks isn't ok, but its file is saved" {
  with_server(10_000_000, () => {
    (expected, verdict) = each((1472, "fell"), (8972, "low"))
    var carried = 0
    result = sweep("--expect {expected} --source-port 40000 --out copy", packet => {
      carried += packet.size
      packet.size <= 1472 or carried < 5_000_000
    })

    expect result.stdout.contains("the limit is 8972 bytes")
    expect summary(result) == "Port 40000: {verdict}, limit 1472.\nFlows ok: 0 of 1."
    expect result.exit_code == 3 and host("desk").read_file_bytes("copy") == contents(10_000_000)
  })
}

test "a flow that drops the minimum has failed, and only a whole file is saved" {
  (size, ending, saved) = each<(Size, Str, Text?)>(
    (0, "complete.", ""),
    (100_000, "stopped, since the path drops even the agreed minimum.", none),
  )
  with_server(size, () => {
    result = sweep("--expect 1200 --source-port 40000 --out copy", packet => packet.size <= 1100)
    expect result.stdout.starts_with("From port 40000:\nDownload {ending}\n")
    expect result.exit_code == 3 and summary(result) == "Port 40000: failed.\nFlows ok: 0 of 1."
    expect host("desk").read_file("copy") == saved
  })
}

test "a flow with no report has the reason in its place" {
  with_server(() => {
    expect sweep("--flows 1 --source-port 40000", _ => false) == CommandResult {
      exit_code: 3,
      stdout: """
        From port 40000:
        No report: nothing came from the server for 30s.
        Port 40000: failed.
        Flows ok: 0 of 1.

        """,
    }
  })
}

test "a search that didn't finish is unsettled, though it had named a limit" {
  with_server(1_000_000, () => {
    // From halfway through, only one packet of each trial arrives, so no review can end.
    var carried = 0, follows_probe = false
    result = sweep("--expect 1200 --source-port 40000", packet => {
      carried += packet.size
      is_large_probe = packet.is_probe and packet.size > wire.small_size
      is_trailer = replace(edit follows_probe, is_large_probe)
      carried < 500_000 or not (is_large_probe or is_trailer)
    })

    expect result.stdout.contains("the limit is 8972") and result.stdout.contains("didn't finish.")
    expect result.exit_code == 3 and summary(result) == "Port 40000: unsettled.\nFlows ok: 0 of 1."
  })
}

test "bad options send nothing" {
  with_server(() => {
    options = each(
      "--flows 0",
      "--flows 257",
      "--source-port 0",
      "--flows 2 --source-port 65535",
      "--expect 1199",
      "--expect 8973",
      "--minimum 1300 --expect 1299",
      "--maximum 1300 --expect 1301",
      "--flows 2 --out copy",
    )
    result = run_fetch("file {options}")
    expect result.exit_code == 2 and result.stdout == "" and Udp.write never called
  })
}

test "the server may only be a name if no flow is chosen" {
  with_server(() => {
    name = each("server", "localhost", "127.0.0.1.example")
    option = each("--flows 1", "--flows 2", "--expect 1472", "--source-port 40000")
    result = host("desk").run_command("--server {name}:8090 file {option}", program: "fetch")
    expect result.exit_code == 2 and result.stdout == ""
    expect result.stderr.contains("give --server a numeric IPv4 or IPv6 address")
    expect Udp.write never called and Dns.lookup never called

    expect run_fetch("file {option}").exit_code == 0
    expect run_fetch_by_name("file").exit_code == 0
  })
}

test "options at the ends of their ranges are taken" {
  with_server(() => {
    options = each(
      "--flows 2 --source-port 65534",
      "--flows 1 --source-port 65535 --out copy",
      "--maximum 9000 --expect 9000",
      "--minimum 512 --expect 512",
    )
    expect run_fetch("file {options}").exit_code == 0
  })
}

test "a refusal stops a sweep" {
  with_server(() => {
    expect run_fetch("missing --flows 3")
      == CommandResult { exit_code: 1, stderr: "fetch: there's no such file\n" }
    sent = Udp.reply.calls.filter_map(call => wire.decode(call.args.bytes)?.message)
    expect sent.count(message => message is :refusal(_)) == 1
  })
}

test "a port that can't be had stops a sweep before it begins" {
  with_server(() => {
    _holder = host("desk").run_function(() => net.listen_udp("0.0.0.0", 40_001))
    expect run_fetch("file --flows 3 --source-port 40000")
      == CommandResult { exit_code: 1, stderr: "fetch: port 40001 is in use\n" }
  })
}

test "a sweep stops with no summary once nothing is listening" {
  with_server(() => {
    (result, _) = tasks.all(
      () => run_fetch("file --flows 3 --source-port 40000"),
      () => {
        wait(3s)
        kill()
      },
    )
    expect result.exit_code == 1
      and result.stderr == "fetch: nothing is listening at that address\n"
    expect ports_after(result.stdout, "From port ") == [40_000, 40_001] and summary(result) == ""
  })
}

test "Ctrl-C ends the whole sweep, and tells the server" {
  with_server(() => {
    since = checkpoint()
    desk = host("desk")
      .start_command("--server {main_host().address()}:8090 file --flows 3", program: "fetch")
    wait(3s)
    desk.signal(:int)
    expect desk.wait_for_exit(1s) == 130
      and desk.stderr() == "fetch: the download was interrupted\n"
    expect desk.stdout().count("From port") == 1 and not desk.stdout().contains("Flows ok")
    wait(1s)
    served = since.output(on: main_host())
    expect served.count("Download ") == 2 and served.contains("Download stopped early.")
  })
}

test "sweeps that run at once keep to their own ports" {
  with_server(() => {
    results = tasks.map_index(3, _ => run_fetch("file --flows 2"))
    expect results.all(result => result.exit_code == 0)
    expect Set.of(results.flat_map(result => ports_after(result.stdout, "From port "))).size == 6
  })
}

test "the largest sweep looks again at each bad flow, up to the last port" {
  with_server(0, () => {
    result = sweep(
      "--flows 256 --source-port 65280",
      packet => packet.port % 64 != 63 or packet.size <= 1472,
    )
    expect result.exit_code == 3
      and summary(result).ends_with(
        "Flows ok: 252 of 256.\nBad twice, while port 65280 stayed ok: 65343, 65407, 65471, 65535."
      )
  })
}

// A sweep's result, and the size of each packet of file data that was sent, by download.
type Watched { result: CommandResult, pieces: List<List<Int>> }

// The round trip takes 80 ms, since it crosses the network four times.
fn watch(arguments: Str, limit: fn(Packet) -> Int) -> Watched {
  Network.set_faults(Faults { min_datagram_delay_ms: 20, max_datagram_delay_ms: 20 })
  var pieces = List<List<Int>>()
  result = sweep(arguments, packet => {
    pieces.grow_to(packet.download + 1, [])
    if packet.is_piece { pieces[packet.download].push(packet.size) }
    packet.size <= limit(packet)
  })

  Watched { result, pieces }
}

fn Watched.first_sizes(self) -> List<Int> { @pieces.map(sizes => sizes[0]) }

fn Watched.report(self, download: Int) -> Text {
  @result.stdout.split_text("From port ")[download + 1]
}

fn Watched.seconds_to_limit(self, download: Int) -> F64 {
  @report(download).split_text("\nAt ")[1].cut(' ').0.to_float() else panic("a finding has a time")
}

test "later flows start at the limit that the first one found" {
  with_server(() => {
    watched = watch("--flows 3", _ => 1472)
    expect watched.pieces[0][0] == 1200 and watched.seconds_to_limit(0) > 5.0
    for download in [1, 2] {
      expect watched.pieces[download] == List.filled(69, 1472) + [462]
      expect watched.seconds_to_limit(download) < 3.0
      expect watched.report(download).contains("""
        the limit is 1472 bytes (IP packet 1500).
          8 probes of 1473 bytes were lost, each between two small packets that arrived.
          8 packets of 1472 bytes, sent beside those probes, arrived.
          The caller then acknowledged a packet of 1472 bytes.
        Last check:
        """)
    }

    expect watched.result.exit_code == 0 and summary(watched.result).count(": ok, limit 1472.") == 3
  })
}

test "a small file travels in the largest size, if that's expected" {
  with_server(() => {
    watched = watch("--expect 8972", _ => 8972)
    expect watched.pieces == [List.filled(11, 8972) + [1656]]
    expect watched.result.exit_code == 0 and summary(watched.result).contains(": ok, limit 8972.")
  })
}

test "every flow starts at the expected size, though one carries more" {
  with_server(() => {
    watched = watch(
      "--flows 2 --source-port 40000 --expect 1472",
      packet => if packet.port == 40_000 { 8972 } else { 1472 },
    )
    expect watched.first_sizes() == [1472, 1472] and watched.seconds_to_limit(1) < 3.0
    expect watched.result.exit_code == 0 and summary(watched.result) == """
      Port 40000: ok, limit 8972.
      Port 40001: ok, limit 1472.
      Flows ok: 2 of 2.
      """
  })
}

test "a limit above the expected size is found, and no data travels below that size" {
  with_server(() => {
    expected = each(1400, 1200)
    watched = watch("--expect {expected}", _ => 1472)
    sizes = watched.pieces[0]
    expect sizes[..sizes.size - 1].min() == expected
    expect watched.result.exit_code == 0 and summary(watched.result).contains(": ok, limit 1472.")
  })
}

test "a failed download gives no starting size, and a second look has one" {
  with_server(() => {
    watched = watch("--flows 2 --source-port 40000", packet => if packet.download == 0 {
      1100
    } else {
      1472
    })

    expect watched.first_sizes() == [1200, 1200, 1472, 1472] and watched.seconds_to_limit(1) > 5.0
    expect watched.result.exit_code == 3 and summary(watched.result) == """
      Port 40000: failed.
      Port 40001: ok, limit 1472.
      Port 40000 again: ok, limit 1472.
      Port 40001 again: ok, limit 1472.
      Flows ok: 1 of 2.
      The fault didn't follow the flow.
      """
  })
}

test "the starting size follows a low flow and a second look, and is never sent unconfirmed" {
  with_server(() => {
    limits = [8972, 1400, 1472, 8972]
    watched = watch("--flows 2 --source-port 40000", packet => limits[packet.download])
    expect watched.first_sizes() == [1200, 1200, 1400, 1472]
    for download, sizes in watched.pieces { expect sizes.all(size => size <= limits[download]) }
    expect not watched.result.stdout.contains("stopped getting through")
    expect summary(watched.result) == """
      Port 40000: ok, limit 8972.
      Port 40001: low, limit 1400.
      Port 40001 again: low, limit 1472.
      Port 40000 again: ok, limit 8972.
      Flows ok: 1 of 2.
      Bad twice, while port 40000 stayed ok: 40001.
      """
  })
}
