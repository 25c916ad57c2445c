// Runs the real server and the real client together, on simulated machines.
import fake_net { Faults, Network }
import net
import tasks
import server/scenarios { CommandResult, checkpoint, host, kill, main_host, wait }
import ./machines { contents, run_fetch, run_fetch_by_name, with_server }

with scenarios

test "callers who download at once each get the file and a report" {
  with_server(() => {
    results = tasks.map_index(3, i => run_fetch_by_name("file --out copy", "desk-{i}"))
    for i, result in results {
      expect result.exit_code == 0 and result.stdout.contains("100,000 of 100,000 bytes")
      expect host("desk-{i}").read_file_bytes("copy") == contents()
    }
  })
}

test "the file is intact though datagrams are lost, repeated and reordered" {
  with_server(() => {
    Network.set_faults(Faults {
      losses_per_1000: 100,
      duplicates_per_1000: 100,
      max_datagram_delay_ms: 20,
    })

    expect run_fetch_by_name("file --out copy").exit_code == 0
    expect host("desk").read_file_bytes("copy") == contents()
  })
}

test "an empty file is saved" {
  with_server(() => {
    expect run_fetch_by_name("inner/empty --out copy").exit_code == 0
    expect host("desk").read_file("copy") == ""
  })
}

test "a file in a subfolder is fetched in one size, if the minimum is the maximum" {
  with_server(() => {
    main_host().write_file("files/inner/a b.bin", contents())
    result = run_fetch("'inner/a b.bin' --minimum 1472 --maximum 1472 --out copy")
    expect result.exit_code == 0 and host("desk").read_file_bytes("copy") == contents()
    expect result.stdout.count("\nAt ") == 1 and result.stdout.contains("""
      the limit is 1472 bytes (IP packet 1500).
        The caller asked for nothing larger.
      """)
  })
}

test "a name of 461 bytes is looked for, and one of 462 is a bad option" {
  with_server(() => {
    name = "a/".repeat(230) + "b"
    expect run_fetch(name)
      == CommandResult { exit_code: 1, stderr: "fetch: there's no such file\n" }

    longer = run_fetch("{name}b")
    expect longer.exit_code == 2 and longer.stdout == ""
    expect longer.stderr.contains("NAME is too long")
  })
}

test "there's no report if the folder to save in is missing" {
  with_server(() => {
    result = run_fetch("file --out missing/copy")
    expect result.exit_code == 1 and result.stdout == ""
    expect result.stderr.contains("no such file or folder")
  })
}

test "a refusal is explained, and leaves the old copy alone" {
  with_server(() => {
    host("desk").write_file("copy", "old")
    result = run_fetch_by_name("missing --out copy")
    expect result.exit_code == 1 and result.stderr == "fetch: there's no such file\n"
    expect host("desk").read_file("copy") == "old"
  })
}

test "nothing is saved if the server dies partway" {
  with_server(() => {
    Network.set_faults(Faults { min_datagram_delay_ms: 100, max_datagram_delay_ms: 100 })
    (result, _) = tasks.all(
      () => run_fetch_by_name("file --out copy"),
      () => {
        wait(600ms)
        kill()
      },
    )

    expect result.exit_code == 1 and host("desk").read_file("copy") is none
  })
}

test "sizes that the protocol doesn't allow are refused" {
  with_server(() => {
    sizes = each("--minimum 511", "--maximum 65508", "--minimum 1400 --maximum 1399")
    expect run_fetch_by_name("file {sizes}").exit_code == 2
  })
}

test "a download comes from the port that's asked for, and only prints its report" {
  with_server(() => {
    since = checkpoint()
    number = each(1, 40_000, 65_535)
    result = run_fetch("file --source-port {number} --out copy")
    expect result.exit_code == 0 and host("desk").read_file_bytes("copy") == contents()
    wait(1s)
    expect since.output(on: main_host())
      == "\"file\" to {host("desk").address()}:{number}:\n{result.stdout}\n"
  })
}

test "a port that another program has is named, and no other is used" {
  with_server(() => {
    since = checkpoint()
    _holder = host("desk").run_function(() => net.listen_udp("0.0.0.0", 40_000))
    expect run_fetch("file --source-port 40000")
      == CommandResult { exit_code: 1, stderr: "fetch: port 40000 is in use\n" }
    expect since.output(on: main_host()) == ""
  })
}

test "a source port has to be in range" {
  with_server(() => {
    expect run_fetch("file --source-port {each(0, 65_536)}").exit_code == 2
  })
}
