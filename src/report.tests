import /share/wire { PacketSize }

fn entry(finding: Finding) -> Entry {
  Entry { at: 1.5s, offset: 2000, outstanding: 1200, finding, history: proof_only(History {}) }
}

test "the report says what wasn't counted, what never left, and that the search didn't finish" {
  tally = Tally { size: 1500, strikes: 8, unclear: 3, refused: 2, struck: proof_only([]) }
  report = Report {
    ending: :silent,
    file_size: 5000,
    acknowledged_bytes: 800,
    resent_bytes: 70,
    elapsed: 31s,
    header_size: 48,
    entries: [entry(:fall(tally))],
    unsettled_limit: 1300,
    losses: none,
  }

  expect report.render() == """
    Download stopped, since nothing more was heard from the caller.
    800 of 5,000 bytes were acknowledged in 31.000 s, and 70 were sent again.
    At 1.500 s, byte 2,000: 1500 bytes (IP packet 1548) stopped getting through.
      8 probes of 1500 bytes were lost, each between two small packets that arrived.
      Not counted: 3 trials that lost a small packet too.
      The server's own system refused to send 2 of the probes.
      1,200 unacknowledged bytes were recut.
      No lower limit was found. A busy port can do this too.
    The search didn't finish. The size in use was 1300 bytes (IP packet 1348).

    """
}

fn struck_out(size: PacketSize) -> Tally {
  Tally { size, strikes: 8, unclear: 0, refused: 0, struck: proof_only([]) }
}

fn fall(size: PacketSize) -> Finding { :fall(struck_out(size)) }

fn limit(size: PacketSize) -> Finding { :limit(size, struck_out(size + 1)) }

fn report_of(findings: [Finding]) -> Report {
  Report {
    ending: :complete,
    file_size: 0,
    acknowledged_bytes: 0,
    resent_bytes: 0,
    elapsed: 0s,
    header_size: 28,
    entries: findings.map(entry),
    unsettled_limit: none,
    losses: none,
  }
}

// Whether each finding's evidence ends with the line about a busy port.
fn blames_busy_port(findings: [Finding]) -> List<Bool> {
  text = report_of(findings).render()
  text.split_text("At 1.500 s")[1..].map(part => part.ends_with("A busy port can do this too.\n"))
}

test blames_busy_port {
  [fall(4000), limit(3999)]                                    => [false, false]
  [fall(4000), limit(4000)]                                    => [true, false]
  [fall(4000), limit(5000), fall(5000), limit(1472)]           => [true, false, false, false]
  [fall(8972), fall(4000), limit(1472)]                        => [false, false, false]
  [fall(8972), fall(4000), limit(5000)]                        => [false, true, false]
  [fall(8972), fall(4000), :minimum_dropped(struck_out(1200))] => [false, false, false]
  [limit(1472), fall(8972), fall(4000)]                        => [false, true, true]
}

test "the gist has the last limit, but none if the search then didn't finish" {
  report = report_of([limit(8972), fall(8972), limit(1472), limit(4000)])
  expect report.gist().limit == 4000 and report.gist().has_fall
  expect Report { ..report, unsettled_limit: 4000 }.gist().limit is none
}
