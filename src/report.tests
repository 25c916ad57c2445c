fn entry(finding: Finding) -> Entry {
  Entry { at: 1.5s, offset: 2000, outstanding: 1200, finding, history: proof_only(History {}) }
}

test "the report says what wasn't counted, what never left, and that the search didn't finish" {
  tally = Tally { size: 1500, strikes: 8, unclear: 3, refused: 2, struck: proof_only([]) }
  report = Report {
    ending: :silent,
    file_size: 5000,
    acknowledged_bytes: 800,
    resent_bytes: 70,
    elapsed: 31s,
    header_size: 48,
    entries: [entry(:fall(tally))],
    unsettled_limit: 1300,
  }

  expect report.render() == """
    Download stopped, since nothing more was heard from the caller.
    800 of 5,000 bytes were acknowledged in 31.000 s, and 70 were sent again.
    At 1.500 s, byte 2,000: 1500 bytes (IP packet 1548) stopped getting through.
      8 probes of 1500 bytes were lost, each between two small packets that arrived.
      Not counted: 3 trials that lost a small packet too.
      The server's own system refused to send 2 of the probes.
      1,200 unacknowledged bytes were recut.
    The search didn't finish. The size in use was 1300 bytes (IP packet 1348).

    """
}
