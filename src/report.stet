// The text that ends a download, with the evidence for each limit that was found.
import /share/wire { Gist, PacketSize }
import ./history { History }
import ./last_check { Losses, trial_count }
import ./prober { Finding }
import ./series { Tally }

pub table Ending  | note: Str {
  complete        | "complete"
  stalled         | "stopped, since no more of the file was acknowledged for five minutes"
  silent          | "stopped, since nothing more was heard from the caller"
  minimum_dropped | "stopped, since the path drops even the agreed minimum"
  unstable        | "stopped, since the limit changed too often to report"
  interrupted     | "stopped early"
}

// `offset` is how far into the file the server had got, and `outstanding` is how many of those
// bytes hadn't been acknowledged.
pub data Entry {
  at: Duration,
  offset: Size,
  outstanding: Int,
  finding: Finding,
  history: ProofOnly<History>,
}

pub data Report {
  ending: Ending,
  file_size: Size,
  acknowledged_bytes: Int,
  resent_bytes: Int,
  elapsed: Duration,
  header_size: Int,  // what IP and UDP add to each packet
  entries: List<Entry>,
  unsettled_limit: Int?,  // the limit at the end, if the search hadn't finished
  losses: Losses?,        // those of the last check, if it was finished
}

fn Report.lowest_limit(self) -> PacketSize? {
  @entries
    .filter_map(entry => if entry.finding is :limit(size, _) { some(size) } else { none })
    .min()
}

fn Report.last_limit(self) -> PacketSize? {
  for entry in reverse @entries {
    if entry.finding is :limit(size, _) { return size }
  }

  none
}

pub fn Report.gist(self) -> Gist {
  // It hides no bad news, and its limit is the last that the report names.
  claim every entry in @entries {
    match entry.finding {
      :fall(_) => result.has_fall
      :minimum_dropped(_) => result.is_minimum_dropped
      :limit(size, _) => result.lowest_limit is some(lowest) and lowest <= size
    }
  }

  claim if result.limit is some(size) {
    @unsettled_limit is none and any at, entry in @entries {
      entry.finding is :limit(named, _)
        and named == size
        and every later in at + 1..@entries.size { @entries[later].finding is not :limit(_, _) }
    }
  }

  Gist {
    is_complete: @ending == :complete,
    is_minimum_dropped: @entries.any(entry => entry.finding is :minimum_dropped(_)),
    has_fall: @entries.any(entry => entry.finding is :fall(_)),
    has_warning: @losses is some(losses) and losses.needs_warning(),
    limit: if @unsettled_limit is none { @last_limit() } else { none },
    lowest_limit: @lowest_limit(),
  }
}

fn seconds(time: Duration) -> Text { "{time.float_seconds().to_fixed(3)} s" }

fn Report.size_text(self, size: Int) -> Text { "{size} bytes (IP packet {size + @header_size})" }

fn evidence(tally: Tally, has_witnesses: Bool = false) -> List<Text> {
  var lines: List<Text> = [
    "{tally.strikes} probes of {tally.size} bytes were lost, each between two small packets that arrived.",
  ]
  if has_witnesses {
    lines.push(
      "{tally.strikes} packets of {tally.size - 1} bytes, sent beside those probes, arrived."
    )
  }

  if tally.unclear > 0 {
    lines.push("Not counted: {tally.unclear.with_noun("trial")} that lost a small packet too.")
  }

  if tally.refused > 0 {
    lines.push("The server's own system refused to send {tally.refused} of the probes.")
  }

  lines
}

// Whether the next finding that isn't a fall shows why this size stopped getting through.
fn is_explained(size: Int, later: [Entry]) -> Bool {
  for entry in later {
    match entry.finding {
      :limit(limit, _) => return limit < size
      :minimum_dropped(_) => return true
      :fall(_) => {}
    }
  }

  false
}

// The first line is a heading.
fn Report.describe(self, entry: Entry, later: [Entry]) -> List<Text> {
  match entry.finding {
    :limit(size, too_big) => {
      var lines: List<Text> = ["the limit is {@size_text(size)}."]
      lines.append(too_big.map(tally => evidence(tally, has_witnesses: true))
        else ["The caller asked for nothing larger."])
      lines.push("The caller then acknowledged a packet of {size} bytes.")
      lines
    }
    :fall(tally) => {
      var lines: List<Text> = ["{@size_text(tally.size)} stopped getting through."]
      lines.append(evidence(tally))
      lines.push("{entry.outstanding.with_commas()} unacknowledged bytes were recut.")
      if not is_explained(tally.size, later) {
        lines.push("No lower limit was found. A busy port can do this too.")
      }

      lines
    }
    :minimum_dropped(tally) => {
      var lines: List<Text> = ["the minimum of {@size_text(tally.size)} doesn't get through."]
      lines.append(evidence(tally))
      lines
    }
  }
}

pub fn Report.render(self) -> Text {
  var text = "Download {@ending.note}.\n"
  text += "{@acknowledged_bytes.with_commas()} of {@file_size.with_commas()} bytes were acknowledged"
  text += " in {seconds(@elapsed)}, and {@resent_bytes.with_commas()} were sent again.\n"
  for at, entry in @entries {
    text += "At {seconds(entry.at)}, byte {entry.offset.with_commas()}: "
    text += "{@describe(entry, @entries[at + 1..]).join("\n  ")}\n"
  }

  if @unsettled_limit is some(size) {
    text += "The search didn't finish. The size in use was {@size_text(size)}.\n"
  }

  if @losses is some(losses) {
    text += "Last check: {losses.probes} of {trial_count} probes of {losses.size} bytes were lost,"
    text += " and {losses.small} of the {2 * trial_count} small packets beside them.\n"
    if losses.needs_warning() {
      text += "Warning: large packets are lost more often than small ones."
      text += " A faulty link, a busy port or a rate limit can do this.\n"
    }
  }

  text
}
