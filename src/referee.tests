// Checks the rules from outside a download, by what it sends and what it's told.
import /share/wire { Gist, PacketSize, Sizes }
import ./download { Download }
import ./packet { Packet }
import ./report { Entry }

pub type Referee {
  sizes: Sizes,
  limit: Int,                          // the download's own, when it was last looked at
  confirmed: Int,                      // the largest size that file data may have
  probe_sizes: Map<Int, Int> = Map(),  // of those that could still confirm one
  trials: List<SentTrial> = [],
  sent_at: Duration = 0s,
  has_rested_witness: Bool = false,  // The latest packet was a witness, and followed a rest.
}

type SentTrial { size: Int, at: Duration, is_rested: Bool }

pub fn Referee.new(sizes: Sizes) -> Referee {
  Referee { sizes, limit: sizes.minimum, confirmed: sizes.minimum }
}

// After a fall, only new probes confirm anything.
pub fn Referee.note_limit(edit self, limit: Int) {
  if limit < @limit {
    @confirmed = @sizes.minimum
    @probe_sizes.clear()
  }

  @limit = limit
}

pub fn Referee.note_acknowledged(edit self, numbers: [Size]) {
  for number in numbers {
    if @probe_sizes.swap_remove(number) is some(size) { @confirmed = max(@confirmed, size) }
  }
}

pub fn Referee.judge_packet(edit self, packet: Packet, now: Duration) {
  is_rested = now >= @sent_at + 1s
  match packet {
    :piece(_, span) => expect span.size() + wire.piece_overhead <= @confirmed
    :report(_, span) => expect span.size() + wire.report_overhead <= wire.smallest_size
    :trial(trial) => {
      expect trial.size <= @sizes.maximum
      @probe_sizes[trial.probe] = trial.size

      // A witness that goes ahead belongs to its trial.
      @trials.push(SentTrial {
        size: trial.size,
        at: now,
        is_rested: is_rested or @has_rested_witness,
      })
    }
    :witness(_) | :spacer(_) => {}
  }

  @has_rested_witness = packet is :witness(_) and is_rested
  @sent_at = now
}

pub fn Referee.judge_report(self, download: Download, now: Duration) {
  expect download.report(now).entries.all(entry => follows_rest(entry, @trials))
  expect download.report_gist() == gist_of(download.report_text())
}

// Whether the finding's last trial followed a second in which nothing was sent.
fn follows_rest(entry: Entry, trials: [SentTrial]) -> Bool {
  :limit(_, some(tally)) | :fall(tally) | :minimum_dropped(tally) = entry.finding else return true
  trials.last_where(trial => trial.size == tally.size and trial.at < entry.at)?.is_rested == true
}

// What a person would take from the report's text.
fn gist_of(text: Str) -> Gist {
  limits = text.split_text("the limit is ")[1..].filter_map(rest => rest.cut(' ').0.to_int())
  Gist {
    is_complete: text.starts_with("Download complete."),
    is_minimum_dropped: text.contains("doesn't get through."),
    has_fall: text.contains("stopped getting through."),
    has_warning: text.contains("Warning:"),
    limit: if limits.last() is some(size) and not text.contains("The search didn't finish.") {
      PacketSize(size)
    } else {
      none
    },
    lowest_limit: limits.min().map(size => PacketSize(size)),
  }
}
