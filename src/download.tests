// How a download delivers its file, and how it ends.
import ./inputs { LossPercent }
import ./paths { Path }
import ./trial { Trial }
import ./wording { last_check_line, warning }

test "a clean path carries each byte once, and then the report" {
  size = each(0, 1, 1171, 1172, 100_000)
  outcome = paths.run(Path {}, size)
  expect outcome.has_file and outcome.has_report and outcome.report.ending == :complete
  expect outcome.report.acknowledged_bytes == size and outcome.report.resent_bytes == 0
}

test "the file arrives despite loss and reordering" (loss_percent: LossPercent, seed: u64) {
  outcome = paths.run(Path { loss_percent, jitter: 8ms, seed }, 60_000)
  expect outcome.has_file and outcome.has_report and outcome.report.ending == :complete
}

test "a download copes with a round trip that's longer than its first timeout" {
  expect paths.run(Path { delay: 1s }, 50_000).has_file
}

test "a download outlasts a short outage, and gives up on a long one" {
  short = paths.run(Path { limits: [(0s, 9000), (50ms, 0), (10s, 9000)] }, 200_000)
  expect short.has_file and short.report.ending == :complete and short.falls().is_empty()

  long = paths.run(Path { limits: [(0s, 9000), (50ms, 0)] }, 200_000)
  expect long.report.ending == :silent and 30s < long.report.elapsed < 31s
}

test "a caller can't keep a download open by acknowledging nothing new" {
  var download = Download.new(1000, paths.usual_sizes, 28, 1), now = 0s
  while not download.is_over(now) {
    now += 10s
    download.acknowledge([1 << 40], now)
    download.advance(now)
    while download.next_packet(now) is not none {}
  }

  expect download.report(now).ending == :stalled and now == 10m
}

test "a path that drops the minimum ends the download, and the caller is told" {
  outcome = paths.run(Path { limits: [(0s, 9000), (each(0s, 100ms), 1000)] }, 300_000)
  expect not outcome.has_file and outcome.has_report and outcome.report.ending == :minimum_dropped
  expect outcome.report.render().contains("8 probes of 1200 bytes were lost")
}

test "a limit that never stops changing ends the download before its report grows too long" {
  var download = Download.new(1000, paths.usual_sizes, 28, 1)
  for index in 0..max_entries {
    download.advance(0s)
    expect download.phase is not :closing(_)
    download.record(:limit(1200 + index % 2, none), 0s)
  }

  download.advance(0s)
  expect download.report(0s).ending == :unstable
}

test "acknowledging a probe before it's sent confirms nothing" {
  var download = Download.new(100_000, paths.usual_sizes, 28, 1)
  download.acknowledge([0, 1, 2], 0s)
  expect download.next_packet(0s) == :trial(Trial { probe: 1, size: 8972 })
  download.advance(1ms)
  expect download.prober.limit == 1200

  download.acknowledge([1], 2ms)
  expect download.prober.limit == 8972
}

test "a report that cuts the search short gives the size that was in use" {
  // With no data queued ahead of its probes, the search tries 8972, 5086 and 3143 by the outage.
  report = paths.run(Path { limits: [(0s, 4000), (330ms, 0)] }, 0).report
  expect report.ending == :silent and report.entries.is_empty() and report.unsettled_limit == 3143
  expect paths.run(Path { limits: [(0s, 4000)] }, 200_000).report.unsettled_limit is none
}

test "a file that fits is complete, though the minimum doesn't get through" {
  report = paths.run(Path { limits: [(0s, 1100)] }, each(0, 500)).report
  expect report.ending == :complete and report.entries.size == 1
  expect report.entries[0].finding is :minimum_dropped(_)
  expect report.render().ends_with(last_check_line(1200, 100, 0) + warning)
}

test "the last check follows a search that ran out of time" {
  // This caller acknowledges nothing but each trial's first small packet.
  var download = Download.new(0, paths.usual_sizes, 28, 1), now = 0s
  while download.phase is not :closing(_) {
    while download.next_packet(now) is some(packet) {
      if packet is :trial(trial) { download.acknowledge([trial.probe - 1], now) }
    }

    now += 1s
    download.advance(now)
  }

  report = download.report(now)
  expect report.ending == :complete and report.unsettled_limit == 1200 and report.elapsed == 0s
  expect report.render().ends_with(last_check_line(1200, 100, 100) + warning)
}
