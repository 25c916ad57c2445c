// Downloads through a path whose limit falls for a while, and then comes back.
import ./paths { Path, starting_at }

const fall_of_8972 = """
  8972 bytes (IP packet 9000) stopped getting through.
    8 probes of 8972 bytes were lost, each between two small packets that arrived.
  """

test "a fall of four or six seconds is reported, with a round trip of 300 ms" {
  // The download begins a round trip after the first request.
  limits: List<(Duration, Int)> = [(0s, 9000), (1.5s, 1472), (each(5.5s, 7.5s), 9000)]
  path = Path { limits, delay: 150ms, bytes_per_ms: 125_000, queue_bytes: 10_000_000 }
  outcome = paths.run(path, 3_000_000, starting_at(8972))
  expect outcome.report.render().contains(fall_of_8972)
  expect outcome.verdict(8972) == "fell, limit 8972"
}

test "a fall of two and a half seconds is reported, behind a queue that the file has filled" {
  limits: List<(Duration, Int)> = [(0s, 9000), (1.92s, 1472), (4.42s, 9000)]
  path = Path { limits, delay: 40ms, bytes_per_ms: 3750, queue_bytes: 400_000 }
  outcome = paths.run(path, 30_000_000, starting_at(8972))
  expect outcome.report.render().contains(fall_of_8972)
  expect outcome.verdict(8972) == "fell, limit 8972"
}
