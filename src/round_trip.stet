// Estimates a path's round-trip time as TCP does (RFC 6298), and says how long to wait for an
// acknowledgment.
//
// Small packets may jump a queue that large ones wait in. Going by their time alone, every large
// packet would be given up before it arrived. So a probe that turns up after its strike sets a
// floor.

const first_timeout = 500ms
const max_timeout = 5s
const scheduling_margin = 20ms  // Either end may be kept from running for a moment.

pub type RoundTrip {
  smoothed: Duration? = none,
  variation: Duration = 0s,
  floor: Duration = 0s,
  struck: Map<Int, Duration> = Map(),  // when each of the latest strikes' probes was sent
  pub readonly timeout: Duration = first_timeout,

  // How long a packet may still arrive after it was sent, once a later one has overtaken it.
  pub readonly overtaken_timeout: Duration = first_timeout,
}

pub fn RoundTrip.new() -> RoundTrip { RoundTrip {} }

pub fn RoundTrip.measure(edit self, sample: Duration) {
  var smoothed = sample
  if @smoothed is some(before) {
    @variation = (@variation * 3 + (before - sample).abs()) / 4
    smoothed = (before * 7 + sample) / 8
  } else {
    @variation = sample / 2
  }

  @smoothed = smoothed
  @set_timeouts(max(smoothed, sample))
}

fn RoundTrip.set_timeouts(edit self, expected: Duration) {
  @overtaken_timeout = max(expected, @floor) * 5 / 4 + 1ms
  @timeout = min(@overtaken_timeout + @variation * 4 + scheduling_margin, max_timeout)
}

pub fn RoundTrip.note_strike(edit self, probe: Int, sent_at: Duration) {
  @struck.retain((_, earlier) => sent_at - earlier < max_timeout)
  @struck[probe] = sent_at
}

// Does nothing unless that packet was a strike's probe.
pub fn RoundTrip.note_arrival(edit self, number: Int, now: Duration) {
  sent_at = @struck.swap_remove(number) else return
  @floor = max(@floor, min(now - sent_at, max_timeout))
  @set_timeouts(@smoothed else 0s)
}

// The longer timeout lasts until the next measurement, in case the path has become slower.
pub fn RoundTrip.back_off(edit self) { @timeout = min(@timeout * 2, max_timeout) }
