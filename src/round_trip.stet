// Estimates a path's round-trip time as TCP does (RFC 6298), and says how long to wait for an
// acknowledgment.

const first_timeout = 500ms
const max_timeout = 5s
const scheduling_margin = 20ms  // Either end may be kept from running for a moment.

pub type RoundTrip {
  smoothed: Duration? = none,
  variation: Duration = 0s,
  pub readonly timeout: Duration = first_timeout,

  // How long a packet may still arrive after it was sent, once a later one has overtaken it.
  pub readonly overtaken_timeout: Duration = first_timeout,
}

pub fn RoundTrip.new() -> RoundTrip { RoundTrip {} }

pub fn RoundTrip.measure(edit self, sample: Duration) {
  var smoothed = sample
  if @smoothed is some(before) {
    @variation = (@variation * 3 + (before - sample).abs()) / 4
    smoothed = (before * 7 + sample) / 8
  } else {
    @variation = sample / 2
  }

  @smoothed = smoothed
  @overtaken_timeout = max(smoothed, sample) * 5 / 4 + 1ms
  @timeout = min(@overtaken_timeout + @variation * 4 + scheduling_margin, max_timeout)
}

// The longer timeout lasts until the next measurement, in case the path has become slower.
pub fn RoundTrip.back_off(edit self) { @timeout = min(@timeout * 2, max_timeout) }
