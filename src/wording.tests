// The lines that tests expect at the end of a report.

pub const warning = "Warning: large packets are lost more often than small ones. A faulty link, a busy port or a rate limit can do this.\n"

pub fn last_check_line(size: Int, probes: Int, small: Int) -> Text {
  "Last check: {probes} of 100 probes of {size} bytes were lost, and {small} of the 200 small packets beside them.\n"
}
