// The text that ends a download.

pub table Ending | note: Str {
  complete       | "complete"
  stalled        | "stopped, since no more of the file was acknowledged for five minutes"
  silent         | "stopped, since nothing more was heard from the caller"
  interrupted    | "stopped early"
}

pub data Report {
  ending: Ending,
  file_size: Size,
  acknowledged_bytes: Int,
  resent_bytes: Int,
  elapsed: Duration,
}

fn seconds(time: Duration) -> Text { "{time.float_seconds().to_fixed(3)} s" }

pub fn Report.render(self) -> Text {
  """
    Download {@ending.note}.
    {@acknowledged_bytes.with_commas()} of {@file_size.with_commas()} bytes were acknowledged in {seconds(@elapsed)}, and {@resent_bytes.with_commas()} were sent again.

    """
}
