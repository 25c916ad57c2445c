// Judges the downloads of a sweep, and words its summary. It does no input or output.
import /share/wire { PacketSize }
import ./flows { SourcePort }
import ./verdict { Look }

pub type Sweep {
  pub readonly target: PacketSize?,     // There's none if no size was expected, and none was found.
  pub readonly first: List<Look>,       // one for each flow, in order
  pub readonly again: List<Look> = [],  // those of the second look
}

// These ports were bad twice, while that one stayed ok.
type Blame { good: SourcePort, bad: List<SourcePort> }

pub fn Sweep.new(take first: List<Look>, expected: PacketSize?) -> Sweep {
  highest = first.filter_map(look => look.verdict(none).limit()).max()
  Sweep { target: expected else highest, first }
}

fn Sweep.is_ok(self, look: Look) -> Bool { look.verdict(@target) is :ok(_) }

pub fn Sweep.is_all_ok(self) -> Bool { @first.all(look => @is_ok(look)) }

// Which flows to download from again, as places in `first`. The last is one that was ok, which
// shows whether the whole path has changed meanwhile.
pub fn Sweep.second_look(self) -> List<Size> {
  good = @first.find_where(look => @is_ok(look)) else return []
  var places = List<Size>()
  for at, look in @first {
    if not @is_ok(look) { places.push(at) }
  }

  if places.is_empty() { [] } else { places + [good] }
}

pub fn Sweep.add_again(edit self, look: Look) { @again.push(look) }

// Returns none if the fault didn't follow the flow.
fn Sweep.blame(self) -> Blame? {
  last = try @again.last()
  bad = @again.filter(look => not @is_ok(look)).map(look => look.port)
  if bad.is_empty() or not @is_ok(last) { none } else { Blame { good: last.port, bad } }
}

pub fn Sweep.summary(self) -> Text {
  var text = ""
  for look in @first {
    text += "Port {look.port}: {look.verdict(@target).describe()}.\n"
  }

  for look in @again {
    text += "Port {look.port} again: {look.verdict(@target).describe()}.\n"
  }

  text += "Flows ok: {@first.count(look => @is_ok(look))} of {@first.size}."
  if @again.is_empty() { return text }

  Blame { good, bad } = @blame() else return "{text}\nThe fault didn't follow the flow."
  "{text}\nBad twice, while port {good} stayed ok: {bad.map(number => "{number}").join(", ")}."
}
