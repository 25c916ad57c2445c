// Judges the downloads of a sweep, and words its summary. It does no input or output.
import /share/wire { PacketSize }
import ./verdict { Look }

pub type Sweep {
  pub readonly target: PacketSize?,  // There's none if no size was expected, and none was found.
  pub readonly first: List<Look>,    // one for each flow, in order
}

pub fn Sweep.new(take first: List<Look>, expected: PacketSize?) -> Sweep {
  highest = first.filter_map(look => look.verdict(none).limit()).max()
  Sweep { target: expected else highest, first }
}

fn Sweep.is_ok(self, look: Look) -> Bool { look.verdict(@target) is :ok(_) }

pub fn Sweep.is_all_ok(self) -> Bool { @first.all(look => @is_ok(look)) }

pub fn Sweep.summary(self) -> Text {
  var text = ""
  for look in @first {
    text += "Port {look.port}: {look.verdict(@target).describe()}.\n"
  }

  text + "Flows ok: {@first.count(look => @is_ok(look))} of {@first.size}."
}
