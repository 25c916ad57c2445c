// Gives a sweep's downloads their starting sizes, judges them, and words its summary. It does no
// input or output.
import /share/wire { PacketSize, Sizes }
import ./flows { SourcePort }
import ./verdict { Sample }

pub type Sweep {
  pub readonly target: PacketSize?,  // There's none if no size was expected, and none was found.
  pub readonly first: List<Sample>,  // one for each flow, in order
  pub readonly again: List<Sample> = [],  // those of the second look
}

// These ports were bad twice, while that one stayed ok.
type Blame { good: SourcePort, bad: List<SourcePort> }

// The sizes to ask for in the download that follows those.
pub fn next_sizes(sizes: Sizes, expected: PacketSize?, earlier: [Sample]) -> Sizes {
  claim result.minimum == sizes.minimum and result.maximum == sizes.maximum

  limits = earlier.filter_map(sample => sample.verdict(none).limit())
  start = expected else limits.last() else return sizes

  // Only a faulty server reports a limit outside the range that it was given.
  if sizes.minimum <= start <= sizes.maximum { Sizes { ..sizes, start } } else { sizes }
}

pub fn Sweep.new(take first: List<Sample>, expected: PacketSize?) -> Sweep {
  claim result.first == first and result.again == []
  claim if expected is not none { result.target == expected }

  // Unless less is expected, no limit that was found is above the target.
  claim if expected is none {
    every sample in first {
      if sample.verdict(none).limit() is some(limit) {
        result.target is some(size) and limit <= size
      }
    }
  }

  claim if expected is none {
    every sample in first {
      if sample.shows_ok(result.target) { sample.gist?.limit == result.target }
    }
  }

  highest = first.filter_map(sample => sample.verdict(none).limit()).max()
  Sweep { target: expected else highest, first }
}

fn Sweep.is_ok(self, sample: Sample) -> Bool { sample.verdict(@target) is :ok(_) }

pub fn Sweep.is_all_ok(self) -> Bool {
  claim result == every sample in @first { sample.shows_ok(@target) }

  @first.all(sample => @is_ok(sample))
}

// Which flows to download from again, as places in `first`. The last is one that was ok, which
// shows whether the whole path has changed meanwhile.
pub fn Sweep.second_look(self) -> List<Size> {
  claim every at in result { at < @first.size }
  claim if @is_all_ok() { result == [] }
  claim every index, at in result { @first[at].shows_ok(@target) == (index == result.size - 1) }

  good = @first.find_where(sample => @is_ok(sample)) else return []
  var places = List<Size>()
  for at, sample in @first {
    if not @is_ok(sample) { places.push(at) }
  }

  if places.is_empty() { [] } else { places + [good] }
}

pub fn Sweep.add_again(edit self, sample: Sample) { @again.push(sample) }

spec fn Sweep.has_bad(self, samples: [Sample], number: Int) -> Bool {
  any sample in samples { sample.port == number and not sample.shows_ok(@target) }
}

spec fn Sweep.has_good(self, samples: [Sample], number: Int) -> Bool {
  any sample in samples { sample.port == number and sample.shows_ok(@target) }
}

// Any second look was from ports that had been bad, and lastly from one that had been ok.
pub spec fn Sweep.is_finished(self) -> Bool {
  every index, sample in @again {
    if index == @again.size - 1 {
      @has_good(@first, sample.port)
    } else {
      @has_bad(@first, sample.port)
    }
  }
}

// Returns none if the fault didn't follow the flow.
fn Sweep.blame(self) -> Blame? {
  proved require @is_finished()

  // Each port was bad in both rounds. The good one was ok in the first, and in the last download.
  claim if result is some(Blame { good, bad }) {
    @has_good(@first, good)
      and @again.last() is some(latest)
      and latest.port == good
      and latest.shows_ok(@target)
      and not bad.is_empty()
      and every number in bad { @has_bad(@first, number) and @has_bad(@again, number) }
  }

  // If the last download was ok, no port that was bad again is left out.
  claim if @again.last() is some(latest) and latest.shows_ok(@target) {
    every sample in @again {
      sample.shows_ok(@target) or (result is some(blame) and blame.bad.has(sample.port))
    }
  }

  last = try @again.last()
  bad = @again.filter(sample => not @is_ok(sample)).map(sample => sample.port)
  if bad.is_empty() or not @is_ok(last) { none } else { Blame { good: last.port, bad } }
}

pub fn Sweep.summary(self) -> Text {
  proved require @is_finished()

  var text = ""
  for sample in @first {
    text += "Port {sample.port}: {sample.verdict(@target).describe()}.\n"
  }

  for sample in @again {
    text += "Port {sample.port} again: {sample.verdict(@target).describe()}.\n"
  }

  text += "Flows ok: {@first.count(sample => @is_ok(sample))} of {@first.size}."
  if @again.is_empty() { return text }

  Blame { good, bad } = @blame() else return "{text}\nThe fault didn't follow the flow."
  "{text}\nBad twice, while port {good} stayed ok: {bad.map(number => "{number}").join(", ")}."
}
