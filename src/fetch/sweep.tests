import /share/wire { Gist }

fn clean(limit: PacketSize) -> Gist {
  Gist {
    is_complete: true,
    is_minimum_dropped: false,
    has_fall: false,
    has_warning: false,
    limit,
    lowest_limit: limit,
  }
}

const risen = Gist { ..clean(8972), lowest_limit: 1472 }

// The flows' ports count from 1.
fn sweep_of(gists: [Gist?], expected: PacketSize? = none) -> Sweep {
  Sweep.new(List.filled_by(gists.size, at => Sample { port: at + 1, gist: gists[at] }), expected)
}

test "a download gets the first verdict that applies" {
  troubled = Gist { ..clean(1472), has_fall: true, has_warning: true }
  sweep = sweep_of([
    none,
    Gist { ..troubled, is_minimum_dropped: true, limit: none },
    Gist { ..clean(8972), is_complete: false },
    Gist { ..troubled, limit: none },
    troubled,
    Gist { ..troubled, limit: 8972 },
    Gist { ..risen, has_warning: true },
    risen,
    clean(8972),
  ])
  expect sweep.summary() == """
    Port 1: failed.
    Port 2: failed.
    Port 3: failed.
    Port 4: unsettled.
    Port 5: low, limit 1472.
    Port 6: fell, limit 8972.
    Port 7: lossy, limit 8972.
    Port 8: rose, limit 8972.
    Port 9: ok, limit 8972.
    Flows ok: 1 of 9.
    """
}

test "the target is the highest limit, even of a flow that fell or is lossy, but not one that failed" {
  (other, target) = each(
    (clean(1400), 1472),
    (clean(8972), 8972),
    (Gist { ..clean(8972), has_fall: true }, 8972),
    (Gist { ..clean(8972), has_warning: true }, 8972),
    (risen, 8972),
    (Gist { ..clean(8972), is_minimum_dropped: true }, 1472),
    (Gist { ..clean(8972), is_complete: false }, 1472),
  )
  expect sweep_of([clean(1472), other]).target == target
  expect sweep_of([other, clean(1472)]).target == target
}

test "an expected size is the target, though a flow carries more" {
  expect sweep_of([clean(1472), clean(8972)], 1472).is_all_ok()
  expect not sweep_of([clean(1472), clean(8972)], 1473).is_all_ok()
}

test "a limit that rose is only held against a flow if it was below the target" {
  expect sweep_of([risen], 1472).is_all_ok()
  expect not sweep_of([risen], each(1473, 8972)).is_all_ok() and not sweep_of([risen]).is_all_ok()
}

test "a sweep that found no limit isn't ok" {
  sweep = sweep_of([none, Gist { ..clean(1472), limit: none }])
  expect not sweep.is_all_ok() and sweep.summary().ends_with("Flows ok: 0 of 2.")
}

// The end of the summary, where the second look finds these limits.
fn last_line(first: [PacketSize], again: [PacketSize]) -> Text {
  var sweep = sweep_of(first.map(limit => some(clean(limit))))
  places = sweep.second_look()
  expect places.size == again.size
  for index, at in places {
    sweep.add_again(Sample { port: at + 1, gist: clean(again[index]) })
  }

  sweep.summary().lines().last() else panic("a summary has lines")
}

test last_line {
  [1472, 1472], []                             => "Flows ok: 2 of 2."
  [1400, 1472, 1472, 1400], [1400, 1400, 1472] => "Bad twice, while port 2 stayed ok: 1, 4."
  [1400, 1472, 1472, 1400], [1472, 1400, 1472] => "Bad twice, while port 2 stayed ok: 4."
  [1400, 1472], [1472, 1472]                   => "The fault didn't follow the flow."
  [1400, 1472], [1400, 1400]                   => "The fault didn't follow the flow."
  [1400, 1472], [1472, 1400]                   => "The fault didn't follow the flow."
}

test "a larger limit in the second look doesn't move the target" {
  expect last_line([1400, 1472], [1472, 8972]) == "The fault didn't follow the flow."
  expect last_line([1400, 1472], [8972, 1472]) == "The fault didn't follow the flow."
  expect last_line([1400, 1400, 1472], [8972, 1400, 1472])
    == "Bad twice, while port 3 stayed ok: 2."
}

fn start_after(gists: [Gist?], expected: PacketSize? = none) -> PacketSize? {
  samples = gists.map(gist => Sample { port: 1, gist })
  next_sizes(Sizes { minimum: 1200, maximum: 8972 }, expected, samples).start
}

test "the starting size is the latest limit, of a download that was neither failed nor unsettled" {
  (latest, start) = each<(Gist?, Int)>(
    (clean(1400), 1400),
    (clean(8972), 8972),
    (Gist { ..clean(1400), has_fall: true }, 1400),
    (Gist { ..clean(8972), has_warning: true }, 8972),
    (risen, 8972),
    (Gist { ..clean(8972), is_minimum_dropped: true }, 1472),
    (Gist { ..clean(8972), is_complete: false }, 1472),
    (Gist { ..clean(8972), limit: none }, 1472),
    (none, 1472),
  )
  expect start_after([clean(4000), clean(1472), latest]) == start
  expect start_after([clean(4000), clean(1472), latest], expected: 1300) == 1300
}

test "there's no starting size until a limit is found" {
  expect start_after([]) is none and start_after([none]) is none
}

test "a limit that the server shouldn't have reported is no starting size" {
  expect start_after([clean(each(1199, 8973))]) is none
}
