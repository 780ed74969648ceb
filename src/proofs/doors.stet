// Lemmas for the claims in doors.stet.
part of doors

// These are low points before reading `end`, in order, with no heating or gap from them to `last`.
spec fn are_low_points(probe: Probe, recent: [(Size, Celsius)], last: Int, end: Int) -> Bool {
  (every item in recent {
    item.0 < end
      and probe.log.temperature(probe.shelf, item.0) == item.1
      and probe.is_low_point(item.0, end)
      and probe.is_unheated(item.0, last)
  })
    and every later in 0..recent.size {
      every earlier in 0..later {
        recent[earlier].0 < recent[later].0 and recent[earlier].1 < recent[later].1
      }
    }
}

// No such low point is left out, unless it's too old to compare with `last`.
spec fn has_low_points(probe: Probe, recent: [(Size, Celsius)], last: Int, end: Int) -> Bool {
  every from in 0..end {
    if probe.is_low_point(from, end)
        and probe.is_unheated(from, last)
        and (from == end - 1 or probe.is_in_reach(from, last)) {
      any item in recent { item.0 == from }
    }
  }
}

// Of the rises that end at a reading, one from the two coldest low points takes in all the others.
proof fn two_coldest_decide(
  probe: Probe,
  recent: [(Size, Celsius)],
  at: Int,
  degrees: Celsius,
  longest: Span?,
) {
  require are_low_points(probe, recent, at, at), has_low_points(probe, recent, at, at)
  require probe.log.temperature(probe.shelf, at) == degrees
  require if recent.size > 0 { probe.is_in_reach(recent[0].0, at) }
  require if recent.size > 0 and probe.is_quick_rise(recent[0].0, at) {
    longest is some(rise) and rise.first == recent[0].0 and rise.end == at
  } else if recent.size > 1 and probe.is_quick_rise(recent[1].0, at) {
    longest is some(rise) and rise.first == recent[1].0 and rise.end == at
  } else {
    longest is none
  }

  claim every step in 0..probe.log.readings.size {
    probe.is_warming(step, at + 1)
      == (probe.is_warming(step, at) or (longest is some(rise) and rise.holds(step)))
  }

  logs.times_rise(probe.log)
}

// `after` is those of `before` that are colder than the new reading, and then that reading.
spec fn keeps_the_colder(
  before: [(Size, Celsius)],
  after: [(Size, Celsius)],
  at: Int,
  degrees: Celsius,
) -> Bool {
  kept = after.size - 1
  0 <= kept <= before.size
    and after[kept].0 == at
    and after[kept].1 == degrees
    and (kept == 0 or before[kept - 1].1 < degrees)
    and (every index in 0..kept { after[index] == before[index] })
    and every index in kept..before.size { before[index].1 >= degrees }
}
