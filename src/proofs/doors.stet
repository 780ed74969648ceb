// Lemmas for the claims in doors.stet.
part of doors

// One of the first `shelves` shelves shows, before reading `end`, that the door is open in the
// step.
spec fn is_seen_warming(
  log: TestLog,
  loads: [Load],
  sensitivity: Sensitivity,
  shelves: Int,
  step: Int,
  end: Int,
) -> Bool {
  any shelf in 0..shelves {
    Probe { log, shelf, loads, sensitivity }.is_warming(step, end)
  }
}

// The switch or any shelf shows that, before reading `end`.
spec fn is_seen_open(
  log: TestLog,
  loads: [Load],
  sensitivity: Sensitivity,
  step: Int,
  end: Int,
) -> Bool {
  is_seen_warming(log, loads, sensitivity, log.shelf_names.size, step, end)
    or (0 <= step < min(end, log.readings.size) - 1
      and (log.readings[step].is_door_open == true or log.readings[step + 1].is_door_open == true))
}

// Each shelf has its low points from the readings before `at`.
spec fn are_ready(
  log: TestLog,
  loads: [Load],
  sensitivity: Sensitivity,
  shelves: [LowPoints],
  at: Int,
) -> Bool {
  shelves.size == log.shelf_names.size and every shelf, recent in shelves {
    is_ready(Probe { log, shelf, loads, sensitivity }, recent.items(), at)
  }
}

spec fn is_ready(probe: Probe, recent: [(Size, Celsius)], at: Int) -> Bool {
  are_low_points(probe, recent, at - 1, at) and has_low_points(probe, recent, at - 1, at)
}

// These are low points before reading `end`, in order, with no heating or gap from them to `last`.
spec fn are_low_points(probe: Probe, recent: [(Size, Celsius)], last: Int, end: Int) -> Bool {
  (every item in recent {
    item.0 < end
      and probe.log.temperature(probe.shelf, item.0) == item.1
      and probe.is_low_point(item.0, end)
      and probe.is_unheated(item.0, last)
  })
    and every later in 0..recent.size {
      every earlier in 0..later {
        recent[earlier].0 < recent[later].0 and recent[earlier].1 < recent[later].1
      }
    }
}

// No such low point is left out, unless it's too old to compare with `last`.
spec fn has_low_points(probe: Probe, recent: [(Size, Celsius)], last: Int, end: Int) -> Bool {
  every from in 0..end {
    if probe.is_low_point(from, end)
        and probe.is_unheated(from, last)
        and (from == end - 1 or probe.is_in_reach(from, last)) {
      any item in recent { item.0 == from }
    }
  }
}

// Of the rises that end at a reading, one from the two coldest low points takes in all the others.
proof fn two_coldest_decide(
  probe: Probe,
  recent: [(Size, Celsius)],
  at: Int,
  degrees: Celsius,
  longest: Span?,
) {
  require are_low_points(probe, recent, at, at), has_low_points(probe, recent, at, at)
  require probe.log.temperature(probe.shelf, at) == degrees
  require if recent.size > 0 { probe.is_in_reach(recent[0].0, at) }
  require if recent.size > 0 and probe.is_quick_rise(recent[0].0, at) {
    longest is some(rise) and rise.first == recent[0].0 and rise.end == at
  } else if recent.size > 1 and probe.is_quick_rise(recent[1].0, at) {
    longest is some(rise) and rise.first == recent[1].0 and rise.end == at
  } else {
    longest is none
  }

  claim every step in 0..probe.log.readings.size {
    probe.is_warming(step, at + 1)
      == (probe.is_warming(step, at) or (longest is some(rise) and rise.holds(step)))
  }

  logs.times_rise(probe.log)
}

// `after` is those of `before` that are colder than the new reading, and then that reading.
spec fn keeps_the_colder(
  before: [(Size, Celsius)],
  after: [(Size, Celsius)],
  at: Int,
  degrees: Celsius,
) -> Bool {
  kept = after.size - 1
  0 <= kept <= before.size
    and after[kept].0 == at
    and after[kept].1 == degrees
    and (kept == 0 or before[kept - 1].1 < degrees)
    and (every index in 0..kept { after[index] == before[index] })
    and every index in kept..before.size { before[index].1 >= degrees }
}
