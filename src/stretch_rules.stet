// What counts as a side, a stretch and its extra. Only claims use this module, and it calls none of
// the code that it judges.
import ./cycles { Averages, Cycle, degree_time, nanojoules_used }
import ./disturbances { Disturbance, is_found_in }
import ./logs { Span, TestLog }
import ./stretches { Defrost, Finding, Obstacle, Stretch }
import ./window { Limits, are_alike }

pub spec fn is_settled(cycle: Cycle, steady: Averages, limits: Limits) -> Bool {
  opaque

  claim if result { cycle.condition is :clean(_) }

  cycle.condition is :clean(means) and are_alike(means, steady, limits.spread)
}

// The cycles `first..=last` are min_cycles settled ones.
pub spec fn is_side(all: [Cycle], steady: Averages, limits: Limits, first: Int, last: Int) -> Bool {
  0 <= first <= last < all.size
    and last - first + 1 == limits.min_cycles
    and every at in first..last + 1 { is_settled(all[at], steady, limits) }
}

// These are the sides that end before cycle `end`, and none is left out.
pub spec fn are_sides(
  all: [Cycle],
  steady: Averages,
  limits: Limits,
  sides: [Span],
  end: Int,
) -> Bool {
  (every side in sides {
    any last in 0..end {
      first = last + 1 - limits.min_cycles
      is_side(all, steady, limits, first, last)
        and side.first == all[first].span.first
        and side.end == all[last].span.end
    }
  })
    and every last in 0..end {
      first = last + 1 - limits.min_cycles
      if is_side(all, steady, limits, first, last) {
        any side in sides {
          side.first == all[first].span.first and side.end == all[last].span.end
        }
      }
    }
}

pub spec fn is_settled_before(log: TestLog, sides: [Span], at: Int, within: Duration) -> Bool {
  any side in sides { side.end <= at and log.elapsed(side.end, at) <= within }
}

pub spec fn is_settled_after(log: TestLog, sides: [Span], at: Int, within: Duration) -> Bool {
  any side in sides {
    at <= side.first < log.readings.size and log.elapsed(at, side.first) <= within
  }
}

// The span runs from the end of the nearest side before the defrost to the start of the nearest
// after it.
pub spec fn is_stretch(sides: [Span], defrost: Span, span: Span) -> Bool {
  span.first <= defrost.first
    and defrost.end <= span.end
    and (any side in sides { side.end == span.first })
    and (any side in sides { side.first == span.end })
    and every side in sides {
      not (span.first < side.end <= defrost.first) and not (defrost.end <= side.first < span.end)
    }
}

pub spec fn first_obstacle(disturbances: [Disturbance], defrost: Span, span: Span) -> Obstacle? {
  if is_found_in(disturbances, :missing, span.first, span.end) { return :missing_data }
  if is_found_in(disturbances, :door, span.first, span.end) { return :door_opening }
  if is_found_in(disturbances, :defrost, span.first, defrost.first)
      or is_found_in(disturbances, :defrost, defrost.end, span.end) {
    return :another_defrost
  }

  none
}

// The extra is what the stretch's readings add up to, less what the steady means would.
pub spec fn has_true_extra(log: TestLog, steady: Averages, stretch: Stretch) -> Bool {
  Span { first, end } = stretch.span
  micros = log.elapsed(first, end).micros()
  end < log.readings.size
    and stretch.extra.nanojoules == nanojoules_used(log, first, end) - micros * steady.power.units
    and stretch.extra.shelves.size == steady.shelves.size
    and every shelf, extra in stretch.extra.shelves {
      extra == degree_time(log, shelf, first, end) - micros * steady.shelves[shelf].units
    }
}

// The defrost is measured over its stretch unless something's in the way, and then that's named.
pub spec fn is_true_finding(
  log: TestLog,
  disturbances: [Disturbance],
  sides: [Span],
  steady: Averages,
  settle_time: Duration,
  defrost: Span,
  finding: Finding,
) -> Bool {
  opaque
  if not is_settled_before(log, sides, defrost.first, settle_time) {
    return finding is :not_measured(:unsettled_before)
  }

  if not is_settled_after(log, sides, defrost.end, settle_time) {
    return finding is :not_measured(:unsettled_after)
  }

  match finding {
    :measured(stretch) => is_stretch(sides, defrost, stretch.span)
      and first_obstacle(disturbances, defrost, stretch.span) is none
      and has_true_extra(log, steady, stretch)
    :not_measured(obstacle) => any span: Span {
      is_stretch(sides, defrost, span) and first_obstacle(disturbances, defrost, span) == obstacle
    }
  }
}

pub spec fn measured_among(defrosts: [Defrost]) -> [Stretch] {
  last = defrosts.last() else return []
  earlier = measured_among(defrosts[..defrosts.size - 1])
  if last.finding is :measured(stretch) { earlier + [stretch] } else { earlier }
}
