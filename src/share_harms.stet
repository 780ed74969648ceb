// What must never happen to a total. As in harms.stet, these claims don't use the terms of the
// rules that they check, such as sides and possible ends.
part of analysis

import ./interval

// The span is whole cycles. It holds all of one defrost and its recovery, and no door opening or
// missing data.
spec fn is_fit_to_measure(
  log: TestLog,
  settings: Settings,
  found: Analysis,
  defrost: Span,
  span: Span,
) -> Bool {
  found.starts_at(span.first)
    and found.starts_at(span.end)
    and span.first <= defrost.first < defrost.end <= span.end
    and has_recovered(
      log, found.activity, settings.sensitivity.recovery_margin, defrost.end, span.end,
    )
    and every step in span.first..span.end {
      settings.meter(log).is_in_defrost(step) == defrost.holds(step)
        and is_sound_step(log, step, settings.sensitivity.max_step)
        and not is_door_open(log, found.activity.loads, settings.sensitivity, step)
    }
}

pub proof fn a_stretch_holds_one_whole_defrost(log: TestLog, settings: Settings, at: Size) {
  claim if analyze(log, settings) returns found
      and found.defrost_share is some(added)
      and added.defrosts.get(at) is some(defrost)
      and defrost.finding is :measured(stretch) {
    is_fit_to_measure(log, settings, found, defrost.span, stretch.span)
  }

  if analyze(log, settings) returns found
      and found.defrost_share is some(added)
      and added.defrosts.get(at) is some(defrost)
      and defrost.finding is :measured(stretch) {
    meter = settings.meter(log)
    prove stretch_rules.is_stretch(added.sides, defrost.span, stretch.span)
    prove stretch_rules.first_obstacle(found.disturbances, defrost.span, stretch.span) is none
    prove any cycle in found.cycles {
      cycle.span.first == stretch.span.end and cycle.condition is :clean(_)
    }

    prove meter.is_start(stretch.span.first) and meter.is_start(stretch.span.end)
    prove not is_found(found.disturbances, :defrost, stretch.span.end)
      and not is_found(found.disturbances, :recovery, stretch.span.end)
    defrost_is_over(log, found.activity, settings.sensitivity.recovery_margin, at, stretch.span.end)
    prove every step in stretch.span.first..stretch.span.end {
      not is_found(found.disturbances, :missing, step)
        and not is_found(found.disturbances, :door, step)
        and is_found(found.disturbances, :defrost, step) == defrost.span.holds(step)
    }
  }
}

// No part of the span's power was logged, and it lasts min_defrost.
spec fn is_long_blank(log: TestLog, settings: Settings, span: Span) -> Bool {
  log.elapsed(span.first, span.end) >= settings.signature.min_defrost
    and every step in span.first..span.end {
      log.elapsed(step, step + 1) > settings.sensitivity.max_step
        or log.readings.get(step)?.power is none
    }
}

// Unknown power that lasts min_defrost never counts toward the interval.
pub proof fn no_long_blank_is_in_the_interval(log: TestLog, settings: Settings, blank: Span) {
  require is_long_blank(log, settings, blank)
  claim if analyze(log, settings) returns found and found.defrost_share is some(added) {
    match added.interval {
      :mean_of(pairs) => every pair in pairs { not pair.overlaps(blank) }
      :uneven(shortest, longest) => not shortest.overlaps(blank) and not longest.overlaps(blank)
      :given(_) | :unknown => true
    }
  }

  meter = settings.meter(log)
  prove every step in blank.first..blank.end { meter.level(step) is :unknown }
  if analyze(log, settings) returns found {
    prove every defrost in found.activity.defrosts {
      if blank.first < defrost.first {
        any at in blank.first + 1..defrost.first + 1 { meter.may_end_defrost(at) }
      }
    } by {
      unknown_power_ends(meter, blank.first, blank.end, blank.first, defrost.first)
    }

    prove every next in 1..found.activity.defrosts.size {
      if interval.is_counted(found.activity, next) {
        found.activity.defrosts[next].first <= blank.first
          or blank.end <= found.activity.defrosts[next - 1].first
      }
    }
  }
}

// The time from the beginning of the defrost before `next` to that of `next`.
spec fn micros_to_defrost(log: TestLog, defrosts: [Span], next: Int) -> Int {
  if not (0 < next < defrosts.size) { return 0 }
  log.elapsed(defrosts[next - 1].first, defrosts[next].first).micros()
}

// A total never uses an interval from the log if one of its pairs is twice as long as another.
pub proof fn no_total_has_an_uneven_interval(
  log: TestLog,
  settings: Settings,
  one: Size,
  other: Size,
) {
  require settings.with_defrosts is some(method) and method.given_interval is none
  claim if analyze(log, settings) returns found
      and found.defrost_share?.verdict is some(:total(_))
      and interval.is_counted(found.activity, one)
      and interval.is_counted(found.activity, other) {
    micros_to_defrost(log, found.activity.defrosts, one)
      < 2 * micros_to_defrost(log, found.activity.defrosts, other)
  }

  if analyze(log, settings) returns found
      and found.defrost_share is some(added)
      and added.interval is :mean_of(pairs) {
    prove every next in 1..found.activity.defrosts.size {
      if interval.is_counted(found.activity, next) {
        any pair in pairs {
          log.elapsed(pair.first, pair.end).micros()
            == micros_to_defrost(log, found.activity.defrosts, next)
        }
      }
    }
  }
}
