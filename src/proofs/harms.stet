// Lemmas for the claims in harms.stet.
part of analysis

proof fn plain_defrost_counts(log: TestLog, settings: Settings, heating: Span) {
  require is_plain_defrost(log, settings, heating)
  claim every step in heating.first..heating.end { settings.meter(log).is_in_defrost(step) }

  prove settings.meter(log).is_defrost(heating.first, heating.end)
}

proof fn a_run_comes_between(
  meter: Meter,
  activity: Activity,
  margin: logs.Percent,
  heating: Span,
  measured: Span,
) {
  spec log = meter.log

  require power.are_true_runs(meter, activity.runs, log.readings.size - 1)
  require every step in heating.first..heating.end { meter.level(step) is :unknown | :surge }
  require heating.first == 0 or meter.may_be_defrost(heating.first, heating.end)
  require heating.end < measured.end, measured.first < measured.end
  require any run in activity.runs { run.span.first == measured.first }
  require every step in measured.first..measured.end {
    meter.level(step) is not :unknown and not meter.is_in_defrost(step)
  }

  require every step in 0..measured.first {
    if meter.is_in_defrost(step) {
      has_recovered(log, activity, margin, step + 1, measured.first)
    }
  }

  require every at in 0..measured.first + 1 {
    if meter.may_end_defrost(at) { has_recovered(log, activity, margin, at, measured.first) }
  }

  claim any run in activity.runs {
    heating.first <= run.span.first and heating.end < run.span.end <= measured.first
  }

  if heating.first == 0 {
    prove meter.may_end_defrost(0)
  } else if every step in heating.first..heating.end { meter.level(step) is :surge } {
    prove meter.is_defrost(heating.first, heating.end)
    prove meter.is_in_defrost(heating.end - 1)
  } else {
    prove every step in heating.first..heating.end {
      if meter.level(step) is :unknown {
        any at in step + 1..measured.first + 1 { meter.may_end_defrost(at) }
      }
    } by {
      unknown_power_ends(meter, heating.first, heating.end, step, measured.first)
    }
  }

  prove every run in activity.runs {
    if heating.first <= run.span.first { heating.end < run.span.end }
  } by {
    no_run_without_compressor(meter, run.span.first, run.span.end)
  }
}

// Unknown power in a possible defrost ends by the next step that's known.
proof fn unknown_power_ends(meter: Meter, first: Int, end: Int, step: Int, known: Int) {
  require meter.may_be_defrost(first, end), first <= step < end, step < known
  require meter.level(step) is :unknown, meter.level(known) is not :unknown
  decreases known - step
  claim any at in step + 1..known + 1 { meter.may_end_defrost(at) }

  if meter.level(step + 1) is :unknown {
    unknown_power_ends(meter, first, max(end, step + 2), step + 1, known)
  }
}

proof fn no_run_without_compressor(meter: Meter, first: Int, end: Int) {
  decreases end - first
  claim meter.running_time(first, end) == 0s
    or any step in first..end { meter.level(step) is :compressor }

  if end >= first + 2 { no_run_without_compressor(meter, first, end - 1) }
}

// A load is seen for at most the time that passed, and for all of it if no other load is seen.
proof fn times_seen(meter: Meter, first: Int, end: Int) {
  require 0 <= first <= end <= meter.log.readings.size
  decreases end - first

  spec passed = meter.log.elapsed(first, end - 1)
  claim meter.running_time(first, end) <= passed and meter.resting_time(first, end) <= passed
  claim if (every step in first..end { meter.load(step) is :compressor }) {
    meter.running_time(first, end) == passed
  }

  claim if (every step in first..end { meter.load(step) is :idle | :heater }) {
    meter.resting_time(first, end) == passed
  }

  if end >= first + 2 { times_seen(meter, first, end - 1) }
}

proof fn longer_runs_more(meter: Meter, first: Int, from: Int, to: Int, end: Int) {
  require first <= from <= to <= end
  decreases end - from
  claim meter.running_time(from, to) <= meter.running_time(first, end)

  if to < end {
    longer_runs_more(meter, first, from, to, end - 1)
  } else if from < to {
    longer_runs_more(meter, first, from, to - 1, end - 1)
  }
}

// Where the power came on, and where it goes off.
spec fn burst_first(meter: Meter, at: Int) -> Int {
  require at >= 0
  claim 0 <= result <= at and not meter.is_drawing(result - 1)
  claim every step in result..at { meter.is_drawing(step) }

  if at > 0 and meter.is_drawing(at - 1) { burst_first(meter, at - 1) } else { at }
}

spec fn burst_end(meter: Meter, at: Int) -> Int {
  require at < meter.log.readings.size
  decreases meter.log.readings.size - at
  claim at <= result < meter.log.readings.size and not meter.is_drawing(result)
  claim every step in at..result { meter.is_drawing(step) }

  if meter.is_drawing(at) { burst_end(meter, at + 1) } else { at }
}

spec fn shows_compressor(meter: Meter, run: Span) -> Bool {
  run.end < meter.log.readings.size
    and meter.log.elapsed(run.first, run.end - 1) >= meter.signature.min_run
    and every step in run.first..run.end { meter.level(step) is :compressor }
}

proof fn steady_power_is_in_a_run(meter: Meter, run: Span) {
  require shows_compressor(meter, run),
    every step in run.first..run.end { not meter.is_in_defrost(step) }
  claim meter.is_run(burst_first(meter, run.first), burst_end(meter, run.end))

  times_seen(meter, run.first, run.end)
  longer_runs_more(
    meter,
    burst_first(meter, run.first),
    run.first,
    run.end,
    burst_end(meter, run.end),
  )
}

proof fn all_time_is_below_heater(meter: Meter, first: Int, end: Int) {
  require first <= end, every step in first..end { meter.level(step) is :idle | :compressor }
  decreases end - first
  claim meter.time_below_heater(first, end) == meter.log.elapsed(first, end)

  if first < end { all_time_is_below_heater(meter, first, end - 1) }
}

proof fn surges_are_the_remainder(log: TestLog, settings: Settings, span: Span) {
  require draws(log, settings, span, _ => true)
  decreases span.end - span.first
  claim surge_micros(log, settings, span.first, span.end) >= 0
  claim surge_micros(log, settings, span.first, span.end)
      + settings.meter(log).time_below_heater(span.first, span.end).micros()
    == log.elapsed(span.first, span.end).micros()

  if span.first < span.end {
    surges_are_the_remainder(log, settings, Span { ..span, end: span.end - 1 })
  }
}

proof fn no_defrost_while_heater_is_off(meter: Meter, first: Int, end: Int) {
  require meter.is_heater_off(first, end)
  claim every step in first..end { not meter.is_in_defrost(step) }
}

proof fn plain_start_counts(log: TestLog, settings: Settings, rest: Span, run: Span) {
  require is_plain_rest(log, settings, rest),
    is_plain_run(log, settings, run),
    rest.end == run.first

  spec meter = settings.meter(log)
  claim meter.is_start(run.first)

  prove every step in rest.first..rest.end { meter.level(step) is :idle }
  prove meter.is_heater_off(rest.first, run.end) by {
    all_time_is_below_heater(meter, rest.first, run.end)
  }

  no_defrost_while_heater_is_off(meter, rest.first, run.end)
  steady_power_is_in_a_run(meter, run)
  times_seen(meter, rest.first, rest.end)
  prove every step in rest.first..rest.end { not meter.is_in_run(step) }
}

proof fn no_start_soon_after_a_run(meter: Meter, run: Span, at: Int) {
  require shows_compressor(meter, run), run.end <= at < meter.log.readings.size
  require meter.log.elapsed(run.end, at - 1) < meter.signature.min_rest
  require every step in run.first..at { meter.level(step) is not :surge }
  claim not meter.is_start(at)

  // A defrost that took in the run would have to go on past `at`.
  if not meter.is_in_defrost(at) {
    prove every step in run.first..run.end { not meter.is_in_defrost(step) }
    steady_power_is_in_a_run(meter, run)
    prove meter.is_in_run(run.end - 1)
    logs.times_rise(meter.log)
    prove every from in run.end..at { meter.resting_time(from, at) < meter.signature.min_rest } by {
      times_seen(meter, from, at)
    }

    prove not meter.follows_rest(at)
  }
}

// If a rise isn't from a low point, then a later one that's at least as large is.
proof fn quick_rise_ends_warming(probe: Probe, from: Int, to: Int) {
  require probe.is_quick_rise(from, to)
  decreases to - from
  claim probe.is_warming(to - 1, probe.log.readings.size)

  prove every at in from + 1..to {
    if probe.is_quick_rise(at, to) { probe.is_warming(to - 1, probe.log.readings.size) }
  } by {
    quick_rise_ends_warming(probe, at, to)
  }
}

proof fn rates_add_up(log: TestLog, settings: Settings, shelf: Int, from: Int, to: Int) {
  require from < to
  require every step in from..to { warms_at_door_rate(log, settings, shelf, step, step + 1) }
  decreases to - from
  claim warms_at_door_rate(log, settings, shelf, from, to)

  if from + 1 < to { rates_add_up(log, settings, shelf, from, to - 1) }
}

proof fn no_run_begins_midway(meter: Meter, run: Span) {
  require meter.is_run(run.first, run.end)
  claim meter.level(run.first) is not :idle and meter.level(run.first - 1) is not :compressor
}

proof fn quiet_step_is_undisturbed(
  log: TestLog,
  settings: Settings,
  activity: Activity,
  kind: Kind,
  step: Int,
) {
  spec meter = settings.meter(log)

  require is_quiet(log, settings), power.are_true_defrosts(meter, activity.defrosts)
  require power.are_possible_ends(meter, activity.possible_ends), 0 <= step < log.readings.size - 1

  claim if is_past_opening_recovery(log, settings, activity, step) {
    not is_disturbed_by(log, activity, settings.sensitivity, kind, step)
  }

  prove every end in activity.possible_ends { end == 0 }
}
