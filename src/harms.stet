// What must never happen to a lab. These claims speak of plain readings, and not in the terms of
// power_rules or disturbance_rules, so they also catch a mistake in those.
part of analysis

spec fn Analysis.measures(self, step: Int) -> Bool {
  @outcome is :measured(measurement) and measurement.span.holds(step)
}

// Each of the span's steps was logged, and its power passes the test.
spec fn draws(log: TestLog, settings: Settings, span: Span, passes: fn(Watts) -> Bool) -> Bool {
  span.end < log.readings.size and every step in span.first..span.end {
    log.elapsed(step, step + 1) <= settings.sensitivity.max_step
      and log.readings[step].power is some(watts)
      and passes(watts)
  }
}

spec fn is_plain_defrost(log: TestLog, settings: Settings, span: Span) -> Bool {
  draws(log, settings, span, watts => watts >= settings.signature.heater_power)
    and log.elapsed(span.first, span.end) >= settings.signature.min_defrost
}

// The power is never seen below the heater's, either for min_defrost or since the log began.
spec fn may_be_defrost(log: TestLog, settings: Settings, span: Span) -> Bool {
  span.end < log.readings.size
    and (span.first == 0 or log.elapsed(span.first, span.end) >= settings.signature.min_defrost)
    and every step in span.first..span.end {
      log.elapsed(step, step + 1) > settings.sensitivity.max_step
        or if log.readings[step].power is some(watts) { watts >= settings.signature.heater_power }
    }
}

spec fn is_plain_rest(log: TestLog, settings: Settings, span: Span) -> Bool {
  draws(log, settings, span, watts => watts < settings.signature.compressor_power)
    and log.elapsed(span.first, span.end - 1) >= settings.signature.min_rest
}

spec fn is_plain_run(log: TestLog, settings: Settings, span: Span) -> Bool {
  signature = settings.signature
  draws(log, settings, span, watts => signature.compressor_power <= watts < signature.heater_power)
    and log.elapsed(span.first, span.end - 1) >= signature.min_run
}

// The shelf warms at least as fast as door_rise per door_time.
spec fn warms_at_door_rate(
  log: TestLog,
  settings: Settings,
  shelf: Int,
  from: Int,
  to: Int,
) -> Bool {
  log.temperature(shelf, from) is some(low)
    and log.temperature(shelf, to) is some(high)
    and (high.units - low.units) * settings.sensitivity.door_time.micros()
      >= settings.sensitivity.door_rise.units * log.elapsed(from, to).micros()
}

spec fn warms_quickly(log: TestLog, settings: Settings, shelf: Int, from: Int, to: Int) -> Bool {
  door_time = settings.sensitivity.door_time
  log.temperature(shelf, from) is some(low)
    and log.temperature(shelf, to) is some(high)
    and high.units - low.units >= settings.sensitivity.door_rise.units
    and (to == from + 1
      or log.elapsed(from, to) <= door_time
      or (log.elapsed(from + 1, to) < door_time
        and warms_at_door_rate(log, settings, shelf, from, to)))
}

// A span that's at the heater's power for min_defrost is a defrost, and none of it is measured.
pub proof fn heating_is_never_measured(log: TestLog, settings: Settings, heating: Span) {
  require is_plain_defrost(log, settings, heating)
  claim if analyze(log, settings) returns found {
    every step in heating.first..heating.end {
      logs.covers(found.activity.defrosts, step) and not found.measures(step)
    }
  }

  plain_defrost_counts(log, settings, heating)
}

// Nor is the wait after a defrost, the run after that, or the rest after that. That's so
// even if missing data or the log's start hides all of the defrost.
pub proof fn recovery_is_never_measured(
  log: TestLog,
  settings: Settings,
  heating: Span,
  wait: Span,
  run: Span,
  rest: Span,
) {
  spec least = settings.signature.compressor_power

  require may_be_defrost(log, settings, heating)
  require wait.first == heating.end, draws(log, settings, wait, watts => watts < least)
  require run.first == wait.end, is_plain_run(log, settings, run)
  require rest.first == run.end, draws(log, settings, rest, watts => watts < least)

  claim if analyze(log, settings) returns found {
    every step in wait.first..rest.end { not found.measures(step) }
  }

  meter = settings.meter(log)
  first_run_is_never_measured(log, settings, heating)

  if analyze(log, settings) returns found {
    prove every other in found.activity.runs {
      if wait.first <= other.span.first < rest.end { other.span.first == run.first }
    } by {
      no_run_begins_midway(meter, other.span)
    }
  }
}

// Whatever follows a possible defrost, a whole run comes between it and any later window.
pub proof fn first_run_is_never_measured(log: TestLog, settings: Settings, heating: Span) {
  require may_be_defrost(log, settings, heating)
  claim if analyze(log, settings) returns found
      and found.outcome is :measured(Measurement { span, .. })
      and heating.end < span.end {
    any run in found.activity.runs {
      heating.first <= run.span.first and heating.end < run.span.end <= span.first
    }
  }

  if analyze(log, settings) returns found
      and found.outcome is :measured(Measurement { span, .. })
      and heating.end < span.end {
    meter = settings.meter(log)
    prove every step in heating.first..heating.end { meter.level(step) is :unknown | :surge }
    a_run_comes_between(meter, found.activity, settings.sensitivity.recovery_margin, heating, span)
  }
}

// In the window, no shelf warms by door_rise within door_time, or from one reading to the next. Nor
// does it warm at that rate since the latest reading that's at least door_time earlier.
pub proof fn warming_is_never_measured(log: TestLog, settings: Settings, shelf: Size, rise: Span) {
  require warms_quickly(log, settings, shelf, rise.first, rise.end)
  claim if analyze(log, settings) returns found {
    any step in rise.first..rise.end { not found.measures(step) }
  }

  if analyze(log, settings) returns found
      and every step in rise.first..rise.end { found.measures(step) } {
    probe = Probe { log, shelf, loads: found.activity.loads, sensitivity: settings.sensitivity }
    prove probe.is_unheated(rise.first, rise.end)
    quick_rise_ends_warming(probe, rise.first, rise.end)
  }
}

// However the logger's steps fall, no shelf in the window keeps up that rate for door_time.
pub proof fn steady_warming_is_never_measured(
  log: TestLog,
  settings: Settings,
  shelf: Size,
  rise: Span,
) {
  require 0s < settings.sensitivity.door_time <= log.elapsed(rise.first, rise.end)
  require every step in rise.first..rise.end {
    warms_at_door_rate(log, settings, shelf, step, step + 1)
  }

  decreases rise.end - rise.first
  claim if analyze(log, settings) returns found {
    any step in rise.first..rise.end { not found.measures(step) }
  }

  if log.elapsed(rise.first + 1, rise.end) >= settings.sensitivity.door_time {
    steady_warming_is_never_measured(log, settings, shelf, Span { ..rise, first: rise.first + 1 })
  } else {
    rates_add_up(log, settings, shelf, rise.first, rise.end)
    warming_is_never_measured(log, settings, shelf, rise)
  }
}

// A rest and then a run are always a start.
pub proof fn no_plain_start_is_missed(log: TestLog, settings: Settings, rest: Span, run: Span) {
  require is_plain_rest(log, settings, rest),
    is_plain_run(log, settings, run),
    rest.end == run.first
  claim if analyze(log, settings) returns found { found.starts_at(run.first) }

  plain_start_counts(log, settings, rest, run)
}

// Nothing starts until a run has been over for min_rest, unless the heater comes on meanwhile.
pub proof fn no_dropout_splits_a_cycle(log: TestLog, settings: Settings, run: Span, dropout: Span) {
  require is_plain_run(log, settings, run), run.end == dropout.first
  require log.elapsed(dropout.first, dropout.end - 1) < settings.signature.min_rest
  require dropout.end < log.readings.size and every at in dropout.first..dropout.end {
    if log.readings[at].power is some(watts) { watts < settings.signature.heater_power }
  }

  claim if analyze(log, settings) returns found { not found.starts_at(dropout.end) }

  no_start_soon_after_a_run(settings.meter(log), run, dropout.end)
}

// Power that's as high as the heater's until it goes off is no start, however long it lasts.
pub proof fn no_surge_is_a_start(log: TestLog, settings: Settings, surge: Span) {
  require draws(log, settings, surge, watts => watts >= settings.signature.heater_power)
  require is_off_or_missing(log, settings, surge.end)
  claim if analyze(log, settings) returns found { not found.starts_at(surge.first) }

  prove every end in surge.first..surge.end + 1 {
    settings.meter(log).running_time(surge.first, end) == 0s
  }
}

// Power that goes off again within min_run is no start, however high it is.
pub proof fn no_spike_is_a_start(log: TestLog, settings: Settings, spike: Span) {
  require is_off_or_missing(log, settings, spike.end)
  require log.elapsed(spike.first, spike.end - 1) < settings.signature.min_run
  claim if analyze(log, settings) returns found { not found.starts_at(spike.first) }

  logs.times_rise(log)

  // A run from here would have to be over by the spike's end.
  prove not settings.meter(log).is_drawing(spike.end)
}

// Where no power is missing, surges that add up to less than half of min_defrost are no defrost.
pub proof fn brief_surges_are_no_defrost(log: TestLog, settings: Settings, train: Span) {
  require draws(log, settings, train, _ => true)
  require 2 * surge_micros(log, settings, train.first, train.end)
    < settings.signature.min_defrost.micros()
  claim if analyze(log, settings) returns found { not found.activity.defrosts.has(train) }

  surges_are_the_remainder(log, settings, train)
}

// The time of those steps in `first..end` that reach the heater's power.
spec fn surge_micros(log: TestLog, settings: Settings, first: Int, end: Int) -> Int {
  if not (0 <= first < end < log.readings.size) { return 0 }
  is_surge = log.readings[end - 1].power is some(watts) and watts >= settings.signature.heater_power
  earlier = surge_micros(log, settings, first, end - 1)
  if is_surge { earlier + log.elapsed(end - 1, end).micros() } else { earlier }
}

spec fn is_off_or_missing(log: TestLog, settings: Settings, at: Size) -> Bool {
  at < log.readings.size
    and if log.readings[at].power is some(watts) { watts < settings.signature.compressor_power }
}

// Nothing is missing, the door stays shut, the heater stays off, and no shelf warms quickly.
spec fn is_quiet(log: TestLog, settings: Settings) -> Bool {
  steps = log.readings.size - 1
  (every step in 0..steps {
    is_sound_step(log, step, settings.sensitivity.max_step)
      and log.readings[step].power is some(watts)
      and watts < settings.signature.heater_power
  })
    and every shelf in 0..log.shelf_names.size {
      every to in 0..steps + 1 {
        every from in 0..to { not warms_quickly(log, settings, shelf, from, to) }
      }
    }
}

// The log's first run is over, and a usual one has begun, by reading `at`.
spec fn is_past_opening_recovery(
  log: TestLog,
  settings: Settings,
  activity: Activity,
  at: Int,
) -> Bool {
  has_recovered(log, activity, settings.sensitivity.recovery_margin, 0, at)
}

pub proof fn a_quiet_log_is_undisturbed(log: TestLog, settings: Settings) {
  require is_quiet(log, settings)
  claim if analyze(log, settings) returns found {
    every cycle in found.cycles {
      if is_past_opening_recovery(log, settings, found.activity, cycle.span.first) {
        cycle.condition is :clean(_)
      }
    }
  }

  if analyze(log, settings) returns found {
    prove every step in 0..log.readings.size - 1 {
      every kind: Kind {
        if is_past_opening_recovery(log, settings, found.activity, step) {
          not is_disturbed_by(log, found.activity, settings.sensitivity, kind, step)
        }
      }
    } by {
      quiet_step_is_undisturbed(log, settings, found.activity, kind, step)
    }

    // A disturbed cycle would have a first kind, and a step that shows it.
    prove every cycle in found.cycles {
      if cycle.condition is :disturbed(kinds) {
        kinds.size > 0 and any step in cycle.span.first..cycle.span.end {
          is_disturbed_by(log, found.activity, settings.sensitivity, kinds[0], step)
        }
      }
    }
  }
}

// If the limits accept a single cycle, then one plain cycle in a quiet log gets a figure, so long
// as the log's opening recovery is over.
pub proof fn a_plain_cycle_is_measured(
  log: TestLog,
  settings: Settings,
  wait: Span,
  run: Span,
  rest: Span,
  next: Span,
) {
  spec limits = settings.limits

  require is_quiet(log, settings), is_plain_rest(log, settings, wait)
  require run.first == wait.end, is_plain_run(log, settings, run)
  require rest.first == run.end, is_plain_rest(log, settings, rest)
  require next.first == rest.end, is_plain_run(log, settings, next)
  require limits.min_cycles == 1, limits.min_length <= log.elapsed(run.first, next.first)
  require limits.spread.temperature >= 0, limits.drift.temperature >= 0

  claim if analyze(log, settings) returns found {
    if is_past_opening_recovery(log, settings, found.activity, run.first) {
      found.outcome is :measured(_)
    }
  }

  meter = settings.meter(log)
  plain_start_counts(log, settings, wait, run)
  plain_start_counts(log, settings, rest, next)

  prove every at in run.first + 1..next.first {
    every end in at + 1..log.readings.size {
      if meter.is_run(at, end) { false }
    }
  } by {
    no_run_begins_midway(meter, Span { first: at, end })
  }

  prove meter.is_cycle(run.first, next.first)
  a_quiet_log_is_undisturbed(log, settings)
  if analyze(log, settings) returns found
      and is_past_opening_recovery(log, settings, found.activity, run.first) {
    prove every at, cycle in found.cycles {
      if cycle.span.first == run.first and cycle.span.end == next.first {
        window.is_stable(found.cycles, at, at, limits)
      }
    }
  }
}
