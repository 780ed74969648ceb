// What counts as a disturbed step. Only claims use this module, and it calls none of the code that
// it judges. The activity that it's given is proved to follow power_rules.
import ./disturbances { Kind, Sensitivity }
import ./logs { Percent, Reading, Span, TestLog, Watts, covers, median_of }
import ./power { Activity, Load }
import ./power_rules { joined_runs }

spec fn lacks_a_value(reading: Reading) -> Bool {
  reading.power is none
    or reading.is_door_open is none
    or any shelf in reading.shelves { shelf is none }
}

pub spec fn is_missing(log: TestLog, step: Int, max_step: Duration) -> Bool {
  0 <= step < log.readings.size - 1
    and (log.elapsed(step, step + 1) > max_step
      or lacks_a_value(log.readings[step])
      or lacks_a_value(log.readings[step + 1]))
}

// One shelf's probe, with what's needed to tell an open door by it.
pub spec data Probe { log: TestLog, shelf: Int, loads: List<Load>, sensitivity: Sensitivity }

pub spec fn Probe.is_unheated(self, from: Int, to: Int) -> Bool {
  0 <= from
    and to <= @loads.size
    and every step in from..to { @loads[step] is not :heater | :unknown }
}

// Reading `from` is no older than the latest one that's at least door_time before reading `to`.
pub spec fn Probe.is_in_reach(self, from: Int, to: Int) -> Bool {
  from == to - 1 or @log.elapsed(from + 1, to) < @sensitivity.door_time
}

// The shelf warms by door_rise within door_time or one step, or else as fast over a longer time.
// There's no defrost or gap to explain it.
pub spec fn Probe.is_quick_rise(self, from: Int, to: Int) -> Bool {
  Sensitivity { door_rise, door_time, .. } = @sensitivity
  time = @log.elapsed(from, to)
  from < to
    and @is_in_reach(from, to)
    and @is_unheated(from, to)
    and @log.temperature(@shelf, from) is some(low)
    and @log.temperature(@shelf, to) is some(high)
    and high.units - low.units >= door_rise.units
    and (from == to - 1
      or time <= door_time
      or (high.units - low.units) * door_time.micros() >= door_rise.units * time.micros())
}

// Reading `from` is colder than each one after it and before `end`.
pub spec fn Probe.is_low_point(self, from: Int, end: Int) -> Bool {
  @log.temperature(@shelf, from) is some(low) and every at in from + 1..end {
    if @log.temperature(@shelf, at) is some(degrees) { degrees > low }
  }
}

// The step lies between a low point and a quick rise from it, which is over before reading `end`.
pub spec fn Probe.is_warming(self, step: Int, end: Int) -> Bool {
  any to in step + 1..end {
    any from in 0..step + 1 { @is_quick_rise(from, to) and @is_low_point(from, to) }
  }
}

pub spec fn is_door_open(log: TestLog, loads: [Load], sensitivity: Sensitivity, step: Int) -> Bool {
  0 <= step < log.readings.size - 1
    and (log.readings[step].is_door_open == true
      or log.readings[step + 1].is_door_open == true
      or any shelf in 0..log.shelf_names.size {
        Probe { log, shelf, loads, sensitivity }.is_warming(step, log.readings.size)
      })
}

pub spec fn median_power(log: TestLog, run: Span) -> Watts {
  if run.end > log.readings.size { return 0 }
  median_of(log.readings[run.first..run.end].filter_map(reading => reading.power)) else 0
}

// The run is no more than `margin` longer than the median of `all`, and no more than that stronger.
pub spec fn is_usual(log: TestLog, all: [Span], margin: Percent, run: Span) -> Bool {
  opaque
  allowed = 100_000 + margin.units
  median_of(all.map(other => log.elapsed(other.first, other.end))) is some(time)
    and median_of(all.map(other => median_power(log, other))) is some(watts)
    and log.elapsed(run.first, run.end).micros() * 100_000 <= time.micros() * allowed
    and median_power(log, run).units * 100_000 <= watts.units * allowed
}

// A usual run begins at this reading, and missing data doesn't hide where it ends.
pub spec fn is_usual_start(log: TestLog, activity: Activity, margin: Percent, at: Int) -> Bool {
  opaque
  all = joined_runs(activity.runs)
  any run in all {
    run.first == at
      and is_usual(log, all, margin, run)
      and run.end < activity.loads.size
      and activity.loads[run.end] is not :unknown
  }
}

// From reading `from` up to reading `to`, the compressor has run, and then begun a usual run.
pub spec fn has_recovered(
  log: TestLog,
  activity: Activity,
  margin: Percent,
  from: Int,
  to: Int,
) -> Bool {
  any run in activity.runs {
    from <= run.span.first
      and any at in run.span.first + 1..to + 1 { is_usual_start(log, activity, margin, at) }
  }
}

// A recovery from reading `from` still goes on at this step, with no defrost in between.
pub spec fn is_recovering_from(
  log: TestLog,
  activity: Activity,
  margin: Percent,
  from: Int,
  step: Int,
) -> Bool {
  from <= step
    and (every defrost in activity.defrosts { defrost.end <= from or step < defrost.first })
    and not has_recovered(log, activity, margin, from, step)
}

pub spec fn is_recovering(log: TestLog, activity: Activity, margin: Percent, step: Int) -> Bool {
  (any span in activity.defrosts { is_recovering_from(log, activity, margin, span.end, step) })
    or any end in activity.possible_ends { is_recovering_from(log, activity, margin, end, step) }
}

pub spec fn is_disturbed_by(
  log: TestLog,
  activity: Activity,
  sensitivity: Sensitivity,
  kind: Kind,
  step: Int,
) -> Bool {
  match kind {
    :defrost => covers(activity.defrosts, step)
    :recovery => is_recovering(log, activity, sensitivity.recovery_margin, step)
    :door => is_door_open(log, activity.loads, sensitivity, step)
    :missing => is_missing(log, step, sensitivity.max_step)
  }
}
