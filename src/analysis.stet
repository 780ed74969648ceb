// Takes a log through every stage, from readings to an energy figure.
import ./cycles { Cycle }
import ./disturbance_rules {
  Probe, has_recovered, is_disturbed_by, is_door_open, is_recovering, is_recovering_from,
}
import ./disturbances { Disturbance, Kind, Sensitivity, is_found, is_sound_step, is_undisturbed }
import ./logs { Span, TestLog, Watts }
import ./power { Activity, Signature, is_sustained }
import ./power_rules { Meter }
import ./rounding { Thousandths }
import ./share { Method, Share }
import ./stretch_rules { are_sides }
import ./window { Limits, Window, is_longest_stable, longest_stable }

part harms, listing_harms, share_harms, proofs/analysis, proofs/harms

pub data Settings {
  signature: Signature,
  sensitivity: Sensitivity,
  limits: Limits,
  with_defrosts: Method? = none,
}

spec fn Settings.meter(self, log: TestLog) -> Meter {
  Meter { log, signature: @signature, max_step: @sensitivity.max_step }
}

pub data Measurement { window: Window, span: Span, kwh_per_day: Thousandths }

// Only `measured` holds an energy figure, so nothing can show one for an unstable log.
pub type Outcome =
  | measured(Measurement)
  | too_short(Window)  // the longest run within the limits on spread and drift
  | no_clean_cycle

pub spec fn Outcome.measured_window(self) -> Window? {
  if self is :measured(measurement) { measurement.window } else { none }
}

pub data Analysis {
  activity: Activity,
  disturbances: List<Disturbance>,
  cycles: List<Cycle>,
  settings: Settings,
  outcome: Outcome,
  defrost_share: Share?,  // if it was asked for, and there's a window
}

spec fn Analysis.starts_at(self, at: Int) -> Bool {
  any run in @activity.runs { run.is_start and run.span.first == at }
}

// These are the log's complete cycles, end to end, and none is left out.
spec fn are_true_cycles(meter: Meter, all: [Cycle]) -> Bool {
  (every cycle in all { meter.is_cycle(cycle.span.first, cycle.span.end) })
    and (every at in 1..all.size { all[at - 1].span.end == all[at].span.first })
    and every first in 0..meter.log.readings.size {
      every end in 0..meter.log.readings.size {
        if meter.is_cycle(first, end) {
          any cycle in all { cycle.span.first == first and cycle.span.end == end }
        }
      }
    }
}

spec fn is_judged_fairly(
  log: TestLog,
  activity: Activity,
  sensitivity: Sensitivity,
  cycle: Cycle,
) -> Bool {
  Span { first, end } = cycle.span
  match cycle.condition {
    :disturbed(kinds) => kinds.size > 0 and every kind: Kind {
      kinds.has(kind)
        == any step in first..end { is_disturbed_by(log, activity, sensitivity, kind, step) }
    }
    :clean(_) => every step in first..end {
      every kind: Kind { not is_disturbed_by(log, activity, sensitivity, kind, step) }
    }
  }
}

pub fn analyze(log: TestLog, settings: Settings) -> Analysis {
  spec meter = settings.meter(log)
  spec margin = settings.sensitivity.recovery_margin

  // What's recognized is what the readings show, so the claims below can speak of it.
  claim power.are_true_loads(meter, result.activity.loads)
    and power.are_true_defrosts(meter, result.activity.defrosts)
    and power.are_possible_ends(meter, result.activity.possible_ends)
    and power.are_true_runs(meter, result.activity.runs, log.readings.size - 1)

  // The log is cut at every compressor start, and nowhere else.
  claim every at in 0..log.readings.size { result.starts_at(at) == meter.is_start(at) }
  claim are_true_cycles(meter, result.cycles)

  // No cycle begins with a brief spike.
  claim every cycle in result.cycles {
    any run in result.activity.runs {
      run.span.first == cycle.span.first and is_sustained(log, run.span, settings.signature)
    }
  }

  // The times and means that the limits judge are those of the log's readings.
  claim every cycle in result.cycles { cycle.is_true_to(log, result.disturbances) }

  // A cycle is called disturbed just if the readings show it, and by just what they show.
  claim every cycle in result.cycles {
    is_judged_fairly(log, result.activity, settings.sensitivity, cycle)
  }

  // There's an energy figure exactly when a run is stable, and it's for the longest such run.
  claim is_longest_stable(result.cycles, settings.limits, result.outcome.measured_window())

  // The figure is what those cycles used, scaled to a day.
  claim if result.outcome is :measured(measurement) {
    measurement.span.first == result.cycles[measurement.window.first].span.first
      and measurement.span.end == result.cycles[measurement.window.last].span.end
      and cycles.is_daily_energy(log, measurement.span, measurement.kwh_per_day)
  }

  // The window is whole cycles: it begins at a compressor start, and ends at one.
  claim if result.outcome is :measured(Measurement { span, .. }) {
    result.starts_at(span.first) and result.starts_at(span.end)
  }

  // It holds none of the disturbances that were found. And whatever was found, it holds no missing
  // value, gap or open door switch.
  claim if result.outcome is :measured(Measurement { span, .. }) {
    every step in span.first..span.end {
      is_undisturbed(result.disturbances, step)
        and is_sound_step(log, step, settings.sensitivity.max_step)
    }
  }

  // It holds no part of a defrost, whether the heater was steady or pulsed.
  claim if result.outcome is :measured(Measurement { span, .. }) {
    every step in span.first..span.end { not meter.is_in_defrost(step) }
  }

  // It holds no door opening, whether the switch shows it or only a shelf does.
  claim if result.outcome is :measured(Measurement { span, .. }) {
    every step in span.first..span.end {
      not is_door_open(log, result.activity.loads, settings.sensitivity, step)
    }
  }

  // It holds no recovery: after each earlier defrost the compressor ran, and then a usual run
  // began.
  claim if result.outcome is :measured(Measurement { span, .. }) {
    every step in 0..span.first {
      if meter.is_in_defrost(step) {
        has_recovered(log, result.activity, margin, step + 1, span.first)
      }
    }
  }

  // The same goes for each earlier place where a defrost may have ended unseen.
  claim if result.outcome is :measured(Measurement { span, .. }) {
    every at in 0..span.first + 1 {
      if meter.may_end_defrost(at) { has_recovered(log, result.activity, margin, at, span.first) }
    }
  }

  // The defrosts' share is there just if it's asked for and there's a window.
  claim (result.defrost_share is not none)
    == (settings.with_defrosts is not none and result.outcome is :measured(_))

  // It follows its rules, from the window's means and from what the readings show.
  claim if result.defrost_share is some(added)
      and settings.with_defrosts is some(method)
      and result.outcome is :measured(Measurement { span, .. }) {
    added.steady.are_true_to(log, span)
      and are_sides(result.cycles, added.steady, settings.limits, added.sides, result.cycles.size)
      and added.has_true_defrosts(log, result.activity, result.disturbances, method)
      and added.interval.is_true_to(log, result.activity, method.given_interval)
      and added.has_true_verdict(log)
  }

  // The disturbances that it goes by are just those that the readings show.
  claim every disturbance in result.disturbances { disturbance.span.first < disturbance.span.end }
  claim every step in 0..log.readings.size - 1 {
    every kind: Kind {
      is_found(result.disturbances, kind, step)
        == is_disturbed_by(log, result.activity, settings.sensitivity, kind, step)
    }
  }

  activity = power.recognize(log, settings.signature, settings.sensitivity.max_step)
  disturbances = disturbances.find(log, activity, settings.sensitivity)
  all = cycles.cut(log, activity.starts(), disturbances)
  proof true_starts_give_true_cycles(meter, activity.starts(), all)

  // A cycle goes by the disturbances, and those are just what the readings show.
  prove every cycle in all { is_judged_fairly(log, activity, settings.sensitivity, cycle) } by {
    true_finds_judge_fairly(log, activity, settings.sensitivity, disturbances, cycle)
  }

  outcome = measure(log, all, settings.limits)
  if outcome is :measured(measurement) {
    proof clean_cycles_join(
      log, all, disturbances, measurement.window.first, measurement.window.last,
    )
    prove every step in measurement.span.first..measurement.span.end {
      not is_found(disturbances, :defrost, step) and not is_found(disturbances, :door, step)
    }

    prove not is_found(disturbances, :recovery, measurement.span.first)
    proof earlier_defrosts_are_over(meter, activity, margin, measurement.span.first)
  }

  var defrost_share: Share? = none
  if outcome is :measured(Measurement { span, .. }) and settings.with_defrosts is some(method) {
    defrost_share = share.work_out(log, activity, disturbances, all, span, settings.limits, method)
  }

  Analysis { activity, disturbances, cycles: all, settings, outcome, defrost_share }
}

fn measure(log: TestLog, all: [Cycle], limits: Limits) -> Outcome {
  claim is_longest_stable(all, limits, result.measured_window())
  claim if result is :measured(measurement) {
    measurement.span.first == all[measurement.window.first].span.first
      and measurement.span.end == all[measurement.window.last].span.end
      and cycles.is_daily_energy(log, measurement.span, measurement.kwh_per_day)
  }

  if longest_stable(all, limits) is some(best) {
    span = Span { first: all[best.first].span.first, end: all[best.last].span.end }
    return :measured(Measurement {
      window: best,
      span,
      kwh_per_day: cycles.daily_energy(log, span),
    })
  }

  match longest_stable(all, Limits { ..limits, min_cycles: 1, min_length: 0s }) {
    some(closest) => :too_short(closest)
    none => :no_clean_cycle
  }
}

pub fn Analysis.is_in_window(self, cycle: Size) -> Bool {
  @outcome is :measured(measurement) and measurement.window.has(cycle)
}
