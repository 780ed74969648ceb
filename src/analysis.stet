// Takes a log through every stage, from readings to an energy figure.
import ./cycles { Cycle }
import ./disturbances { Disturbance, Sensitivity }
import ./logs { Span, TestLog, Thousandths }
import ./power { Activity, Signature }
import ./window { Limits, Window, longest_stable }

pub data Settings { signature: Signature, sensitivity: Sensitivity, limits: Limits }

pub data Measurement { window: Window, span: Span, kwh_per_day: Thousandths }

// Only `measured` holds an energy figure, so nothing can show one for an unstable log.
pub type Outcome =
  | measured(Measurement)
  | too_short(Window)  // the longest run within the limits on spread and drift
  | no_clean_cycle

pub data Analysis {
  activity: Activity,
  disturbances: List<Disturbance>,
  cycles: List<Cycle>,
  settings: Settings,
  outcome: Outcome,
}

pub fn analyze(log: TestLog, settings: Settings) -> Analysis {
  activity = power.recognize(log, settings.signature, settings.sensitivity.max_step)
  found = disturbances.find(log, activity, settings.sensitivity)
  all = cycles.cut(log, activity.starts(), found)
  outcome = measure(log, all, settings.limits)
  Analysis { activity, disturbances: found, cycles: all, settings, outcome }
}

fn measure(log: TestLog, all: [Cycle], limits: Limits) -> Outcome {
  if longest_stable(all, limits) is some(best) {
    span = Span { first: all[best.first].span.first, end: all[best.last].span.end }
    return :measured(Measurement {
      window: best,
      span,
      kwh_per_day: cycles.daily_energy(log, span),
    })
  }

  match longest_stable(all, Limits { ..limits, min_cycles: 1, min_length: 0s }) {
    some(closest) => :too_short(closest)
    none => :no_clean_cycle
  }
}

pub fn Analysis.is_in_window(self, cycle: Size) -> Bool {
  @outcome is :measured(measurement) and measurement.window.has(cycle)
}
