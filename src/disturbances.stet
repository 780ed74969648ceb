// The parts of a log that mustn't be measured. Each kind is found by a module of its own: power,
// recovery, doors and missing_data.
import ./disturbance_rules { is_disturbed_by }
import ./doors
import ./logs { Percent, Reading, Rise, Span, TestLog, covers }
import ./missing_data
import ./power { Activity, are_in_order }
import ./recovery

// The picture's legend and a cycle's row in the report both name the kinds in this order.
pub table Kind | legend_label: Str               | row_label: Str {
  defrost      | "defrost"                       | "defrost"
  recovery     | "recovery or possible recovery" | "recovery"
  door         | "door opening"                  | "door opening"
  missing      | "missing data"                  | "missing data"
}

pub data Disturbance { kind: Kind, span: Span }

// A shelf shows an open door if it warms by door_rise within door_time, or in one step. It also
// does if it warms at that rate since the latest reading that's at least door_time earlier.
pub data Sensitivity {
  max_step: Duration,  // A longer step is a gap.
  door_rise: Rise,
  door_time: Duration,
  recovery_margin: Percent,  // how far a recovered run's length and power may be above the usual
}

// Every value is there, and the door switch, if there is one, says closed.
pub spec fn is_sound(reading: Reading) -> Bool {
  reading.power is not none
    and reading.is_door_open == false
    and every shelf in reading.shelves { shelf is not none }
}

pub spec fn is_sound_step(log: TestLog, step: Int, max_step: Duration) -> Bool {
  0 <= step < log.readings.size - 1
    and is_sound(log.readings[step])
    and is_sound(log.readings[step + 1])
    and log.readings[step + 1].time - log.readings[step].time <= max_step
}

pub spec fn is_undisturbed(disturbances: [Disturbance], step: Int) -> Bool {
  every disturbance in disturbances { not disturbance.span.holds(step) }
}

pub spec fn is_found(disturbances: [Disturbance], kind: Kind, step: Int) -> Bool {
  any disturbance in disturbances { disturbance.kind == kind and disturbance.span.holds(step) }
}

pub spec fn is_found_in(disturbances: [Disturbance], kind: Kind, first: Int, end: Int) -> Bool {
  any step in first..end { is_found(disturbances, kind, step) }
}

pub spec fn are_in_time_order(disturbances: [Disturbance]) -> Bool {
  every later in 0..disturbances.size {
    every earlier in 0..later {
      disturbances[earlier].span.first <= disturbances[later].span.first
    }
  }
}

// These are the kinds that the span holds any of.
pub spec fn are_kinds_in(disturbances: [Disturbance], span: Span, kinds: [Kind]) -> Bool {
  every kind: Kind {
    kinds.has(kind) == is_found_in(disturbances, kind, span.first, span.end)
  }
}

// Each kind is there once, in the order in which they first come.
pub fn kinds_in(disturbances: [Disturbance], span: Span) -> List<Kind> {
  claim are_kinds_in(disturbances, span, result)

  var kinds = List<Kind>()
  for at, item in disturbances {
    invariant every kind: Kind {
      kinds.has(kind) == any done in 0..at {
        disturbances[done].kind == kind and disturbances[done].span.overlaps(span)
      }
    }

    if item.span.overlaps(span) { kinds.push_unique(item.kind) }
  }

  prove every item in disturbances {
    if item.span.overlaps(span) {
      is_found(disturbances, item.kind, max(item.span.first, span.first))
    }
  }

  kinds
}

// Disturbances may overlap.
pub fn find(log: TestLog, activity: Activity, sensitivity: Sensitivity) -> List<Disturbance> {
  proved require are_in_order(activity.runs) and logs.are_apart(activity.defrosts)
  claim are_in_time_order(result)
  claim if (every span in activity.defrosts { span.first < span.end }) {
    every disturbance in result { disturbance.span.first < disturbance.span.end }
  }

  claim every step in 0..log.readings.size - 1 {
    every kind: Kind {
      is_found(result, kind, step) == is_disturbed_by(log, activity, sensitivity, kind, step)
    }
  }

  claim every step in 0..log.readings.size - 1 {
    if is_undisturbed(result, step) { is_sound_step(log, step, sensitivity.max_step) }
  }

  in_order(
    defrosts: activity.defrosts,
    recovering: recovery.find(log, activity, sensitivity.recovery_margin),
    openings: doors.openings(log, activity.loads, sensitivity),
    holes: missing_data.find(log, sensitivity.max_step),
  )
}

fn in_order(
  defrosts: [Span],
  recovering: [Span],
  openings: [Span],
  holes: [Span],
) -> List<Disturbance> {
  claim are_in_time_order(result)
  claim every item in result {
    defrosts.has(item.span)
      or recovering.has(item.span)
      or openings.has(item.span)
      or holes.has(item.span)
  }

  claim every step: Int {
    is_found(result, :defrost, step) == covers(defrosts, step)
      and is_found(result, :recovery, step) == covers(recovering, step)
      and is_found(result, :door, step) == covers(openings, step)
      and is_found(result, :missing, step) == covers(holes, step)
  }

  disturbances = tagged(:defrost, defrosts)
    + tagged(:recovery, recovering)
    + tagged(:door, openings)
    + tagged(:missing, holes)
  disturbances.sorted_by(disturbance => disturbance.span.first)
}

fn tagged(kind: Kind, spans: [Span]) -> List<Disturbance> {
  spans.map(span => Disturbance { kind, span })
}
