// Lemmas for the claims in analysis.stet.
part of analysis

// Clean cycles that follow one another leave no step out between them.
proof fn clean_cycles_join(
  log: TestLog,
  all: [Cycle],
  disturbances: [Disturbance],
  first: Int,
  last: Int,
) {
  require 0 <= first <= last < all.size
  require every at in first..last { all[at].span.end == all[at + 1].span.first }
  require every at in first..last + 1 {
    all[at].condition is :clean(_) and all[at].is_true_to(log, disturbances)
  }

  claim every step in all[first].span.first..all[last].span.end {
    is_undisturbed(disturbances, step)
  }

  if first < last { clean_cycles_join(log, all, disturbances, first, last - 1) }
}

proof fn true_starts_give_true_cycles(meter: Meter, starts: [Size], all: [Cycle]) {
  require power.are_true_starts(meter, starts), all.size == max(starts.size - 1, 0)
  require every at, cycle in all {
    cycle.span.first == starts[at] and cycle.span.end == starts[at + 1]
  }

  claim are_true_cycles(meter, all)
}

proof fn earlier_defrosts_are_over(
  meter: Meter,
  activity: Activity,
  margin: logs.Percent,
  at: Int,
) {
  require power.are_true_defrosts(meter, activity.defrosts), 0 <= at < meter.log.readings.size - 1
  require power.are_possible_ends(meter, activity.possible_ends)
  require not meter.is_in_defrost(at), not is_recovering(meter.log, activity, margin, at)
  claim every step in 0..at {
    if meter.is_in_defrost(step) { has_recovered(meter.log, activity, margin, step + 1, at) }
  }

  claim every from in 0..at + 1 {
    if meter.may_end_defrost(from) { has_recovered(meter.log, activity, margin, from, at) }
  }

  prove every index, defrost in activity.defrosts {
    if defrost.first <= at { has_recovered(meter.log, activity, margin, defrost.end, at) }
  } by {
    defrost_is_over(meter.log, activity, margin, index, at)
  }
}

// To have recovered from the latest defrost is to have recovered from those before it.
proof fn defrost_is_over(
  log: TestLog,
  activity: Activity,
  margin: logs.Percent,
  index: Int,
  at: Int,
) {
  spec defrosts = activity.defrosts

  require logs.are_apart(defrosts), 0 <= index < defrosts.size, defrosts[index].first <= at
  require not logs.covers(defrosts, at), not is_recovering(log, activity, margin, at)
  decreases defrosts.size - index

  claim has_recovered(log, activity, margin, defrosts[index].end, at)

  if index + 1 < defrosts.size and defrosts[index + 1].first <= at {
    defrost_is_over(log, activity, margin, index + 1, at)
  }
}

proof fn true_finds_judge_fairly(
  log: TestLog,
  activity: Activity,
  sensitivity: Sensitivity,
  disturbances: [Disturbance],
  cycle: Cycle,
) {
  require cycle.is_true_to(log, disturbances), cycle.span.first < cycle.span.end
  require every step in 0..log.readings.size - 1 {
    every kind: Kind {
      is_found(disturbances, kind, step) == is_disturbed_by(log, activity, sensitivity, kind, step)
    }
  }

  claim is_judged_fairly(log, activity, sensitivity, cycle)
}
