// Lemmas for the claims in power.stet.
part of power

proof fn defrost_is_in_a_spell(meter: Meter, spells: [Span], first: Int, end: Int) {
  require are_spells(meter, spells, meter.log.readings.size - 1), meter.is_defrost(first, end)
  claim any spell in spells {
    spell.first <= first and end <= spell.end and meter.is_defrost(spell.first, spell.end)
  }

  times_rise(meter.log)
  prove every spell in spells {
    if spell.first <= first and end <= spell.end { meter.is_defrost(spell.first, spell.end) }
  } by {
    longer_is_on_longer(meter, spell.first, first, end, spell.end)
  }
}

proof fn longer_is_on_longer(meter: Meter, first: Int, from: Int, to: Int, end: Int) {
  require 0 <= first <= from <= to <= end < meter.log.readings.size
  decreases end - first
  claim meter.log.elapsed(from, to) - meter.time_below_heater(from, to)
    <= meter.log.elapsed(first, end) - meter.time_below_heater(first, end)

  if first < end {
    longer_is_on_longer(meter, first, min(from, end - 1), min(to, end - 1), end - 1)
  }
}

proof fn brief_pause_joins(meter: Meter, spell: Span, surge: Span) {
  require meter.is_heating(spell.first, spell.end), meter.is_heating(surge.first, surge.end)
  require spell.end <= surge.first,
    meter.time_below_heater(spell.end, surge.first) < meter.signature.min_rest
  claim meter.is_heating(spell.first, surge.end)

  prove every from in spell.end..surge.first + 1 {
    every to in from..surge.first + 1 { not meter.is_heater_off(from, to) }
  } by {
    longer_holds_more(meter, spell.end, from, to, surge.first)
  }
}

proof fn longer_holds_more(meter: Meter, first: Int, from: Int, to: Int, end: Int) {
  require first <= from <= to <= end
  decreases end - from
  claim meter.time_below_heater(from, to) <= meter.time_below_heater(first, end)

  if to < end {
    longer_holds_more(meter, first, from, to, end - 1)
  } else if from < to {
    longer_holds_more(meter, first, from, to - 1, end - 1)
  }
}

// Any possible defrost lies inside one of the suspects, which is then long enough too.
proof fn long_suspects_hold_the_ends(meter: Meter, suspects: [Span], long: [Span]) {
  spec steps = meter.log.readings.size - 1

  require are_apart(suspects), every span in suspects { span.end <= steps }
  require every step in 0..steps {
    covers(suspects, step) == (meter.level(step) is :unknown | :surge)
  }

  require every span in suspects {
    if meter.log.elapsed(span.first, span.end) >= meter.signature.min_defrost { long.has(span) }
  }

  require every span in long {
    span.end <= steps and meter.may_be_defrost(span.first, span.end)
  }

  claim every at in 1..steps + 1 {
    meter.may_end_defrost(at)
      == (meter.level(at - 1) is :unknown
        and meter.level(at) is not :unknown
        and any span in long { span.first < at <= span.end })
  }

  times_rise(meter.log)
}

spec fn are_bursts(meter: Meter, bursts: [Span]) -> Bool {
  are_apart(bursts)
    and (every burst in bursts { meter.is_burst(burst.first, burst.end) })
    and every step in 0..meter.log.readings.size - 1 {
      if meter.is_drawing(step) { covers(bursts, step) }
    }
}

spec fn end_before(spans: [Span], at: Int) -> Int {
  if 0 < at <= spans.size { spans[at - 1].end } else { 0 }
}

// If the next burst is too brief, no run is missed. Its rest is counted from the last run's end.
proof fn next_burst(meter: Meter, bursts: [Span], at: Int, runs: [Run]) {
  require 0 <= at < bursts.size,
    are_bursts(meter, bursts),
    are_true_runs(meter, runs, end_before(bursts, at))

  spec burst = bursts[at]
  claim are_true_runs(meter, runs, burst.first) and every run in runs { run.span.end < burst.first }
  claim if not meter.is_run(burst.first, burst.end) { are_true_runs(meter, runs, burst.end) }
  claim meter.follows_rest(burst.first)
    == (meter.load(burst.first - 1) is not :unknown
      and meter.resting_time(runs.last()?.span.end else 0, burst.first) >= meter.signature.min_rest)

  rest_counts_from_last_run(meter, runs, burst.first)
}

proof fn rest_counts_from_last_run(meter: Meter, runs: [Run], at: Int) {
  require 0 <= at, are_true_runs(meter, runs, at)

  spec stopped = runs.last()?.span.end else 0
  claim meter.follows_rest(at)
    == (meter.load(at - 1) is not :unknown
      and meter.resting_time(stopped, at) >= meter.signature.min_rest)

  prove stopped == 0 or meter.is_in_run(stopped - 1)
  prove every from in stopped..at {
    meter.resting_time(from, at) <= meter.resting_time(stopped, at)
  } by {
    longer_rests_more(meter, stopped, from, at)
  }
}

proof fn longer_rests_more(meter: Meter, first: Int, from: Int, end: Int) {
  require first <= from
  decreases end - from
  claim meter.resting_time(from, end) <= meter.resting_time(first, end)

  if end >= from + 2 { longer_rests_more(meter, first, from, end - 1) }
}

proof fn true_runs_give_true_starts(meter: Meter, activity: Activity) {
  require are_true_runs(meter, activity.runs, meter.log.readings.size - 1)
  claim are_true_starts(meter, activity.starts())
}
