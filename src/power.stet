// Recognizes defrosts, compressor runs and spikes, from the power's level and how long it lasts.
import ./logs {
  Period, Span, TestLog, Watts, are_apart, begin_in_order, covers, is_rising, marked_spans,
  times_rise,
}
import ./power_rules { Meter, joined_runs }

part proofs/power

// How this refrigerator's loads look in the log.
pub data Signature {
  compressor_power: Watts,  // the least that the compressor draws
  heater_power: Watts,      // the least that the defrost heater draws
  min_run: Period,
  min_rest: Period,
  min_defrost: Period,
} where compressor_power < heater_power

// What's drawing power during a step. A surge is as high as the heater, but too brief to be it.
//
// A step's level is its load as far as its own reading can tell, so it's never the heater. The
// loads are the levels with the heater put in for each defrost.
pub type Load = unknown | idle | compressor | surge | heater

// `is_start` is false if the compressor wasn't seen to start from rest: the run opens the log,
// follows missing data, or only resumes after a dropout.
pub data Run { span: Span, is_start: Bool }

pub data Activity {
  loads: List<Load>,
  defrosts: List<Span>,
  possible_ends: List<Size>,  // the readings at which a defrost that wasn't seen may have ended
  runs: List<Run>,
  spikes: List<Span>,
}

// All of the span's readings reach the compressor's power, and they last min_run or more.
pub spec fn is_sustained(log: TestLog, span: Span, signature: Signature) -> Bool {
  span.first < span.end < log.readings.size
    and log.readings[span.end - 1].time - log.readings[span.first].time >= signature.min_run
    and every at in span.first..span.end {
      log.readings[at].power is some(power) and power >= signature.compressor_power
    }
}

pub spec fn are_true_loads(meter: Meter, loads: [Load]) -> Bool {
  loads.size == meter.log.readings.size - 1
    and every step, load in loads { load == meter.load(step) }
}

// The spans are the log's defrosts: each one whole, and none left out.
pub spec fn are_true_defrosts(meter: Meter, spans: [Span]) -> Bool {
  are_apart(spans)
    and (every span in spans {
      span.first < span.end < meter.log.readings.size and meter.is_defrost(span.first, span.end)
    })
    and every step in 0..meter.log.readings.size - 1 {
      covers(spans, step) == meter.is_in_defrost(step)
    }
}

pub spec fn are_possible_ends(meter: Meter, ends: [Size]) -> Bool {
  (every end in ends { meter.may_end_defrost(end) }) and every at in 0..meter.log.readings.size {
    if meter.may_end_defrost(at) {
      any end in ends { end == at }
    }
  }
}

// These are the runs before reading `end`, in order, and each is a start just if it follows a rest.
pub spec fn are_true_runs(meter: Meter, runs: [Run], end: Int) -> Bool {
  (every run in runs {
    run.span.end <= end
      and meter.is_run(run.span.first, run.span.end)
      and run.is_start == meter.follows_rest(run.span.first)
  })
    and are_in_order(runs)
    and every step in 0..end {
      if meter.is_in_run(step) {
        any run in runs { run.span.holds(step) }
      }
    }
}

pub spec fn are_in_order(runs: [Run]) -> Bool {
  every later in 0..runs.size {
    every earlier in 0..later { runs[earlier].span.end < runs[later].span.first }
  }
}

pub fn recognize(log: TestLog, signature: Signature, max_step: Duration) -> Activity {
  spec meter = Meter { log, signature, max_step }
  claim are_true_loads(meter, result.loads) and are_true_defrosts(meter, result.defrosts)
  claim are_possible_ends(meter, result.possible_ends)
  claim are_true_runs(meter, result.runs, log.readings.size - 1)
  claim are_true_starts(meter, result.starts())
  claim every run in result.runs { is_sustained(log, run.span, signature) }

  profile = Profile(log, signature, max_step)
  defrosts = profile.defrosts()
  loads = with_heater(profile.levels, defrosts)
  prove are_true_loads(meter, loads)

  var runs = List<Run>(), spikes = List<Span>()
  bursts = marked_spans(loads.map(load => load is :compressor | :surge))
  prove are_bursts(meter, bursts)
  for at, burst in bursts {
    invariant are_true_runs(meter, runs, end_before(bursts, at))

    proof next_burst(meter, bursts, at, runs)
    if time_seen(log, loads, burst, load => load is :compressor) < signature.min_run {
      if is_seen_whole(log, loads, burst, signature) { spikes.push(burst) }
      continue
    }

    pause = Span { first: runs.last()?.span.end else 0, end: burst.first }
    runs.push(Run { span: burst, is_start: is_rest(log, loads, pause, signature.min_rest) })
    spikes += surges_after_inrush(loads, burst)
  }

  possible_ends = profile.possible_defrost_ends()
  activity = Activity { loads, defrosts, possible_ends, runs, spikes }
  proof true_runs_give_true_starts(meter, activity)
  activity
}

fn with_heater(levels: [Load], defrosts: [Span]) -> List<Load> {
  claim result.size == levels.size and every step, load in result {
    load == if covers(defrosts, step) { :heater } else { levels[step] }
  }

  var loads = copy levels
  for defrost in defrosts {
    for step in defrost.first..defrost.end { loads[step] = :heater }
  }

  loads
}

// A log with each step's level, from which its defrosts are found.
type Profile { log: read TestLog, signature: Signature, max_step: Duration, levels: List<Load> }
  claim @levels.size == @log.readings.size - 1
    and every step, level in @levels { level == @meter().level(step) }

spec fn Profile.meter(self) -> Meter {
  Meter { log: @log, signature: @signature, max_step: @max_step }
}

fn Profile.new(log: TestLog, signature: Signature, max_step: Duration) -> Profile {
  levels = List.filled_by(log.step_count(), step => level_of(log, step, signature, max_step))
  Profile { log, signature, max_step, levels }
}

fn level_of(log: TestLog, step: Size, signature: Signature, max_step: Duration) -> Load {
  if log.is_gap(step, max_step) { return :unknown }
  power = log.readings[step].power else return :unknown
  if power >= signature.heater_power { return :surge }
  if power >= signature.compressor_power { :compressor } else { :idle }
}

fn Profile.defrosts(self) -> List<Span> {
  spec meter = @meter()
  claim are_true_defrosts(meter, result)

  spells = @heating_spells()
  defrosts = spells.filter(spell => @is_long_enough(spell))
  prove every span in defrosts { meter.is_defrost(span.first, span.end) }
  prove every first in 0..@log.readings.size {
    every end in 0..@log.readings.size {
      if meter.is_defrost(first, end) {
        any span in defrosts { span.first <= first and end <= span.end }
      }
    }
  } by {
    defrost_is_in_a_spell(meter, spells, first, end)
  }

  defrosts
}

// A train of spikes can last as long as a defrost, but it's on for little of that time.
fn Profile.is_long_enough(self, spell: Span) -> Bool {
  claim @meter().is_defrost(spell.first, spell.end)
    == (result and @meter().is_heating(spell.first, spell.end))

  time_on = @log.duration(spell) - @time_below_heater(spell)
  @log.duration(spell) >= @signature.min_defrost and time_on * 2 >= @signature.min_defrost
}

// The spans hold every surge before `end`, and the heater is off for min_rest between any two.
spec fn are_spells(meter: Meter, spells: [Span], end: Int) -> Bool {
  are_apart(spells)
    and (every spell in spells {
      spell.end <= end and meter.is_heating(spell.first, spell.end)
    })
    and (every step in 0..end {
      if meter.level(step) is :surge { covers(spells, step) }
    })
    and every at in 1..spells.size { meter.is_heater_off(spells[at - 1].end, spells[at].first) }
}

// Surges that are less than a rest apart count as one, since a heater may be pulsed. Missing data
// is no rest, or one lost row could hide a defrost, and let its recovery into the window.
fn Profile.heating_spells(self) -> List<Span> {
  spec meter = @meter()
  claim are_spells(meter, result, @log.readings.size - 1)

  surges = marked_spans(@levels.map(level => level is :surge))
  prove every surge in surges { meter.is_heating(surge.first, surge.end) }
  prove every step in 0..@log.readings.size - 1 {
    if meter.level(step) is :surge { covers(surges, step) }
  }

  var spells = List<Span>()
  for at, surge in surges {
    invariant if at == 0 {
      spells.is_empty()
    } else {
      spells.size > 0
        and spells[spells.size - 1].end == surges[at - 1].end
        and are_spells(meter, spells, surges[at - 1].end)
    }

    if spells.last() is some(spell)
        and @time_below_heater(Span { first: spell.end, end: surge.first }) < @signature.min_rest {
      proof brief_pause_joins(meter, spell, surge)
      spells[spells.size - 1] = Span { first: spell.first, end: surge.end }
    } else {
      spells.push(surge)
    }
  }

  spells
}

fn Profile.time_below_heater(self, span: Span) -> Duration {
  claim result == @meter().time_below_heater(span.first, span.end)

  var total = 0s
  for step in span.first..span.end {
    if @levels[step] is :idle | :compressor { total += @log.step_time(step) }
  }

  total
}

// The log's start can hide a defrost. So can unknown power, together with any heating beside it.
fn Profile.possible_defrost_ends(self) -> List<Size> {
  spec meter = @meter()
  claim are_possible_ends(meter, result)

  suspects = marked_spans(@levels.map(level => level is :unknown | :surge))
  possible = suspects.filter(suspect => @log.duration(suspect) >= @signature.min_defrost)
  proof long_suspects_hold_the_ends(meter, suspects, possible)

  var ends: List<Size> = [0]
  for index, suspect in possible {
    invariant every at: Size {
      ends.has(at)
        == (at == 0
          or (meter.may_end_defrost(at)
            and any done in 0..index { possible[done].first < at <= possible[done].end }))
    }

    ends += @ends_of_unknown_power(suspect)
  }

  ends
}

fn Profile.ends_of_unknown_power(self, span: Span) -> List<Size> {
  claim every at: Size {
    result.has(at)
      == (span.first < at <= span.end
        and at < @levels.size
        and @levels[at - 1] is :unknown
        and @levels[at] is not :unknown)
  }

  var ends = List<Size>()
  for at in span.first + 1..min(span.end + 1, @levels.size) {
    if @levels[at - 1] is :unknown and @levels[at] is not :unknown { ends.push(at) }
  }

  ends
}

// A burst that missing data, a defrost or an end of the log cuts short may be a piece of a run.
fn is_seen_whole(log: TestLog, loads: [Load], burst: Span, signature: Signature) -> Bool {
  if burst.first == 0 or loads[burst.first - 1] is :unknown { return false }
  log.readings[burst.end].power is some(after) and after < signature.compressor_power
}

fn surges_after_inrush(loads: [Load], run: Span) -> List<Span> {
  marked_spans(loads[run.first..run.end].map(load => load is :surge))
    .filter(surge => surge.first > 0)
    .map(surge => Span { first: run.first + surge.first, end: run.first + surge.end })
}

// Whether the compressor was off for long enough during `pause`, and the pause's end was seen.
fn is_rest(log: TestLog, loads: [Load], pause: Span, min_rest: Duration) -> Bool {
  if pause.end == 0 or loads[pause.end - 1] is :unknown { return false }
  time_seen(log, loads, pause, load => load is :idle | :heater) >= min_rest
}

// The time in `span` between neighboring readings that both show the load. A lone reading counts
// for nothing, so a spike can't pass for a run however slowly the logger samples.
fn time_seen(log: TestLog, loads: [Load], span: Span, shows: fn(Load) -> Bool) -> Duration {
  claim every meter: Meter {
    if meter.log == log and are_true_loads(meter, loads) and span.end < log.readings.size {
      result == meter.time_showing(span.first, span.end, shows)
    }
  }

  claim if span.first < span.end < log.readings.size {
    result <= log.readings[span.end - 1].time - log.readings[span.first].time
  }

  var total = 0s
  for step in span.first + 1..span.end {
    invariant if span.first < span.end < log.readings.size {
      0s <= total <= log.readings[step - 1].time - log.readings[span.first].time
    }

    invariant every meter: Meter {
      if meter.log == log and are_true_loads(meter, loads) and span.end < log.readings.size {
        total == meter.time_showing(span.first, step, shows)
      }
    }

    if shows(loads[step - 1]) and shows(loads[step]) { total += log.step_time(step - 1) }
  }

  total
}

pub spec fn are_true_starts(meter: Meter, starts: [Size]) -> Bool {
  is_rising(starts)
    and (every start in starts { meter.is_start(start) })
    and every at in 0..meter.log.readings.size {
      if meter.is_start(at) {
        any start in starts { start == at }
      }
    }
}

// The readings at which a cycle begins.
pub fn Activity.starts(self) -> List<Size> {
  claim every start in result {
    any run in @runs { run.is_start and run.span.first == start }
  }

  claim every run in @runs {
    if run.is_start { result.has(run.span.first) }
  }

  claim if are_in_order(@runs) { is_rising(result) }

  @runs.filter(run => run.is_start).map(run => run.span.first)
}

// Each run whose start was seen, together with whatever resumed it after a dropout.
pub fn Activity.started_runs(self) -> List<Span> {
  claim result == joined_runs(@runs)
  claim every span in result {
    any run in @runs { run.is_start and run.span.first == span.first }
  }

  claim if are_in_order(@runs) { begin_in_order(result) }

  var spans = List<Span>()
  for run in @runs {
    if run.is_start {
      spans.push(run.span)
    } else if spans.pop() is some(earlier) {
      spans.push(Span { first: earlier.first, end: run.span.end })
    }
  }

  spans
}
