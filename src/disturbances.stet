// Finds the parts of a log that mustn't be measured.
import ./disturbance_rules {
  Probe, has_recovered, is_disturbed_by, is_door_open, is_missing, is_recovering,
  is_recovering_from, is_usual, is_usual_start, median_power,
}
import ./logs {
  Celsius, Percent, Reading, Rise, Span, TestLog, Thousandths, Watts, covers, is_rising, is_within,
  marked_spans, median,
}
import ./power { Activity, Load, Run, are_in_order }

part proofs/disturbances

// A cycle's row names them in this order.
pub table Kind | label: Str                      | short_label: Str {
  defrost      | "defrost"                       | "defrost"
  recovery     | "recovery or possible recovery" | "recovery"
  door         | "door opening"                  | "door opening"
  missing      | "missing data"                  | "missing data"
}

pub data Disturbance { kind: Kind, span: Span }

pub data Sensitivity {
  max_step: Duration,  // A longer step is a gap.
  door_rise: Rise,     // A shelf that warms by this much within door_time means an open door.
  door_time: Duration,
  recovery_margin: Percent,  // how far a recovered run's length and power may be above the usual
}

// Every value is there, and the door switch, if there is one, says closed.
pub spec fn is_sound(reading: Reading) -> Bool {
  reading.power is not none
    and reading.is_door_open == false
    and every shelf in reading.shelves { shelf is not none }
}

pub spec fn is_sound_step(log: TestLog, step: Int, max_step: Duration) -> Bool {
  0 <= step < log.readings.size - 1
    and is_sound(log.readings[step])
    and is_sound(log.readings[step + 1])
    and log.readings[step + 1].time - log.readings[step].time <= max_step
}

pub spec fn is_undisturbed(found: [Disturbance], step: Int) -> Bool {
  every disturbance in found { not disturbance.span.holds(step) }
}

pub spec fn is_found(found: [Disturbance], kind: Kind, step: Int) -> Bool {
  any disturbance in found { disturbance.kind == kind and disturbance.span.holds(step) }
}

// The result is in order of time. Disturbances may overlap.
pub fn find(log: TestLog, activity: Activity, sensitivity: Sensitivity) -> List<Disturbance> {
  proved require are_in_order(activity.runs) and logs.are_apart(activity.defrosts)
  claim if (every span in activity.defrosts { span.first < span.end }) {
    every disturbance in result { disturbance.span.first < disturbance.span.end }
  }

  claim every step in 0..log.readings.size - 1 {
    every kind: Kind {
      is_found(result, kind, step) == is_disturbed_by(log, activity, sensitivity, kind, step)
    }
  }

  claim every step in 0..log.readings.size - 1 {
    if is_undisturbed(result, step) { is_sound_step(log, step, sensitivity.max_step) }
  }

  in_order(
    defrosts: activity.defrosts,
    recovering: recoveries(log, activity, sensitivity.recovery_margin),
    openings: door_openings(log, activity.loads, sensitivity),
    holes: missing_data(log, sensitivity.max_step),
  )
}

fn in_order(
  defrosts: [Span],
  recovering: [Span],
  openings: [Span],
  holes: [Span],
) -> List<Disturbance> {
  claim every item in result {
    defrosts.has(item.span)
      or recovering.has(item.span)
      or openings.has(item.span)
      or holes.has(item.span)
  }

  claim every step: Int {
    is_found(result, :defrost, step) == covers(defrosts, step)
      and is_found(result, :recovery, step) == covers(recovering, step)
      and is_found(result, :door, step) == covers(openings, step)
      and is_found(result, :missing, step) == covers(holes, step)
  }

  found = tagged(:defrost, defrosts)
    + tagged(:recovery, recovering)
    + tagged(:door, openings)
    + tagged(:missing, holes)
  found.sorted_by(disturbance => disturbance.span.first)
}

fn tagged(kind: Kind, spans: [Span]) -> List<Disturbance> {
  spans.map(span => Disturbance { kind, span })
}

// A missed value spoils the step on each side of its reading.
fn missing_data(log: TestLog, max_step: Duration) -> List<Span> {
  claim every span in result { span.first < span.end }
  claim every step in 0..log.readings.size - 1 {
    covers(result, step) == is_missing(log, step, max_step)
  }

  marked_spans(List.filled_by(log.step_count(), step => {
    log.is_gap(step, max_step)
      or not log.readings[step].is_complete()
      or not log.readings[step + 1].is_complete()
  }))
}

fn door_openings(log: TestLog, loads: [Load], sensitivity: Sensitivity) -> List<Span> {
  claim every span in result { span.first < span.end }
  claim every step in 0..log.readings.size - 1 {
    covers(result, step) == is_door_open(log, loads, sensitivity, step)
  }

  var is_warming = List.filled(log.step_count(), false)
  for shelf in 0..log.shelf_names.size {
    invariant every step in 0..log.readings.size - 1 {
      is_warming[step] == any done in 0..shelf {
        Probe { log, shelf: done, loads, sensitivity }.is_warming(step, log.readings.size)
      }
    }

    mark(edit is_warming, quick_rises(log, shelf, loads, sensitivity))
  }

  marked_spans(List.filled_by(log.step_count(), step => {
    is_warming[step]
      or log.readings[step].is_door_open == true
      or log.readings[step + 1].is_door_open == true
  }))
}

// Each reading is compared with those back to the latest that's at least door_time before it.
fn quick_rises(log: TestLog, shelf: Size, loads: [Load], sensitivity: Sensitivity) -> List<Span> {
  spec probe = Probe { log, shelf, loads, sensitivity }
  claim every step in 0..log.readings.size - 1 {
    covers(result, step) == probe.is_warming(step, log.readings.size)
  }

  // The recent readings that are colder than all after them, so the first is the coldest.
  var recent = Deque<(Size, Celsius)>(), rises = List<Span>()
  for at, reading in log.readings {
    invariant are_low_points(probe, recent.items(), at - 1, at)
      and has_low_points(probe, recent.items(), at - 1, at)
    invariant every step in 0..log.readings.size - 1 {
      covers(rises, step) == probe.is_warming(step, at)
    }

    invariant every rise in rises { rise.end <= at }

    // A rise across heating or a gap says nothing about the door.
    if at > 0 and loads[at - 1] is :heater | :unknown { recent = Deque() }
    prove are_low_points(probe, recent.items(), at, at)
      and has_low_points(probe, recent.items(), at, at)
    degrees = reading.shelves[shelf] else continue
    while recent.first() is some((oldest, _))
        and oldest < at - 1
        and reading.time - log.readings[oldest + 1].time >= sensitivity.door_time {
      _ = recent.pop_front()
    }

    longest = longest_rise(log, recent, at, degrees, sensitivity)
    proof two_coldest_decide(probe, recent.items(), at, degrees, longest)
    if longest is some(rise) { add_rise(edit rises, rise) }

    add_low_point(edit recent, at, degrees)
  }

  rises
}

// Only the coldest reading can be over door_time ago. If its rise is too slow, the next may count.
fn longest_rise(
  log: TestLog,
  recent: Deque<(Size, Celsius)>,
  at: Size,
  degrees: Celsius,
  sensitivity: Sensitivity,
) -> Span? {
  (coldest, lowest) = try recent.get(0)
  longest = Span { first: coldest, end: at }
  if is_quick(log, longest, degrees - lowest, sensitivity) { return longest }

  (next, low) = try recent.get(1)
  shorter = Span { first: next, end: at }
  if is_quick(log, shorter, degrees - low, sensitivity) { shorter } else { none }
}

// Over several steps that last longer than door_time, door_rise is scaled up to their time.
fn is_quick(log: TestLog, span: Span, warming: Thousandths, sensitivity: Sensitivity) -> Bool {
  Sensitivity { door_rise, door_time, .. } = sensitivity
  if warming < door_rise { return false }
  time = log.duration(span)
  span.end == span.first + 1
    or time <= door_time
    or i128(warming.units) * door_time.micros() >= i128(door_rise.units) * time.micros()
}

// Rises that overlap are joined, so that no step is marked twice.
fn add_rise(edit rises: List<Span>, rise: Span) {
  proved require every earlier in rises { earlier.end <= rise.end }
  claim every joined in rises { joined.end <= rise.end }
  claim every step: Int {
    covers(rises, step) == (covers(old rises, step) or rise.holds(step))
  }

  var first = rise.first
  while rises.last() is some(earlier) and earlier.end >= first {
    first = min(first, earlier.first)
    _ = rises.pop()
  }

  rises.push(Span { first, end: rise.end })
}

fn mark(edit marks: [Bool], spans: [Span]) {
  claim every step in 0..marks.size { marks[step] == ((old marks)[step] or covers(spans, step)) }

  for span in spans {
    for step in span.first..span.end { marks[step] = true }
  }
}

fn add_low_point(edit recent: Deque<(Size, Celsius)>, at: Size, degrees: Celsius) {
  claim keeps_the_colder((old recent).items(), recent.items(), at, degrees)

  while recent.last() is some((_, earlier)) and earlier >= degrees { _ = recent.pop_back() }
  recent.push_back((at, degrees))
}

// A recovery takes in the first run after a defrost or a possible one, and lasts until a usual run
// starts or the next defrost does.
fn recoveries(log: TestLog, activity: Activity, margin: Percent) -> List<Span> {
  proved require are_in_order(activity.runs) and logs.are_apart(activity.defrosts)
  claim every span in result { span.first < span.end }
  claim every step in 0..log.readings.size - 1 {
    covers(result, step) == is_recovering(log, activity, margin, step)
  }

  usual = usual_starts(log, activity, margin)
  beginnings = activity.defrosts.map(defrost => defrost.end) + activity.possible_ends
  var spans = List<Span>()
  for index, first in beginnings {
    invariant every step in 0..log.readings.size - 1 {
      covers(spans, step) == any done in 0..index {
        is_recovering_from(log, activity, margin, beginnings[done], step)
      }
    }

    next = activity.defrosts.first_where(defrost => defrost.end > first)
    var end = next?.first else log.step_count()
    if recovered_start(activity.runs, usual, first) is some(start) { end = min(end, start) }
    if first < end { spans.push(Span { first, end }) }
  }

  spans
}

// The first usual start that has another run between reading `from` and itself.
fn recovered_start(runs: [Run], usual: [Size], from: Size) -> Size? {
  proved require are_in_order(runs) and is_rising(usual)
  claim if result is some(start) {
    usual.has(start) and any run in runs { from <= run.span.first < start }
  }

  claim every run in runs {
    every other in usual {
      if from <= run.span.first < other { result is some(start) and start <= other }
    }
  }

  first_run = try runs.first_where(run => run.span.first >= from)
  usual.first_where(start => start > first_run.span.first)
}

// The starts of the runs that are neither much longer nor much stronger than the median run. One
// that runs into missing data may have gone on for any time, so it isn't among them.
fn usual_starts(log: TestLog, activity: Activity, margin: Percent) -> List<Size> {
  claim if are_in_order(activity.runs) { is_rising(result) }
  claim every start in result { is_usual_start(log, activity, margin, start) }
  claim every at in 0..log.readings.size {
    if is_usual_start(log, activity, margin, at) {
      any start in result { start == at }
    }
  }

  usual_runs(log, activity.started_runs(), margin)
    .filter(run => run.end < activity.loads.size and activity.loads[run.end] is not :unknown)
    .map(run => run.first)
}

fn usual_runs(log: TestLog, runs: [Span], margin: Percent) -> List<Span> {
  claim if logs.begin_in_order(runs) { logs.begin_in_order(result) }
  claim every run in result { runs.has(run) and is_usual(log, runs, margin, run) }
  claim every run in runs {
    if is_usual(log, runs, margin, run) { result.has(run) }
  }

  if runs.is_empty() { return [] }
  (times, powers) = (runs.map(run => log.duration(run)), runs.map(run => running_power(log, run)))
  prove times == runs.map(run => log.elapsed(run.first, run.end))
  prove powers == runs.map(run => median_power(log, run))
  (usual_time, usual_power) = (median(times), median(powers))
  runs.filter(run => {
    is_within(log.duration(run).micros(), usual_time.micros(), margin)
      and is_within(running_power(log, run).units, usual_power.units, margin)
  })
}

// The median, so that inrush and dropouts don't count.
fn running_power(log: TestLog, run: Span) -> Watts {
  claim result == median_power(log, run)

  median(log.readings[run.first..run.end].filter_map(reading => reading.power))
}
