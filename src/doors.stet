// Finds door openings, from the door's switch and from shelves that warm quickly.
import ./disturbance_rules { Probe, is_door_open }
import ./disturbances { Sensitivity }
import ./logs { Celsius, Span, TestLog, are_apart, covers }
import ./power { Load }
import ./rounding { Thousandths }

part proofs/doors

// A shelf's recent readings that are colder than all after them, so the first is the coldest.
type LowPoints = Deque<(Size, Celsius)>

pub fn openings(log: TestLog, loads: [Load], sensitivity: Sensitivity) -> List<Span> {
  claim are_apart(result) and every span in result { span.first < span.end }
  claim every step in 0..log.readings.size - 1 {
    covers(result, step) == is_door_open(log, loads, sensitivity, step)
  }

  var spans = List<Span>(), shelves = List.filled(log.shelf_names.size, LowPoints())
  for at in 0..log.readings.size {
    invariant are_ready(log, loads, sensitivity, shelves, at)
    invariant every step in 0..log.readings.size - 1 {
      covers(spans, step) == is_seen_open(log, loads, sensitivity, step, at)
    }

    first = open_since(log, loads, sensitivity, edit shelves, at)
    if first < at { add_opening(edit spans, Span { first, end: at }) }
  }

  spans
}

// The reading since which reading `at` shows the door to be open. That's `at` if it shows nothing.
fn open_since(
  log: TestLog,
  loads: [Load],
  sensitivity: Sensitivity,
  edit shelves: [LowPoints],
  at: Size,
) -> Size {
  proved require at < log.readings.size and are_ready(log, loads, sensitivity, shelves, at)
  claim are_ready(log, loads, sensitivity, shelves, at + 1)
  claim every step in 0..log.readings.size - 1 {
    is_seen_open(log, loads, sensitivity, step, at + 1)
      == (is_seen_open(log, loads, sensitivity, step, at) or result <= step < at)
  }

  var first = if at > 0 and is_switch_open(log, at - 1) { at - 1 } else { at }
  spec by_switch = first
  for shelf in 0..shelves.size {
    // The shelves that are done have taken in this reading, and the others haven't.
    invariant first <= by_switch and every other in 0..shelves.size {
      probe = Probe { log, shelf: other, loads, sensitivity }
      is_ready(probe, shelves[other].items(), if other < shelf { at + 1 } else { at })
    }

    invariant every step in 0..log.readings.size - 1 {
      (by_switch <= step < at or is_seen_warming(log, loads, sensitivity, shelf, step, at + 1))
        == (first <= step < at or is_seen_warming(log, loads, sensitivity, shelf, step, at))
    }

    if quick_rise(log, shelf, loads, sensitivity, edit shelves[shelf], at) is some(rise) {
      first = min(first, rise.first)
    }
  }

  first
}

// An open switch disturbs the step on each side of its reading.
fn is_switch_open(log: TestLog, step: Size) -> Bool {
  log.readings[step].is_door_open == true or log.readings[step + 1].is_door_open == true
}

// Compares reading `at` with those back to the latest that's at least door_time before it, and
// then adds it to `recent`.
fn quick_rise(
  log: TestLog,
  shelf: Size,
  loads: [Load],
  sensitivity: Sensitivity,
  edit recent: LowPoints,
  at: Size,
) -> Span? {
  spec probe = Probe { log, shelf, loads, sensitivity }

  proved require at < log.readings.size and is_ready(probe, recent.items(), at)
  claim is_ready(probe, recent.items(), at + 1)
  claim every step in 0..log.readings.size - 1 {
    probe.is_warming(step, at + 1)
      == (probe.is_warming(step, at) or (result is some(rise) and rise.first <= step < at))
  }

  // A rise across heating or a gap says nothing about the door.
  if at > 0 and loads[at - 1] is :heater | :unknown { recent = Deque() }
  prove are_low_points(probe, recent.items(), at, at)
    and has_low_points(probe, recent.items(), at, at)
  reading = log.readings[at]
  degrees = try reading.shelves[shelf]
  while recent.first() is some((oldest, _))
      and oldest < at - 1
      and reading.time - log.readings[oldest + 1].time >= sensitivity.door_time {
    _ = recent.pop_front()
  }

  longest = longest_rise(log, recent, at, degrees, sensitivity)
  proof two_coldest_decide(probe, recent.items(), at, degrees, longest)
  add_low_point(edit recent, at, degrees)
  longest
}

// Only the coldest reading can be over door_time ago. If its rise is too slow, the next may count.
fn longest_rise(
  log: TestLog,
  recent: LowPoints,
  at: Size,
  degrees: Celsius,
  sensitivity: Sensitivity,
) -> Span? {
  (coldest, lowest) = try recent.get(0)
  longest = Span { first: coldest, end: at }
  if is_quick(log, longest, degrees - lowest, sensitivity) { return longest }

  (next, low) = try recent.get(1)
  shorter = Span { first: next, end: at }
  if is_quick(log, shorter, degrees - low, sensitivity) { shorter } else { none }
}

// Over several steps that last longer than door_time, door_rise is scaled up to their time.
fn is_quick(log: TestLog, span: Span, warming: Thousandths, sensitivity: Sensitivity) -> Bool {
  Sensitivity { door_rise, door_time, .. } = sensitivity
  if warming < door_rise { return false }
  time = log.duration(span)
  span.end == span.first + 1
    or time <= door_time
    or i128(warming.units) * door_time.micros() >= i128(door_rise.units) * time.micros()
}

fn add_low_point(edit recent: LowPoints, at: Size, degrees: Celsius) {
  claim keeps_the_colder((old recent).items(), recent.items(), at, degrees)

  while recent.last() is some((_, earlier)) and earlier >= degrees { _ = recent.pop_back() }
  recent.push_back((at, degrees))
}

// The opening takes in any earlier ones that it touches.
fn add_opening(edit spans: List<Span>, opening: Span) {
  proved require opening.first < opening.end
  proved require are_apart(spans) and every span in spans { span.first < span.end <= opening.end }
  claim are_apart(spans) and every span in spans { span.first < span.end <= opening.end }
  claim every step: Int {
    covers(spans, step) == (covers(old spans, step) or opening.holds(step))
  }

  var first = opening.first
  while spans.last() is some(earlier) and earlier.end >= first {
    first = min(first, earlier.first)
    _ = spans.pop()
  }

  spans.push(Span { first, end: opening.end })
}
