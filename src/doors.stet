// Finds door openings, from the door's switch and from shelves that warm quickly.
import ./disturbance_rules { Probe, is_door_open }
import ./disturbances { Sensitivity }
import ./logs { Celsius, Span, TestLog, Thousandths, covers, marked_spans }
import ./power { Load }

part proofs/doors

pub fn openings(log: TestLog, loads: [Load], sensitivity: Sensitivity) -> List<Span> {
  claim every span in result { span.first < span.end }
  claim every step in 0..log.readings.size - 1 {
    covers(result, step) == is_door_open(log, loads, sensitivity, step)
  }

  var is_warming = List.filled(log.step_count(), false)
  for shelf in 0..log.shelf_names.size {
    invariant every step in 0..log.readings.size - 1 {
      is_warming[step] == any done in 0..shelf {
        Probe { log, shelf: done, loads, sensitivity }.is_warming(step, log.readings.size)
      }
    }

    mark(edit is_warming, quick_rises(log, shelf, loads, sensitivity))
  }

  marked_spans(List.filled_by(log.step_count(), step => {
    is_warming[step]
      or log.readings[step].is_door_open == true
      or log.readings[step + 1].is_door_open == true
  }))
}

// Each reading is compared with those back to the latest that's at least door_time before it.
fn quick_rises(log: TestLog, shelf: Size, loads: [Load], sensitivity: Sensitivity) -> List<Span> {
  spec probe = Probe { log, shelf, loads, sensitivity }
  claim every step in 0..log.readings.size - 1 {
    covers(result, step) == probe.is_warming(step, log.readings.size)
  }

  // The recent readings that are colder than all after them, so the first is the coldest.
  var recent = Deque<(Size, Celsius)>(), rises = List<Span>()
  for at, reading in log.readings {
    invariant are_low_points(probe, recent.items(), at - 1, at)
      and has_low_points(probe, recent.items(), at - 1, at)
    invariant every step in 0..log.readings.size - 1 {
      covers(rises, step) == probe.is_warming(step, at)
    }

    invariant every rise in rises { rise.end <= at }

    // A rise across heating or a gap says nothing about the door.
    if at > 0 and loads[at - 1] is :heater | :unknown { recent = Deque() }
    prove are_low_points(probe, recent.items(), at, at)
      and has_low_points(probe, recent.items(), at, at)
    degrees = reading.shelves[shelf] else continue
    while recent.first() is some((oldest, _))
        and oldest < at - 1
        and reading.time - log.readings[oldest + 1].time >= sensitivity.door_time {
      _ = recent.pop_front()
    }

    longest = longest_rise(log, recent, at, degrees, sensitivity)
    proof two_coldest_decide(probe, recent.items(), at, degrees, longest)
    if longest is some(rise) { add_rise(edit rises, rise) }

    add_low_point(edit recent, at, degrees)
  }

  rises
}

// Only the coldest reading can be over door_time ago. If its rise is too slow, the next may count.
fn longest_rise(
  log: TestLog,
  recent: Deque<(Size, Celsius)>,
  at: Size,
  degrees: Celsius,
  sensitivity: Sensitivity,
) -> Span? {
  (coldest, lowest) = try recent.get(0)
  longest = Span { first: coldest, end: at }
  if is_quick(log, longest, degrees - lowest, sensitivity) { return longest }

  (next, low) = try recent.get(1)
  shorter = Span { first: next, end: at }
  if is_quick(log, shorter, degrees - low, sensitivity) { shorter } else { none }
}

// Over several steps that last longer than door_time, door_rise is scaled up to their time.
fn is_quick(log: TestLog, span: Span, warming: Thousandths, sensitivity: Sensitivity) -> Bool {
  Sensitivity { door_rise, door_time, .. } = sensitivity
  if warming < door_rise { return false }
  time = log.duration(span)
  span.end == span.first + 1
    or time <= door_time
    or i128(warming.units) * door_time.micros() >= i128(door_rise.units) * time.micros()
}

// Rises that overlap are joined, so that no step is marked twice.
fn add_rise(edit rises: List<Span>, rise: Span) {
  proved require every earlier in rises { earlier.end <= rise.end }
  claim every joined in rises { joined.end <= rise.end }
  claim every step: Int {
    covers(rises, step) == (covers(old rises, step) or rise.holds(step))
  }

  var first = rise.first
  while rises.last() is some(earlier) and earlier.end >= first {
    first = min(first, earlier.first)
    _ = rises.pop()
  }

  rises.push(Span { first, end: rise.end })
}

fn mark(edit marks: [Bool], spans: [Span]) {
  claim every step in 0..marks.size { marks[step] == ((old marks)[step] or covers(spans, step)) }

  for span in spans {
    for step in span.first..span.end { marks[step] = true }
  }
}

fn add_low_point(edit recent: Deque<(Size, Celsius)>, at: Size, degrees: Celsius) {
  claim keeps_the_colder((old recent).items(), recent.items(), at, degrees)

  while recent.last() is some((_, earlier)) and earlier >= degrees { _ = recent.pop_back() }
  recent.push_back((at, degrees))
}
