// A test log: a refrigerator's readings, in order of time.
//
// Step i is the time from reading i to reading i + 1. A reading's values hold for its step.
import ./rounding { Thousandths }

// These ranges are far beyond any refrigerator's. They catch a logger's error codes, such as -999.
pub type Watts = Thousandths where 0 <= it <= 100_000
pub type Celsius = Thousandths where -273.15 <= it <= 500
pub type Percent = Thousandths where 0 <= it <= 100_000

pub type Period = Duration where it > 0s, "must be above zero"
pub type Rise = Thousandths where 0.001 <= it <= 500

// Whether `value` is at most `margin` above `base`.
pub fn is_within(value: Int, base: Int, margin: Percent) -> Bool {
  i128(value) * 100_000 <= i128(base) * (100_000 + margin.units)
}

expect is_within(105, 100, 5) and not is_within(106, 100, 5) and is_within(1, 100, 0)

pub data Reading {
  line: Size,      // where it is in the file
  time: Duration,  // since the first reading
  power: Watts?,   // Each value is none if the logger missed it.
  shelves: List<Celsius?>,
  is_door_open: Bool?,
}

pub fn Reading.is_complete(self) -> Bool {
  @power is not none and @is_door_open is not none and @shelves.all(shelf => shelf is not none)
}

// The time from reading `first` to reading `end`, which is the steps `first..end`.
pub data Span { first: Size, end: Size } where first <= end

// Whether the two share a step.
pub fn Span.overlaps(self, other: Span) -> Bool { max(@first, other.first) < min(@end, other.end) }

pub spec fn Span.holds(self, step: Int) -> Bool { @first <= step < @end }

pub spec fn covers(spans: [Span], step: Int) -> Bool {
  any span in spans { span.holds(step) }
}

// The spans are in order, and no two touch.
pub spec fn are_apart(spans: [Span]) -> Bool {
  every later in 0..spans.size {
    every earlier in 0..later { spans[earlier].end < spans[later].first }
  }
}

pub spec fn begin_in_order(spans: [Span]) -> Bool {
  every later in 0..spans.size {
    every earlier in 0..later { spans[earlier].first < spans[later].first }
  }
}

pub spec fn is_rising(positions: [Size]) -> Bool {
  every later in 0..positions.size {
    every earlier in 0..later { positions[earlier] < positions[later] }
  }
}

pub data TestLog { shelf_names: List<Text>, readings: List<Reading> }
  where readings.size >= 2
    and every at in 1..readings.size { 0s <= readings[at - 1].time < readings[at].time }
    and every reading in readings { reading.shelves.size == shelf_names.size }

pub fn TestLog.step_count(self) -> Size { @readings.size - 1 }

pub fn TestLog.whole(self) -> Span { Span { first: 0, end: @step_count() } }

pub fn TestLog.step_time(self, step: Size) -> Duration {
  @readings[step + 1].time - @readings[step].time
}

pub fn TestLog.duration(self, span: Span) -> Duration {
  @readings[span.end].time - @readings[span.first].time
}

// The time from reading `first` to reading `last`.
pub spec fn TestLog.elapsed(self, first: Int, last: Int) -> Duration {
  if not (0 <= first <= last < @readings.size) { return 0s }
  @readings[last].time - @readings[first].time
}

pub proof fn times_rise(log: TestLog) {
  claim every later in 0..log.readings.size {
    every earlier in 0..later { 0s <= log.readings[earlier].time < log.readings[later].time }
  }
}

pub spec fn TestLog.temperature(self, shelf: Int, at: Int) -> Celsius? {
  if not (0 <= at < @readings.size and 0 <= shelf < @readings[at].shelves.size) { return none }
  @readings[at].shelves[shelf]
}

// The logger's usual time between readings.
pub fn TestLog.usual_step(self) -> Duration {
  median(List.filled_by(@step_count(), step => @step_time(step)))
}

// Fewer than half of the values are below it, and at least half aren't above it.
pub spec fn is_median<T: Exact + Ordered>(values: [T], middle: T) -> Bool {
  2 * values.count(value => value < middle)
    < values.size
    <= 2 * values.count(value => value <= middle)
}

pub spec fn median_of<T: Exact + Ordered>(values: [T]) -> T? {
  values.first_where(value => is_median(values, value))
}

// Of two middle values, this is the lower.
pub fn median<T: Ordered + Copy>(values: [T]) -> T {
  require values.size > 0
  claim median_of(values) == result

  (sorted, at) = (values.sorted(), (values.size - 1) / 2)
  spec middle = sorted[at]
  prove sorted.count(value => value < middle) <= at
  prove sorted[..at + 1].count(value => value <= middle) == at + 1

  // So it's a median. No other value is one too, as the last two steps show.
  prove is_median(values, middle)
  prove every other in values {
    if other < middle {
      values.count(value => value <= other) <= values.count(value => value < middle)
    }
  }

  prove every other in values {
    if middle < other {
      values.count(value => value <= middle) <= values.count(value => value < other)
    }
  }

  sorted[at]
}

// Whether readings were lost during this step.
pub fn TestLog.is_gap(self, step: Size, max_step: Duration) -> Bool { @step_time(step) > max_step }

// Each unbroken span of marked steps, in order.
pub fn marked_spans(marks: [Bool]) -> List<Span> {
  claim every span in result { span.first < span.end <= marks.size }
  claim every span in result {
    every step in span.first..span.end { marks[step] }
  }

  claim every step in 0..marks.size {
    if marks[step] { covers(result, step) }
  }

  claim are_apart(result)
  claim every span in result {
    (span.first == 0 or not marks[span.first - 1])
      and (span.end == marks.size or not marks[span.end])
  }

  var spans = List<Span>(), first: Size = 0
  for step, is_marked in marks {
    if is_marked { continue }
    if first < step { spans.push(Span { first, end: step }) }
    first = step + 1
  }

  if first < marks.size { spans.push(Span { first, end: marks.size }) }
  spans
}

expect marked_spans([true, false, false, true, true])
  == [Span { first: 0, end: 1 }, Span { first: 3, end: 5 }]
