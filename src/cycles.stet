// Cuts a log into compressor cycles, and averages each one.
import ./disturbances {
  Disturbance, Kind, are_in_time_order, are_kinds_in, is_undisturbed, kinds_in,
}
import ./logs { Celsius, Span, TestLog, Watts }
import ./rounding { Thousandths, is_rounded, nearest_quotient }

// Means over time, so that uneven steps don't sway them.
pub data Averages { power: Watts, shelves: List<Celsius> }

// Each is the mean of the span's readings, to the nearest thousandth, and no shelf is left out.
pub spec fn Averages.are_true_to(self, log: TestLog, span: Span) -> Bool {
  micros = log.elapsed(span.first, span.end).micros()
  is_rounded(@power.units, nanojoules_used(log, span.first, span.end), micros)
    and @shelves.size == log.shelf_names.size
    and every shelf, mean in @shelves {
      is_rounded(mean.units, degree_time(log, shelf, span.first, span.end), micros)
    }
}

// A disturbed cycle has every kind that it holds any of, the earliest first.
pub type Condition = clean(Averages) | disturbed(List<Kind>)

// A cycle lasts from one compressor start to the next.
pub data Cycle { span: Span, start: Duration, end: Duration, condition: Condition }

// Its times and means are the log's, and it's clean just if none of its steps is disturbed.
pub spec fn Cycle.is_true_to(self, log: TestLog, disturbances: [Disturbance]) -> Bool {
  @span.end < log.readings.size
    and @start == log.readings[@span.first].time
    and @end == log.readings[@span.end].time
    and match @condition {
      :clean(means) => means.are_true_to(log, @span)
        and every step in @span.first..@span.end { is_undisturbed(disturbances, step) }
      :disturbed(kinds) => kinds.size > 0 and are_kinds_in(disturbances, @span, kinds)
    }
}

pub spec fn are_in_order(all: [Cycle]) -> Bool {
  every later in 0..all.size {
    every earlier in 0..later {
      all[earlier].span.first < all[later].span.first
        and all[earlier].span.end < all[later].span.end
    }
  }
}

// What comes before the first start or after the last one isn't a complete cycle.
pub fn cut(log: TestLog, starts: [Size], disturbances: [Disturbance]) -> List<Cycle> {
  proved require logs.is_rising(starts) and are_in_time_order(disturbances)
  claim result.size == max(starts.size - 1, 0)
  claim every at, cycle in result {
    cycle.span.first == starts[at] and cycle.span.end == starts[at + 1]
  }

  claim every cycle in result { cycle.is_true_to(log, disturbances) }

  // A log can have very many disturbances, so a cycle looks only at those that are under way.
  var cycles = List<Cycle>(), under_way = List<Disturbance>(), begun: Size = 0
  for next in 1..starts.size {
    invariant begun <= disturbances.size and every item in under_way { disturbances.has(item) }
    invariant every at in 0..begun {
      if disturbances[at].span.end > starts[next - 1] { under_way.has(disturbances[at]) }
    }

    span = Span { first: starts[next - 1], end: starts[next] }
    while disturbances.get(begun) is some(item) and item.span.first < span.end {
      under_way.push(item)
      begun += 1
    }

    kinds = kinds_in(under_way, span)
    prove are_kinds_in(disturbances, span, kinds)
    cycles.push(cycle_at(log, span, kinds))
    under_way.retain(item => item.span.end > span.end)
  }

  cycles
}

fn cycle_at(log: TestLog, span: Span, take kinds: List<Kind>) -> Cycle {
  claim result.span == span and every disturbances: List<Disturbance> {
    if are_kinds_in(disturbances, span, old kinds) { result.is_true_to(log, disturbances) }
  }

  condition: Condition = if kinds.is_empty() {
    :clean(averages(log, span))
  } else {
    :disturbed(kinds)
  }

  Cycle { span, start: log.readings[span.first].time, end: log.readings[span.end].time, condition }
}

pub fn averages(log: TestLog, span: Span) -> Averages {
  claim result.are_true_to(log, span)

  micros = log.duration(span).micros()
  Averages {
    power: Thousandths.units(nearest_quotient(nanojoules(log, span), micros)),
    shelves: List.filled_by(log.shelf_names.size, shelf => {
      Celsius(Thousandths.units(nearest_quotient(shelf_integral(log, span, shelf), micros)))
    }),
  }
}

pub spec fn nanojoules_used(log: TestLog, first: Int, end: Int) -> Int {
  if not (0 <= first < end < log.readings.size) { return 0 }
  milliwatts = log.readings[end - 1].power?.units else 0
  micros = (log.readings[end].time - log.readings[end - 1].time).micros()
  nanojoules_used(log, first, end - 1) + milliwatts * micros
}

// A shelf's temperature summed over time: thousandths of a degree times microseconds.
pub spec fn degree_time(log: TestLog, shelf: Int, first: Int, end: Int) -> Int {
  if not (0 <= first < end < log.readings.size) { return 0 }
  thousandths = log.temperature(shelf, end - 1)?.units else 0
  degree_time(log, shelf, first, end - 1) + thousandths * log.elapsed(end - 1, end).micros()
}

// `kwh` is to a day as the span's energy is to its length, to the nearest watt-hour.
pub spec fn is_daily_energy(log: TestLog, span: Span, kwh: Thousandths) -> Bool {
  if span.end >= log.readings.size { return false }
  (micros_per_day, nanojoules_per_wh) = (86_400_000_000, 3_600_000_000_000)
  micros = (log.readings[span.end].time - log.readings[span.first].time).micros()
  exact = nanojoules_used(log, span.first, span.end) * micros_per_day
  is_rounded(kwh.units, exact, nanojoules_per_wh * micros)
}

// The energy that a span with no missing data used: milliwatts times microseconds.
pub fn nanojoules(log: TestLog, span: Span) -> i128 {
  claim result == nanojoules_used(log, span.first, span.end)

  var total: i128 = 0
  for step in span.first..span.end {
    power = log.readings[step].power else panic("a span that's measured has no missing data")
    total += i128(power.units) * log.step_time(step).micros()
  }

  total
}

pub fn shelf_integral(log: TestLog, span: Span, shelf: Size) -> i128 {
  claim result == degree_time(log, shelf, span.first, span.end)

  var total: i128 = 0
  for step in span.first..span.end {
    degrees =
      log.readings[step].shelves[shelf] else panic("a span that's measured has no missing data")
    total += i128(degrees.units) * log.step_time(step).micros()
  }

  total
}

// The kilowatt-hours that a day would use at the span's mean power.
pub fn daily_energy(log: TestLog, span: Span) -> Thousandths {
  claim is_daily_energy(log, span, result)

  milliwatts_per_watt: i128 = 1000
  micros = log.duration(span).micros()
  Thousandths.units(nearest_quotient(nanojoules(log, span) * 24, milliwatts_per_watt * micros))
}
