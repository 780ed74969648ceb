// Adds the defrosts' share to the window's steady use.
import ./cycles { Averages, Cycle }
import ./disturbances { Disturbance }
import ./interval { Interval, Mean }
import ./logs { Celsius, Period, Span, TestLog }
import ./power { Activity }
import ./rounding { Thousandths, is_rounded, nearest_quotient }
import ./stretch_rules { are_sides, is_true_finding, measured_among }
import ./stretches { Defrost, Stretch }
import ./window { Limits }

pub data Method { settle_time: Period, given_interval: Period? = none }

// Why there's no total. If several apply, the first is given.
pub table Lack     | label: Str {
  no_stretch       | "no defrost was measured"
  unknown_interval | "the interval is unknown"
  short_interval   | "the interval is shorter than a stretch"
}

pub data Total { kwh_per_day: Thousandths, means: Averages }

pub type Verdict = total(Total) | no_total(Lack)

pub data Share {
  steady: Averages,  // the window's means
  sides: List<Span>,
  defrosts: List<Defrost>,
  interval: Interval,
  verdict: Verdict,
}

// Each of the log's defrosts is there in order, with what stretch_rules says of it.
pub spec fn Share.has_true_defrosts(
  self,
  log: TestLog,
  activity: Activity,
  disturbances: [Disturbance],
  method: Method,
) -> Bool {
  @defrosts.size == activity.defrosts.size and every at, defrost in @defrosts {
    defrost.span == activity.defrosts[at]
      and is_true_finding(
        log, disturbances, @sides, @steady, method.settle_time, defrost.span, defrost.finding,
      )
  }
}

spec data Fraction { top: Int, bottom: Int }

// A steady mean, plus the mean of `count` extras divided by the interval.
spec fn corrected(steady: Int, extras: Int, count: Int, between: Mean) -> Fraction {
  bottom = count * between.total_micros
  Fraction { top: steady * bottom + extras * between.count, bottom }
}

pub spec fn is_true_verdict(
  log: TestLog,
  steady: Averages,
  all: [Stretch],
  between: Mean?,
  verdict: Verdict,
) -> Bool {
  opaque

  claim if result and verdict is :total(_) { between is not none }

  if all.is_empty() { return verdict is :no_total(:no_stretch) }
  length = between else return verdict is :no_total(:unknown_interval)
  if any stretch in all {
    length.total_micros < log.elapsed(stretch.span.first, stretch.span.end).micros() * length.count
  } {
    return verdict is :no_total(:short_interval)
  }

  nanojoules = all.sum(stretch => stretch.extra.nanojoules)
  milliwatts = corrected(steady.power.units, nanojoules, all.size, length)
  verdict is :total(total)
    and is_rounded(total.kwh_per_day.units, milliwatts.top * 24, milliwatts.bottom * 1000)
    and is_rounded(total.means.power.units, milliwatts.top, milliwatts.bottom)
    and total.means.shelves.size == steady.shelves.size
    and every shelf, mean in total.means.shelves {
      extras = all.sum(stretch => stretch.extra.shelves.get(shelf) else 0)
      degrees = corrected(steady.shelves[shelf].units, extras, all.size, length)
      is_rounded(mean.units, degrees.top, degrees.bottom)
    }
}

// The total is the steady use plus the measured defrosts' mean extra, once per interval.
pub spec fn Share.has_true_verdict(self, log: TestLog) -> Bool {
  any length: Mean? {
    @interval.has_length(log, length)
      and is_true_verdict(log, @steady, measured_among(@defrosts), length, @verdict)
  }
}

pub fn work_out(
  log: TestLog,
  activity: Activity,
  disturbances: [Disturbance],
  all: [Cycle],
  measured: Span,
  limits: Limits,
  method: Method,
) -> Share {
  proved require cycles.are_in_order(all)
  claim result.steady.are_true_to(log, measured)
  claim are_sides(all, result.steady, limits, result.sides, all.size)
  claim result.has_true_defrosts(log, activity, disturbances, method)
  claim if logs.are_apart(activity.defrosts) {
    result.interval.is_true_to(log, activity, method.given_interval)
  }

  claim result.has_true_verdict(log)

  steady = cycles.averages(log, measured)
  sides = stretches.find_sides(all, steady, limits)
  defrosts = activity.defrosts.map(span => {
    Defrost {
      span,
      finding: stretches.measure(log, disturbances, sides, steady, method.settle_time, span),
    }
  })

  between = interval.find(log, activity, method.given_interval)
  verdict = add_up(log, steady, stretches.measured(defrosts), between.length(log))
  Share { steady, sides, defrosts, interval: between, verdict }
}

fn add_up(log: TestLog, steady: Averages, all: [Stretch], between: Mean?) -> Verdict {
  claim is_true_verdict(log, steady, all, between, result)

  // Defrosts that cost energy never lower the mean power.
  claim if result is :total(total) and every stretch in all { stretch.extra.nanojoules >= 0 } {
    total.means.power >= steady.power
  }

  if all.is_empty() { return :no_total(:no_stretch) }
  Mean { total_micros, count } = between else return :no_total(:unknown_interval)
  if all.any(stretch => total_micros < i128(log.duration(stretch.span).micros()) * count) {
    return :no_total(:short_interval)
  }

  // The mean extra over the interval is (extras / all.size) / (total_micros / count).
  divisor = i128(total_micros) * all.size
  milliwatts = divisor * steady.power.units + all.sum(stretch => stretch.extra.nanojoules) * count
  shelves = List.filled_by(steady.shelves.size, shelf => {
    extras = all.sum(stretch => stretch.extra.shelves[shelf])
    degrees = divisor * steady.shelves[shelf].units + extras * count
    Celsius(Thousandths.units(nearest_quotient(degrees, divisor)))
  })

  :total(Total {
    kwh_per_day: Thousandths.units(nearest_quotient(milliwatts * 24, divisor * 1000)),
    means: Averages { power: Thousandths.units(nearest_quotient(milliwatts, divisor)), shelves },
  })
}
