// Adds the defrosts' share to the window's steady use.
import ./cycles { Averages, Cycle, nearest_quotient }
import ./disturbances { Disturbance }
import ./interval { Interval, Mean }
import ./logs { Celsius, Period, Span, TestLog, Thousandths }
import ./power { Activity }
import ./stretch_rules { are_sides, is_true_finding }
import ./stretches { Defrost, Stretch }
import ./window { Limits }

pub data Method { settle_time: Period, given_interval: Period? = none }

// Why there's no total. If several apply, the first is given.
pub table Lack     | label: Str {
  no_stretch       | "no defrost was measured"
  unknown_interval | "the interval is unknown"
  short_interval   | "the interval is shorter than a stretch"
}

pub data Total { kwh_per_day: Thousandths, means: Averages }

pub type Verdict = total(Total) | no_total(Lack)

pub data Share {
  steady: Averages,  // the window's means
  sides: List<Span>,
  defrosts: List<Defrost>,
  interval: Interval,
  verdict: Verdict,
}

// Each of the log's defrosts is there in order, with what stretch_rules says of it.
pub spec fn Share.has_true_defrosts(
  self,
  log: TestLog,
  activity: Activity,
  found: [Disturbance],
  method: Method,
) -> Bool {
  @defrosts.size == activity.defrosts.size and every at, defrost in @defrosts {
    defrost.span == activity.defrosts[at]
      and is_true_finding(
        log, found, @sides, @steady, method.settle_time, defrost.span, defrost.finding,
      )
  }
}

pub fn work_out(
  log: TestLog,
  activity: Activity,
  found: [Disturbance],
  all: [Cycle],
  measured: Span,
  limits: Limits,
  method: Method,
) -> Share {
  proved require cycles.are_in_order(all)
  claim result.steady.are_true_to(log, measured)
  claim are_sides(all, result.steady, limits, result.sides, all.size)
  claim result.has_true_defrosts(log, activity, found, method)

  steady = cycles.averages(log, measured)
  sides = stretches.find_sides(all, steady, limits)
  defrosts = activity.defrosts.map(span => {
    Defrost {
      span,
      finding: stretches.measure(log, found, sides, steady, method.settle_time, span),
    }
  })

  between = interval.find(activity, method.given_interval)
  verdict = add_up(log, steady, stretches.measured(defrosts), between.length(log))
  Share { steady, sides, defrosts, interval: between, verdict }
}

fn add_up(log: TestLog, steady: Averages, all: [Stretch], between: Mean?) -> Verdict {
  if all.is_empty() { return :no_total(:no_stretch) }
  Mean { total_micros, count } = between else return :no_total(:unknown_interval)
  if all.any(stretch => total_micros < i128(log.duration(stretch.span).micros()) * count) {
    return :no_total(:short_interval)
  }

  // The mean extra over the interval is (extras / all.size) / (total_micros / count).
  divisor = i128(total_micros) * all.size
  milliwatts = divisor * steady.power.units + all.sum(stretch => stretch.extra.nanojoules) * count
  shelves = List.filled_by(steady.shelves.size, shelf => {
    extras = all.sum(stretch => stretch.extra.shelves[shelf])
    degrees = divisor * steady.shelves[shelf].units + extras * count
    Celsius(Thousandths.units(nearest_quotient(degrees, divisor)))
  })

  :total(Total {
    kwh_per_day: Thousandths.units(nearest_quotient(milliwatts * 24, divisor * 1000)),
    means: Averages { power: Thousandths.units(nearest_quotient(milliwatts, divisor)), shelves },
  })
}
