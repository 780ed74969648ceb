// Adds the defrosts' share to the window's steady use.
import ./cycles { Averages, Cycle }
import ./disturbances { Disturbance }
import ./interval { Interval }
import ./logs { Period, Span, TestLog }
import ./power { Activity }
import ./stretches { Defrost }
import ./window { Limits }

pub data Method { settle_time: Period, given_interval: Period? = none }

pub data Share {
  steady: Averages,  // the window's means
  defrosts: List<Defrost>,
  interval: Interval,
}

pub fn work_out(
  log: TestLog,
  activity: Activity,
  found: [Disturbance],
  all: [Cycle],
  measured: Span,
  limits: Limits,
  method: Method,
) -> Share {
  steady = cycles.averages(log, measured)
  sides = stretches.find_sides(all, steady, limits)
  defrosts = activity.defrosts.map(span => {
    Defrost {
      span,
      finding: stretches.measure(log, found, sides, steady, method.settle_time, span),
    }
  })

  Share { steady, defrosts, interval: interval.find(activity, method.given_interval) }
}
