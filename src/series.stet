// Turns readings into points to plot, and chooses scales that hold them.
import ./analysis { Analysis }
import ./logs { Reading, Span, TestLog }
import ./plot { Point, Scale }
import ./rounding { Thousandths }

// One value of each reading in a span, against the time since the span began, counted in `unit`.
// There's a none wherever the value or a whole row is missing.
pub fn points(
  log: TestLog,
  found: Analysis,
  span: Span,
  unit: Duration,
  value: fn(Reading) -> Thousandths?,
) -> List<Point?> {
  var line = List<Point?>()
  for at in span.first..=span.end {
    if at > span.first and log.is_gap(at - 1, found.settings.sensitivity.max_step) {
      line.push(none)
    }

    x = log.duration(Span { first: span.first, end: at }).float_seconds() / unit.float_seconds()
    line.push(value(log.readings[at]).map(y => Point { x, y: F64(y) }))
  }

  line
}

// Surges are left out, since one inrush reading could flatten all the rest.
pub fn power_scale(log: TestLog, found: Analysis, spans: [Span]) -> Scale {
  var highest = F64(found.settings.signature.compressor_power)
  for span in spans {
    for step in span.first..span.end {
      if found.activity.loads[step] is not :surge and log.readings[step].power is some(power) {
        highest = max(highest, F64(power))
      }
    }
  }

  Scale.around(0.0, highest * 1.05)
}

pub fn temperature_scale(log: TestLog, spans: [Span]) -> Scale {
  var lowest = F64.infinity(), highest = -F64.infinity()
  for span in spans {
    for reading in log.readings[span.first..span.end + 1] {
      for shelf in reading.shelves {
        degrees = F64(shelf else continue)
        (lowest, highest) = (min(lowest, degrees), max(highest, degrees))
      }
    }
  }

  if lowest <= highest { Scale.around(lowest, highest) } else { Scale.around(0.0, 0.0) }
}
