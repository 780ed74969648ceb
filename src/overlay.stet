// Draws the cycles over one another, each from its own compressor start.
import markup
import ./analysis { Analysis }
import ./colors
import ./detail
import ./logs { Reading, Span, TestLog, median }
import ./plot { Area, Plot, Scale, label }
import ./rounding { Thousandths }
import ./series

// The power and the shelves share these corners equally. Each takes about 12 bytes.
const max_corners = 216_000

// However many cycles there are, they get enough corners to keep their shape.
const min_corners_per_cycle = 12

pub fn power(area: Area, log: TestLog, found: Analysis) -> Html {
  title = "Cycles overlaid: power (W)"
  if found.cycles.is_empty() { return empty(area, title) }
  spans = shown_spans(log, found)
  chart = Plot { area, across: minutes_scale(found), up: series.power_scale(log, found, spans) }
  "{chart.frame(title, "min")}{curves(chart, log, found, spans, reading => reading.power)}"
}

pub fn temperatures(area: Area, log: TestLog, found: Analysis) -> Html {
  title = "Cycles overlaid: shelves (°C)"
  if found.cycles.is_empty() { return empty(area, title) }
  spans = shown_spans(log, found)
  chart = Plot { area, across: minutes_scale(found), up: series.temperature_scale(log, spans) }
  layers = List.filled_by(log.shelf_names.size, shelf => {
    curves(chart, log, found, spans, reading => reading.shelves[shelf])
  })

  "{chart.frame(title, "min")}{layers}"
}

// The window's cycles are drawn last, so that they lie on top.
fn curves(
  chart: Plot,
  log: TestLog,
  found: Analysis,
  spans: [Span],
  value: fn(Reading) -> Thousandths?,
) -> Html {
  sharp = spans.map(span => chart.curve(series.points(log, found, span, 1m, value)))
  corners = max(max_corners / (log.shelf_names.size + 1), min_corners_per_cycle * spans.size)
  var under = List<Html>(), over = List<Html>()
  for cycle, curve in detail.limited(sharp, corners) {
    edit layer = if found.is_in_window(cycle) { over } else { under }
    layer.push(curve.draw("line overlaid {colors.cycle_class(found, cycle)}"))
  }

  "{under}{over}"
}

// A cycle is cut off at 1.5 times the usual length, so that one long one can't squeeze the rest.
fn shown_time(found: Analysis) -> Duration {
  lengths = found.cycles.map(cycle => cycle.end - cycle.start)
  min(lengths.max() else panic("there's a cycle to show"), median(lengths) * 3 / 2)
}

fn minutes_scale(found: Analysis) -> Scale {
  Scale.up_to(shown_time(found).float_seconds() / 60.0, 6.0)
}

// The part of each cycle that fits, without the reading that starts the next.
fn shown_spans(log: TestLog, found: Analysis) -> List<Span> {
  limit = shown_time(found)
  found.cycles.map(cycle => {
    later = log.readings[cycle.span.first + 1..cycle.span.end]
    steps = later.partition_point(reading => reading.time - cycle.start <= limit)
    Span { first: cycle.span.first, end: cycle.span.first + steps }
  })
}

fn empty(area: Area, title: Str) -> Html {
  (x, y) = (area.left + area.width / 2.0, area.top + area.height / 2.0)
  "{area.heading(title)}{area.draw("edge")}{label(x, y, "note middle", "no complete cycles")}"
}
