// Draws the whole log against time, with the window and the disturbances shaded.
import markup
import ./analysis { Analysis }
import ./colors { cycle_class, shelf_class }
import ./disturbances { Kind }
import ./logs { Span, TestLog }
import ./plot { Area, Plot, Scale, label, path, pixels }
import ./series { power_scale, temperature_scale }
import ./stretches

pub fn power_trace(area: Area, log: TestLog, found: Analysis) -> Html {
  chart = Plot { area, across: hours_scale(log), up: power_scale(log, found, [log.whole()]) }
  points = series.points(log, found, log.whole(), 1h, reading => reading.power)
  curve = chart.curve(points).draw("line power")
  var columns = found.activity.spikes.map(spike => chart.x(hour(log, spike.first)).round())
  columns.dedup()
  spikes = columns.map(x => spike_mark(x, area.top + 2.0))
  "{shading(chart, log, found)}{chart.frame("Power (W)", "h")}{curve}{spikes}"
}

pub fn temperature_trace(area: Area, log: TestLog, found: Analysis) -> Html {
  chart = Plot { area, across: hours_scale(log), up: temperature_scale(log, [log.whole()]) }
  curves = List.filled_by(log.shelf_names.size, shelf => {
    points = series.points(log, found, log.whole(), 1h, reading => reading.shelves[shelf])
    chart.curve(points).draw("line {shelf_class(shelf)}")
  })

  "{shading(chart, log, found)}{chart.frame("Shelf temperatures (°C)", "h")}{curves}"
}

// A block for each complete cycle.
pub fn cycle_strip(area: Area, log: TestLog, found: Analysis) -> Html {
  chart = Plot { area, across: hours_scale(log), up: Scale.around(0.0, 1.0) }
  var parts: List<Html> = [label(area.left - 8.0, area.bottom() - 3.0, "note end", "cycles")]
  for index, cycle in found.cycles {
    block = chart.band(hour(log, cycle.span.first), hour(log, cycle.span.end))
    parts.push(Area { ..block, width: block.width - 1.0 }.draw("solid {cycle_class(found, index)}"))
  }

  Html.join(parts)
}

fn shading(chart: Plot, log: TestLog, found: Analysis) -> List<Html> {
  var layers = Kind.all.map(kind => {
    spans = found.disturbances.filter(item => item.kind == kind).map(item => item.span)
    shade(chart, log, spans, kind.name)
  })

  if found.outcome is :measured(measurement) {
    layers.push(shade(chart, log, [measurement.span], "window"))
  }

  layers + stretch_bars(chart, log, found)
}

// Each bar lies along the plot's top, just outside it, so that it hides no shading or curve.
fn stretch_bars(chart: Plot, log: TestLog, found: Analysis) -> List<Html> {
  added = found.defrost_share else return []
  (height, gap) = (5.0, 1.0)
  stretches.measured(added.defrosts).map(stretch => {
    band = chart.band(hour(log, stretch.span.first), hour(log, stretch.span.end))
    Area { ..band, top: band.top - height - gap, height }.draw("solid stretch")
  })
}

fn shade(chart: Plot, log: TestLog, spans: [Span], class: Str) -> Html {
  chart.shade(spans.map(span => (hour(log, span.first), hour(log, span.end))), "band {class}")
}

fn hour(log: TestLog, reading: Size) -> F64 { log.readings[reading].time.float_seconds() / 3600.0 }

fn hours_scale(log: TestLog) -> Scale { Scale.up_to(hour(log, log.step_count()), 16.0) }

// A small triangle that points down, with the middle of its top at this position.
pub fn spike_mark(x: F64, y: F64) -> Html { path("solid power", "M{pixels(x - 5.0)} {y}h10l-5 9z") }
