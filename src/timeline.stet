// Draws the whole log against time, with the window and the disturbances shaded.
import markup
import ./analysis { Analysis }
import ./disturbances { Kind }
import ./logs { Reading, Span, TestLog, Thousandths }
import ./plot { Area, Plot, Point, Scale, label, path, pixels }
import ./stretches

const shelf_colors = 6  // as many as style.html has

pub fn shelf_class(shelf: Size) -> Text { "shelf{shelf % shelf_colors}" }

// The class that colors a cycle by what became of it, or by whatever disturbed it first.
pub fn cycle_class(found: Analysis, cycle: Size) -> Text {
  if found.is_in_window(cycle) { return "window" }
  match found.cycles[cycle].condition {
    :clean(_) => "outside"
    :disturbed(kinds) => kinds[0].name
  }
}

// One value of each reading in a span, against the time since the span began, counted in `unit`.
// There's a none wherever the value or a whole row is missing.
pub fn series(
  log: TestLog,
  found: Analysis,
  span: Span,
  unit: Duration,
  value: fn(Reading) -> Thousandths?,
) -> List<Point?> {
  var points = List<Point?>()
  for at in span.first..=span.end {
    if at > span.first and log.is_gap(at - 1, found.settings.sensitivity.max_step) {
      points.push(none)
    }

    x = log.duration(Span { first: span.first, end: at }).float_seconds() / unit.float_seconds()
    points.push(value(log.readings[at]).map(y => Point { x, y: F64(y) }))
  }

  points
}

pub fn power_trace(area: Area, log: TestLog, found: Analysis) -> Html {
  chart = Plot { area, across: hours_scale(log), up: power_scale(log, found, [log.whole()]) }
  points = series(log, found, log.whole(), 1h, reading => reading.power)
  curve = chart.curve(points).draw("line power")
  var columns = found.activity.spikes.map(spike => chart.x(hour(log, spike.first)).round())
  columns.dedup()
  spikes = columns.map(x => spike_mark(x, area.top + 2.0))
  "{shading(chart, log, found)}{chart.frame("Power (W)", "h")}{curve}{spikes}"
}

// Surges are left out, since one inrush reading could flatten all the rest.
pub fn power_scale(log: TestLog, found: Analysis, spans: [Span]) -> Scale {
  var highest = F64(found.settings.signature.compressor_power)
  for span in spans {
    for step in span.first..span.end {
      if found.activity.loads[step] is not :surge and log.readings[step].power is some(power) {
        highest = max(highest, F64(power))
      }
    }
  }

  Scale.around(0.0, highest * 1.05)
}

pub fn temperature_trace(area: Area, log: TestLog, found: Analysis) -> Html {
  chart = Plot { area, across: hours_scale(log), up: temperature_scale(log, [log.whole()]) }
  curves = List.filled_by(log.shelf_names.size, shelf => {
    points = series(log, found, log.whole(), 1h, reading => reading.shelves[shelf])
    chart.curve(points).draw("line {shelf_class(shelf)}")
  })

  "{shading(chart, log, found)}{chart.frame("Shelf temperatures (°C)", "h")}{curves}"
}

pub fn temperature_scale(log: TestLog, spans: [Span]) -> Scale {
  var lowest = F64.infinity(), highest = -F64.infinity()
  for span in spans {
    for reading in log.readings[span.first..span.end + 1] {
      for shelf in reading.shelves {
        degrees = F64(shelf else continue)
        (lowest, highest) = (min(lowest, degrees), max(highest, degrees))
      }
    }
  }

  if lowest <= highest { Scale.around(lowest, highest) } else { Scale.around(0.0, 0.0) }
}

// A block for each complete cycle.
pub fn cycle_strip(area: Area, log: TestLog, found: Analysis) -> Html {
  chart = Plot { area, across: hours_scale(log), up: Scale.around(0.0, 1.0) }
  var parts: List<Html> = [label(area.left - 8.0, area.bottom() - 3.0, "note end", "cycles")]
  for index, cycle in found.cycles {
    block = chart.band(hour(log, cycle.span.first), hour(log, cycle.span.end))
    parts.push(Area { ..block, width: block.width - 1.0 }.draw("solid {cycle_class(found, index)}"))
  }

  Html.join(parts)
}

fn shading(chart: Plot, log: TestLog, found: Analysis) -> List<Html> {
  var layers = Kind.all.map(kind => {
    spans = found.disturbances.filter(item => item.kind == kind).map(item => item.span)
    shade(chart, log, spans, kind.name)
  })

  if found.outcome is :measured(measurement) {
    layers.push(shade(chart, log, [measurement.span], "window"))
  }

  layers + stretch_bars(chart, log, found)
}

// Each bar lies along the plot's top, just outside it, so that it hides no shading or curve.
fn stretch_bars(chart: Plot, log: TestLog, found: Analysis) -> List<Html> {
  added = found.defrost_share else return []
  stretches.measured(added.defrosts).map(stretch => {
    band = chart.band(hour(log, stretch.span.first), hour(log, stretch.span.end))
    Area { ..band, top: band.top - 6.0, height: 5.0 }.draw("solid stretch")
  })
}

fn shade(chart: Plot, log: TestLog, spans: [Span], class: Str) -> Html {
  chart.shade(spans.map(span => (hour(log, span.first), hour(log, span.end))), "band {class}")
}

fn hour(log: TestLog, reading: Size) -> F64 { log.readings[reading].time.float_seconds() / 3600.0 }

fn hours_scale(log: TestLog) -> Scale { Scale.up_to(hour(log, log.step_count()), 16.0) }

fn spike_mark(x: F64, y: F64) -> Html { path("solid power", "M{pixels(x - 5.0)} {y}h10l-5 9z") }

pub fn legend(left: F64, baseline: F64, found: Analysis) -> Html {
  var entries: List<(Str, Str)> = [("window", "measuring window"), ("outside", "other cycles")]
  if found.defrost_share is not none { entries.insert(1, ("stretch", "measured defrost stretch")) }
  var parts = List<Html>(), x = left
  for (class, words) in entries + Kind.all.map(kind => (kind.name, kind.legend_label)) {
    parts.push(legend_entry(x, baseline, class, words))
    x += entry_width(words)
  }

  "{parts}{spike_mark(x + 6.0, baseline - 9.0)}{label(x + 18.0, baseline, "note", "power spike")}"
}

// The entries shrink if there are too many for the row.
pub fn shelf_legend(area: Area, log: TestLog) -> Html {
  var parts = List<Html>(), x = 0.0
  for shelf, name in log.shelf_names {
    parts.push(legend_entry(x, 0.0, shelf_class(shelf), name))
    x += entry_width(name)
  }

  "<g transform='translate({area.left} {area.bottom()}) scale({min(area.width / x, 1.0)})'>{parts}</g>\n"
}

fn legend_entry(x: F64, baseline: F64, class: Str, words: Str) -> Html {
  swatch = Area { left: x, top: baseline - 10.0, width: 12.0, height: 12.0 }
  "{swatch.draw("solid {class}")}{label(x + 18.0, baseline, "note", words)}"
}

// An estimate, since the viewer picks the font.
fn entry_width(words: Str) -> F64 { 40.0 + 6.2 * F64(words.char_count()) }
