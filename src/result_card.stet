// Draws the daily energy use, or why there's none, above the lab's limits.
import markup
import ./analysis { Analysis }
import ./logs { TestLog }
import ./plot { Area, label, path }
import ./report { Check }
import ./share { Share }
import ./stretches

const padding = 16.0

// The total goes below the limits, which belong with the steady figure.
const steady_height = 264.0
const total_height = 122.0

pub fn height(found: Analysis) -> F64 {
  if found.defrost_share is none { steady_height } else { steady_height + padding + total_height }
}

pub fn draw(area: Area, log: TestLog, found: Analysis) -> Html {
  rows = report.checks(found)
  table_rows = List.filled_by(rows.size, index => {
    check_row(area, area.top + 126.0 + 24.0 * F64(index), rows[index])
  })

  var cards: List<Html> = [verdict(Area { ..area, height: steady_height }, log, found)]
  if found.defrost_share is some(added) {
    below = Area { ..area, top: area.bottom() - total_height, height: total_height }
    cards.push(total_card(below, log, added))
  }

  "{area.heading("Daily energy use")}{cards}{table_rows}"
}

fn verdict(area: Area, log: TestLog, found: Analysis) -> Html {
  if found.outcome is :measured(measurement) {
    place = "Window: {report.place(log, measurement.span)}"
    card(area, "window", "{measurement.kwh_per_day} kWh/day", report.energy_caveat, place)
  } else {
    card(area, "unmet", "Not measured", "No window is stable enough:", report.shortfall(found))
  }
}

fn total_card(area: Area, log: TestLog, added: Share) -> Html {
  count = stretches.measured(added.defrosts).size
  measured = "Defrosts measured: {count} of {added.defrosts.size}"
  between = "Interval: {report.interval_summary(log, added.interval)}"
  top = match added.verdict {
    :total(total) =>
      card(area, "stretch", "{total.kwh_per_day} kWh/day", "total, {report.total_caveat}", measured)
    :no_total(lack) =>
      card(area, "unmet", "No total", "{report.total_caveat}: {lack.label}", measured)
  }

  "{top}{label(area.left + padding, area.top + 106.0, "note", between)}"
}

fn card(area: Area, class: Str, headline: Str, first_note: Str, second_note: Str) -> Html {
  left = area.left + padding
  Html.join([
    area.draw("card {class}"),
    label(left, area.top + 46.0, "figure {class}", headline),
    label(left, area.top + 70.0, "note", first_note),
    label(left, area.top + 88.0, "note", second_note),
  ])
}

fn check_row(area: Area, baseline: F64, item: Check) -> Html {
  class = if item.is_met { "" } else { "unmet" }
  Html.join([
    path("grid", "M{area.left + padding} {baseline - 16.5}H{area.right() - padding}"),
    label(area.left + padding, baseline, class, item.name),
    label(area.right() - 136.0, baseline, "end {class}", item.found),
    label(area.right() - padding, baseline, "note end", item.limit),
  ])
}
