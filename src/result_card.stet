// Draws the daily energy use, or why there's none, above the lab's limits.
import markup
import ./analysis { Analysis }
import ./logs { TestLog }
import ./plot { Area, label, path }
import ./report { Check }
import ./share { Share }
import ./stretches

const padding = 16.0

// Baselines are measured from the top of their card.
const headline_baseline = 46.0
const note_baseline = headline_baseline + 24.0
const note_spacing = 18.0

// The steady figure's card has two notes, and then a row for each of the lab's six limits.
const row_spacing = 24.0
const first_row_baseline = note_baseline + note_spacing + 38.0
const steady_height = first_row_baseline + 5.0 * row_spacing + 18.0

// The total's card goes below that, and has a third note for the interval.
const interval_baseline = note_baseline + 2.0 * note_spacing
const total_height = interval_baseline + padding

// The room at the right of a row for its limit.
const limit_width = 120.0

pub fn height(found: Analysis) -> F64 {
  if found.defrost_share is none { steady_height } else { steady_height + padding + total_height }
}

pub fn draw(area: Area, log: TestLog, found: Analysis) -> Html {
  rows = report.checks(found)
  table_rows = List.filled_by(rows.size, index => {
    check_row(area, area.top + first_row_baseline + row_spacing * F64(index), rows[index])
  })

  var cards: List<Html> = [verdict(Area { ..area, height: steady_height }, log, found)]
  if found.defrost_share is some(added) {
    below = Area { ..area, top: area.bottom() - total_height, height: total_height }
    cards.push(total_card(below, log, added))
  }

  "{area.heading("Daily energy use")}{cards}{table_rows}"
}

fn verdict(area: Area, log: TestLog, found: Analysis) -> Html {
  if found.outcome is :measured(measurement) {
    place = "Window: {report.place(log, measurement.span)}"
    card(area, "window", "{measurement.kwh_per_day} kWh/day", report.energy_caveat, place)
  } else {
    card(area, "unmet", "Not measured", "No window is stable enough:", report.shortfall(found))
  }
}

fn total_card(area: Area, log: TestLog, added: Share) -> Html {
  count = stretches.measured(added.defrosts).size
  measured = "Defrosts measured: {count} of {added.defrosts.size}"
  between = "Interval: {report.interval_summary(log, added.interval)}"
  top = match added.verdict {
    :total(total) =>
      card(area, "stretch", "{total.kwh_per_day} kWh/day", "total, {report.total_caveat}", measured)
    :no_total(lack) =>
      card(area, "unmet", "No total", "{report.total_caveat}: {lack.label}", measured)
  }

  "{top}{label(area.left + padding, area.top + interval_baseline, "note", between)}"
}

fn card(area: Area, class: Str, headline: Str, first_note: Str, second_note: Str) -> Html {
  left = area.left + padding
  Html.join([
    area.draw("card {class}"),
    label(left, area.top + headline_baseline, "figure {class}", headline),
    label(left, area.top + note_baseline, "note", first_note),
    label(left, area.top + note_baseline + note_spacing, "note", second_note),
  ])
}

fn check_row(area: Area, baseline: F64, item: Check) -> Html {
  class = if item.is_met { "" } else { "unmet" }
  Html.join([
    path("grid", "M{area.left + padding} {baseline - 16.5}H{area.right() - padding}"),
    label(area.left + padding, baseline, class, item.name),
    label(area.right() - padding - limit_width, baseline, "end {class}", item.reached),
    label(area.right() - padding, baseline, "note end", item.limit),
  ])
}
