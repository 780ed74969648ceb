// Draws the daily energy use, or why there's none, above the lab's limits.
import markup
import ./analysis { Analysis }
import ./logs { TestLog }
import ./plot { Area, label, path }
import ./report { Check }

const padding = 16.0

pub fn draw(area: Area, log: TestLog, found: Analysis) -> Html {
  rows = report.checks(found)
  table_rows = List.filled_by(rows.size, index => {
    check_row(area, area.top + 126.0 + 24.0 * F64(index), rows[index])
  })

  "{area.heading("Daily energy use")}{verdict(area, log, found)}{table_rows}"
}

fn verdict(area: Area, log: TestLog, found: Analysis) -> Html {
  if found.outcome is :measured(measurement) {
    place = "Window: {report.place(log, measurement.span)}"
    card(area, "window", "{measurement.kwh_per_day} kWh/day", report.energy_caveat, place)
  } else {
    card(area, "unmet", "Not measured", "No window is stable enough:", report.shortfall(found))
  }
}

fn card(area: Area, class: Str, headline: Str, first_note: Str, second_note: Str) -> Html {
  left = area.left + padding
  Html.join([
    area.draw("card {class}"),
    label(left, area.top + 46.0, "figure {class}", headline),
    label(left, area.top + 70.0, "note", first_note),
    label(left, area.top + 88.0, "note", second_note),
  ])
}

fn check_row(area: Area, baseline: F64, item: Check) -> Html {
  class = if item.is_met { "" } else { "unmet" }
  Html.join([
    path("grid", "M{area.left + padding} {baseline - 16.5}H{area.right() - padding}"),
    label(area.left + padding, baseline, class, item.name),
    label(area.right() - 136.0, baseline, "end {class}", item.found),
    label(area.right() - padding, baseline, "note end", item.limit),
  ])
}
