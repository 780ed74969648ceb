// Lays out the SVG. Its colors and fonts are in style.html.
import markup
import ./analysis { Analysis }
import ./legends
import ./logs { TestLog }
import ./overlay
import ./plot { Area, label }
import ./report
import ./result_card
import ./timeline

const style: Html = embed "style.html"

// These are in pixels. The left margin is wider, since it holds the numbers on the axes.
const page_width = 1280.0
const left_margin = 64.0
const right_margin = 36.0
const bottom_margin = 42.0
const inner_width = page_width - left_margin - right_margin

const title_baseline = 44.0
const summary_baseline = title_baseline + 24.0
const legend_baseline = summary_baseline + 30.0

// The gap below a trace holds its hours. The other gaps hold the heading of what comes next.
const hours_gap = 30.0

const power_area = Area {
  left: left_margin,
  top: legend_baseline + 42.0,
  width: inner_width,
  height: 190.0,
}

const strip_area = power_area.below(gap: hours_gap, height: 14.0)
const temperature_area = strip_area.below(gap: 46.0, height: 170.0)
const shelf_legend_area = temperature_area.below(gap: hours_gap, height: legends.swatch_size)

pub fn svg(name: Str, log: TestLog, found: Analysis) -> Text {
  panels = shelf_legend_area.below(gap: 52.0, height: result_card.height(found))
  page = Area { left: 0.0, top: 0.0, width: page_width, height: panels.bottom() + bottom_margin }
  summary = "Cycles: {report.cycle_summary(found)}. Events: {report.event_summary(found)}."
  parts: List<Html> = [
    page.draw("paper"),
    label(left_margin, title_baseline, "title", "Refrigerator cycles: {name}"),
    label(left_margin, summary_baseline, "", summary),
    legends.events(left_margin, legend_baseline, found),
    timeline.power_trace(power_area, log, found),
    timeline.cycle_strip(strip_area, log, found),
    timeline.temperature_trace(temperature_area, log, found),
    legends.shelves(shelf_legend_area, log),
    overlay.power(panel(panels, 0), log, found),
    overlay.temperatures(panel(panels, 1), log, found),
    result_card.draw(panel(panels, 2), log, found),
  ]
  picture: Html = """
    <svg xmlns="http://www.w3.org/2000/svg" width="{page.width}" height="{page.height}" viewBox="0 0 {page.width} {page.height}">
    {style}{parts}</svg>

    """
  picture.xml()
}

// One of the three equal panels that share the row along the bottom.
fn panel(row: Area, position: Int) -> Area {
  gap = 56.0
  width = (row.width - 2.0 * gap) / 3.0
  Area { ..row, left: row.left + (width + gap) * F64(position), width }
}
