// Lays out the SVG. Its colors and fonts are in style.html.
import markup
import ./analysis { Analysis }
import ./legends
import ./logs { TestLog }
import ./overlay
import ./plot { Area, label }
import ./report
import ./result_card
import ./timeline

const style: Html = embed "style.html"

const margin = 64.0
const inner_width = 1180.0

pub fn svg(name: Str, log: TestLog, found: Analysis) -> Text {
  panel_height = result_card.height(found)
  page = Area { left: 0.0, top: 0.0, width: 1280.0, height: 726.0 + panel_height }
  summary = "Cycles: {report.cycle_summary(found)}. Events: {report.event_summary(found)}."
  parts: List<Html> = [
    page.draw("paper"),
    label(margin, 44.0, "title", "Refrigerator cycles: {name}"),
    label(margin, 68.0, "", summary),
    legends.events(margin, 98.0, found),
    timeline.power_trace(row(140.0, 190.0), log, found),
    timeline.cycle_strip(row(360.0, 14.0), log, found),
    timeline.temperature_trace(row(420.0, 170.0), log, found),
    legends.shelves(row(620.0, 12.0), log),
    overlay.power(panel(0, panel_height), log, found),
    overlay.temperatures(panel(1, panel_height), log, found),
    result_card.draw(panel(2, panel_height), log, found),
  ]
  picture: Html = """
    <svg xmlns="http://www.w3.org/2000/svg" width="{page.width}" height="{page.height}" viewBox="0 0 {page.width} {page.height}">
    {style}{parts}</svg>

    """
  picture.xml()
}

fn row(top: F64, height: F64) -> Area { Area { left: margin, top, width: inner_width, height } }

// One of the three panels along the bottom.
fn panel(position: Int, height: F64) -> Area {
  Area { left: margin + 412.0 * F64(position), top: 684.0, width: 356.0, height }
}
