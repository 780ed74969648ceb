// Axes and curves in SVG. Nothing here knows about refrigerators.
import markup

pub data Point { x: F64, y: F64 }

// The values that an axis shows, and the distance between its ticks.
pub data Scale { low: F64, high: F64, tick: F64 }

// A scale that shows `low` to `high` and ends on round numbers.
pub fn Scale.around(low: F64, high: F64) -> Scale {
  if low == high { return Scale.around(low - 1.0, high + 1.0) }
  tick = round_tick((high - low) / 6.0)
  Scale { low: (low / tick).floor() * tick, high: (high / tick).ceil() * tick, tick }
}

// A scale from 0 to exactly `high`.
pub fn Scale.up_to(high: F64, most_ticks: F64) -> Scale {
  Scale { low: 0.0, high, tick: round_tick(high / most_ticks) }
}

// The first of 1, 2, 5, 10, 20 and so on, or of their tenths, that reaches `least`.
fn round_tick(least: F64) -> F64 {
  unit = 10.0.pow(least.log10().floor())
  for multiple in [1.0, 2.0, 5.0] {
    if unit * multiple >= least { return unit * multiple }
  }

  unit * 10.0
}

// Each tick's value and label.
fn Scale.ticks(self) -> List<(F64, Text)> {
  count = ((@high - @low) / @tick + 1.001).floor().to_int() else panic("a scale has few ticks")
  places = (-@tick.log10() - 0.001).ceil().to_int_clamped(0, 15)
  List.filled_by(count, index => {
    value = ((@low / @tick).round() + F64(index)) * @tick
    (value, value.to_fixed(places))
  })
}

// How far along the axis a value is, from 0 to 1. One that's off the scale is drawn at its edge.
fn Scale.share(self, value: F64) -> F64 { ((value - @low) / (@high - @low)).clamp(0.0, 1.0) }

// A rectangle, in pixels.
pub data Area { left: F64, top: F64, width: F64, height: F64 }

pub fn Area.right(self) -> F64 { @left + @width }
pub fn Area.bottom(self) -> F64 { @top + @height }

// An area of the same width, further down.
pub fn Area.below(self, gap: F64, height: F64) -> Area {
  Area { ..self, top: @bottom() + gap, height }
}

pub fn Area.draw(self, class: Str) -> Html {
  "<rect class='{class}' x='{pixels(@left)}' y='{pixels(@top)}' width='{pixels(@width)}' height='{pixels(@height)}'/>\n"
}

pub fn Area.heading(self, title: Str) -> Html { label(@left, @top - 10.0, "heading", title) }

pub fn pixels(position: F64) -> F64 { (position * 10.0).round() / 10.0 }

pub fn label(x: F64, y: F64, class: Str, words: Str) -> Html {
  "<text class='{class}' x='{pixels(x)}' y='{pixels(y)}'>{words}</text>\n"
}

pub fn path(class: Str, steps: Str) -> Html { "<path class='{class}' d='{steps}'/>\n" }

pub data Plot { area: Area, across: Scale, up: Scale }

pub fn Plot.x(self, value: F64) -> F64 { @area.left + @across.share(value) * @area.width }
pub fn Plot.y(self, value: F64) -> F64 { @area.bottom() - @up.share(value) * @area.height }

// The title, the grid and the numbers on both axes.
pub fn Plot.frame(self, title: Str, across_unit: Str) -> Html {
  var parts: List<Html> = [@area.heading(title)]
  for (value, words) in @up.ticks() {
    parts.push(path("grid", "M{@area.left} {pixels(@y(value))}h{@area.width}"))
    parts.push(label(@area.left - 8.0, @y(value) + 4.0, "note end", words))
  }

  for (value, words) in @across.ticks() {
    parts.push(path("edge", "M{pixels(@x(value))} {@area.bottom()}v4"))
    parts.push(label(@x(value), @area.bottom() + 18.0, "note middle", "{words} {across_unit}"))
  }

  "{parts}{@area.draw("edge")}"
}

// The plot's full height between two values. It's never too thin to see.
pub fn Plot.band(self, from: F64, to: F64) -> Area {
  Area { ..@area, left: @x(from), width: max(@x(to) - @x(from), 2.0) }
}

// Shades each range, given in order. Bands that touch are drawn as one.
pub fn Plot.shade(self, ranges: [(F64, F64)], class: Str) -> Html {
  var bands = List<Area>()
  for (from, to) in ranges {
    next = @band(from, to)
    if bands.last() is some(previous) and next.left <= previous.right() {
      bands[bands.size - 1].width = next.right() - previous.left
    } else {
      bands.push(next)
    }
  }

  Html.join(bands.map(area => area.draw(class)))
}

// A line's unbroken parts, in pixels.
pub data Curve { strokes: List<List<Point>> }

// A line through points that are in order of x. A none breaks it, if that would show.
pub fn Plot.curve(self, points: [Point?]) -> Curve {
  Curve { strokes: @strokes(points).map(stroke => simplified(thinned(stroke))) }
}

pub fn Curve.draw(self, class: Str) -> Html {
  var steps = ""
  for stroke in @strokes {
    for index, point in stroke {
      position = "{pixels(point.x)} {pixels(point.y)}"

      // The stroke of no length makes a lone point show as a dot.
      steps += if index == 0 { "M{position}h0" } else { "L{position}" }
    }
  }

  path(class, steps)
}

// The unbroken parts of a curve, in pixels.
fn Plot.strokes(self, points: [Point?]) -> List<List<Point>> {
  var parts = List<List<Point>>()
  for piece in points.split_where(point => point is none) {
    placed = piece.filter_map(point => point.map(at => Point { x: @x(at.x), y: @y(at.y) }))
    if placed.is_empty() { continue }
    if parts.last() is some(previous) and placed[0].x - previous[previous.size - 1].x < 1.0 {
      parts[parts.size - 1] += placed
    } else {
      parts.push(placed)
    }
  }

  parts
}

// Keeps the first, highest, lowest and last point of each column of pixels. That bounds a curve's
// size and loses no peak.
fn thinned(points: [Point]) -> List<Point> {
  var kept = List<Point>()
  for column in points.chunks_by(point => point.x.floor()) {
    highest = column.find_min_by(point => point.y)
    lowest = column.find_max_by(point => point.y)
    for index, point in column {
      if index == 0 or index == column.size - 1 or index == highest or index == lowest {
        kept.push(point)
      }
    }
  }

  kept
}

const max_stray_pixels = 0.5

// Drops the points that a straight line would pass through anyway (Douglas and Peucker's method).
fn simplified(points: [Point]) -> List<Point> {
  if points.size <= 2 { return points }
  (from, to) = (points[0], points[points.size - 1])
  corner = points.find_max_by(point => point.distance_to(from, to)) else panic("there are points")
  if points[corner].distance_to(from, to) <= max_stray_pixels { return [from, to] }
  simplified(points[..corner + 1]) + simplified(points[corner..])[1..]
}

// The distance to the nearest point of a line segment.
pub fn Point.distance_to(self, from: Point, to: Point) -> F64 {
  (dx, dy) = (to.x - from.x, to.y - from.y)
  (x, y) = (@x - from.x, @y - from.y)
  along = if from == to { 0.0 } else { ((x * dx + y * dy) / (dx * dx + dy * dy)).clamp(0.0, 1.0) }
  (x - along * dx).hypot(y - along * dy)
}
