fn labels(scale: Scale) -> Text { scale.ticks().map(tick => tick.1).join(" ") }

test "a scale ends on round numbers" {
  expect labels(Scale.around(0.0, 213.0)) == "0 50 100 150 200 250"
  expect labels(Scale.around(-0.25, 0.3)) == "-0.3 -0.2 -0.1 0.0 0.1 0.2 0.3"
  expect labels(Scale.around(4.0, 4.0)) == "3.0 3.5 4.0 4.5 5.0"
  expect labels(Scale.up_to(72.0, 4.0)) == "0 20 40 60"
}

const square = Plot {
  area: Area { left: 0.0, top: 0.0, width: 10.0, height: 10.0 },
  across: Scale { low: 0.0, high: 10.0, tick: 5.0 },
  up: Scale { low: 0.0, high: 10.0, tick: 5.0 },
}

test "a curve breaks at a missing point, and stays inside its plot" {
  points: List<Point?> = [
    Point { x: 0.0, y: 1.0 },
    Point { x: 2.0, y: 99.0 },
    none,
    Point { x: 5.0, y: 5.0 },
  ]
  expect square.curve(points).draw("line").text().contains("M0 9h0L2 0M5 5h0")
}

test "thinning keeps a peak that's one point wide" {
  points =
    List.filled_by(1000, at => Point { x: F64(at) / 500.0, y: if at == 123 { 9.0 } else { 1.0 } })
  expect thinned(points).map(point => point.y) == [1.0, 9.0, 1.0, 1.0, 1.0]
}

test "simplifying keeps only the corners" {
  heights = [0.0, 0.1, 0.0, 9.0, 0.0, 0.0, 0.2, 0.0]
  points = List.filled_by(heights.size, at => Point { x: F64(at) * 5.0, y: heights[at] })
  expect simplified(points).map(point => point.x) == [0.0, 10.0, 15.0, 20.0, 35.0]
}
