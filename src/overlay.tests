import ./sketches { opening, sketch, span }

const plain = "####......"
const square = Area { left: 0.0, top: 0.0, width: 100.0, height: 100.0 }

test "equal cycles are drawn exactly over one another, with the window's on top" {
  log = sketch("{opening}{plain.repeat(3)}####..D...{plain}")
  found = analysis.analyze(log, sketches.settings)
  for drawn in [power(square, log, found), temperatures(square, log, found)] {
    lines = drawn.text().lines().filter(line => line.contains("line overlaid"))
    expect lines.size == 4 and lines[0].contains("overlaid door")
    expect lines[1..].all(line => line == lines[0].replace("door", "window"))
  }
}

test "a very long cycle is cut off" {
  log = sketch("...{plain.repeat(3)}{".".repeat(50)}{plain}")
  found = analysis.analyze(log, sketches.settings)
  expect shown_spans(log, found) == [span(3, 12), span(13, 22), span(23, 38)]
}
