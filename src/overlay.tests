import ./log_file
import ./options { Options }
import ./sample
import ./sketches { opening, sketch, span, usual }

const square = Area { left: 0.0, top: 0.0, width: 100.0, height: 100.0 }

test "equal cycles are drawn exactly over one another, with the window's on top" {
  log = sketch("{opening}{usual.repeat(3)}####..D...{usual}")
  found = analysis.analyze(log, sketches.settings)
  for drawn in [power(square, log, found), temperatures(square, log, found)] {
    lines = drawn.text().lines().filter(line => line.contains("line overlaid"))
    expect lines.size == 4 and lines[0].contains("overlaid door")
    expect lines[1..].all(line => line == lines[0].replace("door", "window"))
  }
}

test "a very long cycle is cut off" {
  log = sketch("...{usual.repeat(3)}{".".repeat(50)}{usual}")
  found = analysis.analyze(log, sketches.settings)
  expect shown_spans(log, found) == [span(3, 12), span(13, 22), span(23, 38)]
}

test "the sample's cycles lose no detail" {
  log = log_file.parse(sample.csv())
  found = analysis.analyze(log, Options { ignore: [], max_step: none }.settings(log))
  (area, spans) = (Area { ..square, width: 356.0, height: 264.0 }, shown_spans(log, found))
  watts = Plot { area, across: minutes_scale(found), up: series.power_scale(log, found, spans) }
  degrees = Plot { ..watts, up: series.temperature_scale(log, spans) }
  drawn = power(area, log, found).text() + temperatures(area, log, found).text()
  for cycle, shown in spans {
    class = "line overlaid {colors.cycle_class(found, cycle)}"
    powers = series.points(log, found, shown, 1m, reading => reading.power)
    expect drawn.contains(watts.curve(powers).draw(class).text())
    for shelf in 0..log.shelf_names.size {
      points = series.points(log, found, shown, 1m, reading => reading.shelves[shelf])
      expect drawn.contains(degrees.curve(points).draw(class).text())
    }
  }
}
