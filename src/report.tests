import ./log_file
import ./picture
import ./sketches { defrosted, opening, side, sketch, usual }

fn report_of(log: TestLog) -> Text { text(log, analysis.analyze(log, sketches.settings)) }

test "a measured log shows its window, its limits and its energy" {
  var log = sketch("{opening}####..D...{usual.repeat(4)}^.")
  log.readings[31].power = 18.48  // This lifts the middle cycle's mean by 4 percent.
  log.readings[31].shelves = [4.9]
  log.readings[41].power = 6.12  // This lifts the last cycle's by 1 percent.
  log.readings[41].shelves = [3.8]
  expect report_of(log) == """
    Log      58 readings over 0.95 h
    Shelves  top
    Cycles   4 complete, 3 undisturbed
    Events   0 defrosts, 1 door opening, 0 gaps in the data, 1 power spike
    Window   0.27 h to 0.77 h, lines 18 to 48
             cycles                     3  (at least 2)
             length                0.50 h  (at least 0.17 h)
             power spread         4.000 %  (at most 5 %)
             power drift          1.000 %  (at most 2 %)
             temperature spread   0.110 K  (at most 0.5 K)
             temperature drift    0.020 K  (at most 0.2 K)
    Energy   1.005 kWh/day (steady state, without defrosts)

    """
}

test "a log with no window gets a reason and no energy figure" {
  (marks, reason) = each(
    ("{opening}####......####.", "the longest steady run is too short"),
    ("{opening}####..?...####.", "every cycle is disturbed"),
    ("{opening}####......", "no complete cycle was found"),
  )
  printed = report_of(sketch(marks))
  expect printed.contains("Window   none is stable enough: {reason}\n")
  expect not printed.contains("Energy") and not printed.contains("kWh")
}

test "the limit that the closest run misses is marked" {
  found = analysis.analyze(sketch("{opening}{usual}{usual}"), sketches.settings)
  expect checks(found).filter(item => not item.is_met).map(item => item.name) == ["cycles"]
  expect check_rows(found).contains("1  (at least 2)  NOT MET\n")
}

test "the temperature rows show whichever shelf varies most" {
  var readings = sketch("{opening}{usual.repeat(4)}").readings
  for edit reading in readings { reading.shelves = [4, 4, 4] }
  readings[21].shelves[each(0..3)] = 4.9  // This lifts the middle cycle's mean by 0.09 K.
  printed = report_of(TestLog { shelf_names: ["a", "b", "c"], readings })
  expect printed.contains("temperature spread   0.090 K")
  expect printed.contains("temperature drift    0.000 K")
}

fn report_with_defrosts(log: TestLog) -> Text {
  text(log, analysis.analyze(log, sketches.with_defrosts()))
}

test "the defrosts' rows follow the energy" {
  log = sketch("{opening}{side}{defrosted}{side}{defrosted}{usual}")
  expect report_with_defrosts(log) == report_of(log) + """
    Means    41.200 W, top 4.000 °C
    Defrost  0.60 h, line 38: 21.6 Wh extra in lines 28 to 58
    Defrost  1.43 h, line 88: not measured (not settled after)
    Interval 0.83 h (mean of 1)
    Total    1.610 kWh/day (with defrosts)
    Means    67.080 W, top 4.000 °C

    """
}

test "with no window, asking for the defrosts changes nothing" {
  log = sketch("{opening}{usual}{defrosted}{usual}{usual}")
  expect report_with_defrosts(log) == report_of(log)
}

test "the means name each shelf in order, without its control characters" {
  var readings = sketch("{opening}{side}{usual}").readings
  for edit reading in readings { reading.shelves = [4, -18.5] }
  printed = report_with_defrosts(TestLog { shelf_names: ["top\n", "freezer"], readings })
  top = printf.replace_control_chars("top\n")
  expect printed.contains("\nMeans    41.200 W, {top} 4.000 °C, freezer -18.500 °C\n")
}

test "halves go up, and zero has no minus sign" {
  (milliwatt_hours, words) =
    each((50, "0.1"), (49, "0.0"), (-1, "0.0"), (-50, "0.0"), (-51, "-0.1"), (-150, "-0.1"))
  expect "{watt_hours(milliwatt_hours * 3_600_000_000)}" == words
  expect [450s, 3618s, 3618s - 1us].map(time => hours(time)) == ["0.13 h", "1.01 h", "1.00 h"]
}

type Count = Int where 1 <= it <= 1000

test "every time in the report and the picture has its half going up" (drawn: Count) {
  // A step is an odd number of 0.005 h, so any odd number of steps ends in a half.
  odd = 2 * drawn - 1
  step = 18s * odd
  cycle = "#########........"
  log = sketch("{cycle.repeat(each(4, 5))}{cycle[..11]}", step)
  settings = analysis.Settings {
    ..sketches.settings,
    sensitivity: disturbances.Sensitivity { ..sketches.sensitivity, max_step: step },
    limits: window.Limits { ..sketches.settings.limits, min_length: step * 7 },
  }

  found = analysis.analyze(log, settings)
  end = log.step_count() - 10
  [whole, from, to, length, least] = [end + 10, 17, end, end - 17, 7].map(
    steps => "{Hundredths.units((steps * odd + 1) / 2)} h"
  ) else panic("there are five")
  expect text(log, found).contains(" readings over {whole}\n")
  for shown in [text(log, found), picture.svg("halves", log, found)] {
    expect ["{from} to {to}", length, "at least {least}"].all(words => shown.contains(words))
  }
}

test "the interval says where it came from" {
  log = sketch("....", step: 1h)
  pairs: List<Span> = [sketches.span(0, 1), sketches.span(1, 3)]
  expect interval_summary(log, :mean_of(pairs)) == "1.50 h (mean of 2)"
  expect interval_summary(log, :given(12h)) == "12.00 h (given)"
  expect interval_summary(log, :uneven(pairs[0], pairs[1])) == "uneven (1.00 h to 2.00 h)"
  expect interval_summary(log, :unknown) == "unknown"
}

fn cycle_rows_of(log: TestLog) -> Text { cycle_rows(log, analysis.analyze(log, sketches.settings)) }

test "a cycle's row has its figures, unless it's disturbed" {
  expect cycle_rows_of(sketch("{opening}{usual}{defrosted}{side}####.")) == """
    Cycle    1: lines 8 to 18, 10.0 min, 41.200 W, 0.989 kWh/day, top 4.000 °C (undisturbed)
    Cycle    2: lines 18 to 36, 18.0 min (defrost, recovery)
    Cycle    3: lines 36 to 48, 12.0 min (recovery)
    Cycle    4: lines 48 to 58, 10.0 min, 41.200 W, 0.989 kWh/day, top 4.000 °C (in window)
    Cycle    5: lines 58 to 68, 10.0 min, 41.200 W, 0.989 kWh/day, top 4.000 °C (in window)

    """
}

test "with no complete cycle, nothing is listed" {
  expect cycle_rows_of(sketch("{opening}{usual}")) == ""
}

test "a cycle's lines are the file's, and a shelf's name can't break its row" {
  csv = sketches.csv_of(sketch("{opening}{usual}####."))
    .replace("top", "\"top\nshelf\"")
    .replace("\n600,", "\n\n600,")
  name = printf.replace_control_chars("top\nshelf")
  expect cycle_rows_of(log_file.parse(csv)) == """
    Cycle    1: lines 9 to 20, 10.0 min, 41.200 W, {name} 4.000 °C (undisturbed)

    """
}
