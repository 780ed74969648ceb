// Reports on logs with defrosts, spikes or door openings, and with the options that judge them.
import server/scenarios
import ../logs { Celsius, Watts }
import ../sketches { Cabinet, csv_of, lab, lab_csv, lab_log, sketch, usual }
import ./expected { expect_report, half_hour, two_cycles, window_rows, with_list }

test "the cycle after a defrost that a gap hides isn't measured" with scenarios {
  marks = "{usual}^^___...++++......{usual.repeat(3)}####.."
  expect_report(lab_csv(marks), half_hour, 0, """
    Log      61 readings over 1.05 h
    Shelves  shelf
    Cycles   4 complete, 3 undisturbed
    Events   0 defrosts, 0 door openings, 1 gap in the data, 0 power spikes
    Window   0.47 h to 0.97 h, lines 27 to 57
    {window_rows(3, "0.50", :half_hour)}

    """)
}

test "a gap that's too short to hide a defrost costs no later cycle" with scenarios {
  marks = "{usual}^^__...++++......{usual.repeat(3)}####.."
  expect_report(lab_csv(marks), half_hour, 0, """
    Log      61 readings over 1.03 h
    Shelves  shelf
    Cycles   4 complete, 4 undisturbed
    Events   0 defrosts, 0 door openings, 1 gap in the data, 0 power spikes
    Window   0.28 h to 0.95 h, lines 17 to 57
    {window_rows(4, "0.67", :half_hour, kwh: "0.895", percent: "1.075")}

    """)
}

test "the recovery after blank power cells lasts while runs are long" with scenarios {
  long = "######........."
  marks = "{usual}?????...{long}{long}{usual.repeat(3)}####.."
  expect_report(lab_csv(marks), half_hour, 0, """
    Log      84 readings over 1.38 h
    Shelves  shelf
    Cycles   5 complete, 3 undisturbed
    Events   0 defrosts, 0 door openings, 1 gap in the data, 0 power spikes
    Window   0.80 h to 1.30 h, lines 50 to 80
    {window_rows(3, "0.50", :half_hour)}

    """)
}

test "the first cycle of a log that begins in a defrost isn't measured" with scenarios {
  marks = "^^^^...++++......{usual.repeat(3)}####.."
  expect_report(lab_csv(marks), half_hour, 0, """
    Log      53 readings over 0.87 h
    Shelves  shelf
    Cycles   4 complete, 3 undisturbed
    Events   0 defrosts, 0 door openings, 0 gaps in the data, 0 power spikes
    Window   0.28 h to 0.78 h, lines 19 to 49
    {window_rows(3, "0.50", :half_hour)}

    """)
}

test "a log that begins early in a run loses no cycle" with scenarios {
  marks = "{usual.repeat(4)}####.."
  expect_report(lab_csv(marks), half_hour, 0, """
    Log      46 readings over 0.75 h
    Shelves  shelf
    Cycles   3 complete, 3 undisturbed
    Events   0 defrosts, 0 door openings, 0 gaps in the data, 0 power spikes
    Window   0.17 h to 0.67 h, lines 12 to 42
    {window_rows(3, "0.50", :half_hour)}

    """)
}

// Eighteen minutes, in steps of 30 s.
const long_cycle: Text = "#".repeat(24) + ".".repeat(12)

test "four spikes in a run are no defrost, and add no cycle" with scenarios {
  var log = lab_log("{long_cycle.repeat(4)}########..", 30s)
  for at, edit reading in log.readings[78..94] {
    reading.power = if at % 4 == 0 { 150 } else { 70 }
  }

  expect_report(csv_of(log), half_hour, 0, """
    Log      154 readings over 1.28 h
    Shelves  shelf
    Cycles   3 complete, 3 undisturbed
    Events   0 defrosts, 0 door openings, 0 gaps in the data, 4 power spikes
    Window   0.30 h to 1.20 h, lines 38 to 146
    {window_rows(3, "0.90", :half_hour, kwh: "1.456")}

    """)
}

test "pulses that add up to exactly half of --min-defrost are a defrost" with scenarios {
  defrosted = "{long_cycle}{"^...".repeat(5)}"
  marks = "{defrosted}{long_cycle.repeat(4)}########.."
  expect_report(lab_csv(marks, 30s), half_hour, 0, """
    Log      210 readings over 1.74 h
    Shelves  shelf
    Cycles   4 complete, 3 undisturbed
    Events   1 defrost, 0 door openings, 0 gaps in the data, 0 power spikes
    Window   0.77 h to 1.67 h, lines 94 to 202
    {window_rows(3, "0.90", :half_hour, kwh: "1.456")}

    """)
}

test "a door opening is seen in steps that don't add up to --door-time" with scenarios {
  var log = lab_log("{usual.repeat(4)}####.hhh..{usual.repeat(2)}####..", 60_001ms)
  log.readings[46].shelves = [5.6]
  expect_report(csv_of(log), two_cycles, 0, """
    Log      76 readings over 1.25 h
    Shelves  shelf
    Cycles   6 complete, 5 undisturbed
    Events   0 defrosts, 1 door opening, 0 gaps in the data, 0 power spikes
    Window   0.17 h to 0.67 h, lines 12 to 42
    {window_rows(3, "0.50")}

    """)
}

test "1.25 K in 150 s is a door opening, and 1.249 K isn't" with scenarios {
  var log = lab_log("{usual.repeat(8)}####..", 75s)
  for at in [25, 27, 55, 57] { log.readings[at].shelves = [4.625] }
  log.readings[26].shelves = [5.249]
  log.readings[56].shelves = [5.25]
  figures = "12.5 min, 37.200 W, 0.893 kWh/day"
  expect_report(csv_of(log), with_list, 0, """
    Log      86 readings over 1.77 h
    Shelves  shelf
    Cycles   7 complete, 6 undisturbed
    Events   0 defrosts, 1 door opening, 0 gaps in the data, 0 power spikes
    Window   0.21 h to 1.04 h, lines 12 to 52
             cycles                     4  (at least 2)
             length                0.83 h  (at least 0.33 h)
             power spread         0.000 %  (at most 5 %)
             power drift          0.000 %  (at most 2 %)
             temperature spread   0.250 K  (at most 0.5 K)
             temperature drift    0.000 K  (at most 0.2 K)
    Energy   0.893 kWh/day (steady state, without defrosts)
    Cycle    1: lines 12 to 22, {figures}, shelf 4.000 °C (in window)
    Cycle    2: lines 22 to 32, {figures}, shelf 4.250 °C (in window)
    Cycle    3: lines 32 to 42, {figures}, shelf 4.000 °C (in window)
    Cycle    4: lines 42 to 52, {figures}, shelf 4.000 °C (in window)
    Cycle    5: lines 52 to 62, 12.5 min (door opening)
    Cycle    6: lines 62 to 72, {figures}, shelf 4.000 °C (undisturbed)
    Cycle    7: lines 72 to 82, {figures}, shelf 4.000 °C (undisturbed)

    """)
}

test "a small cabinet is measured by its own levels and margin" with scenarios {
  small = Cabinet { ..lab, idle: 1, compressor: 20, heater: 60 }
  marks = "{usual.repeat(3)}^^^..######....#####.....{usual.repeat(3)}####.."
  levels = "--compressor-power 10 --heater-power 50 --min-defrost 3m --recovery-margin 25"
  expect_report(csv_of(sketch(marks, cabinet: small)), "{with_list} {levels}", 0, """
    Log      91 readings over 1.50 h
    Shelves  shelf
    Cycles   7 complete, 5 undisturbed
    Events   1 defrost, 0 door openings, 0 gaps in the data, 0 power spikes
    Window   0.92 h to 1.42 h, lines 57 to 87
    {window_rows(3, "0.50", kwh: "0.206")}
    Cycle    1: lines 12 to 22, 10.0 min, 8.600 W, 0.206 kWh/day, shelf 4.000 °C (undisturbed)
    Cycle    2: lines 22 to 37, 15.0 min (defrost, recovery)
    Cycle    3: lines 37 to 47, 10.0 min (recovery)
    Cycle    4: lines 47 to 57, 10.0 min, 10.500 W, 0.252 kWh/day, shelf 4.000 °C (undisturbed)
    Cycle    5: lines 57 to 67, 10.0 min, 8.600 W, 0.206 kWh/day, shelf 4.000 °C (in window)
    Cycle    6: lines 67 to 77, 10.0 min, 8.600 W, 0.206 kWh/day, shelf 4.000 °C (in window)
    Cycle    7: lines 77 to 87, 10.0 min, 8.600 W, 0.206 kWh/day, shelf 4.000 °C (in window)

    """)
}

test "a cabinet that's slowly warming is measured by the lab's own limits" with scenarios {
  // These have an item for each ten minutes.
  watts: List<Watts> = [90, 90, 93, 96, 99, 102, 102]
  degrees: List<Celsius> = [4, 4, 4.1, 4.3, 4.4, 4.4, 4.4]
  var log = lab_log("{usual.repeat(6)}####..")
  for at, edit reading in log.readings {
    if reading.power == 90 { reading.power = watts[at / 10] }
    reading.shelves = [degrees[at / 10]]
  }

  limits = "--power-spread 12.5 --power-drift 10 --temp-spread 0.4 --temp-drift 0.3"
  expect_report(csv_of(log), "{two_cycles} {limits}", 0, """
    Log      66 readings over 1.08 h
    Shelves  shelf
    Cycles   5 complete, 5 undisturbed
    Events   0 defrosts, 0 door openings, 0 gaps in the data, 0 power spikes
    Window   0.33 h to 1.00 h, lines 22 to 62
             cycles                     4  (at least 2)
             length                0.67 h  (at least 0.33 h)
             power spread         9.375 %  (at most 12.5 %)
             power drift          9.375 %  (at most 10 %)
             temperature spread   0.300 K  (at most 0.4 K)
             temperature drift    0.300 K  (at most 0.3 K)
    Energy   0.965 kWh/day (steady state, without defrosts)

    """)
}

test "inrush, a dropout and a lost row within --max-step disturb no cycle" with scenarios {
  marks = [
    "########............",
    "########............",
    "^#######............",
    "#####..#####........",
    "########...._.......",
    "########............",
    "########..",
  ].join("")
  log = sketch(marks, 30s, Cabinet { ..lab, heater: 600 })
  expect_report(csv_of(log), "{with_list} --max-step 1m", 0, """
    Log      129 readings over 1.08 h
    Shelves  shelf
    Cycles   5 complete, 5 undisturbed
    Events   0 defrosts, 0 door openings, 0 gaps in the data, 0 power spikes
    Window   0.67 h to 1.00 h, lines 82 to 121
    {window_rows(2, "0.33")}
    Cycle    1: lines 22 to 42, 10.0 min, 37.200 W, 0.893 kWh/day, shelf 4.000 °C (undisturbed)
    Cycle    2: lines 42 to 62, 10.0 min, 62.700 W, 1.505 kWh/day, shelf 4.000 °C (undisturbed)
    Cycle    3: lines 62 to 82, 10.0 min, 46.000 W, 1.104 kWh/day, shelf 4.000 °C (undisturbed)
    Cycle    4: lines 82 to 101, 10.0 min, 37.200 W, 0.893 kWh/day, shelf 4.000 °C (in window)
    Cycle    5: lines 101 to 121, 10.0 min, 37.200 W, 0.893 kWh/day, shelf 4.000 °C (in window)

    """)
}

test "a compressor that never stops gets no figure, whatever is asked for" with scenarios {
  expect_report(lab_csv("#".repeat(31)), "--with-defrosts --list-cycles", 1, """
    Log      31 readings over 0.50 h
    Shelves  shelf
    Cycles   0 complete, 0 undisturbed
    Events   0 defrosts, 0 door openings, 0 gaps in the data, 0 power spikes
    Window   none is stable enough: no complete cycle was found

    """)
}

test "a door opening in every cycle leaves no window" with scenarios {
  var log = lab_log("{usual.repeat(3)}####..")
  for at in [16, 26] { log.readings[at].shelves = [6] }
  expect_report(csv_of(log), "--list-cycles", 1, """
    Log      36 readings over 0.58 h
    Shelves  shelf
    Cycles   2 complete, 0 undisturbed
    Events   0 defrosts, 2 door openings, 0 gaps in the data, 0 power spikes
    Window   none is stable enough: every cycle is disturbed
    Cycle    1: lines 12 to 22, 10.0 min (door opening)
    Cycle    2: lines 22 to 32, 10.0 min (door opening)

    """)
}
