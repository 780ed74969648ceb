// Reports with a row for each cycle.
import server/scenarios { read_file, run_command }
import ../main { with_tool }
import ../sketches { Cabinet, csv_of, lab, lab_csv, lab_log, sketch, usual, warm_defrost }
import ./expected { expect_report, level_rows, window_rows, with_list }

const lab_figures = "10.0 min, 37.200 W, 0.893 kWh/day, shelf 4.000 °C"

test "the listed cycles follow the energy" with scenarios {
  marks = "{usual.repeat(5)}..{usual.repeat(2)}####.."
  expect_report(lab_csv(marks), with_list, 0, """
    Log      78 readings over 1.28 h
    Shelves  shelf
    Cycles   6 complete, 6 undisturbed
    Events   0 defrosts, 0 door openings, 0 gaps in the data, 0 power spikes
    Window   0.17 h to 0.67 h, lines 12 to 42
    {window_rows(3, "0.50")}
    Cycle    1: lines 12 to 22, {lab_figures} (in window)
    Cycle    2: lines 22 to 32, {lab_figures} (in window)
    Cycle    3: lines 32 to 42, {lab_figures} (in window)
    Cycle    4: lines 42 to 54, 12.0 min, 31.333 W, 0.752 kWh/day, shelf 4.000 °C (undisturbed)
    Cycle    5: lines 54 to 64, {lab_figures} (undisturbed)
    Cycle    6: lines 64 to 74, {lab_figures} (undisturbed)

    """)
}

test "a disturbed cycle's row has only its lines and length" with scenarios {
  marks = "{usual.repeat(4)}{warm_defrost}{usual}####..D...####..t...{usual}####.."
  expect_report(lab_csv(marks), with_list, 0, """
    Log      106 readings over 1.75 h
    Shelves  shelf
    Cycles   8 complete, 4 undisturbed
    Events   1 defrost, 1 door opening, 1 gap in the data, 0 power spikes
    Window   0.17 h to 0.50 h, lines 12 to 32
    {window_rows(2, "0.33")}
    Cycle    1: lines 12 to 22, {lab_figures} (in window)
    Cycle    2: lines 22 to 32, {lab_figures} (in window)
    Cycle    3: lines 32 to 50, 18.0 min (defrost, recovery)
    Cycle    4: lines 50 to 62, 12.0 min (recovery)
    Cycle    5: lines 62 to 72, {lab_figures} (undisturbed)
    Cycle    6: lines 72 to 82, 10.0 min (door opening)
    Cycle    7: lines 82 to 92, 10.0 min (missing data)
    Cycle    8: lines 92 to 102, {lab_figures} (undisturbed)

    """)
}

test "a cycle's row names all that disturbed it" with scenarios {
  marks = "{usual.repeat(3)}####t..D..{warm_defrost}{usual}####.."
  expect_report(lab_csv(marks), with_list, 0, """
    Log      76 readings over 1.25 h
    Shelves  shelf
    Cycles   5 complete, 3 undisturbed
    Events   1 defrost, 1 door opening, 1 gap in the data, 0 power spikes
    Window   0.17 h to 0.50 h, lines 12 to 32
    {window_rows(2, "0.33")}
    Cycle    1: lines 12 to 22, {lab_figures} (in window)
    Cycle    2: lines 22 to 32, {lab_figures} (in window)
    Cycle    3: lines 32 to 50, 18.0 min (defrost, recovery, door opening, missing data)
    Cycle    4: lines 50 to 62, 12.0 min (recovery)
    Cycle    5: lines 62 to 72, {lab_figures} (undisturbed)

    """)
}

test "a possible defrost's recovery is listed as recovery" with scenarios {
  marks = "{"######......".repeat(2)}{usual.repeat(3)}{"_".repeat(20)}{usual.repeat(3)}####.."
  expect_report(lab_csv(marks), with_list, 0, """
    Log      90 readings over 1.82 h
    Shelves  shelf
    Cycles   6 complete, 4 undisturbed
    Events   0 defrosts, 0 door openings, 1 gap in the data, 0 power spikes
    Window   1.40 h to 1.73 h, lines 66 to 86
    {window_rows(2, "0.33")}
    Cycle    1: lines 14 to 26, 12.0 min (recovery)
    Cycle    2: lines 26 to 36, {lab_figures} (undisturbed)
    Cycle    3: lines 36 to 46, {lab_figures} (undisturbed)
    Cycle    4: lines 46 to 66, 40.0 min (recovery, missing data)
    Cycle    5: lines 66 to 76, {lab_figures} (in window)
    Cycle    6: lines 76 to 86, {lab_figures} (in window)

    """)
}

test "a cycle's values come from its readings, with halves going up" with scenarios {
  cabinet = Cabinet { ..lab, shelves: [("fresh", 0), ("freezer", -22)] }
  var log = sketch("{usual.repeat(4)}####..", cabinet: cabinet)
  log.readings[19].power = 2.005
  log.readings[19].shelves = [-0.005, -22.005]
  log.readings[29].power = 2.291
  log.readings[29].shelves = [0.005, -21.995]
  log.readings[39].power = 2.292
  log.readings[39].shelves = [-0.006, -22.006]
  figures = [
    "37.201 W, 0.893 kWh/day, fresh 0.000 °C, freezer -22.000 °C",
    "37.229 W, 0.893 kWh/day, fresh 0.001 °C, freezer -21.999 °C",
    "37.229 W, 0.894 kWh/day, fresh -0.001 °C, freezer -22.001 °C",
  ]

  expect_report(csv_of(log), with_list, 0, """
    Log      46 readings over 0.75 h
    Shelves  fresh, freezer
    Cycles   3 complete, 3 undisturbed
    Events   0 defrosts, 0 door openings, 0 gaps in the data, 0 power spikes
    Window   0.17 h to 0.67 h, lines 12 to 42
             cycles                     3  (at least 2)
             length                0.50 h  (at least 0.33 h)
             power spread         0.075 %  (at most 5 %)
             power drift          0.075 %  (at most 2 %)
             temperature spread   0.002 K  (at most 0.5 K)
             temperature drift    0.001 K  (at most 0.2 K)
    Energy   0.893 kWh/day (steady state, without defrosts)
    Cycle    1: lines 12 to 22, 10.0 min, {figures[0]} (in window)
    Cycle    2: lines 22 to 32, 10.0 min, {figures[1]} (in window)
    Cycle    3: lines 32 to 42, 10.0 min, {figures[2]} (in window)

    """)
}

test "halves go up in the hours, and in the readings as they're written" with scenarios {
  cabinet = Cabinet {
    idle: 2.062,
    compressor: 90.062,
    shelves: [("fresh", 4.062), ("freezer", -18.187), ("chiller", 1)],
  }

  var log = sketch("{".".repeat(30)}{"####.......".repeat(8)}####.", 45s, cabinet)
  for edit reading in log.readings[..30] { reading.power = 2 }

  // A reading holds only thousandths, so the halves are added to the text.
  input = csv_of(log).replace(".062,", ".0625,").replace(".187,1\n", ".1875,1.0005\n")
  figures = "8.3 min, 34.063 W, 0.818 kWh/day, fresh 4.063 °C, freezer -18.187 °C, chiller 1.001 °C"
  expect_report(input, with_list, 0, """
    Log      123 readings over 1.53 h
    Shelves  fresh, freezer, chiller
    Cycles   8 complete, 7 undisturbed
    Events   0 defrosts, 0 door openings, 0 gaps in the data, 0 power spikes
    Window   0.51 h to 1.48 h, lines 43 to 120
    {window_rows(7, "0.96", kwh: "0.818")}
    Cycle    1: lines 32 to 43, 8.3 min (recovery)
    Cycle    2: lines 43 to 54, {figures} (in window)
    Cycle    3: lines 54 to 65, {figures} (in window)
    Cycle    4: lines 65 to 76, {figures} (in window)
    Cycle    5: lines 76 to 87, {figures} (in window)
    Cycle    6: lines 87 to 98, {figures} (in window)
    Cycle    7: lines 98 to 109, {figures} (in window)
    Cycle    8: lines 109 to 120, {figures} (in window)

    """)
}

test "a cycle's row counts a spike's energy" with scenarios {
  var log = lab_log("{"#####..........".repeat(4)}#####..", 45s)
  log.readings[54].power = 400
  expect_report(csv_of(log), with_list, 0, """
    Log      67 readings over 0.83 h
    Shelves  shelf
    Cycles   3 complete, 3 undisturbed
    Events   0 defrosts, 0 door openings, 0 gaps in the data, 1 power spike
    Window   0.19 h to 0.56 h, lines 17 to 47
    {window_rows(2, "0.38", kwh: "0.752")}
    Cycle    1: lines 17 to 32, 11.3 min, 31.333 W, 0.752 kWh/day, shelf 4.000 °C (in window)
    Cycle    2: lines 32 to 47, 11.3 min, 31.333 W, 0.752 kWh/day, shelf 4.000 °C (in window)
    Cycle    3: lines 47 to 62, 11.3 min, 57.867 W, 1.389 kWh/day, shelf 4.000 °C (undisturbed)

    """)
}

test "the listed cycles follow the defrosts' rows" with scenarios {
  marks = "{usual.repeat(4)}{warm_defrost}{usual.repeat(2)}####.."
  expect_report(lab_csv(marks), "{with_list} --with-defrosts --defrost-interval 12h", 0, """
    Log      86 readings over 1.42 h
    Shelves  shelf
    Cycles   6 complete, 4 undisturbed
    Events   1 defrost, 0 door openings, 0 gaps in the data, 0 power spikes
    Window   1.00 h to 1.33 h, lines 62 to 82
    {window_rows(2, "0.33")}
    Means    37.200 W, shelf 4.000 °C
    Defrost  0.67 h, line 42: 13.6 Wh extra in lines 32 to 62
    Interval 12.00 h (given)
    Total    0.920 kWh/day (with defrosts)
    Means    38.331 W, shelf 4.012 °C
    Cycle    1: lines 12 to 22, {lab_figures} (undisturbed)
    Cycle    2: lines 22 to 32, {lab_figures} (undisturbed)
    Cycle    3: lines 32 to 50, 18.0 min (defrost, recovery)
    Cycle    4: lines 50 to 62, 12.0 min (recovery)
    Cycle    5: lines 62 to 72, {lab_figures} (in window)
    Cycle    6: lines 72 to 82, {lab_figures} (in window)

    """)
}

test "with no window, the listed cycles have no daily energy" with scenarios {
  figures = "10.0 min, 37.200 W, shelf 4.000 °C"
  expect_report(lab_csv("{usual.repeat(4)}####.."), "--list-cycles", 1, """
    Log      46 readings over 0.75 h
    Shelves  shelf
    Cycles   3 complete, 3 undisturbed
    Events   0 defrosts, 0 door openings, 0 gaps in the data, 0 power spikes
    Window   none is stable enough: the longest steady run is too short
             cycles                     3  (at least 3)
             length                0.50 h  (at least 6.00 h)  NOT MET
    {level_rows()}
    Cycle    1: lines 12 to 22, {figures} (undisturbed)
    Cycle    2: lines 22 to 32, {figures} (undisturbed)
    Cycle    3: lines 32 to 42, {figures} (undisturbed)

    """)
}

test "--list-cycles changes no other row, nor the picture or the exit code" with scenarios {
  (more_options, exit_code) =
    each(("--min-length 6h", 0), ("--min-length 9h", 1), ("--with-defrosts", 3))
  with_tool(() => {
    plain = run_command("measure log.csv -o plain.svg {more_options}")
    listed = run_command("measure log.csv -o listed.svg {more_options} --list-cycles")
    expect plain.exit_code == exit_code and listed.exit_code == exit_code and listed.stderr == ""
    expect read_file("plain.svg") is some(saved) and read_file("listed.svg") == saved
    added = listed.stdout.strip_prefix(plain.stdout) else panic("the other rows come first")
    expect added.lines().size == 8
    expect added.count(if exit_code == 1 { "(undisturbed)" } else { "(in window)" }) == 8
  })
}
