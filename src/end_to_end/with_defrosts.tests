// Reports with the defrosts' share.
import server/scenarios { run_command }
import ../main { with_tool }
import ../sketches { cold_defrost, csv_of, lab_csv, lab_log, usual, warm_defrost }
import ./expected { expect_report, level_rows, window_rows, with_share }

test "two defrosts give a total" with scenarios {
  marks = "{usual.repeat(4)}{warm_defrost}{usual.repeat(4)}{warm_defrost}{usual.repeat(2)}####.."
  expect_report(lab_csv(marks), with_share, 0, """
    Log      146 readings over 2.42 h
    Shelves  shelf
    Cycles   11 complete, 7 undisturbed
    Events   2 defrosts, 0 door openings, 0 gaps in the data, 0 power spikes
    Window   1.00 h to 1.50 h, lines 62 to 92
    {window_rows(3, "0.50")}
    Means    37.200 W, shelf 4.000 °C
    Defrost  0.67 h, line 42: 13.6 Wh extra in lines 32 to 62
    Defrost  1.67 h, line 102: 13.6 Wh extra in lines 92 to 122
    Interval 1.00 h (mean of 1)
    Total    1.218 kWh/day (with defrosts)
    Means    50.767 W, shelf 4.147 °C

    """)
}

test "one defrost gives no interval" with scenarios {
  marks = "{usual.repeat(4)}{warm_defrost}{usual.repeat(2)}####.."
  expect_report(lab_csv(marks), with_share, 3, """
    Log      86 readings over 1.42 h
    Shelves  shelf
    Cycles   6 complete, 4 undisturbed
    Events   1 defrost, 0 door openings, 0 gaps in the data, 0 power spikes
    Window   1.00 h to 1.33 h, lines 62 to 82
    {window_rows(2, "0.33")}
    Means    37.200 W, shelf 4.000 °C
    Defrost  0.67 h, line 42: 13.6 Wh extra in lines 32 to 62
    Interval unknown
    Total    none: the interval is unknown

    """)
}

test "a given interval and settling time are used" with scenarios {
  var log = lab_log(
    "{usual.repeat(6)}{warm_defrost}{usual.repeat(5)}{warm_defrost}{usual}.{usual.repeat(2)}####.."
  )

  // The cycle after each recovery is too warm to be settled, and one more is just at the limit.
  for edit reading in log.readings[80..90] { reading.shelves = [4.6] }
  for edit reading in log.readings[90..100] { reading.shelves = [4.5] }
  for edit reading in log.readings[150..161] { reading.shelves = [4.6] }
  expect_report(csv_of(log), "{with_share} --settle-time 25m --defrost-interval 12h", 0, """
    Log      187 readings over 3.10 h
    Shelves  shelf
    Cycles   15 complete, 11 undisturbed
    Events   2 defrosts, 0 door openings, 0 gaps in the data, 0 power spikes
    Window   0.17 h to 0.83 h, lines 12 to 52
    {window_rows(4, "0.67")}
    Means    37.200 W, shelf 4.000 °C
    Defrost  1.00 h, line 62: 13.6 Wh extra in lines 52 to 92
    Defrost  2.17 h, line 132: not measured (not settled after)
    Interval 12.00 h (given)
    Total    0.920 kWh/day (with defrosts)
    Means    38.331 W, shelf 4.021 °C

    """)
}

test "a defrost with a door opening or missing data still counts toward the interval"
    with scenarios {
  (opened, unwarmed) = ("HHHHHhhhRRRRRR..D...", "^^^^^hhhRRRRRR......")
  var log = lab_log(
    "{usual.repeat(4)}{warm_defrost}{usual.repeat(4)}{opened}{usual.repeat(3)}{unwarmed}"
      + "{usual.repeat(3)}{warm_defrost}{usual.repeat(2)}####.."
  )
  log.readings[152].shelves = [none]  // This is in the third defrost.
  for edit reading in log.readings[200..205] { reading.power = 260 }  // The fourth is stronger.
  expect_report(csv_of(log), with_share, 0, """
    Log      246 readings over 4.08 h
    Shelves  shelf
    Cycles   19 complete, 11 undisturbed
    Events   4 defrosts, 1 door opening, 1 gap in the data, 0 power spikes
    Window   1.00 h to 1.50 h, lines 62 to 92
    {window_rows(3, "0.50")}
    Means    37.200 W, shelf 4.000 °C
    Defrost  0.67 h, line 42: 13.6 Wh extra in lines 32 to 62
    Defrost  1.67 h, line 102: not measured (door opening)
    Defrost  2.50 h, line 152: not measured (missing data)
    Defrost  3.33 h, line 202: 18.6 Wh extra in lines 192 to 222
    Interval 0.89 h (mean of 3)
    Total    1.327 kWh/day (with defrosts)
    Means    55.275 W, shelf 4.165 °C

    """)
}

test "an extra may be negative, and a long gap is left out of the interval" with scenarios {
  var log = lab_log(
    "{usual.repeat(4)}{warm_defrost}{usual.repeat(3)}{"_".repeat(20)}{usual.repeat(4)}^^^^^"
      + "{".".repeat(40)}{usual.repeat(6)}{warm_defrost}{usual}####.."
  )
  for edit reading in log.readings[130..135] { reading.power = 150 }  // The second defrost is weak.
  expect_report(csv_of(log), with_share, 0, """
    Log      271 readings over 4.83 h
    Shelves  shelf
    Cycles   18 complete, 11 undisturbed
    Events   3 defrosts, 0 door openings, 1 gap in the data, 0 power spikes
    Window   3.42 h to 4.08 h, lines 187 to 227
    {window_rows(4, "0.67")}
    Means    37.200 W, shelf 4.000 °C
    Defrost  0.67 h, line 42: 13.6 Wh extra in lines 32 to 62
    Defrost  2.50 h, line 132: -14.1 Wh extra in lines 122 to 187
    Defrost  4.25 h, line 237: not measured (not settled after)
    Interval 1.75 h (mean of 1)
    Total    0.889 kWh/day (with defrosts)
    Means    37.057 W, shelf 4.042 °C

    """)
}

test "with no defrost measured, there's no total" with scenarios {
  marks =
    "{usual}{warm_defrost}{usual.repeat(4)}{warm_defrost}{warm_defrost}{usual.repeat(2)}####.."
  expect_report(lab_csv(marks), with_share, 3, """
    Log      136 readings over 2.25 h
    Shelves  shelf
    Cycles   9 complete, 5 undisturbed
    Events   3 defrosts, 0 door openings, 0 gaps in the data, 0 power spikes
    Window   0.50 h to 1.00 h, lines 32 to 62
    {window_rows(3, "0.50")}
    Means    37.200 W, shelf 4.000 °C
    Defrost  0.17 h, line 12: not measured (not settled before)
    Defrost  1.17 h, line 72: not measured (another defrost)
    Defrost  1.50 h, line 92: not measured (another defrost)
    Interval uneven (0.33 h to 1.00 h)
    Total    none: no defrost was measured

    """)
}

test "an interval that's shorter than a stretch gives no total" with scenarios {
  marks = "{usual.repeat(4)}{warm_defrost}{usual.repeat(2)}####.."
  expect_report(lab_csv(marks), "{with_share} --defrost-interval 29m", 3, """
    Log      86 readings over 1.42 h
    Shelves  shelf
    Cycles   6 complete, 4 undisturbed
    Events   1 defrost, 0 door openings, 0 gaps in the data, 0 power spikes
    Window   1.00 h to 1.33 h, lines 62 to 82
    {window_rows(2, "0.33")}
    Means    37.200 W, shelf 4.000 °C
    Defrost  0.67 h, line 42: 13.6 Wh extra in lines 32 to 62
    Interval 0.48 h (given)
    Total    none: the interval is shorter than a stretch

    """)
}

test "a heater that pauses gives an uneven interval, and no total" with scenarios {
  marks = "{usual.repeat(4)}{cold_defrost}{usual.repeat(4)}^^^^^..{cold_defrost}{usual.repeat(4)}"
    + "{cold_defrost}{usual.repeat(3)}####.."
  expect_report(lab_csv(marks), with_share, 3, """
    Log      223 readings over 3.70 h
    Shelves  shelf
    Cycles   17 complete, 11 undisturbed
    Events   4 defrosts, 0 door openings, 0 gaps in the data, 0 power spikes
    Window   3.12 h to 3.62 h, lines 189 to 219
    {window_rows(3, "0.50")}
    Means    37.200 W, shelf 4.000 °C
    Defrost  0.67 h, line 42: 13.6 Wh extra in lines 32 to 62
    Defrost  1.67 h, line 102: not measured (another defrost)
    Defrost  1.78 h, line 109: not measured (another defrost)
    Defrost  2.78 h, line 169: 13.6 Wh extra in lines 159 to 189
    Interval uneven (0.12 h to 1.00 h)
    Total    none: the interval is unknown

    """)
}

// Three defrosts. The second begins an hour after the first, and the third `minutes` after that.
fn three_defrosts(minutes: Size) -> Text {
  "{usual.repeat(4)}{cold_defrost}{usual.repeat(4)}{cold_defrost}{usual.repeat(10)[..minutes - 20]}"
    + "{cold_defrost}{usual.repeat(3)}####.."
}

test "a pair that's exactly twice another makes the interval uneven" with scenarios {
  expect_report(lab_csv(three_defrosts(120)), with_share, 3, """
    Log      276 readings over 4.58 h
    Shelves  shelf
    Cycles   23 complete, 17 undisturbed
    Events   3 defrosts, 0 door openings, 0 gaps in the data, 0 power spikes
    Window   2.00 h to 3.50 h, lines 122 to 212
    {window_rows(9, "1.50")}
    Means    37.200 W, shelf 4.000 °C
    Defrost  0.67 h, line 42: 13.6 Wh extra in lines 32 to 62
    Defrost  1.67 h, line 102: 13.6 Wh extra in lines 92 to 122
    Defrost  3.67 h, line 222: 13.6 Wh extra in lines 212 to 242
    Interval uneven (1.00 h to 2.00 h)
    Total    none: the interval is unknown

    """)
}

test "a pair that's just under twice another still gives a total" with scenarios {
  expect_report(lab_csv(three_defrosts(119)), with_share, 0, """
    Log      275 readings over 4.57 h
    Shelves  shelf
    Cycles   23 complete, 17 undisturbed
    Events   3 defrosts, 0 door openings, 0 gaps in the data, 0 power spikes
    Window   2.00 h to 3.50 h, lines 122 to 212
    {window_rows(9, "1.50")}
    Means    37.200 W, shelf 4.000 °C
    Defrost  0.67 h, line 42: 13.6 Wh extra in lines 32 to 62
    Defrost  1.67 h, line 102: 13.6 Wh extra in lines 92 to 122
    Defrost  3.65 h, line 221: 14.2 Wh extra in lines 212 to 241
    Interval 1.49 h (mean of 2)
    Total    1.114 kWh/day (with defrosts)
    Means    46.426 W, shelf 4.000 °C

    """)
}

test "with no window, --with-defrosts adds nothing" with scenarios {
  marks = "{usual.repeat(2)}{warm_defrost}{usual}####.."
  expect_report(lab_csv(marks), "{with_share} --defrost-interval 12h", 1, """
    Log      56 readings over 0.92 h
    Shelves  shelf
    Cycles   3 complete, 1 undisturbed
    Events   1 defrost, 0 door openings, 0 gaps in the data, 0 power spikes
    Window   none is stable enough: the longest steady run is too short
             cycles                     1  (at least 2)  NOT MET
             length                0.17 h  (at least 0.33 h)  NOT MET
    {level_rows()}

    """)
}

test "--defrost-interval is refused without --with-defrosts" with scenarios {
  with_tool(() => {
    result = run_command("measure log.csv --defrost-interval 12h")
    expect result.exit_code == 2 and result.stdout == ""
    expect result.stderr.contains("--defrost-interval needs --with-defrosts")
  })
}
