// These tests run the real main on a simulated machine.
import server/scenarios { CommandResult, check_all_or_nothing, read_file, run_command, write_file }
import ./logs
import ./sketches {
  Cabinet, cold_defrost, csv_of, lab, lab_csv, lab_log, opening, sketch, usual, warm_defrost,
}

// Eight complete cycles of an hour each, at 100 W for 20 minutes and 2 W for 40.
fn steady_log() -> Text {
  csv_of(sketch(opening + ("#".repeat(20) + ".".repeat(40)).repeat(9)))
}

fn with_tool(scene: fn()) {
  scenarios.run(main, autostart: false, files: [("log.csv", steady_log())], scene)
}

test "a steady log is measured, from a file or a pipe" with scenarios {
  with_tool(() => {
    result = run_command("measure log.csv")
    expect result.exit_code == 0 and result.stderr == ""
    expect result.stdout.contains("Window   0.10 h to 8.10 h, lines 8 to 488\n")
    expect result.stdout.contains("Energy   0.832 kWh/day")
    expect run_command("measure -", input: steady_log()) == result
  })
}

test "with no stable window, there's no figure and the exit code is 1" with scenarios {
  with_tool(() => {
    result = run_command("measure log.csv --min-length 9h")
    expect result.exit_code == 1 and result.stderr == ""
    expect not result.stdout.contains("kWh") and not result.stdout.contains("0.832")
  })
}

test "bad input is reported with exit code 2" with scenarios {
  with_tool(() => {
    expect run_command("measure x")
      == CommandResult { exit_code: 2, stderr: "fridge: \"x\": no such file or folder\n" }
    expect run_command("measure - --ignore top", input: csv_of(sketch(".D")))
      == CommandResult { exit_code: 2, stderr: "fridge: there's no column for a shelf\n" }
    expect run_command("measure log.csv --min-cycles 0").exit_code == 2
  })
}

test "a damaged log is refused or reported on" (position: u16, new_byte: u8?) {
  var input = csv_of(sketch("{opening}###..^..###^^^^^###.D?.###...###...###...###.")).into_bytes()
  index = Int(position) % input.size
  if new_byte is some(byte) { input[index] = byte } else { input.truncate(index) }
  log = log_file.parse(input.utf8_lossy()) catch _ { return }
  found = analysis.analyze(log, sketches.settings)
  expect picture.svg("damaged", log, found).ends_with("</svg>\n")
  expect report.text(log, found).contains("kWh") == (found.outcome is :measured(_))
}

type Choice = Int where 0 <= it <= 7

// Some rows that have the same power and step. Each field chooses from a list in `uneven_log`.
data Stretch { power: Choice, step: Choice, rows: Choice, warmth: Choice }

// The compressor mostly goes off and on by turns. Values are at and beside the default thresholds.
fn uneven_log(stretches: [Stretch]) -> Text {
  off = ["2", "2", "0", "0", "29.999", "29.999", "150", ""]
  on = ["100", "100", "30", "30", "149.999", "149.999", "150", "100000"]
  var out = "time,power,top,freezer\n", now = 0
  for at, stretch in stretches {
    watts = if at % 2 == 0 { off[stretch.power] } else { on[stretch.power] }
    freezer = ["-18", "-18", "-18", "-18.2", "-18.5", "-17.001", "-17", ""][stretch.warmth]
    for _ in 0..[4, 4, 5, 6, 9, 3, 2, 1][stretch.rows] {
      out += "{now},{watts},4,{freezer}\n"
      now += [60, 60, 59, 61, 40, 1, 90, 91][stretch.step]
    }
  }

  out + "{now},2,4,-18\n{now + 60},2,4,-18\n"
}

test "the report and the picture give an uneven log's figure, or none" (stretches: List<Stretch>) {
  log = log_file.parse(uneven_log(stretches))
  given = Options {
    ignore: [],
    max_step: 90s,
    min_cycles: each(1, 2),
    min_length: 1s,
    power_spread: 50,
    power_drift: 25,
  }

  found = analysis.analyze(log, given.settings(log))
  shown = [report.text(log, found), picture.svg("uneven", log, found)]
  if found.outcome is :measured(analysis.Measurement { span, kwh_per_day, .. }) {
    expect report.checks(found).all(item => item.is_met)
    for text in shown {
      expect text.count("kWh") == 1 and text.contains("{kwh_per_day} kWh/day")
      expect text.contains("lines {span.first + 2} to {span.end + 2}")
    }
  } else {
    expect not shown.any(text => text.contains("kWh"))
    expect report.checks(found).any(item => not item.is_met)
      == found.cycles.any(cycle => cycle.condition is :clean(_))
  }
}

test "the sample's events are recognized, and its energy matches the window's rows" with scenarios {
  with_tool(() => {
    log = run_command("sample").stdout
    printed = run_command("measure -", input: log).stdout
    expect printed.contains("2 defrosts, 2 door openings, 1 gap in the data")

    // The longest quiet stretch is between the second defrost and the second door opening.
    line = printed.lines().first_where(row => row.starts_with("Window")) else panic("no window row")
    [from_hour, to_hour, ..] =
      line.words().filter_map(word => word.to_float()) else panic("the window row has two times")
    expect 44.0 < from_hour < 49.0 and 65.0 < to_hour < 66.2

    [from_line, to_line] = line.words().filter_map(word => word.to_int())
      else panic("the window row has two line numbers")
    rows = log.lines()[from_line - 1..to_line - 1]
    watts = rows.sum(row => row.split(',').list()[1].to_float() else panic("a power"))
    expect printed.contains(" {(watts / F64(rows.size) * 0.024).to_fixed(3)} kWh/day")
  })
}

test "the sample has a total once it's given an interval" with scenarios {
  with_tool(() => {
    log = run_command("sample").stdout
    result = run_command("measure - --with-defrosts --defrost-interval 29h", input: log)
    expect result.exit_code == 0 and result.stdout.contains("Total    0.830 kWh/day")

    // Its gap is between its two defrosts.
    expect run_command("measure - --with-defrosts -o out.svg", input: log).exit_code == 3
    expect read_file("out.svg") is some(saved) and saved.contains("the interval is unknown")
  })
}

test "the picture is saved whether or not there's a window" with scenarios {
  (length, exit_code) = each(("6h", 0), ("9h", 1))
  with_tool(() => {
    expect run_command("measure log.csv -o out.svg --min-length {length}").exit_code == exit_code
    expect read_file("out.svg") is some(saved) and saved.contains("Refrigerator cycles: log.csv")
  })
}

test "the picture is titled with the log's name, without its folder" with scenarios {
  (file, name) = each(("./log.csv", "log.csv"), ("-", "standard input"))
  with_tool(() => {
    expect run_command("measure {file} -o out.svg", input: steady_log()).exit_code == 0
    expect read_file("out.svg") is some(saved) and saved.contains(">Refrigerator cycles: {name}<")
  })
}

test "the picture never replaces the log" with scenarios {
  with_tool(() => {
    expect run_command("measure log.csv -o ./log.csv").exit_code == 2
    expect read_file("log.csv") == steady_log()
  })
}

test "the picture doesn't replace a log that comes through standard input" with scenarios {
  with_tool(() => {
    exit_code = run_command("measure - -o log.csv", input: steady_log()).exit_code
    expect read_file("log.csv") == steady_log()
    expect exit_code == 2
  })
}

test "whatever else is saved under the picture's name is kept" with scenarios {
  contents = each(steady_log(), "Test 7\n{steady_log()}", "<log>", "top,<svg>", "\n")
  log = each("log.csv", "-")
  with_tool(() => {
    write_file("kept", contents)
    exit_code = run_command("measure {log} -o kept", input: steady_log()).exit_code
    expect exit_code == 2 and read_file("kept") == contents
  })
}

test "a page that has an SVG inside it is kept" with scenarios {
  page = "<html><h1>Lab report</h1><svg></svg><p>Conclusions</p></html>\n"
  with_tool(() => {
    write_file("report.html", page)
    result = run_command(
      "measure - {two_cycles} -o report.html",
      input: lab_csv("{usual.repeat(4)}####.."),
    )
    expect read_file("report.html") == page
    expect result == CommandResult {
      exit_code: 2,
      stderr: "fridge: --svg would overwrite a file that isn't an SVG\n",
    }
  })
}

test "an earlier picture or an empty file is replaced" with scenarios {
  earlier = each("", "<svg/>", "<?xml version='1.0'?>\n<!-- Edited -->\n<svg/>")
  with_tool(() => {
    write_file("out.svg", earlier)
    expect run_command("measure log.csv -o out.svg").exit_code == 0
    expect run_command("measure log.csv -o out.svg --min-length 9h").exit_code == 1
    expect read_file("out.svg") is some(saved) and saved.contains("Not measured")
  })
}

// What may come before a file's first element. Some hold text that looks like a tag or like its
// end.
const preambles = [
  " ",
  "\t\r\n",
  "<?xml version='1.0' encoding=\"UTF-8\"?>",
  "<!---->",
  "<!-- It's > <svg> -->",
  "<!-- <html> -->",
  "<!doctype svg>",
  "<!DOCTYPE svg PUBLIC \"-//W3C//DTD SVG 1.1//EN\" 'svg11.dtd'>",
  "<!DOCTYPE svg SYSTEM \"it's><svg>\">",
  "<!DOCTYPE svg [<!ENTITY a ']><svg>'> <!-- It's ]><svg> --> <?note it's ]><svg> ?>] >",
]

// What may come after those.
table Body     | text: Str                         | is_picture: Bool {
  empty_tag    | "<svg/>"                          | true
  bare_tag     | "<svg></svg>\n"                   | true
  attributes   | "<svg width='1'><html/></svg>"    | true
  two_lines    | "<svg\r\n width='1'/>"            | true
  page         | "<html><svg></svg></html>"        | false
  fragment     | "<p>Notes</p><svg/>"              | false
  words        | "Notes <svg/>"                    | false
  script       | "<?php draw() ?><svg/>"           | false
  longer_name  | "<svgs><svg/></svgs>"             | false
  dashed_name  | "<svg-list><svg/></svg-list>"     | false
  character    | "<![CDATA[><svg/>]]>"             | false
  open_comment | "<!-- > <svg/>"                   | false
  open_doctype | "<!DOCTYPE a [ <!ENTITY b> <svg>" | false
  open_quote   | "<!DOCTYPE a '> <svg/>"           | false
  cut_short    | "<svg"                            | false
  no_element   | "\n"                              | false
}

type Preamble = Int where 0 <= it < 10

test "a file is replaced just if its first element is svg" (before: List<Preamble>) with scenarios {
  body = each(Body.all)
  contents = "{before.map(at => preambles[at]).join("")}{body.text}"
  with_tool(() => {
    write_file("out", contents)
    exit_code = run_command("measure - -o out", input: csv_of(sketch(".."))).exit_code
    expect (read_file("out") != contents) == body.is_picture
    expect exit_code == if body.is_picture { 1 } else { 2 }
  })
}

test "whatever fails, the picture is whole or absent" with scenarios {
  scenarios.run(
    main,
    autostart: false,
    files: [("log.csv", csv_of(sketch("{opening}###...###.")))],
    () => {
      check_all_or_nothing("measure log.csv -o out.svg --min-cycles 1 --min-length 1m")
    },
  )
}

// Measures the log from standard input, and expects just this report.
fn expect_report(input: Str, flags: Str, exit_code: u8, stdout: Str) {
  with_tool(() => {
    expect run_command("measure - {flags}", input: input) == CommandResult { exit_code, stdout }
  })
}

// A sketch is far shorter than the default window, so most tests ask for one of these.
table Shortest | flags: Str                        | cycles: Int | hours: Str {
  two_cycles   | "--min-cycles 2 --min-length 20m" | 2           | "0.33"
  half_hour    | "--min-length 30m"                | 3           | "0.50"
}

const half_hour = Shortest.half_hour.flags
const two_cycles = Shortest.two_cycles.flags
const with_share = "{two_cycles} --with-defrosts"
const with_list = "{two_cycles} --list-cycles"

// The rows on spread and drift, if the shelves are level and the power drifts as far as it spreads.
fn level_rows(percent: Str = "0.000") -> Text {
  """
             power spread         {percent} %  (at most 5 %)
             power drift          {percent} %  (at most 2 %)
             temperature spread   0.000 K  (at most 0.5 K)
             temperature drift    0.000 K  (at most 0.2 K)
    """
}

// The rows from a window's limits to its energy. The default energy is the lab's usual cycle's.
fn window_rows(
  cycles: Int,
  hours: Str,
  least: Shortest = :two_cycles,
  kwh: Str = "0.893",
  percent: Str = "0.000",
) -> Text {
  """
             cycles                     {cycles}  (at least {least.cycles})
             length                {hours} h  (at least {least.hours} h)
    {level_rows(percent)}
    Energy   {kwh} kWh/day (steady state, without defrosts)
    """
}

test "the cycle after a defrost that a gap hides isn't measured" with scenarios {
  marks = "{usual}^^___...++++......{usual.repeat(3)}####.."
  expect_report(lab_csv(marks), half_hour, 0, """
    Log      61 readings over 1.05 h
    Shelves  shelf
    Cycles   4 complete, 3 undisturbed
    Events   0 defrosts, 0 door openings, 1 gap in the data, 0 power spikes
    Window   0.47 h to 0.97 h, lines 27 to 57
    {window_rows(3, "0.50", :half_hour)}

    """)
}

test "a gap that's too short to hide a defrost costs no later cycle" with scenarios {
  marks = "{usual}^^__...++++......{usual.repeat(3)}####.."
  expect_report(lab_csv(marks), half_hour, 0, """
    Log      61 readings over 1.03 h
    Shelves  shelf
    Cycles   4 complete, 4 undisturbed
    Events   0 defrosts, 0 door openings, 1 gap in the data, 0 power spikes
    Window   0.28 h to 0.95 h, lines 17 to 57
    {window_rows(4, "0.67", :half_hour, kwh: "0.895", percent: "1.075")}

    """)
}

test "the recovery after blank power cells lasts while runs are long" with scenarios {
  long = "######........."
  marks = "{usual}?????...{long}{long}{usual.repeat(3)}####.."
  expect_report(lab_csv(marks), half_hour, 0, """
    Log      84 readings over 1.38 h
    Shelves  shelf
    Cycles   5 complete, 3 undisturbed
    Events   0 defrosts, 0 door openings, 1 gap in the data, 0 power spikes
    Window   0.80 h to 1.30 h, lines 50 to 80
    {window_rows(3, "0.50", :half_hour)}

    """)
}

test "the first cycle of a log that begins in a defrost isn't measured" with scenarios {
  marks = "^^^^...++++......{usual.repeat(3)}####.."
  expect_report(lab_csv(marks), half_hour, 0, """
    Log      53 readings over 0.87 h
    Shelves  shelf
    Cycles   4 complete, 3 undisturbed
    Events   0 defrosts, 0 door openings, 0 gaps in the data, 0 power spikes
    Window   0.28 h to 0.78 h, lines 19 to 49
    {window_rows(3, "0.50", :half_hour)}

    """)
}

test "a log that begins early in a run loses no cycle" with scenarios {
  marks = "{usual.repeat(4)}####.."
  expect_report(lab_csv(marks), half_hour, 0, """
    Log      46 readings over 0.75 h
    Shelves  shelf
    Cycles   3 complete, 3 undisturbed
    Events   0 defrosts, 0 door openings, 0 gaps in the data, 0 power spikes
    Window   0.17 h to 0.67 h, lines 12 to 42
    {window_rows(3, "0.50", :half_hour)}

    """)
}

// Eighteen minutes, in steps of 30 s.
const long_cycle: Text = "#".repeat(24) + ".".repeat(12)

test "four spikes in a run are no defrost, and add no cycle" with scenarios {
  var log = lab_log("{long_cycle.repeat(4)}########..", 30s)
  for at, edit reading in log.readings[78..94] {
    reading.power = if at % 4 == 0 { 150 } else { 70 }
  }

  expect_report(csv_of(log), half_hour, 0, """
    Log      154 readings over 1.28 h
    Shelves  shelf
    Cycles   3 complete, 3 undisturbed
    Events   0 defrosts, 0 door openings, 0 gaps in the data, 4 power spikes
    Window   0.30 h to 1.20 h, lines 38 to 146
    {window_rows(3, "0.90", :half_hour, kwh: "1.456")}

    """)
}

test "pulses that add up to exactly half of --min-defrost are a defrost" with scenarios {
  defrosted = "{long_cycle}{"^...".repeat(5)}"
  marks = "{defrosted}{long_cycle.repeat(4)}########.."
  expect_report(lab_csv(marks, 30s), half_hour, 0, """
    Log      210 readings over 1.74 h
    Shelves  shelf
    Cycles   4 complete, 3 undisturbed
    Events   1 defrost, 0 door openings, 0 gaps in the data, 0 power spikes
    Window   0.77 h to 1.67 h, lines 94 to 202
    {window_rows(3, "0.90", :half_hour, kwh: "1.456")}

    """)
}

test "two defrosts give a total" with scenarios {
  marks = "{usual.repeat(4)}{warm_defrost}{usual.repeat(4)}{warm_defrost}{usual.repeat(2)}####.."
  expect_report(lab_csv(marks), with_share, 0, """
    Log      146 readings over 2.42 h
    Shelves  shelf
    Cycles   11 complete, 7 undisturbed
    Events   2 defrosts, 0 door openings, 0 gaps in the data, 0 power spikes
    Window   1.00 h to 1.50 h, lines 62 to 92
    {window_rows(3, "0.50")}
    Means    37.200 W, shelf 4.000 °C
    Defrost  0.67 h, line 42: 13.6 Wh extra in lines 32 to 62
    Defrost  1.67 h, line 102: 13.6 Wh extra in lines 92 to 122
    Interval 1.00 h (mean of 1)
    Total    1.218 kWh/day (with defrosts)
    Means    50.767 W, shelf 4.147 °C

    """)
}

test "one defrost gives no interval" with scenarios {
  marks = "{usual.repeat(4)}{warm_defrost}{usual.repeat(2)}####.."
  expect_report(lab_csv(marks), with_share, 3, """
    Log      86 readings over 1.42 h
    Shelves  shelf
    Cycles   6 complete, 4 undisturbed
    Events   1 defrost, 0 door openings, 0 gaps in the data, 0 power spikes
    Window   1.00 h to 1.33 h, lines 62 to 82
    {window_rows(2, "0.33")}
    Means    37.200 W, shelf 4.000 °C
    Defrost  0.67 h, line 42: 13.6 Wh extra in lines 32 to 62
    Interval unknown
    Total    none: the interval is unknown

    """)
}

test "a given interval and settling time are used" with scenarios {
  var log = lab_log(
    "{usual.repeat(6)}{warm_defrost}{usual.repeat(5)}{warm_defrost}{usual}.{usual.repeat(2)}####.."
  )

  // The cycle after each recovery is too warm to be settled, and one more is just at the limit.
  for edit reading in log.readings[80..90] { reading.shelves = [4.6] }
  for edit reading in log.readings[90..100] { reading.shelves = [4.5] }
  for edit reading in log.readings[150..161] { reading.shelves = [4.6] }
  expect_report(csv_of(log), "{with_share} --settle-time 25m --defrost-interval 12h", 0, """
    Log      187 readings over 3.10 h
    Shelves  shelf
    Cycles   15 complete, 11 undisturbed
    Events   2 defrosts, 0 door openings, 0 gaps in the data, 0 power spikes
    Window   0.17 h to 0.83 h, lines 12 to 52
    {window_rows(4, "0.67")}
    Means    37.200 W, shelf 4.000 °C
    Defrost  1.00 h, line 62: 13.6 Wh extra in lines 52 to 92
    Defrost  2.17 h, line 132: not measured (not settled after)
    Interval 12.00 h (given)
    Total    0.920 kWh/day (with defrosts)
    Means    38.331 W, shelf 4.021 °C

    """)
}

test "a defrost with a door opening or missing data still counts toward the interval"
    with scenarios {
  (opened, unwarmed) = ("HHHHHhhhRRRRRR..D...", "^^^^^hhhRRRRRR......")
  var log = lab_log(
    "{usual.repeat(4)}{warm_defrost}{usual.repeat(4)}{opened}{usual.repeat(3)}{unwarmed}"
      + "{usual.repeat(3)}{warm_defrost}{usual.repeat(2)}####.."
  )
  log.readings[152].shelves = [none]  // This is in the third defrost.
  for edit reading in log.readings[200..205] { reading.power = 260 }  // The fourth is stronger.
  expect_report(csv_of(log), with_share, 0, """
    Log      246 readings over 4.08 h
    Shelves  shelf
    Cycles   19 complete, 11 undisturbed
    Events   4 defrosts, 1 door opening, 1 gap in the data, 0 power spikes
    Window   1.00 h to 1.50 h, lines 62 to 92
    {window_rows(3, "0.50")}
    Means    37.200 W, shelf 4.000 °C
    Defrost  0.67 h, line 42: 13.6 Wh extra in lines 32 to 62
    Defrost  1.67 h, line 102: not measured (door opening)
    Defrost  2.50 h, line 152: not measured (missing data)
    Defrost  3.33 h, line 202: 18.6 Wh extra in lines 192 to 222
    Interval 0.89 h (mean of 3)
    Total    1.327 kWh/day (with defrosts)
    Means    55.275 W, shelf 4.165 °C

    """)
}

test "an extra may be negative, and a long gap is left out of the interval" with scenarios {
  var log = lab_log(
    "{usual.repeat(4)}{warm_defrost}{usual.repeat(3)}{"_".repeat(20)}{usual.repeat(4)}^^^^^"
      + "{".".repeat(40)}{usual.repeat(6)}{warm_defrost}{usual}####.."
  )
  for edit reading in log.readings[130..135] { reading.power = 150 }  // The second defrost is weak.
  expect_report(csv_of(log), with_share, 0, """
    Log      271 readings over 4.83 h
    Shelves  shelf
    Cycles   18 complete, 11 undisturbed
    Events   3 defrosts, 0 door openings, 1 gap in the data, 0 power spikes
    Window   3.42 h to 4.08 h, lines 187 to 227
    {window_rows(4, "0.67")}
    Means    37.200 W, shelf 4.000 °C
    Defrost  0.67 h, line 42: 13.6 Wh extra in lines 32 to 62
    Defrost  2.50 h, line 132: -14.1 Wh extra in lines 122 to 187
    Defrost  4.25 h, line 237: not measured (not settled after)
    Interval 1.75 h (mean of 1)
    Total    0.889 kWh/day (with defrosts)
    Means    37.057 W, shelf 4.042 °C

    """)
}

test "with no defrost measured, there's no total" with scenarios {
  marks =
    "{usual}{warm_defrost}{usual.repeat(4)}{warm_defrost}{warm_defrost}{usual.repeat(2)}####.."
  expect_report(lab_csv(marks), with_share, 3, """
    Log      136 readings over 2.25 h
    Shelves  shelf
    Cycles   9 complete, 5 undisturbed
    Events   3 defrosts, 0 door openings, 0 gaps in the data, 0 power spikes
    Window   0.50 h to 1.00 h, lines 32 to 62
    {window_rows(3, "0.50")}
    Means    37.200 W, shelf 4.000 °C
    Defrost  0.17 h, line 12: not measured (not settled before)
    Defrost  1.17 h, line 72: not measured (another defrost)
    Defrost  1.50 h, line 92: not measured (another defrost)
    Interval uneven (0.33 h to 1.00 h)
    Total    none: no defrost was measured

    """)
}

test "an interval that's shorter than a stretch gives no total" with scenarios {
  marks = "{usual.repeat(4)}{warm_defrost}{usual.repeat(2)}####.."
  expect_report(lab_csv(marks), "{with_share} --defrost-interval 29m", 3, """
    Log      86 readings over 1.42 h
    Shelves  shelf
    Cycles   6 complete, 4 undisturbed
    Events   1 defrost, 0 door openings, 0 gaps in the data, 0 power spikes
    Window   1.00 h to 1.33 h, lines 62 to 82
    {window_rows(2, "0.33")}
    Means    37.200 W, shelf 4.000 °C
    Defrost  0.67 h, line 42: 13.6 Wh extra in lines 32 to 62
    Interval 0.48 h (given)
    Total    none: the interval is shorter than a stretch

    """)
}

test "with no window, --with-defrosts adds nothing" with scenarios {
  marks = "{usual.repeat(2)}{warm_defrost}{usual}####.."
  expect_report(lab_csv(marks), "{with_share} --defrost-interval 12h", 1, """
    Log      56 readings over 0.92 h
    Shelves  shelf
    Cycles   3 complete, 1 undisturbed
    Events   1 defrost, 0 door openings, 0 gaps in the data, 0 power spikes
    Window   none is stable enough: the longest steady run is too short
             cycles                     1  (at least 2)  NOT MET
             length                0.17 h  (at least 0.33 h)  NOT MET
    {level_rows()}

    """)
}

test "--defrost-interval is refused without --with-defrosts" with scenarios {
  with_tool(() => {
    result = run_command("measure log.csv --defrost-interval 12h")
    expect result.exit_code == 2 and result.stdout == ""
    expect result.stderr.contains("--defrost-interval needs --with-defrosts")
  })
}

const lab_figures = "10.0 min, 37.200 W, 0.893 kWh/day, shelf 4.000 °C"

test "the listed cycles follow the energy" with scenarios {
  marks = "{usual.repeat(5)}..{usual.repeat(2)}####.."
  expect_report(lab_csv(marks), with_list, 0, """
    Log      78 readings over 1.28 h
    Shelves  shelf
    Cycles   6 complete, 6 undisturbed
    Events   0 defrosts, 0 door openings, 0 gaps in the data, 0 power spikes
    Window   0.17 h to 0.67 h, lines 12 to 42
    {window_rows(3, "0.50")}
    Cycle    1: lines 12 to 22, {lab_figures} (in window)
    Cycle    2: lines 22 to 32, {lab_figures} (in window)
    Cycle    3: lines 32 to 42, {lab_figures} (in window)
    Cycle    4: lines 42 to 54, 12.0 min, 31.333 W, 0.752 kWh/day, shelf 4.000 °C (undisturbed)
    Cycle    5: lines 54 to 64, {lab_figures} (undisturbed)
    Cycle    6: lines 64 to 74, {lab_figures} (undisturbed)

    """)
}

test "a disturbed cycle's row has only its lines and length" with scenarios {
  marks = "{usual.repeat(4)}{warm_defrost}{usual}####..D...####..t...{usual}####.."
  expect_report(lab_csv(marks), with_list, 0, """
    Log      106 readings over 1.75 h
    Shelves  shelf
    Cycles   8 complete, 4 undisturbed
    Events   1 defrost, 1 door opening, 1 gap in the data, 0 power spikes
    Window   0.17 h to 0.50 h, lines 12 to 32
    {window_rows(2, "0.33")}
    Cycle    1: lines 12 to 22, {lab_figures} (in window)
    Cycle    2: lines 22 to 32, {lab_figures} (in window)
    Cycle    3: lines 32 to 50, 18.0 min (defrost, recovery)
    Cycle    4: lines 50 to 62, 12.0 min (recovery)
    Cycle    5: lines 62 to 72, {lab_figures} (undisturbed)
    Cycle    6: lines 72 to 82, 10.0 min (door opening)
    Cycle    7: lines 82 to 92, 10.0 min (missing data)
    Cycle    8: lines 92 to 102, {lab_figures} (undisturbed)

    """)
}

test "a cycle's row names all that disturbed it" with scenarios {
  marks = "{usual.repeat(3)}####t..D..{warm_defrost}{usual}####.."
  expect_report(lab_csv(marks), with_list, 0, """
    Log      76 readings over 1.25 h
    Shelves  shelf
    Cycles   5 complete, 3 undisturbed
    Events   1 defrost, 1 door opening, 1 gap in the data, 0 power spikes
    Window   0.17 h to 0.50 h, lines 12 to 32
    {window_rows(2, "0.33")}
    Cycle    1: lines 12 to 22, {lab_figures} (in window)
    Cycle    2: lines 22 to 32, {lab_figures} (in window)
    Cycle    3: lines 32 to 50, 18.0 min (defrost, recovery, door opening, missing data)
    Cycle    4: lines 50 to 62, 12.0 min (recovery)
    Cycle    5: lines 62 to 72, {lab_figures} (undisturbed)

    """)
}

test "a possible defrost's recovery is listed as recovery" with scenarios {
  marks = "{"######......".repeat(2)}{usual.repeat(3)}{"_".repeat(20)}{usual.repeat(3)}####.."
  expect_report(lab_csv(marks), with_list, 0, """
    Log      90 readings over 1.82 h
    Shelves  shelf
    Cycles   6 complete, 4 undisturbed
    Events   0 defrosts, 0 door openings, 1 gap in the data, 0 power spikes
    Window   1.40 h to 1.73 h, lines 66 to 86
    {window_rows(2, "0.33")}
    Cycle    1: lines 14 to 26, 12.0 min (recovery)
    Cycle    2: lines 26 to 36, {lab_figures} (undisturbed)
    Cycle    3: lines 36 to 46, {lab_figures} (undisturbed)
    Cycle    4: lines 46 to 66, 40.0 min (recovery, missing data)
    Cycle    5: lines 66 to 76, {lab_figures} (in window)
    Cycle    6: lines 76 to 86, {lab_figures} (in window)

    """)
}

test "a cycle's values come from its readings, with halves going up" with scenarios {
  cabinet = Cabinet { ..lab, shelves: [("fresh", 0), ("freezer", -22)] }
  var log = sketch("{usual.repeat(4)}####..", cabinet: cabinet)
  log.readings[19].power = 2.005
  log.readings[19].shelves = [-0.005, -22.005]
  log.readings[29].power = 2.291
  log.readings[29].shelves = [0.005, -21.995]
  log.readings[39].power = 2.292
  log.readings[39].shelves = [-0.006, -22.006]
  figures = [
    "37.201 W, 0.893 kWh/day, fresh 0.000 °C, freezer -22.000 °C",
    "37.229 W, 0.893 kWh/day, fresh 0.001 °C, freezer -21.999 °C",
    "37.229 W, 0.894 kWh/day, fresh -0.001 °C, freezer -22.001 °C",
  ]

  expect_report(csv_of(log), with_list, 0, """
    Log      46 readings over 0.75 h
    Shelves  fresh, freezer
    Cycles   3 complete, 3 undisturbed
    Events   0 defrosts, 0 door openings, 0 gaps in the data, 0 power spikes
    Window   0.17 h to 0.67 h, lines 12 to 42
             cycles                     3  (at least 2)
             length                0.50 h  (at least 0.33 h)
             power spread         0.075 %  (at most 5 %)
             power drift          0.075 %  (at most 2 %)
             temperature spread   0.002 K  (at most 0.5 K)
             temperature drift    0.001 K  (at most 0.2 K)
    Energy   0.893 kWh/day (steady state, without defrosts)
    Cycle    1: lines 12 to 22, 10.0 min, {figures[0]} (in window)
    Cycle    2: lines 22 to 32, 10.0 min, {figures[1]} (in window)
    Cycle    3: lines 32 to 42, 10.0 min, {figures[2]} (in window)

    """)
}

test "a cycle's row counts a spike's energy" with scenarios {
  var log = lab_log("{"#####..........".repeat(4)}#####..", 45s)
  log.readings[54].power = 400
  expect_report(csv_of(log), with_list, 0, """
    Log      67 readings over 0.83 h
    Shelves  shelf
    Cycles   3 complete, 3 undisturbed
    Events   0 defrosts, 0 door openings, 0 gaps in the data, 1 power spike
    Window   0.19 h to 0.56 h, lines 17 to 47
    {window_rows(2, "0.38", kwh: "0.752")}
    Cycle    1: lines 17 to 32, 11.3 min, 31.333 W, 0.752 kWh/day, shelf 4.000 °C (in window)
    Cycle    2: lines 32 to 47, 11.3 min, 31.333 W, 0.752 kWh/day, shelf 4.000 °C (in window)
    Cycle    3: lines 47 to 62, 11.3 min, 57.867 W, 1.389 kWh/day, shelf 4.000 °C (undisturbed)

    """)
}

test "the listed cycles follow the defrosts' rows" with scenarios {
  marks = "{usual.repeat(4)}{warm_defrost}{usual.repeat(2)}####.."
  expect_report(lab_csv(marks), "{with_list} --with-defrosts --defrost-interval 12h", 0, """
    Log      86 readings over 1.42 h
    Shelves  shelf
    Cycles   6 complete, 4 undisturbed
    Events   1 defrost, 0 door openings, 0 gaps in the data, 0 power spikes
    Window   1.00 h to 1.33 h, lines 62 to 82
    {window_rows(2, "0.33")}
    Means    37.200 W, shelf 4.000 °C
    Defrost  0.67 h, line 42: 13.6 Wh extra in lines 32 to 62
    Interval 12.00 h (given)
    Total    0.920 kWh/day (with defrosts)
    Means    38.331 W, shelf 4.012 °C
    Cycle    1: lines 12 to 22, {lab_figures} (undisturbed)
    Cycle    2: lines 22 to 32, {lab_figures} (undisturbed)
    Cycle    3: lines 32 to 50, 18.0 min (defrost, recovery)
    Cycle    4: lines 50 to 62, 12.0 min (recovery)
    Cycle    5: lines 62 to 72, {lab_figures} (in window)
    Cycle    6: lines 72 to 82, {lab_figures} (in window)

    """)
}

test "--list-cycles changes no other row, nor the picture or the exit code" with scenarios {
  (more_options, exit_code) =
    each(("--min-length 6h", 0), ("--min-length 9h", 1), ("--with-defrosts", 3))
  with_tool(() => {
    plain = run_command("measure log.csv -o plain.svg {more_options}")
    listed = run_command("measure log.csv -o listed.svg {more_options} --list-cycles")
    expect plain.exit_code == exit_code and listed.exit_code == exit_code and listed.stderr == ""
    expect read_file("plain.svg") is some(saved) and read_file("listed.svg") == saved
    added = listed.stdout.strip_prefix(plain.stdout) else panic("the other rows come first")
    expect added.lines().size == 8
    expect added.count(if exit_code == 1 { "(undisturbed)" } else { "(in window)" }) == 8
  })
}

// A cycle's figures, as a spreadsheet would give them from the rows of an uneven log.
fn figures_by_hand(rows: [Str], has_window: Bool) -> Text {
  cells = rows.map(row => row.split(',').map(cell => {
    logs.Thousandths.read(cell)?.units else panic("an undisturbed cycle has every value")
  }))

  var energy = 0, cold = 0, time = 0
  for at in 1..cells.size {
    step = cells[at][0] - cells[at - 1][0]
    energy += cells[at - 1][1] * step
    cold += cells[at - 1][3] * step
    time += step
  }

  daily = if has_window { ", {rounded(energy * 24, time * 1000)} kWh/day" } else { "" }
  "{rounded(energy, time)} W{daily}, top 4.000 °C, freezer {rounded(cold, time)} °C"
}

fn rounded(thousandths: Int, divisor: Int) -> logs.Thousandths {
  logs.Thousandths.units((thousandths + divisor / 2).floor_div(divisor))
}

test "an uneven log's listed cycles match its rows and its window" (stretches: List<Stretch>) {
  csv = uneven_log(stretches)
  log = log_file.parse(csv)
  given = Options { ignore: [], max_step: 90s, min_cycles: each(1, 2), min_length: 1s }
  found = analysis.analyze(log, given.settings(log))
  (starts, printed) = (found.activity.starts(), report.cycle_rows(log, found))
  expect printed.count("\n") == max(starts.size - 1, 0)
  for at, row in printed.lines() {
    (first, end) = (starts[at], starts[at + 1])
    tenths = ((log.readings[end].time - log.readings[first].time).seconds() + 3) / 6
    head = "Cycle    {at + 1}: lines {first + 2} to {end + 2}, {tenths / 10}.{tenths % 10} min"
    if found.cycles[at].condition is :disturbed(kind) {
      expect row.starts_with("{head} (") and row.contains(kind.short_label)
      continue
    }

    is_measured = found.outcome is :measured(best) and best.span.first <= first < best.span.end
    status = if is_measured { "in window" } else { "undisturbed" }
    figures = figures_by_hand(csv.lines()[first + 1..end + 2], found.outcome is :measured(_))
    expect row == "{head}, {figures} ({status})"
  }
}

test "with no window, the listed cycles have no daily energy" with scenarios {
  figures = "10.0 min, 37.200 W, shelf 4.000 °C"
  expect_report(lab_csv("{usual.repeat(4)}####.."), "--list-cycles", 1, """
    Log      46 readings over 0.75 h
    Shelves  shelf
    Cycles   3 complete, 3 undisturbed
    Events   0 defrosts, 0 door openings, 0 gaps in the data, 0 power spikes
    Window   none is stable enough: the longest steady run is too short
             cycles                     3  (at least 3)
             length                0.50 h  (at least 6.00 h)  NOT MET
    {level_rows()}
    Cycle    1: lines 12 to 22, {figures} (undisturbed)
    Cycle    2: lines 22 to 32, {figures} (undisturbed)
    Cycle    3: lines 32 to 42, {figures} (undisturbed)

    """)
}

// The options that add figures to the report or the picture.
const extra_options = [
  "--list-cycles",
  "--with-defrosts",
  "--with-defrosts --defrost-interval 12h",
  "--list-cycles --with-defrosts --defrost-interval 12h",
]

const lab_episodes = [usual, "####........", "####..D...", "####..t...", warm_defrost]

type Episode = Int where 0 <= it < 5

test "whatever the log and the options, energy is shown just if there's a window" (
  episodes: List<Episode>,
) with scenarios {
  marks = episodes.first_items(12).map(episode => lab_episodes[episode]).join(usual)
  options = "{each(extra_options)} --min-cycles 2 --min-length {each("20m", "40m")}"
  with_tool(() => {
    input = lab_csv("{usual}{marks}####..")
    result = run_command("measure - -o out.svg {options}", input: input)
    has_window = not result.stdout.contains("none is stable enough")
    expect (result.exit_code != 1) == has_window and result.stderr == ""
    for shown in [result.stdout, read_file("out.svg") else panic("the picture is saved")] {
      expect shown.contains("Wh") == has_window
    }
  })
}

test "a door opening is seen in steps that don't add up to --door-time" with scenarios {
  var log = lab_log("{usual.repeat(4)}####.hhh..{usual.repeat(2)}####..", 60_001ms)
  log.readings[46].shelves = [5.6]
  expect_report(csv_of(log), two_cycles, 0, """
    Log      76 readings over 1.25 h
    Shelves  shelf
    Cycles   6 complete, 5 undisturbed
    Events   0 defrosts, 1 door opening, 0 gaps in the data, 0 power spikes
    Window   0.17 h to 0.67 h, lines 12 to 42
    {window_rows(3, "0.50")}

    """)
}

test "1.25 K in 150 s is a door opening, and 1.249 K isn't" with scenarios {
  var log = lab_log("{usual.repeat(8)}####..", 75s)
  for at in [25, 27, 55, 57] { log.readings[at].shelves = [4.625] }
  log.readings[26].shelves = [5.249]
  log.readings[56].shelves = [5.25]
  figures = "12.5 min, 37.200 W, 0.893 kWh/day"
  expect_report(csv_of(log), with_list, 0, """
    Log      86 readings over 1.77 h
    Shelves  shelf
    Cycles   7 complete, 6 undisturbed
    Events   0 defrosts, 1 door opening, 0 gaps in the data, 0 power spikes
    Window   0.21 h to 1.04 h, lines 12 to 52
             cycles                     4  (at least 2)
             length                0.83 h  (at least 0.33 h)
             power spread         0.000 %  (at most 5 %)
             power drift          0.000 %  (at most 2 %)
             temperature spread   0.250 K  (at most 0.5 K)
             temperature drift    0.000 K  (at most 0.2 K)
    Energy   0.893 kWh/day (steady state, without defrosts)
    Cycle    1: lines 12 to 22, {figures}, shelf 4.000 °C (in window)
    Cycle    2: lines 22 to 32, {figures}, shelf 4.250 °C (in window)
    Cycle    3: lines 32 to 42, {figures}, shelf 4.000 °C (in window)
    Cycle    4: lines 42 to 52, {figures}, shelf 4.000 °C (in window)
    Cycle    5: lines 52 to 62, 12.5 min (door opening)
    Cycle    6: lines 62 to 72, {figures}, shelf 4.000 °C (undisturbed)
    Cycle    7: lines 72 to 82, {figures}, shelf 4.000 °C (undisturbed)

    """)
}

test "a heater that pauses gives an uneven interval, and no total" with scenarios {
  marks = "{usual.repeat(4)}{cold_defrost}{usual.repeat(4)}^^^^^..{cold_defrost}{usual.repeat(4)}"
    + "{cold_defrost}{usual.repeat(3)}####.."
  expect_report(lab_csv(marks), with_share, 3, """
    Log      223 readings over 3.70 h
    Shelves  shelf
    Cycles   17 complete, 11 undisturbed
    Events   4 defrosts, 0 door openings, 0 gaps in the data, 0 power spikes
    Window   3.12 h to 3.62 h, lines 189 to 219
    {window_rows(3, "0.50")}
    Means    37.200 W, shelf 4.000 °C
    Defrost  0.67 h, line 42: 13.6 Wh extra in lines 32 to 62
    Defrost  1.67 h, line 102: not measured (another defrost)
    Defrost  1.78 h, line 109: not measured (another defrost)
    Defrost  2.78 h, line 169: 13.6 Wh extra in lines 159 to 189
    Interval uneven (0.12 h to 1.00 h)
    Total    none: the interval is unknown

    """)
}

// Three defrosts. The second begins an hour after the first, and the third `minutes` after that.
fn three_defrosts(minutes: Size) -> Text {
  "{usual.repeat(4)}{cold_defrost}{usual.repeat(4)}{cold_defrost}{usual.repeat(10)[..minutes - 20]}"
    + "{cold_defrost}{usual.repeat(3)}####.."
}

test "a pair that's exactly twice another makes the interval uneven" with scenarios {
  expect_report(lab_csv(three_defrosts(120)), with_share, 3, """
    Log      276 readings over 4.58 h
    Shelves  shelf
    Cycles   23 complete, 17 undisturbed
    Events   3 defrosts, 0 door openings, 0 gaps in the data, 0 power spikes
    Window   2.00 h to 3.50 h, lines 122 to 212
    {window_rows(9, "1.50")}
    Means    37.200 W, shelf 4.000 °C
    Defrost  0.67 h, line 42: 13.6 Wh extra in lines 32 to 62
    Defrost  1.67 h, line 102: 13.6 Wh extra in lines 92 to 122
    Defrost  3.67 h, line 222: 13.6 Wh extra in lines 212 to 242
    Interval uneven (1.00 h to 2.00 h)
    Total    none: the interval is unknown

    """)
}

test "a pair that's just under twice another still gives a total" with scenarios {
  expect_report(lab_csv(three_defrosts(119)), with_share, 0, """
    Log      275 readings over 4.57 h
    Shelves  shelf
    Cycles   23 complete, 17 undisturbed
    Events   3 defrosts, 0 door openings, 0 gaps in the data, 0 power spikes
    Window   2.00 h to 3.50 h, lines 122 to 212
    {window_rows(9, "1.50")}
    Means    37.200 W, shelf 4.000 °C
    Defrost  0.67 h, line 42: 13.6 Wh extra in lines 32 to 62
    Defrost  1.67 h, line 102: 13.6 Wh extra in lines 92 to 122
    Defrost  3.65 h, line 221: 14.2 Wh extra in lines 212 to 241
    Interval 1.49 h (mean of 2)
    Total    1.114 kWh/day (with defrosts)
    Means    46.426 W, shelf 4.000 °C

    """)
}

test "halves go up in the hours, and in the readings as they're written" with scenarios {
  cabinet = Cabinet {
    idle: 2.062,
    compressor: 90.062,
    shelves: [("fresh", 4.062), ("freezer", -18.187), ("chiller", 1)],
  }

  var log = sketch("{".".repeat(30)}{"####.......".repeat(8)}####.", 45s, cabinet)
  for edit reading in log.readings[..30] { reading.power = 2 }

  // A reading holds only thousandths, so the halves are added to the text.
  input = csv_of(log).replace(".062,", ".0625,").replace(".187,1\n", ".1875,1.0005\n")
  figures = "8.3 min, 34.063 W, 0.818 kWh/day, fresh 4.063 °C, freezer -18.187 °C, chiller 1.001 °C"
  expect_report(input, with_list, 0, """
    Log      123 readings over 1.53 h
    Shelves  fresh, freezer, chiller
    Cycles   8 complete, 7 undisturbed
    Events   0 defrosts, 0 door openings, 0 gaps in the data, 0 power spikes
    Window   0.51 h to 1.48 h, lines 43 to 120
    {window_rows(7, "0.96", kwh: "0.818")}
    Cycle    1: lines 32 to 43, 8.3 min (recovery)
    Cycle    2: lines 43 to 54, {figures} (in window)
    Cycle    3: lines 54 to 65, {figures} (in window)
    Cycle    4: lines 65 to 76, {figures} (in window)
    Cycle    5: lines 76 to 87, {figures} (in window)
    Cycle    6: lines 87 to 98, {figures} (in window)
    Cycle    7: lines 98 to 109, {figures} (in window)
    Cycle    8: lines 109 to 120, {figures} (in window)

    """)
}
