// These tests run the real main on a simulated machine, as do those in end_to_end/.
import server/scenarios { CommandResult, check_all_or_nothing, read_file, run_command }
import ./sketches { csv_of, opening, sketch }

// Eight complete cycles of an hour each, at 100 W for 20 minutes and 2 W for 40.
pub fn steady_log() -> Text {
  csv_of(sketch(opening + ("#".repeat(20) + ".".repeat(40)).repeat(9)))
}

pub fn with_tool(scene: fn()) {
  scenarios.run(main, autostart: false, files: [("log.csv", steady_log())], scene)
}

test "a steady log is measured, from a file or a pipe" with scenarios {
  with_tool(() => {
    result = run_command("measure log.csv")
    expect result.exit_code == 0 and result.stderr == ""
    expect result.stdout.contains("Window   0.10 h to 8.10 h, lines 8 to 488\n")
    expect result.stdout.contains("Energy   0.832 kWh/day")
    expect run_command("measure -", input: steady_log()) == result
  })
}

test "with no stable window, there's no figure and the exit code is 1" with scenarios {
  with_tool(() => {
    result = run_command("measure log.csv --min-length 9h")
    expect result.exit_code == 1 and result.stderr == ""
    expect not result.stdout.contains("kWh") and not result.stdout.contains("0.832")
  })
}

test "bad input is reported with exit code 2" with scenarios {
  with_tool(() => {
    expect run_command("measure x")
      == CommandResult { exit_code: 2, stderr: "fridge: \"x\": no such file or folder\n" }
    expect run_command("measure - --ignore top", input: csv_of(sketch(".D")))
      == CommandResult { exit_code: 2, stderr: "fridge: there's no column for a shelf\n" }
    expect run_command("measure log.csv --min-cycles 0").exit_code == 2
  })
}

test "the sample's events are recognized, and its energy matches the window's rows" with scenarios {
  with_tool(() => {
    log = run_command("sample").stdout
    printed = run_command("measure -", input: log).stdout
    expect printed.contains("2 defrosts, 2 door openings, 1 gap in the data")

    // The longest quiet time is between the second defrost and the second door opening.
    line = printed.lines().first_where(row => row.starts_with("Window")) else panic("no window row")
    [from_hour, to_hour, ..] =
      line.words().filter_map(word => word.to_float()) else panic("the window row has two times")
    expect 44.0 < from_hour < 49.0 and 65.0 < to_hour < 66.2

    [from_line, to_line] = line.words().filter_map(word => word.to_int())
      else panic("the window row has two line numbers")
    rows = log.lines()[from_line - 1..to_line - 1]
    watts = rows.sum(row => row.split(',').list()[1].to_float() else panic("a power"))
    expect printed.contains(" {(watts / F64(rows.size) * 0.024).to_fixed(3)} kWh/day")
  })
}

test "the sample has a total once it's given an interval" with scenarios {
  with_tool(() => {
    log = run_command("sample").stdout
    result = run_command("measure - --with-defrosts --defrost-interval 29h", input: log)
    expect result.exit_code == 0 and result.stdout.contains("Total    0.830 kWh/day")

    // Its gap is between its two defrosts.
    expect run_command("measure - --with-defrosts -o out.svg", input: log).exit_code == 3
    expect read_file("out.svg") is some(saved) and saved.contains("the interval is unknown")
  })
}

test "the picture is saved whether or not there's a window" with scenarios {
  (length, exit_code) = each(("6h", 0), ("9h", 1))
  with_tool(() => {
    expect run_command("measure log.csv -o out.svg --min-length {length}").exit_code == exit_code
    expect read_file("out.svg") is some(saved) and saved.contains("Refrigerator cycles: log.csv")
  })
}

test "the picture is titled with the log's name, without its folder" with scenarios {
  (file, name) = each(("./log.csv", "log.csv"), ("-", "standard input"))
  with_tool(() => {
    expect run_command("measure {file} -o out.svg", input: steady_log()).exit_code == 0
    expect read_file("out.svg") is some(saved) and saved.contains(">Refrigerator cycles: {name}<")
  })
}

test "whatever fails, the picture is whole or absent" with scenarios {
  scenarios.run(
    main,
    autostart: false,
    files: [("log.csv", csv_of(sketch("{opening}###...###.")))],
    () => {
      check_all_or_nothing("measure log.csv -o out.svg --min-cycles 1 --min-length 1m")
    },
  )
}
