// Logs as different loggers write them.
import server/scenarios { CommandResult, read_file, run_command, write_file }
import ../main { with_tool }
import ../sketches { cell, lab_log, usual }
import ./expected { two_cycles, window_rows }

fn clock(minutes: Int) -> Text {
  "{(minutes / 60).zero_pad(2)}:{(minutes % 60).zero_pad(2)}:00"
}

test "a spreadsheet's log is read, with dates, semicolons and a column to ignore" with scenarios {
  marks = "{usual.repeat(2)}####.D....{usual.repeat(3)}####..t...{usual}####.."
  var text = "Time;Room;Fresh;POWER;Freezer;Door;\r\n"
  for at, reading in lab_log(marks).readings {
    stamp = if at < 30 { "2027-01-07 23:{30 + at}:00" } else { "2027-01-08 {clock(at - 30)}" }
    fresh = if reading.shelves[0] is none { "N/A" } else { "3.5" }
    door = if reading.is_door_open == true { "open" } else { "closed" }
    text += "{stamp};warm;{fresh};{cell(reading.power)};-18.25;{door};\r\n"
  }

  stdout = """
    Log      86 readings over 1.42 h
    Shelves  Fresh, Freezer
    Cycles   7 complete, 5 undisturbed
    Events   0 defrosts, 1 door opening, 1 gap in the data, 0 power spikes
    Window   0.50 h to 1.00 h, lines 32 to 62
    {window_rows(3, "0.50")}

    """
  with_tool(() => {
    write_file("logs/run 7.csv", text)
    expect run_command("measure 'logs/run 7.csv' {two_cycles} --ignore room")
      == CommandResult { exit_code: 0, stdout }
  })
}

test "a log with tabs runs on as the clocks go back, and replaces its old picture" with scenarios {
  var input = "time\tpower\tshelf\n"
  for at, reading in lab_log("{usual.repeat(4)}####..").readings {
    stamp = if at < 25 { "{clock(155 + at)}+02:00" } else { "{clock(95 + at)}+01:00" }
    input += "2027-10-31T{stamp}\t{cell(reading.power)}\t4\n"
  }

  stdout = """
    Log      46 readings over 0.75 h
    Shelves  shelf
    Cycles   3 complete, 3 undisturbed
    Events   0 defrosts, 0 door openings, 0 gaps in the data, 0 power spikes
    Window   0.17 h to 0.67 h, lines 12 to 42
    {window_rows(3, "0.50")}

    """
  with_tool(() => {
    write_file("old.svg", "<?xml version=\"1.0\"?>\n<!-- Edited -->\n<svg/>\n")
    expect run_command("measure - {two_cycles} -o old.svg", input: input)
      == CommandResult { exit_code: 0, stdout }
    expect read_file("old.svg") is some(saved) and saved.contains(">0.893 kWh/day<")
  })
}

test "a logger's error code gets the log refused, with its line" with scenarios {
  input = "time,power,shelf\n0,90,4\n60,90,4\n120,90,-999\n180,2,4\n"
  with_tool(() => {
    expect run_command("measure -", input: input) == CommandResult {
      exit_code: 2,
      stderr: "fridge: line 4: a shelf temperature must be a number from -273.15 to 500, or empty\n",
    }
  })
}
