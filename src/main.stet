// The `fridge` command. Only this module reads or writes anything.
import cli
import io
import system
import ./analysis
import ./log_file
import ./options { Options }
import ./report
import ./sample

// Cuts a refrigerator's test log into compressor cycles, and measures its daily energy use.
type Command =
  | measure(log: cli.FileOrDash, Options)  // find the stable window in a CSV log
  | sample                                 // print a simulated three-day log

Command is cli.Cli

const exit_no_window: u8 = 1
const exit_error: u8 = 2

fn measure(file: cli.FileOrDash, given: Options) -> u8 {
  input = io.reader_or_stdin(file.path()).read_all()

  // A logger may write a heading's degree sign in another encoding, and that harms no number.
  log = log_file.parse(input.utf8_lossy(), given.ignore)
  found = analysis.analyze(log, given.settings(log))
  io.with_stdout(add => add(report.text(log, found)))
  if found.outcome is :measured(_) { 0 } else { exit_no_window }
}

fn run(command: Command) -> u8 {
  match command {
    :measure(file, given) => measure(file, given)
    :sample => {
      io.with_stdout(add => add(sample.csv()))
      0
    }
  }
}

fn main() -> u8 {
  command = cli.read<Command>("fridge") catch e { return cli.report(e) }
  run(command) catch e {
    message = match e {
      log_file.Invalid(invalid) => invalid.message
      io.Error(reason) => "{reason}"
    }

    io.report(exit_error, "fridge: {system.unquoted_line(message)}")
  }
}
