// The `fridge` command. Only this module reads or writes anything.
import cli
import io
import system
import ./analysis
import ./log_file
import ./options { Options }
import ./picture
import ./report
import ./sample
import ./svg_file { is_svg }

// Cuts a refrigerator's test log into compressor cycles, and measures its daily energy use.
type Command =
  | measure(log: cli.FileOrDash, Output, Options)  // find the stable window in a CSV log
  | sample                                         // print a simulated three-day log

data Output {
  svg: cli.File?,     // where to save the picture
  list_cycles: Bool,  // also give each complete cycle's figures
}

Command is cli.Cli
Output is cli.Cli { svg as "-o --svg" }

type NotAPicture {}

const exit_no_window: u8 = 1
const exit_error: u8 = 2
const exit_no_total: u8 = 3

fn measure(file: cli.FileOrDash, output: Output, given: Options) -> u8 {
  // The picture never replaces the log that's named.
  claim before io.save(saved, _, _) {
    if file.path() is some(path) { io.is_same_file(path, saved) returned false }
  }

  // Nor does it replace anything else, apart from an earlier picture.
  claim before io.save(saved, _, _) {
    (last io.stat(saved) returned entry and entry?.kind != :file)
      or (last io.read(saved) returned earlier and (earlier.is_empty() or is_svg(earlier)))
  }

  claim never uses files except [files.read, io.save]

  // It exits with 0 just if there's an energy figure, and no total is lacking.
  claim if succeeds {
    (result == 0) == any analysis.analyze(_, _) returned found {
      found.outcome is :measured(_) and found.defrost_share?.verdict is not some(:no_total(_))
    }
  }

  claim if succeeds {
    (result == 3) == any analysis.analyze(_, _) returned found {
      found.outcome is :measured(_) and found.defrost_share?.verdict is some(:no_total(_))
    }
  }

  if output.svg is some(out) and file.path() is some(path) and io.is_same_file(path, out.path()) {
    return cli.report(cli.invalid("fridge", "--svg would overwrite the log"))
  }

  input = io.reader_or_stdin(file.path()).read_all()

  // A logger may write a heading's degree sign in another encoding, and that harms no number.
  log = log_file.parse(input.utf8_lossy(), given.ignore)
  found = analysis.analyze(log, given.settings(log))
  if output.svg is some(out) {
    save_picture(out.path(), picture.svg(log_name(file), log, found))
  }

  io.with_stdout(add => {
    add(report.text(log, found))
    if output.list_cycles { add(report.cycle_rows(log, found)) }
  })

  if found.outcome is not :measured(_) { return exit_no_window }
  if found.defrost_share?.verdict is some(:no_total(_)) { exit_no_total } else { 0 }
}

// A piped log has no name to compare, so this goes by what the file holds. A device isn't read.
fn save_picture(path: Path, svg: Str) {
  if io.stat(path)?.kind == :file {
    earlier = io.read(path)
    if not earlier.is_empty() and not is_svg(earlier) { fail NotAPicture {} }
  }

  io.save(path, svg)
}

fn log_name(file: cli.FileOrDash) -> Text {
  if file.path() is none { return "standard input" }
  file.text().cut_last('/').1 else file.text()
}

fn run(command: Command) -> u8 {
  match command {
    :measure(file, output, given) => measure(file, output, given)
    :sample => {
      io.with_stdout(add => add(sample.csv()))
      0
    }
  }
}

fn main() -> u8 {
  command = cli.read<Command>("fridge") catch e { return cli.report(e) }
  run(command) catch e {
    message = match e {
      log_file.Invalid(invalid) => invalid.message
      NotAPicture(_) => "--svg would overwrite a file that isn't an SVG"
      io.Error(reason) => "{reason}"
    }

    io.report(exit_error, "fridge: {system.unquoted_line(message)}")
  }
}
