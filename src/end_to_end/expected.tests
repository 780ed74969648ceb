// What the tests in this folder share: each gives the command a log, and expects a whole report.
import server/scenarios { CommandResult, run_command }
import ../main { with_tool }

// Measures the log from standard input, and expects just this report.
pub fn expect_report(input: Str, flags: Str, exit_code: u8, stdout: Str) {
  with_tool(() => {
    expect run_command("measure - {flags}", input: input) == CommandResult { exit_code, stdout }
  })
}

// A sketch is far shorter than the default window, so most tests ask for one of these.
pub table Shortest | flags: Str                        | cycles: Int | hours: Str {
  two_cycles       | "--min-cycles 2 --min-length 20m" | 2           | "0.33"
  half_hour        | "--min-length 30m"                | 3           | "0.50"
}

pub const half_hour = Shortest.half_hour.flags
pub const two_cycles = Shortest.two_cycles.flags
pub const with_share = "{two_cycles} --with-defrosts"
pub const with_list = "{two_cycles} --list-cycles"

// The rows on spread and drift, if the shelves are level and the power drifts as far as it spreads.
pub fn level_rows(percent: Str = "0.000") -> Text {
  """
             power spread         {percent} %  (at most 5 %)
             power drift          {percent} %  (at most 2 %)
             temperature spread   0.000 K  (at most 0.5 K)
             temperature drift    0.000 K  (at most 0.2 K)
    """
}

// The rows from a window's limits to its energy. The default energy is the lab's usual cycle's.
pub fn window_rows(
  cycles: Int,
  hours: Str,
  least: Shortest = :two_cycles,
  kwh: Str = "0.893",
  percent: Str = "0.000",
) -> Text {
  """
             cycles                     {cycles}  (at least {least.cycles})
             length                {hours} h  (at least {least.hours} h)
    {level_rows(percent)}
    Energy   {kwh} kWh/day (steady state, without defrosts)
    """
}
