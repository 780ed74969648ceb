// What the report and the picture show for logs that are generated.
import server/scenarios { read_file, run_command }
import ../analysis
import ../log_file
import ../main { with_tool }
import ../options { Options }
import ../picture
import ../report
import ../rounding { Thousandths }
import ../sketches { csv_of, lab_csv, opening, sketch, usual, warm_defrost }

test "a damaged log is refused or reported on" (position: u16, new_byte: u8?) {
  var input = csv_of(sketch("{opening}###..^..###^^^^^###.D?.###...###...###...###.")).into_bytes()
  index = Int(position) % input.size
  if new_byte is some(byte) { input[index] = byte } else { input.truncate(index) }
  log = log_file.parse(input.utf8_lossy()) catch _ { return }
  found = analysis.analyze(log, sketches.settings)
  expect picture.svg("damaged", log, found).ends_with("</svg>\n")
  expect report.text(log, found).contains("kWh") == (found.outcome is :measured(_))
}

type Choice = Int where 0 <= it <= 7

// Some rows that have the same power and step. Each field chooses from a list in `uneven_log`.
data Plateau { power: Choice, step: Choice, rows: Choice, warmth: Choice }

// The compressor mostly goes off and on by turns. Values are at and beside the default thresholds.
fn uneven_log(plateaus: [Plateau]) -> Text {
  off = ["2", "2", "0", "0", "29.999", "29.999", "150", ""]
  on = ["100", "100", "30", "30", "149.999", "149.999", "150", "100000"]
  var out = "time,power,top,freezer\n", now = 0
  for at, plateau in plateaus {
    watts = if at % 2 == 0 { off[plateau.power] } else { on[plateau.power] }
    freezer = ["-18", "-18", "-18", "-18.2", "-18.5", "-17.001", "-17", ""][plateau.warmth]
    for _ in 0..[4, 4, 5, 6, 9, 3, 2, 1][plateau.rows] {
      out += "{now},{watts},4,{freezer}\n"
      now += [60, 60, 59, 61, 40, 1, 90, 91][plateau.step]
    }
  }

  out + "{now},2,4,-18\n{now + 60},2,4,-18\n"
}

test "the report and the picture give an uneven log's figure, or none" (plateaus: List<Plateau>) {
  log = log_file.parse(uneven_log(plateaus))
  given = Options {
    ignore: [],
    max_step: 90s,
    min_cycles: each(1, 2),
    min_length: 1s,
    power_spread: 50,
    power_drift: 25,
  }

  found = analysis.analyze(log, given.settings(log))
  shown = [report.text(log, found), picture.svg("uneven", log, found)]
  if found.outcome is :measured(analysis.Measurement { span, kwh_per_day, .. }) {
    expect report.checks(found).all(item => item.is_met)
    for text in shown {
      expect text.count("kWh") == 1 and text.contains("{kwh_per_day} kWh/day")
      expect text.contains("lines {span.first + 2} to {span.end + 2}")
    }
  } else {
    expect not shown.any(text => text.contains("kWh"))
    expect report.checks(found).any(item => not item.is_met)
      == found.cycles.any(cycle => cycle.condition is :clean(_))
  }
}

// A cycle's figures, as a spreadsheet would give them from the rows of an uneven log.
fn figures_by_hand(rows: [Str], has_window: Bool) -> Text {
  cells = rows.map(row => row.split(',').map(cell => {
    Thousandths.read(cell)?.units else panic("an undisturbed cycle has every value")
  }))

  var energy = 0, cold = 0, time = 0
  for at in 1..cells.size {
    step = cells[at][0] - cells[at - 1][0]
    energy += cells[at - 1][1] * step
    cold += cells[at - 1][3] * step
    time += step
  }

  daily = if has_window { ", {rounded(energy * 24, time * 1000)} kWh/day" } else { "" }
  "{rounded(energy, time)} W{daily}, top 4.000 °C, freezer {rounded(cold, time)} °C"
}

fn rounded(thousandths: Int, divisor: Int) -> Thousandths {
  Thousandths.units((thousandths + divisor / 2).floor_div(divisor))
}

test "an uneven log's listed cycles match its rows and its window" (plateaus: List<Plateau>) {
  csv = uneven_log(plateaus)
  log = log_file.parse(csv)
  given = Options { ignore: [], max_step: 90s, min_cycles: each(1, 2), min_length: 1s }
  found = analysis.analyze(log, given.settings(log))
  (starts, printed) = (found.activity.starts(), report.cycle_rows(log, found))
  expect printed.count("\n") == max(starts.size - 1, 0)
  for at, row in printed.lines() {
    (first, end) = (starts[at], starts[at + 1])
    tenths = ((log.readings[end].time - log.readings[first].time).seconds() + 3) / 6
    head = "Cycle    {at + 1}: lines {first + 2} to {end + 2}, {tenths / 10}.{tenths % 10} min"
    if found.cycles[at].condition is :disturbed(kinds) {
      expect row.starts_with("{head} (") and kinds.all(kind => row.contains(kind.row_label))
      continue
    }

    is_measured = found.outcome is :measured(best) and best.span.first <= first < best.span.end
    status = if is_measured { "in window" } else { "undisturbed" }
    figures = figures_by_hand(csv.lines()[first + 1..end + 2], found.outcome is :measured(_))
    expect row == "{head}, {figures} ({status})"
  }
}

// The options that add figures to the report or the picture.
const extra_options = [
  "--list-cycles",
  "--with-defrosts",
  "--with-defrosts --defrost-interval 12h",
  "--list-cycles --with-defrosts --defrost-interval 12h",
]

const lab_episodes = [usual, "####........", "####..D...", "####..t...", warm_defrost]

type Episode = Int where 0 <= it < 5

test "whatever the log and the options, energy is shown just if there's a window" (
  episodes: List<Episode>,
) with scenarios {
  marks = episodes.first_items(12).map(episode => lab_episodes[episode]).join(usual)
  options = "{each(extra_options)} --min-cycles 2 --min-length {each("20m", "40m")}"
  with_tool(() => {
    input = lab_csv("{usual}{marks}####..")
    result = run_command("measure - -o out.svg {options}", input: input)
    has_window = not result.stdout.contains("none is stable enough")
    expect (result.exit_code != 1) == has_window and result.stderr == ""
    for shown in [result.stdout, read_file("out.svg") else panic("the picture is saved")] {
      expect shown.contains("Wh") == has_window
    }
  })
}
