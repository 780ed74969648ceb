// Puts an analysis into words. The picture shows some of the same ones.
import printf
import ./analysis { Analysis }
import ./cycles { Averages }
import ./disturbances { Kind }
import ./interval { Interval }
import ./listing { Entry, Figures }
import ./logs { Span, TestLog }
import ./rounding { Hundredths, Tenths, Thousandths, nearest_quotient }
import ./share { Share }
import ./stretches { Defrost }
import ./window { Window }

// One of the lab's limits, beside what the run reached.
pub data Check { name: Text, reached: Text, limit: Text, is_met: Bool }

pub const energy_caveat = "steady state, without defrosts"
pub const total_caveat = "with defrosts"

pub fn text(log: TestLog, found: Analysis) -> Text {
  var out = row("Log", "{log.readings.size} readings over {hours(log.duration(log.whole()))}")
  out += row("Shelves", printf.replace_control_chars(log.shelf_names.join(", ")))
  out += row("Cycles", cycle_summary(found))
  out += row("Events", event_summary(found))
  if found.outcome is :measured(measurement) {
    out += row("Window", place(log, measurement.span))
    out += check_rows(found)
    out += row("Energy", "{measurement.kwh_per_day} kWh/day ({energy_caveat})")
    if found.defrost_share is some(added) { out += share_rows(log, added) }
    out
  } else {
    out + row("Window", "none is stable enough: {shortfall(found)}") + check_rows(found)
  }
}

fn row(title: Str, value: Str) -> Text { "{title.pad_end(9)}{value}\n" }

fn check_rows(found: Analysis) -> Text {
  var out = ""
  for item in checks(found) {
    note = if item.is_met { "" } else { "  NOT MET" }
    out += row("", "{item.name.pad_end(18)}{item.reached.pad_start(10)}  ({item.limit}){note}")
  }

  out
}

fn share_rows(log: TestLog, added: Share) -> Text {
  var out = means_row(log, added.steady)
  for defrost in added.defrosts { out += defrost_row(log, defrost) }
  out += row("Interval", interval_summary(log, added.interval))
  out + match added.verdict {
    :total(total) =>
      row("Total", "{total.kwh_per_day} kWh/day ({total_caveat})") + means_row(log, total.means)
    :no_total(lack) => row("Total", "none: {lack.label}")
  }
}

fn means_row(log: TestLog, means: Averages) -> Text {
  row("Means", "{means.power} W{shelf_means(log, means)}")
}

// Each comes after a comma.
fn shelf_means(log: TestLog, means: Averages) -> Text {
  var words = ""
  for shelf, name in log.shelf_names { words += ", {name} {means.shelves[shelf]} °C" }
  printf.replace_control_chars(words)
}

fn defrost_row(log: TestLog, defrost: Defrost) -> Text {
  words = match defrost.finding {
    :measured(stretch) => {
      (from, to) = (log.readings[stretch.span.first], log.readings[stretch.span.end])
      "{watt_hours(stretch.extra.nanojoules)} Wh extra in lines {from.line} to {to.line}"
    }
    :not_measured(obstacle) => "not measured ({obstacle.label})"
  }

  first = log.readings[defrost.span.first]
  row("Defrost", "{hours(first.time)}, line {first.line}: {words}")
}

pub fn interval_summary(log: TestLog, between: Interval) -> Text {
  if between is :uneven(shortest, longest) {
    return "uneven ({hours(log.duration(shortest))} to {hours(log.duration(longest))})"
  }

  length = between.length(log) else return "unknown"
  source = if between is :given(_) { "given" } else { "mean of {length.count}" }
  "{mean_hours(length.total_micros, length.count)} ({source})"
}

pub fn cycle_rows(log: TestLog, found: Analysis) -> Text {
  var out = ""
  for at, entry in listing.entries(log, found) {
    out += row("Cycle", "{at + 1}: {entry_summary(log, entry)}")
  }

  out
}

fn entry_summary(log: TestLog, entry: Entry) -> Text {
  extent = "lines {entry.first_line} to {entry.end_line}, {entry.minutes} min"
  match entry.status {
    :in_window(figures) => "{extent}, {figure_summary(log, figures)} (in window)"
    :undisturbed(figures) => "{extent}, {figure_summary(log, figures)} (undisturbed)"
    :disturbed(kinds) => "{extent} ({kinds.map(kind => kind.row_label).join(", ")})"
  }
}

fn figure_summary(log: TestLog, figures: Figures) -> Text {
  energy = figures.kwh_per_day.map(kwh => ", {kwh} kWh/day") else ""
  "{figures.means.power} W{energy}{shelf_means(log, figures.means)}"
}

fn watt_hours(nanojoules: i128) -> Tenths {
  Tenths.units(nearest_quotient(nanojoules * 10, 3_600_000_000_000))
}

fn hours(duration: Duration) -> Text { mean_hours(duration.micros(), 1) }

// A half goes up, which a float couldn't promise.
fn mean_hours(total_micros: i128, count: i128) -> Text {
  "{Hundredths.units(nearest_quotient(total_micros * 100, count * 1h.micros()))} h"
}

// Where a span is, in the test and in its file.
pub fn place(log: TestLog, span: Span) -> Text {
  (from, to) = (log.readings[span.first], log.readings[span.end])
  "{hours(from.time)} to {hours(to.time)}, lines {from.line} to {to.line}"
}

pub fn cycle_summary(found: Analysis) -> Text {
  clean = found.cycles.count(cycle => cycle.condition is :clean(_))
  "{found.cycles.size} complete, {clean} undisturbed"
}

pub fn event_summary(found: Analysis) -> Text {
  [
    count_of(found, :defrost).with_noun("defrost", "defrosts"),
    count_of(found, :door).with_noun("door opening", "door openings"),
    count_of(found, :missing).with_noun("gap in the data", "gaps in the data"),
    found.activity.spikes.size.with_noun("power spike", "power spikes"),
  ].join(", ")
}

fn count_of(found: Analysis, kind: Kind) -> Int {
  found.disturbances.count(disturbance => disturbance.kind == kind)
}

// Why a log has no window.
pub fn shortfall(found: Analysis) -> Text {
  if found.outcome is :too_short(_) { return "the longest steady run is too short" }
  if found.cycles.is_empty() { "no complete cycle was found" } else { "every cycle is disturbed" }
}

// How the window meets each limit, or how the closest run misses.
pub fn checks(found: Analysis) -> List<Check> {
  match found.outcome {
    :measured(measurement) => checks_of(measurement.window, found)
    :too_short(closest) => checks_of(closest, found)
    :no_clean_cycle => []
  }
}

fn checks_of(run: Window, found: Analysis) -> List<Check> {
  limits = found.settings.limits
  length = run.length(found.cycles)
  all = found.cycles[run.first..run.last + 1].map(cycle => {
    :clean(averages) = cycle.condition else panic("a steady run's cycles are clean")
    averages
  })

  ends = [all[0], all[all.size - 1]]
  [
    Check {
      name: "cycles",
      reached: "{run.cycle_count()}",
      limit: "at least {limits.min_cycles}",
      is_met: run.cycle_count() >= limits.min_cycles,
    },
    Check {
      name: "length",
      reached: hours(length),
      limit: "at least {hours(limits.min_length)}",
      is_met: length >= limits.min_length,
    },
    at_most("power spread", power_range(all), limits.spread.power, "%"),
    at_most("power drift", power_range(ends), limits.drift.power, "%"),
    at_most("temperature spread", temperature_range(all), limits.spread.temperature, "K"),
    at_most("temperature drift", temperature_range(ends), limits.drift.temperature, "K"),
  ]
}

fn at_most(name: Str, value: Thousandths, limit: Thousandths, unit: Str) -> Check {
  Check {
    name,
    reached: "{value} {unit}",
    limit: "at most {limit.text().without_trailing_zeros()} {unit}",
    is_met: value <= limit,
  }
}

// How far the highest power is above the lowest, in percent.
fn power_range(all: [Averages]) -> Thousandths {
  powers = all.map(averages => averages.power.units).sorted()
  (low, high) = (powers[0], powers[powers.size - 1])
  if low == high { return 0 }
  Thousandths.from_ratio((high - low) * 100, low, :half_up)
    else panic("only zero is within a percentage of zero")
}

// The range of the shelf that varies most.
fn temperature_range(all: [Averages]) -> Thousandths {
  var widest: Thousandths = 0
  for shelf in 0..all[0].shelves.size {
    degrees = all.map(averages => averages.shelves[shelf]).sorted()
    widest = max(widest, degrees[degrees.size - 1] - degrees[0])
  }

  widest
}
