// Measures each defrost, over the stretch between the settled cycles on its two sides.
import ./cycles { Averages, Cycle }
import ./disturbances { Disturbance, Kind }
import ./logs { Span, TestLog }
import ./window { Limits }

// Why a defrost isn't measured. If several apply, the first is given.
pub table Obstacle | label: Str {
  unsettled_before | "not settled before"
  unsettled_after  | "not settled after"
  missing_data     | "missing data"
  door_opening     | "door opening"
  another_defrost  | "another defrost"
}

// What a stretch adds to the steady means, summed over its time. It's exact, and may be negative.
pub data Extra {
  nanojoules: i128,
  shelves: List<i128>,  // thousandths of a degree times microseconds
}

pub data Stretch { span: Span, extra: Extra }

pub type Finding = measured(Stretch) | not_measured(Obstacle)

pub data Defrost { span: Span, finding: Finding }

pub fn measured(defrosts: [Defrost]) -> List<Stretch> {
  defrosts.filter_map(defrost => if defrost.finding is :measured(stretch) { stretch } else { none })
}

// Every run of exactly min_cycles settled cycles, in order. They may overlap.
pub fn find_sides(all: [Cycle], steady: Averages, limits: Limits) -> List<Span> {
  var sides = List<Span>(), in_a_row: Size = 0
  for last, cycle in all {
    is_settled =
      cycle.condition is :clean(means) and window.means_agree(means, steady, limits.spread)
    in_a_row = if is_settled { in_a_row + 1 } else { 0 }
    if in_a_row >= limits.min_cycles {
      sides.push(Span { first: all[last + 1 - limits.min_cycles].span.first, end: cycle.span.end })
    }
  }

  sides
}

pub fn measure(
  log: TestLog,
  found: [Disturbance],
  sides: [Span],
  steady: Averages,
  settle_time: Duration,
  defrost: Span,
) -> Finding {
  first = side_end_before(log, sides, defrost.first, settle_time)
    else return :not_measured(:unsettled_before)
  end = side_start_after(log, sides, defrost.end, settle_time)
    else return :not_measured(:unsettled_after)
  span = Span { first, end }
  if obstacle_in(found, span, defrost) is some(obstacle) { return :not_measured(obstacle) }
  :measured(Stretch { span, extra: extra_in(log, span, steady) })
}

fn side_end_before(log: TestLog, sides: [Span], at: Size, within: Duration) -> Size? {
  side = try sides.last_where(side => side.end <= at)
  if log.duration(Span { first: side.end, end: at }) <= within { side.end } else { none }
}

fn side_start_after(log: TestLog, sides: [Span], at: Size, within: Duration) -> Size? {
  side = try sides.first_where(side => side.first >= at)
  if log.duration(Span { first: at, end: side.first }) <= within { side.first } else { none }
}

// This can't go by the cycles' conditions, since each names only its cycle's first disturbance.
fn obstacle_in(found: [Disturbance], stretch: Span, defrost: Span) -> Obstacle? {
  if holds(found, :missing, stretch) { return :missing_data }
  if holds(found, :door, stretch) { return :door_opening }
  before = Span { first: stretch.first, end: defrost.first }
  after = Span { first: defrost.end, end: stretch.end }
  if holds(found, :defrost, before) or holds(found, :defrost, after) { return :another_defrost }
  none
}

fn holds(found: [Disturbance], kind: Kind, span: Span) -> Bool {
  found.any(other => other.kind == kind and other.span.overlaps(span))
}

fn extra_in(log: TestLog, span: Span, steady: Averages) -> Extra {
  micros = i128(log.duration(span).micros())
  Extra {
    nanojoules: cycles.nanojoules(log, span) - micros * steady.power.units,
    shelves: List.filled_by(steady.shelves.size, shelf => {
      cycles.shelf_integral(log, span, shelf) - micros * steady.shelves[shelf].units
    }),
  }
}
