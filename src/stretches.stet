// Measures each defrost, over the stretch between the settled cycles on its two sides.
import ./cycles { Averages, Cycle }
import ./disturbances { Disturbance, kinds_in }
import ./logs { Span, TestLog }
import ./stretch_rules {
  are_sides, first_obstacle, has_true_extra, is_settled, is_settled_after, is_settled_before,
  is_stretch, is_true_finding, measured_among,
}
import ./window { Limits }

// Why a defrost isn't measured. If several apply, the first is given.
pub table Obstacle | label: Str {
  unsettled_before | "not settled before"
  unsettled_after  | "not settled after"
  missing_data     | "missing data"
  door_opening     | "door opening"
  another_defrost  | "another defrost"
}

// What a stretch adds to the steady means, summed over its time. It's exact, and may be negative.
pub data Extra {
  nanojoules: i128,
  shelves: List<i128>,  // thousandths of a degree times microseconds
}

pub data Stretch { span: Span, extra: Extra }

pub type Finding = measured(Stretch) | not_measured(Obstacle)

pub data Defrost { span: Span, finding: Finding }

pub fn measured(defrosts: [Defrost]) -> List<Stretch> {
  claim result == measured_among(defrosts)

  defrosts.filter_map(defrost => if defrost.finding is :measured(stretch) { stretch } else { none })
}

pub spec fn are_in_order(sides: [Span]) -> Bool {
  every later in 0..sides.size {
    every earlier in 0..later {
      sides[earlier].first < sides[later].first and sides[earlier].end < sides[later].end
    }
  }
}

// Every run of exactly min_cycles settled cycles, in order. They may overlap.
pub fn find_sides(all: [Cycle], steady: Averages, limits: Limits) -> List<Span> {
  require limits.min_cycles >= 1
  proved require cycles.are_in_order(all)
  claim are_sides(all, steady, limits, result, all.size) and are_in_order(result)

  var sides = List<Span>(), in_a_row: Size = 0
  for last, cycle in all {
    invariant in_a_row <= last
      and every at in last - in_a_row..last { is_settled(all[at], steady, limits) }
    invariant in_a_row == last or not is_settled(all[last - in_a_row - 1], steady, limits)

    // The sides so far are just those that end before this cycle.
    invariant are_sides(all, steady, limits, sides, last) and are_in_order(sides)

    in_a_row = if has_settled(cycle, steady, limits) { in_a_row + 1 } else { 0 }
    if in_a_row >= limits.min_cycles {
      sides.push(Span { first: all[last + 1 - limits.min_cycles].span.first, end: cycle.span.end })
    }
  }

  sides
}

fn has_settled(cycle: Cycle, steady: Averages, limits: Limits) -> Bool {
  claim result == is_settled(cycle, steady, limits)

  cycle.condition is :clean(means) and window.means_agree(means, steady, limits.spread)
}

pub fn measure(
  log: TestLog,
  disturbances: [Disturbance],
  sides: [Span],
  steady: Averages,
  settle_time: Duration,
  defrost: Span,
) -> Finding {
  proved require are_in_order(sides)
  claim is_true_finding(log, disturbances, sides, steady, settle_time, defrost, result)

  first = side_end_before(log, sides, defrost.first, settle_time)
    else return :not_measured(:unsettled_before)
  end = side_start_after(log, sides, defrost.end, settle_time)
    else return :not_measured(:unsettled_after)
  span = Span { first, end }
  if obstacle_in(disturbances, span, defrost) is some(obstacle) { return :not_measured(obstacle) }
  :measured(Stretch { span, extra: extra_in(log, span, steady) })
}

fn side_end_before(log: TestLog, sides: [Span], at: Size, within: Duration) -> Size? {
  proved require are_in_order(sides)
  claim (result is not none) == is_settled_before(log, sides, at, within)
  claim if result is some(end) {
    end <= at
      and (any side in sides { side.end == end })
      and every side in sides { not (end < side.end <= at) }
  }

  side = try sides.last_where(side => side.end <= at)
  if log.duration(Span { first: side.end, end: at }) <= within { side.end } else { none }
}

fn side_start_after(log: TestLog, sides: [Span], at: Size, within: Duration) -> Size? {
  proved require are_in_order(sides)
  claim (result is not none) == is_settled_after(log, sides, at, within)
  claim if result is some(first) {
    at <= first
      and (any side in sides { side.first == first })
      and every side in sides { not (at <= side.first < first) }
  }

  proof logs.times_rise(log)
  side = try sides.first_where(side => side.first >= at)
  if log.duration(Span { first: at, end: side.first }) <= within { side.first } else { none }
}

fn obstacle_in(disturbances: [Disturbance], stretch: Span, defrost: Span) -> Obstacle? {
  claim result == first_obstacle(disturbances, defrost, stretch)

  kinds = kinds_in(disturbances, stretch)
  if kinds.has(:missing) { return :missing_data }
  if kinds.has(:door) { return :door_opening }
  before = Span { first: stretch.first, end: defrost.first }
  after = Span { first: defrost.end, end: stretch.end }
  if kinds_in(disturbances, before).has(:defrost) or kinds_in(disturbances, after).has(:defrost) {
    return :another_defrost
  }

  none
}

fn extra_in(log: TestLog, span: Span, steady: Averages) -> Extra {
  claim has_true_extra(log, steady, Stretch { span, extra: result })

  micros = i128(log.duration(span).micros())
  Extra {
    nanojoules: cycles.nanojoules(log, span) - micros * steady.power.units,
    shelves: List.filled_by(steady.shelves.size, shelf => {
      cycles.shelf_integral(log, span, shelf) - micros * steady.shelves[shelf].units
    }),
  }
}
