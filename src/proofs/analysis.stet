// Lemmas for the claims in analysis.stet.
part of analysis

// Clean cycles that follow one another leave no step out between them.
proof fn clean_cycles_join(
  log: TestLog,
  all: [Cycle],
  found: [Disturbance],
  first: Int,
  last: Int,
) {
  require 0 <= first <= last < all.size
  require every at in first..last { all[at].span.end == all[at + 1].span.first }
  require every at in first..last + 1 {
    all[at].condition is :clean(_) and all[at].is_true_to(log, found)
  }

  claim every step in all[first].span.first..all[last].span.end { is_undisturbed(found, step) }

  if first < last { clean_cycles_join(log, all, found, first, last - 1) }
}

proof fn true_starts_give_true_cycles(meter: Meter, starts: [Size], all: [Cycle]) {
  require power.are_true_starts(meter, starts), all.size == max(starts.size - 1, 0)
  require every at, cycle in all {
    cycle.span.first == starts[at] and cycle.span.end == starts[at + 1]
  }

  claim are_true_cycles(meter, all)

  prove every first in 0..meter.log.readings.size {
    every end in 0..meter.log.readings.size {
      if meter.is_cycle(first, end) {
        any cycle in all { cycle.span.first == first and cycle.span.end == end }
      }
    }
  } by {
    if starts.find_where(start => start == first) is some(at) {
      prove at + 1 < starts.size and starts[at + 1] == end
      prove all[at].span.first == first and all[at].span.end == end
    }
  }
}
