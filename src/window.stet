// Searches for the longest run of cycles that meets the lab's stability limits.
import ./cycles { Averages, Cycle }
import ./logs { Celsius, Percent, is_within }

pub data Limits {
  min_cycles: Int,
  min_length: Duration,
  spread: Tolerance,  // between any two cycles
  drift: Tolerance,   // between the first cycle and the last
}

// How far apart two cycles' averages may be. The percentage is of the lower power.
pub data Tolerance { power: Percent, temperature: Celsius }

// The cycles `first..=last`.
pub data Window { first: Size, last: Size } where first <= last

pub fn Window.cycle_count(self) -> Int { @last - @first + 1 }

pub fn Window.has(self, cycle: Size) -> Bool { @first <= cycle <= @last }

pub fn Window.length(self, all: [Cycle]) -> Duration { all[@last].end - all[@first].start }

// Both cycles are clean, and their averages differ by no more than the tolerance.
pub spec fn are_close(one: Cycle, other: Cycle, tolerance: Tolerance) -> Bool {
  one.condition is :clean(a) and other.condition is :clean(b) and are_alike(a, b, tolerance)
}

pub spec fn are_alike(a: Averages, b: Averages, tolerance: Tolerance) -> Bool {
  (a.power.units - b.power.units).abs() * 100_000
      <= min(a.power.units, b.power.units) * tolerance.power.units
    and a.shelves.size == b.shelves.size
    and every shelf in 0..a.shelves.size {
      (a.shelves[shelf].units - b.shelves[shelf].units).abs() <= tolerance.temperature.units
    }
}

pub spec fn is_within_spread(all: [Cycle], first: Int, last: Int, spread: Tolerance) -> Bool {
  0 <= first and last < all.size and every later in first..last + 1 {
    every earlier in first..later + 1 { are_close(all[earlier], all[later], spread) }
  }
}

// The cycles `first..=last` meet all of the lab's limits.
pub spec fn is_stable(all: [Cycle], first: Int, last: Int, limits: Limits) -> Bool {
  0 <= first <= last < all.size
    and last - first + 1 >= limits.min_cycles
    and all[last].end - all[first].start >= limits.min_length
    and is_within_spread(all, first, last, limits.spread)
    and are_close(all[first], all[last], limits.drift)
}

// If the cycles `first..=last` are stable, then `best` is a window that lasts at least as long.
// If the two tie, it doesn't end before them.
pub spec fn is_no_better(
  all: [Cycle],
  first: Int,
  last: Int,
  limits: Limits,
  best: Window?,
) -> Bool {
  if is_stable(all, first, last, limits) {
    best is some(leader)
      and leader.last < all.size
      and all[last].end - all[first].start <= all[leader.last].end - all[leader.first].start
      and (last <= leader.last
        or all[last].end - all[first].start < all[leader.last].end - all[leader.first].start)
  }
}

// `best` is the longest stable run, and is none only if there's no stable run at all.
pub spec fn is_longest_stable(all: [Cycle], limits: Limits, best: Window?) -> Bool {
  opaque
  (if best is some(leader) { is_stable(all, leader.first, leader.last, limits) })
    and every last in 0..all.size {
      every first in 0..last + 1 { is_no_better(all, first, last, limits, best) }
    }
}

// Longest means in time. Of two that tie this takes the later, when the cabinet has settled more.
pub fn longest_stable(all: [Cycle], limits: Limits) -> Window? {
  claim is_longest_stable(all, limits, result)

  // From `earliest` on, the cycles so far are all within the spread of one another.
  var best: Window? = none, earliest: Size = 0
  for last in 0..all.size {
    invariant earliest <= last and is_within_spread(all, earliest, last - 1, limits.spread)
    invariant if earliest > 0 {
      any clash in earliest - 1..last {
        not are_close(all[earliest - 1], all[clash], limits.spread)
      }
    }

    invariant if best is some(leader) { is_stable(all, leader.first, leader.last, limits) }

    earliest = after_last_clash(all, earliest, last, limits.spread)

    // A run that drifts too far may come back, so no start can be ruled out for later ends.
    for first in earliest..last + 1 {
      invariant every end in 0..last {
        every start in 0..end + 1 { is_no_better(all, start, end, limits, best) }
      }

      invariant every start in 0..first { is_no_better(all, start, last, limits, best) }

      candidate = Window { first, last }
      if best is some(leader) and candidate.length(all) < leader.length(all) { continue }
      if candidate.is_long_enough(all, limits) and agree(all[first], all[last], limits.drift) {
        best = candidate
      }
    }
  }

  best
}

// The first cycle, from `earliest` on, such that it and all up to `last` agree with `last`.
fn after_last_clash(all: [Cycle], earliest: Size, last: Size, spread: Tolerance) -> Size {
  require earliest <= last < all.size
  claim earliest <= result <= last + 1
  claim every other in result..last + 1 { are_close(all[other], all[last], spread) }
  claim result == earliest or not are_close(all[result - 1], all[last], spread)

  for other in reverse earliest..last + 1 {
    if not agree(all[other], all[last], spread) { return other + 1 }
  }

  earliest
}

fn Window.is_long_enough(self, all: [Cycle], limits: Limits) -> Bool {
  @cycle_count() >= limits.min_cycles and @length(all) >= limits.min_length
}

// A disturbed cycle agrees with none, not even itself.
fn agree(one: Cycle, other: Cycle, tolerance: Tolerance) -> Bool {
  claim result == are_close(one, other, tolerance)

  :clean(a) = one.condition else return false
  :clean(b) = other.condition else return false
  means_agree(a, b, tolerance)
}

pub fn means_agree(a: Averages, b: Averages, tolerance: Tolerance) -> Bool {
  claim result == are_alike(a, b, tolerance)

  is_within(a.power.units, b.power.units, tolerance.power)
    and is_within(b.power.units, a.power.units, tolerance.power)
    and shelves_agree(a, b, tolerance.temperature)
}

fn shelves_agree(a: Averages, b: Averages, limit: Celsius) -> Bool {
  if a.shelves.size != b.shelves.size { return false }
  for shelf, degrees in a.shelves {
    if (degrees - b.shelves[shelf]).abs() > limit { return false }
  }

  true
}
