// Searches for the longest run of cycles that meets the lab's stability limits.
import ./cycles { Averages, Cycle }
import ./logs { Celsius, Percent, is_within }

pub data Limits {
  min_cycles: Int,
  min_length: Duration,
  spread: Tolerance,  // between any two cycles
  drift: Tolerance,   // between the first cycle and the last
}

// How far apart two cycles' averages may be. The percentage is of the lower power.
pub data Tolerance { power: Percent, temperature: Celsius }

// The cycles `first..=last`.
pub data Window { first: Size, last: Size } where first <= last

pub fn Window.cycle_count(self) -> Int { @last - @first + 1 }

pub fn Window.has(self, cycle: Size) -> Bool { @first <= cycle <= @last }

pub fn Window.length(self, all: [Cycle]) -> Duration { all[@last].end - all[@first].start }

// Longest means in time. Of two that tie this takes the later, when the cabinet has settled more.
pub fn longest_stable(all: [Cycle], limits: Limits) -> Window? {
  // From `earliest` on, the cycles so far are all within the spread of one another.
  var best: Window? = none, earliest: Size = 0
  for last in 0..all.size {
    earliest = after_last_clash(all, earliest, last, limits.spread)

    // A run that drifts too far may come back, so no start can be ruled out for later ends.
    for first in earliest..last + 1 {
      candidate = Window { first, last }
      if best is some(leader) and candidate.length(all) < leader.length(all) { continue }
      if candidate.is_long_enough(all, limits) and agree(all[first], all[last], limits.drift) {
        best = candidate
      }
    }
  }

  best
}

// The first cycle, from `earliest` on, such that it and all up to `last` agree with `last`.
fn after_last_clash(all: [Cycle], earliest: Size, last: Size, spread: Tolerance) -> Size {
  for other in reverse earliest..last + 1 {
    if not agree(all[other], all[last], spread) { return other + 1 }
  }

  earliest
}

fn Window.is_long_enough(self, all: [Cycle], limits: Limits) -> Bool {
  @cycle_count() >= limits.min_cycles and @length(all) >= limits.min_length
}

// A disturbed cycle agrees with none, not even itself.
fn agree(one: Cycle, other: Cycle, tolerance: Tolerance) -> Bool {
  :clean(a) = one.condition else return false
  :clean(b) = other.condition else return false
  is_within(a.power.units, b.power.units, tolerance.power)
    and is_within(b.power.units, a.power.units, tolerance.power)
    and shelves_agree(a, b, tolerance.temperature)
}

fn shelves_agree(a: Averages, b: Averages, limit: Celsius) -> Bool {
  if a.shelves.size != b.shelves.size { return false }
  for shelf, degrees in a.shelves {
    if (degrees - b.shelves[shelf]).abs() > limit { return false }
  }

  true
}
