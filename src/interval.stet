// The time from one defrost to the next.
import ./logs { Period, Span, TestLog }
import ./power { Activity }

// Each pair runs from one defrost's beginning to the next one's.
pub type Interval =
  | given(Period)
  | mean_of(pairs: List<Span>)
  | uneven(shortest: Span, longest: Span)  // A defrost may be false or hidden, so there's no mean.
  | unknown

// A time that's kept as a fraction, so that nothing is rounded until it's printed.
pub data Mean { total_micros: Int, count: Size }

// The pair runs from the beginning of the defrost before `next` to that of `next`.
spec fn is_pair(activity: Activity, next: Int, pair: Span) -> Bool {
  0 < next < activity.defrosts.size
    and pair.first == activity.defrosts[next - 1].first
    and pair.end == activity.defrosts[next].first
}

// No possible defrost ends between those two beginnings, or at either.
pub spec fn is_counted(activity: Activity, next: Int) -> Bool {
  0 < next < activity.defrosts.size and every end in activity.possible_ends {
    end < activity.defrosts[next - 1].first or activity.defrosts[next].first < end
  }
}

// Each pair that counts, among the defrosts before `end`, is there once.
spec fn are_true_pairs(activity: Activity, pairs: [Span], end: Int) -> Bool {
  logs.begin_in_order(pairs)
    and (every pair in pairs {
      any next in 1..end { is_counted(activity, next) and is_pair(activity, next, pair) }
    })
    and every next in 1..end {
      if is_counted(activity, next) {
        any pair in pairs { is_pair(activity, next, pair) }
      }
    }
}

spec fn micros(log: TestLog, pair: Span) -> Int { log.elapsed(pair.first, pair.end).micros() }

// No pair is twice as long as another.
spec fn are_even(log: TestLog, pairs: [Span]) -> Bool {
  every one in pairs {
    every other in pairs { micros(log, one) < 2 * micros(log, other) }
  }
}

// These are the shortest and the longest of the pairs that count.
spec fn are_extremes(log: TestLog, activity: Activity, shortest: Span, longest: Span) -> Bool {
  defrosts = activity.defrosts
  (any next in 1..defrosts.size {
    is_counted(activity, next) and is_pair(activity, next, shortest)
  })
    and (any next in 1..defrosts.size {
      is_counted(activity, next) and is_pair(activity, next, longest)
    })
    and every next in 1..defrosts.size {
      time = log.elapsed(defrosts[next - 1].first, defrosts[next].first).micros()
      if is_counted(activity, next) { micros(log, shortest) <= time <= micros(log, longest) }
    }
}

pub spec fn Interval.is_true_to(self, log: TestLog, activity: Activity, given: Period?) -> Bool {
  match self {
    :given(time) => given == time
    :mean_of(pairs) => given is none
      and pairs.size > 0
      and are_true_pairs(activity, pairs, activity.defrosts.size)
      and are_even(log, pairs)
    :uneven(shortest, longest) => given is none
      and are_extremes(log, activity, shortest, longest)
      and micros(log, longest) >= 2 * micros(log, shortest)
    :unknown => given is none
      and every next in 1..activity.defrosts.size { not is_counted(activity, next) }
  }
}

pub spec fn Interval.has_length(self, log: TestLog, length: Mean?) -> Bool {
  match self {
    :given(time) => length is some(mean) and mean.total_micros == time.micros() and mean.count == 1
    :mean_of(pairs) => length is some(mean)
      and mean.total_micros == pairs.sum(pair => log.elapsed(pair.first, pair.end).micros())
      and mean.count == pairs.size
    :uneven(_, _) | :unknown => length is none
  }
}

pub fn find(log: TestLog, activity: Activity, given: Period?) -> Interval {
  claim if logs.are_apart(activity.defrosts) { result.is_true_to(log, activity, given) }

  if given is some(time) { return :given(time) }
  var pairs = List<Span>()
  for next in 1..activity.defrosts.size {
    // The pairs so far are just those that count among the earlier defrosts.
    invariant if logs.are_apart(activity.defrosts) { are_true_pairs(activity, pairs, next) }

    pair = Span { first: activity.defrosts[next - 1].first, end: activity.defrosts[next].first }
    if not activity.possible_ends.any(end => pair.first <= end <= pair.end) { pairs.push(pair) }
  }

  shortest = pairs.min_by(pair => log.duration(pair)) else return :unknown
  longest = pairs.max_by(pair => log.duration(pair)) else panic("there's a pair")
  is_uneven = log.duration(longest).micros() >= 2 * log.duration(shortest).micros()
  if is_uneven { :uneven(shortest, longest) } else { :mean_of(pairs) }
}

pub fn Interval.length(self, log: TestLog) -> Mean? {
  claim @has_length(log, result)

  match self {
    :given(time) => Mean { total_micros: time.micros(), count: 1 }
    :mean_of(pairs) => Mean {
      total_micros: pairs.sum(pair => log.duration(pair).micros()),
      count: pairs.size,
    }
    :uneven(_, _) | :unknown => none
  }
}
