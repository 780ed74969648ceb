// The time from one defrost to the next.
import ./logs { Period, Span, TestLog }
import ./power { Activity }

// Each pair runs from one defrost's beginning to the next one's.
pub type Interval = given(Period) | mean_of(pairs: List<Span>) | unknown

// A time that's kept as a fraction, so that nothing is rounded until it's printed.
pub data Mean { total_micros: Int, count: Size }

pub fn find(activity: Activity, given: Period?) -> Interval {
  if given is some(time) { return :given(time) }
  var pairs = List<Span>()
  for next in 1..activity.defrosts.size {
    pair = Span { first: activity.defrosts[next - 1].first, end: activity.defrosts[next].first }
    if not activity.possible_ends.any(end => pair.first <= end <= pair.end) { pairs.push(pair) }
  }

  if pairs.is_empty() { :unknown } else { :mean_of(pairs) }
}

pub fn Interval.length(self, log: TestLog) -> Mean? {
  match self {
    :given(time) => Mean { total_micros: time.micros(), count: 1 }
    :mean_of(pairs) => Mean {
      total_micros: pairs.sum(pair => log.duration(pair).micros()),
      count: pairs.size,
    }
    :unknown => none
  }
}
