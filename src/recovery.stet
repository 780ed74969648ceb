// Finds the time that a cabinet takes to recover from each defrost, or from a possible one.
import ./disturbance_rules {
  is_recovering, is_recovering_from, is_usual, is_usual_start, median_power,
}
import ./logs { Percent, Span, TestLog, Watts, covers, is_rising, is_within, median }
import ./power { Activity, Run, are_in_order }

// A recovery takes in the first run after a defrost or a possible one, and lasts until a usual run
// starts or the next defrost does.
pub fn find(log: TestLog, activity: Activity, margin: Percent) -> List<Span> {
  proved require are_in_order(activity.runs) and logs.are_apart(activity.defrosts)
  claim every span in result { span.first < span.end }
  claim every step in 0..log.readings.size - 1 {
    covers(result, step) == is_recovering(log, activity, margin, step)
  }

  usual = usual_starts(log, activity, margin)
  beginnings = activity.defrosts.map(defrost => defrost.end) + activity.possible_ends
  var spans = List<Span>()
  for index, first in beginnings {
    invariant every step in 0..log.readings.size - 1 {
      covers(spans, step) == any done in 0..index {
        is_recovering_from(log, activity, margin, beginnings[done], step)
      }
    }

    next = activity.defrosts.first_where(defrost => defrost.end > first)
    var end = next?.first else log.step_count()
    if recovered_start(activity.runs, usual, first) is some(start) { end = min(end, start) }
    if first < end { spans.push(Span { first, end }) }
  }

  spans
}

// The first usual start that has another run between reading `from` and itself.
fn recovered_start(runs: [Run], usual: [Size], from: Size) -> Size? {
  proved require are_in_order(runs) and is_rising(usual)
  claim if result is some(start) {
    usual.has(start) and any run in runs { from <= run.span.first < start }
  }

  claim every run in runs {
    every other in usual {
      if from <= run.span.first < other { result is some(start) and start <= other }
    }
  }

  first_run = try runs.first_where(run => run.span.first >= from)
  usual.first_where(start => start > first_run.span.first)
}

// The starts of the runs that are neither much longer nor much stronger than the median run. One
// that runs into missing data may have gone on for any time, so it isn't among them.
fn usual_starts(log: TestLog, activity: Activity, margin: Percent) -> List<Size> {
  claim if are_in_order(activity.runs) { is_rising(result) }
  claim every start in result { is_usual_start(log, activity, margin, start) }
  claim every at in 0..log.readings.size {
    if is_usual_start(log, activity, margin, at) {
      any start in result { start == at }
    }
  }

  usual_runs(log, activity.started_runs(), margin)
    .filter(run => run.end < activity.loads.size and activity.loads[run.end] is not :unknown)
    .map(run => run.first)
}

fn usual_runs(log: TestLog, runs: [Span], margin: Percent) -> List<Span> {
  claim if logs.begin_in_order(runs) { logs.begin_in_order(result) }
  claim every run in result { runs.has(run) and is_usual(log, runs, margin, run) }
  claim every run in runs {
    if is_usual(log, runs, margin, run) { result.has(run) }
  }

  if runs.is_empty() { return [] }
  (times, powers) = (runs.map(run => log.duration(run)), runs.map(run => running_power(log, run)))
  prove times == runs.map(run => log.elapsed(run.first, run.end))
  prove powers == runs.map(run => median_power(log, run))
  (usual_time, usual_power) = (median(times), median(powers))
  runs.filter(run => {
    is_within(log.duration(run).micros(), usual_time.micros(), margin)
      and is_within(running_power(log, run).units, usual_power.units, margin)
  })
}

// The median, so that inrush and dropouts don't count.
fn running_power(log: TestLog, run: Span) -> Watts {
  claim result == median_power(log, run)

  median(log.readings[run.first..run.end].filter_map(reading => reading.power))
}
