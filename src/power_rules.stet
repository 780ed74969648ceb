// What counts as a defrost, a run and a start, said of the log's readings alone. Only claims use
// this module, and it calls none of the code that it judges.
import ./logs { Span, TestLog }
import ./power { Load, Run, Signature }

// A log, with the settings by which its power is read.
pub spec data Meter { log: TestLog, signature: Signature, max_step: Duration }

// What one reading shows. It can't tell the heater from a surge.
pub spec fn Meter.level(self, step: Int) -> Load {
  if not (0 <= step < @log.readings.size - 1) { return :unknown }
  if @log.elapsed(step, step + 1) > @max_step { return :unknown }
  match @log.readings[step].power {
    none => :unknown
    some(power) if power < @signature.compressor_power => :idle
    some(power) if power < @signature.heater_power => :compressor
    some(_) => :surge
  }
}

// The time of those steps in `first..end` whose power is seen to be below the heater's.
pub spec fn Meter.time_below_heater(self, first: Int, end: Int) -> Duration {
  decreases end - first
  claim result >= 0s

  if end <= first { return 0s }
  earlier = @time_below_heater(first, end - 1)
  if @level(end - 1) is :unknown | :surge { earlier } else { earlier + @log.elapsed(end - 1, end) }
}

// The power is seen to be below the heater's for min_rest or more, and never to reach it.
pub spec fn Meter.is_heater_off(self, first: Int, end: Int) -> Bool {
  @time_below_heater(first, end) >= @signature.min_rest
    and every step in first..end { @level(step) is not :surge }
}

// The steps `first..end` begin and end at the heater's power, and never leave it for long.
pub spec fn Meter.is_heating(self, first: Int, end: Int) -> Bool {
  first < end
    and @level(first) is :surge
    and @level(end - 1) is :surge
    and every from in first..end {
      every to in from..end { not @is_heater_off(from, to) }
    }
}

// The steps `first..end` are a defrost, or enough of one to count. They last min_defrost, and the
// heater may have been on for half of min_defrost.
pub spec fn Meter.is_defrost(self, first: Int, end: Int) -> Bool {
  @is_heating(first, end)
    and @log.elapsed(first, end) >= @signature.min_defrost
    and (@log.elapsed(first, end) - @time_below_heater(first, end)) * 2 >= @signature.min_defrost
}

pub spec fn Meter.is_in_defrost(self, step: Int) -> Bool {
  opaque

  claim if result { 0 <= step < @log.readings.size - 1 }

  any first in 0..step + 1 {
    any end in step + 1..@log.readings.size { @is_defrost(first, end) }
  }
}

// For min_defrost or more, the power is unknown or at the heater's.
pub spec fn Meter.may_be_defrost(self, first: Int, end: Int) -> Bool {
  @log.elapsed(first, end) >= @signature.min_defrost
    and every step in first..end { @level(step) is :unknown | :surge }
}

// The log begins at this reading, or unknown power ends at it and may have hidden a defrost.
pub spec fn Meter.may_end_defrost(self, at: Int) -> Bool {
  opaque
  at == 0
    or (@level(at - 1) is :unknown and @level(at) is not :unknown and any first in 0..at {
      any end in at..@log.readings.size { @may_be_defrost(first, end) }
    })
}

pub spec fn Meter.load(self, step: Int) -> Load {
  if @is_in_defrost(step) { :heater } else { @level(step) }
}

pub spec fn Meter.is_drawing(self, step: Int) -> Bool { @load(step) is :compressor | :surge }

// The time between those neighbors among the readings `first..end` that both show the load.
pub spec fn Meter.time_showing(self, first: Int, end: Int, shows: fn(Load) -> Bool) -> Duration {
  decreases end - first
  claim result >= 0s

  if end < first + 2 { return 0s }
  earlier = @time_showing(first, end - 1, shows)
  if shows(@load(end - 2)) and shows(@load(end - 1)) {
    earlier + @log.elapsed(end - 2, end - 1)
  } else {
    earlier
  }
}

pub spec fn Meter.running_time(self, first: Int, end: Int) -> Duration {
  @time_showing(first, end, load => load is :compressor)
}

pub spec fn Meter.resting_time(self, first: Int, end: Int) -> Duration {
  @time_showing(first, end, load => load is :idle | :heater)
}

// The power comes on at reading `first`, and stays on until reading `end`.
pub spec fn Meter.is_burst(self, first: Int, end: Int) -> Bool {
  0 <= first < end < @log.readings.size
    and not @is_drawing(first - 1)
    and not @is_drawing(end)
    and every step in first..end { @is_drawing(step) }
}

pub spec fn Meter.is_run(self, first: Int, end: Int) -> Bool {
  @is_burst(first, end) and @running_time(first, end) >= @signature.min_run
}

pub spec fn Meter.is_in_run(self, step: Int) -> Bool {
  any first in 0..step + 1 {
    any end in step + 1..@log.readings.size { @is_run(first, end) }
  }
}

// The step before `at` was seen, and so was a rest of min_rest since the last run.
pub spec fn Meter.follows_rest(self, at: Int) -> Bool {
  opaque
  @load(at - 1) is not :unknown and any from in 0..at {
    @resting_time(from, at) >= @signature.min_rest
      and every step in from..at { not @is_in_run(step) }
  }
}

pub spec fn Meter.is_start(self, at: Int) -> Bool {
  opaque

  claim if result { 0 < at < @log.readings.size - 1 }

  @follows_rest(at) and any end in at + 1..@log.readings.size { @is_run(at, end) }
}

// From one start to the very next.
pub spec fn Meter.is_cycle(self, first: Int, end: Int) -> Bool {
  first < end
    and @is_start(first)
    and @is_start(end)
    and every at in first + 1..end { not @is_start(at) }
}

// Each run whose start was seen, up to the end of the last run before the next start.
pub spec fn joined_runs(runs: [Run]) -> [Span] {
  last = runs.last() else return []
  earlier = joined_runs(runs[..runs.size - 1])
  if last.is_start { return earlier + [last.span] }
  resumed = earlier.last() else return []
  earlier[..earlier.size - 1]
    + [Span { first: min(resumed.first, last.span.end), end: last.span.end }]
}
