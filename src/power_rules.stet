// What counts as a defrost, said of the log's readings alone. Only claims use this module, and it
// calls none of the code that it judges.
import ./logs { TestLog }
import ./power { Load, Signature }

// A log, with the settings by which its power is read.
pub spec data Meter { log: TestLog, signature: Signature, max_step: Duration }

// What one reading shows. It can't tell the heater from a surge.
pub spec fn Meter.level(self, step: Int) -> Load {
  if not (0 <= step < @log.readings.size - 1) { return :unknown }
  if @log.elapsed(step, step + 1) > @max_step { return :unknown }
  match @log.readings[step].power {
    none => :unknown
    some(power) if power < @signature.compressor_power => :idle
    some(power) if power < @signature.heater_power => :compressor
    some(_) => :surge
  }
}

// The power stays below the heater's for min_rest or more.
pub spec fn Meter.is_heater_off(self, first: Int, end: Int) -> Bool {
  @log.elapsed(first, end) >= @signature.min_rest
    and every step in first..end { @level(step) is not :surge }
}

// The steps `first..end` begin and end at the heater's power, and never leave it for long.
pub spec fn Meter.is_heating(self, first: Int, end: Int) -> Bool {
  first < end
    and @level(first) is :surge
    and @level(end - 1) is :surge
    and every from in first..end {
      every to in from..end { not @is_heater_off(from, to) }
    }
}

// The steps `first..end` are a defrost, or enough of one to count.
pub spec fn Meter.is_defrost(self, first: Int, end: Int) -> Bool {
  @is_heating(first, end) and @log.elapsed(first, end) >= @signature.min_defrost
}

pub spec fn Meter.is_in_defrost(self, step: Int) -> Bool {
  opaque
  any first in 0..step + 1 {
    any end in step + 1..@log.readings.size { @is_defrost(first, end) }
  }
}

pub spec fn Meter.load(self, step: Int) -> Load {
  if @is_in_defrost(step) { :heater } else { @level(step) }
}
