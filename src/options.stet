// The options of `fridge measure`, and their defaults.
import cli
import ./analysis { Settings }
import ./disturbances { Sensitivity }
import ./logs { Percent, Period, Rise, TestLog }
import ./power { Signature }
import ./rounding { Thousandths }
import ./share { Method }
import ./window { Limits, Tolerance }

pub type Count = Int where it >= 1
pub type Threshold = Thousandths where 0.001 <= it <= 100_000
pub type Difference = Thousandths where 0 <= it <= 500

pub data Options {
  ignore: List<Text>,  // a column that isn't a shelf, such as the room's temperature
  min_cycles: Count = 3,  // the fewest cycles in a window
  min_length: Period = 6h,  // the shortest window
  power_spread: Percent = 5,  // how far any two cycles' mean power may differ
  power_drift: Percent = 2,  // the same, for the first and last cycles
  temp_spread: Difference = 0.5,  // how far a shelf's mean may differ between any two cycles
  temp_drift: Difference = 0.2,  // the same, for the first and last cycles
  compressor_power: Threshold = 30,  // the least that the compressor draws
  heater_power: Threshold = 150,  // the least that the defrost heater draws
  min_run: Period = 2m,  // a briefer burst of power is a spike
  min_rest: Period = 2m,  // a briefer pause doesn't end a run
  min_defrost: Period = 5m,  // briefer heating is a spike or inrush
  recovery_margin: Percent = 20,  // a run this much longer or stronger than usual is still recovery
  door_rise: Rise = 1,  // a shelf that warms this much within --door-time means an open door
  door_time: Period = 2m,  // see --door-rise
  max_step: Period?,  // more time between readings is missing data (default: 1.5 usual steps)
  with_defrosts: Bool = false,  // also give the daily energy with the defrosts' share
  settle_time: Period = 6h,  // how near to a defrost the settled cycles on each side must be
  defrost_interval: Period? = none,  // the time between defrosts (default: their mean in the log)
}
  where compressor_power < heater_power, "--compressor-power must be below --heater-power",
    with_defrosts or defrost_interval is none, "--defrost-interval needs --with-defrosts"

pub Options is cli.Cli {
  ignore as "--ignore COLUMN",
  power_spread as "--power-spread PERCENT",
  power_drift as "--power-drift PERCENT",
  temp_spread as "--temp-spread KELVIN",
  temp_drift as "--temp-drift KELVIN",
  compressor_power as "--compressor-power WATTS",
  heater_power as "--heater-power WATTS",
  recovery_margin as "--recovery-margin PERCENT",
  door_rise as "--door-rise KELVIN"
}

pub fn Options.settings(self, log: TestLog) -> Settings {
  method = Method { settle_time: @settle_time, given_interval: @defrost_interval }
  Settings {
    signature: Signature {
      compressor_power: @compressor_power,
      heater_power: @heater_power,
      min_run: @min_run,
      min_rest: @min_rest,
      min_defrost: @min_defrost,
    },
    sensitivity: Sensitivity {
      max_step: @max_step else (log.usual_step() * 3 / 2),  // So even one lost row is a gap.
      door_rise: @door_rise,
      door_time: @door_time,
      recovery_margin: @recovery_margin,
    },
    limits: Limits {
      min_cycles: @min_cycles,
      min_length: @min_length,
      spread: Tolerance { power: @power_spread, temperature: @temp_spread },
      drift: Tolerance { power: @power_drift, temperature: @temp_drift },
    },
    with_defrosts: if @with_defrosts { method } else { none },
  }
}
