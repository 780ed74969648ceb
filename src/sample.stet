// Simulates three days of a refrigerator on test, so that there's a log to try the tool on.
//
// The cabinet starts warm, and a thermostat holds it between 3 and 5 degrees. Times are in minutes.
import math { tau }
import random

const step_seconds = 10
const step = F64(step_seconds) / 60.0
const step_count = 72 * 3600 / step_seconds

data Event { hour: F64, minutes: F64 }

const defrosts = [Event { hour: 14.0, minutes: 24.0 }, Event { hour: 43.0, minutes: 21.0 }]
const door_openings = [Event { hour: 24.5, minutes: 1.0 }, Event { hour: 66.2, minutes: 1.5 }]
const outages = [Event { hour: 34.0, minutes: 35.0 }]
const spike_hours = [9.31, 20.11, 30.71, 50.41, 55.16, 60.61]

// The compressor waits this long after the heater, while the meltwater drains.
const drip_minutes = 4.0

fn is_during(events: [Event], minute: F64, extra: F64 = 0.0) -> Bool {
  events.any(event => 0.0 <= minute - event.hour * 60.0 < event.minutes + extra)
}

type Cabinet {
  air: F64 = 16.0,
  contents: F64 = 16.0,
  door_draft: F64 = 0.0,  // the warmth that an open door has left around the probes
  running_for: F64? = none,
}

fn Cabinet.advance(edit self, minute: F64) {
  if is_during(defrosts, minute, extra: drip_minutes) or @air <= 3.0 {
    @running_for = none
  } else if @running_for is some(so_far) {
    @running_for = so_far + step
  } else if @air >= 5.0 {
    @running_for = 0.0
  }

  room = 25.0 + 0.25 * (tau * minute / 1440.0).sin()
  var warming = (room - @air) / 400.0 + (@contents - @air) / 150.0
  if @running_for is not none { warming -= 0.15 }
  if is_during(defrosts, minute) { warming += 0.16 }
  if is_during(door_openings, minute) {
    warming += 0.6
    @door_draft += 3.0 * step
  }

  @contents += (@air - @contents) / 120.0 * step
  @air += warming * step
  @door_draft *= 0.92
}

fn Cabinet.power(self, minute: F64) -> F64 {
  if is_during(defrosts, minute) { return 210.0 }
  if spike_hours.any(hour => 0.0 <= minute - hour * 60.0 < step) { return 250.0 }
  so_far = @running_for else return 2.0
  if so_far == 0.0 { 165.0 } else { 78.0 + 26.0 * (-so_far / 5.0).exp() }
}

pub fn csv() -> Text {
  var out = "time,power,top shelf,middle shelf,bottom shelf\n"
  var cabinet = Cabinet {}, noise = random.new(1)
  for index in 0..=step_count {
    minute = F64(index) * step
    cabinet.advance(minute)
    if is_during(outages, minute) { continue }
    watts = cabinet.power(minute) * (0.985 + 0.03 * noise.float())
    out += "{index * step_seconds},{watts.to_fixed(1)}"

    // The lower a shelf is, the colder it is and the less it swings.
    for (mean, swing) in [(5.4, 1.0), (3.9, 0.75), (2.5, 0.5)] {
      degrees = mean + swing * (cabinet.air - 4.0 + cabinet.door_draft)
      out += ",{(degrees + 0.06 * (noise.float() - 0.5)).to_fixed(2)}"
    }

    out += "\n"
  }

  out
}
