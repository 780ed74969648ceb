// What must never happen to a lab. These claims speak of plain readings, and use none of the
// definitions that `analyze` is proved to follow, so they also catch a mistake in a definition.
part of analysis

spec fn Analysis.measures(self, step: Int) -> Bool {
  @outcome is :measured(measurement) and measurement.span.holds(step)
}

// The window holds no part of a stretch that's at the heater's power for min_defrost.
pub proof fn heating_is_never_measured(log: TestLog, settings: Settings, heating: Span) {
  require heating.end < log.readings.size, has_no_gap(log, heating, settings)
  require log.elapsed(heating.first, heating.end) >= settings.signature.min_defrost
  require every at in heating.first..heating.end {
    log.readings[at].power is some(watts) and watts >= settings.signature.heater_power
  }

  claim if analyze(log, settings) returns found {
    every step in heating.first..heating.end { not found.measures(step) }
  }

  prove every step in heating.first..heating.end { settings.meter(log).level(step) is :surge }
  prove settings.meter(log).is_defrost(heating.first, heating.end)
}

spec fn has_no_gap(log: TestLog, span: Span, settings: Settings) -> Bool {
  every step in span.first..span.end {
    log.elapsed(step, step + 1) <= settings.sensitivity.max_step
  }
}
