import ./sketches { sketch }

fn settings_from(line: Str) -> Settings {
  cli.parse<Options>("fridge", line.words().list()).settings(sketch("....", step: 10s))
}

test "each option reaches its own setting" {
  line = """
    --compressor-power 1 --heater-power 2 --min-run 3s --min-rest 4s --min-defrost 5s
    --max-step 6s --door-rise 7 --door-time 8s --recovery-margin 9 --min-cycles 10 --min-length 11h
    --power-spread 12 --temp-spread 13 --power-drift 14 --temp-drift 1.5
    """
  settings = settings_from(line)
  expect settings.signature == Signature {
    compressor_power: 1,
    heater_power: 2,
    min_run: 3s,
    min_rest: 4s,
    min_defrost: 5s,
  }

  expect settings.sensitivity
    == Sensitivity { max_step: 6s, door_rise: 7, door_time: 8s, recovery_margin: 9 }
  expect settings.limits == Limits {
    min_cycles: 10,
    min_length: 11h,
    spread: Tolerance { power: 12, temperature: 13 },
    drift: Tolerance { power: 14, temperature: 1.5 },
  }
}

test "the defaults are those in README.md" {
  line = """
    --compressor-power 30 --heater-power 150 --min-run 2m --min-rest 2m --min-defrost 5m
    --door-rise 1 --door-time 2m --recovery-margin 20 --min-cycles 3 --min-length 6h
    --power-spread 5 --temp-spread 0.5 --power-drift 2 --temp-drift 0.2
    """
  expect settings_from("") == settings_from(line)
}

test "the defrosts are measured only if that's asked for" {
  expect settings_from(each("", "--settle-time 1h")).with_defrosts is none
  expect settings_from("--with-defrosts").with_defrosts == Method { settle_time: 6h }
  expect settings_from("--with-defrosts --settle-time 1h --defrost-interval 2h").with_defrosts
    == Method { settle_time: 1h, given_interval: 2h }
}

test "the longest step follows the log by default" {
  expect settings_from("").sensitivity.max_step == 15s
}

test "a senseless value is refused" {
  line = each(
    "--min-cycles 0",
    "--min-run 0s",
    "--temp-spread -1",
    "--power-drift -1",
    "--door-rise 0",
    "--settle-time 0s",
    "--with-defrosts --settle-time -1h",
    "--with-defrosts --defrost-interval 0s",
    "--defrost-interval 12h",
    "--compressor-power 0",
    "--compressor-power 150",
  )
  expect settings_from(line) fails cli.Error { .. }
}
