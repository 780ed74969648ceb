import ./picture
import ./report
import ./sketches { defrosted, opening, share_of, side, sketch, usual }
import ./analysis

fn log_of(marks: Str) -> TestLog { sketch("{opening}{side}{marks}####.") }

fn verdict_of(log: TestLog, given_interval: Period? = none) -> Verdict {
  share_of(log, Method { settle_time: 6h, given_interval }).verdict
}

test "the total adds the mean extra once per interval" {
  // The extras are 1,294 and 1,552.8 W·min, and the defrosts begin 50 minutes apart.
  var log = log_of("{defrosted}{side}{usual}^^^^^^...######......{side}")
  log.readings[38].shelves = [9]
  expect verdict_of(log)
    == :total(Total { kwh_per_day: 1.672, means: Averages { power: 69.668, shelves: [4.05] } })
}

test "the first reason for having no total is given" {
  expect verdict_of(log_of(each("", defrosted)), each(none, 1m, 12h)) == :no_total(:no_stretch)
  expect verdict_of(log_of("{defrosted}{side}")) == :no_total(:unknown_interval)
}

test "the interval may equal the longest measured stretch, but not be shorter" {
  log = log_of(
    "{defrosted}{side}{defrosted}{usual}.{side}{defrosted}{"####..D...".repeat(9)}{side}"
  )
  expect verdict_of(log, 41m) is :total(_)
  expect verdict_of(log, 41m - 1us) == :no_total(:short_interval)
}

test "the day's energy comes from the exact power, and not the one that's printed" {
  // This gives 41.2291 W, or 989.498 Wh. The next gives 41.2292 W, or 989.501 Wh.
  (micros, kwh) =
    each((1294m.micros() * 10_000 / 291, "0.989"), (1294m.micros() * 10_000 / 292, "0.990"))
  :total(total) =
    verdict_of(log_of("{defrosted}{side}"), micros * 1us) else panic("there's a total")
  expect "{total.kwh_per_day}" == kwh and total.means.power == 41.229
}

test "a shelf's half goes up, even below zero" {
  var log = log_of("{defrosted}{side}")
  for edit reading in log.readings { reading.shelves = [-18] }
  log.readings[38].shelves = [-18.03]
  expect verdict_of(log, 1h) is :total(total) and total.means.shelves == [-18]
  expect verdict_of(log, 1h - 1us) is :total(total) and total.means.shelves == [-18.001]
}

test "the longest times and the highest power don't overflow" {
  var log = sketch("{opening}{side}{"{defrosted}{side}".repeat(5)}####.", step: 900_000h)
  for edit reading in log.readings {
    if reading.power == 300 { reading.power = 100_000 }
  }

  settings = sketches.with_defrosts(Method { settle_time: 200_000_000h })
  sensitivity = disturbances.Sensitivity { ..settings.sensitivity, max_step: 900_000h }
  found = analysis.analyze(log, analysis.Settings { ..settings, sensitivity })

  // Fifty steps use 501,854 steps' worth of one watt.
  expect found.defrost_share?.verdict is some(:total(total)) and total.means.power == 10_037.08
}

// Each begins with a start. The last two use next to nothing, so their extras are negative.
table Episode | marks: Str {
  one_cycle   | usual
  slow_cycle  | "####........"
  opened      | "####..D..."
  holed       | "####..?..."
  hidden      | "####..______..."
  heated      | "####..^^^^^...++++++......"
  pulsed      | "####..^.^.^.^...####......"
  cut_short   | "####^^^^^^^^...####......"
  long_wait   | "###^^^^^............................................................###......."
  long_rest   | "###^^^^^...###................................................................"
}

type Minutes = Int where 1 <= it <= 200

test "whatever the log, the report and the picture give its total or its reason" (
  episodes: List<(Episode, Bool)>,
  minutes: Minutes?,
) {
  marks = episodes.first_items(12).map(((episode, settles)) => {
    if settles { "{episode.marks}{side}" } else { "{episode.marks}" }
  })

  log = log_of(marks.join(""))
  method = Method { settle_time: 1h, given_interval: minutes.map(count => Period(1m * count)) }
  found = analysis.analyze(log, sketches.with_defrosts(method))
  (printed, drawn) = (report.text(log, found), picture.svg("any", log, found))

  // If the short runs are the median, the others all count as recovery, and there may be no window.
  if found.outcome is not :measured(_) {
    expect not printed.contains("kWh") and not drawn.contains("kWh")
    return
  }

  added = found.defrost_share else panic("a window has a share")
  count = stretches.measured(added.defrosts).size
  expect printed.count("\nDefrost ") == found.activity.defrosts.size
  expect printed.count(" Wh extra ") == count
  expect drawn.count("class='solid stretch'") == 2 * count + 1
  for text in [printed, drawn] {
    match added.verdict {
      :total(total) => {
        expect text.count("kWh") == 2 and text.contains("{total.kwh_per_day} kWh/day")
        expect 2 <= total.means.power <= 300
      }
      :no_total(lack) => expect text.count("kWh") == 1 and text.contains(lack.label)
    }
  }
}
