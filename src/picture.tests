import ./sketches { opening, sketch }

const plain = "####......"

fn drawn(log: TestLog) -> Text { svg("test", log, analysis.analyze(log, sketches.settings)) }

test "the window is shaded on both traces, from its first start to its last" {
  // The log is 59 minutes long, so a minute is 20 pixels. The window is minutes 13 to 43.
  picture = drawn(sketch("...####..D...{plain.repeat(4)}......."))
  expect picture.count("class='band window'") == 2
  expect picture.contains("class='band window' x='324' y='140' width='600'")
  expect picture.contains("class='band door' x='224' y='140' width='40'")
}

test "a possible recovery is drawn as recovery, and the key says so" {
  picture = drawn(sketch("{each("", "{opening}?????")}...{plain.repeat(4)}"))
  expect picture.contains("class='band recovery'")
  expect picture.count("class='line overlaid recovery'") == 2
  expect picture.contains(">recovery or possible recovery<")
}

test "the daily energy is shown" {
  expect drawn(sketch("{opening}{plain.repeat(4)}")).contains(">0.989 kWh/day<")
}

test "with no window, nothing is shaded as one and there's no energy figure" {
  picture = drawn(sketch("{opening}{each("", plain, "####..D...")}{plain}"))
  expect picture.contains("Not measured")
  expect not picture.contains("class='band window'") and not picture.contains("kWh")
}

test "a shelf's name can't break the picture" {
  var log = sketch("....")
  log.shelf_names = ["<script>&"]
  expect drawn(log).contains("&lt;script&gt;&amp;")
}

test "a log with next to nothing in it is still drawn" {
  picture = drawn(sketch(each("..", "??", "tt", "^^", "._."), step: each(1us, 1m, 1_000_000h)))
  expect picture.ends_with("</svg>\n")
  expect not picture.lower_ascii().contains("nan") and not picture.lower_ascii().contains("inf")
}
