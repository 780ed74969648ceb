import ./sketches { defrosted, opening, side, sketch, usual }

fn drawn(log: TestLog) -> Text { svg("test", log, analysis.analyze(log, sketches.settings)) }

test "the window is shaded on both traces, from its first start to its last" {
  // The log is 59 minutes long, so a minute is 20 pixels. The window is minutes 13 to 43.
  picture = drawn(sketch("...####..D...{usual.repeat(4)}......."))
  expect picture.count("class='band window'") == 2
  expect picture.contains("class='band window' x='324' y='140' width='600'")
  expect picture.contains("class='band door' x='224' y='140' width='40'")
}

test "a possible recovery is drawn as recovery, and the key says so" {
  picture = drawn(sketch("{each("", "{opening}?????")}...{usual.repeat(4)}"))
  expect picture.contains("class='band recovery'")
  expect picture.count("class='line overlaid recovery'") == 2
  expect picture.contains(">recovery or possible recovery<")
}

test "a cycle has the color of whatever disturbs it first" {
  (marks, class) = each(
    ("####..D..t..^^^^^...", "door"),
    ("####..t..D..^^^^^...", "missing"),
    ("####^^^^^..t..D...", "defrost"),
    ("####..Dt...", "door"),
    ("####..tD...", "missing"),
  )
  picture = drawn(sketch("{opening}{marks}####."))
  lines = picture.lines().filter(line => line.contains("'line overlaid"))
  expect lines.size == 2 and lines.all(line => line.contains("'line overlaid {class}'"))
}

test "the daily energy is shown" {
  expect drawn(sketch("{opening}{usual.repeat(4)}")).contains(">0.989 kWh/day<")
}

test "with no window, nothing is shaded as one and there's no energy figure" {
  picture = drawn(sketch("{opening}{each("", usual, "####..D...")}{usual}"))
  expect picture.contains("Not measured")
  expect not picture.contains("class='band window'") and not picture.contains("kWh")
}

test "a shelf's name can't break the picture" {
  var log = sketch("....")
  log.shelf_names = ["<script>&"]
  expect drawn(log).contains("&lt;script&gt;&amp;")
}

test "a log with next to nothing in it is still drawn" {
  picture = drawn(sketch(each("..", "??", "tt", "^^", "._."), step: each(1us, 1m, 1_000_000h)))
  expect picture.ends_with("</svg>\n")
  expect not picture.lower_ascii().contains("nan") and not picture.lower_ascii().contains("inf")
}

fn drawn_with_defrosts(marks: Str) -> Text {
  log = sketch("{opening}{marks}###.")
  svg("test", log, analysis.analyze(log, sketches.with_defrosts()))
}

test "each measured stretch has a bar above both traces, clear of its defrost and recovery" {
  // The log is 118 minutes long, so a minute is 10 pixels. The second defrost isn't measured.
  picture = drawn_with_defrosts("{side}{defrosted}{side}{defrosted}.........")
  expect picture.contains("class='solid stretch' x='324' y='134' width='300' height='5'")
  expect picture.contains("class='solid stretch' x='324' y='414' width='300' height='5'")
  expect picture.contains("class='band defrost' x='424' y='140' width='50'")
  expect picture.contains("class='band recovery' x='474' y='140' width='150'")

  // The third is in the key.
  expect picture.count("class='solid stretch'") == 3
  expect picture.contains(">measured defrost stretch<") and picture.contains(".stretch \{ color: ")
}

// The words that are drawn, from the first that's given.
fn words_from(picture: Str, first: Str) -> List<Text> {
  all = picture.split_text("</text>").map(piece => Text(piece.cut_last('>').1 else ""))
  copy all[(all.find(first) else panic("the words are drawn"))..]
}

test "the result shows both figures, the interval and how many defrosts were measured" {
  picture = drawn_with_defrosts("{side}{defrosted}{side}{defrosted}")
  expect words_from(picture, "0.989 kWh/day")[1] == "steady state, without defrosts"
  expect words_from(picture, "1.610 kWh/day")[1..4]
    == ["total, with defrosts", "Defrosts measured: 1 of 2", "Interval: 0.83 h (mean of 1)"]
}

test "with no total, the result shows the reason instead" {
  (marks, reason) = each(
    ("", "no defrost was measured"),
    ("{defrosted}{side}", "the interval is unknown"),
    ("{defrosted}{side}{usual}{"^^^^^...".repeat(9)}", "the interval is unknown"),
    ("{usual}..{usual}....{defrosted}{side}{defrosted}", "the interval is shorter than a stretch"),
  )
  picture = drawn_with_defrosts("{side}{marks}")
  expect words_from(picture, "No total")[1] == "with defrosts: {reason}"
  expect picture.count("kWh") == 1 and picture.contains(">0.989 kWh/day<")
}

test "an uneven interval is shown with its shortest and longest pairs" {
  picture = drawn_with_defrosts("{side}{defrosted}{side}{defrosted}{side.repeat(4)}{defrosted}")
  expect words_from(picture, "No total")[1..4] == [
    "with defrosts: the interval is unknown",
    "Defrosts measured: 2 of 3",
    "Interval: uneven (0.83 h to 1.83 h)",
  ]
}

test "the page grows to hold the total's card, below the steady figure's" {
  picture = drawn_with_defrosts("{side}{defrosted}{side}{defrosted}")
  expect picture.contains("class='card window' x='888' y='684' width='356' height='264'")
  expect picture.contains("class='card stretch' x='888' y='964' width='356' height='122'")
  expect picture.contains("viewBox=\"0 0 1280 1128\"")
}

test "without the option or a window, the picture says nothing of the defrosts' share" {
  expect drawn_with_defrosts(defrosted) == drawn(sketch("{opening}{defrosted}###."))
  picture = drawn(sketch("{opening}{side}{defrosted}{side}###."))
  (_, some(shapes)) = picture.cut_text("</style>") else panic("there's a style sheet")
  expect not shapes.contains("stretch") and not picture.contains("with defrosts")
  expect picture.contains("viewBox=\"0 0 1280 990\"")
}
