// Which files `-o` replaces with the picture, and which it keeps.
import server/scenarios { CommandResult, read_file, run_command, write_file }
import ../main { steady_log, with_tool }
import ../sketches { csv_of, lab_csv, sketch, usual }
import ./expected { two_cycles }

test "the picture never replaces the log" with scenarios {
  with_tool(() => {
    expect run_command("measure log.csv -o ./log.csv").exit_code == 2
    expect read_file("log.csv") == steady_log()
  })
}

test "the picture doesn't replace a log that comes through standard input" with scenarios {
  with_tool(() => {
    exit_code = run_command("measure - -o log.csv", input: steady_log()).exit_code
    expect read_file("log.csv") == steady_log()
    expect exit_code == 2
  })
}

test "whatever else is saved under the picture's name is kept" with scenarios {
  contents = each(steady_log(), "Test 7\n{steady_log()}", "<log>", "top,<svg>", "\n")
  log = each("log.csv", "-")
  with_tool(() => {
    write_file("kept", contents)
    exit_code = run_command("measure {log} -o kept", input: steady_log()).exit_code
    expect exit_code == 2 and read_file("kept") == contents
  })
}

test "a page that has an SVG inside it is kept" with scenarios {
  page = "<html><h1>Lab report</h1><svg></svg><p>Conclusions</p></html>\n"
  with_tool(() => {
    write_file("report.html", page)
    result = run_command(
      "measure - {two_cycles} -o report.html",
      input: lab_csv("{usual.repeat(4)}####.."),
    )
    expect read_file("report.html") == page
    expect result == CommandResult {
      exit_code: 2,
      stderr: "fridge: --svg would overwrite a file that isn't an SVG\n",
    }
  })
}

test "an earlier picture or an empty file is replaced" with scenarios {
  earlier = each("", "<svg/>", "<?xml version='1.0'?>\n<!-- Edited -->\n<svg/>")
  with_tool(() => {
    write_file("out.svg", earlier)
    expect run_command("measure log.csv -o out.svg").exit_code == 0
    expect run_command("measure log.csv -o out.svg --min-length 9h").exit_code == 1
    expect read_file("out.svg") is some(saved) and saved.contains("Not measured")
  })
}

// What may come before a file's first element. Some hold text that looks like a tag or like its
// end.
const preambles = [
  " ",
  "\t\r\n",
  "<?xml version='1.0' encoding=\"UTF-8\"?>",
  "<!---->",
  "<!-- It's > <svg> -->",
  "<!-- <html> -->",
  "<!doctype svg>",
  "<!DOCTYPE svg PUBLIC \"-//W3C//DTD SVG 1.1//EN\" 'svg11.dtd'>",
  "<!DOCTYPE svg SYSTEM \"it's><svg>\">",
  "<!DOCTYPE svg [<!ENTITY a ']><svg>'> <!-- It's ]><svg> --> <?note it's ]><svg> ?>] >",
]

// What may come after those.
table Body     | text: Str                         | is_picture: Bool {
  empty_tag    | "<svg/>"                          | true
  bare_tag     | "<svg></svg>\n"                   | true
  attributes   | "<svg width='1'><html/></svg>"    | true
  two_lines    | "<svg\r\n width='1'/>"            | true
  page         | "<html><svg></svg></html>"        | false
  fragment     | "<p>Notes</p><svg/>"              | false
  words        | "Notes <svg/>"                    | false
  script       | "<?php draw() ?><svg/>"           | false
  longer_name  | "<svgs><svg/></svgs>"             | false
  dashed_name  | "<svg-list><svg/></svg-list>"     | false
  character    | "<![CDATA[><svg/>]]>"             | false
  open_comment | "<!-- > <svg/>"                   | false
  open_doctype | "<!DOCTYPE a [ <!ENTITY b> <svg>" | false
  open_quote   | "<!DOCTYPE a '> <svg/>"           | false
  cut_short    | "<svg"                            | false
  no_element   | "\n"                              | false
}

type Preamble = Int where 0 <= it < 10

test "a file is replaced just if its first element is svg" (before: List<Preamble>) with scenarios {
  body = each(Body.all)
  contents = "{before.map(at => preambles[at]).join("")}{body.text}"
  with_tool(() => {
    write_file("out", contents)
    exit_code = run_command("measure - -o out", input: csv_of(sketch(".."))).exit_code
    expect (read_file("out") != contents) == body.is_picture
    expect exit_code == if body.is_picture { 1 } else { 2 }
  })
}
