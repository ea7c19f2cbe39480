fn line_of(text: Str) -> Line { parse(text)[0] }

test "comments, blank lines and a byte-order mark are skipped, and lines keep their numbers" {
  lines = parse("\u{feff}# a study\r\n\r\n  waves\theight=6  from=-10 # a gale\r\nlimits")
  expect lines.map(line => (line.number, line.keyword)) == [(3, "waves"), (4, "limits")]
  expect lines[0].float("height", :positive) == 6.0
  expect lines[0].float("from", :either) == -10.0
}

table Ending          | text: Str {
  lf                  | "\n"
  cr_lf               | "\r\n"
  cr                  | "\r"
  vertical_tab        | "\u{b}"
  form_feed           | "\u{c}"
  next_line           | "\u{85}"
  line_separator      | "\u{2028}"
  paragraph_separator | "\u{2029}"
}

// The odd letters share their last bytes with U+0085 and U+2028.
table Content | text: Str {
  empty       | ""
  blank       | " \t"
  comment     | "# a gale"
  fields      | "waves height=6 from=0"
  commented   | "limits tilt=20 # or less"
  odd         | "cargo name=\u{c5}\u{2005}\u{3028}"
}

test "whatever ends each line, it's read as it would be alone, and keeps its number" (
  written: List<(Content, Ending)>,
  last: Content,
) {
  var text = "", expected = List<Line>(), number = 1
  for (content, ending) in written {
    expected.append(parse(content.text).map(line => Line { ..line, number }))
    text.add(content.text)

    // An LF straight after a CR is the rest of that ending.
    if not (ending == :lf and text.ends_with("\r")) { number += 1 }
    text.add(ending.text)
  }

  expected.append(parse(last.text).map(line => Line { ..line, number }))
  expect parse(text + last.text) == expected
}

test "a field needs a value, a known name and no twin" {
  expect parse("\nwaves 6") fails Invalid { line: 2, message: "expected name=value, but found 6" }
  expect parse("waves a=1 a=1") fails Invalid { line: 1, message: "a is given twice" }
  expect line_of("waves hight=6").allow_only(["height", "period"]) fails Invalid {
    line: 1,
    message: "waves has no hight. It takes height, period",
  }
}

test "only a missing field takes its default" {
  expect line_of("waves").float("spread", :positive, 20.0) == 20.0
  expect line_of("waves").float("spread", :positive) fails Invalid {
    message: "waves needs spread=",
    ..,
  }

  expect line_of("waves spread=").float("spread", :positive, 20.0) fails Invalid { .. }
  expect line_of("trials").whole("count", 1, 9, 5) == 5
  expect line_of("trials count=9").whole("count", 1, 9, 5) == 9
  expect line_of("trials count={each("0", "10", "1.5", "")}")
    .whole("count", 1, 9, 5) fails Invalid { .. }
}

fn read_as(digits: Str, sign: Sign) -> F64? {
  line_of("a n={digits}").float("n", sign) catch _ { none }
}

test "a number is checked for its sign and its size" {
  expect read_as("0", :positive) is none
  expect read_as("0", :not_negative) == 0.0
  expect read_as("-1", :not_negative) is none
  expect read_as("-1e6", :either) == -1e6
  expect read_as("1000001", :either) is none
  expect read_as("0.000001", :positive) == 1e-6
  expect read_as("-1e-7", :either) is none
  expect read_as("nan", :either) is none
  expect read_as("inf", :either) is none
  expect read_as("1,5", :either) is none
}

test "a list is read between its commas" {
  expect line_of("chart speeds=0,4.5,8").floats("speeds", :not_negative) == [0.0, 4.5, 8.0]
  expect line_of("chart speeds=0,,8").floats("speeds", :not_negative) fails Invalid { .. }
}
