// The syntax of a study: lines such as `waves height=6 period=12`, and comments after `#`.

// `line` is none if the problem is with the study as a whole.
pub data Invalid { line: Int?, message: Text }

// Within these sizes, no product that the lanes form can leave the range of a 32-bit float.
const smallest = 1e-6
const largest = 1e6

pub table Sign | wording: Str {
  positive     | "a number above 0"
  not_negative | "a number that's 0 or more"
  either       | "a number"
}

table Sign.allows(self, number: F64) -> Bool {
  :positive     | _ => number > 0.0
  :not_negative | _ => number >= 0.0
  :either       | _ => true
}

pub type Line { number: Int, pub readonly keyword: Text, fields: Map<Text, Text> }

// Each of these ends a line, just as LF does. CR LF is one ending, so it has to come before CR.
const other_endings = ["\r\n", "\r", "\u{b}", "\u{c}", "\u{85}", "\u{2028}", "\u{2029}"]

fn with_plain_endings(text: Str) -> Text {
  var plain: Text = text
  for ending in other_endings { plain = plain.replace(ending, "\n") }
  plain
}

pub fn parse(text: Str) -> List<Line> {
  var lines = List<Line>()
  plain = with_plain_endings(text.trim_prefix("\u{feff}"))
  for index, source in plain.lines() {
    words = source.cut('#').0.words().list()
    keyword = words.first() else continue
    var line = Line { number: index + 1, keyword, fields: Map() }
    for word in words[1..] {
      (name, some(value)) =
        word.cut('=') else fail line.invalid("expected name=value, but found {word}")
      if line.fields.has(name) { fail line.invalid("{name} is given twice") }
      line.fields[name] = value
    }

    lines.push(line)
  }

  lines
}

pub fn Line.invalid(self, message: Str) -> Invalid { Invalid { line: @number, message } }

// A misspelled name mustn't quietly leave its setting at the default.
pub fn Line.allow_only(self, names: [Str]) {
  for name, _ in @fields {
    if not names.has(name) {
      fail @invalid("{@keyword} has no {name}. It takes {names.join(", ")}")
    }
  }
}

pub fn Line.has(self, name: Str) -> Bool { @fields.has(name) }

pub fn Line.text(self, name: Str) -> Text {
  @fields.get(name) else fail @invalid("{@keyword} needs {name}=")
}

// The field is required unless it has a default.
pub fn Line.float(self, name: Str, sign: Sign, default: F64? = none) -> F64 {
  if default is some(number) and not @has(name) { return number }
  @to_float(name, @text(name), sign)
}

// Reads numbers that have commas between them.
pub fn Line.floats(self, name: Str, sign: Sign) -> List<F64> {
  @text(name).split(',').map(digits => @to_float(name, digits, sign))
}

// Splits a field at its commas, and refuses a number that's there twice, however it's spelled. An
// entry that isn't a number is left for `float` to refuse.
pub fn Line.alternatives(self, name: Str) -> List<Text> {
  entries: List<Text> = @text(name).split(',').map(entry => "{entry}")
  numbers = entries.filter_map(entry => entry.to_float()).sorted_by(number => number)
  for i in 1..numbers.size {
    if numbers[i] == numbers[i - 1] { fail @invalid("{name} lists {numbers[i]} twice") }
  }

  entries
}

pub fn Line.set(edit self, name: Str, value: Str) { @fields[name] = value }

pub fn Line.whole(self, name: Str, low: Int, high: Int, default: Int) -> Int {
  claim if succeeds { result == default or low <= result <= high }

  if not @has(name) { return default }
  if @text(name).to_int() is some(number) and low <= number <= high { return number }
  fail @invalid("{name} must be a whole number from {low} to {high}")
}

fn Line.to_float(self, name: Str, digits: Str, sign: Sign) -> F64 {
  number = digits.to_float() else fail @invalid("{name} must be {sign.wording}")
  if not sign.allows(number) { fail @invalid("{name} must be {sign.wording}") }
  if number == 0.0 { return 0.0 }  // This drops the sign of -0.
  if number.abs() < smallest { fail @invalid("{name} is nearer to 0 than a millionth") }
  if number.abs() > largest { fail @invalid("{name} is further from 0 than a million") }
  number
}
