// A study whose fields may list several values, as in `roll_period=24,22,26`. Each combination of
// them is a variant, and is read just as if it had been entered alone.
import ./lines { Invalid, Line }
import ./study { Study }

const max_variants = 1000

// The fields that may have a list, in the chart's order. Those of one keyword have to stay
// together.
pub table Field | keyword: Str {
  roll_period   | "ship"
  gm_change     | "ship"
  linear        | "damping"
  quadratic     | "damping"
  height        | "waves"
  period        | "waves"
  from          | "waves"
}

// A field that has several values.
pub data Listed {
  field: Field,
  nth: Size,   // which of its keyword's lines it's on, from 0
  line: Size,  // that line's position among them all
  entries: List<Text>,
}

pub fn Listed.title(self) -> Text {
  if @field.keyword == "waves" { "waves {@nth + 1} {@field.name}" } else { @field.name }
}

// For each list, the position of one of its values.
pub type Choice = List<Size>

// Variants are numbered from 0, which is the best guess. A study with no list has just that one.
pub type Variants {
  pub readonly best_guess: Study,
  pub readonly lists: List<Listed>,
  pub readonly choices: List<Choice>,  // one for each variant
  lines: List<Line>,
}
  claim 1 <= @choices.size <= max_variants
  claim has_every_choice(@choices, @lists)

spec fn is_choice(choice: [Size], lists: [Listed]) -> Bool {
  choice.size == lists.size and every i, listed in lists { choice[i] < listed.entries.size }
}

// No combination of the lists' values is left out.
spec fn has_every_choice(choices: [Choice], lists: [Listed]) -> Bool {
  every choice: Choice {
    if is_choice(choice, lists) { choices.has(choice) }
  }
}

pub fn parse(text: Str) -> Variants {
  all = lines.parse(text)
  lists = find_lists(all)
  choices = combinations(lists)
  best_guess = read_variant(all, lists, choices[0])

  // The others are only checked here, since a thousand copies of a large study could fill memory.
  for choice in choices[1..] { _ = read_variant(all, lists, choice) }
  Variants { best_guess, lists, choices, lines: all }
}

pub fn Variants.count(self) -> Size { @choices.size }

pub fn Variants.has_lists(self) -> Bool { not @lists.is_empty() }

pub fn Variants.study(self, number: Size) -> Study {
  if number == 0 { return @best_guess }
  read_variant(@lines, @lists, @choices[number]) catch _ { panic("parse read every variant") }
}

// The numbers of the variants that take this value from this list. Both are given by position.
pub fn Variants.with_value(self, list: Size, value: Size) -> List<Size> {
  var numbers = List<Size>()
  for number, choice in @choices {
    if choice[list] == value { numbers.push(number) }
  }

  numbers
}

// In the order that they were entered.
pub fn Variants.values(self, listed: Listed) -> List<F64> {
  @lines[listed.line].floats(listed.field.name, :either) catch _ { panic("parse read every value") }
}

// They're in the order that the chart gives them in, whatever the order of the lines.
fn find_lists(all: [Line]) -> List<Listed> {
  var lists = List<Listed>()
  for fields in Field.all.chunks_by(field => field.keyword) {
    var nth: Size = 0
    for at, line in all {
      if line.keyword != fields[0].keyword { continue }
      for field in fields {
        if not line.has(field.name) { continue }
        entries = line.alternatives(field.name)
        if entries.size > 1 { lists.push(Listed { field, nth, line: at, entries }) }
      }

      nth += 1
    }
  }

  lists
}

// The first one has each list's first value.
fn combinations(lists: [Listed]) -> List<Choice> {
  claim if succeeds {
    result.size <= max_variants and has_every_choice(result, lists)
  }

  var choices: List<Choice> = [[]]
  for done, listed in lists {
    invariant choices.size <= max_variants and has_every_choice(choices, lists[..done])

    if choices.size * listed.entries.size > max_variants {
      fail Invalid {
        line: none,
        message: "the lists make over {max_variants.with_commas()} variants. Give them fewer values",
      }
    }

    spec before = choices
    choices = with_each_value(choices, listed.entries.size)
    prove every choice: Choice {
      if is_choice(choice, lists[..done + 1]) { choices.has(choice) }
    } by {
      prove is_choice(choice[..done], lists[..done])
      prove before.has(choice[..done])
      prove choice == choice[..done] + [choice[done]]
    }
  }

  choices
}

fn with_each_value(choices: [Choice], count: Size) -> List<Choice> {
  claim result.size == choices.size * count
  claim every choice in choices {
    every value in 0..count { result.has(choice + [value]) }
  }

  var longer = List<Choice>()
  for choice in choices {
    for value in 0..count { longer.push(choice + [value]) }
  }

  longer
}

fn read_variant(all: [Line], lists: [Listed], choice: Choice) -> Study {
  if lists.is_empty() { return study.from_lines(all) }
  var chosen = copy all
  for i, listed in lists {
    chosen[listed.line].set(listed.field.name, listed.entries[choice[i]])
  }

  study.from_lines(chosen)
}
