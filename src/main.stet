// rollchart [--csv] [--cargo NAMES] [STUDY]
//
// Rolls a ship through random seas at every speed and course, and prints a training chart.
import cli
import io
import system
import terminal
import ./combined { Ring }
import ./lines { Invalid }
import ./rose
import ./selection { BadName, Selection }
import ./ship
import ./spreadsheet
import ./tables
import ./variants { Variants }

// Rolls a loaded ship through random seas, and charts the speeds and courses to avoid.
data Options {
  file: cli.File?,  // the ship, the sea and the cargo, or standard input if it's left out
  csv: Bool,        // print a row of numbers for each speed and course, in place of the chart

  // show the forces on just this cargo, as in a,b. The rest still counts toward calm
  cargo: List<cli.AnyText>,
}

Options is cli.Cli { file as "STUDY", cargo as "--cargo NAMES" }

// Returns none if there's no --cargo. If there are several, their names make one list.
fn Options.cargo_names(self) -> Set<Text>? {
  if @cargo.is_empty() { return none }
  selection.parse_names(@cargo.map(names => names.text()).join(","))
}

type Format = csv | chart(in_colour: Bool)

fn render(input: [u8], names: Set<Text>?, format: Format) -> Text {
  // Whatever is named, the whole study is surveyed, and those very results are printed.
  claim before variants.parse(parsed) { parsed.bytes == input }
  claim before combined.survey_variants(surveyed) {
    last variants.parse returned whole and identical(surveyed, whole)
  }

  claim before spreadsheet.csv(_, printed, _) {
    last combined.survey_variants returned found and identical(printed, found)
  }

  claim before sections(_, printed, _, _) {
    last combined.survey_variants returned found and identical(printed, found)
  }

  // A wrong name costs no rolling.
  claim if fails BadName(_) { combined.survey_variants never called }

  text = input.utf8() else fail Invalid { line: none, message: "the study isn't UTF-8 text" }
  entered = variants.parse(text)
  cargo = entered.best_guess.ship.cargo
  shown = if names is some(asked) { Selection.named(cargo, asked) } else { Selection.all(cargo) }
  rings = combined.survey_variants(entered) catch ship.TooManySteps(_) {
    fail Invalid {
      line: none,
      message: "a trial would take over {ship.max_steps.with_commas()} steps, which is too many to be accurate. Give it fewer minutes",
    }
  }

  match format {
    :csv => spreadsheet.csv(entered, rings, shown)
    :chart(in_colour) => sections(entered, rings, shown, in_colour).join("\n")
  }
}

fn sections(entered: Variants, rings: [Ring], shown: Selection, in_colour: Bool) -> List<Text> {
  var texts: List<Text> = [
    tables.summary(entered, rings, shown),
    rose.draw(rings, in_colour),
    tables.peaks(entered.best_guess, rings, shown),
    tables.turns(entered.best_guess, rings),
  ]

  if entered.has_lists() {
    texts.push(tables.variants_not_calm(entered, rings))
    texts.push(tables.calm_if_known(entered, rings))
  }

  texts
}

// Prints the message on standard error, with any control characters escaped, and returns the code.
fn report(exit_code: u8, message: Str) -> u8 {
  io.report(exit_code, "rollchart: {system.unquoted_line(message)}")
}

fn report_bad_name(bad: BadName) -> u8 { report(2, "--cargo {bad.message()}") }

fn main() -> u8 {
  claim before render(given, _, _) { last io.Reader.read_all returned all and given == all }

  options = cli.read<Options>("rollchart") catch e { return cli.report(e) }
  names = options.cargo_names() catch e { return report_bad_name(e) }
  input = io.reader_or_stdin(options.file?.path()).read_all() catch e { return report(2, "{e}") }
  in_colour = terminal.palette(:output) is not :plain | :no_color
  output = render(input, names, if options.csv { :csv } else { :chart(in_colour) }) catch e {
    return match e {
      BadName(bad) => report_bad_name(bad)
      Invalid { line: some(line), message } => report(1, "line {line}: {message}")
      Invalid { line: none, message } => report(1, message)
    }
  }

  io.with_stdout(add => add(output)) catch e { return report(3, "the chart is incomplete: {e}") }
  0
}
