// rollchart [--csv] [STUDY]
//
// Rolls a ship through random seas at every speed and course, and prints a training chart.
import cli
import io
import system
import terminal
import ./combined { Ring }
import ./lines { Invalid }
import ./rose
import ./ship
import ./spreadsheet
import ./tables
import ./variants { Variants }

// Rolls a loaded ship through random seas, and charts the speeds and courses to avoid.
data Options {
  file: cli.File?,  // the ship, the sea and the cargo, or standard input if it's left out
  csv: Bool,        // print a row of numbers for each speed and course, in place of the chart
}

Options is cli.Cli { file as "STUDY" }

type Format = csv | chart(in_colour: Bool)

fn render(input: [u8], format: Format) -> Text {
  text = input.utf8() else fail Invalid { line: none, message: "the study isn't UTF-8 text" }
  entered = variants.parse(text)
  rings = combined.survey(entered) catch ship.TooManySteps(_) {
    fail Invalid {
      line: none,
      message: "a trial would take over {ship.max_steps.with_commas()} steps, which is too many to be accurate. Give it fewer minutes",
    }
  }

  match format {
    :csv => spreadsheet.csv(entered, rings)
    :chart(in_colour) => sections(entered, rings, in_colour).join("\n")
  }
}

fn sections(entered: Variants, rings: [Ring], in_colour: Bool) -> List<Text> {
  var texts: List<Text> = [
    tables.summary(entered, rings),
    rose.draw(rings, in_colour),
    tables.peaks(entered.best_guess, rings),
    tables.turns(entered.best_guess, rings),
  ]

  if entered.has_lists() {
    texts.push(tables.variants_not_calm(entered, rings))
    texts.push(tables.calm_if_known(entered, rings))
  }

  texts
}

// Prints the message on standard error, with any control characters escaped, and returns the code.
fn report(exit_code: u8, message: Str) -> u8 {
  io.report(exit_code, "rollchart: {system.unquoted_line(message)}")
}

fn main() -> u8 {
  options = cli.read<Options>("rollchart") catch e { return cli.report(e) }
  input = io.reader_or_stdin(options.file?.path()).read_all() catch e { return report(2, "{e}") }
  in_colour = terminal.palette(:output) is not :plain | :no_color
  output = render(input, if options.csv { :csv } else { :chart(in_colour) }) catch e {
    return report(1, if e.line is some(line) { "line {line}: {e.message}" } else { e.message })
  }

  io.with_stdout(add => add(output)) catch e { return report(3, "the chart is incomplete: {e}") }
  0
}
