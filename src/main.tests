// These tests run the real main on a simulated machine.
import server/scenarios { CommandResult, run_command, start_command }
import ./samples { small_study }

// It's cut down, since the tests also run on many damaged copies of it.
fn tiny_study() -> Text {
  small_study
    .replace("speeds=0,12 course_step=45", "speeds=12 course_step=180")
    .replace("minutes=1", "minutes=.1")
}

fn with_tool(scene: fn()) {
  scenarios.run(main, autostart: false, files: [("study", tiny_study())], scene)
}

test "a study is charted from a file or from standard input" with scenarios {
  with_tool(() => {
    result = run_command("study")
    expect result.exit_code == 0 and result.stderr == ""
    for title in [
      "Calm: ",
      "the rose",
      "Peak tilt",
      "Peak sideways force on crane",
      "Smallest turn",
    ] {
      expect result.stdout.contains(title)
    }

    expect run_command("", input: tiny_study()) == result
  })
}

test "--csv prints a header and a row for each speed and course" with scenarios {
  with_tool(() => {
    rows =
      run_command("--csv study").stdout.lines().map(line => line.split(',').list()[..2].join(","))
    expect rows == ["knots,course", "12,0", "12,180"]
  })
}

test "only a study with lists gets the sections and columns about variants" with scenarios {
  with_tool(() => {
    for flag in ["", "--csv"] {
      expect not run_command(flag, input: tiny_study()).stdout.lower_ascii().contains("variant")
    }

    expect not run_command("study").stdout.contains("if one value were known")
    listed = tiny_study().replace("height=4", "height=0,0.1")
    expect run_command("--csv", input: listed).stdout.ends_with(",calm,0\n")
    expect run_command("", input: listed).stdout.ends_with("""
         180      .

      Variants that aren't calm, of 2
        . all are calm   ? the best guess is calm, but others aren't
      course  12 kn
         000      .
         180      .

      Calm speeds and courses, if one value were known
        waves 1 height: 2 if 0, 2 if 0.1

      """)
  })
}

// The mast is over its limit from the start, and the others never reach theirs.
fn laden_study() -> Text {
  tiny_study() + """

    cargo name=mast tonnes=2 height=20 limit=0.001
    cargo name=-aft tonnes=50 height=2 offset=4 limit=900
    """
}

test "--cargo leaves out the other tables, adds a line to the summary, and changes nothing else"
    with scenarios {
  with_tool(() => {
    whole = run_command("", input: laden_study()).stdout
    expect not whole.contains("Cargo shown")

    kept = whole.split_text("\n\n").list().filter(part => not part.contains("force on mast"))
    expect run_command("--cargo -aft,crane", input: laden_study()).stdout
      == "{kept[0]}\nCargo shown: 2 of 3. The rest still counts toward calm.\n\n{kept[1..].join("\n\n")}"
    expect run_command("--cargo mast,-aft,crane", input: laden_study()).stdout
      == "{kept[0]}\nCargo shown: 3 of 3.{whole[kept[0].size..]}"
  })
}

test "cargo that's left out still keeps a course from being calm" with scenarios {
  with_tool(() => {
    options = "--csv --cargo crane"
    expect run_command(options, input: tiny_study()).stdout.count(",calm,3,") == 2
    expect run_command(options, input: laden_study()).stdout.count(",rough,3,") == 2
  })
}

test "a second --cargo adds to the first" with scenarios {
  with_tool(() => {
    expect run_command("--csv --cargo mast --cargo crane", input: laden_study()).stdout
      .contains(",tilt,kn_on_crane,kn_on_mast\n")
    expect run_command("--cargo crane --cargo crane study").stderr.contains("twice")
  })
}

test "a wrong name exits with 2, and prints no chart" with scenarios {
  (names, message) = each(
    ("crane,Crane,hold", "names \"Crane\", but the study has no such cargo"),
    ("crane,crane", "names \"crane\" twice"),
    ("crane,,hold", "has an empty name"),
    ("", "has an empty name"),
  )

  with_tool(() => {
    expect run_command("--cargo={names} study")
      == CommandResult { exit_code: 2, stderr: "rollchart: --cargo {message}\n" }
  })
}

test "a mistake in cargo that's left out exits with 1, even if a name is unknown too"
    with scenarios {
  with_tool(() => {
    for names in ["crane", "hold"] {
      expect run_command("--cargo {names}", input: laden_study().replace("tonnes=50", "tonnes=0"))
        == CommandResult {
          exit_code: 1,
          stderr: "rollchart: line 11: tonnes must be a number above 0\n",
        }
    }
  })
}

test "the help tells of --cargo" with scenarios {
  with_tool(() => {
    expect run_command("--help").stdout.contains("--cargo NAMES")
  })
}

test "a bad study exits with 1, and prints no chart" with scenarios {
  with_tool(() => {
    expect run_command("", input: "")
      == CommandResult { exit_code: 1, stderr: "rollchart: there's no ship line\n" }
    expect run_command("", input: tiny_study().replace("beam=16", "beam=wide")) == CommandResult {
      exit_code: 1,
      stderr: "rollchart: line 1: beam must be a number above 0\n",
    }

    endless = run_command("", input: tiny_study().replace("minutes=.1", "minutes=1e6"))
    expect endless.exit_code == 1 and endless.stdout == ""
    expect endless.stderr.contains("over 16,777,216 steps")
  })
}

test "a mistake in any variant exits with 1, and prints no chart" with scenarios {
  (before, after, message) = each(
    ("roll_period=12", "roll_period=24,22,24.0", "line 1: roll_period lists 24 twice"),
    ("height=4 period=11", "height=3,9 period=13,6", "line 5: waves of this period would break"),
    ("height=9", "height=24,20", "line 6: height must be a number"),
    ("quadratic=0.2", "quadratic=0.2,1e6", "a trial would take over 16,777,216 steps"),
  )

  with_tool(() => {
    result = run_command("", input: small_study.replace(before, after))
    expect result.exit_code == 1 and result.stdout == ""
    expect result.stderr.starts_with("rollchart: {message}")
  })
}

test "damping that's given as a percentage, or with a decimal comma, is refused" with scenarios {
  mistyped = tiny_study().replace("linear=0.04", "linear={each("2.5", "0,025")}")
  with_tool(() => {
    expect run_command("", input: mistyped) == CommandResult {
      exit_code: 1,
      stderr: "rollchart: line 2: linear is a share of critical damping, so it must be under 1. Write 2.5% as 0.025\n",
    }
  })
}

test "a comment that ends in a lone CR doesn't hide the next line" with scenarios {
  with_tool(() => {
    commented = laden_study().replace("cargo name=mast", "# aloft\rcargo name=mast")
    expect run_command("--csv", input: commented) == run_command("--csv", input: laden_study())
  })
}

test "every kind of line ending counts toward a mistake's line" with scenarios {
  with_tool(() => {
    comments = "# one\r\n# two\r# three\u{b}# four\u{c}# five\u{85}# six\u{2028}# seven\u{2029}"
    result = run_command("", input: "{comments}swell height=3\n{tiny_study()}")
    expect result.exit_code == 1 and result.stdout == ""
    expect result.stderr.starts_with("rollchart: line 8: a line can't begin with swell")
  })
}

test "a bad command line exits with 2" with scenarios {
  with_tool(() => {
    expect run_command("x")
      == CommandResult { exit_code: 2, stderr: "rollchart: \"x\": no such file or folder\n" }
    expect run_command("--fast").exit_code == 2
    expect run_command("--help").stdout.contains("usage")
  })
}

test "a reader that goes away ends the tool with 141" with scenarios {
  with_tool(() => {
    process = start_command("study")
    process.close_output()
    expect process.wait_for_exit(1m) == 141
  })
}
