import /checks/inputs { read_study }
import ./samples { ring_of_variants, small_cargo, small_ring, small_study }

fn quarters() -> Study { Study { ..read_study(small_study), course_step: 90 } }

test "the summary adds up the tallies" {
  rings = [small_ring(0.0, ".#X#"), small_ring(7.5, "X.X.")]
  expect summary(variants.parse(small_study), rings, small_cargo) == """
    GM is 1.15 m, and she rolls in 12 s. Her righting curve ends at 18.0 degrees.
    Waves of 4 m and 11 s come from 90 degrees.
    Each speed and course had 3 trials of 1 min.
    Calm: 3 of 8 speeds and courses. Failed: 6 of 24 trials.
    Only these speeds and courses were tried, so a turn with no ! may still cross failures.
    Calm means calm in these trials, and more trials may find worse.

    """
}

test "the summary gives each list in its own place, as it was entered, and counts the variants" {
  text = small_study.replace("roll_period=12", "roll_period=12,10.50,1.4e1")
    + "\nwaves from=9,-0 period=9,8 height=2,1\nwaves height=1 period=7,6,8,9,10 from=0"
  entered = variants.parse(text.replace("quadratic=0.2", "quadratic=0,1,2,3,4,5,6,7"))
  expect summary(entered, [], small_cargo).starts_with("""
    GM is 1.15 m, and she rolls in 12 or 10.5 or 14 s. Her righting curve ends at 18.0 degrees.
    Waves of 4 m and 11 s come from 90 degrees.
    Waves of 2 or 1 m and 9 or 8 s come from 9 or 0 degrees.
    Waves of 1 m and 7 or 6 or 8 or 9 or 10 s come from 0 degrees.
    Each speed and course had 3 trials of 1 min in each of 960 variants.

    """)
}

test "whatever the results, the summary ends with just the warnings that apply to the study" {
  (has_lists, marks) = (each(false, true), each("....", ".#X#", "XXXX"))
  (named, cargo_line) = each(
    ("", ""),
    ("mast", "Cargo shown: 1 of 3. The rest still counts toward calm.\n"),
    ("hold,crane", "Cargo shown: 2 of 3. The rest still counts toward calm.\n"),
    ("hold,crane,mast", "Cargo shown: 3 of 3.\n"),
  )

  entered = variants.parse(
    small_study.replace("quadratic=0.2", if has_lists { "quadratic=0.2,0" } else { "" })
      + "\ncargo name=mast tonnes=2 height=20 limit=9\ncargo name=hold tonnes=9 height=0 limit=9"
  )
  cargo = entered.best_guess.ship.cargo
  shown = if named == "" {
    Selection.all(cargo)
  } else {
    Selection.named(cargo, selection.parse_names(named))
  }

  from_calm = summary(entered, [small_ring(0.0, marks)], shown).cut_text("\nCalm: ").1
  expect from_calm?.cut('\n').1
    == "Only these speeds and courses were tried, so a turn with no ! may still cross failures.\n"
      + "Calm means calm in these trials, and more trials may find worse.\n"
      + (if has_lists { "Values between those listed were not tried.\n" } else { "" })
      + cargo_line
}

test "a peak is marked against its own limit, and failures are counted in its place" {
  expect peaks(quarters(), [small_ring(0.0, ".#X."), small_ring(7.5, "f..X")], small_cargo) == """
    Peak tilt in degrees (limit 12)
      # reaches the limit   X3: 3 trials passed the end of the righting curve
    course  0 kn   7.5 kn
       000   5.0      9.0
       090  12.0#     5.0
       180    X2      5.0
       270   5.0       X2

    Peak sideways force on crane in kN (limit 60)
    course  0 kn   7.5 kn
       000  20.0     75.0#
       090  50.0     20.0
       180    X2     20.0
       270  20.0       X2

    """
}

test "each kind of advice has its mark" {
  rings = [small_ring(0.0, "#X.X"), small_ring(1.0, "X#XX"), small_ring(2.0, "XXXX")]
  expect turns(quarters(), rings).ends_with("""
    course  0 kn    1 kn   2 kn
       000  S180!   S90~   none
       090   S90    none   none
       180     .    P90~   none
       270   P90   S180~!  none

    """)
}

test "a turn out of one patch of failures is warned of the next" {
  eighths = read_study(small_study)
  expect turns(eighths, [small_ring(0.0, "X#X.XXXX")]).contains("000  S135!\n")
}

test "variants that aren't calm are counted, with a ? where the best guess hides them" {
  text = small_study.replace("course_step=45", "course_step=90").replace("from=90", "from=90,0,5")
  rings = [
    ring_of_variants(0.0, ["..#X", "..f#", ".X.X"]),
    ring_of_variants(7.5, ["#...", ".#..", ".X.."]),
  ]

  expect variants_not_calm(variants.parse(text), rings) == """
    Variants that aren't calm, of 3
      . all are calm   ? the best guess is calm, but others aren't
    course  0 kn   7.5 kn
       000     .        1
       090     1?       2?
       180     2        .
       270     3        .

    """
}

test "a value counts the speeds and courses that are calm in every variant that has it" {
  text =
    small_study.replace("linear=0.04", "linear=0.04,0") + "\nwaves height=1 period=9,7,8.0 from=0"
  rings = [
    ring_of_variants(0.0, ["....", "...#", "....", "#...", ".X.#", "f..."]),
    ring_of_variants(7.5, ["....", "....", "..XX", "....", "....", "...."]),
  ]

  expect calm_if_known(variants.parse(text), rings) == """
    Calm speeds and courses, if one value were known
      linear: 5 if 0.04, 5 if 0
      waves 2 period: 7 if 9, 6 if 7, 5 if 8

    """
}
