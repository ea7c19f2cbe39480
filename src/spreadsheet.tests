import ./samples { ring_of_variants, small_cargo, small_ring, small_study }

test "each speed and course has a row, with blanks for what isn't known" {
  quarters = variants.parse(small_study.replace("course_step=45", "course_step=90"))
  expect csv(quarters, [small_ring(0.0, "#X.X"), small_ring(7.5, "XfXX")], small_cargo) == """
    knots,course,grade,trials,failures,over_limits,turn,turn_grade,turn_crosses_failures,tilt,kn_on_crane
    0,0,rough,3,0,2,180,calm,true,12.000,50.000
    0,90,failing,3,2,0,90,calm,false,,
    0,180,calm,3,0,0,,,,5.000,20.000
    0,270,failing,3,2,0,-90,calm,false,,
    7.5,0,failing,3,2,0,90,rough,false,,
    7.5,90,rough,3,0,2,,,,9.000,75.000
    7.5,180,failing,3,2,0,-90,rough,false,,
    7.5,270,failing,3,2,0,180,rough,true,,

    """
}

fn first_row(marks: Str) -> Text {
  csv(variants.parse(small_study), [small_ring(0.0, marks)], small_cargo).lines()[1]
}

test "a turn that starts among failures says whether it crosses more" {
  expect first_row("X#X.XXXX") == "0,0,failing,3,2,0,135,calm,true,,"
}

test "a tie goes to the side that's clear of failures, even from a failing course" {
  expect first_row("XX.###.#") == "0,0,failing,3,2,0,-90,calm,false,,"
}

test "with lists, each row ends with the best guess's grade and the variants that aren't calm" {
  text = small_study.replace("course_step=45", "course_step=90").replace("from=90", "from=90,0,5")
  expect csv(variants.parse(text), [ring_of_variants(3.0, ["..#X", "..f.", ".X.."])], small_cargo)
    == """
      knots,course,grade,trials,failures,over_limits,turn,turn_grade,turn_crosses_failures,tilt,kn_on_crane,best_guess,variants_not_calm
      3,0,calm,9,0,0,,,,5.000,20.000,calm,0
      3,90,failing,9,2,0,-90,calm,false,,,calm,1
      3,180,rough,9,0,4,180,calm,true,12.000,75.000,rough,2
      3,270,failing,9,2,0,90,calm,false,,,failing,1

      """
}
