import /checks/inputs { read_study }
import ./samples { problem, problem_with, small_study }

// Its lines and fields aren't in the chart's order.
fn study_with(values: [Str]) -> Text {
  """
    waves from={values[6]} period={values[5]} height={values[4]}
    damping quadratic={values[3]} linear={values[2]}
    righting tilt=10 lever=0.2
    ship gm_change={values[1]} roll_period={values[0]} length=100 beam=16 draught=6
    waves height={values[7]} period=9 from=0
    limits tilt=8
    chart speeds=0,12
    trials
    """
}

const pairs: List<Text> = ["12,9", "0.3,0", "0.02,0.04", "0.2,0", "4,1", "11,14", "360,0", "2,3"]

test "every combination is a variant, once, and is the study that it would be alone" {
  found = parse(study_with(pairs.map(pair => pair[..])))
  studies = List.filled_by(found.count(), number => found.study(number))
  expect studies.size == 256
  for bits in 0..256 {
    values = List.filled_by(8, i => pairs[i].split(',').list()[(bits >> i) & 1])
    alone = read_study(study_with(values))
    expect studies.count(variant => variant == alone) == 1
    if bits == 0 { expect found.best_guess == alone and studies[0] == alone }
  }
}

test "lists are in the order of their fields, and keep the order of their values" {
  found = parse(study_with(pairs.map(pair => pair[..])))
  expect found.lists.map(listed => (listed.field, listed.nth)) == [
    (:roll_period, 0),
    (:gm_change, 0),
    (:linear, 0),
    (:quadratic, 0),
    (:height, 0),
    (:period, 0),
    (:from, 0),
    (:height, 1),
  ]

  expect found.lists.map(listed => found.values(listed).map(value => "{value}").join(",")) == pairs
}

test "a study with no list is its own only variant" {
  found = parse(small_study)
  expect found.count() == 1 and not found.has_lists()
  expect found.best_guess == read_study(small_study) and found.study(0) == found.best_guess
}

test "a number can't be listed twice, however it's spelled" {
  expect problem_with("roll_period=12", "roll_period=24,22,24.0") == "1: roll_period lists 24 twice"
  expect problem_with("linear=0.04", "linear=4e-2,.04") == "2: linear lists 0.04 twice"
  expect problem_with("from=90", "from={each("0,9,-0", "-0,0")}") == "5: from lists 0 twice"
}

fn numbers(count: Size) -> Text { List.filled_by(count, i => "{10 + i}").join(",") }

test "there may be 1,000 variants, and no more" {
  too_many = "0: the lists make over 1,000 variants. Give them fewer values"
  expect parse(small_study.replace("=11", "={numbers(1000)}")).count() == 1000
  expect problem_with("=11", "={numbers(1001)}") == too_many
  expect problem_with("=11 from=90", "={numbers(13)} from={numbers(77)}") == too_many

  // The number of these wouldn't fit in 64 bits.
  expect problem(small_study + "\nwaves height=1,2 period=9,8 from=0,1".repeat(30)) == too_many
}

test "a bad value gets the message that it would get alone, wherever it's listed" {
  (field, good) = each(
    ("roll_period", "12"),
    ("gm_change", "0.3"),
    ("linear", "0.04"),
    ("quadratic", "0.2"),
    ("height", "4"),
    ("period", "11"),
    ("from", "90"),
  )

  (before, bad) = (" {field}={good}", each("", "x", "-1", "nan", "1e-7", "2e6"))
  _ = read_study(small_study.replace(before, " {field}={bad}")) catch alone {
    listed = small_study.replace(before, " {field}={each("{bad},{good}", "{good},{bad}")}")
    expect problem(listed) == "{alone.line else 0}: {alone.message}"
    return
  }

  panic("it's refused alone")
}

test "linear is refused just when one of its values is 1 or more" (thousandths: List<u16>, at: u8) {
  var values: List<Text> = Set.of(thousandths.first_items(4)).keys().map(n => "{n}e-3")
  (edge, is_too_much) = each(("0.9995", false), ("1.0005", true), ("2e6", true))
  values.insert(Int(at) % (values.size + 1), edge)
  found = problem_with("linear=0.04", "linear={values.join(",")}")
  if is_too_much or thousandths.first_items(4).any(n => n >= 1000) {
    expect found.starts_with("2: ") and found.contains("share")
  } else {
    expect found == "nothing"
  }
}

test "values that are each fine with the best guess may be refused together" {
  expect problem_with("height=4 period=11", "height=3,9 period=13") == "nothing"
  expect problem_with("height=4 period=11", "height=3 period=13,6") == "nothing"
  expect problem_with("height=4 period=11", "height=3,9 period=13,6")
    == "5: waves of this period would break before they were this high"
}

test "no other field may have a list" {
  expect problem_with("height=9", "height=9,8") == "6: height must be a number"
  expect problem_with("length=100", "length=100,90") == "1: length must be a number above 0"
  expect problem_with("spread=10", "spread=10,20") == "5: spread must be a number that's 0 or more"
  expect problem_with("tilt=12", "tilt=12,13") == "7: tilt must be a number above 0"
  expect problem_with("count=3", "count=3,4").starts_with("9: count must be a whole number")
  expect problem_with("beam=16", "beam=16 period=9,9").starts_with("1: ship has no period.")
}
