import ./samples { small_ring }

fn sample_rings() -> List<Ring> { [small_ring(0.0, ".#X."), small_ring(12.0, "X..#")] }

test "north is up, east is to the right, and the fastest speed is outermost" {
  rows = plot(sample_rings().map(ring => ring.grades()))
  (row, column) = (radius, width / 2)
  expect [
    rows[row - 5][column],
    rows[row][column + 10],
    rows[row + 5][column],
    rows[row][column - 10],
  ] == [:calm, :rough, :failing, :calm]
  expect [rows[0][column], rows[row][width - 2], rows[height - 1][column], rows[row][1]]
    == [:failing, :calm, :calm, :rough]
  expect rows[row][column] is none and rows[0][0] is none
}

test "each speed is labelled beside its ring" {
  lines = draw(sample_rings(), false).lines().map(line => copy line)
  expect lines.any(line => line.starts_with("   12 kn") and line.contains("XXX"))
  expect lines.any(line => line.starts_with("    0 kn") and line.contains("..."))
}

test "one failing speed and course shows, however fine the chart" (ring: u8, course: u16) {
  var rings = List.filled(40, List.filled(360, Grade.calm))
  rings[Int(ring) % 40][Int(course) % 360] = :failing
  expect plot(rings).any(row => row.has(:failing))
}

test "a single speed and course fills the rose" {
  expect not plot([[:rough]]).any(row => row.has(:calm))
  expect plot([[:rough]])[0][width / 2] == :rough
}

test "colour changes nothing else" {
  var text = draw(sample_rings(), true)
  expect text.contains("\u{1b}[97;41mXXX")
  for grade in Grade.all { text = text.replace(colour(grade), "") }
  expect text.replace("\u{1b}[0m", "") == draw(sample_rings(), false)
}

// The rose without its labels, which is found by where north is marked.
fn picture(rings: [Ring]) -> List<Text> {
  text = draw(rings, false)
  lines = text.lines()[2..]
  north = lines[0].find('0') else panic("north is marked")
  lines.map(line => copy line[north + 1 - width / 2..])
}

test "a long label doesn't push its row aside" {
  expect picture([small_ring(0.0, ".#X."), small_ring(19.438, "X..#")]) == picture(sample_rings())
}

test "the speeds' numbers change only the labels" (speeds: List<u32>) {
  rings = speeds.first_items(20).map(speed => small_ring(F64(speed) / 7.0, ".#X."))
  if rings.is_empty() { return }
  expect picture(rings) == picture(rings.map(ring => Ring.new(0.0, ring.tallies)))
  expect draw(rings, false).contains("{rings[rings.size - 1].knots} kn ")
}
