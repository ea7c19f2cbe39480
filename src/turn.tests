fn compass(marks: Str) -> List<Grade> {
  marks.bytes.map(mark => match mark {
    '.' => Grade.calm
    '#' => Grade.rough
    else => Grade.failing
  })
}

fn intervals(marks: Str, from: Size) -> Int? { best_turn(compass(marks), from)?.intervals }

test intervals {
  ".###", 0     => none
  "####", 2     => none
  "X", 0        => none
  "##.#####", 0 => 2
  "#######.", 0 => -1
  ".#######", 7 => 1
  ".###.###", 2 => 2
  ".###.###", 6 => 2
  "####.###", 0 => 4
  "X##.####", 0 => 3
  "XXXXXX#X", 0 => -2
  "#XXXXXXX", 0 => none
  "#X.###.#", 0 => -2
  "#X.###.X", 0 => 2
  "#X##.###", 0 => -4
  "#X.##.##", 0 => 2
}

fn grade_after(grades: [Grade], from: Size, turn: Int) -> Grade {
  grades[(from + turn).floor_mod(grades.size)]
}

fn is_clear(grades: [Grade], from: Size, turn: Int) -> Bool {
  for part in min(turn, 0)..=max(turn, 0) {
    if part != 0 and grade_after(grades, from, part) == :failing { return false }
  }

  true
}

// Swings out to each side in turn, as a helmsman would.
fn search(grades: [Grade], from: Size) -> Int? {
  wanted = try Grade.all.first_where(grade => grades.has(grade))
  if grades[from] == wanted { return none }
  for size in 1..grades.size {
    open = [size, -size].filter(turn => grade_after(grades, from, turn) == wanted)
    first = open.first() else continue
    return open.first_where(turn => is_clear(grades, from, turn)) else first
  }

  none
}

test "the turn is the one that a search outward finds" (grades: List<Grade>) {
  for from in 0..grades.size {
    expect best_turn(grades, from)?.intervals == search(grades, from)
  }
}

fn crosses(marks: Str, from: Size) -> Bool {
  grades = compass(marks)
  (best_turn(grades, from) else panic("there's a turn")).crosses_failures(grades, from)
}

test crosses {
  "#X.#####", 0 => true
  "######.X", 0 => true
  "##.XXXXX", 0 => false
  "XX.XXXXX", 0 => true
  "#.XXXXXX", 0 => false
  "X#X.XXXX", 0 => true
  "X#.XXXXX", 0 => false
  "X.######", 7 => true
}
