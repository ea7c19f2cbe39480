fn stowed(names: [Str]) -> List<Cargo> {
  names.map(name => Cargo { name, tonnes: 1.0, height: 0.0, offset: 0.0 })
}

fn positions_of(text: Str) -> List<Size> {
  Selection.named(stowed(["top-tier", "transformer", "top"]), parse_names(text)).positions
}

test "pieces come in the study's order, whatever the order of the names" {
  expect positions_of("top") == [2]
  expect positions_of("top,top-tier") == [0, 2]
  expect positions_of("transformer,top,top-tier") == [0, 1, 2]
}

test "a name has to match exactly" {
  name = each("Top", "to", "tier", "top-tiers", " top", "top ")
  expect positions_of("transformer,{name},hold") fails BadName.unknown(given) and given == name
}

test "a name can't be empty" {
  expect parse_names(each("", ",", "a,", ",a", "a,,b")) fails BadName.empty
}

test "a name can't be repeated" {
  expect parse_names("a,b,a") fails BadName.repeated("a")
  expect parse_names("a,A").size == 2
}

test "with no cargo, there's nothing to show or to name" {
  expect Selection.all([]).positions.is_empty()
  expect Selection.named([], parse_names("top")) fails BadName.unknown("top")
}
