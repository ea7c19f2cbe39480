// Which pieces of cargo have their forces printed. The others are still rolled and judged, or a
// course that overloads one of them would pass for calm.
import ./ship { Cargo }

pub type BadName = empty | repeated(Text) | unknown(Text)

pub fn BadName.message(self) -> Text {
  match self {
    :empty => "has an empty name"
    :repeated(name) => "names \"{name}\" twice"
    :unknown(name) => "names \"{name}\", but the study has no such cargo"
  }
}

// Reads names that have commas between them. No cargo's name can have one.
pub fn parse_names(text: Str) -> Set<Text> {
  var names = Set<Text>()
  for name in text.split(',') {
    if name.is_empty() { fail BadName.empty }
    if names.has(name) { fail BadName.repeated(name) }
    names.add(name)
  }

  names
}

pub data Selection {
  positions: List<Size>,  // in the study's cargo, rising
  is_by_name: Bool,       // even if every piece was named
}

pub fn Selection.all(cargo: [Cargo]) -> Selection {
  claim result.positions == range_list(0, cargo.size) and not result.is_by_name

  Selection { positions: List.filled_by(cargo.size, i => i), is_by_name: false }
}

pub fn Selection.named(cargo: [Cargo], names: Set<Text>) -> Selection {
  claim succeeds == every name in names {
    any piece in cargo { piece.name == name }
  }

  claim if succeeds {
    result.is_by_name
      and result.positions == range_list(0, cargo.size).filter(i => names.has(cargo[i].name))
  }

  var positions = List<Size>(), found = Set<Text>()
  for i, piece in cargo {
    invariant every done in cargo[..i] {
      if names.has(done.name) { found.has(done.name) }
    }

    if names.has(piece.name) {
      positions.push(i)
      found.add(piece.name)
    }
  }

  for name in names {
    if not found.has(name) { fail BadName.unknown(name) }
  }

  Selection { positions, is_by_name: true }
}
