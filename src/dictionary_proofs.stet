// Lemmas about nesting, for the proof of `Dictionary.contained_in`.
part of dictionary

// A part is in a character if it's the character itself, or is in one of its immediate parts.
proof fn occurs_through_parts(characters: [Character], whole: Int, part: Int) {
  require are_parts_first(characters), 0 <= whole < characters.size
  claim (occurrences(characters, whole, part) > 0)
    == (whole == part
      or any inner in characters[whole].parts { occurrences(characters, inner.id, part) > 0 })
}

proof fn parts_of_parts_occur(characters: [Character], whole: Int, middle: Int, part: Size) {
  require are_parts_first(characters), 0 <= whole < characters.size, 0 <= middle < characters.size
  require characters[middle].parts.any(inner => inner.id == part)
  claim if occurrences(characters, whole, middle) > 0 { occurrences(characters, whole, part) > 0 }
  decreases whole

  occurs_through_parts(characters, whole, middle)
  prove every inner in characters[whole].parts {
    if occurrences(characters, inner.id, middle) > 0 { occurrences(characters, inner.id, part) > 0 }
  } by {
    parts_of_parts_occur(characters, inner.id, middle, part)
  }
}

proof fn parts_are_within(characters: [Character], is_marked: [Bool], middle: Int, part: Size) {
  require are_parts_first(characters),
    is_marked.size == characters.size,
    0 <= middle < characters.size
  require characters[middle].parts.any(inner => inner.id == part),
    is_within_marked(characters, is_marked, middle)
  claim is_within_marked(characters, is_marked, part)

  prove every whole in 0..characters.size {
    if occurrences(characters, whole, middle) > 0 { occurrences(characters, whole, part) > 0 }
  } by {
    parts_of_parts_occur(characters, whole, middle, part)
  }
}

// If the immediate parts of whatever is marked are marked, then so are its parts at any depth.
proof fn marks_reach_down(characters: [Character], marks: [Bool], whole: Int, part: Int) {
  require are_parts_first(characters), marks.size == characters.size
  require 0 <= whole < characters.size, 0 <= part < characters.size
  require every id in 0..characters.size {
    if marks[id] { characters[id].parts.all(inner => marks[inner.id]) }
  }

  claim if marks[whole] and occurrences(characters, whole, part) > 0 { marks[part] }
  decreases whole

  prove every inner in characters[whole].parts {
    if marks[inner.id] and occurrences(characters, inner.id, part) > 0 { marks[part] }
  } by {
    marks_reach_down(characters, marks, inner.id, part)
  }
}
