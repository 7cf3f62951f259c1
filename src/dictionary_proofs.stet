// Lemmas about nesting, for the proofs of `Dictionary.contained_in` and `Dictionary.containing_at`.
part of dictionary

// A part is in a character if it's the character itself, or is in one of its immediate parts.
proof fn occurs_through_parts(characters: [Character], whole: Int, part: Int) {
  require are_parts_first(characters), 0 <= whole < characters.size
  claim (occurrences(characters, whole, part) > 0)
    == (whole == part
      or any inner in characters[whole].parts { occurrences(characters, inner.id, part) > 0 })
}

proof fn parts_of_parts_occur(characters: [Character], whole: Int, middle: Int, part: Size) {
  require are_parts_first(characters), 0 <= whole < characters.size, 0 <= middle < characters.size
  require characters[middle].parts.any(inner => inner.id == part)
  claim if occurrences(characters, whole, middle) > 0 { occurrences(characters, whole, part) > 0 }
  decreases whole

  occurs_through_parts(characters, whole, middle)
  prove every inner in characters[whole].parts {
    if occurrences(characters, inner.id, middle) > 0 { occurrences(characters, inner.id, part) > 0 }
  } by {
    parts_of_parts_occur(characters, inner.id, middle, part)
  }
}

proof fn parts_are_within(characters: [Character], is_flagged: [Bool], middle: Int, part: Size) {
  require are_parts_first(characters),
    is_flagged.size == characters.size,
    0 <= middle < characters.size
  require characters[middle].parts.any(inner => inner.id == part),
    is_within_flagged(characters, is_flagged, middle)
  claim is_within_flagged(characters, is_flagged, part)

  prove every whole in 0..characters.size {
    if occurrences(characters, whole, middle) > 0 { occurrences(characters, whole, part) > 0 }
  } by {
    parts_of_parts_occur(characters, whole, middle, part)
  }
}

// If the immediate parts of whatever is flagged are flagged, then so are its parts at any depth.
proof fn flags_reach_down(characters: [Character], flags: [Bool], whole: Int, part: Int) {
  require are_parts_first(characters), flags.size == characters.size
  require 0 <= whole < characters.size, 0 <= part < characters.size
  require every id in 0..characters.size {
    if flags[id] { characters[id].parts.all(inner => flags[inner.id]) }
  }

  claim if flags[whole] and occurrences(characters, whole, part) > 0 { flags[part] }
  decreases whole

  prove every inner in characters[whole].parts {
    if flags[inner.id] and occurrences(characters, inner.id, part) > 0 { flags[part] }
  } by {
    flags_reach_down(characters, flags, inner.id, part)
  }
}

// Once a pair is decided, all the occurrences below fit or none does. Until then, the way so far
// makes no difference.
proof fn first_sign_decides(
  characters: [Character],
  whole: Int,
  part: Int,
  place: Place,
  fit: Fit,
  way: Placement,
) {
  claim occurrences_at(characters, whole, part, place, fit, way)
    == if way.side(place.pair) is :undecided {
      occurrences_at(characters, whole, part, place, fit, Placement {})
    } else if fits(way, place, fit) {
      occurrences(characters, whole, part)
    } else {
      0
    }

  decreases (max(whole, 0), 1, 0)

  if 0 <= whole < characters.size {
    first_sign_decides_among(characters, characters[whole].parts, whole, part, place, fit, way)
  }
}

proof fn first_sign_decides_among(
  characters: [Character],
  inners: [Part],
  whole: Int,
  part: Int,
  place: Place,
  fit: Fit,
  way: Placement,
) {
  claim occurrences_at_among(characters, inners, whole, part, place, fit, way)
    == if way.side(place.pair) is :undecided {
      occurrences_at_among(characters, inners, whole, part, place, fit, Placement {})
    } else if fits(way, place, fit) {
      occurrences_among(characters, inners, whole, part)
    } else {
      0
    }

  decreases (max(whole, 0), 0, inners.size)

  if inners.last() is some(last) {
    first_sign_decides_among(characters, inners[..inners.size - 1], whole, part, place, fit, way)

    // Each side of the claim goes down to the last part by a way of its own.
    if last.id < whole {
      first_sign_decides(characters, last.id, part, place, fit, way.then(last.placement))
      first_sign_decides(characters, last.id, part, place, fit, Placement {}.then(last.placement))
    }
  }
}
