// The characters and what they're made of, with no circles.
part dictionary_proofs

import ./meanings
import ./places { Fit, Place, Placement }
import ./twins { are_twins, twin_of }

// A position in `Dictionary.characters`.
pub type Id = Size

pub type Status =
  | sound
  | circular   // It has lost the parts that led back to it.
  | undefined  // It's named as a part, but has no entry of its own.

// An immediate part, and where it is in its character.
pub data Part { id: Id, placement: Placement }

pub data Character {
  glyph: Text,
  reading: Text,
  meaning: Text,
  // Only the immediate parts. One that occurs twice is listed twice.
  parts: List<Part>,
  status: Status,
  // Its position among the entries as they were read, which settles ties.
  position: Size,
}

pub fn Character.part_ids(self) -> List<Id> { @parts.map(part => part.id) }

// The palette calls a part by the first of its meanings.
pub fn Character.name(self) -> Str {
  if @status is :undefined { return "(no entry)" }
  meanings.senses(@meaning).first() else panic("a line with no meaning is skipped")
}

// A character comes after all of its parts. That rules out circles, and lets one pass over the list
// stand in for a recursion of any depth.
pub type Dictionary {
  pub readonly characters: List<Character>,
  // For each character, how many others have it as an immediate part.
  pub readonly use_counts: List<Size>,
  // For each character, how many rows its fully expanded tree would have.
  pub readonly complexities: List<Int>,
  // For each character, its twin, if it has one that's loaded.
  pub readonly twin_ids: List<Id?>,
}
  claim @use_counts.size == @characters.size and @complexities.size == @characters.size
  claim are_parts_first(@characters)
  claim every id in 0..@characters.size { (@use_counts[id] > 0) == is_part(@characters, id) }
  claim are_twins_of(@characters, @twin_ids)

spec fn are_twins_of(characters: [Character], twin_ids: [Id?]) -> Bool {
  twin_ids.size == characters.size and every id in 0..characters.size {
    every other: Id {
      (twin_ids[id] == other)
        == (other < characters.size and are_twins(characters[id].glyph, characters[other].glyph))
    }
  }
}

pub fn are_parts_first(characters: [Character]) -> Bool {
  every id in 0..characters.size { characters[id].parts.all(part => part.id < id) }
}

pub spec fn is_part(characters: [Character], id: Int) -> Bool {
  any whole in 0..characters.size { characters[whole].parts.any(part => part.id == id) }
}

// How many times `part` appears in the fully expanded tree of `whole`, counting its root.
pub spec fn occurrences(characters: [Character], whole: Int, part: Int) -> Int {
  claim result >= 0
  decreases (max(whole, 0), 1, 0)

  if not 0 <= whole < characters.size { return 0 }
  own = if whole == part { 1 } else { 0 }
  own + occurrences_among(characters, characters[whole].parts, whole, part)
}

// The total over some immediate parts of `whole`. In a Dictionary they all come before it, so that
// test only shows that the recursion ends.
spec fn occurrences_among(characters: [Character], inners: [Part], whole: Int, part: Int) -> Int {
  claim result >= 0
  decreases (max(whole, 0), 0, inners.size)

  last = inners.last() else return 0
  rest = occurrences_among(characters, inners[..inners.size - 1], whole, part)
  if last.id < whole { rest + occurrences(characters, last.id, part) } else { rest }
}

// How many of those fit a place. It follows the lines down, and `way` is what the signs have said
// on the way to `whole`.
pub spec fn occurrences_at(
  characters: [Character],
  whole: Int,
  part: Int,
  place: Place,
  fit: Fit,
  way: Placement,
) -> Int {
  claim result >= 0
  decreases (max(whole, 0), 1, 0)

  if not 0 <= whole < characters.size { return 0 }
  own = if whole == part and fits(way, place, fit) { 1 } else { 0 }
  own + occurrences_at_among(characters, characters[whole].parts, whole, part, place, fit, way)
}

spec fn occurrences_at_among(
  characters: [Character],
  inners: [Part],
  whole: Int,
  part: Int,
  place: Place,
  fit: Fit,
  way: Placement,
) -> Int {
  claim result >= 0
  decreases (max(whole, 0), 0, inners.size)

  last = inners.last() else return 0
  rest = occurrences_at_among(characters, inners[..inners.size - 1], whole, part, place, fit, way)
  if last.id >= whole { return rest }
  rest + occurrences_at(characters, last.id, part, place, fit, way.then(last.placement))
}

spec fn fits(way: Placement, place: Place, fit: Fit) -> Bool {
  way.side(place.pair) == place.side or (fit is :possible and way.side(place.pair) is :unknown)
}

pub spec fn is_within_flagged(characters: [Character], is_flagged: [Bool], part: Int) -> Bool {
  any whole in 0..is_flagged.size {
    is_flagged[whole] and occurrences(characters, whole, part) > 0
  }
}

pub fn Dictionary.new(take characters: List<Character>) -> Dictionary {
  require are_parts_first(characters)
  proved require characters.all_distinct(character => character.glyph)
  claim result.characters == characters

  Dictionary {
    use_counts: count_uses(characters),
    complexities: measure(characters),
    twin_ids: find_twins(characters),
    characters,
  }
}

pub fn Dictionary.size(self) -> Size { @characters.size }

fn count_uses(characters: [Character]) -> List<Size> {
  claim result.size == characters.size
  claim every id in 0..characters.size { (result[id] > 0) == is_part(characters, id) }

  var counts = List<Size>.filled(characters.size, 0)
  for character in characters {
    for part in Set.of(character.part_ids()) { counts[part] += 1 }
  }

  counts
}

// A tree can double with each line of the file. These numbers only order the candidates, so trees
// that are too large to count can tie for last place.
fn measure(characters: [Character]) -> List<Int> {
  claim result.size == characters.size

  var complexities = List<Int>()
  for character in characters {
    var total = 1
    for part in character.parts { total = total.saturating_add(complexities[part.id]) }
    complexities.push(total)
  }

  complexities
}

fn find_twins(characters: [Character]) -> List<Id?> {
  proved require characters.all_distinct(character => character.glyph)
  claim are_twins_of(characters, result)

  characters.map(character => {
    twin = try twin_of(character.glyph)
    characters.find_where(other => other.glyph == twin)
  })
}

// Says of each character whether it contains `part` at least `times` times, at any depth. A
// character contains itself once.
pub fn Dictionary.containing(self, part: Id, times: Size) -> List<Bool> {
  claim result.size == @characters.size
  claim every id in 0..@characters.size {
    result[id] == (occurrences(@characters, id, part) >= times)
  }

  @counts_of(part, times).map(count => count >= times)
}

// Counting stops at `times`, since a full count could overflow.
fn Dictionary.counts_of(self, part: Id, times: Size) -> List<Size> {
  claim result.size == @characters.size
  claim every id in 0..@characters.size {
    result[id] == min(occurrences(@characters, id, part), times)
  }

  var counts = List<Size>()
  for id, character in @characters {
    invariant every done in 0..id {
      counts[done] == min(occurrences(@characters, done, part), times)
    }

    own = if id == part { 1 } else { 0 }
    var count = min(own, times)
    for at, inner in character.parts {
      invariant count
        == min(times, own + occurrences_among(@characters, character.parts[..at], id, part))

      count = min(count + counts[inner.id], times)
    }

    counts.push(count)
  }

  counts
}

// Like `containing`, but counts only the occurrences that fit this place.
pub fn Dictionary.containing_at(self, part: Id, times: Size, place: Place, fit: Fit) -> List<Bool> {
  claim result.size == @characters.size
  claim every id in 0..@characters.size {
    result[id] == (occurrences_at(@characters, id, part, place, fit, Placement {}) >= times)
  }

  totals = @counts_of(part, times)
  var counts = List<Size>()
  for id, character in @characters {
    invariant counts.size == id
    invariant every done in 0..id {
      counts[done] == min(occurrences_at(@characters, done, part, place, fit, Placement {}), times)
    }

    var count = 0
    for at, inner in character.parts {
      invariant count == min(
        times,
        occurrences_at_among(
          @characters,
          character.parts[..at],
          id,
          part,
          place,
          fit,
          Placement {},
        ),
      )

      proof first_sign_decides(
        @characters,
        inner.id,
        part,
        place,
        fit,
        Placement {}.then(inner.placement),
      )

      // Once the pair is decided, it's decided for all that's inside.
      fitting = match inner.placement.side(place.pair) {
        :undecided => counts[inner.id]
        :unknown => if fit is :possible { totals[inner.id] } else { 0 }
        side => if side == place.side { totals[inner.id] } else { 0 }
      }

      count = min(count + fitting, times)
    }

    counts.push(count)
  }

  counts.map(count => count >= times)
}

// Says of each character whether any of the flagged ones contains it, at any depth.
pub fn Dictionary.contained_in(self, is_flagged: [Bool]) -> List<Bool> {
  require is_flagged.size == @characters.size
  claim result.size == @characters.size
  claim every id in 0..@characters.size {
    result[id] == is_within_flagged(@characters, is_flagged, id)
  }

  var is_inside = copy is_flagged
  for id in reverse 0..@characters.size {
    invariant every other in 0..@characters.size {
      if is_flagged[other] { is_inside[other] }
    }

    invariant every other in 0..@characters.size {
      if is_inside[other] { is_within_flagged(@characters, is_flagged, other) }
    }

    // Whatever has been passed has handed its flag down. It can't be flagged later, since the
    // characters that remain come before it, and so can't have it as a part.
    invariant every whole in id..@characters.size {
      if is_inside[whole] { @characters[whole].parts.all(part => is_inside[part.id]) }
    }

    if is_inside[id] {
      prove every part in @characters[id].parts {
        is_within_flagged(@characters, is_flagged, part.id)
      } by {
        parts_are_within(@characters, is_flagged, id, part.id)
      }

      spec before = is_inside
      for at, part in @characters[id].parts {
        invariant every other in 0..before.size {
          is_inside[other]
            == (before[other] or @characters[id].parts[..at].any(done => done.id == other))
        }

        is_inside[part.id] = true
      }
    }
  }

  prove every whole in 0..@characters.size {
    every part in 0..@characters.size {
      if is_inside[whole] and occurrences(@characters, whole, part) > 0 { is_inside[part] }
    }
  } by {
    flags_reach_down(@characters, is_inside, whole, part)
  }

  is_inside
}
