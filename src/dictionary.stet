// The characters and what they're made of, with no circles.

// A position in `Dictionary.characters`.
pub type Id = Size

pub type Status =
  | sound
  | circular   // It has lost the parts that led back to it.
  | undefined  // It's named as a part, but has no entry of its own.

pub data Character {
  glyph: Text,
  reading: Text,
  meaning: Text,
  // Only the immediate parts. One that occurs twice is listed twice.
  parts: List<Id>,
  status: Status,
  // Its place among the entries as they were read, which settles ties.
  position: Size,
}

// The palette calls a part by the first of its meanings.
pub fn Character.name(self) -> Str {
  if @status is :undefined { "(no entry)" } else { @meaning.cut(';').0.trim() }
}

// A character comes after all of its parts. That rules out circles, and lets one pass over the list
// stand in for a recursion of any depth.
pub type Dictionary {
  pub readonly characters: List<Character>,
  // For each character, how many others have it as an immediate part.
  pub readonly use_counts: List<Size>,
  // For each character, how many rows its fully expanded tree would have.
  pub readonly complexities: List<Int>,
}
  where use_counts.size == characters.size,
    complexities.size == characters.size,
    are_parts_first(characters)

fn are_parts_first(characters: [Character]) -> Bool {
  every id in 0..characters.size { characters[id].parts.all(part => part < id) }
}

pub fn Dictionary.new(take characters: List<Character>) -> Dictionary {
  require are_parts_first(characters)

  Dictionary { use_counts: count_uses(characters), complexities: measure(characters), characters }
}

pub fn Dictionary.size(self) -> Size { @characters.size }

fn count_uses(characters: [Character]) -> List<Size> {
  var counts = List<Size>.filled(characters.size, 0)
  for character in characters {
    for part in Set.of(character.parts) { counts[part] += 1 }
  }

  counts
}

// A tree can double with each line of the file. These numbers only order the candidates, so trees
// that are too large to count can tie for last place.
fn measure(characters: [Character]) -> List<Int> {
  var complexities = List<Int>()
  for character in characters {
    var total = 1
    for part in character.parts { total = total.saturating_add(complexities[part]) }
    complexities.push(total)
  }

  complexities
}

// Says of each character whether it contains `part` at least `times` times, at any depth. A
// character contains itself once.
pub fn Dictionary.containing(self, part: Id, times: Size) -> List<Bool> {
  // Counting stops at `times`, since a full count could overflow.
  var counts = List<Size>()
  for id, character in @characters {
    var count = if id == part { min(1, times) } else { 0 }
    for inner in character.parts { count = min(count + counts[inner], times) }
    counts.push(count)
  }

  counts.map(count => count >= times)
}

// Says of each character whether any of the marked ones contains it, at any depth.
pub fn Dictionary.contained_in(self, is_marked: [Bool]) -> List<Bool> {
  require is_marked.size == @characters.size

  var is_inside = copy is_marked
  for id in reverse 0..@characters.size {
    if is_inside[id] {
      for part in @characters[id].parts { is_inside[part] = true }
    }
  }

  is_inside
}
