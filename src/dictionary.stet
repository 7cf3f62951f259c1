// The characters and what they're made of, with no circles.

// A position in `Dictionary.characters`.
pub type Id = Size

pub type Status =
  | sound
  | circular   // It has lost the parts that led back to it.
  | undefined  // It's named as a part, but has no entry of its own.

pub data Character {
  glyph: Text,
  reading: Text,
  meaning: Text,
  // Only the immediate parts. One that occurs twice is listed twice.
  parts: List<Id>,
  status: Status,
  // Its place among the entries as they were read, which settles ties.
  position: Size,
}

// The palette calls a part by the first of its meanings.
pub fn Character.name(self) -> Str {
  if @status is :undefined { "(no entry)" } else { @meaning.cut(';').0.trim() }
}

// A character comes after all of its parts. That rules out circles, and lets one pass over the list
// stand in for a recursion of any depth.
pub type Dictionary { pub readonly characters: List<Character> }
  where every id in 0..characters.size {
    every part in characters[id].parts { part < id }
  }

pub fn Dictionary.new(take characters: List<Character>) -> Dictionary {
  require every id in 0..characters.size {
    every part in characters[id].parts { part < id }
  }

  Dictionary { characters }
}

pub fn Dictionary.size(self) -> Size { @characters.size }
