// Turns entries, which name their parts by glyph, into a Dictionary. This is where unknown parts
// and circles are found.
import graph { Graph }
import ./dictionary { Character, Dictionary }
import ./entries { Entry }
import ./problems { Problem }

// The problems are in the order of their lines.
pub data Loaded { dictionary: Dictionary, problems: List<Problem> }

// Reads the user's file, and takes any character that it lacks from `starter`, which has to be
// faultless by itself.
pub fn load(file: [u8], starter: [u8]) -> Loaded {
  own = entries.parse(file)
  own_glyphs = Set.of(own.entries.map(entry => entry.glyph))
  inherited = entries.parse(starter).entries.filter(entry => not own_glyphs.has(entry.glyph))
  var characters = resolve(own.entries + inherited), found = own.problems

  // Every circle passes through one of the user's entries, so cutting those is enough, and a
  // mistake in the file takes no parts from a starter entry.
  circles = graph_of(characters).strongly_connected_components().labels
  for position, entry in own.entries {
    for part in Set.of(characters[position].parts) {
      glyph = characters[part].glyph
      if characters[part].status is :undefined {
        found.push(Problem { line: entry.line, fault: :unknown_part(entry.glyph, glyph) })
      } else if circles[part] == circles[position] {
        found.push(Problem { line: entry.line, fault: :circular(entry.glyph, glyph) })
        characters[position].status = :circular
      }
    }

    characters[position].parts.retain(part => circles[part] != circles[position])
  }

  found.sort_by_int(problem => problem.line)
  Loaded { dictionary: Dictionary.new(parts_first(characters)), problems: found }
}

// Returns a character for each entry, and then one for each part that has no entry.
fn resolve(listed: [Entry]) -> List<Character> {
  var positions = Map<Text, Size>(), characters = List<Character>()
  for position, entry in listed {
    Entry { glyph, reading, meaning, .. } = entry
    positions[glyph] = position
    characters.push(Character { glyph, reading, meaning, parts: [], status: :sound, position })
  }

  for whole, entry in listed {
    for glyph in entry.parts {
      position = positions.get_or_insert(glyph, characters.size)
      if position == characters.size {
        characters.push(Character {
          glyph,
          reading: "",
          meaning: "",
          parts: [],
          status: :undefined,
          position,
        })
      }

      characters[whole].parts.push(position)
    }
  }

  characters
}

fn graph_of(characters: [Character]) -> Graph {
  Graph.of(characters, (edit edges, character) => {
    for part in character.parts { edges.add(part) }
  })
}

// Renumbers the characters, so that each comes after its parts.
fn parts_first(characters: [Character]) -> List<Character> {
  order = graph_of(characters).reverse_toposort() catch _ { panic("every circle has been cut") }
  var ids = List<Size>.filled(characters.size, 0)
  for id, position in order { ids[position] = id }
  order.map(position => Character {
    ..characters[position],
    parts: characters[position].parts.map(part => ids[part]),
  })
}
