// Turns entries, which name their parts by glyph, into a Dictionary. This is where unknown parts
// and circles are found.
part linking_proofs

import graph { Graph }
import ./dictionary { Character, Dictionary, Id }
import ./entries { Entry }
import ./problems { Problem }

// The problems are in the order of their lines.
pub data Loaded { dictionary: Dictionary, problems: List<Problem> }

// Whether the ids are those of the characters that have these glyphs, in the same order.
spec fn are_ids_of(characters: [Character], ids: [Id], glyphs: [Text]) -> Bool {
  ids.size == glyphs.size and every at in 0..ids.size {
    ids[at] < characters.size and characters[ids[at]].glyph == glyphs[at]
  }
}

spec fn has_text_of(character: Character, entry: Entry) -> Bool {
  character.status is not :undefined
    and character.glyph == entry.glyph
    and character.reading == entry.reading
    and character.meaning == entry.meaning
}

// Reads the user's file, and takes any character that it lacks from `starter`, which has to be
// faultless by itself.
pub fn load(file: [u8], starter: [u8]) -> Loaded {
  own = entries.parse(file)
  own_glyphs = Set.of(own.entries.map(entry => entry.glyph))
  inherited = entries.parse(starter).entries.filter(entry => not own_glyphs.has(entry.glyph))
  var characters = resolve(own.entries + inherited), found = own.problems

  // Every circle passes through one of the user's entries, so cutting those is enough, and a
  // mistake in the file takes no parts from a starter entry.
  circles = graph_of(characters).strongly_connected_components().labels
  for position, entry in own.entries {
    for part in Set.of(characters[position].parts) {
      glyph = characters[part].glyph
      if characters[part].status is :undefined {
        found.push(Problem { line: entry.line, fault: :unknown_part(entry.glyph, glyph) })
      } else if circles[part] == circles[position] {
        found.push(Problem { line: entry.line, fault: :circular(entry.glyph, glyph) })
        characters[position].status = :circular
      }
    }

    characters[position].parts.retain(part => circles[part] != circles[position])
  }

  found.sort_by_int(problem => problem.line)
  Loaded { dictionary: Dictionary.new(parts_first(characters)), problems: found }
}

// Returns a character for each entry, and then one for each part that has no entry.
fn resolve(listed: [Entry]) -> List<Character> {
  claim if listed.all_distinct(entry => entry.glyph) {
    result.all_distinct(character => character.glyph)
  }

  claim result.size >= listed.size
  claim every id, entry in listed {
    has_text_of(result[id], entry) and are_ids_of(result, result[id].parts, entry.parts)
  }

  claim every id in listed.size..result.size {
    result[id].status is :undefined and result[id].parts.is_empty()
  }

  var positions = Map<Text, Size>(), characters = List<Character>()
  for position, entry in listed {
    invariant characters.size == position
    invariant every id in 0..position { has_text_of(characters[id], listed[id]) }
    invariant indexes(positions, characters)

    Entry { glyph, reading, meaning, .. } = entry
    positions[glyph] = position
    characters.push(Character { glyph, reading, meaning, parts: [], status: :sound, position })
  }

  for whole, entry in listed {
    invariant is_resolved_before(characters, listed, whole)
    invariant indexes(positions, characters)

    var parts = List<Id>()
    for at, glyph in entry.parts {
      invariant is_resolved_before(characters, listed, whole)
      invariant indexes(positions, characters)
      invariant are_ids_of(characters, parts, entry.parts[..at])

      position = positions.get_or_insert(glyph, characters.size)
      if position == characters.size {
        characters.push(Character {
          glyph,
          reading: "",
          meaning: "",
          parts: [],
          status: :undefined,
          position,
        })
      }

      parts.push(position)
    }

    characters[whole].parts = parts
  }

  characters
}

fn graph_of(characters: [Character]) -> Graph {
  Graph.of(characters, (edit edges, character) => {
    for part in character.parts { edges.add(part) }
  })
}

// Renumbers the characters, so that each comes after its parts.
fn parts_first(characters: [Character]) -> List<Character> {
  proved require characters.all_distinct(character => character.glyph)
  claim result.all_distinct(character => character.glyph)
  claim every before in characters {
    any after in result { is_renumbered(characters, before, result, after) }
  }

  claim every after in result {
    any before in characters { is_renumbered(characters, before, result, after) }
  }

  order = graph_of(characters).reverse_toposort() catch _ { panic("every circle has been cut") }
  prove every position in 0..characters.size {
    any id in 0..order.size { order[id] == position }
  }

  var ids = List<Size>.filled(characters.size, 0)
  for id, position in order {
    invariant ids.size == characters.size
    invariant every done in 0..id {
      ids[order[done]] < id and order[ids[order[done]]] == order[done]
    }

    ids[position] = id
  }

  prove every position in 0..characters.size {
    ids[position] < order.size and order[ids[position]] == position
  }

  proof inverts_both_ways(order, ids)
  renumbered = order.map(position => Character {
    ..characters[position],
    parts: characters[position].parts.map(part => ids[part]),
  })

  prove every id in 0..order.size {
    is_renumbered(characters, characters[order[id]], renumbered, renumbered[id])
  }

  prove every position in 0..order.size {
    is_renumbered(characters, characters[position], renumbered, renumbered[ids[position]])
  }

  renumbered
}
