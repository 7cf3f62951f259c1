// Definitions and lemmas for the proof of `load`.
part of linking

// `positions` says where each character's glyph is, and has nothing else.
spec fn indexes(positions: Map<Text, Size>, characters: [Character]) -> Bool {
  (every character in characters { positions.has(character.glyph) })
    and every glyph, id in positions { id < characters.size and characters[id].glyph == glyph }
}

// Each entry has its character, and the first `count` of those have their parts.
spec fn is_resolved_before(characters: [Character], listed: [Entry], count: Int) -> Bool {
  0 <= count <= listed.size <= characters.size
    and (not listed.all_distinct(entry => entry.glyph)
      or characters.all_distinct(character => character.glyph))
    and (every id, entry in listed { has_text_of(characters[id], entry) })
    and (every id in 0..count {
      are_ids_of(characters, characters[id].parts, listed[id].parts)
    })
    and every id in listed.size..characters.size {
      characters[id].status is :undefined and characters[id].parts.is_empty()
    }
}

// `before` and `after` are the same character, and have the same glyphs as parts in their own
// lists.
spec fn is_renumbered(
  old_list: [Character],
  before: Character,
  new_list: [Character],
  after: Character,
) -> Bool {
  after.glyph == before.glyph
    and after.reading == before.reading
    and after.meaning == before.meaning
    and after.status == before.status
    and after.parts.size == before.parts.size
    and every at in 0..before.parts.size {
      before.parts[at] < old_list.size
        and after.parts[at] < new_list.size
        and new_list[after.parts[at]].glyph == old_list[before.parts[at]].glyph
    }
}

// If every position has a place in `order`, there's no room for one to have two.
proof fn inverts_both_ways(order: [u32], ids: [Size]) {
  require order.size == ids.size
  require every position in 0..ids.size {
    ids[position] < order.size and order[ids[position]] == position
  }

  claim every id in 0..order.size { order[id] < ids.size and ids[order[id]] == id }

  pigeonhole_in_range(ids, id => id, 0, ids.size)
}
