// Definitions and lemmas for the proof of `load`.
part of linking

// `positions` says where each character's glyph is, and has nothing else.
spec fn indexes(positions: Map<Text, Size>, characters: [Character]) -> Bool {
  (every character in characters { positions.has(character.glyph) })
    and every glyph, id in positions { id < characters.size and characters[id].glyph == glyph }
}

// Each entry has its character, and the first `count` of those have their parts.
spec fn is_resolved_before(characters: [Character], listed: [Entry], count: Int) -> Bool {
  0 <= count <= listed.size <= characters.size
    and (not listed.all_distinct(entry => entry.glyph)
      or characters.all_distinct(character => character.glyph))
    and (every id, entry in listed { has_text_of(characters[id], entry) })
    and (every id in 0..count {
      are_as_written(characters, characters[id].parts, listed[id].parts)
    })
    and every id in listed.size..characters.size {
      characters[id].status is :undefined and characters[id].parts.is_empty()
    }
}

// `before` and `after` are the same character, and have the same glyphs as parts in their own
// lists, in the same places.
spec fn is_renumbered(
  old_list: [Character],
  before: Character,
  new_list: [Character],
  after: Character,
) -> Bool {
  after.glyph == before.glyph
    and after.reading == before.reading
    and after.meaning == before.meaning
    and after.status == before.status
    and after.parts.size == before.parts.size
    and every at in 0..before.parts.size {
      before.parts[at].id < old_list.size
        and after.parts[at].id < new_list.size
        and new_list[after.parts[at].id].glyph == old_list[before.parts[at].id].glyph
        and after.parts[at].placement == before.parts[at].placement
    }
}

// If every position occurs in `order`, there's no room for one to occur twice.
proof fn inverts_both_ways(order: [u32], ids: [Size]) {
  require order.size == ids.size
  require every position in 0..ids.size {
    ids[position] < order.size and order[ids[position]] == position
  }

  claim every id in 0..order.size { order[id] < ids.size and ids[order[id]] == id }

  pigeonhole_in_range(ids, id => id, 0, ids.size)
}

// Only the first `count` characters have changed, by losing parts or being called circular.
spec fn is_same_apart_from_cuts(before: [Character], after: [Character], count: Int) -> Bool {
  after.size == before.size and every id in 0..before.size {
    after[id].glyph == before[id].glyph
      and after[id].reading == before[id].reading
      and after[id].meaning == before[id].meaning
      and (after[id].status is :undefined) == (before[id].status is :undefined)
      and (id < count or after[id].parts == before[id].parts)
  }
}

spec fn names_look_alike(problem: Problem, alike: LookAlikes) -> Bool {
  if problem.fault is :unknown_part(_, part, named) {
    named == alike.stored_for(part)
  } else {
    true
  }
}

// The parts that an entry keeps depend only on what's reported of that entry.
proof fn same_cuts(entry: Entry, found: [Problem], others: [Problem]) {
  require every part in entry.parts {
    is_cut(entry, part.glyph, found) == is_cut(entry, part.glyph, others)
  }

  claim uncut_parts(entry, found) == uncut_parts(entry, others)

  filter_same(
    entry.parts,
    part => not is_cut(entry, part.glyph, found),
    part => not is_cut(entry, part.glyph, others),
  )
}

proof fn filters_agree(
  characters: [Character],
  parts: [Part],
  written: [WrittenPart],
  keeps_part: fn(Part) -> Bool,
  keeps_written: fn(WrittenPart) -> Bool,
) {
  require are_as_written(characters, parts, written)
  require every at in 0..parts.size { keeps_part(parts[at]) == keeps_written(written[at]) }
  claim are_as_written(characters, parts.filter(keeps_part), written.filter(keeps_written))
  decreases parts.size

  if parts.size > 0 {
    last = parts.size - 1
    filters_agree(characters, parts[..last], written[..last], keeps_part, keeps_written)
  }
}

proof fn stays_loaded(
  before: [Character],
  after: [Character],
  id: Int,
  entry: Entry,
  parts: [WrittenPart],
) {
  require 0 <= id < before.size
  require has_text_of(before[id], entry), are_as_written(before, before[id].parts, parts)
  require any character in after { is_renumbered(before, before[id], after, character) }
  claim is_loaded(after, entry, parts)
}
