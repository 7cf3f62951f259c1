// Turns entries, which name their parts by glyph, into a Dictionary. This is where unknown parts
// and circles are found.
part linking_proofs

import graph { Graph }
import ./dictionary { Character, Dictionary, Id, Part }
import ./entries { Entry, Parsed }
import ./look_alikes { LookAlikes, first_look_alike }
import ./problems { Problem }
import ./signs { WrittenPart }

// The problems are in the order of their lines.
pub data Loaded { dictionary: Dictionary, problems: List<Problem> }

// Whether the parts are the characters that were written, in the same order and the same places.
spec fn are_as_written(characters: [Character], parts: [Part], written: [WrittenPart]) -> Bool {
  parts.size == written.size and every at in 0..parts.size {
    parts[at].id < characters.size
      and characters[parts[at].id].glyph == written[at].glyph
      and parts[at].placement == written[at].placement
  }
}

spec fn has_text_of(character: Character, entry: Entry) -> Bool {
  character.status is not :undefined
    and character.glyph == entry.glyph
    and character.reading == entry.reading
    and character.meaning == entry.meaning
}

// Whether a character has this entry's text, and these parts.
spec fn is_loaded(characters: [Character], entry: Entry, parts: [WrittenPart]) -> Bool {
  any character in characters {
    has_text_of(character, entry) and are_as_written(characters, character.parts, parts)
  }
}

spec fn has_entry(listed: [Entry], glyph: Text) -> Bool {
  any entry in listed { entry.glyph == glyph }
}

spec fn says_circular(problem: Problem, entry: Entry, part: Text) -> Bool {
  problem.line == entry.line
    and problem.fault is :circular(whole, named)
    and whole == entry.glyph
    and named == part
}

spec fn says_unknown(problem: Problem, entry: Entry, part: Text) -> Bool {
  problem.line == entry.line
    and problem.fault is :unknown_part(whole, named, _)
    and whole == entry.glyph
    and named == part
}

spec fn is_about(problem: Problem, entry: Entry) -> Bool {
  any part in entry.parts {
    says_circular(problem, entry, part.glyph) or says_unknown(problem, entry, part.glyph)
  }
}

spec fn is_cut(entry: Entry, part: Text, found: [Problem]) -> Bool {
  any problem in found { says_circular(problem, entry, part) }
}

spec fn is_called_unknown(entry: Entry, part: Text, found: [Problem]) -> Bool {
  any problem in found { says_unknown(problem, entry, part) }
}

// The parts that were written, apart from those that are reported as circular.
spec fn uncut_parts(entry: Entry, found: [Problem]) -> [WrittenPart] {
  entry.parts.filter(part => not is_cut(entry, part.glyph, found))
}

// Reads the user's file, and takes any character that it lacks from `starter`, which has to be
// faultless by itself.
pub fn load(file: [u8], starter: [u8]) -> Loaded {
  spec own_file = entries.parse(file)
  spec starter_entries = entries.parse(starter).entries
  spec loaded = result.dictionary.characters

  // Each entry is loaded as it was written. It loses a part only if that's reported.
  claim every entry in own_file.entries {
    is_loaded(loaded, entry, uncut_parts(entry, result.problems))
  }

  claim every entry in starter_entries {
    has_entry(own_file.entries, entry.glyph) or is_loaded(loaded, entry, entry.parts)
  }

  // No character is loaded twice, and none is made up.
  claim loaded.all_distinct(character => character.glyph)
  claim every character in loaded {
    if not has_entry(own_file.entries, character.glyph)
        and not has_entry(starter_entries, character.glyph) {
      character.status is :undefined and character.parts.is_empty()
    }
  }

  // Each line's own problem and each unknown part is reported, and nothing else is but circles.
  claim every problem in own_file.problems { result.problems.has(problem) }
  claim every entry in own_file.entries {
    every part in entry.parts {
      is_called_unknown(entry, part.glyph, result.problems)
        == (not has_entry(own_file.entries, part.glyph)
          and not has_entry(starter_entries, part.glyph))
    }
  }

  claim every problem in result.problems {
    own_file.problems.has(problem) or any entry in own_file.entries { is_about(problem, entry) }
  }

  // An unknown part's report names its first look-alike with an entry, whenever there's one.
  claim every problem in result.problems {
    if problem.fault is :unknown_part(_, part, named) {
      named
        == (first_look_alike(own_file.entries, part) else first_look_alike(starter_entries, part))
    }
  }

  Parsed { entries: own, problems: line_problems } = entries.parse(file)
  listed = overlay(own, entries.parse(starter).entries)
  var characters = resolve(listed)
  spec resolved = characters

  // Normalizing every glyph slows a large file's loading, and only an unknown part needs it.
  has_unknown_part = characters.size > listed.size
  alike = LookAlikes(if has_unknown_part { listed[..] } else { [] })
  var found = cut_and_report(edit characters, own, alike)
  spec faults = found
  prove every problem in faults {
    has_unknown_part or problem.fault is not :unknown_part(_, _, _)
  }

  found.append(line_problems)
  found.sort_by_int(problem => problem.line)

  prove every entry in own {
    every part in entry.parts {
      is_cut(entry, part.glyph, found) == is_cut(entry, part.glyph, faults)
        and is_called_unknown(entry, part.glyph, found)
          == is_called_unknown(entry, part.glyph, faults)
    }
  }

  prove every entry in own { uncut_parts(entry, found) == uncut_parts(entry, faults) } by {
    same_cuts(entry, found, faults)
  }

  prove every id, entry in own {
    every at, part in entry.parts {
      (resolved[resolved[id].parts[at].id].status is :undefined)
        == not has_entry(listed, part.glyph)
    }
  }

  sorted = parts_first(characters)
  prove every id, entry in own { is_loaded(sorted, entry, uncut_parts(entry, found)) } by {
    stays_loaded(characters, sorted, id, entry, uncut_parts(entry, found))
  }

  prove every id in own.size..listed.size { is_loaded(sorted, listed[id], listed[id].parts) }

  Loaded { dictionary: Dictionary.new(sorted), problems: found }
}

// The user's entries, and then the starter's for the glyphs that those lack.
fn overlay(own: [Entry], starter: [Entry]) -> List<Entry> {
  proved require own.all_distinct(entry => entry.glyph), starter.all_distinct(entry => entry.glyph)
  claim result.all_distinct(entry => entry.glyph)
  claim result.size >= own.size and every id, entry in own { identical(result[id], entry) }
  claim every entry in starter {
    has_entry(own, entry.glyph) or any id in own.size..result.size { identical(result[id], entry) }
  }

  claim every glyph: Text {
    has_entry(result, glyph) == (has_entry(own, glyph) or has_entry(starter, glyph))
  }

  claim every glyph: Text {
    first_look_alike(result, glyph)
      == (first_look_alike(own, glyph) else first_look_alike(starter, glyph))
  }

  own_glyphs = Set.of(own.map(entry => entry.glyph))
  own + starter.filter(entry => not own_glyphs.has(entry.glyph))
}

// Cuts the circular parts from the user's entries, which come first in `characters`. Returns a
// problem for each of those parts, and for each unknown one, with its look-alike if it has any.
// Every circle passes through an entry of the user's, so no starter entry has to lose a part.
fn cut_and_report(
  edit characters: List<Character>,
  own: [Entry],
  alike: LookAlikes,
) -> List<Problem> {
  proved require own.size <= characters.size, characters.all_distinct(character => character.glyph)
  proved require every id, entry in own {
    has_text_of(characters[id], entry)
      and are_as_written(characters, characters[id].parts, entry.parts)
  }

  spec before = old characters
  claim is_same_apart_from_cuts(before, characters, own.size)
  claim every problem in result {
    any entry in own { is_about(problem, entry) }
  }

  claim every problem in result { names_look_alike(problem, alike) }
  claim every id, entry in own {
    are_as_written(characters, characters[id].parts, uncut_parts(entry, result))
  }

  claim every id, entry in own {
    every at, part in entry.parts {
      is_called_unknown(entry, part.glyph, result)
        == (before[before[id].parts[at].id].status is :undefined)
    }
  }

  circles = graph_of(characters).strongly_connected_components().labels
  var found = List<Problem>()
  for position, entry in own {
    invariant is_same_apart_from_cuts(before, characters, position)
    invariant every problem in found {
      any id in 0..position { is_about(problem, own[id]) }
    }

    // The entries so far have lost just their reported parts, and the rest keep their places.
    invariant every id in 0..position {
      are_as_written(before, characters[id].parts, uncut_parts(own[id], found))
    }

    invariant every id in 0..position {
      every at, part in own[id].parts {
        is_called_unknown(own[id], part.glyph, found)
          == (before[before[id].parts[at].id].status is :undefined)
      }
    }

    (kept, faults) = check_parts(characters, circles, alike, position, entry)
    prove every id in 0..position {
      uncut_parts(own[id], found + faults) == uncut_parts(own[id], found)
    } by {
      same_cuts(own[id], found + faults, found)
    }

    prove uncut_parts(entry, found + faults) == uncut_parts(entry, faults) by {
      same_cuts(entry, found + faults, faults)
    }

    if kept.size < entry.parts.size { characters[position].status = :circular }
    characters[position].parts = kept
    found.append(faults)
  }

  found
}

// Returns the parts that one entry keeps, and its problems. Two characters have the same number in
// `circles` if each leads to the other.
fn check_parts(
  characters: [Character],
  circles: [u32],
  alike: LookAlikes,
  whole: Id,
  entry: Entry,
) -> (List<Part>, List<Problem>) {
  proved require whole < characters.size, characters.all_distinct(character => character.glyph)
  proved require are_as_written(characters, characters[whole].parts, entry.parts)
  claim are_as_written(characters, result.0, uncut_parts(entry, result.1))
  claim every problem in result.1 {
    is_about(problem, entry) and names_look_alike(problem, alike)
  }

  claim every at, part in entry.parts {
    is_called_unknown(entry, part.glyph, result.1)
      == (characters[characters[whole].parts[at].id].status is :undefined)
  }

  parts = characters[whole].parts
  var found = List<Problem>()
  ids = characters[whole].part_ids()
  distinct = Set.of(ids)
  for part in distinct {
    invariant every id in ids {
      is_called_unknown(entry, characters[id].glyph, found)
        == (not _rest.has(id) and characters[id].status is :undefined)
    }

    invariant every id in ids {
      is_cut(entry, characters[id].glyph, found)
        == (not _rest.has(id)
          and characters[id].status is not :undefined
          and circles.get(id) == circles.get(whole))
    }

    glyph = characters[part].glyph
    if characters[part].status is :undefined {
      look_alike = alike.first_for(glyph)
      found.push(Problem { line: entry.line, fault: :unknown_part(entry.glyph, glyph, look_alike) })
    } else if circles[part] == circles[whole] {
      found.push(Problem { line: entry.line, fault: :circular(entry.glyph, glyph) })
    }
  }

  proof filters_agree(
    characters,
    parts,
    entry.parts,
    part => characters.get(part.id)?.status == :undefined
      or circles.get(part.id) != circles.get(whole),
    part => not is_cut(entry, part.glyph, found),
  )
  (
    parts.filter(
      part => characters[part.id].status is :undefined or circles[part.id] != circles[whole]
    ),
    found,
  )
}

// Returns a character for each entry, and then one for each part that has no entry.
fn resolve(listed: [Entry]) -> List<Character> {
  claim if listed.all_distinct(entry => entry.glyph) {
    result.all_distinct(character => character.glyph)
  }

  claim result.size >= listed.size
  claim every id, entry in listed {
    has_text_of(result[id], entry) and are_as_written(result, result[id].parts, entry.parts)
  }

  claim every id in listed.size..result.size {
    result[id].status is :undefined and result[id].parts.is_empty()
  }

  var positions = Map<Text, Size>(), characters = List<Character>()
  for position, entry in listed {
    invariant characters.size == position
    invariant every id in 0..position { has_text_of(characters[id], listed[id]) }

    Entry { glyph, reading, meaning, .. } = entry
    positions[glyph] = position
    characters.push(Character { glyph, reading, meaning, parts: [], status: :sound, position })
  }

  for whole, entry in listed {
    invariant is_resolved_before(characters, listed, whole)
    invariant indexes(positions, characters)

    var parts = List<Part>()
    for at, written in entry.parts {
      invariant is_resolved_before(characters, listed, whole)
      invariant are_as_written(characters, parts, entry.parts[..at])

      WrittenPart { glyph, placement } = written
      position = positions.get_or_insert(glyph, characters.size)
      if position == characters.size {
        characters.push(Character {
          glyph,
          reading: "",
          meaning: "",
          parts: [],
          status: :undefined,
          position,
        })
      }

      parts.push(Part { id: position, placement })
    }

    characters[whole].parts = parts
  }

  characters
}

fn graph_of(characters: [Character]) -> Graph {
  Graph.of(characters, (edit edges, character) => {
    for part in character.parts { edges.add(part.id) }
  })
}

// Renumbers the characters, so that each comes after its parts.
fn parts_first(characters: [Character]) -> List<Character> {
  proved require characters.all_distinct(character => character.glyph)
  claim result.all_distinct(character => character.glyph)
  claim every before in characters {
    any after in result { is_renumbered(characters, before, result, after) }
  }

  claim every after in result {
    any before in characters { is_renumbered(characters, before, result, after) }
  }

  order = graph_of(characters).reverse_toposort() catch _ { panic("every circle has been cut") }

  var ids = List<Size>.filled(characters.size, 0)
  for id, position in order {
    invariant every done in 0..id {
      ids[order[done]] < id and order[ids[order[done]]] == order[done]
    }

    ids[position] = id
  }

  proof inverts_both_ways(order, ids)
  renumbered = order.map(position => Character {
    ..characters[position],
    parts: characters[position].parts.map(part => Part { ..part, id: ids[part.id] }),
  })

  renumbered
}
