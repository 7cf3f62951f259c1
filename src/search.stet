// The parts that have been picked, the candidates that have them all, and the parts that could be
// added next. Each change takes a few passes over the dictionary for each different pick.
import ./dictionary { Character, Dictionary, Id, is_part, occurrences }

pub type Search {
  pub readonly known: Frozen<Dictionary>,
  // In the order that they were picked, with repeats.
  pub readonly picks: List<Id>,
  // The simplest come first, since they have the least besides the picks.
  pub readonly candidates: List<Id>,
  // The most widely used come first. That doesn't depend on the picks, so parts keep their order.
  pub readonly palette: List<Id>,
}
  // The candidates are exactly the characters that have every pick, as often as it was picked.
  claim every id: Id {
    @candidates.has(id) == is_match(@known.characters, @picks, id)
  }
  // The palette has exactly the parts that would leave a candidate.
  claim every part: Id {
    @palette.has(part)
      == (is_part(@known.characters, part) and has_match(@known.characters, @picks + [part]))
  }
  // Nothing is listed twice.
  claim @candidates.all_distinct(id => id) and @palette.all_distinct(part => part)
  // Adding and dropping parts, in any order, never leads to an empty list.
  claim @picks.is_empty() or not @candidates.is_empty()

spec fn is_match(characters: [Character], picks: [Id], id: Int) -> Bool {
  0 <= id < characters.size and characters[id].status is not :undefined and every part in picks {
    occurrences(characters, id, part) >= picks.count(pick => pick == part)
  }
}

spec fn has_match(characters: [Character], picks: [Id]) -> Bool {
  any id in 0..characters.size { is_match(characters, picks, id) }
}

// One more pick keeps the matches that have that part once more.
proof fn one_more_pick(characters: [Character], picks: [Id], part: Id, id: Int) {
  claim is_match(characters, picks + [part], id)
    == (is_match(characters, picks, id)
      and occurrences(characters, id, part) > picks.count(pick => pick == part))
}

pub fn Search.new(take known: Dictionary) -> Search {
  claim result.picks.is_empty() and result.known.characters == known.characters

  Search.of(Frozen.of(known), [])
}

// Returns false if the palette doesn't offer this part.
pub fn Search.add(edit self, part: Id) -> Bool {
  claim result == (old @palette).has(part)
  claim @picks == if result { old @picks + [part] } else { old @picks }
  claim @known == old @known

  if not @palette.has(part) { return false }
  self = Search.of(@known, @picks + [part])
  true
}

pub fn Search.drop(edit self, index: Size) {
  require index < @picks.size
  claim @picks == (old @picks).without(index)
  claim @known == old @known

  // Dropping a pick loses no candidate, so the list can't become empty.
  prove every id in @candidates { is_match(@known.characters, @picks.without(index), id) }

  var picks = copy @picks
  picks.remove(index)
  self = Search.of(@known, picks)
}

pub fn Search.clear(edit self) {
  claim @picks.is_empty() and @known == old @known

  self = Search.of(@known, [])
}

fn Search.of(take known: Frozen<Dictionary>, take picks: List<Id>) -> Search {
  proved require picks.is_empty() or has_match(known.characters, picks)
  claim result.picks == picks and result.known == known

  is_candidate = mark_candidates(known.value, picks)
  var candidates = marked_ids(is_candidate)
  var palette = marked_ids(mark_offers(known.value, picks, is_candidate))
  candidates.sort_by(id => (known.complexities[id], known.characters[id].position))
  palette.sort_by(id => (-known.use_counts[id], known.characters[id].position))
  Search { known, picks, candidates, palette }
}

fn mark_candidates(known: Dictionary, picks: [Id]) -> List<Bool> {
  claim result.size == known.size()
  claim every id in 0..known.size() { result[id] == is_match(known.characters, picks, id) }

  var is_candidate = known.characters.map(character => character.status is not :undefined)
  for index, part in picks {
    invariant every id in 0..known.size() {
      is_candidate[id]
        == (known.characters[id].status is not :undefined and every done in picks[..index] {
          occurrences(known.characters, id, done) >= picks.count(pick => pick == done)
        })
    }

    if picks[..index].has(part) { continue }
    has_enough = known.containing(part, picks.count(pick => pick == part))
    is_candidate = List.filled_by(known.size(), id => is_candidate[id] and has_enough[id])
  }

  is_candidate
}

fn mark_offers(known: Dictionary, picks: [Id], is_candidate: [Bool]) -> List<Bool> {
  proved require is_candidate.size == known.size()
  proved require every id in 0..known.size() {
    is_candidate[id] == is_match(known.characters, picks, id)
  }

  claim result.size == known.size()
  claim every part in 0..known.size() {
    result[part]
      == (is_part(known.characters, part) and has_match(known.characters, picks + [part]))
  }

  // A new part only has to be somewhere in a candidate, but a repeat has to be there once more.
  var leaves_one = known.contained_in(is_candidate)
  for index, part in picks {
    invariant every other in 0..known.size() {
      if picks[..index].has(other) or not picks.has(other) {
        leaves_one[other] == has_match(known.characters, picks + [other])
      }
    }

    if picks[..index].has(part) { continue }
    has_another = known.containing(part, picks.count(pick => pick == part) + 1)
    prove every id in 0..known.size() {
      (is_candidate[id] and has_another[id]) == is_match(known.characters, picks + [part], id)
    } by {
      one_more_pick(known.characters, picks, part, id)
    }

    can_repeat = any id in 0..known.size() { is_candidate[id] and has_another[id] }
    prove can_repeat == has_match(known.characters, picks + [part])
    leaves_one[part] = can_repeat
  }

  List.filled_by(known.size(), id => leaves_one[id] and known.use_counts[id] > 0)
}

fn marked_ids(is_marked: [Bool]) -> List<Id> {
  claim every id: Id { result.has(id) == (id < is_marked.size and is_marked[id]) }
  claim result.all_distinct(id => id)

  var ids = List<Id>()
  for id in 0..is_marked.size {
    if is_marked[id] { ids.push(id) }
  }

  ids
}
