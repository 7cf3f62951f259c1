// The parts that have been picked, the candidates that have them all, and the parts that could be
// added next. Each change takes a few passes over the dictionary for each different pick.
import ./dictionary { Character, Dictionary, Id, is_part, occurrences, occurrences_at }
import ./places { Fit, Place, Placement }

pub data Pick { part: Id, place: Place? = none }

pub type Search {
  pub readonly known: Frozen<Dictionary>,
  // In the order that they were picked, with repeats.
  pub readonly picks: List<Pick>,
  // Of those that fit as surely, the simplest come first, since they have the least besides the
  // picks.
  pub readonly candidates: List<Id>,
  // The most widely used come first. That doesn't depend on the picks, so parts keep their order.
  pub readonly palette: List<Id>,
}
  // The candidates are exactly the characters that have every pick, as often as it was picked, in
  // the places that it was given.
  claim every id: Id {
    @candidates.has(id) == is_match(@known.characters, @picks, id)
  }
  // The palette has exactly the parts that would leave a candidate if added with no place.
  claim every part: Id {
    @palette.has(part)
      == (is_part(@known.characters, part)
        and has_match(@known.characters, @picks + [Pick { part }]))
  }
  // Those that fit only because a pair is unknown come after the rest.
  claim every at in 1..@candidates.size {
    if is_certain_fit(@known.characters, @picks, @candidates[at]) {
      is_certain_fit(@known.characters, @picks, @candidates[at - 1])
    }
  }
  // Nothing is listed twice.
  claim @candidates.all_distinct(id => id) and @palette.all_distinct(part => part)
  // Adding, dropping and placing parts, in any order, never leads to an empty list.
  claim @picks.is_empty() or not @candidates.is_empty()

spec fn is_match(characters: [Character], picks: [Pick], id: Int) -> Bool {
  0 <= id < characters.size
    and characters[id].status is not :undefined
    and (every pick in picks {
      occurrences(characters, id, pick.part) >= picks.count(other => other.part == pick.part)
    })
    and every pick in picks { is_placed(characters, picks, pick, id, :possible) }
}

// Each place is counted by itself, so one occurrence may answer for two.
spec fn is_placed(characters: [Character], picks: [Pick], pick: Pick, id: Int, fit: Fit) -> Bool {
  place = pick.place else return true
  occurrences_at(characters, id, pick.part, place, fit, Placement {})
    >= picks.count(other => other == pick)
}

spec fn is_certain_fit(characters: [Character], picks: [Pick], id: Int) -> Bool {
  every pick in picks { is_placed(characters, picks, pick, id, :certain) }
}

// The picks, with another place for the one at `index`.
spec fn with_place(picks: [Pick], index: Int, place: Place?) -> [Pick] {
  require 0 <= index < picks.size

  picks[..index] + [Pick { part: picks[index].part, place }] + picks[index + 1..]
}

// Whether a pick reaches `to` before it next has no place.
spec fn comes_after(from: Place?, to: Place) -> Bool {
  if from is some(place) { Int(place) < Int(to) } else { true }
}

// A pick has gone on to the first later place that leaves a candidate, or to no place if none does.
// Nothing else has changed.
pub spec fn is_moved_on(
  characters: [Character],
  before: [Pick],
  after: [Pick],
  index: Int,
) -> Bool {
  0 <= index < before.size
    and after.size == before.size
    and after == with_place(before, index, after[index].place)
    and (if after[index].place is some(reached) {
      comes_after(before[index].place, reached)
    } else {
      true
    })
    and every passed: Place {
      if comes_after(before[index].place, passed)
          and (after[index].place is not some(reached) or Int(passed) < Int(reached)) {
        not has_match(characters, with_place(before, index, passed))
      }
    }
}

spec fn has_match(characters: [Character], picks: [Pick]) -> Bool {
  any id in 0..characters.size { is_match(characters, picks, id) }
}

// One more pick keeps the matches that have that part once more.
proof fn one_more_pick(characters: [Character], picks: [Pick], part: Id, id: Int) {
  claim is_match(characters, picks + [Pick { part }], id)
    == (is_match(characters, picks, id)
      and occurrences(characters, id, part) > picks.count(pick => pick.part == part))
}

pub fn Search.new(take known: Dictionary) -> Search {
  claim result.picks.is_empty() and result.known.characters == known.characters

  Search.of(Frozen.of(known), [])
}

// Returns false if the palette doesn't offer this part.
pub fn Search.add(edit self, part: Id) -> Bool {
  claim result == (old @palette).has(part)
  claim @picks == if result { old @picks + [Pick { part }] } else { old @picks }
  claim @known == old @known

  if not @palette.has(part) { return false }
  self = Search.of(@known, @picks + [Pick { part }])
  true
}

pub fn Search.drop(edit self, index: Size) {
  require index < @picks.size
  claim @picks == (old @picks).without(index)
  claim @known == old @known

  // Dropping a pick loses no candidate, so the list can't become empty.
  prove every id in @candidates { is_match(@known.characters, @picks.without(index), id) }

  var picks = copy @picks
  picks.remove(index)
  self = Search.of(@known, picks)
}

// Moves a pick on to the next place that leaves a candidate, or to no place after the last.
pub fn Search.move_on(edit self, index: Size) {
  require index < @picks.size
  claim is_moved_on(@known.characters, old @picks, @picks, index)
  claim @known == old @known

  var picks = copy @picks
  first = if picks[index].place is some(place) { Int(place) + 1 } else { 0 }
  for at in first..Place.all.size {
    invariant every passed: Place {
      if first <= Int(passed) < at {
        not has_match(@known.characters, with_place(@picks, index, passed))
      }
    }

    picks[index].place = Place.all[at]
    if flag_candidates(@known.value, picks).has(true) {
      self = Search.of(@known, picks)
      return
    }
  }

  picks[index].place = none

  // Taking a place away loses no candidate.
  prove every id in @candidates { is_match(@known.characters, picks, id) }
  self = Search.of(@known, picks)
}

pub fn Search.has_picked(self, part: Id) -> Bool { @picks.any(pick => pick.part == part) }

pub fn Search.clear(edit self) {
  claim @picks.is_empty() and @known == old @known

  self = Search.of(@known, [])
}

fn Search.of(take known: Frozen<Dictionary>, take picks: List<Pick>) -> Search {
  proved require picks.is_empty() or has_match(known.characters, picks)
  claim result.picks == picks and result.known == known

  is_candidate = flag_candidates(known.value, picks)
  var candidates = flagged_ids(is_candidate)
  var palette = flagged_ids(flag_offers(known.value, picks, is_candidate))
  is_certain = flag_placed(known.value, picks, :certain)
  candidates.sort_by(
    id => (not is_certain[id], known.complexities[id], known.characters[id].position)
  )
  palette.sort_by(id => (-known.use_counts[id], known.characters[id].position))
  Search { known, picks, candidates, palette }
}

fn flag_candidates(known: Dictionary, picks: [Pick]) -> List<Bool> {
  claim result.size == known.size()
  claim every id in 0..known.size() { result[id] == is_match(known.characters, picks, id) }

  is_in_place = flag_placed(known, picks, :possible)
  var is_candidate = List.filled_by(
    known.size(),
    id => is_in_place[id] and known.characters[id].status is not :undefined,
  )
  for index, pick in picks {
    invariant every id in 0..known.size() {
      is_candidate[id]
        == (is_in_place[id]
          and known.characters[id].status is not :undefined
          and every done in picks[..index] {
            occurrences(known.characters, id, done.part)
              >= picks.count(other => other.part == done.part)
          })
    }

    if picks[..index].any(earlier => earlier.part == pick.part) { continue }
    has_enough = known.containing(pick.part, picks.count(other => other.part == pick.part))
    is_candidate = List.filled_by(known.size(), id => is_candidate[id] and has_enough[id])
  }

  is_candidate
}

// Says of each character whether it has enough of each part in each place that's been given.
fn flag_placed(known: Dictionary, picks: [Pick], fit: Fit) -> List<Bool> {
  claim result.size == known.size()
  claim every id in 0..known.size() {
    result[id] == every pick in picks { is_placed(known.characters, picks, pick, id, fit) }
  }

  var is_in_place = List.filled(known.size(), true)
  for index, pick in picks {
    place = pick.place else continue
    if picks[..index].has(pick) { continue }
    has_enough = known.containing_at(pick.part, picks.count(other => other == pick), place, fit)
    is_in_place = List.filled_by(known.size(), id => is_in_place[id] and has_enough[id])
  }

  is_in_place
}

fn flag_offers(known: Dictionary, picks: [Pick], is_candidate: [Bool]) -> List<Bool> {
  proved require is_candidate.size == known.size()
  proved require every id in 0..known.size() {
    is_candidate[id] == is_match(known.characters, picks, id)
  }

  claim result.size == known.size()
  claim every part in 0..known.size() {
    result[part]
      == (is_part(known.characters, part) and has_match(known.characters, picks + [Pick { part }]))
  }

  // A new part only has to be somewhere in a candidate, but a repeat has to be there once more.
  var leaves_one = known.contained_in(is_candidate)
  for index, picked in picks {
    invariant every other in 0..known.size() {
      if picks[..index].any(pick => pick.part == other) or picks.all(pick => pick.part != other) {
        leaves_one[other] == has_match(known.characters, picks + [Pick { part: other }])
      }
    }

    part = picked.part
    if picks[..index].any(earlier => earlier.part == part) { continue }
    has_another = known.containing(part, picks.count(pick => pick.part == part) + 1)
    prove every id in 0..known.size() {
      (is_candidate[id] and has_another[id])
        == is_match(known.characters, picks + [Pick { part }], id)
    } by {
      one_more_pick(known.characters, picks, part, id)
    }

    can_repeat = any id in 0..known.size() { is_candidate[id] and has_another[id] }
    prove can_repeat == has_match(known.characters, picks + [Pick { part }])
    leaves_one[part] = can_repeat
  }

  List.filled_by(known.size(), id => leaves_one[id] and known.use_counts[id] > 0)
}

fn flagged_ids(is_flagged: [Bool]) -> List<Id> {
  claim every id: Id { result.has(id) == (id < is_flagged.size and is_flagged[id]) }
  claim result.all_distinct(id => id)

  var ids = List<Id>()
  for id in 0..is_flagged.size {
    if is_flagged[id] { ids.push(id) }
  }

  ids
}
