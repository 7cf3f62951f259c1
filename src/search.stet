// The parts that have been picked, the candidates that have them all, and the parts that could be
// added next. Each change takes a few passes over the dictionary for each different pick.
import ./dictionary { Dictionary, Id }

pub type Search {
  pub readonly known: Frozen<Dictionary>,
  // In the order that they were picked, with repeats.
  pub readonly picks: List<Id>,
  // The simplest come first, since they have the least besides the picks.
  pub readonly candidates: List<Id>,
  // The most widely used come first. That doesn't depend on the picks, so parts keep their order.
  pub readonly palette: List<Id>,
}

pub fn Search.new(take known: Dictionary) -> Search { Search.of(Frozen.of(known), []) }

// Returns false if the palette doesn't offer this part.
pub fn Search.add(edit self, part: Id) -> Bool {
  if not @palette.has(part) { return false }
  self = Search.of(@known, @picks + [part])
  true
}

pub fn Search.drop(edit self, index: Size) {
  require index < @picks.size

  var picks = copy @picks
  picks.remove(index)
  self = Search.of(@known, picks)
}

pub fn Search.clear(edit self) { self = Search.of(@known, []) }

fn Search.of(take known: Frozen<Dictionary>, take picks: List<Id>) -> Search {
  is_candidate = mark_candidates(known.value, picks)
  var candidates = marked_ids(is_candidate)
  var palette = marked_ids(mark_offers(known.value, picks, is_candidate))
  candidates.sort_by(id => (known.complexities[id], known.characters[id].position))
  palette.sort_by(id => (-known.use_counts[id], known.characters[id].position))
  Search { known, picks, candidates, palette }
}

fn mark_candidates(known: Dictionary, picks: [Id]) -> List<Bool> {
  var is_candidate = known.characters.map(character => character.status is not :undefined)
  for index, part in picks {
    if picks[..index].has(part) { continue }
    has_enough = known.containing(part, picks.count(pick => pick == part))
    is_candidate = List.filled_by(known.size(), id => is_candidate[id] and has_enough[id])
  }

  is_candidate
}

fn mark_offers(known: Dictionary, picks: [Id], is_candidate: [Bool]) -> List<Bool> {
  // A new part only has to be somewhere in a candidate, but a repeat has to be there once more.
  var leaves_one = known.contained_in(is_candidate)
  for index, part in picks {
    if picks[..index].has(part) { continue }
    has_another = known.containing(part, picks.count(pick => pick == part) + 1)
    leaves_one[part] = any id in 0..known.size() { is_candidate[id] and has_another[id] }
  }

  List.filled_by(known.size(), id => leaves_one[id] and known.use_counts[id] > 0)
}

fn marked_ids(is_marked: [Bool]) -> List<Id> {
  var ids = List<Id>()
  for id in 0..is_marked.size {
    if is_marked[id] { ids.push(id) }
  }

  ids
}
