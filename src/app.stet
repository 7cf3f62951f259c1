// The state of the interface, and what the user can do to it.
import ./dictionary { Character, Id }
import ./linking { Loaded }
import ./problems { Problem }
import ./search { Search }

// Each cursor is a position in its list, or 0 if that's empty.
pub type App {
  pub readonly search: Search,
  // The state is copied for each key, and this list may be long.
  pub readonly problems: Frozen<List<Problem>>,
  pub is_showing_problems: Bool = false,
  pub part_cursor: Size = 0,
  pub pick_cursor: Size = 0,
  pub candidate_cursor: Size = 0,
}

pub fn App.new(take loaded: Loaded) -> App {
  App { search: Search.new(loaded.dictionary), problems: Frozen.of(loaded.problems) }
}

pub fn App.character(self, id: Id) -> read Character { @search.known.characters[id] }

pub fn App.highlighted_part(self) -> Id? { @search.palette.get(@part_cursor) }

pub fn App.highlighted_candidate(self) -> Id? { @search.candidates.get(@candidate_cursor) }

pub fn App.add_highlighted_part(edit self) {
  part = @highlighted_part() else return
  if not @search.add(part) { panic("the palette shows only what the search offers") }
  @pick_cursor = @search.picks.size - 1
  @settle_on(part)
}

// The palette's cursor goes to the dropped part, so that one key puts it back.
pub fn App.drop_pick(edit self, index: Size) {
  part = @search.picks.get(index) else return
  @search.drop(index)
  @settle_on(part)
}

pub fn App.drop_last_pick(edit self) {
  if not @search.picks.is_empty() { @drop_pick(@search.picks.size - 1) }
}

pub fn App.clear_picks(edit self) {
  @search.clear()
  @settle_on(none)
}

// Places the cursors after the picks have changed.
fn App.settle_on(edit self, part: Id?) {
  @part_cursor = @search.palette.find_where(offered => part == offered) else 0
  @pick_cursor = min(@pick_cursor, max(@search.picks.size - 1, 0))
  @candidate_cursor = 0
}
