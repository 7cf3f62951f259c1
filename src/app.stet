// The state of the interface, and what the user can do to it.
import text_search
import ./dictionary { Character, Id }
import ./linking { Loaded }
import ./problems { Problem }
import ./search { Search }

// Each cursor is a position in its list, or 0 if that's empty.
pub type App {
  pub readonly search: Search,
  // The state is copied for each key, and this list may be long.
  pub readonly problems: Frozen<List<Problem>>,
  pub is_showing_problems: Bool = false,
  // What has been typed to find a part by name, or none if keys are commands.
  pub readonly query: Text? = none,
  // The search's palette, narrowed by the query.
  pub readonly shown_parts: List<Id>,
  pub part_cursor: Size = 0,
  pub pick_cursor: Size = 0,
  pub candidate_cursor: Size = 0,
}

pub fn App.new(take loaded: Loaded) -> App {
  everything = Search.new(loaded.dictionary)
  App { shown_parts: everything.palette, search: everything, problems: Frozen.of(loaded.problems) }
}

pub fn App.character(self, id: Id) -> read Character { @search.known.characters[id] }

pub fn App.highlighted_part(self) -> Id? { @shown_parts.get(@part_cursor) }

pub fn App.highlighted_candidate(self) -> Id? { @search.candidates.get(@candidate_cursor) }

pub fn App.add_highlighted_part(edit self) {
  part = @highlighted_part() else return
  if not @search.add(part) { panic("the palette shows only what the search offers") }
  @pick_cursor = @search.picks.size - 1
  @settle_on(part)
}

// The palette's cursor goes to the dropped part, so that one key puts it back.
pub fn App.drop_pick(edit self, index: Size) {
  part = @search.picks.get(index) else return
  @search.drop(index)
  @settle_on(part)
}

pub fn App.drop_last_pick(edit self) {
  if not @search.picks.is_empty() { @drop_pick(@search.picks.size - 1) }
}

pub fn App.clear_picks(edit self) {
  @search.clear()
  @settle_on(none)
}

// Shows the offered parts whose glyph, reading or meaning has this text, whatever its case and
// tone marks. Exact matches come first, so that "ear" finds 耳 before 心, the heart.
pub fn App.find_parts(edit self, query: Str) {
  wanted = text_search.fold(query.trim())
  @shown_parts = @search.palette
    .filter(id => labels(@character(id)).any(label => label.contains(wanted)))
    .sorted_by(id => wanted.is_empty() or not labels(@character(id)).has(wanted))
  @query = query
  @part_cursor = 0
}

fn labels(part: Character) -> List<Text> {
  [part.glyph[..], part.reading, part.name(), part.meaning].map(label => text_search.fold(label))
}

pub fn App.stop_finding(edit self) { @show_whole_palette(@highlighted_part()) }

fn App.show_whole_palette(edit self, highlighted: Id?) {
  @query = none
  @shown_parts = @search.palette
  @part_cursor = @shown_parts.find_where(part => highlighted == part) else 0
}

// Places the cursors after the picks have changed.
fn App.settle_on(edit self, part: Id?) {
  @show_whole_palette(part)
  @pick_cursor = min(@pick_cursor, max(@search.picks.size - 1, 0))
  @candidate_cursor = 0
}
