// The state of the interface, and what the user can do to it.
import unicode
import ./dictionary { Character, Id }
import ./finding { Query }
import ./linking { Loaded }
import ./pairing { offered_twin, paired, with_twins }
import ./problems { Problem }
import ./search { Pick, Search, is_moved_on }
import ./twins { are_twins }

pub type App {
  pub readonly search: Search,
  // The state is copied for each key, and this list may be long.
  pub readonly problems: Frozen<List<Problem>>,
  // In columns, of all the dictionary's readings.
  pub readonly widest_reading: Int,
  pub is_showing_problems: Bool = false,
  // What has been typed to find a part by name, or none if keys are commands.
  pub readonly query: Query? = none,
  // The search's palette, narrowed by the query, with twins side by side.
  pub readonly shown_parts: List<Id>,
  pub readonly part_cursor: Size = 0,
  pub readonly pick_cursor: Size = 0,
  pub readonly candidate_cursor: Size = 0,
}
  // A part of the palette is shown, once, if it's wanted or its offered twin is. No other is shown.
  claim every part: Id {
    @shown_parts.has(part)
      == (@search.palette.has(part)
        and (is_wanted(@query, @search.known.characters[part])
          or (offered_twin(@search, part) is some(twin)
            and is_wanted(@query, @search.known.characters[twin]))))
  }
  claim @shown_parts.all_distinct(part => part)
  // They're in the order of the name's matches, or else of the palette, and only twins move.
  claim @shown_parts == paired(@search, @query?.matches(@search) else @search.palette)
  // No other part ever stands between twins.
  claim every first in 0..@shown_parts.size {
    every second in first + 2..@shown_parts.size {
      not are_twins(
        @search.known.characters[@shown_parts[first]].glyph,
        @search.known.characters[@shown_parts[second]].glyph,
      )
    }
  }
  // Each cursor stays in its list.
  claim is_cursor(@part_cursor, @shown_parts.size)
  claim is_cursor(@pick_cursor, @search.picks.size)
  claim is_cursor(@candidate_cursor, @search.candidates.size)

// With no name typed, every part is wanted.
fn is_wanted(query: Query?, part: Character) -> Bool { query?.fits(part) else true }

// A cursor is a position in its list, or 0 if that's empty.
pub spec fn is_cursor(cursor: Int, count: Int) -> Bool { 0 <= cursor < count or cursor == 0 }

pub fn App.new(take loaded: Loaded) -> App {
  claim result.search.known.characters == loaded.dictionary.characters
  claim result.search.picks.is_empty() and result.problems.value == loaded.problems

  widths = loaded.dictionary.characters.map(character => unicode.display_width(character.reading))
  everything = Search.new(loaded.dictionary)
  App {
    widest_reading: widths.max() else 0,
    shown_parts: with_twins(everything, everything.palette),
    search: everything,
    problems: Frozen.of(loaded.problems),
  }
}

pub fn App.character(self, id: Id) -> read Character { @search.known.characters[id] }

pub fn App.highlighted_part(self) -> Id? {
  claim (result is none) == @shown_parts.is_empty()

  @shown_parts.get(@part_cursor)
}

pub fn App.highlighted_candidate(self) -> Id? {
  claim (result is none) == @search.candidates.is_empty()

  @search.candidates.get(@candidate_cursor)
}

pub fn App.move_part_cursor(edit self, to: Size) {
  proved require is_cursor(to, @shown_parts.size)

  @part_cursor = to
}

pub fn App.move_pick_cursor(edit self, to: Size) {
  proved require is_cursor(to, @search.picks.size)

  @pick_cursor = to
}

pub fn App.move_candidate_cursor(edit self, to: Size) {
  proved require is_cursor(to, @search.candidates.size)

  @candidate_cursor = to
}

pub fn App.add_highlighted_part(edit self) {
  claim @search.picks
    == if (old @shown_parts).is_empty() {
      old @search.picks
    } else {
      old @search.picks + [Pick { part: (old @shown_parts)[old @part_cursor] }]
    }

  part = @highlighted_part() else return
  var next = @search
  _ = next.add(part)  // The claim shows that it's never refused.
  @settle_on(next, part, next.picks.size - 1)
}

// The palette's cursor goes to the dropped part, so that one key puts it back.
pub fn App.drop_pick(edit self, index: Size) {
  proved require index < @search.picks.size
  claim @search.picks == (old @search.picks).without(index)

  part = @search.picks[index].part
  var next = @search
  next.drop(index)
  @settle_on(next, part, @pick_cursor)
}

pub fn App.drop_last_pick(edit self) {
  claim @search.picks == (old @search.picks)[..max((old @search.picks).size - 1, 0)]

  if not @search.picks.is_empty() { @drop_pick(@search.picks.size - 1) }
}

// Picked's cursor goes to the pick, so that its new place is in sight.
pub fn App.move_pick_on(edit self, index: Size) {
  proved require index < @search.picks.size
  claim is_moved_on(@search.known.characters, old @search.picks, @search.picks, index)

  var next = @search
  next.move_on(index)
  @settle_on(next, next.picks[index].part, index)
}

pub fn App.clear_picks(edit self) {
  claim @search.picks.is_empty()

  var next = @search
  next.clear()
  @settle_on(next, none, 0)
}

pub fn App.find_parts(edit self, query: Query) {
  claim @query is some(kept) and identical(kept, query) and identical(@search, old @search)

  // Enter adds the best match, and never a twin in its place.
  claim @highlighted_part() == query.matches(@search).first()
  claim if @highlighted_part() is some(part) { query.fits(@character(part)) }

  // If any match has the reading that the typed marks ask for, so has the part that's added.
  claim every id in @search.palette {
    if query.fits(@character(id)) and query.asks_for(@character(id)) {
      @highlighted_part() is some(part) and query.asks_for(@character(part))
    }
  }

  @shown_parts = with_twins(@search, query.matches(@search))
  @query = query
  @part_cursor = 0
}

pub fn App.stop_finding(edit self) {
  claim @query is none and identical(@search, old @search)

  parts = with_twins(@search, @search.palette)
  @part_cursor = cursor_for(@highlighted_part(), parts)
  @shown_parts = parts
  @query = none
}

// Moves on to a search with other picks, and puts the palette's cursor on `part`.
fn App.settle_on(edit self, take next: Search, part: Id?, pick_cursor: Size) {
  proved require next.known == @search.known
  claim identical(@search, next)

  @query = none
  @shown_parts = with_twins(next, next.palette)
  @part_cursor = cursor_for(part, @shown_parts)
  @pick_cursor = min(pick_cursor, max(next.picks.size - 1, 0))
  @candidate_cursor = 0
  @search = next
}

// The part's position in the list, or the first position if it isn't there.
fn cursor_for(wanted: Id?, parts: [Id]) -> Size { parts.find_where(part => wanted == part) else 0 }
