// What the screen shows, and what each key does.
import unicode
import extra/term_ui as ui
import extra/tui { Event, Run, Style }
import ./app { App, is_cursor }
import ./breakdown
import ./dictionary { Character, Id }
import ./finding { Query }
import ./places { Place }
import ./row_layout { Widths }

// The least room for a part's glyph, its name and the gap after it.
const tile_width = 16

// The most that ui.GridColumns allows, which is far more than any screen has room for.
const max_grid_columns = 1 << 16

// Most glyphs are two columns wide.
const glyph_width = 2

// The candidates' readings get as much room as the widest needs, within these limits. The least
// fits any syllable of pinyin.
const min_reading_width = 6
const max_reading_width = 12

const muted = Style { dim: true }
const picked = Style { color: :green, bold: true }
const warning = Style { color: :red }
const pinyin = Style { color: :yellow }

// Each pane has one control, which goes by the pane's name.
type Pane = picks | palette | candidates | details

fn Pane.has_focus(self) -> Bool { ui.has_focus(@name) }
fn Pane.focus(self) { ui.focus(@name) }

// This runs again after every key, so change the state only inside a handler.
pub fn show(edit state: App) {
  picks_panel(edit state)
  palette_panel(edit state)
  ui.row(height: :weighted(3), () => {
    candidates_panel(edit state)
    details_panel(state)
  })

  problems_notice(edit state)
  ui.label(help(state), style: muted)

  handle_keys(edit state)
  settle_focus(edit state)
  if state.is_showing_problems { problems_dialog(edit state) }
}

// The keys that work in every pane. Picked and Parts have their own for adding and dropping.
fn handle_keys(edit state: App) {
  ui.intercept_keys(event => type_query(edit state, event))
  if ui.is_pressed(:char('/')) {
    state.find_parts(Query(""))
    Pane.palette.focus()
  }

  if not state.search.picks.is_empty() and ui.is_pressed(:char('w')) {
    last = state.search.picks.size - 1
    state.move_pick_on(if Pane.picks.has_focus() { state.pick_cursor } else { last })
  }

  if ui.is_pressed(:backspace) { state.drop_last_pick() }
  if ui.is_pressed(:char('c')) { state.clear_picks() }
  if ui.is_pressed(:char('q')) { ui.quit() }
}

// This has to follow the keys, so that it sees Picked emptied while that still has the focus.
fn settle_focus(edit state: App) {
  ui.autofocus(Pane.palette.name)

  // Finding ends when the focus leaves Parts.
  is_in_palette = Pane.palette.has_focus()
  if ui.has_changed("focus", "{is_in_palette}") and not is_in_palette { state.stop_finding() }

  // An empty Picked has no control, and the focus would go back to whichever had it before.
  if state.search.picks.is_empty() and Pane.picks.has_focus() { Pane.palette.focus() }
}

// While a name is being typed, letters aren't commands. Returns whether it used the event.
fn type_query(edit state: App, event: Event) -> Bool {
  var typed = copy (state.query?.typed else return false)
  match event {
    :key(:char(char), :plain) => typed.push_char(char)
    :paste(text) => typed.add(unicode.split_where(text, char => char.is_space()).join(" "))
    :key(:backspace, _) if not typed.is_empty() => _ = typed.pop()
    :key(:backspace, _) | :key(:escape, _) => {
      state.stop_finding()
      return true
    }
    else => return false
  }

  state.find_parts(Query(typed))
  true
}

fn help(state: App) -> Text {
  if state.query is not none {
    return " Type a name or a reading  Arrows move  Enter add  Esc cancel"
  }

  action = if Pane.palette.has_focus() {
    "Enter add  "
  } else if Pane.picks.has_focus() {
    "Enter drop  "
  } else {
    ""
  }

  // Two hints are joined to make room for w in 80 columns.
  if state.search.picks.is_empty() {
    " Arrows move  {action}Bksp drop last  Tab pane  / find  c clear  q quit"
  } else {
    " Arrows/Tab move  {action}w place  Bksp drop last  / find  c clear  q quit"
  }
}

fn is_chosen() -> Bool { ui.is_pressed(:enter) or ui.is_pressed(:char(' ')) }

fn picks_panel(edit state: App) {
  picks = state.search.picks
  title = if picks.is_empty() { "Picked" } else { "Picked ({picks.size})" }
  ui.panel(title, height: :fit, () => {
    if picks.is_empty() {
      return ui.label("Pick the parts that you can see in the character.", style: muted)
    }

    cursor = tiles(Pane.picks.name, picks.size, state.pick_cursor, :at_most(3), index => {
      pick_tile(state.character(picks[index].part), picks[index].place)
    })

    state.move_pick_cursor(cursor)
    if is_chosen() or ui.is_pressed(:delete) { state.drop_pick(state.pick_cursor) }
  })
}

fn palette_panel(edit state: App) {
  // Each tile is a part that the search offers.
  claim before part_tile(part, _) {
    any id in old state.search.palette { identical(part, (old state).search.known.characters[id]) }
  }

  parts = state.shown_parts
  typed = if state.query is some(query) { " matching: {query.typed}_" } else { "" }
  ui.panel("Parts ({parts.size}){typed}", height: :weighted(2), () => {
    if state.search.palette.is_empty() {
      ui.label("No part can be added.", style: muted)
    } else if parts.is_empty() {
      ui.label("No part by that name can be added.", style: muted)
    }

    cursor = tiles(Pane.palette.name, parts.size, state.part_cursor, :fill, index => {
      is_picked = state.search.has_picked(parts[index])
      part_tile(state.character(parts[index]), if is_picked { picked } else { Style {} })
    })

    state.move_part_cursor(cursor)
    if is_chosen() { state.add_highlighted_part() }
  })
}

// A grid with as many columns as fit. Returns the new cursor.
fn tiles(name: Str, count: Size, cursor: Size, height: ui.Length, tile: fn(Size)) -> Size {
  proved require is_cursor(cursor, count)
  claim is_cursor(result, count)

  var moved = cursor
  ui.with_size(height: :auto, (width, _) => {
    columns = (width / tile_width).clamp(1, max_grid_columns)
    moved = ui.grid(name, count, cursor, columns, height: height, tile: tile)
  })

  moved
}

fn part_tile(part: Character, style: Style) {
  ui.label("{fitted(part.glyph, glyph_width)} {part.name()}", style: style)
}

// The name gets the room that's left, so that it can't push the place out of sight.
fn pick_tile(part: Character, place: Place?) {
  given = place else return part_tile(part, picked)
  label = place_label([given])
  ui.with_size(height: :fixed(1), (width, _) => {
    room = max(width - glyph_width - unicode.display_width(label), 0)
    name = unicode.truncate(" {part.name()}", room)
    ui.label("{fitted(part.glyph, glyph_width)}{name}{label}", style: picked)
  })
}

fn candidates_panel(edit state: App) {
  candidates = state.search.candidates
  reading_width = state.widest_reading.clamp(min_reading_width, max_reading_width)
  ui.panel("Candidates ({candidates.size})", width: :weighted(2), () => {
    cursor = ui.list(Pane.candidates.name, candidates.size, state.candidate_cursor, index => {
      candidate = state.character(candidates[index])
      runs: List<Run> = [
        Run { text: "{fitted(candidate.glyph, glyph_width)} " },
        Run { text: "{fitted(candidate.reading, reading_width)} ", style: pinyin },
        Run { text: candidate.meaning },
      ]
      ui.styled_text(runs, wraps: false)
    })

    state.move_candidate_cursor(cursor)
  })
}

fn details_panel(state: App) {
  spec at_cursor = state.search.candidates.get(state.candidate_cursor)

  // The heading and the tree are those of the candidate at the cursor.
  claim before heading(character) {
    at_cursor is some(id) and identical(character, state.search.known.characters[id])
  }

  claim before breakdown.rows(known, root) {
    identical(known, state.search.known.value) and at_cursor == root
  }

  ui.panel("Details", width: :weighted(3), padding: (1, 0), () => {
    id = state.highlighted_candidate()
      else return ui.text("There are no characters to show.", style: muted)

    // All the candidates share one list, since a list that's replaced loses the focus.
    if ui.has_changed("candidate", "{id}") { ui.scroll_to(Pane.details.name, 0) }
    details(state, id)
  })
}

// The heading scrolls with the tree, so that a long meaning can't crowd the tree out.
fn details(state: App, id: Id) {
  tree = breakdown.rows(state.search.known.value, id)
  ui.with_size((width, _) => ui.scroll_list(Pane.details.name, tree.size, at => {
    if at == 0 { heading(state.character(id)) }
    tree_row(state, tree, at, width)
  }))
}

fn heading(character: Character) {
  ui.styled_text([
    Run { text: "{glyph_cell(character)} ", style: Style { bold: true } },
    Run { text: character.reading, style: pinyin },
  ])
  ui.text(character.meaning)
  ui.separator()
}

fn tree_row(state: App, tree: [breakdown.Row], at: Size, width: Size) {
  row = tree[at]
  part = state.character(row.id)
  style = if state.search.has_picked(row.id) { picked } else { Style {} }
  glyph = Run { text: glyph_cell(part), style }
  location = Run { text: place_label(row.placement.known_places()), style: muted }

  var words = List<Run>(), notes = List<Run>()
  if not part.reading.is_empty() { words.push(Run { text: " {part.reading}", style: pinyin }) }
  words.push(Run { text: " {part.name()}", style })
  if part.status is :circular { notes.push(Run { text: " (circular)", style: warning }) }
  if row.is_repeat { notes.push(Run { text: " (as above)", style: muted }) }

  whole = Widths {
    glyph: width_of([glyph]),
    words: width_of(words),
    places: width_of([location]),
    notes: width_of(notes),
  }

  layout = row_layout.fit(row.depth, whole, width)
  lines = layout.depth_label + breakdown.branches(tree, at, layout.levels)
  start: List<Run> = [Run { text: lines, style: muted }, glyph]
  if layout.shows_places { words.push(location) }
  ui.row(() => {
    ui.styled_text(start, wraps: false, width: :fixed(width_of(start)))
    ui.styled_text(words, wraps: false, width: :at_most(layout.words_width))
    ui.styled_text(notes, wraps: false)
  })
}

fn place_label(named: [Place]) -> Text {
  if named.is_empty() { "" } else { " ({named.map(place => place.name).join(", ")})" }
}

fn width_of(runs: [Run]) -> Size { runs.sum(run => unicode.display_width(run.text)) }

fn problems_notice(edit state: App) {
  count = state.problems.value.size
  if count == 0 { return }
  ui.label(
    " Your file has {count.with_noun("problem", "problems")}. Press p for the list.",
    style: warning,
  )
  if ui.is_pressed(:char('p')) { state.is_showing_problems = true }
}

fn problems_dialog(edit state: App) {
  found = state.problems.value
  ui.dialog("problems", "Problems in your file", width: :percent(90), height: :percent(80), () => {
    ui.scroll_list("problem list", found.size, index => ui.text(found[index].message()))
    ui.label("Arrows scroll  Esc close  q quit", style: muted)
    if ui.is_pressed(:escape) or ui.is_pressed(:char('p')) { state.is_showing_problems = false }
    if ui.is_pressed(:char('q')) { ui.quit() }
  })
}

// A narrow glyph is padded. The details have no columns, so a wider one is shown whole there.
fn glyph_cell(character: Character) -> Text { unicode.pad_end(character.glyph, glyph_width) }

// Pads or cuts the text to this width, so that what follows it lines up.
fn fitted(text: Str, width: Int) -> Text { unicode.pad_end(unicode.truncate(text, width), width) }
