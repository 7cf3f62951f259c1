// What the whole screen shows after any keys and clicks.
import extra/term_ui as ui
import extra/tui { Frame }
import ./keys { down, tab }
import ./samples { Choice, Glyph, Line, orchard }
import ./screens { Screen, Step, Steps, details_in, green_in, highlighted_in, panel_in, texts_in }
import ./starter
import ./ways { Way }

type Choices = List<u8> where it.size <= 30

test "no keys or clicks lead to an empty list, on a screen of any size" (
  choices: Choices,
  columns: u8,
  rows: u8,
) {
  var screen = Screen(orchard, (Int(columns), Int(rows) / 4))
  _ = screen.press("")
  for choice in choices {
    _ = screen.take_step(:event(choice))
    expect screen.state.candidate_cursor < screen.state.search.candidates.size
  }
}

// The tests below read the screen, as a user would, and compare it with a model of the file.
data Fact { reading: Text, meaning: Text, parts: List<(Text, Way)>, is_circular: Bool = false }
type Facts = Map<Text, Fact>

fn facts_of(lines: [Line]) -> Facts {
  var facts = Facts()
  for index, line in reverse lines {
    parts = samples.kept_ways(lines, line.glyph).map(((part, way)) => ("{part.name}", way))
    facts[line.glyph.name] = Fact {
      reading: samples.reading_at(index + 1),
      meaning: samples.meaning_at(index + 1),
      is_circular: parts.size < line.parts.size,
      parts,
    }
  }

  facts
}

fn starter_facts() -> Facts {
  var facts = Facts()
  for line in starter.file.utf8_lossy().lines() {
    if line.is_blank() or line.starts_with("#") { continue }
    fields = line.split('|').map(field => "{field.trim()}")
    glyphs = ways.parts_in(fields[3])
    parts = List.filled_by(glyphs.size, at => (glyphs[at], ways.ways_in(fields[3])[at]))
    facts[fields[0]] = Fact { reading: fields[1], meaning: fields[2], parts }
  }

  facts
}

fn name_of(facts: Facts, glyph: Str) -> Text {
  if facts.get(glyph) is some(fact) { fact.meaning.cut(';').0 } else { "(no entry)" }
}

fn padded(glyph: Str) -> Text {
  if glyph.size == 1 { "{glyph} " } else { glyph }
}

fn model_tree(facts: Facts, glyph: Str, way: [Text], edit seen: Set<Text>) -> List<Text> {
  known = ways.known_places(way)
  located = if known.is_empty() { "" } else { " ({known.join(", ")})" }
  fact = facts.get(glyph) else return ["{padded(glyph)} (no entry){located}"]
  reading = if fact.reading.is_empty() { "" } else { " {fact.reading}" }
  note = if fact.is_circular { " (circular)" } else { "" }
  top = "{padded(glyph)}{reading} {name_of(facts, glyph)}{located}{note}"
  if seen.has(glyph) and not fact.parts.is_empty() { return ["{top} (as above)"] }

  seen.add(glyph)
  var tree: List<Text> = [top]
  for index, (part, step) in fact.parts {
    (first, later) = if index == fact.parts.size - 1 { ("└─ ", "   ") } else { ("├─ ", "│  ") }
    for at, row in model_tree(facts, part, way + step, edit seen) {
      tree.push("{if at == 0 { first } else { later }}{row}")
    }
  }

  tree
}

// Returns the glyph in the row that's drawn highlighted. `previous` is the one from the last frame.
fn expect_details_of_highlighted(frame: Frame, facts: Facts, previous: Str) -> Text {
  highlighted = highlighted_in(frame, "Candidates")
  expect highlighted.size == 1
  glyph = highlighted[0].cut(' ').0
  fact = facts.get(glyph) else panic("{glyph} has no entry")
  expect highlighted[0].words().list() == "{glyph} {fact.reading} {fact.meaning}".words().list()

  var seen = Set<Text>()
  heading: List<Text> = ["{padded(glyph)} {fact.reading}".trim_end(), fact.meaning, "─"]
  expected = heading + model_tree(facts, glyph, [], edit seen)
  drawn = texts_in(frame, "Details")
    .filter(row => not row.is_empty())
    .map(row => if row.starts_with(" ─") { "─" } else { "{row.trim_prefix(" ")}" })
  expect drawn.size == min(expected.size, panel_in(frame, "Details").size)

  // It may have been scrolled, but only since this candidate was highlighted.
  last_top = if glyph == previous { expected.size - drawn.size } else { 0 }
  expect any top in 0..=last_top { drawn == expected[top..top + drawn.size] }
  glyph
}

// In the tree and among the tiles, a picked part's glyph and name are green, and nothing else is.
fn expect_picks_in_green(frame: Frame, facts: Facts, picks: Str) {
  rows = texts_in(frame, "Details")
  separator = rows.find_where(row => row.starts_with(" ─")) else -1
  for at, green in green_in(frame, "Details") {
    glyph = rows[at].words().first_where(word => word is not "├─" | "└─" | "│")
    if at > separator and glyph is some(part) and picks.contains(part) {
      expect green == "{part} {name_of(facts, part)}"
    } else {
      expect green == ""
    }
  }

  for title in ["Picked", "Parts"] {
    tiles = screens.tiles_in(frame, title).filter(tile => picks.contains(tile.cut(' ').0))
    expect green_in(frame, title).filter(row => not row.is_empty()).join(" ") == tiles.join(" ")
  }
}

test "the details are those of the row that's drawn highlighted, in a long list" (steps: Steps) {
  facts = starter_facts()
  var screen = Screen(starter.file.utf8_lossy(), (160, 20))  // No meaning is cut at this width.
  var glyph = expect_details_of_highlighted(screen.press(""), facts, "")
  for step in steps {
    glyph = expect_details_of_highlighted(screen.take_step(step), facts, glyph)
  }
}

// The test above goes by the row that's drawn, and allows for scrolling. This one goes by the App's
// cursor, at 80 columns, and expects the heading to stay in sight, since these trees all fit.
test "the details are always those of the highlighted candidate" (choices: Choices) {
  var screen = Screen(orchard)
  _ = screen.press("")
  for choice in choices {
    frame = screen.take_step(:event(choice))
    candidate =
      screen.state.character(screen.state.search.candidates[screen.state.candidate_cursor])
    expect details_in(frame)[..2] == ["{candidate.glyph} {candidate.reading}", candidate.meaning]
  }
}

// A row of Picked on a screen of 120 columns, where the first of seven tiles gets 15 and the
// others 16.
fn model_tiles(facts: Facts, picks: [Choice]) -> Text {
  tiles = List.filled_by(picks.size, at => {
    pick = picks[at]
    width = if at == 0 { 15 } else { 16 }
    label = if pick.place == "" { "" } else { " ({pick.place})" }
    start = "{padded(pick.part.name)} {name_of(facts, pick.part.name)}"
    room = width - label.size
    "{if start.size > room { "{start[..room - 1]}…" } else { start }}{label}".pad_end(width)
  })

  tiles.join(" ").trim_end()
}

fn expect_lists_as_modeled(frame: Frame, lines: [Line], picks: [Choice]) {
  facts = facts_of(lines)
  query = frame.text().cut_text("matching: ").1?.cut('_').0
  parts = samples.model_palette(lines, picks).filter(part => {
    fact = facts.get(part.name)
    labels: List<Str> = [
      part.name,
      name_of(facts, part.name),
      fact?.meaning else "",
      (fact?.reading else "").replace("ī", "i"),
    ]
    labels.any(label => label.contains((query else "").lower_ascii().trim()))
  })

  expect frame.text().contains("╭ Parts ({parts.size})")
  expect screens.tiles_in(frame, "Parts").filter(tile => not tile.starts_with("No part")).sorted()
    == parts.map(part => "{part.name} {name_of(facts, part.name)}")
  if not picks.is_empty() {
    expect texts_in(frame, "Picked") == picks.chunks(7).map(row => model_tiles(facts, row))
  }

  rows = texts_in(frame, "Candidates").filter_map(row => row.words().first())
  expect rows.sorted() == samples.model_candidates(lines, picks).map(glyph => glyph.name)
}

test "every panel shows what the file says, after any keys and clicks" (
  first: Line,
  rest: List<Line>,
  steps: Steps,
) {
  lines = [first] + rest
  var screen = Screen(samples.file_of(lines), (120, 24))
  var frame = screen.press(""), glyph = ""
  for step in [Step.typed(:escape)] + steps {
    chosen = ui.highlighted_text(frame).cut(' ').0
    is_adding = step is :enter and screen.session.focused_name() == "palette"
    before = screen.picks()
    frame = screen.take_step(step)
    if is_adding { expect screen.picks() == before + chosen }
    if frame.text().contains("Problems in your file") { continue }

    picks = screen.state.search.picks.map(pick => Choice {
      part: Glyph.from_name(screen.state.character(pick.part).glyph) else panic("it's a glyph"),
      place: pick.place?.name else "",
    })

    expect_lists_as_modeled(frame, lines, picks)
    glyph = expect_details_of_highlighted(frame, facts_of(lines), glyph)
    expect_picks_in_green(frame, facts_of(lines), screen.picks())
  }
}

test "a picked part is green wherever it is in a tree, even if it's circular or has no entry" {
  lines: List<Line> = [
    Line { glyph: :a, parts: [:b, :c, :b] },
    Line { glyph: :b, parts: [:c, :b, :d] },
    Line { glyph: :c, parts: [:e] },
    Line { glyph: :e, parts: [] },
  ]
  var screen = Screen(samples.file_of(lines), (120, 40))
  _ = screen.pick(each("", "b") + each("", "c") + each("", "d") + each("", "ee"))
  for keys in [tab, down, down, down] {
    expect_picks_in_green(screen.press(keys), facts_of(lines), screen.picks())
  }
}
