// Runs the view with no terminal, and reads what it has drawn.
import unicode
import extra/term_ui as ui
import extra/tui { Frame, Style }
import ./app { App }
import ./keys { backspace, down, end, enter, escape, page_down, right, tab }
import ./linking
import ./samples { glyphs_of, orchard }
import ./starter
import ./view

pub data Screen { state: App, session: ui.Session }

pub fn Screen.new(file: Str, size: (Int, Int) = (80, 24), starter_file: [u8] = "") -> Screen {
  Screen { state: App.new(linking.load(file, starter_file)), session: ui.Session.new(size) }
}

// Opens the file on top of the starter set, and picks these parts.
pub fn with_starter(file: Str = "", size: (Int, Int) = (80, 24), picks: Str = "") -> Screen {
  var screen = Screen(file, size, starter.file)
  _ = screen.pick(picks)
  screen
}

pub fn Screen.press(edit self, keys: Str) -> Frame {
  @session.send_keys(keys)
  @session.render((edit provider) => with ui.View = edit provider { view.show(edit @state) })
}

// Presses the keys, and returns what's then highlighted in the pane that has the focus.
pub fn Screen.highlighted(edit self, keys: Str) -> Text { ui.highlighted_text(@press(keys)).trim() }

pub fn Screen.picks(self) -> Text {
  glyphs_of(@state.search.known.value, @state.search.picks.map(pick => pick.part))
}

pub fn Screen.shown_parts(self) -> Text { glyphs_of(@state.search.known.value, @state.shown_parts) }

pub fn Screen.candidates(self) -> Text {
  glyphs_of(@state.search.known.value, @state.search.candidates)
}

// Finds each part by its glyph and adds it. The palette has to offer it.
pub fn Screen.pick(edit self, parts: Str) -> Frame {
  before = @picks()
  for part in parts.chars { _ = @press("/{part}{enter}") }
  expect @picks() == before + parts
  @press("")
}

pub fn picks_after(keys: Str) -> Text {
  var screen = Screen(orchard)
  _ = screen.press(keys)
  screen.picks()
}

pub fn text_after(keys: Str, file: Str = orchard) -> Text {
  var screen = Screen(file)
  screen.press(keys).text()
}

// Most of the events that a frame listens for are clicks, so keys are drawn separately.
pub table Typed | keys: Str {
  tab           | tab
  right         | right
  down          | down
  page_down     | page_down
  end           | end
  backspace     | backspace
  escape        | escape
  place         | "w"
  find_glyph    | "/b"
  find_tone     | "/YIN"
  find_number   | "/2"
}

// Something that a user does, for the tests that generate them.
pub type Step = typed(Typed) | enter | event(u8)
pub type Steps = List<Step> where it.size <= 16

pub fn Screen.take_step(edit self, step: Step) -> Frame {
  match step {
    :typed(typed) => @press(typed.keys)
    :enter => @press(enter)
    :event(choice) => {
      // After a q the program has ended, and the remaining steps would test nothing.
      events = @session.active_events().filter(event => event is not :key(:char('q'), _))
      @session.send_event(events[choice % events.size])
      @press("")
    }
  }
}

// What a terminal shows once it has been sent this frame. A frame's own text comes up short after a
// cluster of more than 16 code points, but what's sent puts the cursor right.
pub fn on_terminal(frame: Frame) -> Frame {
  var display = tui.Display.new(tui.Modes {}), terminal = tui.Pane.new(frame.columns, frame.rows, 0)
  _ = terminal.push(display.draw(frame))
  terminal.frame(0)
}

// One column of one row. A wide glyph is in its first cell, and its other cells have no text.
pub data Cell { text: Text, style: Style }

pub fn cells_of(frame: Frame) -> List<List<Cell>> {
  frame.runs().map(runs => {
    var row = List<Cell>()
    for run in runs {
      for glyph in unicode.graphemes(run.text) {
        row.push(Cell { text: glyph, style: run.style })
        for _ in 1..unicode.display_width(glyph) { row.push(Cell { text: "", style: run.style }) }
      }
    }

    row
  })
}

// The text without a scrollbar, or the spaces at its end.
pub fn text_of(cells: [Cell]) -> Text {
  cells.map(cell => cell.text).join("").replace("┃", " ").trim_end()
}

// A border's first and last rows and columns.
pub data Box { top: Int, bottom: Int, left: Int, right: Int }

pub fn box_of(cells: [List<Cell>], title: Str) -> Box {
  for top, row in cells {
    for left, corner in row {
      if corner.text != "╭" or not text_of(row[left..]).starts_with("╭ {title}") { continue }
      width = row[left..].find_where(cell => cell.text == "╮") else panic("{title} has no end")
      height = cells[top..].find_where(below => below.get(left)?.text == "╰")
        else panic("{title} has no bottom")
      return Box { top, bottom: top + height, left, right: left + width }
    }
  }

  panic("{title} isn't on the screen")
}

// The cells inside the border that has this title.
pub fn panel_in(frame: Frame, title: Str) -> List<List<Cell>> {
  cells = cells_of(frame)
  box = box_of(cells, title)
  cells[box.top + 1..box.bottom].map(row => copy row[box.left + 1..box.right])
}

pub fn texts_in(frame: Frame, title: Str) -> List<Text> {
  panel_in(frame, title).map(row => text_of(row))
}

// The heading and the tree, without the pane's padding, the line between them or any blank rows.
pub fn details_in(frame: Frame) -> List<Text> {
  texts_in(frame, "Details")
    .map(row => "{row.trim_prefix(" ")}")
    .filter(row => not row.is_empty() and not row.starts_with("─"))
}

// A list's selected row is reversed if the list has the focus, and underlined if it hasn't.
pub fn highlighted_in(frame: Frame, title: Str) -> List<Text> {
  panel_in(frame, title)
    .filter(row => row.any(cell => cell.style.reverse or cell.style.underline))
    .map(row => text_of(row))
}

// The words that are green in each row, with one space between them.
pub fn green_in(frame: Frame, title: Str) -> List<Text> {
  panel_in(frame, title).map(row => {
    shown = row.map(cell => if cell.style.color is :green { cell.text[..] } else { " " }).join("")
    shown.words().list().join(" ")
  })
}

// Each tile's narrow glyph and its name, if tiles are at least three spaces apart.
pub fn tiles_in(frame: Frame, title: Str) -> List<Text> {
  texts_in(frame, title)
    .flat_map(row => row.split_text("   ").map(tile => tile.words().list().join(" ")))
    .filter(tile => not tile.is_empty())
}
