// Borders and columns stay lined up, whatever mix of wide and narrow characters a file has.
import unicode
import extra/tui { Frame }
import ./keys { down, end, enter, escape, tab }
import ./samples { Shape, orchard }
import ./screens { Screen, Steps, details_in, on_terminal, panel_in, text_after, texts_in }

test "borders and columns line up, whatever the widths" {
  file =
    "木 | mù | tree |\nA | a | narrow |\n𠂇 | 手 | {"宽".repeat(50)} | 木 A\n有 | yǒu | have | 𠂇"
  var screen = Screen(file, (each(61, 80, 121), 24))
  frame = screen.press(each("", enter, "{tab}{down}{down}"))
  lines = frame.text().lines().map(line => "{line}")
  for line in lines[..23] { expect unicode.display_width(line) == frame.columns }
  expect text_after("", file).contains("A  a      narrow")
    and text_after("", file).contains("𠂇 手     宽")
}

type Shapes = List<Shape> where it.size <= 4
data Wording { reading: Shapes, meaning: Shapes, repeats: u8 }

// Each shape has a line, and is a part of the next. A meaning begins with M, which nothing else on
// the screen has. The last lines have problems whose messages are full of those shapes.
fn mixed_file(wordings: [Wording; 8]) -> Text {
  var file = "", parts = ""
  for index, shape in Shape.all {
    Wording { reading, meaning, repeats } = wordings[index]
    spell = [reading, meaning].map(shapes => shapes.map(each => each.glyph).join(""))
    file.add(
      "{shape.glyph} | {spell[0].repeat(repeats % 3)} | M{spell[1].repeat(repeats % 9)} | {parts}\n"
    )
    parts.add(" {shape.glyph}")
  }

  "{file}全 | quán | M |{parts} 全\n{file}"
}

fn border_cells(box: screens.Box) -> List<(Int, Int, Str)> {
  var border: List<(Int, Int, Str)> = [
    (box.top, box.left, "╭"),
    (box.top, box.right, "╮"),
    (box.bottom, box.left, "╰"),
    (box.bottom, box.right, "╯"),
  ]
  for row in box.top + 1..box.bottom {
    border.extend([(row, box.left, "│"), (row, box.right, "│")])
  }

  for column in box.left + 1..box.right { border.push((box.bottom, column, "─")) }
  border
}

fn meaning_columns(frame: Frame, title: Str) -> List<List<Int>> {
  panel_in(frame, title)
    .filter(row => not screens.text_of(row).is_empty())
    .map(row => List.filled_by(row.size, at => at).filter(at => row[at].text == "M"))
}

fn expect_columns_in_line(frame: Frame) {
  for title in ["Picked", "Parts"] {
    rows = meaning_columns(frame, title).filter(row => not row.is_empty())
    for row in rows { expect row[0] == 3 and row == rows[0].first_items(row.size) }
  }

  meanings = meaning_columns(frame, "Candidates")
  for row in meanings { expect row.size == 1 and row == meanings[0] }
  for row in panel_in(frame, "Candidates")[..meanings.size] {
    expect row.find_where(cell => cell.style.color is :yellow) == 3
  }
}

test "every border and column is in its place, also behind the list of problems" (
  wordings: [Wording; 8],
  steps: Steps,
  extra_columns: u8,
  extra_rows: u8,
) {
  var screen = Screen(mixed_file(wordings), (60 + extra_columns % 70, 20 + extra_rows % 12))
  _ = screen.press("")
  for step in steps { _ = screen.take_step(step) }

  // Esc closes the list of problems, if a step opened it.
  _ = screen.press(escape)
  frame = on_terminal(screen.press(""))
  expect_columns_in_line(frame)
  cells = screens.cells_of(frame)
  boxes = ["Picked", "Parts", "Candidates", "Details"].map(title => screens.box_of(cells, title))
  edge = frame.columns - 1
  expect boxes.map(box => (box.left, box.right))
    == [(0, edge), (0, edge), (0, boxes[3].left - 1), (boxes[2].right + 1, edge)]
  borders = boxes.flat_map(border_cells)
  for (row, column, text) in borders { expect cells[row][column].text == text }

  covered = screens.cells_of(on_terminal(screen.press("p")))
  dialog = screens.box_of(covered, "Problems")
  for (row, column, text) in border_cells(dialog) { expect covered[row][column].text == text }
  for (row, column, text) in borders {
    is_hidden = dialog.top <= row <= dialog.bottom and dialog.left <= column <= dialog.right
    expect is_hidden or covered[row][column].text == text
  }
}

test "the list of problems may cut a wide character in half on either side" {
  file = "木 | | {"宽".repeat(99)} |\n林 | | a{"宽".repeat(99)} | 木 木 宽\n森 | | {"宽".repeat(99)} | 林 木"
  var screen = Screen(file, (each(78..84), 24))
  before = screens.cells_of(screen.press("{tab}{end}"))
  after = screens.cells_of(screen.press("p"))
  dialog = screens.box_of(after, "Problems")
  for row in dialog.top..=dialog.bottom {
    expect after[row].size == before[row].size
    for column, cell in before[row] {
      if dialog.left <= column <= dialog.right { continue }
      is_cut = (column == dialog.left - 1 and before[row][column + 1].text == "")
        or (column == dialog.right + 1 and cell.text == "")
      expect after[row][column].text == if is_cut { " " } else { cell.text }
    }
  }
}

test "a name that's typed in wide characters leaves the palette's corner in its place" {
  var screen = Screen(orchard, (each(40, 41), 24))
  frame = screen.press("/{"宽".repeat(each(1, 30))}")
  expect screens.box_of(screens.cells_of(frame), "Parts").right == frame.columns - 1
}

test "a long reading widens its column, and a very long one is cut there but whole in the details" {
  file = "重 | zhòng chóng | heavy |\n木 | mù | tree |"
  var screen = Screen(file)
  expect texts_in(screen.press(""), "Candidates")[..2]
    == ["重 zhòng chóng heavy", "木 mù          tree"]

  screen = Screen("行 | xíng, háng, héng | to walk |\n{file}")
  frame = screen.press("")
  expect texts_in(frame, "Candidates")[..3]
    == ["行 xíng, háng,… to walk", "重 zhòng chóng  heavy", "木 mù           tree"]
  expect details_in(frame)[0] == "行 xíng, háng, héng"
}

test "a glyph that's wider than two columns is an ellipsis in a list, but whole in the details" {
  var screen = Screen("{Shape.oversized.glyph} | gg | jamo |")
  frame = screen.press("")
  expect texts_in(frame, "Candidates")[0] == "…  gg     jamo"
  expect details_in(frame)[0] == "{Shape.oversized.glyph} gg"
}

test "a cluster that's too long for a frame to keep doesn't move the border" {
  var screen = Screen("木 | | M{"\u{1100}".repeat(each(16, 17, 18, 40))} |", (67, 20))
  cells = screens.cells_of(on_terminal(screen.press("")))
  for (row, column, text) in border_cells(screens.box_of(cells, "Details")) {
    expect cells[row][column].text == text
  }
}
