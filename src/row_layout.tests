// What a row of the tree gives up when it's short of room.
import unicode
import ./keys { end, tab }
import ./samples { Shape }
import ./screens { Screen, details_in, panel_in, with_starter }

test "a long name doesn't hide that a part was expanded above" {
  var screen =
    Screen("哥 | gē | brother | 可 可\n可 | kě | can, may, able to, to approve, to permit | 口")
  expect details_in(screen.press("{tab}{end}")).last()?.ends_with("… (as above)") == true
}

test "a row keeps its glyph and its notes, however long its reading and name are" (
  reading: u8,
  name: u8,
  extra_columns: u8,
) {
  file =
    "哥 | gē | brother | 可 可\n可 | {"ě".repeat(reading % 60)} | n{"宽".repeat(name % 40)} | 口 可"
  var screen = Screen(file, (60 + extra_columns % 70, 24))
  tree = details_in(screen.press("{tab}{end}"))[3..]
  expect tree[0].starts_with("├─ 可") and tree[0].ends_with(" (circular)")
  expect tree[2].starts_with("└─ 可") and tree[2].ends_with(" (circular) (as above)")
}

test "where there's no room for both, a row keeps its glyph and cuts its notes" {
  var screen = Screen("哥 | gē | brother | 可 可\n可 | kě | can | 口 可", (30, 24))
  expect details_in(screen.press("{tab}{end}")).last() == "└─ 可 (circu…"
}

test "a row with no room for its notes is too deep to indent" {
  file = """
    A | | a | ZB
    B | | b | C
    C | | c | D
    D | | d | E
    E | | e | F
    F | | f | G
    G | | g | Z
    Z | | z | Z木
    """
  var screen = with_starter(file, (80, 40))
  frame = screen.pick("ZZ")
  expect screen.candidates() == "A"
  expect details_in(frame)[2..] == [
    "A  a",
    "├─ Z  z (circular)",
    "│  └─ 木 mù tree",
    "└─ B  b",
    "   └─ C  c",
    "      └─ D  d",
    "         └─ E  e",
    "            └─ F  f",
    "               └─ G  g",
    "[7]             └─ Z  (circular) (as above)",
  ]
}

// All of a row's lines if they fit in half of the pane, or else its depth and as many as then do.
fn usual_lines(tree: [breakdown.Row], at: Size, width: Int) -> Text {
  var lines = breakdown.branches(tree, at, tree[at].depth), levels = tree[at].depth
  while 2 * unicode.display_width(lines) > width {
    levels -= 1
    lines = "[{tree[at].depth}] {breakdown.branches(tree, at, levels)}"
  }

  lines
}

test "from 80 columns up, every row's notes are whole, and its lines give way only if they must" (
  shape: Shape,
  is_circular: Bool,
  name: u8,
  levels: u8,
  extra_columns: u8,
) {
  // The shape is a part at every level, and the tallest of these trees scroll.
  height = 1 + levels % 16
  own_part = if is_circular { shape.glyph } else { "" }
  var file = "{shape.glyph} | | n{"宽".repeat(name % 20)} | 口 {own_part}\n"
  for level in 0..height {
    below = if level == 0 { "" } else { "{samples.nth_glyph(level - 1)}" }
    file.add("{samples.nth_glyph(level)} | | level | {shape.glyph} {below}\n")
  }

  var screen = Screen(file, (each(80, 81 + extra_columns % 20), 40))
  frame = screen.press("{tab}{end}{tab}{end}")
  root = screen.state.highlighted_candidate() else panic("the file has entries")
  tree = breakdown.rows(screen.state.search.known.value, root)
  width = panel_in(frame, "Details")[0].size - 2
  drawn = details_in(frame).last_items(tree.size)
  for index, row in drawn {
    at = tree.size - drawn.size + index
    glyph = screen.state.character(tree[at].id).glyph
    var notes = ""
    if glyph == shape.glyph and is_circular { notes.add(" (circular)") }
    if glyph == shape.glyph and at > 1 { notes.add(" (as above)") }
    expect row.contains(glyph) and row.ends_with(notes)

    usual = usual_lines(tree, at, width) + unicode.pad_end(glyph, 2)
    is_roomy = unicode.display_width(usual + notes) < width
    expect row.starts_with(if is_roomy { usual } else { "[{tree[at].depth}] " })
  }
}

test "a row's places come ahead of its notes, and are the first thing that it loses" {
  file = "哥 | gē | brother | ⿱可可\n可 | kě | can, may, able to | ⿹可口"
  full = "└─ 可 kě can, may, able to (bottom) (circular) (as above)"
  bare = full.replace(" (bottom)", "")
  var screen = Screen(file, (each(60..120), 24))
  frame = screen.press("{tab}{end}")
  row = details_in(frame)[5]

  // The pane keeps a column on each side, and one for a scrollbar.
  room = panel_in(frame, "Details")[0].size - 3
  if room >= unicode.display_width(full) {
    expect row == full
  } else if room >= unicode.display_width(bare) {
    expect row == bare
  } else {
    expect row.ends_with("… (circular) (as above)") and not row.contains("(b")
  }
}
