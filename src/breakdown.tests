import ./linking
import ./row_layout { Widths }
import ./samples { Line, id_of, nth_glyph, orchard }

fn drawing(file: Str, glyph: Str, pane_width: Size = 60) -> List<Text> {
  known = linking.load(file, "").dictionary
  tree = rows(known, id_of(known, glyph))
  List.filled_by(tree.size, at => {
    note = if tree[at].is_repeat { "*" } else { "" }
    whole = Widths { glyph: 2, words: 0, places: 0, notes: note.size }
    layout = row_layout.fit(tree[at].depth, whole, pane_width)
    lines = layout.depth_label + branches(tree, at, layout.levels)
    "{lines}{known.characters[tree[at].id].glyph}{note}"
  })
}

test "a tree has the parts in their written order" {
  expect drawing(orchard, "木") == ["木"]
  expect drawing(orchard, "桔") == ["桔", "├─ 木", "└─ 吉", "   ├─ 士", "   └─ 口"]
}

test "a compound part is expanded only the first time" {
  expect drawing("{orchard}\n喆 | zhé | wise | 吉 吉 口", "喆")
    == ["喆", "├─ 吉", "│  ├─ 士", "│  └─ 口", "├─ 吉*", "└─ 口"]
  expect drawing(samples.tower(200, 2), "{nth_glyph(200)}").size == 401
}

test "a deep row gives its depth in place of the outer lines" {
  tree = drawing(samples.tower(3000, 1), "{nth_glyph(3000)}", 26)
  expect tree[4] == "         └─ {nth_glyph(2996)}"
  expect tree[3000] == "[3000]    └─ {nth_glyph(0)}"
}

test "each row is followed by exactly its parts, unless an earlier row was" (lines: List<Line>) {
  known = linking.load(samples.file_of(lines), "").dictionary
  for root in 0..known.size() {
    tree = rows(known, root)
    expect tree[0].id == root
    for at, row in tree {
      below = tree.filter(other => other.parent == at).map(other => other.id)
      is_new = tree[..at].all(earlier => earlier.id != row.id)
      expect below == if is_new { known.characters[row.id].part_ids() } else { List<Id>() }
    }
  }
}
