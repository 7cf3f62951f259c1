// How much of a row of the tree is drawn. A whole one has lines, a glyph, words, places and notes:
//
//     │  └─ 可 kě can (right, bottom) (circular) (as above)
import ./breakdown { level_width }

// A list that can scroll keeps this much of its width for the bar.
const scrollbar_width = 1

// The columns that each piece would take if it were whole. The words are the reading and the name.
pub data Widths { glyph: Size, words: Size, places: Size, notes: Size }

pub data Layout {
  // It stands in for the outer lines, and is empty if none is left out.
  depth_label: Text,
  // How many levels of lines are drawn, counting out from the row's own.
  levels: Size,
  // The words are cut to this. The places are shown only if they fit in it too.
  words_width: Size,
  shows_places: Bool,
}

// A row that's short of room gives up these, in this order:
//
// 1. Its places, all at once.
// 2. Its words, from their end.
// 3. Its outer lines, for which it shows its depth.
// 4. Its notes, which the pane's edge cuts. Giving up lines can't save them then, so it doesn't.
//
// So the columns are handed out in the opposite order.
pub fn fit(depth: Size, whole: Widths, pane_width: Size) -> Layout {
  after_notes = pane_width - scrollbar_width - whole.glyph - whole.notes

  // The lines get half of the pane at most, so that a deep row still has room for its words.
  half = pane_width / 2
  all_lines = depth * level_width
  label = "[{depth}] "
  can_keep_notes = min(all_lines, label.size) <= after_notes
  for_lines = if can_keep_notes { min(half, after_notes) } else { half }
  depth_label = if all_lines <= for_lines { "" } else { label }
  levels = ((for_lines - depth_label.size) / level_width).clamp(0, depth)

  words_width = max(after_notes - depth_label.size - levels * level_width, 0)
  shows_places = whole.words + whole.places <= words_width
  Layout { depth_label, levels, words_width, shows_places }
}
