// The tree of how a character breaks down, as a list of rows.
import ./dictionary { Dictionary, Id }

pub data Row {
  id: Id,
  depth: Size,
  // The position of the row above this one in the tree.
  parent: Size?,
  is_last_child: Bool,
  // Its parts aren't listed, because an earlier row for the same character lists them.
  is_repeat: Bool = false,
}

// Each character is expanded once, since a full tree can double with each line of the file.
pub fn rows(known: Dictionary, root: Id) -> List<Row> {
  var done = List<Row>(), expanded = Set<Id>()
  var waiting: List<Row> = [Row { id: root, depth: 0, parent: none, is_last_child: true }]
  while waiting.pop() is some(row) {
    parts = known.characters[row.id].parts
    is_repeat = not parts.is_empty() and expanded.has(row.id)
    if not is_repeat {
      expanded.add(row.id)
      for index, id in reverse parts {
        waiting.push(Row {
          id,
          depth: row.depth + 1,
          parent: done.size,
          is_last_child: index == parts.size - 1,
        })
      }
    }

    done.push(Row { ..row, is_repeat })
  }

  done
}

const level_width = 3

// The lines that lead to a row. If they need more than `max_width` columns, only the nearest levels
// are drawn, after the row's depth, so that its character stays in sight.
pub fn branches(tree: [Row], position: Size, max_width: Size) -> Text {
  depth = tree[position].depth
  prefix = if depth * level_width > max_width { "[{depth}] " } else { "" }
  var drawn = "", at = position
  for _ in 0..min(depth, (max_width - prefix.size) / level_width) {
    drawn.insert(0, branch(at == position, tree[at].is_last_child))
    at = tree[at].parent else panic("only the root has no parent")
  }

  prefix + drawn
}

table branch(is_own_level: Bool, is_last_child: Bool) -> Str {
  true  | false => "├─ "
  true  | true  => "└─ "
  false | false => "│  "
  false | true  => "   "
}
