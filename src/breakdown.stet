// The tree of how a character breaks down, as a list of rows.
part breakdown_proofs

import ./dictionary { Dictionary, Id, Part }
import ./places { Placement }

pub data Row {
  id: Id,
  // Where it is in the whole character, and not just in its parent.
  placement: Placement,
  depth: Size,
  // The position of the row above this one in the tree.
  parent: Size?,
  is_last_child: Bool,
  // Its parts aren't listed, because an earlier row for the same character lists them.
  is_repeat: Bool = false,
}

spec fn shown_by(row: Row) -> Part { Part { id: row.id, placement: row.placement } }

// The characters in the rows that hang directly from the one at `at`, in order, and where they are.
spec fn children(tree: [Row], at: Int) -> [Part] {
  last = tree.last() else return []
  children(tree[..tree.size - 1], at) + if last.parent == at { [shown_by(last)] } else { [] }
}

spec fn listed_parts(known: Dictionary, row: Row) -> [Part] {
  if not row.is_repeat and row.id < known.characters.size {
    known.characters[row.id].parts.map(part => Part {
      ..part,
      placement: row.placement.then(part.placement),
    })
  } else {
    []
  }
}

// Whether a row is one level below one of these.
spec fn hangs_from(row: Row, above: [Row]) -> Bool {
  row.parent is some(parent) and parent < above.size and row.depth == above[parent].depth + 1
}

spec fn is_expanded(id: Id, above: [Row]) -> Bool {
  any row in above { row.id == id and not row.is_repeat }
}

// Each character is expanded once, since a full tree can double with each line of the file.
pub fn rows(known: Dictionary, root: Id) -> List<Row> {
  claim result.first() is some(top)
    and top.id == root
    and top.depth == 0
    and top.placement == Placement {}
  claim every at in 1..result.size { hangs_from(result[at], result[..at]) }

  // Each row has exactly its character's parts below it, unless an earlier row has them.
  claim every at, row in result { children(result, at) == listed_parts(known, row) }
  claim every at, row in result { not row.is_repeat or is_expanded(row.id, result[..at]) }

  var done = List<Row>(), expanded = Set<Id>()
  var waiting: List<Row> = [
    Row { id: root, placement: Placement {}, depth: 0, parent: none, is_last_child: true },
  ]
  while waiting.pop() is some(row) {
    invariant if done.is_empty() {
      waiting.size == 1
        and waiting[0].id == root
        and waiting[0].placement == Placement {}
        and waiting[0].depth == 0
        and waiting[0].parent is none
    } else {
      done[0].id == root
        and done[0].placement == Placement {}
        and done[0].depth == 0
        and done[0].parent is none
        and every other in waiting { hangs_from(other, done) }
    }

    invariant every at in 1..done.size { hangs_from(done[at], done[..at]) }
    invariant every at in 0..done.size {
      children(done, at) + waiting_children(waiting, at) == listed_parts(known, done[at])
    }

    invariant every at in 0..done.size {
      not done[at].is_repeat or is_expanded(done[at].id, done[..at])
    }

    invariant every id in expanded { is_expanded(id, done) }

    proof no_children_yet(done, done.size)
    proof no_children_yet(waiting, done.size)
    spec rest = waiting
    parts = known.characters[row.id].parts
    is_repeat = not parts.is_empty() and expanded.has(row.id)
    if not is_repeat {
      expanded.add(row.id)
      for index, part in reverse parts {
        invariant waiting_children(waiting, done.size)
          == listed_parts(known, Row { ..row, is_repeat })[index..]
        invariant every at in 0..done.size {
          waiting_children(waiting, at) == waiting_children(rest, at)
        }

        invariant every other in waiting {
          hangs_from(other, done) or (other.parent == done.size and other.depth == row.depth + 1)
        }

        waiting.push(Row {
          id: part.id,
          placement: row.placement.then(part.placement),
          depth: row.depth + 1,
          parent: done.size,
          is_last_child: index == parts.size - 1,
        })
      }
    }

    done.push(Row { ..row, is_repeat })
  }

  done
}

// The columns that one level's line takes.
pub const level_width = 3

// The lines that lead to a row, for just its nearest `levels` levels.
pub fn branches(tree: [Row], position: Size, levels: Size) -> Text {
  require levels <= tree[position].depth

  var drawn = "", at = position
  for _ in 0..levels {
    drawn.insert(0, branch(at == position, tree[at].is_last_child))
    at = tree[at].parent else panic("only the root has no parent")
  }

  drawn
}

table branch(is_own_level: Bool, is_last_child: Bool) -> Str {
  true  | false => "├─ "
  true  | true  => "└─ "
  false | false => "│  "
  false | true  => "   "
}
