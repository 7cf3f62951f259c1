// A definition and a lemma for the proof of `rows`.
part of breakdown

// Like `children`, for a stack of rows, in the order that they'll be popped.
spec fn waiting_children(stack: [Row], at: Int) -> [Part] {
  last = stack.last() else return []
  (if last.parent == at { [shown_by(last)] } else { [] })
    + waiting_children(stack[..stack.size - 1], at)
}

proof fn no_children_yet(tree: [Row], at: Int) {
  require every row in tree { row.parent != at }
  claim children(tree, at).is_empty() and waiting_children(tree, at).is_empty()
}
