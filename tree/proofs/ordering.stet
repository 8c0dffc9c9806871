// Lemmas on the order of marks, which is the order of the branches that they take.

part of walker

// Whether `other` comes before both marks, or after both.
spec fn is_outside(other: [u8], a: [u8], b: [u8]) -> Bool {
  (other < a and other < b) or (a < other and b < other)
}

proof fn ordered_by_rest(a: [u8], b: [u8], depth: Int) {
  require agree(a, b, depth)
  claim (a < b) == (a[depth..] < b[depth..]), (b < a) == (b[depth..] < a[depth..])
  claim (a == b) == (a[depth..] == b[depth..])
}

// The marks that start alike are together.
proof fn outside_prefix(other: [u8], a: [u8], b: [u8], depth: Int) {
  require agree(a, b, depth), not agree(other, a, depth)
  claim is_outside(other, a, b)
  decreases depth

  if not agree(other, a, depth - 1) { outside_prefix(other, a, b, depth - 1) }
}

// So are those that go along one branch.
proof fn outside_branch(tree: Tree, other: [u8], a: [u8], b: [u8], turn: Turn) {
  spec shape = tree.shape(turn.node)

  require shape.covers(turn.slot, a, turn.depth), is_along(tree, b, a, turn)
  require not is_along(tree, other, a, turn)

  claim is_outside(other, a, b)

  if not agree(other, a, turn.depth) { outside_prefix(other, a, b, turn.depth) }
}
