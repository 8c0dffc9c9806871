// Lemmas for leaving a branch or a node that has no more books.

part of walker

// Of two marks that pass a node, the one in the further slot is beyond the other.
proof fn beyond_by_slot(shape: Shape, far: [u8], near: [u8], depth: Int, direction: Direction) {
  spec far_slot = if far.size > depth >= 0 { shape.slot_of(far[depth]) } else { -1 }
  spec near_slot = if near.size > depth >= 0 { shape.slot_of(near[depth]) } else { -1 }

  require agree(far, near, depth)

  claim if (if direction == :forward { far_slot > near_slot } else { far_slot < near_slot }) {
    direction.is_beyond(far, near)
  }

  if far_slot > near_slot { ordered_by_slot(shape, near, far, depth) }
  if far_slot < near_slot { ordered_by_slot(shape, far, near, depth) }
}

proof fn ends_with_child(tree: Tree, mark: [u8], turn: Turn, halt: Halt, direction: Direction) {
  require tree.takes(mark, turn), tree.leads_to(turn, halt.node), halt.depth == turn.depth
  require ends_node(tree, mark, halt, direction)
  claim ends_branch(tree, mark, turn, direction)

  prove every other: [u8] {
    if is_along(tree, other, mark, turn) and tree.location_of(other) is not none {
      not direction.is_beyond(other, mark)
    }
  } by {
    under_child(tree, other, mark, turn, halt.node)
  }
}

proof fn ends_with_branch(tree: Tree, mark: [u8], turn: Turn, direction: Direction) {
  spec halt = halt_at(tree, turn)

  require tree.takes(mark, turn), ends_branch(tree, mark, turn, direction)
  require not goes_beyond(tree.shape(turn.node), turn.slot, direction)

  claim ends_node(tree, mark, halt, direction)

  prove every other: [u8] {
    if is_under(tree, other, mark, halt.depth, halt.node) and tree.location_of(other) is not none {
      not direction.is_beyond(other, mark)
    }
  } by {
    prove agree(other, mark, turn.depth)
    located_at_node(tree, mark, other, turn.depth, turn.node)
    beyond_by_slot(tree.shape(turn.node), mark, other, turn.depth, direction)
    if other.size > turn.depth and tree.shape(turn.node).slot_of(other[turn.depth]) == turn.slot {
      prove is_along(tree, other, mark, turn)
    }
  }
}

// A node's own mark is its first, and its last if it has no branches.
proof fn ends_with_own(tree: Tree, mark: [u8], node: Node, direction: Direction) {
  spec halt = Halt { node, depth: mark.size - tree.shape(node).path.size }

  require tree.passes(mark, mark.size, node), mark.size <= 1 << 48
  require direction == :backward or tree.shape(node).children.size == 0

  claim ends_node(tree, mark, halt, direction), tree.halt(mark) == halt

  passes_alike(tree, mark, mark, mark.size, node)
  prove every other: [u8] {
    if is_under(tree, other, mark, halt.depth, node) and tree.location_of(other) is not none {
      not direction.is_beyond(other, mark)
    }
  } by {
    prove agree(other, mark, mark.size)
    located_at_node(tree, mark, other, mark.size, node)
    ordered_by_rest(other, mark, mark.size)
  }
}

// A way that starts past the end of the base's leaf has no book along that branch.
proof fn ends_with_leaf(tree: Tree, way: Way, base: [u8], turn: Turn, found: Leaf, slot: Int) {
  spec books = found.books(tree.leaves)

  require way.base == base, takes_leaf(tree, base, turn, found), base.size <= 1 << 48
  require starts_at(books, Way { ..way, base: base[turn.depth..] }, slot)
  require slot == if way.direction == :forward { books.size } else { -1 }

  claim ends_branch(tree, base, turn, way.direction)
  claim not way.inclusive or tree.location_of(base) is none

  located_in_leaf(tree, base, turn)
  prove every other: [u8] {
    if is_along(tree, other, base, turn) and tree.location_of(other) is not none {
      not way.direction.is_beyond(other, base)
    }
  } by {
    in_leaf(tree, other, base, turn, found)
  }
}

// There's nothing beyond the root.
proof fn nearest_is_none(tree: Tree, mark: [u8], direction: Direction) {
  require ends_node(tree, mark, Halt { node: tree.top(), depth: 0 }, direction)
  claim is_nearest(tree, past(mark, direction), none, mark)

  prove every other: [u8] {
    tree.location_of(other) is none or not direction.is_beyond(other, mark)
  } by {
    if tree.location_of(other) is not none {
      under_top(tree, other)
      prove is_under(tree, other, mark, 0, tree.top())
    }
  }
}

// After the last book of one branch comes the first of the next, or else the node's own.
proof fn nearest_beside(tree: Tree, base: [u8], turn: Turn, first: [u8], direction: Direction) {
  spec shape = tree.shape(turn.node)
  spec slot = turn.slot + direction.step

  require tree.takes(base, turn), ends_branch(tree, base, turn, direction), slot <= 256
  require tree.location_of(first) is not none
  require if slot < 0 {
    first == base[..turn.depth]
  } else {
    begins_branch(tree, first, base[..turn.depth], Turn { ..turn, slot }, direction)
  }

  claim is_nearest(tree, past(base, direction), tree.location_of(first), first)

  prove agree(first, base, turn.depth)
  beyond_by_slot(shape, first, base, turn.depth, direction)
  prove direction.is_beyond(first, base)
  prove every other: [u8] {
    if direction.is_beyond(other, base) and tree.location_of(other) is not none {
      not direction.is_beyond(first, other)
    }
  } by {
    if agree(other, base, turn.depth) {
      prove not is_along(tree, other, base, turn)
      beyond_by_slot(shape, base, other, turn.depth, direction)
      beyond_by_slot(shape, other, first, turn.depth, direction)
      ordered_by_rest(other, first, turn.depth)
      if slot >= 0 and shape.covers(slot, other, turn.depth) {
        prove is_along(tree, other, base[..turn.depth], Turn { ..turn, slot })
      }
    } else {
      outside_prefix(other, base, first, turn.depth)
    }
  }
}

// After a node's own mark comes the first book of its first branch.
proof fn nearest_below(tree: Tree, base: [u8], node: Node, first: [u8]) {
  require tree.passes(base, base.size, node),
    base.size <= 1 << 48,
    tree.location_of(first) is not none
  require begins_branch(tree, first, base, Turn { node, slot: 0, depth: base.size }, :forward)
  claim is_nearest(tree, past(base, :forward), tree.location_of(first), first)

  turn = Turn { node, slot: 0, depth: base.size }
  prove is_along(tree, first, base, turn)
  ordered_by_slot(tree.shape(node), base, first, base.size)
  prove every other: [u8] {
    if base < other and tree.location_of(other) is not none { not other < first }
  } by {
    if not agree(other, base, base.size) {
      outside_prefix(other, base, first, base.size)
    } else if not is_along(tree, other, base, turn) {
      ordered_by_rest(other, base, base.size)
      ordered_by_slot(tree.shape(node), first, other, base.size)
    }
  }
}
