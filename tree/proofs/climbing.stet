// Lemmas for leaving a branch or a node that has no more books.

part of walker

proof fn ends_with_child(tree: Tree, mark: [u8], turn: Turn, halt: Halt, direction: Direction) {
  require tree.takes(mark, turn), tree.leads_to(turn, halt.node), halt.depth == turn.depth
  require ends_node(tree, mark, halt, direction)
  claim ends_branch(tree, mark, turn, direction)

  prove every other: [u8] {
    if is_along(tree, other, mark, turn) and tree.location_of(other) is not none {
      not direction.is_beyond(other, mark)
    }
  } by {
    under_child(tree, other, mark, turn, halt.node)
  }
}

proof fn ends_with_branch(tree: Tree, mark: [u8], turn: Turn, direction: Direction) {
  spec halt = halt_at(tree, turn)

  require tree.takes(mark, turn), ends_branch(tree, mark, turn, direction)
  require not goes_beyond(tree.shape(turn.node), turn.slot, direction)

  claim ends_node(tree, mark, halt, direction)

  prove every other: [u8] {
    if is_under(tree, other, mark, halt.depth, halt.node) and tree.location_of(other) is not none {
      not direction.is_beyond(other, mark)
    }
  } by {
    located_at_node(tree, mark, other, turn.depth, turn.node)
  }
}

// A node's own mark is its first, and its last if it has no branches.
proof fn ends_with_own(tree: Tree, mark: [u8], node: Node, direction: Direction) {
  spec halt = Halt { node, depth: mark.size - tree.shape(node).path.size }

  require tree.passes(mark, mark.size, node), mark.size <= 1 << 48
  require direction == :backward or tree.shape(node).children.size == 0

  claim ends_node(tree, mark, halt, direction), tree.halt(mark) == halt

  prove every other: [u8] {
    if is_under(tree, other, mark, halt.depth, node) and tree.location_of(other) is not none {
      not direction.is_beyond(other, mark)
    }
  }
}

// A way that starts past the end of the base's leaf has no book along that branch.
proof fn ends_with_leaf(tree: Tree, way: Way, base: [u8], turn: Turn, found: Leaf, slot: Int) {
  spec books = found.books(tree.leaves)

  require way.base == base, takes_leaf(tree, base, turn, found), base.size <= 1 << 48
  require starts_at(books, Way { ..way, base: base[turn.depth..] }, slot)
  require slot == if way.direction == :forward { books.size } else { -1 }

  claim ends_branch(tree, base, turn, way.direction)
  claim not way.inclusive or tree.location_of(base) is none

  located_in_leaf(tree, base, turn)
  prove every other: [u8] {
    if is_along(tree, other, base, turn) and tree.location_of(other) is not none {
      not way.direction.is_beyond(other, base)
    }
  } by {
    in_leaf(tree, other, base, turn, found)
  }
}

// There's nothing beyond the root.
proof fn nearest_is_none(tree: Tree, mark: [u8], direction: Direction) {
  require ends_node(tree, mark, Halt { node: tree.top(), depth: 0 }, direction)
  claim is_nearest(tree, past(mark, direction), none, mark)
}

// After the last book of one branch comes the first of the next, or else the node's own.
proof fn nearest_beside(tree: Tree, base: [u8], turn: Turn, first: [u8], direction: Direction) {
  spec slot = turn.slot + direction.step

  require tree.takes(base, turn), ends_branch(tree, base, turn, direction), slot <= 256
  require tree.location_of(first) is not none
  require if slot < 0 {
    first == base[..turn.depth]
  } else {
    begins_branch(tree, first, base[..turn.depth], Turn { ..turn, slot }, direction)
  }

  claim is_nearest(tree, past(base, direction), tree.location_of(first), first)

  prove agree(first, base, turn.depth)
  prove every other: [u8] {
    if direction.is_beyond(other, base) and tree.location_of(other) is not none {
      not direction.is_beyond(first, other)
    }
  } by {
    if not agree(other, base, turn.depth) { outside_prefix(other, base, first, turn.depth) }
  }
}

// After a node's own mark comes the first book of its first branch.
proof fn nearest_below(tree: Tree, base: [u8], node: Node, first: [u8]) {
  require tree.passes(base, base.size, node),
    base.size <= 1 << 48,
    tree.location_of(first) is not none
  require begins_branch(tree, first, base, Turn { node, slot: 0, depth: base.size }, :forward)
  claim is_nearest(tree, past(base, :forward), tree.location_of(first), first)

  prove every other: [u8] {
    if base < other and tree.location_of(other) is not none { not other < first }
  } by {
    if not agree(other, base, base.size) { outside_prefix(other, base, first, base.size) }
  }
}
