// Lemmas for going down to the first book of a branch or a node.

part of walker

// What the tree has for a mark that passes a node, if it can't go on from there.
proof fn located_at_node(tree: Tree, mark: [u8], other: [u8], end: Int, node: Node) {
  require tree.passes(mark, end, node), agree(other, mark, end), other.size <= 1 << 48
  claim if other.size == end {
    tree.location_of(other) == tree.shape(node).location
  } else {
    tree.location_of(other) is none or tree.shape(node).children.size > 0
  }
}

// The books along a branch to a node all have that node's path.
proof fn under_child(tree: Tree, other: [u8], mark: [u8], turn: Turn, node: Node) {
  require tree.passes(mark, turn.depth, turn.node), tree.leads_to(turn, node)
  require is_along(tree, other, mark, turn),
    tree.location_of(other) is not none,
    other.size <= 1 << 48
  claim is_under(tree, other, mark, turn.depth, node)

  goes_on(tree, other, turn)
}

proof fn begins_with_own(tree: Tree, mark: [u8], own: [u8], node: Node, direction: Direction) {
  require tree.reaches(mark, mark.size, node),
    own == mark + tree.shape(node).path,
    own.size <= 1 << 48
  require first_slot(tree.shape(node), direction) is none
  claim begins_node(tree, own, mark, node, direction),
    tree.location_of(own) == tree.shape(node).location
}

proof fn begins_with_branch(
  tree: Tree,
  first: [u8],
  mark: [u8],
  own: [u8],
  turn: Turn,
  direction: Direction,
) {
  spec shape = tree.shape(turn.node)

  require tree.reaches(mark, mark.size, turn.node), own == mark + shape.path, turn.depth == own.size
  require first_slot(shape, direction) == turn.slot,
    begins_branch(tree, first, own, turn, direction)

  claim begins_node(tree, first, mark, turn.node, direction)
}

proof fn begins_with_child(
  tree: Tree,
  first: [u8],
  mark: [u8],
  turn: Turn,
  node: Node,
  direction: Direction,
) {
  require tree.passes(mark, turn.depth, turn.node), mark.size == turn.depth
  require turn.slot < tree.shape(turn.node).children.size, tree.leads_to(turn, node)
  require begins_node(tree, first, mark, node, direction)
  claim begins_branch(tree, first, mark, turn, direction)

  reaches_child(tree, mark, turn)
  prove every other: [u8] {
    if is_along(tree, other, mark, turn) and tree.location_of(other) is not none {
      not direction.is_beyond(first, other)
    }
  } by {
    under_child(tree, other, mark, turn, node)
  }
}

proof fn begins_with_leaf(
  tree: Tree,
  first: [u8],
  mark: [u8],
  trail: [Turn],
  place: Place,
  direction: Direction,
) {
  spec turn = place.turn
  spec books = place.leaf.books(tree.leaves)

  require can_enter(tree, mark, trail, turn)
  require is_leaf(tree.child_of(turn)), Leaf.of(tree.child_of(turn)) == place.leaf
  require place.slot < books.size,
    place.slot == if direction == :forward { 0 } else { books.size - 1 }
  require first == mark + books[place.slot].rest, first.size <= 1 << 48

  claim begins_branch(tree, first, mark, turn, direction),
    tree.location_of(first) == books[place.slot].location
  claim is_place(tree, first, place), is_trail(tree, first, trail, turn.node, turn.depth)

  spelled_place(tree, mark, first, place)
  trail_alike(tree, mark, first, trail, turn.node, turn.depth)
  starts_beside(tree, first, place, direction)
  prove every other: [u8] {
    if is_along(tree, other, mark, turn) and tree.location_of(other) is not none {
      not direction.is_beyond(first, other)
    }
  } by {
    in_leaf(tree, other, first, turn, place.leaf)
  }
}

// A turn joins the trail once the mark has the path of the node that it leads to.
proof fn trail_grows(tree: Tree, mark: [u8], longer: [u8], trail: [Turn], turn: Turn, node: Node) {
  require can_enter(tree, mark, trail, turn), tree.leads_to(turn, node)
  require longer == mark + tree.shape(node).path
  claim is_trail(tree, longer, trail + [turn], node, longer.size)

  reaches_child(tree, mark, turn)
  passes_alike(tree, mark, longer, turn.depth, turn.node)
  trail_alike(tree, mark, longer, trail, turn.node, turn.depth)
}

// The first book under the root is the first of all.
proof fn nearest_of_all(tree: Tree, found: u32?, first: [u8], direction: Direction) {
  require begins_node(tree, first, [], tree.top(), direction), found == tree.location_of(first)
  require found is not none or tree.shape(tree.top()).is_empty()
  claim is_nearest(tree, Way { direction, base: none, inclusive: false }, found, first)
}
