// What a walker is meant to find, and what it knows between steps.

part of walker

// Whether `mark` is further than `base` in this direction.
pub spec fn Direction.is_beyond(self, mark: [u8], base: [u8]) -> Bool {
  if self == :forward { base < mark } else { mark < base }
}

// The marks beyond a base in one direction, and perhaps the base too. With no base it's all marks.
pub spec data Way { direction: Direction, base: List<u8>?, inclusive: Bool }

pub spec fn Way.has(self, mark: [u8]) -> Bool {
  base = @base else return true
  @direction.is_beyond(mark, base) or (@inclusive and mark == base)
}

pub spec fn past(base: [u8], direction: Direction) -> Way {
  Way { direction, base, inclusive: false }
}

// Whether `mark` is the first book along this way and `found` is its location, or there's none.
pub spec fn is_nearest(tree: Tree, way: Way, found: u32?, mark: [u8]) -> Bool {
  opaque

  (found is none or (way.has(mark) and tree.location_of(mark) == found))
    and (every other: [u8] {
      if way.has(other) and tree.location_of(other) is not none {
        found is not none and not way.direction.is_beyond(mark, other)
      }
    })
}

// Whether the range has no book along this way.
pub spec fn runs_out(tree: Tree, range: Range, way: Way) -> Bool {
  opaque

  every other: [u8] {
    if way.has(other) and tree.location_of(other) is not none { not range.has(other) }
  }
}

// Whether the walker has found the first book along this way, and is ready to step on from it. If
// the range has none there, it needn't find one.
pub spec fn Walker.has_found(self, tree: Tree, range: Range, way: Way, found: u32?) -> Bool {
  (is_nearest(tree, way, found, @mark) and (found is none or @is_at(tree, @mark)))
    or (found is none and runs_out(tree, range, way))
}

// Whether the walker's place and trail are those of this mark.
pub spec fn Walker.is_at(self, tree: Tree, mark: [u8]) -> Bool {
  if @place is some(place) {
    is_place(tree, mark, place) and is_trail(tree, mark, @trail, place.turn.node, place.turn.depth)
  } else {
    tree.passes(mark, mark.size, @node) and is_trail(tree, mark, @trail, @node, mark.size)
  }
}

// The walker is at its mark, and `found` is what the tree has for that.
spec fn Walker.has_reached(self, tree: Tree, found: u32?) -> Bool {
  found == tree.location_of(@mark) and @is_at(tree, @mark)
}

spec fn is_place(tree: Tree, mark: [u8], place: Place) -> Bool {
  books = place.leaf.books(tree.leaves)
  takes_leaf(tree, mark, place.turn, place.leaf)
    and place.slot < books.size
    and books[place.slot].rest == mark[place.turn.depth..]
}

spec fn takes_leaf(tree: Tree, mark: [u8], turn: Turn, found: Leaf) -> Bool {
  tree.takes(mark, turn) and is_leaf(tree.child_of(turn)) and Leaf.of(tree.child_of(turn)) == found
}

// The mark takes each of these turns in a row, and then comes to a node whose path ends at `end`.
spec fn is_trail(tree: Tree, mark: [u8], turns: [Turn], node: Node, end: Int) -> Bool {
  decreases turns.size

  turn = turns.last() else return true
  tree.takes(mark, turn)
    and tree.leads_to(turn, node)
    and turn.depth < end
    and end == turn.depth + tree.shape(node).path.size
    and is_trail(tree, mark, turns[..turns.size - 1], turn.node, turn.depth)
}

// The mark ends where a turn's node does, and the trail leads there.
spec fn can_enter(tree: Tree, mark: [u8], trail: [Turn], turn: Turn) -> Bool {
  mark.size == turn.depth
    and tree.passes(mark, turn.depth, turn.node)
    and turn.slot < tree.shape(turn.node).children.size
    and is_trail(tree, mark, trail, turn.node, turn.depth)
}

// The node's path comes next after the mark, and the trail leads there.
spec fn can_enter_node(tree: Tree, mark: [u8], trail: [Turn], node: Node) -> Bool {
  own = mark + tree.shape(node).path
  tree.reaches(mark, mark.size, node) and is_trail(tree, own, trail, node, own.size)
}

// Whether `other` starts as the mark does, up to a turn, and then goes along that branch.
spec fn is_along(tree: Tree, other: [u8], mark: [u8], turn: Turn) -> Bool {
  agree(other, mark, turn.depth) and tree.shape(turn.node).covers(turn.slot, other, turn.depth)
}

// Whether `other` has the mark's first `depth` bytes, and then a node's path.
spec fn is_under(tree: Tree, other: [u8], mark: [u8], depth: Int, node: Node) -> Bool {
  agree(other, mark, depth) and has_at(other, depth, tree.shape(node).path)
}

// Whether `first` is along a branch that leaves from the mark, and no book there comes before it.
spec fn begins_branch(
  tree: Tree,
  first: [u8],
  mark: [u8],
  turn: Turn,
  direction: Direction,
) -> Bool {
  opaque

  is_along(tree, first, mark, turn)
    and (every other: [u8] {
      if is_along(tree, other, mark, turn) and tree.location_of(other) is not none {
        not direction.is_beyond(first, other)
      }
    })
}

// The same, for a node whose path follows the mark.
spec fn begins_node(tree: Tree, first: [u8], mark: [u8], node: Node, direction: Direction) -> Bool {
  opaque

  is_under(tree, first, mark, mark.size, node)
    and (every other: [u8] {
      if is_under(tree, other, mark, mark.size, node) and tree.location_of(other) is not none {
        not direction.is_beyond(first, other)
      }
    })
}

// The slot of the branch that has a node's first mark, or none if that's its own.
spec fn first_slot(shape: Shape, direction: Direction) -> Int? {
  if shape.children.size == 0 { return none }
  if direction == :backward { return shape.children.size - 1 }
  if shape.location is none { 0 } else { none }
}

// No book is beyond the mark among those that take this turn too.
spec fn ends_branch(tree: Tree, mark: [u8], turn: Turn, direction: Direction) -> Bool {
  opaque

  every other: [u8] {
    if is_along(tree, other, mark, turn) and tree.location_of(other) is not none {
      not direction.is_beyond(other, mark)
    }
  }
}

// The same, among those under a node that the mark reaches at this depth.
spec fn ends_node(tree: Tree, mark: [u8], halt: Halt, direction: Direction) -> Bool {
  opaque

  every other: [u8] {
    if is_under(tree, other, mark, halt.depth, halt.node) and tree.location_of(other) is not none {
      not direction.is_beyond(other, mark)
    }
  }
}

// The trail leads to a node that has no book beyond the mark.
spec fn can_leave_node(
  tree: Tree,
  mark: [u8],
  trail: [Turn],
  halt: Halt,
  direction: Direction,
) -> Bool {
  is_trail(tree, mark, trail, halt.node, halt.depth + tree.shape(halt.node).path.size)
    and ends_node(tree, mark, halt, direction)
}

// The trail leads to a turn whose branch has no book beyond the mark.
spec fn can_leave_branch(
  tree: Tree,
  mark: [u8],
  trail: [Turn],
  turn: Turn,
  direction: Direction,
) -> Bool {
  tree.takes(mark, turn)
    and is_trail(tree, mark, trail, turn.node, turn.depth)
    and ends_branch(tree, mark, turn, direction)
}

// Whether a node has a branch or a mark of its own that's beyond this slot.
spec fn goes_beyond(shape: Shape, slot: Int, direction: Direction) -> Bool {
  if direction == :forward {
    slot + 1 < shape.children.size
  } else {
    slot > 0 or shape.location is not none
  }
}

// The node at which a turn is taken, and where its path starts.
spec fn halt_at(tree: Tree, turn: Turn) -> Halt {
  Halt { node: turn.node, depth: turn.depth - tree.shape(turn.node).path.size }
}

// The highest node of a trail that leads to `halt`.
spec fn head_of(tree: Tree, trail: [Turn], halt: Halt) -> Halt {
  if trail.is_empty() { halt } else { halt_at(tree, trail[0]) }
}
