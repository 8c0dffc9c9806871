// Lemmas for stopping short of a node whose first mark is past the range.

part of walker

// Whether `other` starts with `lead`, or is beyond all the marks that do.
spec fn is_from(other: [u8], lead: [u8], direction: Direction) -> Bool {
  agree(other, lead, lead.size) or direction.is_beyond(other, lead)
}

// The range has no book that starts with `lead`, or is beyond those.
spec fn ends_before(tree: Tree, range: Range, lead: [u8], direction: Direction) -> Bool {
  opaque

  every other: [u8] {
    if is_from(other, lead, direction) and tree.location_of(other) is not none {
      not range.has(other)
    }
  }
}

// The same, for the node that a turn leads to. `own` ends at the turn.
spec fn ends_before_branch(
  tree: Tree,
  range: Range,
  own: [u8],
  turn: Turn,
  direction: Direction,
) -> Bool {
  child = tree.child_of(turn)
  not is_leaf(child) and ends_before(tree, range, own + tree.shape(Node.of(child)).path, direction)
}

// Where the range ends, in this direction.
spec fn is_edge(range: Range, edge: [u8], direction: Direction) -> Bool {
  if direction == :forward { range.end is some(end) and end == edge } else { range.start == edge }
}

// Marks that have left the edge on its far side are past it, however they go on.
proof fn ends_at_fork(
  tree: Tree,
  range: Range,
  edge: [u8],
  start: [u8],
  lead: [u8],
  direction: Direction,
) {
  require is_edge(range, edge, direction),
    not agree(edge, start, start.size),
    agree(lead, start, start.size)
  claim if (direction == :forward) == (edge < start) { ends_before(tree, range, lead, direction) }

  outside_prefix(edge, start, lead, start.size)
  prove every other: [u8] {
    if agree(other, lead, lead.size) { is_outside(edge, start, other) }
  } by {
    outside_prefix(edge, start, other, start.size)
  }
}

// A path decides that, unless the rest of the edge starts with it and goes on.
proof fn ends_at_path(
  tree: Tree,
  range: Range,
  edge: [u8],
  above: [u8],
  rest: [u8],
  path: [u8],
  direction: Direction,
) {
  spec lead = above + path

  require is_edge(range, edge, direction), edge == above + rest

  claim if (if direction == :forward {
    rest <= path
  } else {
    path < rest and not agree(rest, path, path.size)
  }) {
    ends_before(tree, range, lead, direction)
  }

  if agree(edge, lead, lead.size) {
    prove every other: [u8] {
      if agree(other, lead, lead.size) { lead <= other }
    } by {
      ordered_by_rest(other, lead, lead.size)
    }
  } else {
    ends_at_fork(tree, range, edge, lead, lead, direction)
  }
}

// A book that leaves a node by this branch or a later one is under the branch's node, or beyond it.
proof fn from_branch(tree: Tree, other: [u8], own: [u8], turn: Turn, direction: Direction) {
  spec shape = tree.shape(turn.node)
  spec child = Node.of(tree.child_of(turn))
  spec lead = own + tree.shape(child).path

  require own.size == turn.depth, tree.passes(own, turn.depth, turn.node)
  require turn.slot < shape.children.size, tree.leads_to(turn, child)
  require tree.location_of(other) is not none, other.size <= 1 << 48
  require if not agree(other, own, own.size) {
    direction.is_beyond(other, own)
  } else if other.size == own.size {
    direction == :backward
  } else if direction == :forward {
    shape.slot_of(other[own.size]) >= turn.slot
  } else {
    shape.slot_of(other[own.size]) <= turn.slot
  }

  claim is_from(other, lead, direction)

  reaches_child(tree, own, turn)
  if not agree(other, own, own.size) {
    outside_prefix(other, own, lead, own.size)
  } else if is_along(tree, other, own, turn) {
    under_child(tree, other, own, turn, child)
  }
}

// If the range ends before a node's first branch, and that comes first, it ends before the node.
proof fn ends_with_first(tree: Tree, range: Range, above: [u8], turn: Turn, direction: Direction) {
  spec own = above + tree.shape(turn.node).path
  spec child = Node.of(tree.child_of(turn))

  require tree.reaches(above, above.size, turn.node), turn.depth == own.size
  require first_slot(tree.shape(turn.node), direction) == turn.slot, tree.leads_to(turn, child)

  claim tree.reaches(own, own.size, child)
  claim if ends_before_branch(tree, range, own, turn, direction) {
    ends_before(tree, range, own, direction)
  }

  reaches_child(tree, own, turn)
  prove every other: [u8] {
    if is_from(other, own, direction) and tree.location_of(other) is not none {
      is_from(other, own + tree.shape(child).path, direction)
    }
  } by {
    if agree(other, own, own.size) { located_at_node(tree, own, other, own.size, turn.node) }
    from_branch(tree, other, own, turn, direction)
  }
}

proof fn runs_out_at_root(tree: Tree, range: Range, direction: Direction) {
  require ends_before(tree, range, tree.shape(tree.top()).path, direction)
  claim runs_out(tree, range, Way { direction, base: none, inclusive: false })
}

proof fn runs_out_below(tree: Tree, range: Range, base: [u8], turn: Turn) {
  require tree.passes(base, base.size, turn.node), turn.depth == base.size, turn.slot == 0
  require tree.shape(turn.node).children.size > 0,
    ends_before_branch(tree, range, base, turn, :forward)
  claim runs_out(tree, range, past(base, :forward))

  prove every other: [u8] {
    if base < other and tree.location_of(other) is not none { not range.has(other) }
  } by {
    from_branch(tree, other, base, turn, :forward)
  }
}

proof fn runs_out_beside(tree: Tree, range: Range, base: [u8], turn: Turn, direction: Direction) {
  spec slot = turn.slot + direction.step

  require tree.takes(base, turn), ends_branch(tree, base, turn, direction)
  require 0 <= slot < tree.shape(turn.node).children.size, slot <= 256
  require ends_before_branch(tree, range, base[..turn.depth], Turn { ..turn, slot }, direction)

  claim runs_out(tree, range, past(base, direction))

  own = base[..turn.depth]
  prove every other: [u8] {
    if direction.is_beyond(other, base) and tree.location_of(other) is not none {
      not range.has(other)
    }
  } by {
    if not agree(other, base, turn.depth) { outside_prefix(other, base, own, turn.depth) }
    from_branch(tree, other, own, Turn { ..turn, slot }, direction)
  }
}

proof fn runs_out_at_stray(
  tree: Tree,
  range: Range,
  target: [u8],
  stop: Stop,
  direction: Direction,
) {
  spec path = tree.shape(stop.node).path

  require tree.is_stop(target, stop), stop.ending == :astray
  require (direction == :forward) == (target[stop.depth..] < path)
  require ends_before(tree, range, target[..stop.depth] + path, direction)

  claim runs_out(tree, range, past(target, direction))

  lead = target[..stop.depth] + path
  prove every other: [u8] {
    if direction.is_beyond(other, target) and tree.location_of(other) is not none {
      is_from(other, lead, direction)
    }
  } by {
    if not is_under(tree, other, target, stop.depth, stop.node) {
      outside_stray(tree, other, target, stop, lead)
    }
  }
}
