// Going down to the first mark of a branch, a node or a leaf, in the walker's direction.

part of walker

// Finds the first mark along a turn's branch. The walker's mark has to end at the turn's depth.
simd fn Walker.enter_branch(
  edit self,
  tree: Tree,
  range: Range,
  turn: Turn,
  direction: Direction,
) -> u32? {
  spec start = old @mark
  spec applies = can_enter(tree, start, old @trail, turn)

  claim if applies {
    if result is none {
      ends_before_branch(tree, range, start, turn, direction)
    } else {
      begins_branch(tree, @mark, start, turn, direction) and @has_reached(tree, result)
    }
  }

  proof if applies { reaches_child(tree, start, turn) }
  child = turn.node.child(tree.nodes, turn.slot)
  if is_leaf(child) { return @enter_leaf(tree, Leaf.of(child), turn, direction) }

  node = Node.of(child)
  proof if applies {
    trail_grows(tree, start, start + tree.shape(node).path, @trail, turn, node)
  }

  @trail.push(turn)
  found = @enter_node(tree, range, node, direction)
  proof if applies and found is not none {
    begins_with_child(tree, @mark, start, turn, node, direction)
  }

  found
}

// Finds the first mark of a node, whose path comes next in the walker's mark. It finds nothing if
// the paths to that mark lead past the range. Every way into a node comes through here.
simd fn Walker.enter_node(
  edit self,
  tree: Tree,
  range: Range,
  top: Node,
  direction: Direction,
) -> u32? {
  spec start = old @mark
  spec applies = can_enter_node(tree, start, old @trail, top)

  claim if applies {
    (result is none and ends_before(tree, range, start + tree.shape(top).path, direction))
      or (begins_node(tree, @mark, start, top, direction)
        and (result is not none or tree.shape(top).is_empty())
        and @has_reached(tree, result))
  }

  if starts_past(tree, range, @mark, top, direction) { return none }

  var node = top
  loop {
    invariant if applies {
      can_enter_node(tree, @mark, @trail, node) and (node == top or not tree.shape(node).is_empty())
    }

    invariant every found: [u8] {
      if applies and begins_node(tree, found, @mark, node, direction) {
        begins_node(tree, found, start, top, direction)
      }
    }

    spec above = @mark
    turn = @open(tree, node, direction) else return @stop_at(tree, node)
    spec own = @mark
    proof if applies { reaches_child(tree, own, turn) }
    child = node.child(tree.nodes, turn.slot)
    if is_leaf(child) {
      location = @enter_leaf(tree, Leaf.of(child), turn, direction)
      proof if applies { begins_with_branch(tree, @mark, above, own, turn, direction) }
      return location
    }

    node = Node.of(child)
    proof if applies {
      trail_grows(tree, own, own + tree.shape(node).path, @trail, turn, node)
    }

    @trail.push(turn)
    prove every found: [u8] {
      if applies and begins_node(tree, found, own, node, direction) {
        begins_node(tree, found, above, turn.node, direction)
      }
    } by {
      begins_with_child(tree, found, own, turn, node, direction)
      begins_with_branch(tree, found, above, own, turn, direction)
    }
  }
}

// Finds the first mark of the leaf that a turn leads to. The walker's mark has to end at the turn.
inline fn Walker.enter_leaf(
  edit self,
  tree: Tree,
  leaf: Leaf,
  turn: Turn,
  direction: Direction,
) -> u32 {
  spec start = old @mark
  spec applies = can_enter(tree, start, old @trail, turn)
    and is_leaf(tree.child_of(turn))
    and Leaf.of(tree.child_of(turn)) == leaf

  claim if applies {
    begins_branch(tree, @mark, start, turn, direction) and @has_reached(tree, result)
  }

  proof if applies { reaches_child(tree, start, turn) }
  leaf.prefetch(tree.leaves)
  view = leaf.view(tree.leaves)
  slot = if direction == :forward { 0 } else { view.count - 1 }
  view.spell(slot, edit @mark, turn.depth, known: 0)
  @place = Place { leaf, slot, turn }
  proof if applies {
    begins_with_leaf(tree, @mark, start, @trail, Place { leaf, slot, turn }, direction)
  }

  view.location(slot)
}

// Adds a node's path to the mark. Returns the branch that leads to the node's first mark, or none
// if that's its own.
fn Walker.open(edit self, tree: Tree, node: Node, direction: Direction) -> Turn? {
  spec start = old @mark
  spec shape = tree.shape(node)

  claim identical(@trail, old @trail)
  claim if tree.reaches(start, start.size, node) {
    @mark == start + shape.path
      and tree.passes(@mark, @mark.size, node)
      and if result is some(turn) {
        turn.node == node and turn.depth == @mark.size and first_slot(shape, direction) == turn.slot
      } else {
        first_slot(shape, direction) is none
          and begins_node(tree, @mark, start, node, direction)
          and tree.location_of(@mark) == shape.location
      }
  } by {
    if result is none { begins_with_own(tree, start, @mark, node, direction) }
  }

  @mark.extend(node.path(tree.nodes))
  Turn { node, slot: try slot_of_first(tree, node, direction), depth: @mark.size }
}

// The slot of the branch that has a node's first mark, or none if that's its own.
inline fn slot_of_first(tree: Tree, node: Node, direction: Direction) -> Size? {
  claim if node.is_sound(tree.nodes) { result == first_slot(tree.shape(node), direction) }

  is_forward = direction == :forward
  if node.is_tip(tree.nodes) or (is_forward and node.has_location(tree.nodes)) { return none }
  if is_forward { 0 } else { node.count(tree.nodes) - 1 }
}

fn Walker.stop_at(edit self, tree: Tree, node: Node) -> u32? {
  @place = none
  @node = node
  node.location(tree.nodes)
}
