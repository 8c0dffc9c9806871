// Leaving a leaf or a node that has no more marks, and climbing to the branch that has the next
// one.

part of walker

// Finds the first mark beyond the leaf that the walker's mark leads to, by this turn.
fn Walker.leave_leaf(
  edit self,
  tree: Tree,
  range: Range,
  turn: Turn,
  direction: Direction,
) -> u32? {
  spec base = old @mark
  spec applies = tree.is_sound()
    and is_leaf(tree.child_of(turn))
    and can_leave_branch(tree, base, old @trail, turn, direction)

  claim if applies { @has_found(tree, range, past(base, direction), result) }

  if has_more(tree, turn, direction) { return @pass(tree, range, turn, direction) }
  proof if applies {
    goes_on(tree, base, turn)
    ends_with_branch(tree, base, turn, direction)
  }

  @climb(tree, range, direction)
}

// Finds the first mark beyond the walker's, which ends where this node's path does.
fn Walker.leave_node(
  edit self,
  tree: Tree,
  range: Range,
  node: Node,
  direction: Direction,
) -> u32? {
  spec base = old @mark
  spec applies = tree.is_sound()
    and tree.passes(base, base.size, node)
    and is_trail(tree, base, old @trail, node, base.size)

  claim if applies { @has_found(tree, range, past(base, direction), result) }

  if direction == :backward or node.is_tip(tree.nodes) {
    proof if applies { ends_with_own(tree, base, node, direction) }
    return @climb(tree, range, direction)
  }

  turn = Turn { node, slot: 0, depth: @mark.size }
  found = @enter_branch(tree, range, turn, direction)
  proof if applies {
    if found is none {
      runs_out_below(tree, range, base, turn)
    } else {
      nearest_below(tree, base, node, @mark)
    }
  }

  found
}

// Finds the first mark beyond the last node that the walker's mark leads to, which has no more.
simd fn Walker.climb(edit self, tree: Tree, range: Range, direction: Direction) -> u32? {
  spec base = old @mark
  spec applies =
    tree.is_sound() and can_leave_node(tree, base, old @trail, tree.halt(base), direction)

  claim if applies { @has_found(tree, range, past(base, direction), result) }

  if @retreat(tree, direction) is some(turn) { return @pass(tree, range, turn, direction) }
  @retrace(tree)
  if @retreat(tree, direction) is some(turn) { return @pass(tree, range, turn, direction) }
  proof if applies { nearest_is_none(tree, base, direction) }
  none
}

// Fills an empty trail with all the turns from the root to the last node that the mark leads to.
inline fn Walker.retrace(edit self, tree: Tree) {
  spec halt = tree.halt(old @mark)
  spec top = Halt { node: tree.top(), depth: 0 }
  spec applies = tree.is_sound() and (old @trail).is_empty()

  claim @mark == old @mark
  claim if applies {
    is_trail(tree, @mark, @trail, halt.node, halt.depth + tree.shape(halt.node).path.size)
      and head_of(tree, @trail, halt) == top
  }

  @trail.reserve(16)
  var node = tree.root(), depth: Size = 0
  loop {
    invariant if applies {
      tree.reaches(@mark, depth, node)
        and halt == tree.halt_below(node, @mark, depth)
        and is_trail(tree, @mark, @trail, node, depth + tree.shape(node).path.size)
        and head_of(tree, @trail, Halt { node, depth }) == top
    }

    end = node.follow_path(tree.nodes, @mark, depth) else return
    if end == @mark.size or node.is_tip(tree.nodes) { return }
    turn = Turn { node, slot: node.slot_for(tree.nodes, @mark[end]), depth: end }
    child = node.child(tree.nodes, turn.slot)
    proof if applies {
      reaches_child(tree, @mark, turn)
      goes_on(tree, @mark, turn)
    }

    if is_leaf(child) { return }
    @trail.push(turn)
    (node, depth) = (Node.of(child), end)
  }
}

// Goes back along the trail to the last turn that has more beyond it.
fn Walker.retreat(edit self, tree: Tree, direction: Direction) -> Turn? {
  spec halt = tree.halt(old @mark)
  spec applies = can_leave_node(tree, old @mark, old @trail, halt, direction)

  claim @mark == old @mark
  claim result is not none or @trail.is_empty()
  claim if applies {
    if result is some(turn) {
      can_leave_branch(tree, @mark, @trail, turn, direction)
        and goes_beyond(tree.shape(turn.node), turn.slot, direction)
    } else {
      ends_node(tree, @mark, head_of(tree, old @trail, halt), direction)
    }
  }

  spec var left = halt
  while @trail.pop() is some(turn) {
    invariant if applies { can_leave_node(tree, @mark, @trail, left, direction) }
    invariant head_of(tree, @trail, left) == head_of(tree, old @trail, halt)

    proof if applies { ends_with_child(tree, @mark, turn, left, direction) }
    if has_more(tree, turn, direction) { return turn }
    proof if applies { ends_with_branch(tree, @mark, turn, direction) }
    spec left = halt_at(tree, turn)
  }

  none
}

// Whether a turn's node has a mark beyond that branch. Its own mark comes before all its branches.
inline fn has_more(tree: Tree, turn: Turn, direction: Direction) -> Bool {
  claim if turn.node.is_sound(tree.nodes) {
    result == goes_beyond(tree.shape(turn.node), turn.slot, direction)
  }

  match direction {
    :forward => turn.slot + 1 < turn.node.count(tree.nodes)
    :backward => turn.slot > 0 or turn.node.has_location(tree.nodes)
  }
}

// Finds the first mark beyond a turn's branch, given that its node has one.
fn Walker.pass(edit self, tree: Tree, range: Range, turn: Turn, direction: Direction) -> u32? {
  spec base = old @mark
  spec applies = can_leave_branch(tree, base, old @trail, turn, direction)
    and goes_beyond(tree.shape(turn.node), turn.slot, direction)

  claim if applies { @has_found(tree, range, past(base, direction), result) } by {
    if result is none {
      runs_out_beside(tree, range, base, turn, direction)
    } else {
      nearest_beside(tree, base, turn, @mark, direction)
    }
  }

  @mark.truncate(turn.depth)
  proof if applies {
    passes_alike(tree, base, @mark, turn.depth, turn.node)
    trail_alike(tree, base, @mark, @trail, turn.node, turn.depth)
  }

  slot = turn.slot + direction.step
  if slot < 0 { return @stop_at(tree, turn.node) }
  @enter_branch(tree, range, Turn { ..turn, slot }, direction)
}
