// When a walk stops at the edge of its range.
//
// Paths can be of any length, so a walker doesn't go into a node whose paths lead past that edge,
// and finds nothing instead. That only saves copying them. The cursor still has to check each mark
// that the walker does find.

part of walker

// Whether the paths to a node's first mark already put that past the range. `start` leads to the
// node. It reads no more of the paths than they have in common with the range's edge.
fn starts_past(tree: Tree, range: Range, start: [u8], top: Node, direction: Direction) -> Bool {
  spec applies = tree.reaches(start, start.size, top)
  spec lead = start + tree.shape(top).path

  claim if applies and result { ends_before(tree, range, lead, direction) }
  claim never allocates

  is_forward = direction == :forward
  edge = if is_forward { range.end else return false } else { range.start }
  var rest = edge.strip_prefix(start) else {
    proof ends_at_fork(tree, range, edge, start, lead, direction)
    return is_forward == (edge[..] < start)
  }

  var node = top
  spec var above: List<u8> = start
  loop {
    spec own = above + tree.shape(node).path

    invariant if applies {
      tree.reaches(above, above.size, node) and edge == above + rest
    }

    invariant if applies and ends_before(tree, range, own, direction) {
      ends_before(tree, range, lead, direction)
    }

    proof if applies {
      ends_at_path(tree, range, edge, above, rest, tree.shape(node).path, direction)
    }

    match side_of(node.path(tree.nodes), rest) {
      :before => return not is_forward
      :at_or_after => return is_forward
      :undecided(later) => rest = later
    }

    slot = slot_of_first(tree, node, direction) else return false
    child = node.child(tree.nodes, slot)
    if is_leaf(child) { return false }
    proof if applies {
      ends_with_first(tree, range, above, Turn { node, slot, depth: own.size }, direction)
    }

    node = Node.of(child)
    spec above = own
  }
}
