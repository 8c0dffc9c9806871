// Numbers the books from 0 in rising order, by adding up the totals beside one descent.

part of tree

// How many books come before a mark, which needn't be in the tree.
pub simd fn Tree.position(self, mark: [u8]) -> Size {
  var node = Node.of(@nodes.link_at(root_link)), depth: Size = 0, passed: Size = 0
  loop {
    end = node.follow_path(@nodes, mark, depth) else {
      // Every mark under the node is on the same side of this one.
      return if mark[depth..] < node.path(@nodes) { passed } else { passed + node.total(@nodes) }
    }

    if end == mark.size { return passed }
    if node.is_tip(@nodes) { return passed + node.total(@nodes) }

    slot = node.slot_for(@nodes, mark[end])
    child = node.child(@nodes, slot)
    passed += @count_before(node, slot)
    if is_leaf(child) {
      return passed + Leaf.of(child).view(@leaves).search(mark, end).slot
    }

    (node, depth) = (Node.of(child), end)
  }
}

// How many of a node's books come before a slot's. Its own comes before all its branches.
fn Tree.count_before(self, node: Node, slot: Size) -> Size {
  var count: Size = Int(node.has_location(@nodes))
  for earlier in 0..slot { count += @count_under(node.child(@nodes, earlier)) }
  count
}

inline fn Tree.count_under(self, child: Link) -> Size {
  if is_leaf(child) { Leaf.of(child).view(@leaves).count } else { Node.of(child).total(@nodes) }
}
