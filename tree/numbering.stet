// Numbers the books from 0 in rising order, by adding up the totals beside one descent.

part of tree

// How many books come before a mark, which needn't be in the tree.
pub simd fn Tree.position(self, mark: [u8]) -> Size {
  claim if @is_counted() { result == @rank(mark) }

  var node = @root(), depth: Size = 0, passed: Size = 0
  loop {
    invariant if @is_counted() {
      @is_sound_below(node)
        and @adds_up_below(node)
        and depth <= mark.size
        and passed + @rank_below(node, mark, depth) == @rank(mark)
    }

    proof if @is_counted() {
      sound_here(self, node)
      adds_up_here(self, node)
    }

    end = node.follow_path(@nodes, mark, depth) else {
      // Every mark under the node is on the same side of this one.
      return if mark[depth..] < node.path(@nodes) { passed } else { passed + node.total(@nodes) }
    }

    if end == mark.size { return passed }
    if node.is_tip(@nodes) { return passed + node.total(@nodes) }

    slot = node.slot_for(@nodes, mark[end])
    child = node.child(@nodes, slot)
    passed += @count_before(node, slot)
    proof if @is_counted() {
      sound_branch(self, node, slot)
      adds_up_branch(self, node, slot)
    }

    if is_leaf(child) {
      view = Leaf.of(child).view(@leaves)
      spot = view.search(mark, end)
      proof if @is_counted() {
        leaf.spot_parts(view, mark[end..], spot)
        ranked_at(view.books(), mark[end..], spot.slot)
      }

      return passed + spot.slot
    }

    (node, depth) = (Node.of(child), end)
  }
}

// How many of a node's books come before a slot's. Its own comes before all its branches.
fn Tree.count_before(self, node: Node, slot: Size) -> Size {
  spec applies = node.is_sound(@nodes) and @adds_up_at(node) and slot <= @shape(node).children.size

  claim if applies { result == @total_before(node, slot) }

  // Each child may have to come from memory, so this reads those on the side that has fewer.
  if 2 * slot > node.count(@nodes) {
    var left = node.total(@nodes)
    for later in reverse slot..node.count(@nodes) {
      left -= @count_under(node.child(@nodes, later))
    }

    return left
  }

  var count: Size = Int(node.has_location(@nodes))
  for earlier in 0..slot { count += @count_under(node.child(@nodes, earlier)) }
  count
}

inline fn Tree.count_under(self, child: Link) -> Size {
  claim result == @total_of(child)

  if is_leaf(child) { Leaf.of(child).view(@leaves).count } else { Node.of(child).total(@nodes) }
}
