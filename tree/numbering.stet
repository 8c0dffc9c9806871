// Numbers the books from 0 in rising order, by adding up the totals beside one descent.

part of tree

// How many books come before a mark, which needn't be in the tree.
pub simd fn Tree.position(self, mark: [u8]) -> Size {
  claim if @is_counted() { result == @rank(mark) }

  var node = @root(), depth: Size = 0, passed: Size = 0
  loop {
    invariant if @is_counted() {
      @is_sound_below(node)
        and @adds_up_below(node)
        and depth <= mark.size
        and passed + @rank_below(node, mark, depth) == @rank(mark)
    }

    proof if @is_counted() {
      sound_here(self, node)
      adds_up_here(self, node)
    }

    end = node.follow_path(@nodes, mark, depth) else {
      // Every mark under the node is on the same side of this one.
      return if mark[depth..] < node.path(@nodes) { passed } else { passed + node.total(@nodes) }
    }

    if end == mark.size { return passed }
    if node.is_tip(@nodes) { return passed + node.total(@nodes) }

    slot = node.slot_for(@nodes, mark[end])
    child = node.child(@nodes, slot)
    passed += @count_before(node, slot)
    proof if @is_counted() {
      sound_branch(self, node, slot)
      adds_up_branch(self, node, slot)
    }

    if is_leaf(child) {
      view = Leaf.of(child).view(@leaves)
      spot = view.search(mark, end)
      proof if @is_counted() {
        leaf.spot_parts(view, mark[end..], spot)
        ranked_at(view.books(), mark[end..], spot.slot)
      }

      return passed + spot.slot
    }

    (node, depth) = (Node.of(child), end)
  }
}

// The mark and the location of the book at a position. If the paths to it already reach `end`, this
// returns none and doesn't copy them, since they can be of any length.
pub simd fn Tree.book_at(self, position: Size, end: [u8]? = none) -> (List<u8>, u32)? {
  require position < @size
  claim if @is_counted() {
    if result is some((found, location)) {
      @rank(found) == position and @location_of(found) == location
    } else {
      end is some(edge) and @rank(edge) <= position
    }
  }

  // `left` is how many of the node's books come before that one.
  var node = @root(), left = position, mark = List<u8>()

  // What `end` has after the mark, for as long as it starts with the mark.
  var end_rest = end
  proof if end is some(edge) { ranks_first(self, node, edge, 0) }
  loop {
    invariant if @is_counted() { @ranks_from(mark, node, position - left) }
    invariant if @is_counted() and end_rest is some(rest) {
      end is some(edge)
        and edge == mark + rest
        and (@shape(node).path < rest or @rank(edge) <= position - left)
    }

    path = node.path(@nodes)
    if end_rest is some(rest) {
      if rest <= path { return none }
      end_rest = rest.strip_prefix(path)
    }

    spec start = mark
    mark.extend(path)
    spec own = mark
    proof if @is_counted() { ranks_own(self, start, own, node, position - left) }
    if left == 0 and node.location(@nodes) is some(location) { return (mark, location) }

    (slot, within) = @branch_at(node, left)
    spec turn = Turn { node, slot, depth: own.size }
    proof if @is_counted() { ranks_child(self, start, own, turn, position - left) }
    child = node.child(@nodes, slot)
    if is_leaf(child) {
      view = Leaf.of(child).view(@leaves)
      view.spell(within, edit mark, mark.size, known: 0)
      proof if @is_counted() {
        ranks_book(self, start, own, mark, turn, within, position - left)
      }

      return (mark, view.location(within))
    }

    proof if @is_counted() and end_rest is not none and end is some(edge) {
      ranks_before_child(self, start, own, edge, turn, position - left)
    }

    (node, left) = (Node.of(child), within)
  }
}

// Finds one of a node's books, other than its own, by how many come before it. Returns the slot of
// its branch, and how many of that branch's come before it.
fn Tree.branch_at(self, node: Node, number: Size) -> (Size, Size) {
  claim if node.is_sound(@nodes) {
    result.0 < @shape(node).children.size
      and number == @total_before(node, result.0) + result.1
      and result.1 < @total_of(@shape(node).children[result.0])
  }

  var left: Size = number - Int(node.has_location(@nodes))
  for slot in 0..node.count(@nodes) {
    count = @count_under(node.child(@nodes, slot))
    if left < count { return (slot, left) }
    left -= count
  }

  panic("a node has fewer books than its total")
}

// How many of a node's books come before a slot's. Its own comes before all its branches.
fn Tree.count_before(self, node: Node, slot: Size) -> Size {
  spec applies = node.is_sound(@nodes) and @adds_up_at(node) and slot <= @shape(node).children.size

  claim if applies { result == @total_before(node, slot) }

  // Each child may have to come from memory, so this reads those on the side that has fewer.
  if 2 * slot > node.count(@nodes) {
    var left = node.total(@nodes)
    for later in reverse slot..node.count(@nodes) {
      left -= @count_under(node.child(@nodes, later))
    }

    return left
  }

  var count: Size = Int(node.has_location(@nodes))
  for earlier in 0..slot { count += @count_under(node.child(@nodes, earlier)) }
  count
}

inline fn Tree.count_under(self, child: Link) -> Size {
  claim result == @total_of(child)

  if is_leaf(child) { Leaf.of(child).view(@leaves).count } else { Node.of(child).total(@nodes) }
}
