// Goes down to the book at a position by the nodes' totals, and spells its mark on the way.

part of tree

// The mark and the location of the book at a position.
pub simd fn Tree.book_at(self, position: Size) -> (List<u8>, u32) {
  require position < @size
  claim if @is_counted() { @has_at_position(position, result.0, result.1) }

  Finder.new(self, position).finish(self)
}

// The same, but it gives up if the paths to the book already reach `end`, and doesn't copy them. A
// book that it does return may still be past `end`.
pub simd fn Tree.book_unless_past(self, position: Size, end: [u8]) -> (List<u8>, u32)? {
  require position < @size
  claim if @is_counted() {
    if result is some((mark, location)) {
      @has_at_position(position, mark, location)
    } else {
      @rank(end) <= position
    }
  }

  var finder = Finder.new(self, position), rest = end
  loop {
    invariant if @is_counted() { finder.is_midway(self) and end == finder.mark + rest }

    match side_of(finder.node.path(@nodes), rest) {
      :before => return finder.finish(self)
      :at_or_after => return none
      :undecided(later) => rest = later
    }

    if finder.advance(self) is some(location) { return (take finder.mark, location) }
  }
}

// A descent to the book at `position`. `mark` has the paths above `node`, and `left` is how many
// of the node's books come before that one.
data Finder { position: Size, node: Node, mark: List<u8>, left: Size }

inline fn Finder.new(tree: Tree, position: Size) -> Finder {
  claim if tree.is_counted() { result.is_midway(tree) } by { midway_at_root(tree, result) }

  Finder { position, node: tree.root(), mark: [], left: position }
}

inline fn Finder.finish(take self, tree: Tree) -> (List<u8>, u32) {
  spec applies = (old self).is_midway(tree)

  claim if applies { tree.has_at_position(old @position, result.0, result.1) }

  var finder = take self
  loop {
    invariant if applies { finder.is_midway(tree) }

    if finder.advance(tree) is some(location) { return (take finder.mark, location) }
  }
}

// Goes through one node. If the book is the node's own or in one of its leaves, finishes the mark
// and returns the location.
inline fn Finder.advance(edit self, tree: Tree) -> u32? {
  spec applies = (old self).is_midway(tree)

  claim @position == old @position
  claim if applies {
    if result is some(location) {
      tree.has_at_position(@position, @mark, location)
    } else {
      @is_midway(tree) and @mark == old @mark + tree.shape(old @node).path
    }
  }

  spec start = @mark
  @mark.extend(@node.path(tree.nodes))
  spec own = @mark
  proof if applies { ranks_own(tree, start, own, @node, @passed()) }
  if @left == 0 and @node.location(tree.nodes) is some(location) { return location }

  (slot, within) = tree.branch_at(@node, @left)
  spec turn = Turn { node: @node, slot, depth: own.size }
  proof if applies { ranks_child(tree, start, own, turn, @passed()) }
  child = @node.child(tree.nodes, slot)
  if is_leaf(child) {
    view = Leaf.of(child).view(tree.leaves)
    view.spell(within, edit @mark, @mark.size, known: 0)
    proof if applies { ranks_book(tree, start, own, @mark, turn, within, @passed()) }
    return view.location(within)
  }

  (@node, @left) = (Node.of(child), within)
  proof if applies { midway_at_child(tree, old self, self, turn) }
  none
}

// Finds one of a node's books, other than its own, by how many come before it. Returns the slot of
// its branch, and how many of that branch's come before it.
fn Tree.branch_at(self, node: Node, number: Size) -> (Size, Size) {
  claim if node.is_sound(@nodes) {
    result.0 < @shape(node).children.size
      and number == @total_before(node, result.0) + result.1
      and result.1 < @total_of(@shape(node).children[result.0])
  }

  var left: Size = number - Int(node.has_location(@nodes))
  for slot in 0..node.count(@nodes) {
    count = @count_under(node.child(@nodes, slot))
    if left < count { return (slot, left) }
    left -= count
  }

  panic("a node has fewer books than its total")
}
