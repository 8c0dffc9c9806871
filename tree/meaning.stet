// What a tree means: where each mark's book is, and what has to hold for the code to find it.

part of tree

// Where the book with this mark is. It's the plainest search that the layout allows.
pub spec fn Tree.location_of(self, mark: [u8]) -> u32? {
  opaque

  halt = @halt(mark)
  shape = @shape(halt.node)
  if not has_at(mark, halt.depth, shape.path) { return none }
  if halt.depth + shape.path.size == mark.size { shape.location } else { @book_of(mark)?.location }
}

// The book with this mark, in the leaf that the mark leads to.
pub spec fn Tree.book_of(self, mark: [u8]) -> Book? {
  halt = @halt(mark)
  child = try @shape(halt.node).child_for(mark, halt.depth)
  rest = mark[halt.depth + @shape(halt.node).path.size..]
  Leaf.of(child).books(@leaves).first_where(book => book.rest == rest)
}

// The last node on the way to a mark, and how much of the mark led to it.
pub spec data Halt { node: Node, depth: Int }

pub spec fn Tree.halt(self, mark: [u8]) -> Halt { @halt_below(@top(), mark, 0) }

pub spec fn Tree.halt_below(self, node: Node, mark: [u8], depth: Int) -> Halt {
  decreases max(mark.size - depth - @shape(node).path.size, 0)

  child = @shape(node).child_for(mark, depth) else return Halt { node, depth }
  if is_leaf(child) or @shape(Node.of(child)).path.is_empty() { return Halt { node, depth } }
  @halt_below(Node.of(child), mark, depth + @shape(node).path.size)
}

pub spec fn Tree.top(self) -> Node {
  Node.of(if @nodes.bytes.size < 4 { 0 } else { @nodes.bytes.load_le32(root_site) })
}

pub spec fn Tree.shape(self, node: Node) -> Shape { node.shape(@nodes) }

// What the claims on lookups and scans suppose. That changes keep it so is only tested.
pub spec fn Tree.is_sound(self) -> Bool { @is_sound_below(@top()) and @has_right_tags() }

pub spec fn Tree.has_right_tags(self) -> Bool {
  opaque

  every mark: [u8] {
    if @book_of(mark) is some(book) { book.tag == tag_of(mark) }
  }
}

spec data Levels { count: Int }

pub spec fn Tree.is_sound_below(self, node: Node) -> Bool {
  opaque

  every levels: Levels { @is_sound_down_to(node, levels.count) }
}

spec fn Tree.is_sound_down_to(self, node: Node, levels: Int) -> Bool {
  decreases max(levels, 0)

  if levels <= 0 { return true }
  @is_sound_at(node)
    and (every child in @shape(node).children {
      is_leaf(child) or @is_sound_down_to(Node.of(child), levels - 1)
    })
}

pub spec fn Tree.is_sound_at(self, node: Node) -> Bool {
  opaque

  shape = @shape(node)
  node.is_sound(@nodes) and (every slot in 0..shape.children.size { @is_sound_branch(shape, slot) })
}

// The branch doesn't lead to a dead end, and it covers the first byte of all that's under it.
pub spec fn Tree.is_sound_branch(self, shape: Shape, slot: Int) -> Bool {
  child = shape.children.get(slot) else return false
  if is_leaf(child) {
    return Leaf.of(child).is_sound(@leaves)
      and (every book in Leaf.of(child).books(@leaves) { shape.covers(slot, book.rest, 0) })
  }

  below = @shape(Node.of(child))
  shape.covers(slot, below.path, 0) and not below.is_empty()
}

// Every mark that has this one's first `depth` bytes, and then the node's path, goes by that node.
pub spec fn Tree.reaches(self, mark: [u8], depth: Int, node: Node) -> Bool {
  opaque

  0 <= depth <= mark.size
    and @is_sound_below(node)
    and (every other: [u8] {
      if agree(other, mark, depth) and has_at(other, depth, @shape(node).path) {
        @halt(other) == @halt_below(node, other, depth)
      }
    })
}

// The mark goes by the node, and follows all of its path, which ends at `end`.
pub spec fn Tree.passes(self, mark: [u8], end: Int, node: Node) -> Bool {
  path = @shape(node).path
  @reaches(mark, end - path.size, node) and has_at(mark, end - path.size, path)
}

// The mark passes the turn's node, and goes on along that branch.
pub spec fn Tree.takes(self, mark: [u8], turn: Turn) -> Bool {
  @passes(mark, turn.depth, turn.node) and @shape(turn.node).covers(turn.slot, mark, turn.depth)
}

pub spec fn Tree.child_of(self, turn: Turn) -> Link {
  @shape(turn.node).children.get(turn.slot) else 0
}

pub spec fn Tree.leads_to(self, turn: Turn, node: Node) -> Bool {
  not is_leaf(@child_of(turn)) and Node.of(@child_of(turn)) == node
}

// Whether this is the turn that brings the mark to a node.
pub spec fn Tree.comes_by(self, mark: [u8], turn: Turn, halt: Halt) -> Bool {
  @takes(mark, turn) and @leads_to(turn, halt.node) and turn.depth == halt.depth
}

// A descent for the mark is at this node, and is on its way to the right one.
pub spec fn Tree.is_midway(self, mark: [u8], halt: Halt) -> Bool {
  @reaches(mark, halt.depth, halt.node)
    and @halt(mark) == @halt_below(halt.node, mark, halt.depth)
    and (halt == Halt { node: @top(), depth: 0 } or any turn: Turn { @comes_by(mark, turn, halt) })
}

// Whether a descent for this mark should end this way.
pub spec fn Tree.is_stop(self, mark: [u8], stop: Stop) -> Bool {
  shape = @shape(stop.node)
  end = stop.depth + shape.path.size
  @halt(mark) == Halt { node: stop.node, depth: stop.depth }
    and @is_midway(mark, @halt(mark))
    and match stop.ending {
      :leaf(found, turn) => turn.node == stop.node
        and turn.depth == end
        and @takes(mark, turn)
        and is_leaf(@child_of(turn))
        and Leaf.of(@child_of(turn)) == found
      :exact => has_at(mark, stop.depth, shape.path) and end == mark.size
      :astray =>
        not has_at(mark, stop.depth, shape.path) or (shape.children.size == 0 and end < mark.size)
    }
}
