// What the nodes' totals mean. The claims in numbering.stet and jumps.stet are stated in these
// terms.

part of tree

// What the claims on counts, positions and jumps suppose. That changes keep it so is only tested.
pub spec fn Tree.is_counted(self) -> Bool {
  @is_sound() and @adds_up_below(@top()) and @size == @shape(@top()).total
}

// Whether the tree is counted, and these are the marks of its `size` books, as a scan lists them.
pub spec fn Tree.numbers(self, marks: [List<u8>]) -> Bool {
  @is_counted()
    and marks.size == @size
    and (every i in 0..marks.size { @location_of(marks[i]) is not none })
    and (every i in 1..marks.size { marks[i - 1] < marks[i] })
}

spec fn Tree.adds_up_below(self, node: Node) -> Bool {
  opaque

  every levels: Levels { @adds_up_down_to(node, levels.count) }
}

spec fn Tree.adds_up_down_to(self, node: Node, levels: Int) -> Bool {
  decreases max(levels, 0)

  if levels <= 0 { return true }
  @adds_up_at(node)
    and (every child in @shape(node).children {
      is_leaf(child) or @adds_up_down_to(Node.of(child), levels - 1)
    })
}

// A node's total is its own book, if it has one, and those of all its branches.
spec fn Tree.adds_up_at(self, node: Node) -> Bool {
  @shape(node).total == @total_before(node, @shape(node).children.size)
}

spec fn Tree.total_before(self, node: Node, slot: Int) -> Int {
  claim result >= Int(@shape(node).location is not none)
  decreases max(slot, 0)

  if slot <= 0 { return Int(@shape(node).location is not none) }
  @total_before(node, slot - 1) + @total_of(@shape(node).children.get(slot - 1) else 0)
}

spec fn Tree.total_of(self, child: Link) -> Int {
  if is_leaf(child) { Leaf.of(child).books(@leaves).size } else { @shape(Node.of(child)).total }
}

// How many books the totals put before a mark. proofs/counting.stet shows that they're right.
pub spec fn Tree.rank(self, mark: [u8]) -> Int { @rank_below(@top(), mark, 0) }

// Whether the book with this mark and location is the one at a position.
pub spec fn Tree.has_at_position(self, position: Int, mark: [u8], location: u32) -> Bool {
  @rank(mark) == position and @location_of(mark) == location
}

spec fn Tree.rank_below(self, node: Node, mark: [u8], depth: Int) -> Int {
  decreases max(mark.size - depth - @shape(node).path.size, 0)

  shape = @shape(node)
  end = depth + shape.path.size
  if not 0 <= depth <= mark.size { return 0 }
  if not has_at(mark, depth, shape.path) {
    return if mark[depth..] < shape.path { 0 } else { shape.total }
  }

  if end == mark.size { return 0 }
  child = shape.child_for(mark, depth) else return shape.total
  passed = @total_before(node, shape.slot_of(mark[end]))
  if is_leaf(child) {
    return passed + rank_among(Leaf.of(child).books(@leaves), mark[end..])
  }

  if @shape(Node.of(child)).path.is_empty() { return passed }
  passed + @rank_below(Node.of(child), mark, end)
}

spec fn rank_among(books: [Book], rest: [u8]) -> Int { books.count(book => book.rest < rest) }
