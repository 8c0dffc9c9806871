// Lemmas for going down to the book at a position, while spelling its mark.

part of tree

// The node's path comes next after `start`, and the totals put `passed` books before its own.
spec fn Tree.ranks_from(self, start: [u8], node: Node, passed: Int) -> Bool {
  opaque

  @reaches(start, start.size, node)
    and @adds_up_below(node)
    and (every other: [u8] {
      if agree(other, start, start.size) and has_at(other, start.size, @shape(node).path) {
        @rank(other) == passed + @rank_below(node, other, start.size)
      }
    })
}

// How many books come before those of the finder's node.
spec fn Finder.passed(self) -> Int { @position - @left }

// The finder's count is right, and a mark that doesn't go past its node's path ranks no later.
spec fn Finder.is_midway(self, tree: Tree) -> Bool {
  opaque

  tree.ranks_from(@mark, @node, @passed())
    and (every other: [u8] {
      if agree(other, @mark, @mark.size) and other[@mark.size..] <= tree.shape(@node).path {
        tree.rank(other) <= @passed()
      }
    })
}

proof fn midway_at_root(tree: Tree, finder: Finder) {
  require tree.is_counted(), finder.node == tree.top(), finder.mark.is_empty(), finder.passed() == 0
  claim finder.is_midway(tree)

  prove every other: [u8] {
    if other <= tree.shape(finder.node).path { tree.rank(other) == 0 }
  } by {
    ranks_first(tree, finder.node, other, 0)
  }
}

proof fn midway_at_child(tree: Tree, above: Finder, below: Finder, turn: Turn) {
  spec own = below.mark

  require tree.ranks_from(above.mark, turn.node, above.passed()),
    own == above.mark + tree.shape(turn.node).path
  require turn.depth == own.size, turn.slot < tree.shape(turn.node).children.size
  require tree.leads_to(turn, below.node), tree.ranks_from(own, below.node, below.passed())
  require below.passed() == above.passed() + tree.total_before(turn.node, turn.slot)

  claim below.is_midway(tree)

  prove every other: [u8] {
    if agree(other, own, own.size) and other[own.size..] <= tree.shape(below.node).path {
      tree.rank(other) <= below.passed()
    }
  } by {
    ranks_before_child(tree, above.mark, own, other, turn, above.passed())
  }
}

// `own` is the mark that ends where the node's path does.
proof fn ranks_own(tree: Tree, start: [u8], own: [u8], node: Node, passed: Int) {
  require tree.ranks_from(start, node, passed),
    own == start + tree.shape(node).path,
    own.size <= 1 << 48
  claim tree.passes(own, own.size, node), node.is_sound(tree.nodes)
  claim tree.rank(own) == passed, tree.location_of(own) == tree.shape(node).location

  passes_alike(tree, own, own, own.size, node)
}

proof fn ranks_child(tree: Tree, start: [u8], own: [u8], turn: Turn, passed: Int) {
  spec child = tree.child_of(turn)
  spec before = passed + tree.total_before(turn.node, turn.slot)

  require tree.ranks_from(start, turn.node, passed), own == start + tree.shape(turn.node).path
  require turn.depth == own.size <= 1 << 48, turn.slot < tree.shape(turn.node).children.size

  claim if is_leaf(child) {
    Leaf.of(child).is_sound(tree.leaves)
  } else {
    tree.ranks_from(own, Node.of(child), before)
  }

  reaches_child(tree, own, turn)
  adds_up_branch(tree, turn.node, turn.slot)
  if not is_leaf(child) {
    prove every other: [u8] {
      if agree(other, own, own.size) and has_at(other, own.size, tree.shape(Node.of(child)).path) {
        tree.rank(other) == before + tree.rank_below(Node.of(child), other, own.size)
      }
    }
  }
}

// A mark that doesn't go past a node's path comes before all of its books.
proof fn ranks_first(tree: Tree, node: Node, mark: [u8], depth: Int) {
  require 0 <= depth <= mark.size
  claim if mark[depth..] <= tree.shape(node).path { tree.rank_below(node, mark, depth) == 0 }

  path = tree.shape(node).path
  if has_at(mark, depth, path) { less_past(path, mark[depth..], path.size) }
}

// So in the node's parent, it ranks no later than the node's branch.
proof fn ranks_before_child(
  tree: Tree,
  start: [u8],
  own: [u8],
  mark: [u8],
  turn: Turn,
  passed: Int,
) {
  spec shape = tree.shape(turn.node)
  spec child = Node.of(tree.child_of(turn))

  require tree.ranks_from(start, turn.node, passed), own == start + shape.path
  require turn.depth == own.size, turn.slot < shape.children.size, tree.leads_to(turn, child)
  require agree(mark, own, own.size), mark.size <= 1 << 48

  claim if mark[own.size..] <= tree.shape(child).path {
    tree.rank(mark) <= passed + tree.total_before(turn.node, turn.slot)
  }

  reaches_child(tree, own, turn)
  reaches_alike(tree, start, mark, start.size, turn.node)
  rank_is_bounded(tree, turn.node, mark, start.size)
  ranks_first(tree, child, mark, own.size)
}

proof fn ranks_book(
  tree: Tree,
  start: [u8],
  own: [u8],
  mark: [u8],
  turn: Turn,
  slot: Int,
  passed: Int,
) {
  spec books = Leaf.of(tree.child_of(turn)).books(tree.leaves)

  require tree.ranks_from(start, turn.node, passed), own == start + tree.shape(turn.node).path
  require turn.depth == own.size, turn.slot < tree.shape(turn.node).children.size
  require is_leaf(tree.child_of(turn)), 0 <= slot < books.size
  require mark == own + books[slot].rest, mark.size <= 1 << 48

  claim tree.rank(mark) == passed + tree.total_before(turn.node, turn.slot) + slot
  claim tree.location_of(mark) == books[slot].location

  reaches_child(tree, own, turn)
  prove mark[own.size..] == books[slot].rest
  located_in_leaf(tree, mark, turn)
  leaf.has_only(Leaf.of(tree.child_of(turn)), tree.leaves, books)
  ranked_at(books, mark[own.size..], slot)
  prove agree(mark, start, start.size)
}
