// Lemmas on why a mark's rank is the number of books before it. Each book raises the rank of the
// marks after it, and no rank passes the tree's size. So the books' ranks are 0, 1, 2 and so on.

part of tree

proof fn adds_up_to(tree: Tree, node: Node, levels: Levels) {
  require tree.adds_up_below(node)
  claim tree.adds_up_down_to(node, levels.count)
}

proof fn adds_up_here(tree: Tree, node: Node) {
  require tree.adds_up_below(node)
  claim tree.adds_up_at(node)

  adds_up_to(tree, node, Levels { count: 1 })
}

proof fn adds_up_branch(tree: Tree, node: Node, slot: Int) {
  spec child = tree.shape(node).children.get(slot) else 0

  require tree.adds_up_below(node), 0 <= slot < tree.shape(node).children.size

  claim tree.total_before(node, slot) + tree.total_of(child) <= tree.shape(node).total
  claim is_leaf(child) or tree.adds_up_below(Node.of(child))

  adds_up_here(tree, node)
  totals_rise(tree, node, slot + 1, tree.shape(node).children.size)
  if not is_leaf(child) {
    prove every levels: Levels { tree.adds_up_down_to(Node.of(child), levels.count) } by {
      adds_up_to(tree, node, Levels { count: levels.count + 1 })
    }
  }
}

proof fn empty_adds_up(tree: Tree, node: Node) {
  require tree.shape(node).is_empty(), tree.shape(node).total == 0
  claim tree.adds_up_below(node)
}

proof fn totals_rise(tree: Tree, node: Node, low: Int, high: Int) {
  require 0 <= low <= high
  claim tree.total_before(node, low) <= tree.total_before(node, high)
  decreases high - low

  if low < high { totals_rise(tree, node, low, high - 1) }
}

proof fn ranked_at(books: [Book], rest: [u8], slot: Int) {
  require 0 <= slot <= books.size
  require every k in 0..books.size { (books[k].rest < rest) == (k < slot) }
  claim rank_among(books, rest) == slot
  decreases books.size

  if books.size > 0 {
    ranked_at(books[..books.size - 1], rest, min(slot, books.size - 1))
  }
}

proof fn rises_among(books: [Book], low: [u8], high: [u8]) {
  require low < high
  claim rank_among(books, low) + Int(any book in books { book.rest == low })
    <= rank_among(books, high)
}

proof fn bounded_among(books: [Book], rest: [u8]) {
  claim rank_among(books, rest) + Int(any book in books { book.rest == rest }) <= books.size
}

// A descent for the mark has come to this node, below which the totals add up.
spec fn Tree.can_rank(self, node: Node, mark: [u8], depth: Int) -> Bool {
  @reaches(mark, depth, node)
    and @halt(mark) == @halt_below(node, mark, depth)
    and @adds_up_below(node)
}

// The rank that a mark leaves for those after it.
spec fn Tree.rank_after(self, node: Node, mark: [u8], depth: Int) -> Int {
  @rank_below(node, mark, depth) + Int(@location_of(mark) is not none)
}

// A mark's rank is within its node's total, and within the share of the branch that it takes.
proof fn rank_is_bounded(tree: Tree, node: Node, mark: [u8], depth: Int) {
  spec shape = tree.shape(node)
  spec end = depth + shape.path.size

  require tree.can_rank(node, mark, depth), mark.size <= 1 << 48

  claim 0 <= tree.rank_below(node, mark, depth), tree.rank_after(node, mark, depth) <= shape.total
  claim if shape.child_for(mark, depth) is not none {
    tree.total_before(node, shape.slot_of(mark[end])) <= tree.rank_below(node, mark, depth)
      and tree.rank_after(node, mark, depth)
        <= tree.total_before(node, shape.slot_of(mark[end]) + 1)
  }

  decreases max(mark.size - end, 0)

  adds_up_here(tree, node)
  if shape.child_for(mark, depth) is some(child) {
    turn = Turn { node, slot: shape.slot_of(mark[end]), depth: end }
    adds_up_branch(tree, node, turn.slot)
    reaches_child(tree, mark, turn)
    if is_leaf(child) {
      located_in_leaf(tree, mark, turn)
      bounded_among(Leaf.of(child).books(tree.leaves), mark[end..])
    } else {
      rank_is_bounded(tree, Node.of(child), mark, end)
    }
  }
}

proof fn rank_rises(tree: Tree, node: Node, low: [u8], high: [u8], depth: Int) {
  spec shape = tree.shape(node)
  spec end = depth + shape.path.size

  require tree.can_rank(node, low, depth), low.size <= 1 << 48
  require tree.can_rank(node, high, depth), high.size <= 1 << 48
  require agree(low, high, depth), low < high

  claim tree.rank_after(node, low, depth) <= tree.rank_below(node, high, depth)

  decreases max(low.size - end, 0)

  rank_is_bounded(tree, node, low, depth)
  rank_is_bounded(tree, node, high, depth)
  ordered_around(low, high, depth, shape.path)
  if shape.child_for(low, depth) is some(child) and has_at(high, depth, shape.path) {
    turn = Turn { node, slot: shape.slot_of(low[end]), depth: end }
    if turn.slot != shape.slot_of(high[end]) {
      // The whole of the lower mark's branch comes before the higher one's.
      totals_rise(tree, node, turn.slot + 1, shape.slot_of(high[end]))
    } else if is_leaf(child) {
      located_in_leaf(tree, low, turn)
      rises_among(Leaf.of(child).books(tree.leaves), low[end..], high[end..])
    } else {
      adds_up_branch(tree, node, turn.slot)
      reaches_child(tree, low, turn)
      goes_on(tree, high, turn)
      rank_rises(tree, Node.of(child), low, high, end)
    }
  }
}

// How two marks that agree up to a path can lie around it.
proof fn ordered_around(low: [u8], high: [u8], depth: Int, path: [u8]) {
  spec end = depth + path.size

  require agree(low, high, depth), low < high

  claim if has_at(low, depth, path) and has_at(high, depth, path) {
    agree(low, high, end)
      and low[end..] < high[end..]
      and end < high.size
      and (end == low.size or low[end] <= high[end])
  } else {
    (not has_at(low, depth, path) and low[depth..] < path)
      or (not has_at(high, depth, path) and not high[depth..] < path)
  }
}

proof fn ranks_in_order(tree: Tree, low: [u8], high: [u8]) {
  spec after = tree.rank(low) + Int(tree.location_of(low) is not none)

  require tree.is_counted(), low.size <= 1 << 48, high.size <= 1 << 48

  claim 0 <= tree.rank(low), after <= tree.size
  claim if low < high { after <= tree.rank(high) }

  rank_is_bounded(tree, tree.top(), low, 0)
  if low < high { rank_rises(tree, tree.top(), low, high, 0) }
}

proof fn ranks_spread(tree: Tree, marks: [List<u8>], low: Int, high: Int) {
  require tree.numbers(marks), 0 <= low <= high < marks.size
  require every mark in marks { mark.size <= 1 << 48 }
  claim tree.rank(marks[high]) - tree.rank(marks[low]) >= high - low
  decreases high - low

  if low < high {
    ranks_spread(tree, marks, low, high - 1)
    ranks_in_order(tree, marks[high - 1], marks[high])
  }
}

// A mark's rank parts the books that come before it from the others.
pub proof fn rank_parts(tree: Tree, marks: [List<u8>], mark: [u8]) {
  spec rank = tree.rank(mark)

  require tree.numbers(marks), mark.size <= 1 << 48
  require every other in marks { other.size <= 1 << 48 }

  claim 0 <= rank <= marks.size
  claim every i in 0..marks.size { (marks[i] < mark) == (i < rank) }
  claim if tree.location_of(mark) is not none { rank < marks.size and marks[rank] == mark }

  ranks_in_order(tree, mark, mark)
  prove every i in 0..marks.size { tree.rank(marks[i]) == i } by {
    ranks_spread(tree, marks, 0, i)
    ranks_spread(tree, marks, i, marks.size - 1)
    ranks_in_order(tree, marks[0], mark)
    ranks_in_order(tree, marks[marks.size - 1], mark)
  }

  prove every i in 0..marks.size { (marks[i] < mark) == (i < rank) } by {
    ranks_in_order(tree, marks[i], mark)
    ranks_in_order(tree, mark, marks[i])
  }

  if rank < marks.size { ranks_in_order(tree, mark, marks[rank]) }
}
