// Lemmas for a walker's moves within one leaf.

part of walker

proof fn trail_alike(tree: Tree, mark: [u8], other: [u8], turns: [Turn], node: Node, end: Int) {
  require is_trail(tree, mark, turns, node, end), agree(other, mark, end)
  claim is_trail(tree, other, turns, node, end)
  decreases turns.size

  if turns.last() is some(turn) {
    passes_alike(tree, mark, other, turn.depth, turn.node)
    trail_alike(tree, mark, other, turns[..turns.size - 1], turn.node, turn.depth)
  }
}

// A mark that's spelled from a slot of a leaf is that book's.
proof fn spelled_place(tree: Tree, start: [u8], mark: [u8], place: Place) {
  spec turn = place.turn
  spec books = place.leaf.books(tree.leaves)

  require tree.passes(start, turn.depth, turn.node), turn.slot < tree.shape(turn.node).children.size
  require is_leaf(tree.child_of(turn)), Leaf.of(tree.child_of(turn)) == place.leaf
  require place.slot < books.size, mark.size <= 1 << 48
  require agree(mark, start, turn.depth), mark[turn.depth..] == books[place.slot].rest

  claim is_place(tree, mark, place), tree.location_of(mark) == books[place.slot].location

  reaches_child(tree, start, turn)
  located_in_leaf(tree, mark, turn)
}

// Whether the leaf's books from this slot on, in the way's direction, are just those that it has.
spec fn starts_at(books: [Book], way: Way, slot: Int) -> Bool {
  every k in 0..books.size {
    way.has(books[k].rest) == if way.direction == :forward { k >= slot } else { k <= slot }
  }
}

// A book along a branch is in that leaf, where it's ordered by the rest of its mark.
proof fn in_leaf(tree: Tree, other: [u8], base: [u8], turn: Turn, found: Leaf) {
  require takes_leaf(tree, base, turn, found), is_along(tree, other, base, turn)
  require tree.location_of(other) is not none, other.size <= 1 << 48
  claim any book in found.books(tree.leaves) { book.rest == other[turn.depth..] }
  claim (other < base) == (other[turn.depth..] < base[turn.depth..])
  claim (base < other) == (base[turn.depth..] < other[turn.depth..])

  passes_alike(tree, base, other, turn.depth, turn.node)
  ordered_by_rest(other, base, turn.depth)
}

// The nearest book in the base's own leaf is the nearest in the tree.
proof fn nearest_in_leaf(
  tree: Tree,
  way: Way,
  base: [u8],
  trail: [Turn],
  place: Place,
  mark: [u8],
) {
  spec turn = place.turn
  spec books = place.leaf.books(tree.leaves)

  require way.base == base, takes_leaf(tree, base, turn, place.leaf)
  require is_trail(tree, base, trail, turn.node, turn.depth)
  require place.slot < books.size,
    starts_at(books, Way { ..way, base: base[turn.depth..] }, place.slot)
  require mark.size <= 1 << 48,
    agree(mark, base, turn.depth),
    mark[turn.depth..] == books[place.slot].rest

  claim is_nearest(tree, way, books[place.slot].location, mark)
  claim is_place(tree, mark, place), is_trail(tree, mark, trail, turn.node, turn.depth)

  spelled_place(tree, base, mark, place)
  trail_alike(tree, base, mark, trail, turn.node, turn.depth)
  ordered_by_rest(mark, base, turn.depth)
  located_in_leaf(tree, mark, turn)
  leaf.has_only(place.leaf, tree.leaves, books)
  prove every other: [u8] {
    if way.has(other) and tree.location_of(other) is not none {
      not way.direction.is_beyond(mark, other)
    }
  } by {
    if is_along(tree, other, base, turn) {
      in_leaf(tree, other, base, turn, place.leaf)
      ordered_by_rest(other, mark, turn.depth)
    } else {
      outside_branch(tree, other, base, mark, turn)
    }
  }
}

// The books that are beyond one in its leaf start at the next slot.
proof fn starts_beside(tree: Tree, mark: [u8], place: Place, direction: Direction) {
  spec books = place.leaf.books(tree.leaves)

  require is_place(tree, mark, place)

  claim place.leaf.is_sound(tree.leaves)
  claim starts_at(books, past(mark[place.turn.depth..], direction), place.slot + direction.step)

  reaches_child(tree, mark, place.turn)
  leaf.has_only(place.leaf, tree.leaves, books)
}

// A step to the next slot keeps the bytes that the two marks share, and spells the rest.
proof fn steps_in_leaf(
  tree: Tree,
  before: [u8],
  after: [u8],
  trail: [Turn],
  place: Place,
  direction: Direction,
  known: Int,
) {
  spec turn = place.turn
  spec books = place.leaf.books(tree.leaves)
  spec slot = place.slot + direction.step

  require is_place(tree, before, place), is_trail(tree, before, trail, turn.node, turn.depth)
  require 0 <= slot < books.size, slot <= 64, agree(books[slot].rest, books[place.slot].rest, known)
  require after.size <= 1 << 48, after == before[..turn.depth + known] + books[slot].rest[known..]

  claim is_nearest(tree, past(before, direction), books[slot].location, after)
  claim is_place(tree, after, Place { ..place, slot })
  claim is_trail(tree, after, trail, turn.node, turn.depth)

  starts_beside(tree, before, place, direction)
  nearest_in_leaf(tree, past(before, direction), before, trail, Place { ..place, slot }, after)
}
