// What a walker is meant to find, and what it knows between steps.

part of walker

// Whether `mark` is further than `base` in this direction.
pub spec fn Direction.is_beyond(self, mark: [u8], base: [u8]) -> Bool {
  if self == :forward { base < mark } else { mark < base }
}

// The marks beyond a base in one direction, and perhaps the base too. With no base it's all marks.
pub spec data Way { direction: Direction, base: List<u8>?, inclusive: Bool }

pub spec fn Way.has(self, mark: [u8]) -> Bool {
  base = @base else return true
  @direction.is_beyond(mark, base) or (@inclusive and mark == base)
}

pub spec fn past(base: [u8], direction: Direction) -> Way {
  Way { direction, base, inclusive: false }
}

// Whether `mark` is the first book along this way and `found` is its location, or there's none.
pub spec fn is_nearest(tree: Tree, way: Way, found: u32?, mark: [u8]) -> Bool {
  opaque

  (found is none or (way.has(mark) and tree.location_of(mark) == found))
    and (every other: [u8] {
      if way.has(other) and tree.location_of(other) is not none {
        found is not none and not way.direction.is_beyond(mark, other)
      }
    })
}

// Whether the walker's place and trail are those of this mark.
pub spec fn Walker.is_at(self, tree: Tree, mark: [u8]) -> Bool {
  if @place is some(place) {
    is_place(tree, mark, place) and is_trail(tree, mark, @trail, place.turn.node, place.turn.depth)
  } else {
    tree.passes(mark, mark.size, @node) and is_trail(tree, mark, @trail, @node, mark.size)
  }
}

spec fn is_place(tree: Tree, mark: [u8], place: Place) -> Bool {
  books = place.leaf.books(tree.leaves)
  takes_leaf(tree, mark, place.turn, place.leaf)
    and place.slot < books.size
    and books[place.slot].rest == mark[place.turn.depth..]
}

spec fn takes_leaf(tree: Tree, mark: [u8], turn: Turn, found: Leaf) -> Bool {
  tree.takes(mark, turn) and is_leaf(tree.child_of(turn)) and Leaf.of(tree.child_of(turn)) == found
}

// The mark takes each of these turns in a row, and then comes to a node whose path ends at `end`.
spec fn is_trail(tree: Tree, mark: [u8], turns: [Turn], node: Node, end: Int) -> Bool {
  decreases turns.size

  turn = turns.last() else return true
  tree.takes(mark, turn)
    and tree.leads_to(turn, node)
    and turn.depth < end
    and end == turn.depth + tree.shape(node).path.size
    and is_trail(tree, mark, turns[..turns.size - 1], turn.node, turn.depth)
}
