// Lemmas for finding the book that's nearest to a mark that needn't be in the tree.

part of walker

// A way that includes its base starts there if that's a book, and otherwise just past it.
proof fn found_from_base(
  walker: Walker,
  tree: Tree,
  range: Range,
  way: Way,
  base: [u8],
  found: u32?,
) {
  require way.base == base, base.size <= 1 << 48
  require if way.inclusive and tree.location_of(base) is not none {
    walker.mark == base and walker.has_reached(tree, found)
  } else {
    walker.has_found(tree, range, past(base, way.direction), found)
  }

  claim walker.has_found(tree, range, way, found)
}

// The books under a node are all on the same side of a mark that strays from it.
proof fn beside_stray(tree: Tree, other: [u8], target: [u8], stop: Stop) {
  spec path = tree.shape(stop.node).path

  require tree.is_stop(target, stop), stop.ending == :astray, other.size <= 1 << 48
  require is_under(tree, other, target, stop.depth, stop.node), tree.location_of(other) is not none

  claim if target[stop.depth..] < path { target < other } else { other < target }

  ordered_by_rest(other, target, stop.depth)
  (own, rest) = (other[stop.depth..], target[stop.depth..])
  if has_at(target, stop.depth, path) {
    located_at_node(tree, target, other, stop.depth + path.size, stop.node)
  } else {
    outside_prefix(rest, own, path, path.size)
  }
}

proof fn ends_with_stray(tree: Tree, target: [u8], stop: Stop, direction: Direction) {
  require tree.is_stop(target, stop), stop.ending == :astray
  require (direction == :forward) != (target[stop.depth..] < tree.shape(stop.node).path)
  claim ends_node(tree, target, tree.halt(target), direction)

  prove every other: [u8] {
    if is_under(tree, other, target, stop.depth, stop.node)
        and tree.location_of(other) is not none {
      not direction.is_beyond(other, target)
    }
  } by {
    beside_stray(tree, other, target, stop)
  }
}

// No other book lies between a stray mark and those under its node.
proof fn outside_stray(tree: Tree, other: [u8], target: [u8], stop: Stop, first: [u8]) {
  require tree.is_stop(target, stop), is_under(tree, first, target, stop.depth, stop.node)
  require tree.location_of(other) is not none, other.size <= 1 << 48
  require not is_under(tree, other, target, stop.depth, stop.node)
  claim is_outside(other, target, first)

  prove every turn: Turn {
    if tree.comes_by(target, turn, tree.halt(target)) { is_outside(other, target, first) }
  } by {
    reaches_child(tree, target, turn)
    if is_along(tree, other, target, turn) { under_child(tree, other, target, turn, stop.node) }
    outside_branch(tree, other, target, first, turn)
  }
}

// If a node's books are ahead of a stray mark, the first of them is the nearest.
proof fn nearest_to_stray(tree: Tree, target: [u8], stop: Stop, first: [u8], direction: Direction) {
  spec found = tree.location_of(first)

  require tree.is_stop(target, stop), stop.ending == :astray, first.size <= 1 << 48
  require (direction == :forward) == (target[stop.depth..] < tree.shape(stop.node).path)
  require begins_node(tree, first, target[..stop.depth], stop.node, direction)
  require found is not none or tree.shape(stop.node).is_empty()

  claim is_nearest(tree, past(target, direction), found, first)

  if found is none {
    prove every turn: Turn { not tree.comes_by(target, turn, tree.halt(target)) } by {
      if tree.comes_by(target, turn, tree.halt(target)) { reaches_child(tree, target, turn) }
    }
  } else {
    beside_stray(tree, first, target, stop)
    prove every other: [u8] {
      if direction.is_beyond(other, target) and tree.location_of(other) is not none {
        not direction.is_beyond(first, other)
      }
    } by {
      if not is_under(tree, other, target, stop.depth, stop.node) {
        outside_stray(tree, other, target, stop, first)
      }
    }
  }
}
