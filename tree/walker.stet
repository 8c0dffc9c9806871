// Finds the mark that's next in either direction, and spells it out.
//
// Most walks are short, so a seek remembers just its place in a leaf and the branch to that leaf.
// The turns above are only looked up if a step leads further away. Once a mark has moved, the
// walker has to be placed again by `seek` or `rewind` before its next step.
//
// This file has the calls that start a walk or take a step. To go beyond a leaf, they climb
// (leaving.stet) and go down again (entering.stet). The range is only passed along for the rule in
// stopping.stet, so a mark that's found may be outside it.

part leaving, entering, stopping, nearest
part proofs/ordering, proofs/stepping, proofs/entering, proofs/climbing, proofs/seeking
part proofs/stopping

import ../range { Range }
import ./leaf { Book, Leaf, Slot, agree, is_leaf, spot_parts }
import ./node { Node, Shape, has_at }
import ./sides { side_of }
import ./tree {
  Halt, Stop, Tree, Turn, goes_on, located_at_stop, located_in_leaf, passes_alike, reaches_alike,
  reaches_child,
}

pub table Direction | step: Int {
  forward           | 1
  backward          | -1
}

// About how many books a caller that seeks goes on to look at.
const short_scan = 10

data Place { leaf: Leaf, slot: Slot, turn: Turn }

pub type Walker {
  // Each call that finds a mark returns its location, and leaves the mark here for the caller.
  pub mark: List<u8> = [],
  // That mark is in a leaf if there's a place, and otherwise ends at this node.
  place: Place? = none,
  node: Node = Node { at: 0 },
  // The last few turns that lead to the walker's node, or to its leaf's. There may be none.
  trail: List<Turn> = [],
}

pub fn Walker.new() -> Walker { Walker {} }

// Finds the first mark in `direction`.
pub fn Walker.rewind(edit self, tree: Tree, range: Range, direction: Direction) -> u32? {
  spec way = Way { direction, base: none, inclusive: false }

  claim if tree.is_sound() { @has_found(tree, range, way, result) } by {
    if result is none and ends_before(tree, range, tree.shape(tree.top()).path, direction) {
      runs_out_at_root(tree, range, direction)
    } else {
      nearest_of_all(tree, result, @mark, direction)
    }
  }

  @mark.clear()
  @trail.clear()
  @enter_node(tree, range, tree.root(), direction)
}

// Finds the nearest mark beyond `target`. If `inclusive` is true, that can be the target itself.
pub simd fn Walker.seek(
  edit self,
  tree: Tree,
  range: Range,
  target: [u8],
  direction: Direction,
  inclusive: Bool,
) -> u32? {
  spec way = Way { direction, base: target, inclusive }

  claim if tree.is_sound() { @has_found(tree, range, way, result) } by {
    if not @has_found(tree, range, way, result) {
      found_from_base(self, tree, range, way, target, result)
    }
  }

  stop = tree.descend(target)
  @start_from(target)
  @trail.clear()
  match stop.ending {
    :leaf(leaf, turn) => @seek_in_leaf(tree, range, target, leaf, turn, direction, inclusive)
    :exact if inclusive and stop.node.has_location(tree.nodes) => @stop_at(tree, stop.node)
    :exact => @leave_node(tree, range, stop.node, direction)
    :astray => @seek_from_stray(tree, range, target, stop, direction)
  }
}

// Finishes a seek whose target leads to a leaf. The walker's mark has to be the target.
inline fn Walker.seek_in_leaf(
  edit self,
  tree: Tree,
  range: Range,
  target: [u8],
  leaf: Leaf,
  turn: Turn,
  direction: Direction,
  inclusive: Bool,
) -> u32? {
  spec way = Way { direction, base: target, inclusive }
  spec applies = tree.is_sound()
    and old @mark == target
    and (old @trail).is_empty()
    and takes_leaf(tree, target, turn, leaf)

  claim if applies { @has_found(tree, range, way, result) }

  proof if applies { located_in_leaf(tree, target, turn) }
  view = leaf.view(tree.leaves)
  spot = view.search(target, turn.depth)
  slot = if spot.is_exact and inclusive {
    spot.slot
  } else if direction == :forward {
    spot.slot + Int(spot.is_exact)
  } else {
    spot.slot - 1
  }

  proof if applies { spot_parts(view, target[turn.depth..], spot) }

  if not 0 <= slot < view.count {
    proof if applies { ends_with_leaf(tree, way, target, turn, leaf, slot) }
    found = @leave_leaf(tree, range, turn, direction)
    proof if applies { found_from_base(self, tree, range, way, target, found) }
    return found
  }

  // A scan that starts near the leaf's end will soon need the next one.
  if not 0 <= slot + short_scan * direction.step < view.count {
    prefetch_next(tree, turn, direction)
  }

  // The marks from the spot on have nothing before their tails that the target doesn't.
  known = if slot < spot.slot { spot.shared } else { view.shared(slot) }
  view.spell(slot, edit @mark, turn.depth, known)
  @place = Place { leaf, slot, turn }
  proof if applies {
    nearest_in_leaf(tree, way, target, @trail, Place { leaf, slot, turn }, @mark)
  }

  view.location(slot)
}

// Finishes a seek whose target leaves the tree at a node. The walker's mark has to be the target.
inline fn Walker.seek_from_stray(
  edit self,
  tree: Tree,
  range: Range,
  target: [u8],
  stop: Stop,
  direction: Direction,
) -> u32? {
  spec applies = tree.is_sound()
    and old @mark == target
    and (old @trail).is_empty()
    and tree.is_stop(target, stop)
    and stop.ending == :astray

  claim if applies { @has_found(tree, range, past(target, direction), result) }

  // Every mark under the node is on the same side of the target.
  proof if applies { located_at_stop(tree, target, stop) }
  is_ahead = (direction == :forward) == (target[stop.depth..] < stop.node.path(tree.nodes))
  if not is_ahead {
    proof if applies { ends_with_stray(tree, target, stop, direction) }
    return @climb(tree, range, direction)
  }

  @mark.truncate(stop.depth)
  proof if applies { reaches_alike(tree, target, @mark, stop.depth, stop.node) }
  spec lead = @mark + tree.shape(stop.node).path
  found = @enter_node(tree, range, stop.node, direction)
  proof if applies {
    if found is none and ends_before(tree, range, lead, direction) {
      runs_out_at_stray(tree, range, target, stop, direction)
    } else {
      nearest_to_stray(tree, target, stop, @mark, direction)
    }
  }

  found
}

// Finds the mark beyond `current`, which is the last one that the walker found.
pub simd fn Walker.step(
  edit self,
  tree: Tree,
  range: Range,
  current: [u8],
  direction: Direction,
) -> u32? {
  spec applies = tree.is_sound() and (old self).is_at(tree, current)

  claim if applies { @has_found(tree, range, past(current, direction), result) }

  @start_from(current)
  place = @place else return @leave_node(tree, range, @node, direction)
  proof if applies { starts_beside(tree, current, place, direction) }
  view = place.leaf.view(tree.leaves)
  slot = place.slot + direction.step
  if not 0 <= slot < view.count {
    proof if applies {
      ends_with_leaf(tree, past(current, direction), current, place.turn, place.leaf, slot)
    }

    return @leave_leaf(tree, range, place.turn, direction)
  }

  shared = view.shared(max(slot, place.slot))
  view.spell(slot, edit @mark, place.turn.depth, known: shared)
  proof if applies {
    steps_in_leaf(tree, current, @mark, @trail, place, direction, shared)
  }

  @place = Place { ..place, slot }
  view.location(slot)
}

// The same as `step`, but it edits `current`, and only goes to a mark in the same leaf that shares
// at least `min_shared` bytes with it. Otherwise it returns none and stays where it is.
pub inline fn Walker.step_nearby(
  edit self,
  tree: Tree,
  edit current: List<u8>,
  direction: Direction,
  min_shared: Size,
) -> u32? {
  spec applies = (old self).is_at(tree, old current)

  claim if applies { @is_at(tree, current) }
  claim if applies and result is not none {
    is_nearest(tree, past(old current, direction), result, current)
  }

  claim if result is none {
    current == old current
  } else {
    min_shared <= (old current).size
      and min_shared <= current.size
      and current[..min_shared] == (old current)[..min_shared]
  }

  proof if applies and @place is some(start) { starts_beside(tree, current, start, direction) }
  edit place = @place else return none
  view = place.leaf.view(tree.leaves)
  slot = place.slot + direction.step
  if not 0 <= slot < view.count { return none }
  shared = view.shared(max(slot, place.slot))
  if place.turn.depth + shared < min_shared { return none }

  match direction {
    :forward => view.spell_tail(slot, edit current, place.turn.depth)
    :backward => view.spell(slot, edit current, place.turn.depth, known: shared)
  }

  proof if applies {
    steps_in_leaf(tree, old current, current, old @trail, place, direction, shared)
  }

  place.slot = slot
  view.location(slot)
}

inline fn prefetch_next(tree: Tree, turn: Turn, direction: Direction) {
  slot = turn.slot + direction.step
  if turn.node.leads_to_leaf(tree.nodes, slot) {
    Leaf.of(turn.node.child(tree.nodes, slot)).prefetch(tree.leaves)
  }
}

// The spare room is so that a new cursor's marks seldom have to grow as they're spelled.
inline fn Walker.start_from(edit self, mark: [u8]) {
  @mark.clear()
  @mark.reserve(mark.size + 64)
  @mark.extend(mark)
}
