// Finds the mark that's next in either direction, and spells it out.
//
// Most walks are short, so a seek remembers just its place in a leaf and the branch to that leaf.
// The turns above are only looked up if a step leads further away. Once a mark has moved, the
// walker has to be placed again by `seek` or `rewind` before its next step.
//
// Paths can be of any length, so a walker doesn't go into a node whose paths lead past the end of
// its range, and finds nothing instead. It doesn't check the marks that it does find.

part nearest, proofs/ordering, proofs/stepping, proofs/entering, proofs/climbing, proofs/seeking
part proofs/stopping

import ../range { Range }
import ./leaf { Book, Leaf, Slot, agree, is_leaf, spot_parts }
import ./node { Node, Shape, has_at }
import ./tree {
  Halt, Stop, Tree, Turn, goes_on, located_at_stop, located_in_leaf, passes_alike, reaches_alike,
  reaches_child,
}

pub table Direction | step: Int {
  forward           | 1
  backward          | -1
}

// About how many books a caller that seeks goes on to look at.
const short_scan = 10

data Place { leaf: Leaf, slot: Slot, turn: Turn }

pub type Walker {
  // Each call that finds a mark returns its location, and leaves the mark here for the caller.
  pub mark: List<u8> = [],
  // That mark is in a leaf if there's a place, and otherwise ends at this node.
  place: Place? = none,
  node: Node = Node { at: 0 },
  // The last few turns that lead to the walker's node, or to its leaf's. There may be none.
  trail: List<Turn> = [],
}

pub fn Walker.new() -> Walker { Walker {} }

// Finds the first mark in `direction`.
pub fn Walker.rewind(edit self, tree: Tree, range: Range, direction: Direction) -> u32? {
  spec way = Way { direction, base: none, inclusive: false }

  claim if tree.is_sound() { @has_found(tree, range, way, result) } by {
    if result is none and ends_before(tree, range, tree.shape(tree.top()).path, direction) {
      runs_out_at_root(tree, range, direction)
    } else {
      nearest_of_all(tree, result, @mark, direction)
    }
  }

  @mark.clear()
  @trail.clear()
  @enter_node(tree, range, tree.root(), direction)
}

// Finds the nearest mark beyond `target`. If `inclusive` is true, that can be the target itself.
pub simd fn Walker.seek(
  edit self,
  tree: Tree,
  range: Range,
  target: [u8],
  direction: Direction,
  inclusive: Bool,
) -> u32? {
  spec way = Way { direction, base: target, inclusive }

  claim if tree.is_sound() { @has_found(tree, range, way, result) } by {
    if not @has_found(tree, range, way, result) {
      found_from_base(self, tree, range, way, target, result)
    }
  }

  stop = tree.descend(target)
  proof if tree.is_sound() { located_at_stop(tree, target, stop) }
  @start_from(target)
  @trail.clear()
  match stop.ending {
    :leaf(leaf, turn) => @seek_in_leaf(tree, range, target, leaf, turn, direction, inclusive)
    :exact if inclusive and stop.node.has_location(tree.nodes) => @stop_at(tree, stop.node)
    :exact => @leave_node(tree, range, stop.node, direction)
    :astray => @seek_from_stray(tree, range, target, stop, direction)
  }
}

// Finishes a seek whose target leads to a leaf. The walker's mark has to be the target.
inline fn Walker.seek_in_leaf(
  edit self,
  tree: Tree,
  range: Range,
  target: [u8],
  leaf: Leaf,
  turn: Turn,
  direction: Direction,
  inclusive: Bool,
) -> u32? {
  spec way = Way { direction, base: target, inclusive }
  spec applies = tree.is_sound()
    and old @mark == target
    and (old @trail).is_empty()
    and takes_leaf(tree, target, turn, leaf)

  claim if applies { @has_found(tree, range, way, result) }

  proof if applies { located_in_leaf(tree, target, turn) }
  view = leaf.view(tree.leaves)
  spot = view.search(target, turn.depth)
  slot = if spot.is_exact and inclusive {
    spot.slot
  } else if direction == :forward {
    spot.slot + Int(spot.is_exact)
  } else {
    spot.slot - 1
  }

  proof if applies { spot_parts(view, target[turn.depth..], spot) }

  if not 0 <= slot < view.count {
    proof if applies { ends_with_leaf(tree, way, target, turn, leaf, slot) }
    found = @leave_leaf(tree, range, turn, direction)
    proof if applies { found_from_base(self, tree, range, way, target, found) }
    return found
  }

  // A scan that starts near the leaf's end will soon need the next one.
  if not 0 <= slot + short_scan * direction.step < view.count {
    prefetch_next(tree, turn, direction)
  }

  // The marks from the spot on have nothing before their tails that the target doesn't.
  known = if slot < spot.slot { spot.shared } else { view.shared(slot) }
  view.spell(slot, edit @mark, turn.depth, known)
  @place = Place { leaf, slot, turn }
  proof if applies {
    nearest_in_leaf(tree, way, target, @trail, Place { leaf, slot, turn }, @mark)
  }

  view.location(slot)
}

// Finishes a seek whose target leaves the tree at a node. The walker's mark has to be the target.
inline fn Walker.seek_from_stray(
  edit self,
  tree: Tree,
  range: Range,
  target: [u8],
  stop: Stop,
  direction: Direction,
) -> u32? {
  spec applies = tree.is_sound()
    and old @mark == target
    and (old @trail).is_empty()
    and tree.is_stop(target, stop)
    and stop.ending == :astray

  claim if applies { @has_found(tree, range, past(target, direction), result) }

  // Every mark under the node is on the same side of the target.
  proof if applies { located_at_stop(tree, target, stop) }
  is_ahead = (direction == :forward) == (target[stop.depth..] < stop.node.path(tree.nodes))
  if not is_ahead {
    proof if applies { ends_with_stray(tree, target, stop, direction) }
    return @climb(tree, range, direction)
  }

  @mark.truncate(stop.depth)
  proof if applies { reaches_alike(tree, target, @mark, stop.depth, stop.node) }
  spec lead = @mark + tree.shape(stop.node).path
  found = @enter_node(tree, range, stop.node, direction)
  proof if applies {
    if found is none and ends_before(tree, range, lead, direction) {
      runs_out_at_stray(tree, range, target, stop, direction)
    } else {
      nearest_to_stray(tree, target, stop, @mark, direction)
    }
  }

  found
}

// Finds the mark beyond `current`, which is the last one that the walker found.
pub simd fn Walker.step(
  edit self,
  tree: Tree,
  range: Range,
  current: [u8],
  direction: Direction,
) -> u32? {
  spec applies = tree.is_sound() and (old self).is_at(tree, current)

  claim if applies { @has_found(tree, range, past(current, direction), result) }

  @start_from(current)
  place = @place else return @leave_node(tree, range, @node, direction)
  proof if applies { starts_beside(tree, current, place, direction) }
  view = place.leaf.view(tree.leaves)
  slot = place.slot + direction.step
  if not 0 <= slot < view.count {
    proof if applies {
      ends_with_leaf(tree, past(current, direction), current, place.turn, place.leaf, slot)
    }

    return @leave_leaf(tree, range, place.turn, direction)
  }

  shared = view.shared(max(slot, place.slot))
  view.spell(slot, edit @mark, place.turn.depth, known: shared)
  proof if applies {
    steps_in_leaf(tree, current, @mark, @trail, place, direction, shared)
  }

  @place = Place { ..place, slot }
  view.location(slot)
}

// The same as `step`, but it edits `current`, and only goes to a mark in the same leaf that shares
// at least `min_shared` bytes with it. Otherwise it returns none and stays where it is.
pub inline fn Walker.step_nearby(
  edit self,
  tree: Tree,
  edit current: List<u8>,
  direction: Direction,
  min_shared: Size,
) -> u32? {
  spec applies = (old self).is_at(tree, old current)

  claim if applies { @is_at(tree, current) }
  claim if applies and result is not none {
    is_nearest(tree, past(old current, direction), result, current)
  }

  claim if result is none {
    current == old current
  } else {
    min_shared <= (old current).size
      and min_shared <= current.size
      and current[..min_shared] == (old current)[..min_shared]
  }

  proof if applies and @place is some(start) { starts_beside(tree, current, start, direction) }
  edit place = @place else return none
  view = place.leaf.view(tree.leaves)
  slot = place.slot + direction.step
  if not 0 <= slot < view.count { return none }
  shared = view.shared(max(slot, place.slot))
  if place.turn.depth + shared < min_shared { return none }

  match direction {
    :forward => view.spell_tail(slot, edit current, place.turn.depth)
    :backward => view.spell(slot, edit current, place.turn.depth, known: shared)
  }

  proof if applies {
    steps_in_leaf(tree, old current, current, old @trail, place, direction, shared)
  }

  place.slot = slot
  view.location(slot)
}

inline fn prefetch_next(tree: Tree, turn: Turn, direction: Direction) {
  slot = turn.slot + direction.step
  if turn.node.leads_to_leaf(tree.nodes, slot) {
    Leaf.of(turn.node.child(tree.nodes, slot)).prefetch(tree.leaves)
  }
}

// The spare room is so that a new cursor's marks seldom have to grow as they're spelled.
inline fn Walker.start_from(edit self, mark: [u8]) {
  @mark.clear()
  @mark.reserve(mark.size + 64)
  @mark.extend(mark)
}

// Finds the first mark beyond the leaf that the walker's mark leads to, by this turn.
fn Walker.leave_leaf(
  edit self,
  tree: Tree,
  range: Range,
  turn: Turn,
  direction: Direction,
) -> u32? {
  spec base = old @mark
  spec applies = tree.is_sound()
    and is_leaf(tree.child_of(turn))
    and can_leave_branch(tree, base, old @trail, turn, direction)

  claim if applies { @has_found(tree, range, past(base, direction), result) }

  if has_more(tree, turn, direction) { return @pass(tree, range, turn, direction) }
  proof if applies {
    goes_on(tree, base, turn)
    ends_with_branch(tree, base, turn, direction)
  }

  @climb(tree, range, direction)
}

// Finds the first mark beyond the walker's, which ends where this node's path does.
fn Walker.leave_node(
  edit self,
  tree: Tree,
  range: Range,
  node: Node,
  direction: Direction,
) -> u32? {
  spec base = old @mark
  spec applies = tree.is_sound()
    and tree.passes(base, base.size, node)
    and is_trail(tree, base, old @trail, node, base.size)

  claim if applies { @has_found(tree, range, past(base, direction), result) }

  if direction == :backward or node.is_tip(tree.nodes) {
    proof if applies { ends_with_own(tree, base, node, direction) }
    return @climb(tree, range, direction)
  }

  turn = Turn { node, slot: 0, depth: @mark.size }
  found = @enter_branch(tree, range, turn, direction)
  proof if applies {
    if found is none {
      runs_out_below(tree, range, base, turn)
    } else {
      nearest_below(tree, base, node, @mark)
    }
  }

  found
}

// Finds the first mark beyond the last node that the walker's mark leads to, which has no more.
simd fn Walker.climb(edit self, tree: Tree, range: Range, direction: Direction) -> u32? {
  spec base = old @mark
  spec applies =
    tree.is_sound() and can_leave_node(tree, base, old @trail, tree.halt(base), direction)

  claim if applies { @has_found(tree, range, past(base, direction), result) }

  if @retreat(tree, direction) is some(turn) { return @pass(tree, range, turn, direction) }
  @retrace(tree)
  if @retreat(tree, direction) is some(turn) { return @pass(tree, range, turn, direction) }
  proof if applies { nearest_is_none(tree, base, direction) }
  none
}

// Fills an empty trail with all the turns from the root to the last node that the mark leads to.
inline fn Walker.retrace(edit self, tree: Tree) {
  spec halt = tree.halt(old @mark)
  spec top = Halt { node: tree.top(), depth: 0 }
  spec applies = tree.is_sound() and (old @trail).is_empty()

  claim @mark == old @mark
  claim if applies {
    is_trail(tree, @mark, @trail, halt.node, halt.depth + tree.shape(halt.node).path.size)
      and head_of(tree, @trail, halt) == top
  }

  @trail.reserve(16)
  var node = tree.root(), depth: Size = 0
  loop {
    invariant if applies {
      tree.reaches(@mark, depth, node)
        and halt == tree.halt_below(node, @mark, depth)
        and is_trail(tree, @mark, @trail, node, depth + tree.shape(node).path.size)
        and head_of(tree, @trail, Halt { node, depth }) == top
    }

    end = node.follow_path(tree.nodes, @mark, depth) else return
    if end == @mark.size or node.is_tip(tree.nodes) { return }
    turn = Turn { node, slot: node.slot_for(tree.nodes, @mark[end]), depth: end }
    child = node.child(tree.nodes, turn.slot)
    proof if applies {
      reaches_child(tree, @mark, turn)
      goes_on(tree, @mark, turn)
    }

    if is_leaf(child) { return }
    @trail.push(turn)
    (node, depth) = (Node.of(child), end)
  }
}

// Goes back along the trail to the last turn that has more beyond it.
fn Walker.retreat(edit self, tree: Tree, direction: Direction) -> Turn? {
  spec halt = tree.halt(old @mark)
  spec applies = can_leave_node(tree, old @mark, old @trail, halt, direction)

  claim @mark == old @mark
  claim result is not none or @trail.is_empty()
  claim if applies {
    if result is some(turn) {
      can_leave_branch(tree, @mark, @trail, turn, direction)
        and goes_beyond(tree.shape(turn.node), turn.slot, direction)
    } else {
      ends_node(tree, @mark, head_of(tree, old @trail, halt), direction)
    }
  }

  spec var left = halt
  while @trail.pop() is some(turn) {
    invariant if applies { can_leave_node(tree, @mark, @trail, left, direction) }
    invariant head_of(tree, @trail, left) == head_of(tree, old @trail, halt)

    proof if applies { ends_with_child(tree, @mark, turn, left, direction) }
    if has_more(tree, turn, direction) { return turn }
    proof if applies { ends_with_branch(tree, @mark, turn, direction) }
    spec left = halt_at(tree, turn)
  }

  none
}

// Whether a turn's node has a mark beyond that branch. Its own mark comes before all its branches.
inline fn has_more(tree: Tree, turn: Turn, direction: Direction) -> Bool {
  claim if turn.node.is_sound(tree.nodes) {
    result == goes_beyond(tree.shape(turn.node), turn.slot, direction)
  }

  match direction {
    :forward => turn.slot + 1 < turn.node.count(tree.nodes)
    :backward => turn.slot > 0 or turn.node.has_location(tree.nodes)
  }
}

// Finds the first mark beyond a turn's branch, given that its node has one.
fn Walker.pass(edit self, tree: Tree, range: Range, turn: Turn, direction: Direction) -> u32? {
  spec base = old @mark
  spec applies = can_leave_branch(tree, base, old @trail, turn, direction)
    and goes_beyond(tree.shape(turn.node), turn.slot, direction)

  claim if applies { @has_found(tree, range, past(base, direction), result) } by {
    if result is none {
      runs_out_beside(tree, range, base, turn, direction)
    } else {
      nearest_beside(tree, base, turn, @mark, direction)
    }
  }

  @mark.truncate(turn.depth)
  proof if applies {
    passes_alike(tree, base, @mark, turn.depth, turn.node)
    trail_alike(tree, base, @mark, @trail, turn.node, turn.depth)
  }

  slot = turn.slot + direction.step
  if slot < 0 { return @stop_at(tree, turn.node) }
  @enter_branch(tree, range, Turn { ..turn, slot }, direction)
}

// Whether the paths to a node's first mark already put that past the range. `start` leads to the
// node. It reads no more of the paths than they have in common with the range's edge.
fn starts_past(tree: Tree, range: Range, start: [u8], top: Node, direction: Direction) -> Bool {
  spec applies = tree.reaches(start, start.size, top)
  spec lead = start + tree.shape(top).path

  claim if applies and result { ends_before(tree, range, lead, direction) }
  claim never allocates

  is_forward = direction == :forward
  edge = if is_forward { range.end else return false } else { range.start }
  var rest = edge.strip_prefix(start) else {
    proof ends_at_fork(tree, range, edge, start, lead, direction)
    return is_forward == (edge[..] < start)
  }

  var node = top
  spec var above: List<u8> = start
  loop {
    spec own = above + tree.shape(node).path

    invariant if applies {
      tree.reaches(above, above.size, node) and edge == above + rest
    }

    invariant if applies and ends_before(tree, range, own, direction) {
      ends_before(tree, range, lead, direction)
    }

    proof if applies {
      ends_at_path(tree, range, edge, above, rest, tree.shape(node).path, direction)
    }

    path = node.path(tree.nodes)
    if rest <= path { return is_forward }
    rest = rest.strip_prefix(path) else return not is_forward

    slot = slot_of_first(tree, node, direction) else return false
    child = node.child(tree.nodes, slot)
    if is_leaf(child) { return false }
    proof if applies {
      ends_with_first(tree, range, above, Turn { node, slot, depth: own.size }, direction)
    }

    node = Node.of(child)
    spec above = own
  }
}

fn Walker.stop_at(edit self, tree: Tree, node: Node) -> u32? {
  @place = none
  @node = node
  node.location(tree.nodes)
}

// Finds the first mark along a turn's branch. The walker's mark has to end at the turn's depth.
simd fn Walker.enter_branch(
  edit self,
  tree: Tree,
  range: Range,
  turn: Turn,
  direction: Direction,
) -> u32? {
  spec start = old @mark
  spec applies = can_enter(tree, start, old @trail, turn)

  claim if applies {
    if result is none {
      ends_before_branch(tree, range, start, turn, direction)
    } else {
      begins_branch(tree, @mark, start, turn, direction) and @has_reached(tree, result)
    }
  }

  proof if applies { reaches_child(tree, start, turn) }
  child = turn.node.child(tree.nodes, turn.slot)
  if is_leaf(child) { return @enter_leaf(tree, Leaf.of(child), turn, direction) }

  node = Node.of(child)
  proof if applies {
    trail_grows(tree, start, start + tree.shape(node).path, @trail, turn, node)
  }

  @trail.push(turn)
  found = @enter_node(tree, range, node, direction)
  proof if applies and found is not none {
    begins_with_child(tree, @mark, start, turn, node, direction)
  }

  found
}

// Finds the first mark of a node, whose path comes next in the walker's mark. It finds nothing if
// the paths to that mark lead past the range. Every way into a node comes through here.
simd fn Walker.enter_node(
  edit self,
  tree: Tree,
  range: Range,
  top: Node,
  direction: Direction,
) -> u32? {
  spec start = old @mark
  spec applies = can_enter_node(tree, start, old @trail, top)

  claim if applies {
    (result is none and ends_before(tree, range, start + tree.shape(top).path, direction))
      or (begins_node(tree, @mark, start, top, direction)
        and (result is not none or tree.shape(top).is_empty())
        and @has_reached(tree, result))
  }

  if starts_past(tree, range, @mark, top, direction) { return none }

  var node = top
  loop {
    invariant if applies {
      can_enter_node(tree, @mark, @trail, node) and (node == top or not tree.shape(node).is_empty())
    }

    invariant every found: [u8] {
      if applies and begins_node(tree, found, @mark, node, direction) {
        begins_node(tree, found, start, top, direction)
      }
    }

    spec above = @mark
    turn = @open(tree, node, direction) else return @stop_at(tree, node)
    spec own = @mark
    proof if applies { reaches_child(tree, own, turn) }
    child = node.child(tree.nodes, turn.slot)
    if is_leaf(child) {
      location = @enter_leaf(tree, Leaf.of(child), turn, direction)
      proof if applies { begins_with_branch(tree, @mark, above, own, turn, direction) }
      return location
    }

    node = Node.of(child)
    proof if applies {
      trail_grows(tree, own, own + tree.shape(node).path, @trail, turn, node)
    }

    @trail.push(turn)
    prove every found: [u8] {
      if applies and begins_node(tree, found, own, node, direction) {
        begins_node(tree, found, above, turn.node, direction)
      }
    } by {
      begins_with_child(tree, found, own, turn, node, direction)
      begins_with_branch(tree, found, above, own, turn, direction)
    }
  }
}

// Finds the first mark of the leaf that a turn leads to. The walker's mark has to end at the turn.
inline fn Walker.enter_leaf(
  edit self,
  tree: Tree,
  leaf: Leaf,
  turn: Turn,
  direction: Direction,
) -> u32 {
  spec start = old @mark
  spec applies = can_enter(tree, start, old @trail, turn)
    and is_leaf(tree.child_of(turn))
    and Leaf.of(tree.child_of(turn)) == leaf

  claim if applies {
    begins_branch(tree, @mark, start, turn, direction) and @has_reached(tree, result)
  }

  proof if applies { reaches_child(tree, start, turn) }
  leaf.prefetch(tree.leaves)
  view = leaf.view(tree.leaves)
  slot = if direction == :forward { 0 } else { view.count - 1 }
  view.spell(slot, edit @mark, turn.depth, known: 0)
  @place = Place { leaf, slot, turn }
  proof if applies {
    begins_with_leaf(tree, @mark, start, @trail, Place { leaf, slot, turn }, direction)
  }

  view.location(slot)
}

// Adds a node's path to the mark. Returns the branch that leads to the node's first mark, or none
// if that's its own.
fn Walker.open(edit self, tree: Tree, node: Node, direction: Direction) -> Turn? {
  spec start = old @mark
  spec shape = tree.shape(node)

  claim identical(@trail, old @trail)
  claim if tree.reaches(start, start.size, node) {
    @mark == start + shape.path
      and tree.passes(@mark, @mark.size, node)
      and if result is some(turn) {
        turn.node == node and turn.depth == @mark.size and first_slot(shape, direction) == turn.slot
      } else {
        first_slot(shape, direction) is none
          and begins_node(tree, @mark, start, node, direction)
          and tree.location_of(@mark) == shape.location
      }
  } by {
    if result is none { begins_with_own(tree, start, @mark, node, direction) }
  }

  @mark.extend(node.path(tree.nodes))
  Turn { node, slot: try slot_of_first(tree, node, direction), depth: @mark.size }
}

// The slot of the branch that has a node's first mark, or none if that's its own.
inline fn slot_of_first(tree: Tree, node: Node, direction: Direction) -> Size? {
  claim if node.is_sound(tree.nodes) { result == first_slot(tree.shape(node), direction) }

  is_forward = direction == :forward
  if node.is_tip(tree.nodes) or (is_forward and node.has_location(tree.nodes)) { return none }
  if is_forward { 0 } else { node.count(tree.nodes) - 1 }
}
