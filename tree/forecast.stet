// Finds what a withdrawal would free, without making it.
//
// That depends on which leaves and paths it joins, and putting the book back wouldn't part them
// again. So this takes the steps of withdrawals.stet on just the sizes of the nodes and leaves. The
// two have to be changed together, and tree.tests compares them.

part of tree

// No withdrawal leaves more bytes in use than this. It can add some, since what it joins may be
// rounded up to a larger size class, but by less than a sixteenth.
pub fn Tree.most_used_after_removal(self) -> Int { @used_size() + @used_size() / 16 }

// The bytes that would be in use after withdrawing a mark.
pub simd fn Tree.used_size_without(self, mark: [u8]) -> Int {
  var stop = @descend(mark)
  var sketch = Sketch.of(self, stop.node, if stop.ending is :leaf(_, turn) { turn.slot } else { 0 })
  match stop.ending {
    :leaf(found, turn) => {
      view = found.view(@leaves)
      slot = view.find(mark, turn.depth, tag_of(mark)) else return @used_size()
      sketch.leaf = Filling { count: view.count - 1, tails: view.tails_without(slot) }
      if view.count > 1 and not @needs_tidying(turn, sketch.leaf.size()) {
        return @used_size() + sketch.growth()
      }

      sketch.tidy(self)
    }
    :exact if sketch.has_location => {
      sketch.has_location = false
      sketch.kind = smallest_kind(sketch.count)
      if sketch.is_chain() { sketch.collapse(self, Node.of(stop.node.child(@nodes, 0))) }
    }
    else => return @used_size()
  }

  // A node that fits in a leaf becomes one, which may then be joined to others in its parent.
  while not stop.is_at_root() {
    raised = sketch.as_leaf() else break
    parent = @parent_of(stop, mark)
    above = Sketch.of(self, parent.node, parent.node.slot_for(@nodes, mark[stop.depth]))
    sketch = Sketch { ..above, leaf: raised, old_size: above.old_size + sketch.old_size }
    sketch.tidy(self)
    stop = parent
  }

  if sketch.is_empty() { sketch.path_size = 0 }
  @used_size() + sketch.growth()
}

// A node as a withdrawal would leave it. `leaf` stands for the branches from `first` to `last`,
// unless it's empty, and the others are as they were.
data Sketch {
  node: Node,
  kind: Kind,
  path_size: Size,
  has_location: Bool,
  count: Size,  // Of branches.
  first: Size,
  last: Size,
  leaf: Filling,
  old_size: Size,  // The bytes that are now in use for all that the node and `leaf` replace.
}

// The node as it is, with any leaf that's in this slot.
fn Sketch.of(tree: Tree, node: Node, slot: Size) -> Sketch {
  leaf = tree.filling_at(node, slot)
  Sketch {
    node,
    kind: node.kind(tree.nodes),
    path_size: node.path(tree.nodes).size,
    has_location: node.has_location(tree.nodes),
    count: node.count(tree.nodes),
    first: slot,
    last: slot,
    leaf,
    old_size: block_size(node.size(tree.nodes)) + leaf.used_size(),
  }
}

// How many more bytes would be in use. It's usually negative.
fn Sketch.growth(self) -> Int {
  block_size(@kind.node_size(@path_size, @has_location)) + @leaf.used_size() - @old_size
}

fn Sketch.is_empty(self) -> Bool { @count == 0 and not @has_location }

fn Sketch.is_chain(self) -> Bool { is_chain(@count, @has_location, not @leaf.is_empty()) }

// The leaf that the node would be replaced with, if any. An empty node leaves an empty one.
fn Sketch.as_leaf(self) -> Filling? {
  if @is_empty() { return Filling {} }
  if @count > Int(@leaf.count > 0) { return none }
  raised = @leaf.raised(@path_size, @has_location)
  if raised.is_roomy() { raised } else { none }
}

// Drops the leaf if it's empty, and joins whichever leaf the mark then leads to with its neighbors.
fn Sketch.tidy(edit self, tree: Tree) {
  if @leaf.count == 0 {
    @remove_branch()
    if @count == 0 { return }

    // The branch before takes over the mark's byte, or else the one after.
    slot = if @first > 0 { @first - 1 } else { @last + 1 }
    @extend_to(slot, tree.filling_at(@node, slot))
    if @leaf.count == 0 {
      child = Node.of(@node.child(tree.nodes, slot))
      if @is_chain() { return @collapse(tree, child) }
      below = Sketch.of(tree, child, 0)
      @leaf = below.as_leaf() else return
      @old_size += below.old_size
    }
  }

  while @join(tree, @first - 1) or @join(tree, @last + 1) { @remove_branch() }
}

// Returns false, and does nothing, if the slot has no leaf or the two would be too large.
fn Sketch.join(edit self, tree: Tree, slot: Int) -> Bool {
  other = tree.filling_at(@node, slot)
  if not @leaf.can_join(other) { return false }
  @extend_to(slot, other)
  true
}

fn Sketch.extend_to(edit self, slot: Size, other: Filling) {
  (@first, @last) = (min(@first, slot), max(@last, slot))
  @leaf = @leaf.joined(other)
  @old_size += other.used_size()
}

fn Sketch.remove_branch(edit self) {
  @count -= 1
  if not @kind.can_stay(@count, @has_location) { @kind = smallest_kind(@count) }
}

// Merges the node with its only child.
fn Sketch.collapse(edit self, tree: Tree, child: Node) {
  below = Sketch.of(tree, child, 0)
  self = Sketch {
    ..below,
    kind: smallest_kind(below.count),
    path_size: @path_size + below.path_size,
    old_size: @old_size + below.old_size,
  }
}
