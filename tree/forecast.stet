// Finds what a withdrawal would free, without making it.
//
// That depends on which leaves and paths it joins, and putting the book back wouldn't part them
// again. Trying it on a copy would be too slow, so this takes the withdrawal's steps on a sketch,
// which only has sizes. The two share the rules that choose those steps, but each step's effect is
// written twice. So each step here names the function that it mirrors, and has to change with it.
// forecast.tests compares them.

part of tree

// No withdrawal leaves more bytes in use than this. It can add some, since what it joins may be
// rounded up to a larger size class, but by less than a sixteenth.
pub fn Tree.most_used_after_removal(self) -> Int { @used_size() + @used_size() / 16 }

// The bytes that would be in use after withdrawing a mark. It mirrors `Tree.remove`.
pub simd fn Tree.used_size_without(self, mark: [u8]) -> Int {
  stop = @descend(mark)
  var sketch = Sketch.of(self, @outline_at(stop))
  match stop.ending {
    :leaf(found, turn) => {
      view = found.view(@leaves)
      slot = view.find(mark, turn.depth, tag_of(mark)) else return @used_size()
      sketch.outline.leaf = Filling { count: view.count - 1, tails: view.tails_without(slot) }
      if view.count > 1 {
        if @needs_tidying(turn, sketch.outline.leaf.size()) { sketch.tidy(self, stop, mark) }
      } else {
        sketch.drop_branch(self)
        sketch.tidy(self, stop, mark)
      }
    }
    :exact if sketch.outline.has_location => {
      sketch.outline.has_location = false
      sketch.kind = smallest_kind(sketch.outline.count)
      if sketch.is_chain() { sketch.collapse(self, 0) }
      sketch.tidy(self, stop, mark)
    }
    else => return @used_size()
  }

  @used_size() + sketch.growth()
}

// A node and one of its leaves, as a withdrawal would leave them. Its other branches are unchanged.
data Sketch {
  outline: Outline,
  kind: Kind,
  old_size: Size,  // The bytes that are now in use for all that the node and the leaf replace.
}

// A sketch of what's there now.
inline fn Sketch.of(tree: Tree, outline: Outline) -> Sketch {
  old_size = block_size(outline.node.size(tree.nodes)) + outline.leaf.used_size()
  Sketch { outline, kind: outline.node.kind(tree.nodes), old_size }
}

// How many more bytes would be in use. It's usually negative.
fn Sketch.growth(self) -> Int {
  node_size = @kind.node_size(@outline.path_size, @outline.has_location)
  block_size(node_size) + @outline.leaf.used_size() - @old_size
}

// Mirrors `Tree.tidy`. `start` is where the mark's descent stopped.
fn Sketch.tidy(edit self, tree: Tree, start: Stop, mark: [u8]) {
  var stop = start
  while tree.next_tidying(@outline, stop.is_at_root()) is some(tidying) {
    match tidying {
      :join(slot, other) => {
        @take_in(slot, other)
        @remove_branch()
      }
      :move_up(leaf) => {
        stop = @climb(tree, stop, mark)
        @outline.leaf = leaf
      }
      :drop => {
        stop = @climb(tree, stop, mark)
        @drop_branch(tree)
      }
      :clear_root => {
        @outline.path_size = 0
        return
      }
    }
  }
}

// Frees the node and its leaf, and becomes a sketch of its parent. Returns the stop there.
fn Sketch.climb(edit self, tree: Tree, stop: Stop, mark: [u8]) -> Stop {
  parent = tree.parent_of(stop, mark)
  slot = parent.node.slot_for(tree.nodes, mark[stop.depth])
  above = Sketch.of(tree, tree.outline(parent.node, slot))
  self = Sketch { ..above, old_size: above.old_size + @old_size }
  parent
}

// Removes the mark's branch, which has no books left, and finds what the mark then leads to.
// `Tree.tidy` finds that by descending again.
fn Sketch.drop_branch(edit self, tree: Tree) {
  @remove_branch()
  if @outline.count == 0 { return }

  // The branch before takes over the mark's byte, or else the one after.
  slot = if @outline.first > 0 { @outline.first - 1 } else { @outline.last + 1 }
  @take_in(slot, tree.filling_at(@outline.node, slot))
  if @outline.has_leaf() { return }
  if @is_chain() { return @collapse(tree, slot) }

  // The mark strays at that branch's node, so it's tidied first. All that it can do is move up.
  below = @outline_below(tree, slot)
  if tree.next_tidying(below, is_root: false) is some(:move_up(leaf)) {
    @outline.leaf = leaf
    @old_size += Sketch.of(tree, below).old_size
  }
}

// Adds the books of the leaf in a neighboring slot to the sketch's, as `Tree.join_leaves` does.
fn Sketch.take_in(edit self, slot: Size, other: Filling) {
  (@outline.first, @outline.last) = (min(@outline.first, slot), max(@outline.last, slot))
  @outline.leaf = @outline.leaf.joined(other)
  @old_size += other.used_size()
}

// Mirrors `Tree.remove_branch`, but leaves it to the caller to collapse a chain.
fn Sketch.remove_branch(edit self) {
  @outline.count -= 1
  if not @kind.can_stay(@outline.count, @outline.has_location) {
    @kind = smallest_kind(@outline.count)
  }
}

fn Sketch.is_chain(self) -> Bool {
  is_chain(@outline.count, @outline.has_location, @outline.has_leaf())
}

// Mirrors `Draft.collapse`. The node's only child is in this slot.
fn Sketch.collapse(edit self, tree: Tree, slot: Size) {
  below = Sketch.of(tree, @outline_below(tree, slot))
  self = Sketch {
    outline: Outline { ..below.outline, path_size: @outline.path_size + below.outline.path_size },
    kind: smallest_kind(below.outline.count),
    old_size: @old_size + below.old_size,
  }
}

// The node in this slot, which the mark doesn't go through.
inline fn Sketch.outline_below(self, tree: Tree, slot: Size) -> Outline {
  tree.outline(Node.of(@outline.node.child(tree.nodes, slot)), none)
}
