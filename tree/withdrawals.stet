// Removing marks, which joins leaves and paths again. forecast.stet has to take the same steps.

part of tree

// A leaf that a withdrawal leaves with no more bytes than this is joined to another, if it can be.
const sparse_size = 160

// Removes a mark, and returns its location. If it wasn't there, no mark has moved.
pub simd fn Tree.remove(edit self, mark: [u8]) -> u32? {
  claim if (old self).is_sound() { result == (old self).location_of(mark) }
  claim if result is none {
    identical(self, old self)
  } else {
    @size == old @size - 1 and @version.changes > old @version.changes and @is_dense()
  }

  stop = @descend(mark)
  proof if @is_sound() { located_at_stop(self, mark, stop) }
  tag = tag_of(mark)
  var location: u32 = 0
  match stop.ending {
    :leaf(found, turn) => {
      view = found.view(@leaves)
      slot = try view.find(mark, turn.depth, tag)
      location = view.location(slot)
      is_alone = view.count == 1
      @recount(mark, -1)
      if not is_alone {
        found.remove(edit @leaves, slot)
        if @needs_tidying(turn, found.view(@leaves).size()) { @tidy(mark) }
      } else {
        found.free(edit @leaves)
        @remove_branch(stop, turn.slot)
        @tidy(mark)
      }
    }
    :exact => {
      location = try stop.node.location(@nodes)
      @recount(mark, -1)
      var draft = Draft.open(edit @nodes, stop.node)
      draft.location = none
      @write_draft(stop.site, draft)
      @tidy(mark)
    }
    :astray => return none
  }

  @size -= 1
  @finish_change(:removed, mark)
  location
}

// Whether a leaf that has shrunk to this size might be joined to another. A node that only has this
// leaf may now fit in it, too.
inline fn Tree.needs_tidying(self, turn: Turn, size: Size) -> Bool {
  size <= sparse_size or turn.node.count(@nodes) == 1
}

fn Tree.remove_branch(edit self, parent: Stop, slot: Size) {
  if parent.node.try_remove(edit @nodes, slot) { return }

  var draft = Draft.open(edit @nodes, parent.node)
  draft.branches.remove(slot)
  @write_draft(parent.site, draft)
}

// After a mark has left, joins up what has become too small on the way to it, from the bottom up.
fn Tree.tidy(edit self, mark: [u8]) {
  loop {
    stop = @descend_carefully(mark)
    if stop.ending is :leaf(_, turn) and @join_leaves(stop, turn) { continue }

    is_empty = stop.node.is_tip(@nodes) and not stop.node.has_location(@nodes)
    if stop.is_at_root() {
      if is_empty {
        stop.node.free(edit @nodes)
        @write_draft(root_site, Draft { path: [], total: 0 })
      }

      return
    }

    if is_empty {
      stop.node.free(edit @nodes)
      parent = @parent_of(stop, mark)
      @remove_branch(parent, parent.node.slot_for(@nodes, mark[stop.depth]))
    } else if not @replace_with_leaf(stop, mark) {
      return
    }
  }
}

// Joins a leaf to one beside it. Returns false, and does nothing, if they'd be too large.
fn Tree.join_leaves(edit self, stop: Stop, turn: Turn) -> Bool {
  node = turn.node
  slot = @joinable_pair(node, turn.slot) else return false
  @pile.absorb(edit @leaves, Leaf.of(node.child(@nodes, slot)), turn.depth)
  @pile.absorb(edit @leaves, Leaf.of(node.child(@nodes, slot + 1)), turn.depth)
  node.set_child(edit @nodes, slot, @pile.store(edit @leaves, @pile.count()).child)
  @remove_branch(stop, slot + 1)
  true
}

// If the leaf in this slot can be joined to one beside it, returns the slot of the lower one.
fn Tree.joinable_pair(self, node: Node, slot: Size) -> Size? {
  own = @filling_at(node, slot)
  if own.can_join(@filling_at(node, slot - 1)) { return slot - 1 }
  if own.can_join(@filling_at(node, slot + 1)) { slot } else { none }
}

// Replaces a node and its only leaf, if it has one, with a leaf one level up. Returns false, and
// does nothing, if the node has other branches or the leaf would be too large.
fn Tree.replace_with_leaf(edit self, stop: Stop, mark: [u8]) -> Bool {
  node = stop.node
  if not @fits_in_leaf(node) { return false }

  draft = Draft.open(edit @nodes, node)
  if draft.location is some(location) {
    own_mark = concat([mark[..stop.depth], draft.path])
    @pile.push(own_mark, stop.depth, tag_of(own_mark), location)
  }

  if draft.branches is [only] {
    @pile.absorb(edit @leaves, Leaf.of(only.child), stop.depth + draft.path.size)
  }

  if draft.location is none { @pile.raise(draft.path) }
  @nodes.set_link(stop.site, @pile.store(edit @leaves, @pile.count()).child)
  true
}

// Whether a node has at most one branch, to a leaf, and the two would make a leaf with room left.
fn Tree.fits_in_leaf(self, node: Node) -> Bool {
  if node.count(@nodes) > Int(node.leads_to_leaf(@nodes, 0)) { return false }
  @filling_at(node, 0).raised(node.path(@nodes).size, node.has_location(@nodes)).is_roomy()
}

// It's empty if the node has no leaf in this slot.
inline fn Tree.filling_at(self, node: Node, slot: Int) -> Filling {
  if not node.leads_to_leaf(@nodes, slot) { return Filling {} }
  view = Leaf.of(node.child(@nodes, slot)).view(@leaves)
  Filling { count: view.count, tails: view.tails() }
}
