// Removing marks, which joins leaves and paths again. forecast.stet has to take the same steps.

part of tree

// A leaf that a withdrawal leaves with no more bytes than this is joined to another, if it can be.
const sparse_size = 160

// Removes a mark, and returns its location. If it wasn't there, no mark has moved.
pub simd fn Tree.remove(edit self, mark: [u8]) -> u32? {
  claim if (old self).is_sound() { result == (old self).location_of(mark) }
  claim if result is none {
    identical(self, old self)
  } else {
    @size == old @size - 1 and @version.changes > old @version.changes and @is_dense()
  }

  stop = @descend(mark)
  proof if @is_sound() { located_at_stop(self, mark, stop) }
  tag = tag_of(hash_of(mark))
  var location: u32 = 0
  match stop.ending {
    :leaf(found, turn) => {
      view = found.view(@leaves)
      slot = try view.find(mark, turn.depth, tag)
      location = view.location(slot)
      is_alone = view.count == 1
      @recount(mark, -1)
      if not is_alone {
        found.remove(edit @leaves, slot)
        if @needs_tidying(turn, found.view(@leaves).size()) { @tidy(mark) }
      } else {
        found.free(edit @leaves)
        @remove_branch(stop, turn.slot)
        @tidy(mark)
      }
    }
    :exact => {
      location = try stop.node.location(@nodes)
      @recount(mark, -1)
      var draft = Draft.open(edit @nodes, stop.node)
      draft.location = none
      @write_draft(stop.link, draft)
      @tidy(mark)
    }
    :astray => return none
  }

  @size -= 1
  @finish_change(:removed, mark)
  location
}

// Whether a leaf that has shrunk to this size might be joined to another. A node that only has this
// leaf may now fit in it, too.
inline fn Tree.needs_tidying(self, turn: Turn, size: Size) -> Bool {
  size <= sparse_size or turn.node.count(@nodes) == 1
}

fn Tree.remove_branch(edit self, parent: Stop, slot: Size) {
  if parent.node.try_remove(edit @nodes, slot) { return }

  var draft = Draft.open(edit @nodes, parent.node)
  draft.branches.remove(slot)
  @write_draft(parent.link, draft)
}

// After a mark has left, joins up what has become too small on the way to it, from the bottom up.
fn Tree.tidy(edit self, mark: [u8]) {
  loop {
    stop = @descend_carefully(mark)
    if stop.ending is :leaf(_, turn) and @join_leaves(stop, turn) { continue }

    is_empty = stop.node.is_tip(@nodes) and not stop.node.has_location(@nodes)
    if stop.link == root_link {
      if is_empty {
        stop.node.free(edit @nodes)
        @write_draft(root_link, Draft { path: [], total: 0 })
      }

      return
    }

    if is_empty {
      stop.node.free(edit @nodes)
      parent = @parent_of(stop, mark)
      @remove_branch(parent, parent.node.slot_for(@nodes, mark[stop.depth]))
    } else if not @replace_with_leaf(stop, mark) {
      return
    }
  }
}

// Joins a leaf to one beside it. Returns false, and does nothing, if they'd be too large.
fn Tree.join_leaves(edit self, stop: Stop, turn: Turn) -> Bool {
  node = turn.node
  for slot in max(turn.slot - 1, 0)..=turn.slot {
    if not (node.leads_to_leaf(@nodes, slot) and node.leads_to_leaf(@nodes, slot + 1)) { continue }
    (left, right) = (Leaf.of(node.child(@nodes, slot)), Leaf.of(node.child(@nodes, slot + 1)))
    (low, high) = (left.view(@leaves), right.view(@leaves))
    if not is_roomy(low.count + high.count, low.tails() + high.tails()) { continue }

    @pile.absorb(edit @leaves, left, turn.depth)
    @pile.absorb(edit @leaves, right, turn.depth)
    node.set_child(edit @nodes, slot, @pile.store(edit @leaves, @pile.count()).child)
    @remove_branch(stop, slot + 1)
    return true
  }

  false
}

// Replaces a node and its only leaf, if it has one, with a leaf one level up. Returns false, and
// does nothing, if the node has other branches or the leaf would be too large.
fn Tree.replace_with_leaf(edit self, stop: Stop, mark: [u8]) -> Bool {
  node = stop.node
  only = if node.leads_to_leaf(@nodes, 0) { some(Leaf.of(node.child(@nodes, 0))) } else { none }
  if node.count(@nodes) > Int(only is not none) { return false }

  var count = Int(node.has_location(@nodes)), tails = node.path(@nodes).size
  if only is some(found) {
    count += found.view(@leaves).count
    tails += found.view(@leaves).tails()
  }

  if not is_roomy(count, tails) { return false }

  draft = Draft.open(edit @nodes, node)
  if draft.location is some(location) {
    own_mark = concat([mark[..stop.depth], draft.path])
    @pile.push(own_mark, stop.depth, tag_of(hash_of(own_mark)), location)
  }

  if only is some(found) {
    @pile.absorb(edit @leaves, found, stop.depth + draft.path.size)
  }

  if draft.location is none { @pile.raise(draft.path) }
  @nodes.set_link(stop.link, @pile.store(edit @leaves, count).child)
  true
}

// Whether a leaf of this size has enough room left that it won't soon be cut again.
fn is_roomy(count: Int, tails: Int) -> Bool {
  count <= max_count * 3 / 4 and tails <= max_tails * 3 / 4
}
