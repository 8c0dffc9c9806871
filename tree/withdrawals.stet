// Removing marks, which joins leaves and paths again.
//
// tidying.stet decides what's joined. forecast.stet mirrors what each step here does to the sizes
// of blocks, and has to change with it.

part of tree

// Removes a mark, and returns its location. If it wasn't there, no mark has moved.
pub simd fn Tree.remove(edit self, mark: [u8]) -> u32? {
  claim if (old self).is_sound() { result == (old self).location_of(mark) }
  claim if result is none {
    identical(self, old self)
  } else {
    @size == old @size - 1 and @version.changes > old @version.changes and @is_dense()
  }

  stop = @descend(mark)
  proof if @is_sound() { located_at_stop(self, mark, stop) }
  tag = tag_of(mark)
  var location: u32 = 0
  match stop.ending {
    :leaf(found, turn) => {
      view = found.view(@leaves)
      slot = try view.find(mark, turn.depth, tag)
      location = view.location(slot)
      is_alone = view.count == 1
      @recount(mark, -1)
      if not is_alone {
        found.remove(edit @leaves, slot)
        if @needs_tidying(turn, found.view(@leaves).size()) { @tidy(mark) }
      } else {
        found.free(edit @leaves)
        @remove_branch(stop, turn.slot)
        @tidy(mark)
      }
    }
    :exact => {
      location = try stop.node.location(@nodes)
      @recount(mark, -1)
      var draft = Draft.open(edit @nodes, stop.node)
      draft.location = none
      @write_draft(stop.site, draft)
      @tidy(mark)
    }
    :astray => return none
  }

  @size -= 1
  @finish_change(:removed, mark)
  location
}

fn Tree.remove_branch(edit self, parent: Stop, slot: Size) {
  if parent.node.try_remove(edit @nodes, slot) { return }

  var draft = Draft.open(edit @nodes, parent.node)
  draft.branches.remove(slot)
  @write_draft(parent.site, draft)
}

// After a mark has left, joins up what has become too small on the way to it, from the bottom up.
fn Tree.tidy(edit self, mark: [u8]) {
  loop {
    stop = @descend_carefully(mark)
    outline = @outline_at(stop)
    tidying = @next_tidying(outline, stop.is_at_root()) else return
    match tidying {
      :join(slot, _) => @join_leaves(stop, min(slot, outline.first), stop.depth + outline.path_size)
      :move_up(_) => @replace_with_leaf(stop, mark)
      :drop => {
        stop.node.free(edit @nodes)
        parent = @parent_of(stop, mark)
        @remove_branch(parent, parent.node.slot_for(@nodes, mark[stop.depth]))
      }
      :clear_root => {
        stop.node.free(edit @nodes)
        return @write_draft(root_site, Draft { path: [], total: 0 })
      }
    }
  }
}

// Joins the leaf in a slot to the next one. `depth` is where their node's path ends.
fn Tree.join_leaves(edit self, stop: Stop, slot: Size, depth: Size) {
  node = stop.node
  @pile.absorb(edit @leaves, Leaf.of(node.child(@nodes, slot)), depth)
  @pile.absorb(edit @leaves, Leaf.of(node.child(@nodes, slot + 1)), depth)
  node.set_child(edit @nodes, slot, @pile.store(edit @leaves, @pile.count()).child)
  @remove_branch(stop, slot + 1)
}

// Replaces a node and its only leaf, if it has one, with a leaf one level up.
fn Tree.replace_with_leaf(edit self, stop: Stop, mark: [u8]) {
  draft = Draft.open(edit @nodes, stop.node)
  if draft.location is some(location) {
    own_mark = concat([mark[..stop.depth], draft.path])
    @pile.push(own_mark, stop.depth, tag_of(own_mark), location)
  }

  if draft.branches is [only] {
    @pile.absorb(edit @leaves, Leaf.of(only.child), stop.depth + draft.path.size)
  }

  if draft.location is none { @pile.raise(draft.path) }
  @nodes.set_link(stop.site, @pile.store(edit @leaves, @pile.count()).child)
}
