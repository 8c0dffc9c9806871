// Adding marks, which cuts leaves and splits paths.

part of tree

// Sets a mark's location, and returns the one that it had. If it had one, no mark has moved.
pub simd fn Tree.put(edit self, mark: [u8], location: u32) -> u32? {
  spec is_there = (old self).is_sound() and (old self).location_of(mark) is not none

  claim if is_there { result == (old self).location_of(mark) }
  claim @size == old @size + Int(result is none)
  claim if result is none { @version.changes > old @version.changes and @is_dense() }

  loop {
    invariant if is_there { identical(self, old self) }

    stop = @descend(mark)
    proof if is_there { located_at_stop(self, mark, stop) }
    tag = tag_of(mark)
    if stop.ending is :leaf(found, turn) {
      view = found.view(@leaves)
      if view.find(mark, turn.depth, tag) is some(slot) {
        previous = view.location(slot)
        found.set_location(edit @leaves, slot, location)
        return previous
      }

      spot = view.search(mark, turn.depth)
      rest = mark[turn.depth..]
      if view.has_room(spot, rest.size) {
        grown = found.insert(edit @leaves, spot, rest, tag, location)
        if grown != found { turn.node.set_child(edit @nodes, turn.slot, grown.link()) }
      } else if not @insert_or_make_room(stop, turn, spot, mark, location) {
        continue
      }
    } else if stop.ending == :exact and stop.node.location(@nodes) is some(previous) {
      stop.node.set_location(edit @nodes, location)
      return previous
    } else if not @insert_at_node(stop, mark, location) {
      continue
    }

    @recount(mark, 1)
    @size += 1
    @finish_change(:inserted, mark)
    return none
  }
}

// Handles a leaf that has no room for a mark. Returns true if it added the mark, and false if it
// only made the leaf smaller, so that the caller has to try again.
fn Tree.insert_or_make_room(
  edit self,
  stop: Stop,
  turn: Turn,
  spot: Spot,
  mark: [u8],
  location: u32,
) -> Bool {
  rest = mark[turn.depth..]
  @pile.absorb(edit @leaves, Leaf.of(turn.node.child(@nodes, turn.slot)), turn.depth)

  // A mark that would fill most of a leaf needs one of its own, so the cut goes beside it.
  target = if rest.size > max_tails / 2 { spot.slot } else { @pile.count() / 2 }
  if @pile.cut_near(target) is some(cut) {
    turn.node.set_branch(edit @nodes, turn.slot, @pile.store(edit @leaves, cut))
    @add_branch(stop, @pile.store(edit @leaves, @pile.count()))
    return false
  }

  matched = @pile.first_tail().common_prefix(rest).size
  if matched == 0 {
    turn.node.set_branch(edit @nodes, turn.slot, @pile.store(edit @leaves, @pile.count()))
    @add_branch(stop, @new_branch(mark, turn.depth, location))
    return true
  }

  // The leaf is one group, and the mark is part of it. What they all share becomes a node's path.
  end = min(@pile.common_size(), turn.depth + matched)
  total = @pile.count()
  var draft = Draft { path: mark[turn.depth..end], location: @pile.lower(end), total }
  if @pile.count() > 0 { draft.add(@pile.store(edit @leaves, @pile.count())) }
  lower = Branch { key: rest[0], child: draft.write(edit @nodes) }
  turn.node.set_branch(edit @nodes, turn.slot, lower)
  if turn.node.count(@nodes) == 1 {
    // Writing the node again merges it with the new one, unless it has a location.
    upper = Draft.open(edit @nodes, turn.node)
    @write_draft(stop.site, upper)
  }

  false
}

// Handles a new mark that doesn't lead to a leaf. Returns true if it added the mark, and false if
// it only made a leaf cover it, so that the caller has to try again.
fn Tree.insert_at_node(edit self, stop: Stop, mark: [u8], location: u32) -> Bool {
  rest = mark[stop.depth..]
  matched = stop.node.path(@nodes).common_prefix(rest).size
  if matched == 0 and not stop.is_at_root() {
    // The node's branch covers the mark's byte, but the node is for another.
    parent = @parent_of(stop, mark)
    next = Int(parent.node.slot_for(@nodes, rest[0])) + 1
    if stop.node.path(@nodes)[0] < rest[0] and parent.node.leads_to_leaf(@nodes, next) {
      widened = Branch { key: rest[0], child: parent.node.child(@nodes, next) }
      parent.node.set_branch(edit @nodes, next, widened)
      return false
    }

    @add_branch(parent, @new_branch(mark, stop.depth, location))
    return true
  }

  var draft = Draft.open(edit @nodes, stop.node)
  if matched < draft.path.size {
    // The node keeps the end of its path, under a new parent that has the part they share.
    draft.path.remove_range(0, matched)
    lower = Branch { key: draft.path[0], child: draft.write(edit @nodes) }
    draft = Draft { path: rest[..matched], total: draft.total, branches: [lower] }
  }

  if matched == rest.size {
    draft.location = location
  } else {
    branch = @new_branch(mark, stop.depth + matched, location)
    draft.add(branch)
  }

  @write_draft(stop.site, draft)
  true
}

// Returns a branch at this depth that leads to just one new mark. It's in a leaf if it fits.
fn Tree.new_branch(edit self, mark: [u8], depth: Size, location: u32) -> Branch {
  rest = mark[depth..]
  if rest.size > max_tails {
    return Branch { key: rest[0], child: Node.store(edit @nodes, rest, location, 0, []).link() }
  }

  @pile.push(mark, depth, tag_of(mark), location)
  @pile.store(edit @leaves, 1)
}

fn Tree.add_branch(edit self, parent: Stop, branch: Branch) {
  nearest = parent.node.slot_for(@nodes, branch.key)
  slot = Int(nearest) + Int(parent.node.branch(@nodes, nearest).key < branch.key)
  if parent.node.try_add(edit @nodes, slot, branch) { return }

  var draft = Draft.open(edit @nodes, parent.node)
  draft.add(branch)
  @write_draft(parent.site, draft)
}
