// The radix tree's lookups and changes. Nothing here recurses, so a tree can be of any depth.

import hint
import ./arena { Arena, Link }
import ./draft { Draft }
import ./leaf { Leaf, Spot, is_leaf, max_count, max_tails, tag_of }
import ./node { Branch, Node }
import ./pile { Pile }
import ./version { Change, Version }
import ./words { hash_of, starts_alike, word_size }

// The link to the root is stored at the start of the nodes' arena.
pub const root_link = 0

// A small tree may have this many free bytes without being compacted.
const free_allowance = 64 << 10

// When a mark leaves a leaf of no more bytes than this, the leaf is joined to another if it can be.
const sparse_size = 160

// The root is always a node. Every node has a location, two branches or a leaf, except for the root
// of an empty tree.
pub type Tree {
  // The nodes are kept apart from the leaves, so that they're dense enough to stay in the cache.
  pub readonly nodes: Arena,
  pub readonly leaves: Arena,
  pub readonly size: Size,
  // Changes whenever a mark may have moved.
  pub readonly version: Version,
  draft: Draft = Draft.new(),
  pile: Pile = Pile.new(),
}

pub fn Tree.new() -> Tree {
  var nodes = Arena.new()
  root = Node.store(edit nodes, [], none, [])
  Tree.of(nodes, Arena.new(), root.link(), 0, Version.initial())
}

// The tree that's already laid out in these arenas, with `size` marks.
pub fn Tree.of(
  take nodes: Arena,
  take leaves: Arena,
  root: Link,
  size: Size,
  version: Version,
) -> Tree {
  var tree = Tree { nodes, leaves, size, version }
  tree.nodes.set_link(root_link, root)
  tree
}

pub fn Tree.used_size(self) -> Int { @nodes.used_size() + @leaves.used_size() }
pub fn Tree.free_size(self) -> Int { @nodes.free_size + @leaves.free_size }

// A branch that a descent took. `depth` is where its node's path ends.
pub data Turn { node: Node, slot: Size, depth: Size }

// A mark goes on into a leaf, ends exactly where a node's path does, or leaves the tree there.
pub type Ending = leaf(Leaf, Turn) | exact | astray

// The last node on the way to a mark.
pub data Stop {
  node: Node,
  link: Size,   // Where the link to the node is stored.
  depth: Size,  // How much of the mark led to the node.
  ending: Ending,
}

// The quick part of a descent goes this many bytes into a mark.
const quick_depth = 56

// Follows a mark as far as the nodes have it.
//
// Nearly every mark leads through short paths to a leaf. So this only collects the paths as it
// goes, and compares them with the mark once, while the leaf is on its way from memory. In any
// other case it starts again, and checks each node.
pub inline fn Tree.descend(self, mark: [u8]) -> Stop {
  var link: Size = root_link, node = Node.of(@nodes.link_at(root_link)), depth: Size = 0
  var paths = [u8(0); quick_depth + word_size]
  limit = min(mark.size, quick_depth + 1)
  loop {
    end = depth + node.short_path_size(@nodes)
    if end >= limit { break }
    paths.store_le64(depth, node.short_path(@nodes))
    turn = Turn { node, slot: node.slot_for(@nodes, mark[end]), depth: end }
    child = node.child(@nodes, turn.slot)
    if is_leaf(child) {
      Leaf.of(child).prefetch(@leaves)
      if not starts_alike(paths, mark, end) { break }
      return Stop { node, link, depth, ending: :leaf(Leaf.of(child), turn) }
    }

    (link, node, depth) = (node.link_at(@nodes, turn.slot), Node.of(child), end)
    node.prefetch(@nodes)
  }

  @descend_carefully(mark)
}

simd fn Tree.descend_carefully(self, mark: [u8]) -> Stop {
  hint.no_inline()
  @trace(mark, _ => {})
}

// The same as `descend`, and calls `visit` with each branch that it takes.
pub inline fn Tree.trace(self, mark: [u8], visit: fn(Turn)) -> Stop {
  var link: Size = root_link, node = Node.of(@nodes.link_at(root_link)), depth: Size = 0
  loop {
    end = node.follow_path(@nodes, mark, depth)
      else return Stop { node, link, depth, ending: :astray }
    if end == mark.size { return Stop { node, link, depth, ending: :exact } }
    if node.is_tip(@nodes) { return Stop { node, link, depth, ending: :astray } }

    turn = Turn { node, slot: node.slot_for(@nodes, mark[end]), depth: end }
    visit(turn)
    child = node.child(@nodes, turn.slot)
    if is_leaf(child) {
      Leaf.of(child).prefetch(@leaves)
      return Stop { node, link, depth, ending: :leaf(Leaf.of(child), turn) }
    }

    (link, node, depth) = (node.link_at(@nodes, turn.slot), Node.of(child), end)
    node.prefetch(@nodes)
  }
}

// The stop at the node above this one, which mustn't be the root.
fn Tree.parent_of(self, stop: Stop, mark: [u8]) -> Stop { @descend_carefully(mark[..stop.depth]) }

pub simd fn Tree.get(self, mark: [u8]) -> u32? {
  stop = @descend(mark)
  match stop.ending {
    :leaf(found, turn) => {
      view = found.view(@leaves)
      view.location(try view.find(mark, turn.depth, tag_of(hash_of(mark))))
    }
    :exact => stop.node.location(@nodes)
    :astray => none
  }
}

// Sets a mark's location, and returns the one that it had. If it had one, no mark has moved.
pub simd fn Tree.put(edit self, mark: [u8], location: u32) -> u32? {
  loop {
    stop = @descend(mark)
    hash = hash_of(mark)
    if stop.ending is :leaf(found, turn) {
      view = found.view(@leaves)
      if view.find(mark, turn.depth, tag_of(hash)) is some(slot) {
        previous = view.location(slot)
        found.set_location(edit @leaves, slot, location)
        return previous
      }

      spot = view.search(mark, turn.depth)
      rest = mark[turn.depth..]
      if view.has_room(spot, rest.size) {
        grown = found.insert(edit @leaves, spot, rest, tag_of(hash), location)
        if grown != found { turn.node.set_child(edit @nodes, turn.slot, grown.link()) }
      } else if not @insert_or_make_room(stop, turn, spot, mark, location) {
        continue
      }
    } else if stop.ending == :exact and stop.node.location(@nodes) is some(previous) {
      stop.node.set_location(edit @nodes, location)
      return previous
    } else if not @insert_at_node(stop, mark, location) {
      continue
    }

    @size += 1
    @finish_change(:inserted, hash)
    return none
  }
}

// Handles a leaf that has no room for a mark. Returns true if it added the mark, and false if it
// only made the leaf smaller, so that the caller has to try again.
fn Tree.insert_or_make_room(
  edit self,
  stop: Stop,
  turn: Turn,
  spot: Spot,
  mark: [u8],
  location: u32,
) -> Bool {
  hint.no_inline()
  rest = mark[turn.depth..]
  @pile.absorb(edit @leaves, Leaf.of(turn.node.child(@nodes, turn.slot)), turn.depth)

  // A mark that would fill most of a leaf needs one of its own, so the cut goes beside it.
  if @pile.cut_near(if rest.size > max_tails / 2 { spot.slot } else { @pile.count() / 2 })
      is some(cut) {
    turn.node.set_branch(edit @nodes, turn.slot, @pile.store(edit @leaves, cut))
    @add_branch(stop, @pile.store(edit @leaves, @pile.count()))
    return false
  }

  matched = @pile.first_tail().common_prefix(rest).size
  if matched == 0 {
    turn.node.set_branch(edit @nodes, turn.slot, @pile.store(edit @leaves, @pile.count()))
    @add_branch(stop, @new_branch(mark, turn.depth, location))
    return true
  }

  // The leaf is one group, and the mark is part of it. What they all share becomes a node's path.
  end = min(@pile.common_size(), turn.depth + matched)
  @draft.start(mark[turn.depth..end], @pile.lower(end))
  if @pile.count() > 0 { @draft.add(@pile.store(edit @leaves, @pile.count())) }
  lower = Branch { key: rest[0], child: @draft.write(edit @nodes) }
  turn.node.set_branch(edit @nodes, turn.slot, lower)
  if turn.node.count(@nodes) == 1 {
    // Writing the node again merges it with the new one, unless it has a location.
    @draft.open(edit @nodes, turn.node)
    @write_draft(stop.link)
  }

  false
}

// Handles a new mark that doesn't lead to a leaf. Returns true if it added the mark, and false if
// it only made a leaf cover it, so that the caller has to try again.
fn Tree.insert_at_node(edit self, stop: Stop, mark: [u8], location: u32) -> Bool {
  hint.no_inline()
  rest = mark[stop.depth..]
  matched = stop.node.path(@nodes).common_prefix(rest).size
  if matched == 0 and stop.link != root_link {
    // The node's branch covers the mark's byte, but the node is for another.
    parent = @parent_of(stop, mark)
    next = Int(parent.node.slot_for(@nodes, rest[0])) + 1
    if stop.node.path(@nodes)[0] < rest[0] and parent.node.leads_to_leaf(@nodes, next) {
      parent.node.set_branch(edit @nodes, next, Branch {
        key: rest[0],
        child: parent.node.child(@nodes, next),
      })

      return false
    }

    @add_branch(parent, @new_branch(mark, stop.depth, location))
    return true
  }

  @draft.open(edit @nodes, stop.node)
  if matched < @draft.path.size {
    // The node keeps the end of its path, under a new parent that has the part they share.
    @draft.path.remove_range(0, matched)
    lower = Branch { key: @draft.path[0], child: @draft.write(edit @nodes) }
    @draft.start(rest[..matched], none)
    @draft.add(lower)
  }

  if matched == rest.size {
    @draft.location = location
  } else {
    branch = @new_branch(mark, stop.depth + matched, location)
    @draft.add(branch)
  }

  @write_draft(stop.link)
  true
}

// Returns a branch at this depth that leads to just one new mark. It's in a leaf if it fits.
fn Tree.new_branch(edit self, mark: [u8], depth: Size, location: u32) -> Branch {
  rest = mark[depth..]
  if rest.size > max_tails {
    return Branch { key: rest[0], child: Node.store(edit @nodes, rest, location, []).link() }
  }

  @pile.push(mark, depth, tag_of(hash_of(mark)), location)
  @pile.store(edit @leaves, 1)
}

fn Tree.add_branch(edit self, parent: Stop, branch: Branch) {
  nearest = parent.node.slot_for(@nodes, branch.key)
  slot = Int(nearest) + Int(parent.node.branch(@nodes, nearest).key < branch.key)
  if parent.node.try_add(edit @nodes, slot, branch) { return }

  @draft.open(edit @nodes, parent.node)
  @draft.add(branch)
  @write_draft(parent.link)
}

// Removes a mark, and returns its location. If it wasn't there, no mark has moved.
pub simd fn Tree.remove(edit self, mark: [u8]) -> u32? {
  stop = @descend(mark)
  hash = hash_of(mark)
  var location: u32 = 0
  match stop.ending {
    :leaf(found, turn) => {
      view = found.view(@leaves)
      slot = try view.find(mark, turn.depth, tag_of(hash))
      location = view.location(slot)
      if view.count > 1 {
        is_sparse = view.size() <= sparse_size
        found.remove(edit @leaves, slot)
        if is_sparse { @tidy(mark) }
      } else {
        found.free(edit @leaves)
        @remove_branch(stop, turn.slot)
        @tidy(mark)
      }
    }
    :exact => {
      location = try stop.node.location(@nodes)
      @draft.open(edit @nodes, stop.node)
      @draft.location = none
      @write_draft(stop.link)
      @tidy(mark)
    }
    :astray => return none
  }

  @size -= 1
  @finish_change(:removed, hash)
  location
}

fn Tree.remove_branch(edit self, parent: Stop, slot: Size) {
  if parent.node.try_remove(edit @nodes, slot) { return }

  @draft.open(edit @nodes, parent.node)
  @draft.branches.remove(slot)
  @write_draft(parent.link)
}

// After a mark has left, joins up what has become too small on the way to it, from the bottom up.
fn Tree.tidy(edit self, mark: [u8]) {
  hint.no_inline()
  loop {
    stop = @descend_carefully(mark)
    if stop.ending is :leaf(_, turn) and @join_leaves(stop, turn) { continue }

    is_empty = stop.node.is_tip(@nodes) and not stop.node.has_location(@nodes)
    if stop.link == root_link {
      if is_empty {
        @draft.open(edit @nodes, stop.node)
        @draft.path.clear()
        @write_draft(root_link)
      }

      return
    }

    if is_empty {
      @draft.open(edit @nodes, stop.node)
      parent = @parent_of(stop, mark)
      @remove_branch(parent, parent.node.slot_for(@nodes, mark[stop.depth]))
    } else if not @replace_with_leaf(stop, mark) {
      return
    }
  }
}

// Joins a leaf to one beside it. Returns false, and does nothing, if they'd be too large.
fn Tree.join_leaves(edit self, stop: Stop, turn: Turn) -> Bool {
  node = turn.node
  for slot in max(turn.slot - 1, 0)..=turn.slot {
    if not (node.leads_to_leaf(@nodes, slot) and node.leads_to_leaf(@nodes, slot + 1)) { continue }
    (left, right) = (Leaf.of(node.child(@nodes, slot)), Leaf.of(node.child(@nodes, slot + 1)))
    (low, high) = (left.view(@leaves), right.view(@leaves))
    if not is_roomy(low.count + high.count, low.tails() + high.tails()) { continue }

    @pile.absorb(edit @leaves, left, turn.depth)
    @pile.absorb(edit @leaves, right, turn.depth)
    node.set_child(edit @nodes, slot, @pile.store(edit @leaves, @pile.count()).child)
    @remove_branch(stop, slot + 1)
    return true
  }

  false
}

// Replaces a node and its only leaf, if it has one, with a leaf one level up. Returns false, and
// does nothing, if the node has other branches or the leaf would be too large.
fn Tree.replace_with_leaf(edit self, stop: Stop, mark: [u8]) -> Bool {
  node = stop.node
  only = if node.leads_to_leaf(@nodes, 0) { some(Leaf.of(node.child(@nodes, 0))) } else { none }
  if node.count(@nodes) > Int(only is not none) { return false }

  var count = Int(node.has_location(@nodes)), tails = node.path(@nodes).size
  if only is some(found) {
    count += found.view(@leaves).count
    tails += found.view(@leaves).tails()
  }

  if not is_roomy(count, tails) { return false }

  @draft.open(edit @nodes, node)
  if @draft.location is some(location) {
    own_mark = concat([mark[..stop.depth], @draft.path])
    @pile.push(own_mark, stop.depth, tag_of(hash_of(own_mark)), location)
  }

  if only is some(found) {
    @pile.absorb(edit @leaves, found, stop.depth + @draft.path.size)
  }

  if @draft.location is none { @pile.raise(@draft.path) }
  @nodes.set_link(stop.link, @pile.store(edit @leaves, count).child)
  true
}

// Whether a leaf of this size has enough room left that it won't soon be cut again.
fn is_roomy(count: Int, tails: Int) -> Bool {
  count <= max_count * 3 / 4 and tails <= max_tails * 3 / 4
}

fn Tree.write_draft(edit self, link: Size) {
  @draft.collapse(edit @nodes)
  written = @draft.write(edit @nodes)
  @nodes.set_link(link, written)
}

// A free block only serves its own size class, so free blocks pile up if books leave for good, or
// if the sizes drift. Compacting copies fewer bytes than were freed, so its cost is amortized.
fn Tree.finish_change(edit self, change: Change, hash: u64) {
  tested claim @free_size() <= @used_size() + free_allowance

  @version.record(change, hash)
  if @free_size() > @used_size() + free_allowance { @compact() }
}

// Copies the tree into new arenas with no gaps. The leaves are in order, and each node comes just
// after those below it, as a loader would leave them.
pub fn Tree.compact(edit self) {
  tested claim @free_size() == 0

  hint.no_inline()
  var nodes = Arena.new(), leaves = Arena.new()
  nodes.bytes.reserve_exact(@nodes.used_size())
  leaves.bytes.reserve_exact(@leaves.used_size())

  // The nodes on the way down, each with its next slot, and new links to their earlier children.
  var open: List<(Node, Size)> = [(Node.of(@nodes.link_at(root_link)), 0)], links = List<Link>()
  while open.pop() is some((node, slot)) {
    if slot < node.count(@nodes) {
      open.push((node, slot + 1))
      child = node.child(@nodes, slot)
      if is_leaf(child) {
        links.push(Leaf.of(child).copy_to(@leaves, edit leaves).link())
      } else {
        open.push((Node.of(child), 0))
      }
    } else {
      moved = Node { at: nodes.store(@nodes.bytes[node.at..][..node.size(@nodes)]) }
      for earlier in reverse 0..slot {
        moved.set_child(edit nodes, earlier, links.remove(links.size - 1))
      }

      links.push(moved.link())
    }
  }

  nodes.set_link(root_link, links[0])
  @nodes = nodes
  @leaves = leaves
  @version.record(:compacted, 0)
}
