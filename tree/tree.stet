// The radix tree's lookups and changes. Nothing here recurses, so a tree can be of any depth.

import ./arena { Arena, Link }
import ./draft { Draft }
import ./node { Branch, Node }
import ./version { Change, Version }

// The link to the root is stored at the start of the arena.
pub const root_link = 0

// A small tree may have this many free bytes without being compacted.
const free_allowance = 64 << 10

// Every node has a location or at least two branches, except for the root of an empty tree.
pub type Tree {
  pub readonly arena: Arena,
  pub readonly size: Size,
  // Changes whenever a node may have moved.
  pub readonly version: Version,
  draft: Draft = Draft.new(),
}

pub fn Tree.new() -> Tree {
  var nodes = Arena.new()
  root = Node.store(edit nodes, [], none, [])
  Tree.of(nodes, root.link(), 0, Version.initial())
}

// The tree that's already laid out in `nodes`, with `size` marks.
pub fn Tree.of(take nodes: Arena, root: Link, size: Size, version: Version) -> Tree {
  var tree = Tree { arena: nodes, size, version }
  tree.arena.set_link(root_link, root)
  tree
}

// The last node on the way to a mark.
data Stop {
  node: Node,
  link: Size,      // Where the link to the node is stored.
  depth: Size,     // How much of the mark led to the node.
  is_exact: Bool,  // Whether the mark ends exactly where the node's path does.
}

// Follows a mark as far as the tree has it.
inline fn Tree.descend(self, mark: [u8]) -> Stop {
  var link: Size = root_link, node = Node.of(@arena.link_at(root_link)), depth: Size = 0
  loop {
    @prefetch_around(node)
    end = node.follow_path(@arena, mark, depth)
      else return Stop { node, link, depth, is_exact: false }
    if end == mark.size or node.is_tip(@arena) {
      return Stop { node, link, depth, is_exact: end == mark.size }
    }

    slot = node.slot_for(@arena, mark[end])
    (link, node, depth) = (node.link_at(@arena, slot), Node.of(node.child(@arena, slot)), end)
  }
}

// A descent mostly waits for memory. A node's links and its smallest subtrees tend to lie beside
// its header, so these lines are fetched along with that one.
inline fn Tree.prefetch_around(self, node: Node) {
  for offset in [-128, -64, 64, 128, 256, 320] { @arena.bytes.prefetch(node.at + offset) }
}

pub simd fn Tree.get(self, mark: [u8]) -> u32? {
  stop = @descend(mark)
  if stop.is_exact { stop.node.location(@arena) } else { none }
}

// Sets a mark's location, and returns the one that it had. If it had one, no node has moved.
pub simd fn Tree.put(edit self, mark: [u8], location: u32) -> u32? {
  stop = @descend(mark)
  if stop.is_exact and stop.node.location(@arena) is some(previous) {
    stop.node.set_location(edit @arena, location)
    return previous
  }

  @insert(stop, mark, location)
  @size += 1
  @finish_change(:inserted, mark)
  none
}

fn Tree.insert(edit self, stop: Stop, mark: [u8], location: u32) {
  rest = mark[stop.depth..]
  matched = stop.node.path(@arena).common_prefix(rest).size
  if matched == 0 and stop.link != root_link {
    // The node's branch covers the mark's byte, but the node is for another.
    @add_branch(@descend(mark[..stop.depth]), @new_branch(rest, location))
    return
  }

  @draft.open(edit @arena, stop.node)
  if matched < @draft.path.size {
    // The node keeps the end of its path, under a new parent that has the part they share.
    @draft.path.remove_range(0, matched)
    lower = Branch { key: @draft.path[0], child: @draft.write(edit @arena) }
    @draft.start(rest[..matched], none)
    @draft.add(lower)
  }

  if matched == rest.size {
    @draft.location = location
  } else {
    branch = @new_branch(rest[matched..], location)
    @draft.add(branch)
  }

  @write_draft(stop.link)
}

// Returns a branch that leads to just one new mark, which ends with `rest`.
fn Tree.new_branch(edit self, rest: [u8], location: u32) -> Branch {
  Branch { key: rest[0], child: Node.store(edit @arena, rest, location, []).link() }
}

fn Tree.add_branch(edit self, parent: Stop, branch: Branch) {
  nearest = parent.node.slot_for(@arena, branch.key)
  slot = Int(nearest) + Int(parent.node.branch(@arena, nearest).key < branch.key)
  if parent.node.try_add(edit @arena, slot, branch) { return }

  @draft.open(edit @arena, parent.node)
  @draft.add(branch)
  @write_draft(parent.link)
}

// Removes a mark, and returns its location. If it wasn't there, no node has moved.
pub simd fn Tree.remove(edit self, mark: [u8]) -> u32? {
  stop = @descend(mark)
  if not stop.is_exact { return none }
  location = try stop.node.location(@arena)

  @draft.open(edit @arena, stop.node)
  @draft.location = none
  if not @draft.branches.is_empty() {
    @write_draft(stop.link)
  } else if stop.link == root_link {
    @draft.path.clear()
    @write_draft(root_link)
  } else {
    @remove_branch(@descend(mark[..stop.depth]), mark[stop.depth])
  }

  @size -= 1
  @finish_change(:removed, mark)
  location
}

// Removes the branch that covers `byte`.
fn Tree.remove_branch(edit self, parent: Stop, byte: u8) {
  slot = parent.node.slot_for(@arena, byte)
  if parent.node.try_remove(edit @arena, slot) { return }

  @draft.open(edit @arena, parent.node)
  @draft.branches.remove(slot)
  @write_draft(parent.link)
}

fn Tree.write_draft(edit self, link: Size) {
  @draft.collapse(edit @arena)
  written = @draft.write(edit @arena)
  @arena.set_link(link, written)
}

// A free block only serves its own size class, so free blocks pile up if books leave for good, or
// if the sizes drift. Compacting copies fewer bytes than were freed, so its cost is amortized.
fn Tree.finish_change(edit self, change: Change, mark: [u8]) {
  tested claim @arena.free_size <= @arena.used_size() + free_allowance

  @version.record(change, mark)
  if @arena.free_size > @arena.used_size() + free_allowance { @compact() }
}

// Copies the nodes into a new arena with no gaps, each just before its children.
pub fn Tree.compact(edit self) {
  tested claim @arena.free_size == 0

  var packed = Arena.new()
  packed.bytes.reserve_exact(@arena.used_size())

  // Each of these is a link in the new arena that still points into the old one.
  var pending: List<Size> = [root_link]
  packed.set_link(root_link, @arena.link_at(root_link))
  while pending.pop() is some(link) {
    node = Node.of(packed.link_at(link))
    moved = Node { at: packed.store(@arena.bytes[node.at..][..node.size(@arena)]) }
    packed.set_link(link, moved.link())
    for slot in reverse 0..moved.count(packed) { pending.push(moved.link_at(packed, slot)) }
  }

  @arena = packed
  @version.record(:compacted, [])
}
