// The radix tree's lookups and changes. Nothing here recurses, so a tree can be of any depth.

import ./arena { Arena, no_block, root_link }
import ./draft { Draft }
import ./node { Branch, Node }
import ./version { Change, Version }

// A small tree may have this many free bytes without being compacted.
const free_allowance = 64 << 10

// Every node has a location or at least two branches.
pub type Tree {
  pub readonly arena: Arena = Arena.new(),
  pub readonly size: Size = 0,
  // Changes whenever a node may have moved.
  pub readonly version: Version = Version.initial(),
  draft: Draft = Draft.new(),
}

pub fn Tree.new() -> Tree { Tree {} }

// The tree that's already laid out in `nodes`, with `size` marks.
pub fn Tree.of(take nodes: Arena, size: Size, version: Version) -> Tree {
  Tree { arena: nodes, size, version }
}

// The last node on the way to a mark.
data Stop {
  node: Node,
  link: Size,  // Where the link to the node is stored.
  parent_link: Size?,
  depth: Size,    // How much of the mark led to the node.
  matched: Size,  // How much of the node's path the mark then follows.
}

// Whether the mark ends exactly where the node's path does.
fn Stop.is_exact(self, mark: [u8]) -> Bool {
  @matched == @node.path_size and @depth + @matched == mark.size
}

// Follows a mark as far as the tree has it. Returns none only if the tree is empty.
inline fn Tree.descend(self, mark: [u8]) -> Stop? {
  if @arena.follow(root_link) == no_block { return none }

  var link: Size = root_link, parent_link: Size? = none, depth: Size = 0
  loop {
    block = @arena.follow(link)
    @prefetch_around(block)
    node = Node.at_block(@arena, block)
    matched = node.path(@arena).common_prefix(mark[depth..]).size
    stop = Stop { node, link, parent_link, depth, matched }
    end = depth + matched
    if matched < node.path_size or end == mark.size { return stop }

    parent_link = link
    link = node.link_for(@arena, mark[end]) else return stop
    depth = end + 1
  }
}

// A descent mostly waits for memory. A node's links and its smallest subtrees tend to lie beside
// its header, so these lines are fetched along with that one.
inline fn Tree.prefetch_around(self, block: Size) {
  for offset in [-128, -64, 64, 128, 256, 320] { @arena.bytes.prefetch(block + offset) }
}

pub fn Tree.get(self, mark: [u8]) -> u32? {
  stop = try @descend(mark)
  if stop.is_exact(mark) { stop.node.location(@arena) } else { none }
}

// Sets a mark's location, and returns the one that it had. If it had one, no node has moved.
pub fn Tree.put(edit self, mark: [u8], location: u32) -> u32? {
  if @descend(mark) is some(stop) {
    if stop.is_exact(mark) and stop.node.location(@arena) is some(previous) {
      stop.node.set_location(edit @arena, location)
      return previous
    }

    @insert(stop, mark[stop.depth..], location)
  } else {
    @draft.start(mark, location)
    @write_draft(root_link)
  }

  @size += 1
  @finish_change(:inserted, mark)
  none
}

// Adds a new mark. `rest` is the part of it that starts with the stop's path.
fn Tree.insert(edit self, stop: Stop, rest: [u8], location: u32) {
  var branch: Branch? = none
  if stop.matched < rest.size {
    @draft.start(rest[stop.matched + 1..], location)
    branch = Branch { byte: rest[stop.matched], child: @draft.write(edit @arena) }
  }

  splits = stop.matched < stop.node.path_size
  if not splits and branch is some(new) and stop.node.try_add(edit @arena, new) { return }

  @draft.open(edit @arena, stop.node)
  if splits {
    // The node keeps the end of its path, under a new parent that has the part they share.
    byte = @draft.path[stop.matched]
    @draft.path.remove_range(0, stop.matched + 1)
    child = @draft.write(edit @arena)
    @draft.start(rest[..stop.matched], none)
    @draft.add(Branch { byte, child })
  }

  if branch is some(new) { @draft.add(new) } else { @draft.location = location }
  @write_draft(stop.link)
}

// Removes a mark, and returns its location. If it wasn't there, no node has moved.
pub fn Tree.remove(edit self, mark: [u8]) -> u32? {
  stop = try @descend(mark)
  if not stop.is_exact(mark) { return none }
  location = try stop.node.location(@arena)

  if stop.node.kind == :leaf {
    @arena.free(stop.node.at, stop.node.size())
    if stop.parent_link is some(link) {
      @remove_branch(link, mark[stop.depth - 1])
    } else {
      @arena.point(root_link, no_block)
    }
  } else {
    @draft.open(edit @arena, stop.node)
    @draft.location = none
    @write_draft(stop.link)
  }

  @size -= 1
  @finish_change(:removed, mark)
  location
}

fn Tree.remove_branch(edit self, link: Size, byte: u8) {
  parent = Node.at_block(@arena, @arena.follow(link))
  if parent.try_remove(edit @arena, byte) { return }

  @draft.open(edit @arena, parent)
  @draft.branches.retain(branch => branch.byte != byte)
  @write_draft(link)
}

fn Tree.write_draft(edit self, link: Size) {
  @draft.collapse(edit @arena)
  block = @draft.write(edit @arena)
  @arena.point(link, block)
}

// A free block only serves its own size class, so free blocks pile up if books leave for good, or
// if the sizes drift. Compacting copies fewer bytes than were freed, so its cost is amortized.
fn Tree.finish_change(edit self, change: Change, mark: [u8]) {
  claim @arena.free_size <= @arena.used_size() + free_allowance

  @version.record(change, mark)
  if @arena.free_size > @arena.used_size() + free_allowance { @compact() }
}

// Copies the nodes into a new arena with no gaps, each just before its children.
pub fn Tree.compact(edit self) {
  claim @arena.free_size == 0

  var packed = Arena.new()
  packed.bytes.reserve_exact(@arena.used_size())

  // Each of these is a link in the new arena that still points into the old one.
  var pending = List<Size>()
  packed.point(root_link, @arena.follow(root_link))
  if @arena.follow(root_link) != no_block { pending.push(root_link) }
  while pending.pop() is some(link) {
    node = Node.at_block(@arena, packed.follow(link))
    block = packed.store(@arena.bytes[node.at..node.at + node.size()])
    packed.point(link, block)
    first = pending.size
    node.each_branch(@arena, (_, child_link) => pending.push(block + (child_link - node.at)))
    pending[first..].reverse()
  }

  @arena = packed
  @version.record(:compacted, [])
}
