// The radix tree's lookups and changes. Nothing here recurses, so a tree can be of any depth.

part arrivals, withdrawals, tidying, forecast, numbering, jumps, stretches, meaning, ranking
part proofs/descending, proofs/counting, proofs/jumping

import ./arena { Arena, Link, Site, block_size }
import ./draft { Draft }
import ./filling { Filling }
import ./leaf { Book, Leaf, Spot, agree, is_leaf, max_tails, tag_of }
import ./node { Branch, Kind, Node, Shape, has_at, is_chain, smallest_kind }
import ./pile { Pile }
import ./sides { side_of }
import ./version { Change, Version }
import ./words { starts_alike, word_size }

// The link to the root is stored at the start of the nodes' arena.
const root_site: Site = 0

// A small tree may have this many free bytes without being compacted.
const free_allowance = 64 << 10

// The root is always a node. Every node has a location, two branches or a leaf, except for the root
// of an empty tree.
pub type Tree {
  // The nodes are kept apart from the leaves, so that they're dense enough to stay in the cache.
  pub readonly nodes: Arena,
  pub readonly leaves: Arena,
  pub readonly size: Size,
  // Changes whenever a mark may have moved.
  pub readonly version: Version,
  pile: Pile = Pile.new(),
}

pub fn Tree.new() -> Tree {
  claim result.is_sound(), result.is_counted()
  claim every mark: [u8] { result.location_of(mark) is none }

  var nodes = Arena.new()
  root = Node.store(edit nodes, [], none, 0, [])
  tree = Tree.of(nodes, Arena.new(), root.link(), 0)
  prove tree.top() == root, root.has(tree.nodes, [], none, 0, [])
  proof empty_adds_up(tree, root)
  tree
}

// The tree that's already laid out in these arenas, with `size` marks.
pub fn Tree.of(take nodes: Arena, take leaves: Arena, root: Link, size: Size) -> Tree {
  nodes.set_link(root_site, root)
  version = Version.of(nodes.blocks(), leaves.blocks())
  Tree { nodes, leaves, size, version }
}

pub inline fn Tree.root(self) -> Node {
  claim result == @top()

  @node_at(root_site)
}

inline fn Tree.node_at(self, site: Site) -> Node { Node.of(@nodes.link_at(site)) }

pub fn Tree.used_size(self) -> Int { @nodes.used_size() + @leaves.used_size() }
pub fn Tree.free_size(self) -> Int { @nodes.free_size + @leaves.free_size }

// No more than half of the bytes are free, apart from 64 KiB.
pub spec fn Tree.is_dense(self) -> Bool { @free_size() <= @used_size() + (64 << 10) }

// A branch that a descent took. `depth` is where its node's path ends.
pub data Turn { node: Node, slot: Size, depth: Size }

// A mark goes on into a leaf, ends exactly where a node's path does, or leaves the tree there.
pub type Ending = leaf(Leaf, Turn) | exact | astray

// The last node on the way to a mark.
pub data Stop {
  node: Node,
  site: Site,   // Where the link to the node is stored.
  depth: Size,  // How much of the mark led to the node.
  ending: Ending,
}

fn Stop.is_at_root(self) -> Bool { @site == root_site }

// The quick part of a descent goes this many bytes into a mark.
const quick_depth = 56

// Follows a mark as far as the nodes have it.
//
// Nearly every mark leads through short paths to a leaf. So this only collects the paths as it
// goes, and compares them with the mark once, while the leaf is on its way from memory. In any
// other case it starts again, and checks each node.
pub inline fn Tree.descend(self, mark: [u8]) -> Stop {
  claim if @is_sound() { @is_stop(mark, result) }

  var site = root_site, node = @root(), depth: Size = 0
  var paths = [u8(0); quick_depth + word_size]
  limit = min(mark.size, quick_depth + 1)
  loop {
    invariant if @is_sound() { @is_sound_below(node) }
    invariant if @is_sound() and agree(paths, mark, depth) {
      @is_midway(mark, Halt { node, depth })
    }

    proof if @is_sound() { sound_here(self, node) }
    end = depth + node.short_path_size(@nodes)
    if end >= limit { break }
    spec earlier = paths
    paths.store_le64(depth, node.short_path(@nodes))
    turn = Turn { node, slot: node.slot_for(@nodes, mark[end]), depth: end }
    proof if @is_sound() { sound_branch(self, node, turn.slot) }
    proof if @is_sound() and agree(paths, mark, end) {
      loaded_word_has_bytes(paths, depth)
      prove agree(earlier, mark, depth), has_at(mark, depth, @shape(node).path)
      goes_on(self, mark, turn)
    }

    child = node.child(@nodes, turn.slot)
    if is_leaf(child) {
      Leaf.of(child).prefetch(@leaves)
      if not starts_alike(paths, mark, end) { break }
      return Stop { node, site, depth, ending: :leaf(Leaf.of(child), turn) }
    }

    (site, node, depth) = (node.site_of(@nodes, turn.slot), Node.of(child), end)
    node.prefetch(@nodes)
  }

  @descend_carefully(mark)
}

simd fn Tree.descend_carefully(self, mark: [u8]) -> Stop {
  claim if @is_sound() { @is_stop(mark, result) }

  var site = root_site, node = @root(), depth: Size = 0
  loop {
    invariant if @is_sound() { @is_midway(mark, Halt { node, depth }) }

    proof if @is_sound() { reaches_sound(self, mark, depth, node) }
    end = node.follow_path(@nodes, mark, depth)
      else return Stop { node, site, depth, ending: :astray }
    if end == mark.size { return Stop { node, site, depth, ending: :exact } }
    if node.is_tip(@nodes) { return Stop { node, site, depth, ending: :astray } }

    turn = Turn { node, slot: node.slot_for(@nodes, mark[end]), depth: end }
    proof if @is_sound() { goes_on(self, mark, turn) }
    child = node.child(@nodes, turn.slot)
    if is_leaf(child) {
      Leaf.of(child).prefetch(@leaves)
      return Stop { node, site, depth, ending: :leaf(Leaf.of(child), turn) }
    }

    (site, node, depth) = (node.site_of(@nodes, turn.slot), Node.of(child), end)
    node.prefetch(@nodes)
  }
}

// The stop at the node above this one, which mustn't be the root.
fn Tree.parent_of(self, stop: Stop, mark: [u8]) -> Stop { @descend_carefully(mark[..stop.depth]) }

pub simd fn Tree.get(self, mark: [u8]) -> u32? {
  claim if @is_sound() { result == @location_of(mark) }

  stop = @descend(mark)
  proof if @is_sound() { located_at_stop(self, mark, stop) }
  match stop.ending {
    :leaf(found, turn) => {
      view = found.view(@leaves)
      view.location(try view.find(mark, turn.depth, tag_of(mark)))
    }
    :exact => stop.node.location(@nodes)
    :astray => none
  }
}

// Adds `change` to the total of each node on the way to a book that's in the tree. Reshaping keeps
// the totals as they are, so this comes after a book is added, and before one is taken out.
simd fn Tree.recount(edit self, mark: [u8], change: Int) {
  var node = @root(), depth: Size = 0
  loop {
    node.set_total(edit @nodes, node.total(@nodes) + change)
    depth += node.path_size(@nodes)
    if depth == mark.size { return }
    child = node.child(@nodes, node.slot_for(@nodes, mark[depth]))
    if is_leaf(child) { return }
    node = Node.of(child)
  }
}

fn Tree.write_draft(edit self, site: Site, take draft: Draft) {
  draft.collapse(edit @nodes)
  written = draft.write(edit @nodes)
  @nodes.set_link(site, written)
}

// A free block only serves its own size class, so free blocks pile up if books leave for good, or
// if the sizes drift. Compacting copies fewer bytes than were freed, so its cost is amortized.
fn Tree.finish_change(edit self, change: Change, subject: [u8]) {
  claim @is_dense()
  claim @version.changes > old @version.changes

  @version.record(change, subject)
  if @free_size() > @used_size() + free_allowance { @compact() }
}

// Copies the tree into new arenas with no gaps. The leaves are in order, and each node comes just
// after those below it, as a loader would leave them.
pub fn Tree.compact(edit self) {
  claim @free_size() == 0, @version.changes > old @version.changes

  var nodes = Arena.new(), leaves = Arena.new()
  nodes.bytes.reserve_exact(@nodes.used_size())
  leaves.bytes.reserve_exact(@leaves.used_size())

  // The nodes on the way down, each with its next slot, and new links to their earlier children.
  var open: List<(Node, Size)> = [(@root(), 0)], links = List<Link>()
  while open.pop() is some((node, slot)) {
    if slot < node.count(@nodes) {
      open.push((node, slot + 1))
      child = node.child(@nodes, slot)
      if is_leaf(child) {
        links.push(Leaf.of(child).copy_to(@leaves, edit leaves).link())
      } else {
        open.push((Node.of(child), 0))
      }
    } else {
      moved = node.copy_to(@nodes, edit nodes)
      for earlier in reverse 0..slot {
        moved.set_child(edit nodes, earlier, links.remove(links.size - 1))
      }

      links.push(moved.link())
    }
  }

  nodes.set_link(root_site, links[0])
  @nodes = nodes
  @leaves = leaves
  @version.record(:compacted, [])
}
