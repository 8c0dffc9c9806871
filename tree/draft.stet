// A node that's out of the arena, in a form that's easy to edit.
//
// A node's block is no larger than it has to be. So any change to its size, such as growing or
// splitting its path, opens it as a draft, edits that, and writes it back.

import ./arena { Arena, Link }
import ./leaf { is_leaf }
import ./node { Branch, Node }

// One draft is used again and again, so its lists soon stop allocating.
pub type Draft {
  pub path: List<u8> = [],
  pub location: u32? = none,
  pub branches: List<Branch> = [],
}

pub fn Draft.new() -> Draft { Draft {} }

// Starts a node that has no branches yet.
pub fn Draft.start(edit self, path: [u8], location: u32?) {
  @path.clear()
  @path.extend(path)
  @location = location
  @branches.clear()
}

// Moves a node into the draft, and frees its block. Its parent's link has to be set again.
pub fn Draft.open(edit self, edit arena: Arena, opened: Node) {
  @path.clear()
  @absorb(edit arena, opened)
}

// If the draft only leads to one other node, merges the two.
pub fn Draft.collapse(edit self, edit arena: Arena) {
  if @location is not none or @branches.size != 1 or is_leaf(@branches[0].child) { return }

  @absorb(edit arena, Node.of(@branches[0].child))
}

// Adds a node's path to the draft's, takes over its location and branches, and frees it.
fn Draft.absorb(edit self, edit arena: Arena, opened: Node) {
  @path.extend(opened.path(arena))
  @location = opened.location(arena)
  @branches.clear()
  for slot in 0..opened.count(arena) { @branches.push(opened.branch(arena, slot)) }
  arena.free(opened.at, opened.size(arena))
}

pub fn Draft.add(edit self, branch: Branch) {
  @branches.insert(@branches.partition_point(other => other.key < branch.key), branch)
}

// Stores the draft as the smallest kind of node that holds it.
pub fn Draft.write(self, edit arena: Arena) -> Link {
  Node.store(edit arena, @path, @location, @branches).link()
}
