// A node that's out of the arena, in a form that's easy to edit.
//
// A node's block is no larger than it has to be. So any change to its size, such as growing or
// splitting its path, opens it as a draft, edits that, and writes it back.

import ./arena { Arena, Link }
import ./leaf { is_leaf }
import ./node { Branch, Node, is_chain }

// A path can be as long as a mark, so a draft isn't kept from one change to the next.
pub data Draft { path: List<u8>, location: u32? = none, total: Size, branches: List<Branch> = [] }

// Moves a node into a draft, and frees its block. Its parent's link has to be set again.
pub fn Draft.open(edit arena: Arena, opened: Node) -> Draft {
  draft = Draft {
    path: opened.path(arena),
    location: opened.location(arena),
    total: opened.total(arena),
    branches: List.filled_by(opened.count(arena), slot => opened.branch(arena, slot)),
  }

  opened.free(edit arena)
  draft
}

pub fn Draft.is_chain(self) -> Bool {
  has_leaf = @branches is [only] and is_leaf(only.child)
  is_chain(@branches.size, @location is not none, has_leaf)
}

// If the draft is a chain, merges it with the node that it leads to. `Sketch.collapse` mirrors
// this.
pub fn Draft.collapse(edit self, edit arena: Arena) {
  if not @is_chain() { return }

  lower = Draft.open(edit arena, Node.of(@branches[0].child))
  @path.extend(lower.path)
  @location = lower.location
  @branches = lower.branches
}

pub fn Draft.add(edit self, branch: Branch) {
  @branches.insert(@branches.partition_point(other => other.key < branch.key), branch)
}

// Stores the draft as the smallest kind of node that holds it.
pub fn Draft.write(self, edit arena: Arena) -> Link {
  Node.store(edit arena, @path, @location, @total, @branches).link()
}
