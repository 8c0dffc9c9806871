// Decides what to tidy on the way to a mark, once books have left.
//
// `next_tidying` is the whole rule, and only looks at sizes. It has three callers:
// - `Tree.tidy` (withdrawals.stet) does what it says.
// - `Sketch.tidy` (forecast.stet) works out what that would free.
// - `Tree.is_untidy_at` (stretches.stet) only asks whether there's anything to do.

part of tree

// A leaf that a withdrawal leaves with no more bytes than this is joined to another, if it can be.
const sparse_size = 160

// Whether it's worth looking for anything to tidy, when a leaf has only shrunk to this size. It
// might be joined to another, or a node that only has this leaf may now fit in it.
inline fn Tree.needs_tidying(self, turn: Turn, size: Size) -> Bool {
  size <= sparse_size or turn.node.count(@nodes) == 1
}

type Tidying =
  | join(Size, Filling)  // The mark's leaf is joined to the one in this slot, which is this full.
  | move_up(Filling)     // The node, with any leaf that it has, is replaced by a leaf like this.
  | drop                 // The node is empty, so its parent loses that branch.
  | clear_root           // The tree is empty, so its root needs no path.

// The next thing to tidy at the last node on the way to a mark.
inline fn Tree.next_tidying(self, outline: Outline, is_root: Bool) -> Tidying? {
  if outline.has_leaf() {
    for slot in [outline.first - 1, outline.last + 1] {
      other = @filling_at(outline.node, slot)
      if outline.leaf.can_join(other) { return :join(slot, other) }
    }
  }

  if outline.count == 0 and not outline.has_location {
    return if is_root { :clear_root } else { :drop }
  }

  if is_root or outline.count > Int(outline.has_leaf()) { return none }
  raised = outline.leaf.raised(outline.path_size, outline.has_location)
  if raised.is_roomy() { :move_up(raised) } else { none }
}

// All that the rule needs to know of a node.
data Outline {
  node: Node,
  path_size: Size,
  has_location: Bool,
  count: Size,  // Of branches.
  // The leaf that the mark leads to, or else that of the node's only branch. It may be empty.
  leaf: Filling,
  // The slots that `leaf` stands for. They only differ in a forecast, once it has joined leaves.
  first: Size,
  last: Size,
}

fn Outline.has_leaf(self) -> Bool { not @leaf.is_empty() }

// `slot` is the branch that the mark takes, if it takes one.
inline fn Tree.outline(self, node: Node, slot: Size?) -> Outline {
  (count, first) = (node.count(@nodes), slot else 0)
  Outline {
    node,
    path_size: node.path_size(@nodes),
    has_location: node.has_location(@nodes),
    count,
    leaf: if slot is not none or count == 1 { @filling_at(node, first) } else { Filling {} },
    first,
    last: first,
  }
}

inline fn Tree.outline_at(self, stop: Stop) -> Outline {
  @outline(stop.node, if stop.ending is :leaf(_, turn) { turn.slot } else { none })
}

// It's empty if the node has no leaf in this slot.
inline fn Tree.filling_at(self, node: Node, slot: Int) -> Filling {
  if not node.leads_to_leaf(@nodes, slot) { return Filling {} }
  view = Leaf.of(node.child(@nodes, slot)).view(@leaves)
  Filling { count: view.count, tails: view.tails() }
}
