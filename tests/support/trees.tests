// Ways to make a tree and to check its insides, for the tests in tree/.

import /tree/arena { unit_size }
import /tree/builder { Builder }
import /tree/leaf { Leaf, is_leaf, tag_of }
import /tree/node { Node }
import /tree/tree { Tree, Turn }

// Adds a mark as a loader would.
pub fn add_to(edit builder: Builder, mark: [u8], location: u32) {
  builder.add(mark, builder.latest.common_prefix(mark).size, location)
}

// Builds a tree from rising marks, each of which is at its own position.
pub fn built_from(marks: [List<u8>]) -> Tree {
  var builder = Builder.new()
  for i, mark in marks { add_to(edit builder, mark, u32(i)) }
  builder.finish()
}

// Every node, with the mark that ends where its path does.
pub fn all_nodes(tree: Tree) -> List<(Node, List<u8>)> {
  var pending: List<(Node, List<u8>)> = [(tree.root(), [])], all = List<(Node, List<u8>)>()
  while pending.pop() is some((node, above)) {
    mark = concat([above, node.path(tree.nodes)])
    for slot in 0..node.count(tree.nodes) {
      child = node.child(tree.nodes, slot)
      if not is_leaf(child) { pending.push((Node.of(child), mark)) }
    }

    all.push((node, mark))
  }

  all
}

// Checks that no chain is left uncompressed, that no node is too large for its branches, that each
// branch covers its marks, that the totals add up, and that the nodes and leaves are exactly the
// blocks in use.
pub fn expect_sound(tree: Tree) {
  var marks = 0, nodes = copy tree.nodes, leaves = copy tree.leaves
  var node_blocks = List<(Int, Int)>(), leaf_blocks = List<(Int, Int)>()
  for (node, mark) in all_nodes(tree) {
    count = node.count(tree.nodes)
    var total = Int(node.has_location(tree.nodes))
    for slot in 0..count {
      branch = node.branch(tree.nodes, slot)
      expect slot == 0 or node.branch(tree.nodes, slot - 1).key < branch.key
      if is_leaf(branch.child) {
        found = Leaf.of(branch.child)
        expect_sound_leaf(tree, Turn { node, slot, depth: mark.size }, mark)
        marks += found.view(tree.leaves).count
        total += found.view(tree.leaves).count
        leaf_blocks.push((found.at, found.view(tree.leaves).size()))
        found.free(edit leaves)
      } else {
        expect Node.of(branch.child).path(tree.nodes)[0] == branch.key
        expect node.slot_for(tree.nodes, branch.key) == slot
        total += Node.of(branch.child).total(tree.nodes)
      }
    }

    expect node.total(tree.nodes) == total
    expect node.kind(tree.nodes).min_count <= count <= node.kind(tree.nodes).capacity
    expect node.has_location(tree.nodes)
      or count >= 2
      or node.leads_to_leaf(tree.nodes, 0)
      or tree.size == 0
    marks += Int(node.has_location(tree.nodes))
    node_blocks.push((node.at, node.size(tree.nodes)))
    nodes.free(node.at, node.size(tree.nodes))
  }

  expect marks == tree.size
  expect nodes.used_size() == unit_size and leaves.used_size() == unit_size
  expect_apart(node_blocks)
  expect_apart(leaf_blocks)
}

// The leaf's marks rise, its branch covers them, and each has the tag of its whole mark.
fn expect_sound_leaf(tree: Tree, turn: Turn, above: [u8]) {
  view = Leaf.of(turn.node.child(tree.nodes, turn.slot)).view(tree.leaves)
  expect view.count > 0
  var mark = copy above
  for slot in 0..view.count {
    earlier = copy mark
    view.spell_tail(slot, edit mark, turn.depth)
    expect earlier < mark and earlier.common_prefix(mark).size == turn.depth + view.shared(slot)
    expect turn.node.slot_for(tree.nodes, mark[turn.depth]) == turn.slot
    expect view.tag(slot) == tag_of(mark)
  }
}

// Each block is given by its start and its size.
fn expect_apart(blocks: [(Int, Int)]) {
  var end = unit_size
  for (start, size) in blocks.sorted() {
    expect start >= end
    end = start + size
  }
}
