// Lemmas for following a mark down the tree.

part of tree

proof fn sound_here(tree: Tree, node: Node) {
  require tree.is_sound_below(node)
  claim tree.is_sound_at(node), node.is_sound(tree.nodes)

  sound_to(tree, node, Levels { count: 1 })
}

proof fn sound_to(tree: Tree, node: Node, levels: Levels) {
  require tree.is_sound_below(node)
  claim tree.is_sound_down_to(node, levels.count)
}

proof fn sound_branch(tree: Tree, node: Node, slot: Int) {
  spec child = tree.shape(node).children.get(slot) else 0

  require tree.is_sound_below(node), 0 <= slot < tree.shape(node).children.size

  claim tree.is_sound_branch(tree.shape(node), slot)
  claim is_leaf(child) or tree.is_sound_below(Node.of(child))

  sound_here(tree, node)
  if not is_leaf(child) {
    prove every levels: Levels { tree.is_sound_down_to(Node.of(child), levels.count) } by {
      sound_to(tree, node, Levels { count: levels.count + 1 })
    }
  }
}

pub proof fn reaches_sound(tree: Tree, mark: [u8], depth: Int, node: Node) {
  about tree.reaches(mark, depth, node)

  require tree.reaches(mark, depth, node)

  claim 0 <= depth <= mark.size, tree.is_sound_below(node), node.is_sound(tree.nodes)

  sound_here(tree, node)
}

// A mark that passes a node reaches each node just below it.
pub proof fn reaches_child(tree: Tree, mark: [u8], turn: Turn) {
  spec shape = tree.shape(turn.node)
  spec child = tree.child_of(turn)

  require tree.passes(mark, turn.depth, turn.node), turn.slot < shape.children.size

  claim tree.is_sound_branch(shape, turn.slot)
  claim is_leaf(child) or tree.reaches(mark, turn.depth, Node.of(child))

  start = turn.depth - shape.path.size
  reaches_sound(tree, mark, start, turn.node)
  sound_branch(tree, turn.node, turn.slot)
  if not is_leaf(child) {
    prove every other: [u8] {
      if agree(other, mark, turn.depth)
          and has_at(other, turn.depth, tree.shape(Node.of(child)).path) {
        tree.halt(other) == tree.halt_below(Node.of(child), other, turn.depth)
      }
    }
  }
}

// One step of a descent.
pub proof fn goes_on(tree: Tree, mark: [u8], turn: Turn) {
  spec start = turn.depth - tree.shape(turn.node).path.size
  spec child = tree.child_of(turn)

  require tree.takes(mark, turn), mark.size <= 1 << 48

  claim if is_leaf(child) {
    tree.halt(mark) == Halt { node: turn.node, depth: start }
  } else {
    tree.is_midway(mark, Halt { node: Node.of(child), depth: turn.depth })
  }

  reaches_child(tree, mark, turn)
}

// Only the start of a mark decides which nodes it reaches.
pub proof fn reaches_alike(tree: Tree, mark: [u8], other: [u8], depth: Int, node: Node) {
  require tree.reaches(mark, depth, node), agree(other, mark, depth)
  claim tree.reaches(other, depth, node)
}

pub proof fn passes_alike(tree: Tree, mark: [u8], other: [u8], end: Int, node: Node) {
  spec start = end - tree.shape(node).path.size

  require tree.passes(mark, end, node), agree(other, mark, end)

  claim tree.passes(other, end, node)
  claim if other.size <= 1 << 48 { tree.halt(other) == tree.halt_below(node, other, start) }
}

// What the tree has for a mark that leads to a leaf.
pub proof fn located_in_leaf(tree: Tree, mark: [u8], turn: Turn) {
  spec found = Leaf.of(tree.child_of(turn))
  spec books = found.books(tree.leaves)

  require tree.takes(mark, turn), is_leaf(tree.child_of(turn)), mark.size <= 1 << 48

  claim found.is_sound(tree.leaves)
  claim every book in books {
    if book.rest == mark[turn.depth..] {
      tree.book_of(mark) == book and tree.location_of(mark) == book.location
    }
  }

  claim tree.location_of(mark) is none or any book in books { book.rest == mark[turn.depth..] }

  reaches_child(tree, mark, turn)
  goes_on(tree, mark, turn)
  leaf.has_only(found, tree.leaves, books)
}

// What the tree has for a mark, by how its descent ended.
pub proof fn located_at_stop(tree: Tree, mark: [u8], stop: Stop) {
  require tree.is_sound(), tree.is_stop(mark, stop), mark.size <= 1 << 48
  claim stop.node.is_sound(tree.nodes)
  claim match stop.ending {
    :leaf(found, turn) => found.is_sound(tree.leaves)
      and (tree.location_of(mark) is none
        or any book in found.books(tree.leaves) { book.rest == mark[turn.depth..] })
      and (every book in found.books(tree.leaves) {
        if book.rest == mark[turn.depth..] {
          book.tag == tag_of(mark) and tree.location_of(mark) == book.location
        }
      })
    :exact => tree.location_of(mark) == tree.shape(stop.node).location
    :astray => tree.location_of(mark) is none
  }

  reaches_sound(tree, mark, stop.depth, stop.node)
  if stop.ending is :leaf(_, turn) { located_in_leaf(tree, mark, turn) }
}
