import random
import /tests/marks { Mark, Run }
import ./builder { Builder }
import ./node { Kind }

fn Tree.root(self) -> Node { Node.of(@arena.link_at(root_link)) }

// Checks that no chain is left uncompressed, that no node is too large for its branches, and that
// the nodes in the tree are exactly the blocks in use.
fn Tree.expect_sound(self) {
  var pending: List<Node> = [@root()], marks = 0, unclaimed = copy @arena
  while pending.pop() is some(node) {
    count = node.count(@arena)
    for slot in 0..count {
      branch = node.branch(@arena, slot)
      expect slot == 0 or node.branch(@arena, slot - 1).key < branch.key
      expect Node.of(branch.child).path(@arena)[0] == branch.key
      pending.push(Node.of(branch.child))
    }

    expect node.kind(@arena).min_count <= count <= node.kind(@arena).capacity
    expect node.has_location(@arena) or count >= 2 or @size == 0
    marks += Int(node.has_location(@arena))
    unclaimed.free(node.at, node.size(@arena))
  }

  expect marks == @size and unclaimed.used_size() == arena.unit_size
}

test "a node grows through the four sizes" {
  var tree = Tree.new(), changes = List<(Int, Kind)>()
  for n in 1..=256 {
    _ = tree.put(['Q', u8.wrap(n * 7)], u32(n))
    if changes.last()?.1 != tree.root().kind(tree.arena) {
      changes.push((n, tree.root().kind(tree.arena)))
    }
  }

  expect changes == [(1, :tip), (2, :node4), (5, :node16), (17, :node48), (49, :node256)]
  for n in 1..=256 { expect tree.get(['Q', u8.wrap(n * 7)]) == u32(n) }
  tree.expect_sound()
}

test "what marks share is kept once, as a path" {
  var tree = Tree.new()
  _ = tree.put("QA76.73 K53", 1)
  _ = tree.put("QA76.73 M12", 2)
  expect tree.root().path(tree.arena) == "QA76.73 "
  _ = tree.put("QA9", 3)
  expect tree.root().path(tree.arena) == "QA"
  tree.expect_sound()
}

test "a node shrinks back through the four sizes" {
  var tree = Tree.new(), changes = List<(Int, Kind)>()
  for n in 1..=256 { _ = tree.put(['Q', u8.wrap(n * 7)], u32(n)) }
  for n in reverse 1..=256 {
    if changes.last()?.1 != tree.root().kind(tree.arena) {
      changes.push((n, tree.root().kind(tree.arena)))
    }

    expect tree.remove(['Q', u8.wrap(n * 7)]) == u32(n)
    tree.expect_sound()
  }

  expect changes == [(256, :node256), (40, :node48), (12, :node16), (3, :node4), (1, :tip)]
}

test "a node that's left with one child merges with it" {
  var tree = Tree.new()
  extra = each("QA9", "QA", "")
  for mark in ["QA76.73 K53", "QA76.73 M12", extra] { _ = tree.put(mark, 1) }
  _ = tree.remove(extra)
  expect tree.root().path(tree.arena) == "QA76.73 "
  tree.expect_sound()
}

test "books that come and go reuse the same nodes" {
  var tree = Tree.new(), sizes = List<Size>()
  for _ in 0..4 {
    for n in 0..300 { _ = tree.put("QA{n * 7} K53", 1) }
    for n in 0..300 { _ = tree.remove("QA{n * 7} K53") }
    sizes.push(tree.arena.bytes.size)
  }

  expect sizes.all(size => size == sizes[0])
}

test "the tree stays sound as it fills and drains" (seed: u64, widest: u8) {
  var tree = Tree.new(), rng = random.new(seed), marks = List<List<u8>>()
  for arrivals in [0.9, 0.3, 0.7, 0.1] {
    for _ in 0..150 {
      if marks.is_empty() or rng.chance(arrivals) {
        mark = List.filled_by(rng.below(5), _ => u8(rng.between(0, widest)))
        if tree.put(mark, 1) is none { marks.push(mark) }
      } else {
        expect tree.remove(marks.swap_remove(rng.below(marks.size))) == 1
      }
    }

    tree.expect_sound()
    var packed = copy tree
    packed.compact()
    packed.expect_sound()
    expect packed.arena.free_size == 0 and packed.arena.used_size() == tree.arena.used_size()
  }
}

test "a built tree is sound, and has the nodes that putting gives" (singles: List<Mark>, run: Run) {
  var marks = (singles.map(mark => mark.bytes()) + run.marks()).sorted()
  marks.dedup()
  var builder = Builder.new(), filled = Tree.new()
  for mark in marks {
    builder.add(mark, 1)
    _ = filled.put(mark, 1)
  }

  built = builder.finish()
  built.expect_sound()
  expect built.arena.free_size == 0 and built.arena.used_size() == filled.arena.used_size()
}
