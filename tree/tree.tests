import random
import /tests/support/marks { Run, lone, similar_marks, sorted_unique }
import /tests/support/trees { all_nodes, built_from, expect_sound }
import ./node { Kind }

fn numbered(n: Int, size: Size) -> List<u8> { lone(['Q', u8.wrap(n * 7)], size) }

test "a node grows through the four sizes" {
  size = each(200, 300)
  var tree = Tree.new(), changes = List<(Int, Kind)>()
  for n in 1..=256 {
    _ = tree.put(numbered(n, size), u32(n))
    kind = tree.root().kind(tree.nodes)
    if n > 1 and changes.last()?.1 != kind { changes.push((n, kind)) }
  }

  expect changes == [(2, :node4), (5, :node16), (17, :node48), (49, :node256)]
  for n in 1..=256 { expect tree.get(numbered(n, size)) == u32(n) }
  expect_sound(tree)
}

test "what marks share is kept once, as a path" {
  var tree = Tree.new()
  size = each(200, 300)
  _ = tree.put(lone("QA76.73 K53", size), 1)
  _ = tree.put(lone("QA76.73 M12", size), 2)
  expect tree.root().path(tree.nodes) == "QA76.73 "
  _ = tree.put("QA9", 3)
  expect tree.root().path(tree.nodes) == "QA"
  expect_sound(tree)
}

test "a full leaf goes under the path that its marks share, and is cut there" {
  var tree = Tree.new()
  for n in 0..64 { _ = tree.put("QA76.{n.zero_pad(2)}", 1) }
  expect tree.root().path(tree.nodes).is_empty() and tree.root().count(tree.nodes) == 1
  _ = tree.put("QA76.64", 1)
  expect tree.root().path(tree.nodes) == "QA76." and tree.root().count(tree.nodes) == 2
  expect_sound(tree)
}

test "a mark that falls between a node and a leaf joins the leaf" {
  var tree = Tree.new()
  for mark in [lone("A"), copy "C".bytes, copy "B".bytes] { _ = tree.put(mark, 1) }
  expect tree.root().count(tree.nodes) == 2 and tree.get("B") == 1
  expect_sound(tree)
}

test "a full leaf is cut beside a long mark, and not in half" {
  var tree = Tree.new()
  for n in 0..20 { _ = tree.put(numbered(n, 10)[1..], 1) }
  _ = tree.put(lone([255], 250), 1)
  expect Leaf.of(tree.root().child(tree.nodes, 0)).view(tree.leaves).count >= 19
  expect_sound(tree)
}

test "a mark that differs only in a path isn't found, at any depth" {
  // Each of these steps is a node with a short path, and the last has a leaf.
  var tree = Tree.new(), start = List<u8>()
  for _ in 0..each(1, 2, 3, 4, 11, 12, 13) {
    start.extend("QA76.")
    _ = tree.put(lone(concat([start, "!"])), 1)
  }

  mark = concat([start, "K53"])
  _ = tree.put(mark, 2)
  expect tree.get(mark) == 2
  for at in 0..mark.size {
    var other = copy mark
    other[at] += 1
    expect tree.descend(other) == tree.descend_carefully(other) and tree.get(other) is none
  }
}

test "a node shrinks back through the four sizes" {
  var tree = Tree.new(), changes = List<(Int, Kind)>()
  for n in 1..=256 { _ = tree.put(numbered(n, 300), u32(n)) }
  for n in reverse 1..=256 {
    kind = tree.root().kind(tree.nodes)
    if changes.last()?.1 != kind { changes.push((n, kind)) }
    expect tree.remove(numbered(n, 300)) == u32(n)
    expect_sound(tree)
  }

  expect changes == [(256, :node256), (40, :node48), (12, :node16), (3, :node4), (1, :tip)]
}

test "a node that's left with one child merges with it" {
  var tree = Tree.new()
  extra = each("QA9", "QA", "")
  for mark in [lone("QA76.73 K53"), lone("QA76.73 M12"), copy extra.bytes] { _ = tree.put(mark, 1) }
  _ = tree.remove(extra)
  expect tree.root().path(tree.nodes) == "QA76.73 "
  expect_sound(tree)
}

test "leaves join up as books leave, and the nodes above them go" {
  var tree = Tree.new(), marks = List.filled_by(2000, n => "QA{n}")
  for n, mark in marks { _ = tree.put(mark, u32(n)) }
  expect tree.root().count(tree.nodes) >= 9 and not tree.root().leads_to_leaf(tree.nodes, 1)

  // Some of those that stay are prefixes of others, and so were locations on nodes.
  stays = [1, 10, 12, 120, 777, 1200, 1999]
  stride = each(1, 7, 1999)
  for i in 0..2000 {
    n = i * stride % 2000
    if not stays.has(n) { expect tree.remove(marks[n]) == u32(n) }
  }

  expect_sound(tree)
  for n in stays { expect tree.get(marks[n]) == u32(n) }
  expect tree.root().count(tree.nodes) == 1 and tree.root().leads_to_leaf(tree.nodes, 0)
}

test "the leaves on both sides of a stretch that leaves are moved up and joined" {
  var tree = Tree.new()
  for n in 0..2000 { _ = tree.put("QA{n}", 1) }
  (before, after) = (each(0, 1, 20), each(0, 1, 20))
  tree.remove_stretch(before, 2000 - before - after)
  expect_sound(tree)
  expect all_nodes(tree).size == 1 and tree.root().count(tree.nodes) <= 1
}

test "leaves are joined when long marks leave them nearly empty" {
  var tree = Tree.new()
  for mark in [copy "A".bytes, lone("A", 200), copy "B".bytes, lone("B", 200)] {
    _ = tree.put(mark, 1)
  }

  expect tree.root().count(tree.nodes) == 2
  for start in ["A", "B"] { expect tree.remove(lone(start, 200)) == 1 }
  expect tree.root().count(tree.nodes) == 1
  expect_sound(tree)
}

test "a chain of prefixes goes back into a leaf once that has room" {
  var tree = Tree.new()
  for size in 1..=80 { _ = tree.put(lone("", size), 1) }
  expect not tree.root().leads_to_leaf(tree.nodes, 0)
  for size in 41..=80 { expect tree.remove(lone("", size)) == 1 }
  expect tree.root().leads_to_leaf(tree.nodes, 0)
  expect_sound(tree)
}

test "books that come and go reuse the same nodes" {
  var tree = Tree.new(), sizes = List<Size>()
  for _ in 0..4 {
    for n in 0..300 { _ = tree.put("QA{n * 7} K53", 1) }
    for n in 0..300 { _ = tree.remove("QA{n * 7} K53") }
    sizes.push(tree.nodes.bytes.size + tree.leaves.bytes.size)
  }

  expect sizes.all(size => size == sizes[0])
}

test "the tree stays sound as it fills and drains" (seed: u64, widest: u8, longest: u8) {
  var tree = Tree.new(), rng = random.new(seed), marks = List<List<u8>>()
  for arrivals in [0.9, 0.3, 0.7, 0.1] {
    for _ in 0..150 {
      if marks.is_empty() or rng.chance(arrivals) {
        start = List.filled_by(rng.below(5), _ => u8(rng.between(0, widest)))
        mark = lone(start, if rng.below(4) == 0 { rng.between(0, 2 * Int(longest)) } else { 0 })
        if tree.put(mark, 1) is none { marks.push(mark) }
      } else {
        expect tree.remove(marks.swap_remove(rng.below(marks.size))) == 1
      }
    }

    expect_sound(tree)
    var packed = copy tree
    packed.compact()
    expect_sound(packed)
    expect packed.free_size() == 0 and packed.used_size() == tree.used_size()
  }
}

test "the tree stays sound, with the right books, as stretches leave" (seed: u64, run: Run) {
  var rng = random.new(seed), tree = Tree.new()
  marks = sorted_unique(similar_marks(edit rng, 200) + run.marks().map(mark => lone(mark, 120)))
  for i, mark in marks { _ = tree.put(mark, u32(i)) }

  var stayed = List.filled_by(marks.size, i => i)
  while not stayed.is_empty() {
    first = rng.below(stayed.size)
    count = rng.between(1, stayed.size - first)
    tree.remove_stretch(first, count)
    stayed.remove_range(first, first + count)
    expect_sound(tree)
    expect tree.size == stayed.size and stayed.all(i => tree.get(marks[i]) == u32(i))
  }

  expect tree.used_size() == Tree.new().used_size()
}

// This tries the proofs' own definitions, so that they can't suppose what no real tree has.
fn Tree.expect_as_supposed(self, nodes: [Node], marks: [List<u8>]) {
  tested claim every node in nodes { @is_sound_at(node) and @adds_up_at(node) }
  tested claim @size == @shape(@top()).total
  tested claim every node in nodes {
    every child in @shape(node).children {
      not is_leaf(child) or @leaves.is_taken(Leaf.of(child).block(@leaves))
    }
  }

  tested claim every mark in marks { @location_of(mark) == @get(mark) }
}

test "a loaded tree is as the proofs suppose, as it drains and fills" (seed: u64) {
  set_time_limit(120s)
  var rng = random.new(seed), marks = similar_marks(edit rng, 120), tree = built_from(marks)
  for arrives in [false, true] {
    rng.shuffle(edit marks)
    for i, mark in marks {
      if i % 60 == 0 {
        tree.expect_as_supposed(all_nodes(tree).map(pair => pair.0), [mark])
      }

      _ = if arrives { tree.put(mark, u32(i)) } else { tree.remove(mark) }
      expect_sound(tree)
    }
  }
}
