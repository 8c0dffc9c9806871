import ./node { Kind }

fn Tree.root(self) -> Node { Node.at_block(@arena, @arena.follow(root_link)) }

// Checks that no chain is left uncompressed, that no node is too large for its branches, and that
// the nodes in the tree are exactly the blocks in use.
fn Tree.expect_sound(self) {
  var pending = List<Size>(), marks = 0, unclaimed = copy @arena
  if @arena.follow(root_link) != no_block { pending.push(root_link) }
  while pending.pop() is some(link) {
    node = Node.at_block(@arena, @arena.follow(link))
    var bytes = List<u8>()
    node.each_branch(@arena, (byte, child_link) => {
      expect bytes.last() is none or bytes[bytes.size - 1] < byte
      bytes.push(byte)
      pending.push(child_link)
    })

    expect bytes.size == node.count(@arena)
    expect node.kind.min_count <= bytes.size <= node.kind.capacity
    expect node.has_location or bytes.size >= 2
    marks += Int(node.has_location)
    unclaimed.free(node.at, node.size())
  }

  expect marks == @size and unclaimed.used_size() == arena.link_size
}

test "a node grows through the four sizes" {
  var tree = Tree.new(), changes = List<(Int, Kind)>()
  for n in 1..=256 {
    _ = tree.put(['Q', u8.wrap(n * 7)], u32(n))
    if changes.last()?.1 != tree.root().kind { changes.push((n, tree.root().kind)) }
  }

  expect changes == [(1, :leaf), (2, :node4), (5, :node16), (17, :node48), (49, :node256)]
  for n in 1..=256 { expect tree.get(['Q', u8.wrap(n * 7)]) == u32(n) }
  tree.expect_sound()
}

test "what marks share is kept once, as a path" {
  var tree = Tree.new()
  _ = tree.put("QA76.73 K53", 1)
  _ = tree.put("QA76.73 M12", 2)
  expect tree.root().path(tree.arena) == "QA76.73 "
  _ = tree.put("QA9", 3)
  expect tree.root().path(tree.arena) == "QA"
  tree.expect_sound()
}
