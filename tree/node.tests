fn stored(edit arena: Arena, path: [u8], location: u32?, branches: [Branch]) -> Node {
  var bytes = List<u8>()
  encode(edit bytes, path, location, branches)
  at = arena.store(bytes)
  node = Node.at_block(arena, at)
  expect node.size() == bytes.size
  node
}

fn branch_for(byte: u8) -> Branch { Branch { byte, child: 4 * (Int(byte) + 1) } }

// `count` branches, spread over all the bytes.
fn spread(count: Size) -> List<Branch> {
  List.filled_by(count, i => branch_for(u8(i * 256 / count)))
}

fn expect_branches(arena: Arena, node: Node, expected: [Branch]) {
  var listed = List<Branch>()
  node.each_branch(arena, (byte, link) => listed.push(Branch { byte, child: arena.follow(link) }))
  expect listed == expected and node.count(arena) == expected.size

  var children = [no_block; 256]
  for branch in expected { children[branch.byte] = branch.child }
  for byte, child in children {
    found = node.link_for(arena, u8(byte)).map(link => arena.follow(link))
    expect found == if child == no_block { none } else { some(child) }
  }
}

test "a node reads back as it was written" {
  var arena = Arena.new()
  path = List.filled(each(0, 14, 15, 128, 70_000), u8(0xff))
  location = each(none, some(u32(0)), some(u32.max_value()))
  branches = spread(each(0, 1, 4, 5, 16, 17, 48, 49, 256))
  node = stored(edit arena, path, location, branches)
  expect node.path(arena) == path and node.location(arena) == location
  expect_branches(arena, node, branches)
}

test "a leaf takes five bytes more than a short path" {
  var arena = Arena.new()
  expect stored(edit arena, "K53 2019", 7, []).size() == 13
}

test "branches come and go in place, within the limits of the kind" (toggles: List<u8>) {
  var arena = Arena.new(), model = spread(each(2, 4, 5, 15, 17, 47, 49, 256))
  node = stored(edit arena, "QA", 7, model)
  for byte in toggles {
    if model.has(branch_for(byte)) {
      removed = node.try_remove(edit arena, byte)
      expect removed == (model.size > node.kind.min_count)
      if removed { model.retain(branch => branch.byte != byte) }
    } else {
      added = node.try_add(edit arena, branch_for(byte))
      expect added == (model.size < node.kind.capacity)
      if added { model.push(branch_for(byte)) }
    }
  }

  expect_branches(arena, node, model.sorted_by(branch => branch.byte))
  expect node.path(arena) == "QA" and node.location(arena) == 7
}

test "a node without a location isn't left with one branch" {
  var arena = Arena.new()
  node = stored(edit arena, "", none, spread(2))
  expect not node.try_remove(edit arena, 0)
}
