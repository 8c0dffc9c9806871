fn branch_for(key: u8) -> Branch { Branch { key, child: 2 * (u32(key) + 1) } }

// `count` branches, spread over all the bytes.
fn spread(count: Size) -> List<Branch> {
  List.filled_by(count, i => branch_for(u8((2 * i + 1) * 128 / count)))
}

fn expect_branches(arena: Arena, node: Node, expected: [Branch]) {
  expect List.filled_by(node.count(arena), slot => node.branch(arena, slot)) == expected
  if expected.is_empty() { return }

  for byte in 0..256 {
    covering = max(expected.partition_point(branch => branch.key <= byte) - 1, 0)
    expect node.slot_for(arena, u8(byte)) == covering
  }
}

test "a node reads back as it was written" {
  var arena = Arena.new()
  path = List.filled(each(0, 8, 9, 255, 70_000), u8(0xff))
  location = each(none, some(u32(0)), some(u32.max_value()))
  branches = spread(each(0, 1, 4, 5, 16, 17, 48, 49, 256))
  node = Node.store(edit arena, path, location, 1 << 30, branches)
  expect node.path(arena) == path and node.location(arena) == location
  expect node.path_size(arena) == path.size and node.total(arena) == 1 << 30
  expect_branches(arena, node, branches)
  arena.free(node.at, node.size(arena))
  expect arena.used_size() == Arena.new().used_size()
}

test "a mark has to follow the whole path" {
  var arena = Arena.new()
  path = List.filled(each(1, 7, 8, 9, 20), u8(0))
  node = Node.store(edit arena, path, 7, 1, spread(each(0, 1)))
  lead = each("", "QA", "QA76.73 K53")
  mark = concat([lead, path, each("", "\0", " K53 1998")])
  end = lead.size + path.size
  expect node.follow_path(arena, mark, lead.size) == end
  for at in lead.size..end {
    var other = copy mark
    other[at] = 1
    expect node.follow_path(arena, other, lead.size) is none
    expect node.follow_path(arena, mark[..at], lead.size) is none
  }
}

test "with a short path, a node4 takes half a cache line and its total" {
  var arena = Arena.new()
  expect Node.store(edit arena, "K53 2019", none, 4, spread(4)).size(arena) == 32 + 4
}

test "branches come and go in place, within the limits of the kind" (toggles: List<u8>) {
  var arena = Arena.new(), model = spread(each(2, 4, 5, 15, 17, 47, 49, 256))
  node = Node.store(edit arena, "QA", 7, 900, model)
  for key in toggles {
    slot = model.partition_point(branch => branch.key < key)
    if model.has(branch_for(key)) {
      removed = node.try_remove(edit arena, slot)
      expect removed == (model.size > node.kind(arena).min_count)
      if removed { model.remove(slot) }
    } else {
      added = node.try_add(edit arena, slot, branch_for(key))
      expect added == (model.size < node.kind(arena).capacity)
      if added { model.insert(slot, branch_for(key)) }
    }
  }

  expect_branches(arena, node, model)
  expect node.path(arena) == "QA" and node.location(arena) == 7 and node.total(arena) == 900
}

test "a node without a location isn't left with one branch" {
  var arena = Arena.new()
  node = Node.store(edit arena, "", none, 2, spread(2))
  expect not node.try_remove(edit arena, 0)
}
