// A pile at depth 2, in which each mark's location is its position.
fn piled(marks: [Str]) -> Pile {
  var pile = Pile.new()
  for i, mark in marks {
    shared = if i == 0 { 2 } else { marks[i - 1].common_prefix(mark).size }
    pile.push(mark, shared, u8(i), u32(i))
  }

  pile
}

test "a pile is only cut between groups" {
  pile = piled(["QA1", "QA10", "QA2", "QA7", "QA76", "QA76 K53", "QA77", "QA9"])
  expect List.filled_by(9, target => pile.cut_near(target) else 0) == [2, 2, 2, 3, 3, 3, 7, 7, 7]
  expect piled(["QA7", "QA76"]).cut_near(1) is none
}

test "a pile that's stored as two leaves comes back the same" {
  whole = piled(["QA1", "QA10", "QA7", "QA76 K53", "QA9"])
  var pile = copy whole, arena = Arena.new()
  branches = [pile.store(edit arena, 2), pile.store(edit arena, 3)]
  expect branches[0].key == '1' and branches[1].key == '7' and pile.count() == 0
  expect Leaf.of(branches[1].child).view(arena).find("QA76 K53", 2, 3) == 1

  for branch in branches { pile.absorb(edit arena, Leaf.of(branch.child), 2) }
  expect pile == whole and arena.used_size() == Arena.new().used_size()
}

test "a pile that's lowered gives up a mark that ends there" {
  var pile = piled(["QA76 K53", "QA76 K53 c2", "QA76 K53 v2"])
  expect pile.common_size() == 8
  expect pile.lower(5) is none and pile.depth() == 5 and pile.first_tail() == "K53"
  expect pile.lower(8) == 0 and pile.depth() == 8 and pile.first_tail() == " c2"
  expect pile.count() == 2 and pile.tails() == 5 and pile.common_size() == 9
}

test "raising a pile undoes lowering it" {
  before = piled(["QA76 K53", "QA76 K53 c2", "QA76 M12"])
  var pile = copy before
  _ = pile.lower(5)
  pile.raise("76 ")
  expect pile == before
}
