import /tests/support/marks { Mark, Run, near, sorted_unique }

// The mark that was just found, if any, and all those beyond it.
fn Walker.rest(edit self, tree: Tree, first: u32?, direction: Direction) -> List<List<u8>> {
  var marks = List<List<u8>>(), found = first
  while found is not none {
    expect tree.get(@mark) == found
    marks.push(@mark)
    found = @step(tree, Range.all(), marks[marks.size - 1], direction)
  }

  marks
}

test "a walk from any target finds the marks beyond it" (singles: List<Mark>, run: Run, aim: Mark) {
  marks = sorted_unique(singles.map(mark => mark.bytes()) + run.marks())
  var tree = Tree.new(), walker = Walker.new()
  for i, mark in marks { _ = tree.put(mark, u32(i)) }

  var found = walker.rewind(tree, Range.all(), :forward)
  expect walker.rest(tree, found, :forward) == marks
  found = walker.rewind(tree, Range.all(), :backward)
  expect walker.rest(tree, found, :backward) == marks.reversed()

  for target in near(aim.bytes()) {
    for inclusive in [false, true] {
      found = walker.seek(tree, Range.all(), target, :forward, inclusive)
      after = marks.filter(mark => mark > target or (inclusive and mark == target))
      expect walker.rest(tree, found, :forward) == after

      found = walker.seek(tree, Range.all(), target, :backward, inclusive)
      before = marks.filter(mark => mark < target or (inclusive and mark == target))
      expect walker.rest(tree, found, :backward) == before.reversed()
    }
  }
}
