import /tests/marks { Mark, Run, near }
import ./tree { Tree }

fn Walker.rest(edit self, tree: Tree, direction: Direction) -> List<List<u8>> {
  var marks = List<List<u8>>()
  while @step(tree.arena, direction) is some(location) {
    expect tree.get(@mark) == location
    marks.push(@mark)
  }

  marks
}

test "a walk from any target finds the marks beyond it" (singles: List<Mark>, run: Run, aim: Mark) {
  var marks = (singles.map(mark => mark.bytes()) + run.marks()).sorted()
  marks.dedup()
  var tree = Tree.new(), walker = Walker.new()
  for i, mark in marks { _ = tree.put(mark, u32(i)) }

  walker.rewind(tree.arena, :forward)
  expect walker.rest(tree, :forward) == marks
  walker.rewind(tree.arena, :backward)
  expect walker.rest(tree, :backward) == marks.reversed()

  for target in near(aim.bytes()) {
    for inclusive in [false, true] {
      walker.seek(tree.arena, target, :forward, inclusive)
      after = marks.filter(mark => mark > target or (inclusive and mark == target))
      expect walker.rest(tree, :forward) == after

      walker.seek(tree.arena, target, :backward, inclusive)
      before = marks.filter(mark => mark < target or (inclusive and mark == target))
      expect walker.rest(tree, :backward) == before.reversed()
    }
  }
}
