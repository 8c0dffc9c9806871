import random
import /tests/support/marks { Mark, Run, lone, similar_marks, sorted_unique }
import /tests/support/trees { add_to, built_from, expect_sound }

test "a built tree is sound, and already compact" (singles: List<Mark>, run: Run) {
  marks = sorted_unique(singles.map(mark => mark.bytes()) + run.marks())
  built = built_from(marks)
  expect_sound(built)
  expect built.free_size() == 0
  for i, mark in marks { expect built.get(mark) == u32(i) }

  var packed = copy built
  packed.compact()
  expect packed.nodes.bytes == built.nodes.bytes and packed.leaves.bytes == built.leaves.bytes
}

test "a builder always knows the size of the tree that it would finish" (seed: u64, run: Run) {
  var rng = random.new(seed), builder = Builder.new()
  marks = sorted_unique(similar_marks(edit rng, 100) + run.marks().map(mark => lone(mark, 120)))
  for mark in marks[rng.below(2)..] {
    add_to(edit builder, mark, 1)

    // The count includes a root of 48 bytes, even if that will be left out.
    expect builder.used_size() - (copy builder).finish().used_size() is 0 | 48
  }
}
