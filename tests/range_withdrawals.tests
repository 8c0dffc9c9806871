// Withdrawing a range at once. The generated changes of support/pair.tests do that too.

import shelfmark { Cursor, Index, Range }
import ./support/indexes { eight_books, index_of }

test "cursors carry on from inside a range that was withdrawn" {
  var index = eight_books(each(false, true)), rising = Cursor.new(), falling = Cursor.new()
  for _ in 0..4 { _ = rising.next(index) }
  for _ in 0..5 { _ = falling.previous(index) }
  expect rising.mark == "QA76 K53".bytes and falling.mark == rising.mark
  expect index.remove_range(Range.prefix("QA76")) == 3 and index.size() == 5
  expect rising.next(index) == 6 and rising.mark == "QA9".bytes
  expect falling.previous(index) == 2 and falling.mark == "QA".bytes
  expect index.position("R") == 4
  expect index.remove_range(Range.prefix("QA76")) == 0
}

test "withdrawing a range leaves a mark that extends its last, and leaves a copy alone" {
  var index = eight_books(each(false, true))
  other = copy index
  expect index.remove_range(Range.between("QA", "QA76 K53")) == 3
  expect index.get("QA76 K53 c2") == 5 and index.position("QA76 K53 c2") == 1
  expect index.remove_range(Range.all()) == 5
  expect index.memory().used == Index.new().memory().used
  expect other.count(Range.all()) == 8
}

test "the highest byte is counted and withdrawn like any other" {
  var index = index_of([[0xfe], [0xff], [0xff, 0], [0xff, 0xff]], each(false, true))
  expect index.count(Range.prefix([0xff])) == 3 and index.position([0xff, 0xff, 0xff]) == 4
  expect index.remove_range(Range.between([0xff], [0xff])) == 1
  expect index.remove_range(Range.prefix([0xff])) == 2
  expect index.size() == 1 and index.get([0xfe]) == 1
}

test "a reversed or empty range has nothing to withdraw, or to step or jump to" {
  var index = index_of(["A", "B", "C", "D"])
  (reversed, before) = (Range.between("C", "B"), index.memory())
  expect index.remove_range(reversed) == 0 and index.remove_range(Range.half_open("B", "B")) == 0
  expect index.size() == 4 and index.memory() == before

  var cursor = Cursor.new(reversed)
  cursor.seek("B")
  expect cursor.next(index) is none and cursor.previous(index) is none
  expect cursor.jump(index, 0) is none and cursor.mark == "B".bytes
}
