// Worked examples of counting, numbering and withdrawing stretches of shelf.

import shelfmark { Cursor, Index, Range }
import ./support/indexes { eight_books, index_of }

test "any kind of range can be counted" {
  index = eight_books(each(false, true))
  expect index.count(Range.all()) == 8 and Index.new().count(Range.all()) == 0
  expect ["QA", "QA7", "Z"].map(prefix => index.count(Range.prefix(prefix))) == [5, 3, 0]
  expect index.count(Range.between("QA76", "QA9")) == 4
  expect index.count(Range.half_open("QA76", "QA9")) == 3
  expect index.count(Range.starting_at("QA8")) == 3
  expect index.count(Range.between("", "")) == 1 and index.count(Range.half_open("", "")) == 0
  expect index.count(Range.between("R", "QA")) == 0
}

test "a mark's position changes with arrivals, and not with moves" {
  var index = eight_books(each(false, true))
  marks = ["", "A", "QA76", "QA76 K53 c1", "R", "Z"]
  expect marks.map(mark => index.position(mark)) == [0, 1, 2, 4, 7, 8]
  index.put("QA9", 60)
  expect index.position("R") == 7
  index.put("B", 9)
  expect index.position("R") == 8
}

test "a cursor steps on from the book that it jumped to" {
  index = eight_books(each(false, true))
  var cursor = Cursor.new(Range.prefix("QA"))
  expect cursor.jump(index, 2) == 4 and cursor.mark == "QA76 K53".bytes
  expect cursor.next(index) == 5
  expect cursor.jump(index, 2) == 4 and cursor.previous(index) == 3
  expect cursor.jump(index, 0) == 2 and cursor.previous(index) is none
  expect cursor.jump(index, 4) == 6
}

test "a jump that finds no book leaves the cursor as it was" {
  index = eight_books(each(false, true))
  number = each(5, 7, 1 << 32, Int.max_value(), -1, Int.min_value())
  var cursor = Cursor.new(Range.prefix("QA"))
  expect cursor.jump(index, number) is none
  expect cursor.previous(index) == 6 and cursor.mark == "QA9".bytes
  cursor.seek("QA76")
  expect cursor.jump(index, number) is none
  expect cursor.next(index) == 3 and cursor.mark == "QA76".bytes
  expect cursor.jump(index, number) is none and cursor.next(index) == 4
}

test "cursors carry on from inside a range that was withdrawn" {
  var index = eight_books(each(false, true)), rising = Cursor.new(), falling = Cursor.new()
  for _ in 0..4 { _ = rising.next(index) }
  for _ in 0..5 { _ = falling.previous(index) }
  expect rising.mark == "QA76 K53".bytes and falling.mark == rising.mark
  expect index.remove_range(Range.prefix("QA76")) == 3 and index.size() == 5
  expect rising.next(index) == 6 and rising.mark == "QA9".bytes
  expect falling.previous(index) == 2 and falling.mark == "QA".bytes
  expect index.position("R") == 4
  expect index.remove_range(Range.prefix("QA76")) == 0
}

test "withdrawing a range leaves a mark that extends its last, and leaves a copy alone" {
  var index = eight_books(each(false, true))
  other = copy index
  expect index.remove_range(Range.between("QA", "QA76 K53")) == 3
  expect index.get("QA76 K53 c2") == 5 and index.position("QA76 K53 c2") == 1
  expect index.remove_range(Range.all()) == 5
  expect index.memory().used == Index.new().memory().used
  expect other.count(Range.all()) == 8
}

test "the highest byte is counted and withdrawn like any other" {
  var index = index_of([[0xfe], [0xff], [0xff, 0], [0xff, 0xff]], each(false, true))
  expect index.count(Range.prefix([0xff])) == 3 and index.position([0xff, 0xff, 0xff]) == 4
  expect index.remove_range(Range.between([0xff], [0xff])) == 1
  expect index.remove_range(Range.prefix([0xff])) == 2
  expect index.size() == 1 and index.get([0xfe]) == 1
}
