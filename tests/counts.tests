// Counts, positions and jumps.

import shelfmark { Cursor, Index, Range }
import ./support/indexes { eight_books }
import ./support/marks { Mark, near }
import ./support/pair { Changes, Pair }
import ./support/spans { Span }

test "any kind of range can be counted" {
  index = eight_books(each(false, true))
  expect index.count(Range.all()) == 8 and Index.new().count(Range.all()) == 0
  expect ["QA", "QA7", "Z"].map(prefix => index.count(Range.prefix(prefix))) == [5, 3, 0]
  expect index.count(Range.between("QA76", "QA9")) == 4
  expect index.count(Range.half_open("QA76", "QA9")) == 3
  expect index.count(Range.starting_at("QA8")) == 3
  expect index.count(Range.between("", "")) == 1 and index.count(Range.half_open("", "")) == 0
  expect index.count(Range.between("R", "QA")) == 0
}

test "a mark's position changes with arrivals, and not with moves" {
  var index = eight_books(each(false, true))
  marks = ["", "A", "QA76", "QA76 K53 c1", "R", "Z"]
  expect marks.map(mark => index.position(mark)) == [0, 1, 2, 4, 7, 8]
  index.put("QA9", 60)
  expect index.position("R") == 7
  index.put("B", 9)
  expect index.position("R") == 8
}

test "a cursor steps on from the book that it jumped to" {
  index = eight_books(each(false, true))
  var cursor = Cursor.new(Range.prefix("QA"))
  expect cursor.jump(index, 2) == 4 and cursor.mark == "QA76 K53".bytes
  expect cursor.next(index) == 5
  expect cursor.jump(index, 2) == 4 and cursor.previous(index) == 3
  expect cursor.jump(index, 0) == 2 and cursor.previous(index) is none
  expect cursor.jump(index, 4) == 6
}

test "a jump that finds no book leaves the cursor as it was" {
  index = eight_books(each(false, true))
  number = each(5, 7, 1 << 32, Int.max_value(), -1, Int.min_value())
  var cursor = Cursor.new(Range.prefix("QA"))
  expect cursor.jump(index, number) is none
  expect cursor.previous(index) == 6 and cursor.mark == "QA9".bytes
  cursor.seek("QA76")
  expect cursor.jump(index, number) is none
  expect cursor.next(index) == 3 and cursor.mark == "QA76".bytes
  expect cursor.jump(index, number) is none and cursor.next(index) == 4
}

test "counts and positions agree with a sorted list" (changes: Changes, span: Span, probe: Mark) {
  pair = Pair.after(changes)
  expect pair.index.count(span.range()) == span.select(pair.shelf.books).size
  for number, book in pair.shelf.books { expect pair.index.position(book.mark) == number }
  for mark in near(probe.bytes()) {
    expect pair.index.position(mark) == pair.shelf.position(mark)
  }
}

test "jumps agree with a sorted list" (changes: Changes, span: Span) {
  pair = Pair.after(changes)
  for covered in [span, :all] {
    books = covered.select(pair.shelf.books)
    var cursor = Cursor.new(covered.range())
    for number, book in books {
      expect cursor.jump(pair.index, number) == book.location and cursor.mark == book.mark
    }

    expect cursor.jump(pair.index, books.size) is none
  }
}
