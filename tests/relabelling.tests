// Relabelling books. limit.tests has relabellings in a full index.

import random
import shelfmark { Cursor, Index, Range, Taken }
import ./support/indexes { eight_books, eight_marks }
import ./support/marks { similar_marks }
import ./support/pair { Pair }
import ./support/scans { scan, scan_on }

fn expect_eight_books(index: Index) {
  for i, mark in eight_marks { expect index.get(mark) == u32(i + 1) }
  expect index.size() == 8 and scan(index).locations() == [1, 2, 3, 4, 5, 6, 7, 8]
}

test "a relabelled book is found, counted and scanned under its new mark" {
  var index = eight_books(each(false, true))
  expect index.relabel("QA9", "QC1") == 6
  expect index.get("QA9") is none and index.get("QC1") == 6 and index.size() == 8
  expect index.count(Range.prefix("QA")) == 4 and index.position("QC1") == 6
  expect scan(index).locations() == [1, 2, 3, 4, 5, 7, 6, 8]
}

test "either mark can be a prefix of the other" {
  var index = eight_books(each(false, true))
  expect index.relabel("QA76", "QA76 K53 c1") == 3
  expect scan(index, Range.prefix("QA76")).locations() == [4, 3, 5]
  expect index.relabel("QA76 K53 c2", "QA76") == 5
  expect scan(index, Range.prefix("QA76")).locations() == [5, 4, 3]
}

test "either mark can be empty" {
  var index = eight_books(each(false, true)), cursor = Cursor.new()
  expect index.relabel("", "S") == 1 and index.relabel("R", "") == 8
  expect scan(index).locations() == [8, 2, 3, 4, 5, 6, 7, 1]
  expect cursor.jump(index, 7) == 1 and cursor.mark == "S".bytes
}

test "nothing changes if the book isn't there, or already has the mark" {
  var index = eight_books(each(false, true))
  for new_mark in ["Z", "R", "QA7"] { expect index.relabel("QA7", new_mark) is none }
  expect index.relabel("R", "R") == 8
  expect_eight_books(index)
}

test "a mark that's taken is refused, and both books stay" {
  var index = eight_books(each(false, true))
  expect index.relabel("QA9", "QB44") fails Taken { location: 7 }
  expect_eight_books(index)
}

expect "{Taken { location: 7 }}" == "the mark is taken by the book at location 7"

test "a cursor meets a new mark that's ahead of it, and not one that's behind" {
  var index = eight_books(each(false, true)), cursor = Cursor.new()
  for _ in 0..3 { _ = cursor.next(index) }
  expect cursor.mark == "QA76".bytes
  expect index.relabel("QA76", "QB1") == 3 and index.relabel("R", "A") == 8
  expect scan_on(cursor, index).locations() == [4, 5, 6, 3, 7]
}

test "the least and the greatest location go with their books, in and out of long marks" {
  var index = Index.new(), cursor = Cursor.new()
  index.put("A", 0)
  index.put("B".repeat(300), 4_294_967_295)
  expect index.relabel("A", "C".repeat(300)) == 0
  expect index.relabel("B".repeat(300), "A") == 4_294_967_295
  index.compact()
  expect cursor.next(index) == 4_294_967_295 and cursor.next(index) == 0
  expect cursor.next(index) is none
}

test "relabelling a book leaves a copy of the index alone" {
  var index = eight_books(each(false, true))
  other = copy index
  expect index.relabel("QB44", "B") == 7 and index.position("QA") == 2
  expect other.get("QB44") == 7 and other.get("B") is none and other.position("QA") == 1
}

// Half of the marks have books, so any of the four outcomes can come up.
test "a crowded index agrees with a sorted list as its books are relabelled" (seed: u64) {
  var rng = random.new(seed), pair = Pair {}, cursor = Cursor.new()
  var marks = similar_marks(edit rng, 300)
  rng.shuffle(edit marks)
  for i, mark in marks[..marks.size / 2] { pair.put(mark, u32(i)) }
  for mark in marks { pair.relabel(mark, marks[rng.below(marks.size)]) }

  expect scan(pair.index).books == pair.shelf.books
  for number, book in pair.shelf.books {
    expect pair.index.get(book.mark) == book.location and pair.index.position(book.mark) == number
    expect cursor.jump(pair.index, number) == book.location and cursor.mark == book.mark
  }

  prefix = marks[0][..marks[0].size / 2]
  under = pair.shelf.books.count(book => book.mark.starts_with(prefix))
  expect pair.index.count(Range.prefix(prefix)) == under
}
