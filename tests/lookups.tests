// Putting, finding and withdrawing single books.

import shelfmark { Index }
import ./support/marks { Mark, near }
import ./support/pair { Changes, Pair }

test "a book is found where it was last put" {
  var index = Index.new()
  expect index.get("QA76 K53") is none
  expect index.put("QA76 K53", 12) is none
  expect index.put("QA76 K53", 40) == 12
  expect index.get("QA76 K53") == 40 and index.size() == 1
}

test "a mark can be a prefix of another, whichever comes first" {
  marks = ["", "QA", "QA\0", "QA76", "QA76 K53"]
  var index = Index.new()
  first = each(0..5)
  stride = each(1..5)
  for i in 0..5 {
    n = (first + i * stride) % 5
    index.put(marks[n], u32(n))
  }

  for n, mark in marks { expect index.get(mark) == u32(n) }
  for absent in ["Q", "QA7", "QA76 ", "QA76 K53 ", "QA\0\0"] { expect index.get(absent) is none }
}

test "withdrawing a book leaves the marks that extend it, and those that it extends" {
  marks = ["", "QA", "QA76", "QA76 K53"]
  var index = Index.new()
  for n, mark in marks { index.put(mark, u32(n)) }
  gone = each(0..4)
  expect index.remove(marks[gone]) == u32(gone)
  expect index.remove(marks[gone]) is none and index.remove("QA7") is none
  for n, mark in marks {
    expect index.get(mark) == if n == gone { none } else { some(u32(n)) }
  }
}

test "lookups agree with a sorted list" (changes: Changes, probe: Mark) {
  pair = Pair.after(changes)
  for book in pair.shelf.books { expect pair.index.get(book.mark) == book.location }
  for mark in near(probe.bytes()) { expect pair.index.get(mark) == pair.shelf.get(mark) }
}
