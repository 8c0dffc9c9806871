// Counts, numbers and withdraws stretches of shelf, beside a plain sorted list.

import shelfmark { Cursor }
import ./marks { Mark, near }
import ./model { Changes, Pair }
import ./spans { Span }

test "counts and positions agree with a sorted list" (changes: Changes, span: Span, probe: Mark) {
  pair = Pair.after(changes)
  expect pair.index.count(span.range()) == span.select(pair.shelf.books).size
  for number, book in pair.shelf.books { expect pair.index.position(book.mark) == number }
  for mark in near(probe.bytes()) {
    expect pair.index.position(mark) == pair.shelf.position(mark)
  }
}

test "jumps agree with a sorted list" (changes: Changes, span: Span) {
  pair = Pair.after(changes)
  for covered in [span, :all] {
    books = covered.select(pair.shelf.books)
    var cursor = Cursor.new(covered.range())
    for number, book in books {
      expect cursor.jump(pair.index, number) == book.location and cursor.mark == book.mark
    }

    expect cursor.jump(pair.index, books.size) is none
  }
}
