// Counts, numbers and withdraws stretches of shelf, beside a plain sorted list.

import ./marks { Mark, near }
import ./model { Changes, Pair }
import ./spans { Span }

test "counts and positions agree with a sorted list" (changes: Changes, span: Span, probe: Mark) {
  pair = Pair.after(changes)
  expect pair.index.count(span.range()) == span.select(pair.shelf.books).size
  for number, book in pair.shelf.books { expect pair.index.position(book.mark) == number }
  for mark in near(probe.bytes()) {
    expect pair.index.position(mark) == pair.shelf.position(mark)
  }
}
