// Loading sorted marks in bulk.

import shelfmark { Loader, OutOfOrder }
import ./support/marks { Mark, near }
import ./support/pair { Changes, Pair }
import ./support/scans { scan }

test "a loaded index agrees with a sorted list" (before: Changes, after: Changes, probe: Mark) {
  shelf = Pair.after(before).shelf
  var loader = Loader.new()
  for book in shelf.books { loader.add(book.mark, book.location) }
  var pair = Pair { index: loader.finish(), shelf }
  expect pair.index.size() == shelf.books.size
  for book in shelf.books { expect pair.index.get(book.mark) == book.location }
  for mark in near(probe.bytes()) { expect pair.index.get(mark) == shelf.get(mark) }

  for change in after { pair.apply(change) }
  expect scan(pair.index).books == pair.shelf.books
}

test "a mark that's out of order is refused, and loading carries on" {
  var loader = Loader.new()
  loader.add("", 0)
  expect loader.add("", 9) fails OutOfOrder { position: 1, is_repeat: true }
  loader.add("QA76", 1)
  expect loader.add("QA", 9) fails OutOfOrder { position: 2, is_repeat: false }
  expect loader.add("QA75 Z", 9) fails OutOfOrder { position: 2, is_repeat: false }
  loader.add("QA76 K53", 2)
  index = loader.finish()
  expect index.size() == 3 and index.get("QA") is none
  expect index.get("") == 0 and index.get("QA76") == 1 and index.get("QA76 K53") == 2
}

expect Loader.new().finish().size() == 0

expect "{OutOfOrder { position: 2, is_repeat: true }}"
  == "the mark at position 2 repeats the previous one"

expect "{OutOfOrder { position: 2, is_repeat: false }}"
  == "the mark at position 2 sorts before the previous one"
