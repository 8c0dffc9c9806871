import shelfmark { Cursor, Index, Range }
import ./support/indexes { index_of }
import ./support/scans { scan, scan_on }

fn next_mark(edit cursor: Cursor, index: Index) -> Text {
  if cursor.next(index) is none { "none" } else { cursor.mark.utf8_lossy() }
}

fn previous_mark(edit cursor: Cursor, index: Index) -> Text {
  if cursor.previous(index) is none { "none" } else { cursor.mark.utf8_lossy() }
}

test "a cursor walks a range or a prefix" {
  index = index_of(["QB1", "QA76", "Q", "QA", "QA76 K53", "QA9", ""])
  expect scan(index).marks() == ["", "Q", "QA", "QA76", "QA76 K53", "QA9", "QB1"]
  expect scan(index, Range.prefix("QA7")).marks() == ["QA76", "QA76 K53"]
  expect scan(index, Range.between("QA", "QA76")).marks() == ["QA", "QA76"]
  expect scan(index, Range.between("QB", "QA")).marks() == []
  expect scan(Index.new()).marks() == []
}

test "a cursor turns around without repeating its last book" {
  index = index_of(["A", "B", "C"])
  var cursor = Cursor.new()
  expect previous_mark(edit cursor, index) == "C"
  expect previous_mark(edit cursor, index) == "B"
  expect next_mark(edit cursor, index) == "C"
  expect next_mark(edit cursor, index) == "none"
  expect previous_mark(edit cursor, index) == "B"
}

test "a cursor that has run off the end only returns its last book again after a seek" {
  index = index_of(["QA1"])
  var cursor = Cursor.new(Range.prefix("QA"))
  expect cursor.next(index) == 1 and cursor.next(index) is none and cursor.previous(index) is none
  cursor.seek("QA1")
  expect cursor.previous(index) == 1
}

test "a seek outside the range starts from its edge" {
  index = index_of(["A", "B1", "B2", "C"])
  var cursor = Cursor.new(Range.prefix("B"))
  cursor.seek("A")
  expect previous_mark(edit cursor, index) == "none"
  expect next_mark(edit cursor, index) == "B1"
  cursor.seek("C")
  expect next_mark(edit cursor, index) == "none"
  expect previous_mark(edit cursor, index) == "B2"
  cursor.seek("B2")
  expect previous_mark(edit cursor, index) == "B2"
}

test "a cursor resumes from its last mark, even if that book has gone" {
  var index = index_of(["A", "B", "C", "D"]), cursor = Cursor.new()
  cursor.seek("B")
  expect next_mark(edit cursor, index) == "B"
  index.remove("B")
  index.remove("C")
  index.put("AA", 7)
  index.put("BB", 8)
  expect scan_on(cursor, index).marks() == ["BB", "D"]
}

test "a cursor sees a move, and a book that arrives after it ran out" {
  var index = index_of(["A", "B"]), cursor = Cursor.new()
  _ = cursor.next(index)
  index.put("B", 99)
  expect cursor.next(index) == 99
  expect cursor.next(index) is none
  index.put("C", 1)
  expect scan_on(cursor, index).marks() == ["C"]
}

test "a cursor resumes in another index that has had as many changes" {
  var cursor = Cursor.new()
  expect next_mark(edit cursor, index_of(["A", "B", "C"])) == "A"
  expect scan_on(cursor, index_of(["AA long mark", "AB", "0"])).marks() == ["AA long mark", "AB"]
}

// These marks all have one hash, since their first word cancels a salt and so hides the second.
fn colliding(letter: Str) -> List<u8> {
  concat([[0x44, 0x73, 0x70, 0x03, 0x2e, 0x8a, 0x19, 0x13], letter.repeat(8), "zzzzzzzz"])
}

test "a cursor resumes in a copy whose marks have the same hashes" {
  var index = Index.new(), cursor = Cursor.new()
  index.put(colliding("c"), 3)
  index.put(colliding("e"), 5)
  var other = copy index
  index.put(colliding("a"), 1)
  other.put(colliding("f"), 6)
  expect cursor.next(index) == 1 and cursor.next(index) == 3
  expect cursor.next(other) == 5 and cursor.mark == colliding("e")
}

test "a cursor resumes in a loaded index whose marks have the same hashes" {
  index = index_of([colliding("a"), colliding("c"), colliding("e")], is_loaded: true)
  other = index_of([colliding("c"), colliding("e"), colliding("f")], is_loaded: true)
  var cursor = Cursor.new()
  for _ in 0..2 { _ = cursor.next(index) }
  expect cursor.next(other) == 2 and cursor.mark == colliding("e")
}

// Puts each of these marks if it's absent, and otherwise removes it.
fn toggled(take index: Index, marks: [Str]) -> Index {
  for mark in marks {
    if index.remove(mark) is none { index.put(mark, 1) }
  }

  index
}

// A cursor takes two steps in one index, and then has to find what a new one would in the other.
fn expect_resumes(index: Index, other: Index) {
  var cursor = Cursor.new()
  for _ in 0..2 { _ = cursor.next(index) }
  expect scan_on(cursor, other).marks()
    == scan(other).marks().filter(mark => mark.bytes > cursor.mark)
}

test "a cursor resumes in any copy that has had two other changes" {
  marks = ["A", "B", "C", "D", "E", "F"]
  start = index_of(["B", "C", "E", "F"])
  copies = marks.flat_map(first => marks.map(second => toggled(start, [first, second])))
  for index in copies {
    for other in copies { expect_resumes(index, other) }
  }
}

test "a cursor resumes in a copy that has lost another range" {
  marks = ["A", "B", "C", "D", "E", "F"]
  var copies = List<Index>()
  for first in 0..4 {
    for last in first..first + 3 {
      var index = index_of(marks.map(mark => mark.bytes))
      index.remove_range(Range.between(marks[first], marks[last]))
      copies.push(index)
    }
  }

  for index in copies {
    for other in copies { expect_resumes(index, other) }
  }
}

test "a cursor resumes in a loaded index that only differs in its nodes" {
  // These marks are too long for leaves.
  (a, c, e, f) = ("A".repeat(300), "C".repeat(300), "E".repeat(300), "F".repeat(300))
  expect_resumes(index_of([a, c, e], is_loaded: true), index_of([c, e, f], is_loaded: true))
}

test "a cursor resumes in an index whose changes have the same 64-bit SipHash" {
  var index = Index.new(), other = Index.new()
  index.put([0x32, 0xc7, 0x64, 0x46, 0x0a, 0xac, 0x51, 0x81], 1)
  other.put([0xf2, 0xfb, 0xd2, 0x5e, 0x97, 0x74, 0xff, 0x98], 1)
  expect_resumes(toggled(index, ["A", "B", "C"]), toggled(other, ["A", "B", "C"]))
}
