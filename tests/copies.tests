// A cursor that's taken from one index to a copy of it, a reload or another index.

import shelfmark { Cursor, Index, Range }
import ./support/indexes { index_of }
import ./support/scans { scan, scan_on }

test "a cursor resumes in another index that has had as many changes" {
  var cursor = Cursor.new()
  expect cursor.next(index_of(["A", "B", "C"])) == 1 and cursor.mark == "A".bytes
  expect scan_on(cursor, index_of(["AA long mark", "AB", "0"])).marks() == ["AA long mark", "AB"]
}

test "a cursor sees each copy's own moves as it goes back and forth between them" {
  var index = index_of(["A", "B", "C", "D"]), other = copy index, cursor = Cursor.new()
  other.put("B", 20)
  index.put("C", 30)
  expect cursor.next(index) == 1 and cursor.next(other) == 20 and cursor.next(index) == 30
  expect cursor.previous(index) == 2 and cursor.next(other) == 3
}

test "a cursor outlives a reload" {
  var index = index_of(["A", "B", "C"], is_loaded: true), cursor = Cursor.new()
  expect cursor.next(index) == 1
  index = index_of(["0 arrived behind", "A", "AB"], is_loaded: true)
  expect cursor.next(index) == 3 and cursor.mark == "AB".bytes
  expect cursor.next(index) is none
}

// These marks all have one hash, since their first word cancels a salt and so hides the second.
fn colliding(letter: Str) -> List<u8> {
  concat([[0x44, 0x73, 0x70, 0x03, 0x2e, 0x8a, 0x19, 0x13], letter.repeat(8), "zzzzzzzz"])
}

test "a cursor resumes in a copy whose marks have the same hashes" {
  var index = Index.new(), cursor = Cursor.new()
  index.put(colliding("c"), 3)
  index.put(colliding("e"), 5)
  var other = copy index
  index.put(colliding("a"), 1)
  other.put(colliding("f"), 6)
  expect cursor.next(index) == 1 and cursor.next(index) == 3
  expect cursor.next(other) == 5 and cursor.mark == colliding("e")
}

test "a cursor resumes in a loaded index whose marks have the same hashes" {
  index = index_of([colliding("a"), colliding("c"), colliding("e")], is_loaded: true)
  other = index_of([colliding("c"), colliding("e"), colliding("f")], is_loaded: true)
  var cursor = Cursor.new()
  for _ in 0..2 { _ = cursor.next(index) }
  expect cursor.next(other) == 2 and cursor.mark == colliding("e")
}

// Puts each of these marks if it's absent, and otherwise removes it.
fn toggled(take index: Index, marks: [Str]) -> Index {
  for mark in marks {
    if index.remove(mark) is none { index.put(mark, 1) }
  }

  index
}

// A cursor takes two steps in one index, and then has to find what a new one would in the other.
fn expect_resumes(index: Index, other: Index) {
  var cursor = Cursor.new()
  for _ in 0..2 { _ = cursor.next(index) }
  expect scan_on(cursor, other).marks()
    == scan(other).marks().filter(mark => mark.bytes > cursor.mark)
}

test "a cursor resumes in any copy that has had two other changes" {
  marks = ["A", "B", "C", "D", "E", "F"]
  start = index_of(["B", "C", "E", "F"])
  copies = marks.flat_map(first => marks.map(second => toggled(start, [first, second])))
  for index in copies {
    for other in copies { expect_resumes(index, other) }
  }
}

test "a cursor resumes in a copy that has lost another range" {
  marks = ["A", "B", "C", "D", "E", "F"]
  var copies = List<Index>()
  for first in 0..4 {
    for last in first..first + 3 {
      var index = index_of(marks.map(mark => mark.bytes))
      index.remove_range(Range.between(marks[first], marks[last]))
      copies.push(index)
    }
  }

  for index in copies {
    for other in copies { expect_resumes(index, other) }
  }
}

test "a cursor resumes in a loaded index that only differs in its nodes" {
  // These marks are too long for leaves.
  (a, c, e, f) = ("A".repeat(300), "C".repeat(300), "E".repeat(300), "F".repeat(300))
  expect_resumes(index_of([a, c, e], is_loaded: true), index_of([c, e, f], is_loaded: true))
}

test "a cursor resumes in an index whose changes have the same 64-bit SipHash" {
  var index = Index.new(), other = Index.new()
  index.put([0x32, 0xc7, 0x64, 0x46, 0x0a, 0xac, 0x51, 0x81], 1)
  other.put([0xf2, 0xfb, 0xd2, 0x5e, 0x97, 0x74, 0xff, 0x98], 1)
  expect_resumes(toggled(index, ["A", "B", "C"]), toggled(other, ["A", "B", "C"]))
}
