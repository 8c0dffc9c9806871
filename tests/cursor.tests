import shelfmark { Cursor, Index, Loader, Range }

fn index_of(marks: [Str]) -> Index {
  var index = Index.new()
  for i, mark in marks { index.put(mark, u32(i)) }
  index
}

fn next_mark(edit cursor: Cursor, index: Index) -> Text {
  if cursor.next(index) is none { "none" } else { cursor.mark.utf8_lossy() }
}

fn previous_mark(edit cursor: Cursor, index: Index) -> Text {
  if cursor.previous(index) is none { "none" } else { cursor.mark.utf8_lossy() }
}

fn rest(take cursor: Cursor, index: Index) -> List<Text> {
  var marks = List<Text>()
  while cursor.next(index) is not none { marks.push(cursor.mark.utf8_lossy()) }
  marks
}

test "a cursor walks a range or a prefix" {
  index = index_of(["QB1", "QA76", "Q", "QA", "QA76 K53", "QA9", ""])
  expect rest(Cursor.new(), index) == ["", "Q", "QA", "QA76", "QA76 K53", "QA9", "QB1"]
  expect rest(Cursor.new(Range.prefix("QA7")), index) == ["QA76", "QA76 K53"]
  expect rest(Cursor.new(Range.between("QA", "QA76")), index) == ["QA", "QA76"]
  expect rest(Cursor.new(Range.between("QB", "QA")), index) == []
  expect rest(Cursor.new(), Index.new()) == []
}

test "a cursor turns around without repeating its last book" {
  index = index_of(["A", "B", "C"])
  var cursor = Cursor.new()
  expect previous_mark(edit cursor, index) == "C"
  expect previous_mark(edit cursor, index) == "B"
  expect next_mark(edit cursor, index) == "C"
  expect next_mark(edit cursor, index) == "none"
  expect previous_mark(edit cursor, index) == "B"
}

test "a cursor that has run off the end only returns its last book again after a seek" {
  var index = Index.new(), cursor = Cursor.new(Range.prefix("QA"))
  index.put("QA1", 1)
  expect cursor.next(index) == 1 and cursor.next(index) is none and cursor.previous(index) is none
  cursor.seek("QA1")
  expect cursor.previous(index) == 1
}

test "a seek outside the range starts from its edge" {
  index = index_of(["A", "B1", "B2", "C"])
  var cursor = Cursor.new(Range.prefix("B"))
  cursor.seek("A")
  expect previous_mark(edit cursor, index) == "none"
  expect next_mark(edit cursor, index) == "B1"
  cursor.seek("C")
  expect next_mark(edit cursor, index) == "none"
  expect previous_mark(edit cursor, index) == "B2"
  cursor.seek("B2")
  expect previous_mark(edit cursor, index) == "B2"
}

test "a cursor resumes from its last mark, even if that book has gone" {
  var index = index_of(["A", "B", "C", "D"]), cursor = Cursor.new()
  cursor.seek("B")
  expect next_mark(edit cursor, index) == "B"
  index.remove("B")
  index.remove("C")
  index.put("AA", 7)
  index.put("BB", 8)
  expect rest(cursor, index) == ["BB", "D"]
}

test "a cursor sees a move, and a book that arrives after it ran out" {
  var index = index_of(["A", "B"]), cursor = Cursor.new()
  _ = cursor.next(index)
  index.put("B", 99)
  expect cursor.next(index) == 99
  expect cursor.next(index) is none
  index.put("C", 1)
  expect rest(cursor, index) == ["C"]
}

test "a cursor resumes in another index that has had as many changes" {
  var cursor = Cursor.new()
  expect next_mark(edit cursor, index_of(["A", "B", "C"])) == "A"
  expect rest(cursor, index_of(["AA long mark", "AB", "0"])) == ["AA long mark", "AB"]
}

// These marks all have one hash, since their first word cancels a salt and so hides the second.
fn colliding(letter: Str) -> List<u8> {
  concat([[0x44, 0x73, 0x70, 0x03, 0x2e, 0x8a, 0x19, 0x13], letter.repeat(8), "zzzzzzzz"])
}

test "a cursor resumes in a copy whose marks have the same hashes" {
  var index = Index.new(), cursor = Cursor.new()
  index.put(colliding("c"), 3)
  index.put(colliding("e"), 5)
  var other = copy index
  index.put(colliding("a"), 1)
  other.put(colliding("f"), 6)
  expect cursor.next(index) == 1 and cursor.next(index) == 3
  expect cursor.next(other) == 5 and cursor.mark == colliding("e")
}

test "a cursor resumes in a loaded index whose marks have the same hashes" {
  var first = Loader.new(), second = Loader.new(), cursor = Cursor.new()
  for letter in ["a", "c", "e"] { first.add(colliding(letter), 1) }
  for letter in ["c", "e", "f"] { second.add(colliding(letter), 1) }
  (index, other) = (first.finish(), second.finish())
  for _ in 0..2 { _ = cursor.next(index) }
  expect cursor.next(other) == 1 and cursor.mark == colliding("e")
}

// Puts each of these marks if it's absent, and otherwise removes it.
fn toggled(take index: Index, marks: [Str]) -> Index {
  for mark in marks {
    if index.remove(mark) is none { index.put(mark, 1) }
  }

  index
}

// A cursor takes two steps in one index, and then has to find what a new one would in the other.
fn expect_resumes(index: Index, other: Index) {
  var cursor = Cursor.new()
  for _ in 0..2 { _ = cursor.next(index) }
  expect rest(cursor, other) == rest(Cursor.new(), other).filter(mark => mark.bytes > cursor.mark)
}

test "a cursor resumes in any copy that has had two other changes" {
  marks = ["A", "B", "C", "D", "E", "F"]
  start = index_of(["B", "C", "E", "F"])
  copies = marks.flat_map(first => marks.map(second => toggled(start, [first, second])))
  for index in copies {
    for other in copies { expect_resumes(index, other) }
  }
}

test "a cursor resumes in a copy that has lost another range" {
  marks = ["A", "B", "C", "D", "E", "F"]
  var copies = List<Index>()
  for first in 0..4 {
    for last in first..first + 3 {
      var index = index_of(marks)
      index.remove_range(Range.between(marks[first], marks[last]))
      copies.push(index)
    }
  }

  for index in copies {
    for other in copies { expect_resumes(index, other) }
  }
}

test "a cursor resumes in a loaded index that only differs in its nodes" {
  // These marks are too long for leaves.
  var first = Loader.new(), second = Loader.new()
  for letter in ["A", "C", "E"] { first.add(letter.repeat(300), 1) }
  for letter in ["C", "E", "F"] { second.add(letter.repeat(300), 1) }
  expect_resumes(first.finish(), second.finish())
}

test "a cursor resumes in an index whose changes have the same 64-bit SipHash" {
  var index = Index.new(), other = Index.new()
  index.put([0x32, 0xc7, 0x64, 0x46, 0x0a, 0xac, 0x51, 0x81], 1)
  other.put([0xf2, 0xfb, 0xd2, 0x5e, 0x97, 0x74, 0xff, 0x98], 1)
  expect_resumes(toggled(index, ["A", "B", "C"]), toggled(other, ["A", "B", "C"]))
}
