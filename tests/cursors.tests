// Cursors that walk and seek in one index, while its books come and go.

import random
import shelfmark { Cursor, Index, Range }
import ./support/indexes { index_of }
import ./support/marks { Mark, padded, similar_marks }
import ./support/pair { Change, Changes, Pair }
import ./support/plain { Book }
import ./support/scans { scan, scan_on, step }
import ./support/spans { Span }

fn next_mark(edit cursor: Cursor, index: Index) -> Text {
  if cursor.next(index) is none { "none" } else { cursor.mark.utf8_lossy() }
}

fn previous_mark(edit cursor: Cursor, index: Index) -> Text {
  if cursor.previous(index) is none { "none" } else { cursor.mark.utf8_lossy() }
}

test "a cursor walks a range or a prefix" {
  index = index_of(["QB1", "QA76", "Q", "QA", "QA76 K53", "QA9", ""])
  expect scan(index).marks() == ["", "Q", "QA", "QA76", "QA76 K53", "QA9", "QB1"]
  expect scan(index, Range.prefix("QA7")).marks() == ["QA76", "QA76 K53"]
  expect scan(index, Range.between("QA", "QA76")).marks() == ["QA", "QA76"]
  expect scan(index, Range.between("QB", "QA")).marks() == []
  expect scan(Index.new()).marks() == []
}

test "a cursor turns around without repeating its last book" {
  index = index_of(["A", "B", "C"])
  var cursor = Cursor.new()
  expect previous_mark(edit cursor, index) == "C"
  expect previous_mark(edit cursor, index) == "B"
  expect next_mark(edit cursor, index) == "C"
  expect next_mark(edit cursor, index) == "none"
  expect previous_mark(edit cursor, index) == "B"
}

test "a cursor that has run off the end only returns its last book again after a seek" {
  index = index_of(["QA1"])
  var cursor = Cursor.new(Range.prefix("QA"))
  expect cursor.next(index) == 1 and cursor.next(index) is none and cursor.previous(index) is none
  cursor.seek("QA1")
  expect cursor.previous(index) == 1
}

test "a seek outside the range starts from its edge" {
  index = index_of(["A", "B1", "B2", "C"])
  var cursor = Cursor.new(Range.prefix("B"))
  cursor.seek("A")
  expect previous_mark(edit cursor, index) == "none"
  expect next_mark(edit cursor, index) == "B1"
  cursor.seek("C")
  expect next_mark(edit cursor, index) == "none"
  expect previous_mark(edit cursor, index) == "B2"
  cursor.seek("B2")
  expect previous_mark(edit cursor, index) == "B2"
}

test "a cursor resumes from its last mark, even if that book has gone" {
  var index = index_of(["A", "B", "C", "D"]), cursor = Cursor.new()
  cursor.seek("B")
  expect next_mark(edit cursor, index) == "B"
  index.remove("B")
  index.remove("C")
  index.put("AA", 7)
  index.put("BB", 8)
  expect scan_on(cursor, index).marks() == ["BB", "D"]
}

test "a cursor sees a move, and a book that arrives after it ran out" {
  var index = index_of(["A", "B"]), cursor = Cursor.new()
  _ = cursor.next(index)
  index.put("B", 99)
  expect cursor.next(index) == 99
  expect cursor.next(index) is none
  index.put("C", 1)
  expect scan_on(cursor, index).marks() == ["C"]
}

test "a cursor and its copy each resume from their own mark" {
  var index = index_of(["A", "B", "C", "D"]), cursor = Cursor.new()
  expect cursor.next(index) == 1 and cursor.next(index) == 2
  var other = copy cursor
  expect cursor.next(index) == 3 and cursor.next(index) == 4
  index.remove("C")
  index.compact()
  expect other.next(index) == 4 and cursor.previous(index) == 2
}

test "a cursor carries on when a withdrawal compacts the index" {
  var index = Index.new(), cursor = Cursor.new(), compactions = 0
  for n in 0..200 { index.put(padded(n, 1000), u32(n)) }
  for n in 0..200 {
    expect cursor.next(index) == u32(n) and cursor.mark == padded(n, 1000).bytes
    index.remove(cursor.mark)
    compactions += Int(index.memory().free == 0)
  }

  expect compactions > 0 and cursor.next(index) is none
}

test "scans agree with a sorted list" (changes: Changes, span: Span) {
  pair = Pair.after(changes)
  for scanned in [span, :all] {
    expected = scanned.select(pair.shelf.books)
    expect scan(pair.index, scanned.range()).books == expected
    expect scan(pair.index, scanned.range(), forward: false).books == expected.reversed()
  }
}

// A cursor in the plainest terms: a mark, and whether the next step may return it.
type Finger { mark: List<u8>? = none, inclusive: Bool = false }

fn Finger.step(edit self, books: [Book], forward: Bool) -> Book? {
  beyond = books.filter(book => {
    mark = @mark else return true
    if book.mark == mark { @inclusive } else { (book.mark > mark) == forward }
  })

  book = try (if forward { beyond.first() } else { beyond.last() })
  self = Finger { mark: book.mark }
  book
}

fn Finger.jump(edit self, books: [Book], number: Int) -> u32? {
  book = try books.get(number)
  self = Finger { mark: book.mark }
  book.location
}

type Steps = Int where 1 <= it <= 5

type Action =
  | change(Change)
  | seek(Mark)
  | walk(Bool, Steps)
  | jump(u16)
  | remove_current
  | relabel_current(Mark)

type Actions = List<Action> where it.size <= 20

test "a cursor agrees with a finger on a sorted list" (start: Changes, span: Span, all: Actions) {
  var pair = Pair.after(start), cursor = Cursor.new(span.range()), finger = Finger {}
  for action in all {
    match action {
      :change(change) => pair.apply(change)
      :seek(mark) => {
        cursor.seek(mark.bytes())
        finger = Finger { mark: mark.bytes(), inclusive: true }
      }
      :walk(forward, steps) => {
        books = span.select(pair.shelf.books)
        for _ in 0..steps {
          expect step(edit cursor, pair.index, forward) == finger.step(books, forward)
        }
      }
      :jump(pick) => {
        // The number may be just outside the range, at either end.
        books = span.select(pair.shelf.books)
        number = Int(pick) % (books.size + 2) - 1
        expect cursor.jump(pair.index, number) == finger.jump(books, number)
        expect cursor.mark == (finger.mark else [])
      }
      :remove_current => pair.remove(cursor.mark)
      :relabel_current(mark) => pair.relabel(cursor.mark, mark.bytes())
    }
  }
}

test "no cursor repeats or skips a book that stayed" (seed: u64, widest: u8) {
  var rng = random.new(seed), index = Index.new()
  marks = List.filled_by(300, _ => List.filled_by(rng.below(5), _ => u8(rng.between(0, widest))))
  var stayed = Set.of(marks[..150])
  for mark in stayed { index.put(mark, 1) }

  // Two cursors go each way. They take turns at random, among arrivals and withdrawals.
  var cursors = List.filled(4, Cursor.new()), seen = List.filled(4, List<List<u8>>())
  var walking: List<Int> = [0, 1, 2, 3]
  while rng.choice(walking) is some(n) {
    mark = marks[rng.below(marks.size)]
    match rng.below(8) {
      0 => index.put(mark, 1)
      1 => {
        index.remove(mark)
        _ = stayed.swap_remove(mark)
      }
      2 if mark.size >= 2 => {
        index.remove_range(Range.prefix(mark))
        stayed.retain(other => not other.starts_with(mark))
      }
      else => if step(edit cursors[n], index, n < 2) is some(book) {
        expect index.get(book.mark) is not none
        seen[n].push(book.mark)
      } else {
        walking.retain(other => other != n)
      }
    }
  }

  for n, walked in seen {
    expect Set.of(walked).size == walked.size and Set.of(walked).has_all(stayed)
    expect (if n < 2 { walked } else { walked.reversed() }).is_sorted()
  }
}

// A move is the one change after which a cursor keeps the place that it saved.
test "a cursor finds each book where it is now, while books only move" (seed: u64, forward: Bool) {
  var rng = random.new(seed), pair = Pair {}, cursor = Cursor.new()
  var marks = similar_marks(edit rng, 150)
  if not forward { marks.reverse() }
  for mark in marks { pair.put(mark, 0) }
  for i, mark in marks {
    found = if forward { cursor.next(pair.index) } else { cursor.previous(pair.index) }
    expect found == pair.shelf.get(mark) and cursor.mark == mark
    for moved in [i, (i + 1) % marks.size, rng.below(marks.size)] {
      pair.put(marks[moved], u32(rng.below(1 << 32)))
    }
  }
}
