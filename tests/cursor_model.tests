// Runs cursors beside a plain sorted list, while books come and go.

import random
import shelfmark { Cursor, Index, Range }
import ./support/marks { Mark }
import ./support/pair { Change, Changes, Pair }
import ./support/plain { Book }
import ./support/scans { scan, step }
import ./support/spans { Span }

test "scans agree with a sorted list" (changes: Changes, span: Span) {
  pair = Pair.after(changes)
  for scanned in [span, :all] {
    expected = scanned.select(pair.shelf.books)
    expect scan(pair.index, scanned.range()).books == expected
    expect scan(pair.index, scanned.range(), forward: false).books == expected.reversed()
  }
}

// A cursor in the plainest terms: a mark, and whether the next step may return it.
type Finger { mark: List<u8>? = none, inclusive: Bool = false }

fn Finger.step(edit self, books: [Book], forward: Bool) -> Book? {
  beyond = books.filter(book => {
    mark = @mark else return true
    if book.mark == mark { @inclusive } else { (book.mark > mark) == forward }
  })

  book = try (if forward { beyond.first() } else { beyond.last() })
  self = Finger { mark: book.mark }
  book
}

fn Finger.jump(edit self, books: [Book], number: Int) -> u32? {
  book = try books.get(number)
  self = Finger { mark: book.mark }
  book.location
}

type Steps = Int where 1 <= it <= 5

type Action =
  | change(Change)
  | seek(Mark)
  | walk(Bool, Steps)
  | jump(u16)
  | remove_current
  | relabel_current(Mark)

type Actions = List<Action> where it.size <= 20

test "a cursor agrees with a finger on a sorted list" (start: Changes, span: Span, all: Actions) {
  var pair = Pair.after(start), cursor = Cursor.new(span.range()), finger = Finger {}
  for action in all {
    match action {
      :change(change) => pair.apply(change)
      :seek(mark) => {
        cursor.seek(mark.bytes())
        finger = Finger { mark: mark.bytes(), inclusive: true }
      }
      :walk(forward, steps) => {
        books = span.select(pair.shelf.books)
        for _ in 0..steps {
          expect step(edit cursor, pair.index, forward) == finger.step(books, forward)
        }
      }
      :jump(pick) => {
        // The number may be just outside the range, at either end.
        books = span.select(pair.shelf.books)
        number = Int(pick) % (books.size + 2) - 1
        expect cursor.jump(pair.index, number) == finger.jump(books, number)
        expect cursor.mark == (finger.mark else [])
      }
      :remove_current => pair.remove(cursor.mark)
      :relabel_current(mark) => pair.relabel(cursor.mark, mark.bytes())
    }
  }
}

test "no cursor repeats or skips a book that stayed" (seed: u64, widest: u8) {
  var rng = random.new(seed), index = Index.new()
  marks = List.filled_by(300, _ => List.filled_by(rng.below(5), _ => u8(rng.between(0, widest))))
  var stayed = Set.of(marks[..150])
  for mark in stayed { index.put(mark, 1) }

  // Two cursors go each way. They take turns at random, among arrivals and withdrawals.
  var cursors = List.filled(4, Cursor.new()), seen = List.filled(4, List<List<u8>>())
  var walking: List<Int> = [0, 1, 2, 3]
  while rng.choice(walking) is some(n) {
    mark = marks[rng.below(marks.size)]
    match rng.below(8) {
      0 => index.put(mark, 1)
      1 => {
        index.remove(mark)
        _ = stayed.swap_remove(mark)
      }
      2 if mark.size >= 2 => {
        index.remove_range(Range.prefix(mark))
        stayed.retain(other => not other.starts_with(mark))
      }
      else => if step(edit cursors[n], index, n < 2) is some(book) {
        expect index.get(book.mark) is not none
        seen[n].push(book.mark)
      } else {
        walking.retain(other => other != n)
      }
    }
  }

  for n, walked in seen {
    expect Set.of(walked).size == walked.size and Set.of(walked).has_all(stayed)
    expect (if n < 2 { walked } else { walked.reversed() }).is_sorted()
  }
}
