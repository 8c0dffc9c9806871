// Counts, numbers and withdraws stretches of shelf, beside a plain sorted list.

import shelfmark { Cursor, Index, Range }
import ./support/marks { Mark, near }
import ./support/pair { Changes, Pair }
import ./support/spans { Span }

test "counts and positions agree with a sorted list" (changes: Changes, span: Span, probe: Mark) {
  pair = Pair.after(changes)
  expect pair.index.count(span.range()) == span.select(pair.shelf.books).size
  for number, book in pair.shelf.books { expect pair.index.position(book.mark) == number }
  for mark in near(probe.bytes()) {
    expect pair.index.position(mark) == pair.shelf.position(mark)
  }
}

test "jumps agree with a sorted list" (changes: Changes, span: Span) {
  pair = Pair.after(changes)
  for covered in [span, :all] {
    books = covered.select(pair.shelf.books)
    var cursor = Cursor.new(covered.range())
    for number, book in books {
      expect cursor.jump(pair.index, number) == book.location and cursor.mark == book.mark
    }

    expect cursor.jump(pair.index, books.size) is none
  }
}

// This is README.md's example.
fn divide(index: Index, range: Range, robot_count: Size) -> List<Range> {
  count = index.count(range)
  var cursor = Cursor.new(range), shares = List<Range>()
  for robot in 0..robot_count {
    (first, end) = (count * robot / robot_count, count * (robot + 1) / robot_count)
    if first == end { continue }  // There are more robots than books.

    _ = cursor.jump(index, first)
    first_mark = copy cursor.mark
    _ = cursor.jump(index, end - 1)
    shares.push(Range.between(first_mark, cursor.mark))
  }

  shares
}

type RobotCount = Int where 1 <= it <= 20

test "a range is divided evenly among robots" (changes: Changes, span: Span, robots: RobotCount) {
  pair = Pair.after(changes)
  books = span.select(pair.shelf.books)
  shares = divide(pair.index, span.range(), robots)
    .map(share => pair.shelf.books.filter(book => share.has(book.mark)))
  expect shares.flat_map(share => share) == books and shares.size == min(robots, books.size)
  expect shares.all(share => share.size - books.size / robots is 0 | 1)
}
