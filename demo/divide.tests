// README.md shows divide.stet, and test/readme.sh checks that the two are the same.

import /tests/support/pair { Changes, Pair }
import /tests/support/spans { Span }

type RobotCount = Int where 1 <= it <= 20

test "a range is divided evenly among robots" (changes: Changes, span: Span, robots: RobotCount) {
  pair = Pair.after(changes)
  books = span.select(pair.shelf.books)
  shares = divide(pair.index, span.range(), robots)
    .map(share => pair.shelf.books.filter(book => share.has(book.mark)))
  expect shares.flat_map(share => share) == books and shares.size == min(robots, books.size)
  expect shares.all(share => share.size - books.size / robots is 0 | 1)
}
