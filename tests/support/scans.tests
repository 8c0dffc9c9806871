// Ways to read an index through a cursor.

import shelfmark { Cursor, Index, Range }
import ./plain { Book }

pub fn step(edit cursor: Cursor, index: Index, forward: Bool = true) -> Book? {
  location = try (if forward { cursor.next(index) } else { cursor.previous(index) })
  Book { mark: cursor.mark, location }
}

// The books that a cursor returned, in that order.
pub data Scan { books: List<Book> }

pub fn Scan.locations(self) -> List<u32> { @books.map(book => book.location) }

pub fn Scan.marks(self) -> List<Text> { @books.map(book => book.mark.utf8_lossy()) }

// Reads a cursor to its end. The caller's cursor stays where it is.
pub fn scan_on(take cursor: Cursor, index: Index, forward: Bool = true) -> Scan {
  var books = List<Book>()
  while step(edit cursor, index, forward) is some(book) { books.push(book) }
  Scan { books }
}

pub fn scan(index: Index, range: Range = Range.all(), forward: Bool = true) -> Scan {
  scan_on(Cursor.new(range), index, forward)
}
