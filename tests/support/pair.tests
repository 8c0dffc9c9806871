// Runs the index beside a plain sorted list.

import shelfmark { Index, Range, Taken }
import ./marks { Mark, Run }
import ./plain { Book, Shelf }
import ./spans { Span }

// `remove_shelved`, `remove_between`, `thin` and `relabel_shelved` pick among the books that are
// there.
pub type Change =
  | put(Mark, u32)
  | put_run(Run)
  | remove(Mark)
  | remove_run(Run)
  | remove_shelved(u8)
  | remove_span(Span)
  | remove_between(u16, u16)
  | thin(u8)
  | relabel(Mark, Mark)
  | relabel_shelved(u8, Mark)
  | compact

pub type Changes = List<Change> where it.size <= 12

pub data Pair { index: Index = Index.new(), shelf: Shelf = Shelf {} }

pub fn Pair.put(edit self, mark: [u8], location: u32) {
  expect @index.put(mark, location) == @shelf.put(mark, location)
}

pub fn Pair.remove(edit self, mark: [u8]) {
  expect @index.remove(mark) == @shelf.remove(mark)
  expect @index.get(mark) is none
}

// The list withdraws each of the range's books in turn.
pub fn Pair.remove_range(edit self, range: Range, books: [Book]) {
  expect @index.remove_range(range) == books.size
  for book in books {
    expect @shelf.remove(book.mark) == book.location and @index.get(book.mark) is none
  }
}

pub fn Pair.relabel(edit self, old_mark: [u8], new_mark: [u8]) {
  expected = @shelf.relabel(old_mark, new_mark) catch clash {
    expect @index.relabel(old_mark, new_mark) fails Taken { location: clash.location }
    return
  }

  expect @index.relabel(old_mark, new_mark) == expected
  for mark in [old_mark, new_mark] { expect @index.get(mark) == @shelf.get(mark) }
}

pub fn Pair.apply(edit self, change: Change) {
  match change {
    :put(mark, location) => @put(mark.bytes(), location)
    :put_run(run) => for i, mark in run.marks() { @put(mark, u32(i)) }
    :remove(mark) => @remove(mark.bytes())
    :remove_run(run) => for mark in run.marks() { @remove(mark) }
    :remove_shelved(pick) => if not @shelf.books.is_empty() {
      @remove(copy @shelf.books[Int(pick) % @shelf.books.size].mark)
    }
    :remove_span(span) => @remove_range(span.range(), span.select(@shelf.books))
    :remove_between(a, b) => if not @shelf.books.is_empty() {
      (one, other) = (Int(a) % @shelf.books.size, Int(b) % @shelf.books.size)
      books = copy @shelf.books[min(one, other)..max(one, other) + 1]
      @remove_range(Range.between(books[0].mark, books[books.size - 1].mark), books)
    }
    :thin(gap) => for i, book in copy @shelf.books {
      if i % (Int(gap) + 2) != 0 { @remove(book.mark) }
    }
    :relabel(old_mark, new_mark) => @relabel(old_mark.bytes(), new_mark.bytes())
    :relabel_shelved(pick, new_mark) => if not @shelf.books.is_empty() {
      @relabel(copy @shelf.books[Int(pick) % @shelf.books.size].mark, new_mark.bytes())
    }
    :compact => @index.compact()
  }

  expect @index.size() == @shelf.books.size
}

pub fn Pair.after(changes: [Change]) -> Pair {
  var pair = Pair {}
  for change in changes { pair.apply(change) }
  pair
}
