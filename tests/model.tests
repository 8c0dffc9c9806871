// Runs the index beside a plain sorted list.

import shelfmark { Index }
import ./marks { Mark, Run, near }
import ./plain { Shelf }

// `remove_shelved` and `thin` pick among the books that are there.
pub type Change =
  | put(Mark, u32)
  | put_run(Run)
  | remove(Mark)
  | remove_run(Run)
  | remove_shelved(u8)
  | thin(u8)
  | compact

pub type Changes = List<Change> where it.size <= 12

pub data Pair { index: Index = Index.new(), shelf: Shelf = Shelf {} }

pub fn Pair.put(edit self, mark: [u8], location: u32) {
  expect @index.put(mark, location) == @shelf.put(mark, location)
}

pub fn Pair.remove(edit self, mark: [u8]) {
  expect @index.remove(mark) == @shelf.remove(mark)
  expect @index.get(mark) is none
}

pub fn Pair.apply(edit self, change: Change) {
  match change {
    :put(mark, location) => @put(mark.bytes(), location)
    :put_run(run) => for i, mark in run.marks() { @put(mark, u32(i)) }
    :remove(mark) => @remove(mark.bytes())
    :remove_run(run) => for mark in run.marks() { @remove(mark) }
    :remove_shelved(pick) => if not @shelf.books.is_empty() {
      @remove(copy @shelf.books[Int(pick) % @shelf.books.size].mark)
    }
    :thin(gap) => for i, book in copy @shelf.books {
      if i % (Int(gap) + 2) != 0 { @remove(book.mark) }
    }
    :compact => @index.compact()
  }

  expect @index.size() == @shelf.books.size
}

pub fn Pair.after(changes: [Change]) -> Pair {
  var pair = Pair {}
  for change in changes { pair.apply(change) }
  pair
}

test "lookups agree with a sorted list" (changes: Changes, probe: Mark) {
  pair = Pair.after(changes)
  for book in pair.shelf.books { expect pair.index.get(book.mark) == book.location }
  for mark in near(probe.bytes()) { expect pair.index.get(mark) == pair.shelf.get(mark) }
}
