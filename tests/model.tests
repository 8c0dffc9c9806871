// Runs the index beside a plain sorted list.

import shelfmark { Index }
import ./marks { Mark, Run, near }
import ./plain { Shelf }

pub type Change = put(Mark, u32) | put_run(Run)
pub type Changes = List<Change> where it.size <= 12

pub data Pair { index: Index = Index.new(), shelf: Shelf = Shelf {} }

pub fn Pair.put(edit self, mark: [u8], location: u32) {
  expect @index.put(mark, location) == @shelf.put(mark, location)
}

pub fn Pair.apply(edit self, change: Change) {
  match change {
    :put(mark, location) => @put(mark.bytes(), location)
    :put_run(run) => for i, mark in run.marks() { @put(mark, u32(i)) }
  }

  expect @index.size() == @shelf.books.size
}

pub fn Pair.after(changes: [Change]) -> Pair {
  var pair = Pair {}
  for change in changes { pair.apply(change) }
  pair
}

test "lookups agree with a sorted list" (changes: Changes, probe: Mark) {
  pair = Pair.after(changes)
  for book in pair.shelf.books { expect pair.index.get(book.mark) == book.location }
  for mark in near(probe.bytes()) { expect pair.index.get(mark) == pair.shelf.get(mark) }
}
