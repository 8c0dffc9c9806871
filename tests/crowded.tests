// Runs the index beside a plain sorted list, with enough similar marks that leaves are cut, joined
// and moved up and down.

import random
import shelfmark { Cursor, Loader, Range }
import ./support/marks { similar_marks }
import ./support/pair { Pair }
import ./support/plain { Book, Shelf }

// Takes a few steps one way, and then some back, which may run off either end.
fn expect_scan(pair: Pair, take cursor: Cursor, books: [Book], first: Int, step: Int) {
  var walker = take cursor, next = first, taken = 0
  for direction in [step, -step] {
    for _ in 0..6 {
      found = if direction > 0 { walker.next(pair.index) } else { walker.previous(pair.index) }
      expect found == books.get(next)?.location
      book = books.get(next) else break
      expect walker.mark == book.mark
      next += direction
      taken += 1
    }

    if taken == 0 { return }
    next -= 2 * direction
  }
}

test "a crowded index agrees with a sorted list as it drains and fills" (seed: u64) {
  set_time_limit(120s)
  var rng = random.new(seed), loader = Loader.new(), shelf = Shelf {}
  marks = similar_marks(edit rng, 300)
  for i, mark in marks {
    loader.add(mark, u32(i))
    shelf.books.push(Book { mark, location: u32(i) })
  }

  var pair = Pair { index: loader.finish(), shelf }
  for arrives in [false, true] {
    var order = copy marks
    rng.shuffle(edit order)
    for i, mark in order {
      if arrives { pair.put(mark, u32(i)) } else { pair.remove(mark) }
      if i % 8 != 0 { continue }

      probe = marks[rng.below(marks.size)]
      books = pair.shelf.books[..]
      expect pair.index.get(probe) == pair.shelf.get(probe) and pair.index.size() == books.size
      expect pair.index.position(probe) == pair.shelf.position(probe)

      var sought = Cursor.new()
      sought.seek(probe)
      expect_scan(pair, sought, books, books.count(book => book.mark < probe), 1)
      expect_scan(pair, sought, books, books.count(book => book.mark <= probe) - 1, -1)

      prefix = probe[..rng.between(0, probe.size)]
      under = books.filter(book => book.mark.starts_with(prefix))
      expect pair.index.count(Range.prefix(prefix)) == under.size
      expect_scan(pair, Cursor.new(Range.prefix(prefix)), under, 0, 1)
      expect_scan(pair, Cursor.new(Range.prefix(prefix)), under, under.size - 1, -1)
    }
  }
}
