// Relabels many similar marks, beside a plain sorted list and beside the calls that it replaces.

import random
import shelfmark { Cursor, Full, Index, Range }
import ./support/marks { similar_marks }
import ./support/pair { Pair }
import ./support/scans { scan }

// Half of the marks have books, so any of the four outcomes can come up.
test "a crowded index agrees with a sorted list as its books are relabelled" (seed: u64) {
  var rng = random.new(seed), pair = Pair {}, cursor = Cursor.new()
  var marks = similar_marks(edit rng, 300)
  rng.shuffle(edit marks)
  for i, mark in marks[..marks.size / 2] { pair.put(mark, u32(i)) }
  for mark in marks { pair.relabel(mark, marks[rng.below(marks.size)]) }

  expect scan(pair.index).books == pair.shelf.books
  for number, book in pair.shelf.books {
    expect pair.index.get(book.mark) == book.location and pair.index.position(book.mark) == number
    expect cursor.jump(pair.index, number) == book.location and cursor.mark == book.mark
  }

  prefix = marks[0][..marks[0].size / 2]
  under = pair.shelf.books.count(book => book.mark.starts_with(prefix))
  expect pair.index.count(Range.prefix(prefix)) == under
}

// The index is filled until it refuses marks, so that only some relabellings have room.
test "a relabelling has room just when its arrival would, and harms no book" (seed: u64) {
  var rng = random.new(seed), index = Index.new(max_bytes: rng.between(100, 3000))
  var marks = similar_marks(edit rng, 200)
  rng.shuffle(edit marks)
  for i, mark in marks {
    _ = index.put(mark, u32(i)) catch Full(_) { none }
  }

  for new_mark in marks.filter(mark => index.get(mark) is none).first_items(30) {
    before = scan(index).books
    book = rng.choice(before) else return
    var twin = copy index
    twin.remove(book.mark)
    _ = twin.put(new_mark, book.location) catch Full(_) {
      expect index.relabel(book.mark, new_mark) fails Full { .. }
      expect scan(index).books == before
      continue
    }

    expect index.relabel(book.mark, new_mark) == book.location
    after = scan(index).books
    expect after == scan(twin).books and index.memory() == twin.memory()
    expect after.filter(other => other.mark != new_mark) == before.filter(other => other != book)
  }
}
