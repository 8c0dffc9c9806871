// Ways to make an index for a test.

import shelfmark { Index, Loader, MaxBytes, most_bytes }
import ./scans { scan }

// The first mark is at location 1, the second at 2, and so on. To be loaded, they have to rise.
pub fn index_of(marks: [[u8]], is_loaded: Bool = false, max_bytes: MaxBytes = most_bytes) -> Index {
  if is_loaded {
    var loader = Loader.new(max_bytes)
    for i, mark in marks { loader.add(mark, u32(i + 1)) }
    return loader.finish()
  }

  var index = Index.new(max_bytes)
  for i, mark in marks { index.put(mark, u32(i + 1)) }
  index
}

// Several of these are prefixes of others.
pub const eight_marks: List<Text> = [
  "", "QA", "QA76", "QA76 K53", "QA76 K53 c2", "QA9", "QB44", "R",
]

pub fn eight_books(is_loaded: Bool) -> Index {
  index_of(eight_marks.map(mark => mark.bytes), is_loaded)
}

// A fresh load of the same books.
pub fn reloaded(index: Index) -> Index {
  var loader = Loader.new()
  for book in scan(index).books { loader.add(book.mark, book.location) }
  loader.finish()
}
