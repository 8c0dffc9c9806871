// What a leaf's bytes mean. The claims in leaf.stet are stated in these terms, which share no code
// with it.

part of leaf

// `rest` is the part of its mark past the leaf's depth.
pub spec data Book { rest: List<u8>, tag: u8, location: u32 }

// Both have at least `size` bytes, and those are the same.
pub spec fn agree(a: [u8], b: [u8], size: Int) -> Bool {
  0 <= size <= a.size and size <= b.size and (every k in 0..size { a[k] == b[k] })
}

// The two agree up to `at`, and there the second rises above the first, or goes on without it.
pub spec fn rises_at(low: [u8], high: [u8], at: Int) -> Bool {
  agree(low, high, at) and at < high.size and (at == low.size or low[at] < high[at])
}

// Whether these bytes start with a leaf of exactly these books, in rising order.
pub spec fn packs(bytes: [u8], books: [Book]) -> Bool {
  1 <= books.size <= max_count
    and count_in(bytes) == books.size
    and size_in(bytes) <= bytes.size
    and start_in(bytes, 0) == 0
    and shared_in(bytes, 0) == 0
    and (every slot in 0..books.size { has_book(bytes, slot, books[slot]) })
    and (every slot in 1..books.size {
      rises_at(books[slot - 1].rest, books[slot].rest, shared_in(bytes, slot))
    })
}

spec fn has_book(bytes: [u8], slot: Int, book: Book) -> Bool {
  shared = shared_in(bytes, slot)
  record = record_in(bytes, slot)
  shared < book.rest.size <= start_in(bytes, slot + 1) <= start_in(bytes, count_in(bytes))
    and start_in(bytes, slot + 1) == start_in(bytes, slot) + book.rest.size - shared
    and tag_in(bytes, slot) == book.tag
    and (every k in shared..book.rest.size { book.rest[k] == byte_in(bytes, record + k - shared) })
    and number_in(bytes, record + book.rest.size - shared) == book.location
}

// Whether `rest` comes after the book before this slot, and has `shared` bytes in common with it.
pub spec fn follows(books: [Book], slot: Int, rest: [u8], shared: Int) -> Bool {
  if slot == 0 { return shared == 0 }
  0 < slot <= books.size and rises_at(books[slot - 1].rest, rest, shared)
}

// Whether `rest` belongs at this spot: after one book, and at or before the next.
pub spec fn is_spot(books: [Book], rest: [u8], spot: Spot) -> Bool {
  if rest.is_empty() or not follows(books, spot.slot, rest, spot.shared) { return false }
  if spot.slot == books.size { return spot.overlap == 0 and not spot.is_exact }

  next = books[spot.slot].rest
  common = spot.shared + spot.overlap
  if spot.is_exact { return rest == next and common == rest.size }
  rises_at(rest, next, common)
    or (spot.overlap == 0 and any fork in 0..spot.shared { rises_at(rest, next, fork) })
}

// The books that the bytes spell. If they pack any books, it's these.
pub spec fn books_in(bytes: [u8]) -> List<Book> {
  opaque

  claim result.size == count_in(bytes)

  range_list(0, count_in(bytes)).map(slot => book_in(bytes, slot))
}

spec fn book_in(bytes: [u8], slot: Int) -> Book {
  decreases slot

  earlier: List<u8> = if slot <= 0 { [] } else { book_in(bytes, slot - 1).rest }
  end = record_in(bytes, slot + 1) - location_size
  tail = range_list(record_in(bytes, slot), end).map(at => byte_in(bytes, at))
  Book {
    rest: earlier[..min(shared_in(bytes, slot), earlier.size)] + tail,
    tag: tag_in(bytes, slot),
    location: number_in(bytes, end),
  }
}

pub spec fn View.books(self) -> List<Book> { books_in(@bytes) }

pub spec fn View.is_sound(self) -> Bool { packs(@bytes, @books()) }

spec fn byte_in(bytes: [u8], at: Int) -> u8 {
  if 0 <= at < bytes.size { bytes[at] } else { 0 }
}

spec fn number_in(bytes: [u8], at: Int) -> u32 {
  if 0 <= at <= bytes.size - location_size { bytes.load_le32(at) } else { 0 }
}

spec fn count_in(bytes: [u8]) -> Int { byte_in(bytes, 0) }
spec fn tag_in(bytes: [u8], slot: Int) -> u8 { byte_in(bytes, 2 + slot) }
spec fn shared_in(bytes: [u8], slot: Int) -> Int { byte_in(bytes, 2 + count_in(bytes) + slot) }
spec fn start_in(bytes: [u8], slot: Int) -> Int { byte_in(bytes, 2 + 2 * count_in(bytes) + slot) }

spec fn record_in(bytes: [u8], slot: Int) -> Int {
  3 + 3 * count_in(bytes) + 4 * slot + start_in(bytes, slot)
}

spec fn size_in(bytes: [u8]) -> Int { record_in(bytes, count_in(bytes)) }
