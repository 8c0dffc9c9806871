// Lemmas for reading a leaf.

part of leaf

proof fn packs_only(bytes: [u8], books: [Book]) {
  require packs(bytes, books)
  claim books_in(bytes) == books

  prove every slot in 0..books.size { book_in(bytes, slot) == books[slot] } by {
    spells_book(bytes, books, slot)
  }

  unfold books_in(bytes)
}

proof fn spells_book(bytes: [u8], books: [Book], slot: Int) {
  require packs(bytes, books), 0 <= slot < books.size
  claim book_in(bytes, slot) == books[slot]
  decreases slot

  if slot > 0 { spells_book(bytes, books, slot - 1) }
  prove has_book(bytes, slot, books[slot])
  prove book_in(bytes, slot).rest == books[slot].rest
}

// Two marks agree as far as every mark between them shares.
proof fn shares_between(bytes: [u8], books: [Book], low: Int, high: Int, size: Int) {
  require packs(bytes, books), 0 <= low <= high < books.size, 0 <= size <= books[high].rest.size
  require every slot in low + 1..high + 1 { shared_in(bytes, slot) >= size }
  claim agree(books[low].rest, books[high].rest, size)
  decreases high - low

  if low < high {
    prove rises_at(books[high - 1].rest, books[high].rest, shared_in(bytes, high))
    shares_between(bytes, books, low, high - 1, size)
  }
}

proof fn rising_is_less(low: [u8], high: [u8], at: Int) {
  require rises_at(low, high, at)
  claim low < high

  less_past(low, high, at)
}

proof fn in_order(bytes: [u8], books: [Book], low: Int, high: Int) {
  require packs(bytes, books), 0 <= low < high < books.size
  claim books[low].rest < books[high].rest
  decreases high - low

  rising_is_less(books[high - 1].rest, books[high].rest, shared_in(bytes, high))
  if low < high - 1 { in_order(bytes, books, low, high - 1) }
}

// A mark that shares more with its neighbor than `rest` does is less than `rest` in the same way.
proof fn skips(bytes: [u8], books: [Book], low: Int, high: Int, rest: [u8], shared: Int) {
  require packs(bytes, books), 0 <= low <= high <= books.size, follows(books, low, rest, shared)
  require every slot in low..high { shared_in(bytes, slot) > shared }
  claim follows(books, high, rest, shared)
  decreases high - low

  if low < high {
    skips(bytes, books, low, high - 1, rest, shared)
    prove shared_in(bytes, high - 1) > shared
    prove rises_at(books[high - 2].rest, books[high - 1].rest, shared_in(bytes, high - 1))
  }
}
