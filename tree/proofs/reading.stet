// Lemmas for reading a leaf.

part of leaf

proof fn packs_only(bytes: [u8], books: [Book]) {
  require packs(bytes, books)
  claim books_in(bytes) == books

  prove every slot in 0..books.size { book_in(bytes, slot) == books[slot] }
}

// Two marks agree as far as every mark between them shares.
proof fn shares_between(bytes: [u8], books: [Book], low: Int, high: Int, size: Int) {
  require packs(bytes, books), 0 <= low <= high < books.size, 0 <= size <= books[high].rest.size
  require every slot in low + 1..high + 1 { shared_in(bytes, slot) >= size }
  claim agree(books[low].rest, books[high].rest, size)
  decreases high - low

  if low < high { shares_between(bytes, books, low, high - 1, size) }
}

proof fn rising_is_less(low: [u8], high: [u8], at: Int) {
  require rises_at(low, high, at)
  claim low < high
}

proof fn in_order(bytes: [u8], books: [Book], low: Int, high: Int) {
  require packs(bytes, books), 0 <= low < high < books.size
  claim books[low].rest < books[high].rest
  decreases high - low

  rising_is_less(books[high - 1].rest, books[high].rest, shared_in(bytes, high))
  if low < high - 1 { in_order(bytes, books, low, high - 1) }
}

// A mark that shares more with its neighbor than `rest` does is less than `rest` in the same way.
proof fn skips(bytes: [u8], books: [Book], low: Int, high: Int, rest: [u8], shared: Int) {
  require packs(bytes, books), 0 <= low <= high <= books.size, follows(books, low, rest, shared)
  require every slot in low..high { shared_in(bytes, slot) > shared }
  claim follows(books, high, rest, shared)
  decreases high - low

  if low < high { skips(bytes, books, low, high - 1, rest, shared) }
}

// A spot parts the books that are less than a mark from the others.
pub proof fn spot_parts(view: View, rest: [u8], spot: Spot) {
  spec books = view.books()

  require view.is_sound(), is_spot(books, rest, spot)

  claim spot.slot <= books.size
  claim every k in 0..books.size {
    (books[k].rest < rest) == (k < spot.slot)
      and (books[k].rest == rest) == (spot.is_exact and k == spot.slot)
  } by {
    if k < spot.slot {
      rising_is_less(books[spot.slot - 1].rest, rest, spot.shared)
      if k < spot.slot - 1 { in_order(view.bytes, books, k, spot.slot - 1) }
    }
  }

  claim spot.slot == books.size or agree(books[spot.slot].rest, rest, view.shared(spot.slot))
}
