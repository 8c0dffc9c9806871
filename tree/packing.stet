// What a leaf's bytes mean. The claims in leaf.stet are stated in these terms, which share no code
// with it.

part of leaf

// `rest` is the part of its mark past the leaf's depth.
pub spec data Book { rest: List<u8>, tag: u8, location: u32 }

// Both have at least `size` bytes, and those are the same.
pub spec fn agree(a: [u8], b: [u8], size: Int) -> Bool {
  0 <= size <= a.size and size <= b.size and (every k in 0..size { a[k] == b[k] })
}

// The two agree up to `at`, and there the second rises above the first, or goes on without it.
pub spec fn rises_at(low: [u8], high: [u8], at: Int) -> Bool {
  agree(low, high, at) and at < high.size and (at == low.size or low[at] < high[at])
}

// Whether these bytes start with a leaf of exactly these books, in rising order.
pub spec fn packs(bytes: [u8], books: [Book]) -> Bool {
  1 <= books.size <= max_count
    and count_in(bytes) == books.size
    and size_in(bytes) <= bytes.size
    and start_in(bytes, 0) == 0
    and shared_in(bytes, 0) == 0
    and (every slot in 0..books.size { has_book(bytes, slot, books[slot]) })
    and (every slot in 1..books.size {
      rises_at(books[slot - 1].rest, books[slot].rest, shared_in(bytes, slot))
    })
}

spec fn has_book(bytes: [u8], slot: Int, book: Book) -> Bool {
  shared = shared_in(bytes, slot)
  record = record_in(bytes, slot)
  shared < book.rest.size
    and start_in(bytes, slot + 1) <= start_in(bytes, count_in(bytes))
    and start_in(bytes, slot + 1) == start_in(bytes, slot) + book.rest.size - shared
    and tag_in(bytes, slot) == book.tag
    and (every k in shared..book.rest.size { book.rest[k] == byte_in(bytes, record + k - shared) })
    and number_in(bytes, record + book.rest.size - shared) == book.location
}

// Whether `rest` comes after the book before this slot, and has `shared` bytes in common with it.
pub spec fn follows(books: [Book], slot: Int, rest: [u8], shared: Int) -> Bool {
  if slot == 0 { return shared == 0 }
  0 < slot <= books.size and rises_at(books[slot - 1].rest, rest, shared)
}

// Whether `rest` belongs at this spot: after one book, and at or before the next.
pub spec fn is_spot(books: [Book], rest: [u8], spot: Spot) -> Bool {
  if rest.is_empty() or not follows(books, spot.slot, rest, spot.shared) { return false }
  if spot.slot == books.size { return spot.overlap == 0 and not spot.is_exact }

  next = books[spot.slot].rest
  common = spot.shared + spot.overlap
  if spot.is_exact { return rest == next and common == rest.size }
  rises_at(rest, next, common)
    or (spot.overlap == 0 and any fork in 0..spot.shared { rises_at(rest, next, fork) })
}

// Whether `rest` is a new mark that belongs at this spot, and that the leaf has room for.
spec fn can_take(bytes: [u8], books: [Book], spot: Spot, rest: [u8]) -> Bool {
  added = rest.size - spot.shared - spot.overlap
  is_spot(books, rest, spot)
    and not spot.is_exact
    and books.size < max_count
    and start_in(bytes, books.size) + added <= max_tails
}

pub spec fn with_book(books: [Book], slot: Int, book: Book) -> List<Book> {
  require 0 <= slot <= books.size

  books[..slot] + [book] + books[slot..]
}

// Nothing has changed past the first `size` bytes, and nor has the size of the leaf's block.
spec fn only_edits_leaf(before: [u8], after: [u8], size: Int) -> Bool {
  after.size == before.size
    and byte_in(after, 1) == byte_in(before, 1)
    and (every at in max(size, 0)..after.size { after[at] == before[at] })
}

// Whether a pile's entries and records are exactly these books, in rising order.
pub spec fn lists(entries: [Entry], records: [u8], books: [Book]) -> Bool {
  entries.size == books.size
    and records.size == record_of(entries, entries.size)
    and (every slot in 0..books.size { lists_book(entries, records, slot, books[slot]) })
    and (every slot in 1..books.size {
      rises_at(books[slot - 1].rest, books[slot].rest, entries[slot].shared - entries[0].shared)
    })
}

pub spec fn lists_book(entries: [Entry], records: [u8], slot: Int, book: Book) -> Bool {
  require 0 <= slot < entries.size

  shared = entries[slot].shared - entries[0].shared
  record = record_of(entries, slot)
  0 <= shared < book.rest.size
    and entries[slot].tail_size == book.rest.size - shared
    and record + entries[slot].tail_size + location_size <= records.size
    and entries[slot].tag == book.tag
    and (every k in shared..book.rest.size {
      book.rest[k] == byte_in(records, record + k - shared)
    })
    and number_in(records, record + entries[slot].tail_size) == book.location
}

// Where a slot's record starts in a pile.
pub spec fn record_of(entries: [Entry], slot: Int) -> Int {
  require 0 <= slot <= entries.size
  claim result >= location_size * slot

  if slot == 0 {
    0
  } else {
    record_of(entries, slot - 1) + entries[slot - 1].tail_size + location_size
  }
}

// The books that the bytes spell. If they pack any books, it's these.
pub spec fn books_in(bytes: [u8]) -> List<Book> {
  opaque

  claim result.size == count_in(bytes)

  range_list(0, count_in(bytes)).map(slot => book_in(bytes, slot))
}

spec fn book_in(bytes: [u8], slot: Int) -> Book {
  decreases slot

  earlier: List<u8> = if slot <= 0 { [] } else { book_in(bytes, slot - 1).rest }
  end = record_in(bytes, slot + 1) - location_size
  tail = range_list(record_in(bytes, slot), end).map(at => byte_in(bytes, at))
  Book {
    rest: earlier[..min(shared_in(bytes, slot), earlier.size)] + tail,
    tag: tag_in(bytes, slot),
    location: number_in(bytes, end),
  }
}

pub spec fn View.books(self) -> List<Book> { books_in(@bytes) }

pub spec fn View.is_sound(self) -> Bool { packs(@bytes, @books()) }

// Whether a pile's entry says what this slot does, for a leaf at this depth.
pub spec fn View.has_entry(self, slot: Int, depth: Int, entry: Entry) -> Bool {
  entry.tag == tag_in(@bytes, slot)
    and entry.shared == depth + shared_in(@bytes, slot)
    and entry.tail_size == start_in(@bytes, slot + 1) - start_in(@bytes, slot)
}

// What a view of the leaf has: its own bytes, and whatever follows them.
spec fn Leaf.window(self, arena: Arena) -> [u8] {
  if @at + reach <= arena.bytes.size { arena.bytes[@at..@at + reach] } else { [] }
}

pub spec fn Leaf.books(self, arena: Arena) -> List<Book> { books_in(@window(arena)) }

pub spec fn Leaf.block(self, arena: Arena) -> Block {
  Block { start: @at, end: @at + byte_in(arena.bytes, @at + 1) * unit_size }
}

// Whether the leaf has exactly these books, and all of it is inside its block.
pub spec fn Leaf.has(self, arena: Arena, books: [Book]) -> Bool {
  packs(@window(arena), books) and @at + size_in(@window(arena)) <= @block(arena).end
}

pub spec fn Leaf.is_sound(self, arena: Arena) -> Bool { @has(arena, @books(arena)) }

// The first `size` bytes of one leaf are now another's, apart from the size of its block.
spec fn has_moved(before: Arena, after: Arena, source: Leaf, target: Leaf, size: Int) -> Bool {
  after.only_changed_two(before, source.block(before), target.block(after))
    and (every k in 0..size {
      k == 1 or byte_in(after.bytes, target.at + k) == byte_in(before.bytes, source.at + k)
    })
}

// So the next call finds a leaf as the last one left it, with its books in order.
pub proof fn has_only(leaf: Leaf, arena: Arena, books: [Book]) {
  require leaf.has(arena, books)
  claim leaf.is_sound(arena), leaf.books(arena) == books
  claim every high in 0..books.size {
    every low in 0..high { books[low].rest < books[high].rest }
  } by {
    in_order(leaf.window(arena), books, low, high)
  }

  packs_only(leaf.window(arena), books)
}

// A leaf is read through a window that's larger than its block, but what's there doesn't matter. So
// an edit that stays in other blocks leaves this leaf's books as they were.
pub proof fn is_undisturbed(leaf: Leaf, before: Arena, after: Arena, first: Block, second: Block) {
  require leaf.is_sound(before), after.only_changed_two(before, first, second)
  require leaf.block(before).is_apart(first), leaf.block(before).is_apart(second)
  claim leaf.has(after, leaf.books(before))

  packs_alike(leaf.window(before), leaf.window(after), leaf.books(before))
}

spec fn byte_in(bytes: [u8], at: Int) -> u8 {
  if 0 <= at < bytes.size { bytes[at] } else { 0 }
}

spec fn number_in(bytes: [u8], at: Int) -> u32 {
  if 0 <= at <= bytes.size - location_size { bytes.load_le32(at) } else { 0 }
}

spec fn count_in(bytes: [u8]) -> Int { byte_in(bytes, 0) }
spec fn tag_in(bytes: [u8], slot: Int) -> u8 { byte_in(bytes, 2 + slot) }
spec fn shared_in(bytes: [u8], slot: Int) -> Int { byte_in(bytes, 2 + count_in(bytes) + slot) }
spec fn start_in(bytes: [u8], slot: Int) -> Int { byte_in(bytes, 2 + 2 * count_in(bytes) + slot) }

spec fn record_in(bytes: [u8], slot: Int) -> Int {
  3 + 3 * count_in(bytes) + 4 * slot + start_in(bytes, slot)
}

spec fn size_in(bytes: [u8]) -> Int { record_in(bytes, count_in(bytes)) }
