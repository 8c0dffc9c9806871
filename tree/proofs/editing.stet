// Lemmas for editing a leaf. Each edit first shows what it did to the three arrays and the records,
// and a lemma then says which books those pack.

part of leaf

proof fn starts_rise(bytes: [u8], books: [Book]) {
  require packs(bytes, books)
  claim every high in 0..books.size + 1 {
    every low in 0..high + 1 { start_in(bytes, low) <= start_in(bytes, high) }
  }
}

proof fn start_is_earlier(bytes: [u8], books: [Book], low: Int, high: Int) {
  require packs(bytes, books), 0 <= low <= high <= books.size
  claim start_in(bytes, low) <= start_in(bytes, high)
  decreases high - low

  if low < high { start_is_earlier(bytes, books, low, high - 1) }
}

// The bytes from `start` to `end` are now `shift` further on.
spec fn moved(before: [u8], after: [u8], start: Int, end: Int, shift: Int) -> Bool {
  0 <= start <= end <= before.size
    and 0 <= start + shift
    and end + shift <= after.size
    and (every at in start..end { before[at] == after[at + shift] })
}

// What a spot says about the slot that a new mark will push along.
proof fn spot_in_bytes(bytes: [u8], books: [Book], spot: Spot, rest: [u8]) {
  spec slot = spot.slot

  require packs(bytes, books), is_spot(books, rest, spot), not spot.is_exact

  claim slot <= books.size, spot.shared + spot.overlap <= rest.size
  claim start_in(bytes, slot) + spot.overlap <= start_in(bytes, books.size)
  claim if slot == books.size {
    spot.overlap == 0
  } else {
    rises_at(rest, books[slot].rest, shared_in(bytes, slot) + spot.overlap)
      and (spot.overlap == 0 or shared_in(bytes, slot) == spot.shared)
      and shared_in(bytes, slot) <= spot.shared
  }
}

spec fn opened_tags(before: [u8], after: [u8], slot: Int, tag: u8) -> Bool {
  every k in 0..count_in(before) + 1 {
    tag_in(after, k) == if k == slot { tag } else { tag_in(before, k - Int(k > slot)) }
  }
}

spec fn opened_shared(before: [u8], after: [u8], spot: Spot) -> Bool {
  every k in 0..count_in(before) + 1 {
    shared_in(after, k)
      == if k < spot.slot {
        shared_in(before, k)
      } else if k == spot.slot {
        spot.shared
      } else {
        shared_in(before, k - 1) + if k == spot.slot + 1 { spot.overlap } else { 0 }
      }
  }
}

spec fn opened_starts(before: [u8], after: [u8], spot: Spot, added: Int) -> Bool {
  every k in 0..count_in(before) + 2 {
    start_in(after, k)
      == if k <= spot.slot {
        start_in(before, k)
      } else {
        start_in(before, k - 1) + added + if k == spot.slot + 1 { spot.overlap } else { 0 }
      }
  }
}

spec fn opened_records(before: [u8], after: [u8], spot: Spot, added: [u8], location: u32) -> Bool {
  cut = record_in(before, spot.slot) + spot.overlap
  moved(before, after, record_in(before, 0), cut, 3)
    and moved(added, after, 0, added.size, cut + 3)
    and number_in(after, cut + 3 + added.size) == location
    and moved(before, after, cut, size_in(before), 7 + added.size)
}

spec fn opened(before: [u8], after: [u8], spot: Spot, book: Book) -> Bool {
  added = book.rest[min(spot.shared + spot.overlap, book.rest.size)..]
  count_in(after) == count_in(before) + 1
    and opened_tags(before, after, spot.slot, book.tag)
    and opened_shared(before, after, spot)
    and opened_starts(before, after, spot, added.size)
    and opened_records(before, after, spot, added, book.location)
}

proof fn opened_packs(before: [u8], after: [u8], books: [Book], spot: Spot, book: Book) {
  require packs(before, books), can_take(before, books, spot, book.rest)
  require opened(before, after, spot, book)
  claim packs(after, with_book(books, spot.slot, book))
  claim size_in(after) == size_in(before) + 7 + book.rest.size - spot.shared - spot.overlap

  spot_in_bytes(before, books, spot, book.rest)
  grown = with_book(books, spot.slot, book)
  prove every k in 0..grown.size { has_book(after, k, grown[k]) } by {
    if k != spot.slot and k != spot.slot + 1 {
      opened_other(before, after, books, spot, book, k - Int(k > spot.slot))
    }
  }
}

proof fn opened_other(before: [u8], after: [u8], books: [Book], spot: Spot, book: Book, slot: Int) {
  require packs(before, books), can_take(before, books, spot, book.rest)
  require opened(before, after, spot, book), 0 <= slot < books.size, slot != spot.slot
  claim has_book(after, slot + Int(slot > spot.slot), books[slot])

  prove has_book(before, slot, books[slot])

  if slot < spot.slot {
    start_is_earlier(before, books, slot + 1, spot.slot)
  } else {
    start_is_earlier(before, books, spot.slot + 1, slot)
  }
}

// How much of a slot's tail the next mark shares.
spec fn kept_by_next(bytes: [u8], slot: Int) -> Int {
  if slot + 1 >= count_in(bytes) { return 0 }
  max(shared_in(bytes, slot + 1) - shared_in(bytes, slot), 0)
}

spec fn dropped_with(bytes: [u8], slot: Int) -> Int {
  start_in(bytes, slot + 1) - start_in(bytes, slot) - kept_by_next(bytes, slot)
}

spec fn closed_tags(before: [u8], after: [u8], slot: Int) -> Bool {
  every k in 0..count_in(before) - 1 { tag_in(after, k) == tag_in(before, k + Int(k >= slot)) }
}

spec fn closed_shared(before: [u8], after: [u8], slot: Int) -> Bool {
  every k in 0..count_in(before) - 1 {
    shared_in(after, k)
      == if k < slot {
        shared_in(before, k)
      } else {
        shared_in(before, k + 1) - if k == slot { kept_by_next(before, slot) } else { 0 }
      }
  }
}

spec fn closed_starts(before: [u8], after: [u8], slot: Int) -> Bool {
  every k in 0..count_in(before) {
    start_in(after, k)
      == if k <= slot {
        start_in(before, k)
      } else {
        start_in(before, k + 1) - dropped_with(before, slot)
      }
  }
}

spec fn closed_records(before: [u8], after: [u8], slot: Int) -> Bool {
  cut = record_in(before, slot) + kept_by_next(before, slot)
  moved(before, after, record_in(before, 0), cut, -3)
    and moved(
      before,
      after,
      record_in(before, slot + 1),
      size_in(before),
      -7 - dropped_with(before, slot),
    )
}

spec fn closed(before: [u8], after: [u8], slot: Int) -> Bool {
  count_in(after) == count_in(before) - 1
    and closed_tags(before, after, slot)
    and closed_shared(before, after, slot)
    and closed_starts(before, after, slot)
    and closed_records(before, after, slot)
}

proof fn closed_packs(before: [u8], after: [u8], books: [Book], slot: Int) {
  require packs(before, books), 0 <= slot < books.size, books.size > 1, closed(before, after, slot)
  claim packs(after, books.without(slot)), size_in(after) < size_in(before)

  left = books.without(slot)
  prove has_book(before, slot, books[slot])
  if slot + 1 < books.size {
    prove rises_at(books[slot].rest, books[slot + 1].rest, shared_in(before, slot + 1))
  }

  prove size_in(after) == size_in(before) - 7 - dropped_with(before, slot)

  prove every k in 0..left.size { has_book(after, k, left[k]) } by {
    if k != slot { closed_other(before, after, books, slot, k) }
  }
}

proof fn closed_other(before: [u8], after: [u8], books: [Book], slot: Int, k: Int) {
  require packs(before, books), 0 <= slot < books.size, closed(before, after, slot)
  require 0 <= k < books.size - 1, k != slot
  claim has_book(after, k, books[k + Int(k > slot)])

  prove has_book(before, slot, books[slot])

  if k < slot {
    start_is_earlier(before, books, k + 1, slot)
  } else {
    start_is_earlier(before, books, slot + 1, k + 1)
  }
}

// What a leaf packs doesn't depend on the size of its block, or on the bytes after it.
proof fn packs_alike(before: [u8], after: [u8], books: [Book]) {
  require packs(before, books), size_in(before) <= after.size
  require every at in 0..size_in(before) { at == 1 or before[at] == after[at] }
  claim packs(after, books), size_in(after) == size_in(before)
}

proof fn relocated_packs(before: [u8], after: [u8], books: [Book], slot: Int, location: u32) {
  spec end = record_in(before, slot + 1)

  require packs(before, books), 0 <= slot < books.size, after.size == before.size
  require every at in 0..before.size { end - location_size <= at < end or before[at] == after[at] }
  require number_in(after, end - location_size) == location

  claim packs(after, books.with_item_at(slot, Book { ..books[slot], location }))
  claim size_in(after) == size_in(before)

  changed = books.with_item_at(slot, Book { ..books[slot], location })
  prove has_book(before, slot, books[slot])
  prove count_in(after) == count_in(before)
  prove every k in 0..books.size { has_book(after, k, changed[k]) } by {
    if k < slot { start_is_earlier(before, books, k + 1, slot) }
    if k > slot { start_is_earlier(before, books, slot + 1, k) }
  }
}

spec fn written_entry(bytes: [u8], entries: [Entry], slot: Int) -> Bool {
  require 0 <= slot < entries.size

  tag_in(bytes, slot) == entries[slot].tag
    and shared_in(bytes, slot) == entries[slot].shared - entries[0].shared
    and start_in(bytes, slot) == record_of(entries, slot) - location_size * slot
}

// The leaf has the same entries and records as a pile.
spec fn written(bytes: [u8], entries: [Entry], records: [u8]) -> Bool {
  count = entries.size
  count_in(bytes) == count
    and (every slot in 0..count { written_entry(bytes, entries, slot) })
    and start_in(bytes, count) == record_of(entries, count) - location_size * count
    and moved(records, bytes, 0, records.size, 3 + 3 * count)
}

proof fn written_packs(bytes: [u8], entries: [Entry], records: [u8], books: [Book]) {
  require written(bytes, entries, records), lists(entries, records, books)
  require 1 <= books.size <= max_count
  claim packs(bytes, books), size_in(bytes) == 3 + 3 * books.size + records.size

  prove every slot in 0..books.size { has_book(bytes, slot, books[slot]) } by {
    record_is_earlier(entries, slot + 1, books.size)
  }
}

proof fn record_is_earlier(entries: [Entry], low: Int, high: Int) {
  require 0 <= low <= high <= entries.size
  claim record_of(entries, low) + location_size * (high - low) <= record_of(entries, high)
  decreases high - low

  if low < high { record_is_earlier(entries, low, high - 1) }
}

// A leaf's entries and records list its books.
pub proof fn unpacked(view: View, depth: Int, entries: [Entry], records: [u8]) {
  spec books = view.books()
  spec first = record_in(view.bytes, 0)

  require view.is_sound(), entries.size == books.size
  require every slot in 0..entries.size { view.has_entry(slot, depth, entries[slot]) }
  require records == view.bytes[first..size_in(view.bytes)]

  claim lists(entries, records, books), entries[0].shared == depth

  records_in_step(view, depth, entries, books.size)
  prove every slot in 0..books.size { lists_book(entries, records, slot, books[slot]) } by {
    records_in_step(view, depth, entries, slot)
  }
}

proof fn records_in_step(view: View, depth: Int, entries: [Entry], count: Int) {
  require 0 <= count <= entries.size
  require every slot in 0..entries.size { view.has_entry(slot, depth, entries[slot]) }
  claim record_of(entries, count) == record_in(view.bytes, count) - record_in(view.bytes, 0)
  decreases count

  if count > 0 { records_in_step(view, depth, entries, count - 1) }
}
