// Lemmas for adding books to a pile, and taking them off.

part of pile

// Entries whose tails are the same size have their records the same distance apart.
proof fn records_alike(a: [Entry], first_a: Int, b: [Entry], first_b: Int, count: Int) {
  require 0 <= count, 0 <= first_a <= a.size - count, 0 <= first_b <= b.size - count
  require every k in first_a..first_a + count {
    a[k].tail_size == b[k - first_a + first_b].tail_size
  }

  claim record_of(a, first_a + count) - record_of(a, first_a)
    == record_of(b, first_b + count) - record_of(b, first_b)
  decreases count

  if count > 0 { records_alike(a, first_a, b, first_b, count - 1) }
}

proof fn pushed(before: Pile, after: Pile, books: [Book], book: Book, shared: Int) {
  spec count = books.size
  spec end = before.records.size

  require before.has(books), follows(books, count, book.rest, shared), 0 <= shared < book.rest.size
  require after.entries.size == count + 1, after.entries[..count] == before.entries
  require after.entries[count].shared == after.entries[0].shared + shared
  require after.entries[count].tail_size == book.rest.size - shared,
    after.entries[count].tag == book.tag
  require after.records.size == end + book.rest.size - shared + location_size
  require after.records[..after.records.size - location_size]
    == before.records + book.rest[shared..]
  require after.records.load_le32(after.records.size - location_size) == book.location

  claim after.has(books + [book])

  records_alike(before.entries, 0, after.entries, 0, count)
  prove lists_book(after.entries, after.records, count, book)
  prove every slot in 0..count { lists_book(after.entries, after.records, slot, books[slot]) } by {
    prove lists_book(before.entries, before.records, slot, books[slot])
    records_alike(before.entries, 0, after.entries, 0, slot)
    leaf.moved_number(
      before.records,
      after.records,
      record_of(before.entries, slot + 1) - location_size,
      0,
    )
  }
}

proof fn keeps_first(entries: [Entry], records: [u8], books: [Book], count: Int) {
  require lists(entries, records, books), 0 <= count <= books.size
  claim record_of(entries, count) <= records.size
    and lists(entries[..count], records[..record_of(entries, count)], books[..count])

  leaf.record_is_earlier(entries, count, books.size)
  (first, bytes) = (entries[..count], records[..record_of(entries, count)])
  records_alike(entries, 0, first, 0, count)
  prove every slot in 0..count { lists_book(first, bytes, slot, books[slot]) } by {
    prove lists_book(entries, records, slot, books[slot])
    records_alike(entries, 0, first, 0, slot)
    leaf.record_is_earlier(entries, slot + 1, count)
    leaf.moved_number(records, bytes, record_of(entries, slot + 1) - location_size, 0)
  }
}

proof fn keeps_last(entries: [Entry], records: [u8], books: [Book], count: Int) {
  require lists(entries, records, books), 0 <= count <= books.size
  require count == books.size or entries[count].shared == entries[0].shared
  claim record_of(entries, count) <= records.size
    and lists(entries[count..], records[record_of(entries, count)..], books[count..])

  leaf.record_is_earlier(entries, count, books.size)
  cut = record_of(entries, count)
  (last, bytes, left) = (entries[count..], records[cut..], books[count..])
  records_alike(entries, count, last, 0, last.size)
  prove every slot in 0..last.size { lists_book(last, bytes, slot, left[slot]) } by {
    prove lists_book(entries, records, count + slot, books[count + slot])
    records_alike(entries, count, last, 0, slot)
    leaf.moved_number(records, bytes, record_of(entries, count + slot + 1) - location_size, -cut)
  }

  prove every slot in 1..last.size {
    rises_at(left[slot - 1].rest, left[slot].rest, last[slot].shared - last[0].shared)
  } by {
    prove rises_at(
      books[count + slot - 1].rest,
      books[count + slot].rest,
      entries[count + slot].shared - entries[0].shared,
    )
  }
}
