// Lemmas for adding books to a pile, taking them off, and changing its depth.

part of pile

// Entries whose tails are the same size have their records the same distance apart.
proof fn records_alike(a: [Entry], first_a: Int, b: [Entry], first_b: Int, count: Int) {
  require 0 <= count, 0 <= first_a <= a.size - count, 0 <= first_b <= b.size - count
  require every k in first_a..first_a + count {
    a[k].tail_size == b[k - first_a + first_b].tail_size
  }

  claim record_of(a, first_a + count) - record_of(a, first_a)
    == record_of(b, first_b + count) - record_of(b, first_b)
  decreases count

  if count > 0 { records_alike(a, first_a, b, first_b, count - 1) }
}

proof fn pushed(before: Pile, after: Pile, books: [Book], book: Book, shared: Int) {
  spec count = books.size
  spec end = before.records.size

  require before.has(books), follows(books, count, book.rest, shared), 0 <= shared < book.rest.size
  require after.entries.size == count + 1, after.entries[..count] == before.entries
  require after.entries[count].shared == after.entries[0].shared + shared
  require after.entries[count].tail_size == book.rest.size - shared,
    after.entries[count].tag == book.tag
  require after.records.size == end + book.rest.size - shared + location_size
  require after.records[..after.records.size - location_size]
    == before.records + book.rest[shared..]
  require after.records.load_le32(after.records.size - location_size) == book.location

  claim after.has(books + [book])

  records_alike(before.entries, 0, after.entries, 0, count)
  prove lists_book(after.entries, after.records, count, book)
  prove every slot in 0..count { lists_book(after.entries, after.records, slot, books[slot]) } by {
    prove lists_book(before.entries, before.records, slot, books[slot])
    records_alike(before.entries, 0, after.entries, 0, slot)
    leaf.moved_number(
      before.records,
      after.records,
      record_of(before.entries, slot + 1) - location_size,
      0,
    )
  }
}

proof fn keeps_first(entries: [Entry], records: [u8], books: [Book], count: Int) {
  require lists(entries, records, books), 0 <= count <= books.size
  claim record_of(entries, count) <= records.size
    and lists(entries[..count], records[..record_of(entries, count)], books[..count])

  leaf.record_is_earlier(entries, count, books.size)
  (first, bytes) = (entries[..count], records[..record_of(entries, count)])
  records_alike(entries, 0, first, 0, count)
  prove every slot in 0..count { lists_book(first, bytes, slot, books[slot]) } by {
    prove lists_book(entries, records, slot, books[slot])
    records_alike(entries, 0, first, 0, slot)
    leaf.record_is_earlier(entries, slot + 1, count)
    leaf.moved_number(records, bytes, record_of(entries, slot + 1) - location_size, 0)
  }
}

proof fn keeps_last(entries: [Entry], records: [u8], books: [Book], count: Int) {
  require lists(entries, records, books), 0 <= count <= books.size
  require count == books.size or entries[count].shared == entries[0].shared
  claim record_of(entries, count) <= records.size
    and lists(entries[count..], records[record_of(entries, count)..], books[count..])

  leaf.record_is_earlier(entries, count, books.size)
  cut = record_of(entries, count)
  (last, bytes, left) = (entries[count..], records[cut..], books[count..])
  records_alike(entries, count, last, 0, last.size)
  prove every slot in 0..last.size { lists_book(last, bytes, slot, left[slot]) } by {
    prove lists_book(entries, records, count + slot, books[count + slot])
    records_alike(entries, count, last, 0, slot)
    leaf.moved_number(records, bytes, record_of(entries, count + slot + 1) - location_size, -cut)
  }

  prove every slot in 1..last.size {
    rises_at(left[slot - 1].rest, left[slot].rest, last[slot].shared - last[0].shared)
  } by {
    prove rises_at(
      books[count + slot - 1].rest,
      books[count + slot].rest,
      entries[count + slot].shared - entries[0].shared,
    )
  }
}

proof fn raises(before: Pile, after: Pile, books: [Book], path: [u8]) {
  spec count = books.size

  require before.has(books),
    count > 0,
    after.entries.size == count,
    after.entries[1..] == before.entries[1..]
  require after.entries[0].shared == before.entries[0].shared - path.size
  require after.entries[0].tail_size == before.entries[0].tail_size + path.size
  require after.entries[0].tag == before.entries[0].tag, after.records == path + before.records

  claim after.has(raised(books, path))

  longer = raised(books, path)
  records_alike(before.entries, 1, after.entries, 1, count - 1)
  prove every slot in 0..count { lists_book(after.entries, after.records, slot, longer[slot]) } by {
    prove lists_book(before.entries, before.records, slot, books[slot])
    if slot > 0 { records_alike(before.entries, 1, after.entries, 1, slot - 1) }
    leaf.moved_number(
      before.records,
      after.records,
      record_of(before.entries, slot + 1) - location_size,
      path.size,
    )
  }

  prove every slot in 1..count {
    rises_at(
      longer[slot - 1].rest,
      longer[slot].rest,
      after.entries[slot].shared - after.entries[0].shared,
    )
  } by {
    prove rises_at(
      books[slot - 1].rest,
      books[slot].rest,
      before.entries[slot].shared - before.entries[0].shared,
    )
  }
}

// `dropped` is 1 if the first mark ends at the new depth, and otherwise 0.
proof fn lowers(before: Pile, after: Pile, books: [Book], depth: Int) {
  require before.has(books), before.all_share(depth)

  spec gone = depth - before.entries[0].shared
  spec dropped = Int(gone == before.entries[0].tail_size)
  spec cut = gone + dropped * location_size

  require cut <= before.records.size, after.records == before.records[cut..]
  require after.entries.size == books.size - dropped,
    after.entries[1 - dropped..] == before.entries[1..]
  require dropped == 1
    or (after.entries[0].shared == depth
      and after.entries[0].tag == before.entries[0].tag
      and after.entries[0].tail_size == before.entries[0].tail_size - gone)

  claim after.has(lowered(books[dropped..], gone)),
    books[0].rest.size == before.entries[0].tail_size
  claim before.records.load_le32(books[0].rest.size) == books[0].location

  shorter = lowered(books[dropped..], gone)
  prove lists_book(before.entries, before.records, 0, books[0])
  if books.size > 1 {
    prove rises_at(
      books[0].rest,
      books[1].rest,
      before.entries[1].shared - before.entries[0].shared,
    )
  }

  prove shorter.size == 0 or after.entries[0].shared == depth
  records_alike(before.entries, 1, after.entries, 1 - dropped, books.size - 1)
  prove every slot in 0..shorter.size {
    lists_book(after.entries, after.records, slot, shorter[slot])
  } by {
    prove lists_book(before.entries, before.records, slot + dropped, books[slot + dropped])
    if slot + dropped > 0 {
      records_alike(before.entries, 1, after.entries, 1 - dropped, slot + dropped - 1)
      leaf.record_is_earlier(before.entries, 1, slot + dropped)
    }

    leaf.moved_number(
      before.records,
      after.records,
      record_of(before.entries, slot + dropped + 1) - location_size,
      -cut,
    )
  }

  prove every slot in 1..shorter.size {
    rises_at(shorter[slot - 1].rest, shorter[slot].rest, after.entries[slot].shared - depth)
  } by {
    prove rises_at(
      books[slot + dropped - 1].rest,
      books[slot + dropped].rest,
      before.entries[slot + dropped].shared - before.entries[0].shared,
    )
  }
}

// The entries and records of some later books have been added to a pile's.
proof fn joined(before: Pile, after: Pile, books: [Book], added: [Book], lead: [u8]) {
  spec count = books.size
  spec end = before.records.size

  require before.has(books), added.size > 0, follows(books, count, lead + added[0].rest, lead.size)
  require after.entries.size == count + added.size, after.entries[..count] == before.entries
  require end <= after.records.size, after.records[..end] == before.records
  require lists(after.entries[count..], after.records[end..], added)
  require after.entries[count].shared == after.entries[0].shared + lead.size

  claim after.has(books + raised(added, lead))

  (entries, records, all) =
    (after.entries[count..], after.records[end..], books + raised(added, lead))
  records_alike(before.entries, 0, after.entries, 0, count)
  records_alike(entries, 0, after.entries, count, added.size)
  prove every slot in 0..all.size { lists_book(after.entries, after.records, slot, all[slot]) } by {
    if slot < count {
      prove lists_book(before.entries, before.records, slot, books[slot])
      records_alike(before.entries, 0, after.entries, 0, slot)
      leaf.moved_number(
        before.records,
        after.records,
        record_of(before.entries, slot + 1) - location_size,
        0,
      )
    } else {
      prove lists_book(entries, records, slot - count, added[slot - count])
      records_alike(entries, 0, after.entries, count, slot - count)
      leaf.moved_number(
        records,
        after.records,
        record_of(entries, slot - count + 1) - location_size,
        end,
      )
    }
  }

  prove every slot in 1..all.size {
    rises_at(
      all[slot - 1].rest,
      all[slot].rest,
      after.entries[slot].shared - after.entries[0].shared,
    )
  } by {
    if slot < count {
      prove rises_at(
        books[slot - 1].rest,
        books[slot].rest,
        before.entries[slot].shared - before.entries[0].shared,
      )
    } else if slot > count {
      k = slot - count
      prove rises_at(added[k - 1].rest, added[k].rest, entries[k].shared - entries[0].shared)
    }
  }
}
