// Lemmas for adding books to a pile, taking them off, and changing its depth.

part of pile

// Entries whose tails are the same size have their records the same distance apart.
proof fn records_alike(a: [Entry], first_a: Int, b: [Entry], first_b: Int, count: Int) {
  require 0 <= count, 0 <= first_a <= a.size - count, 0 <= first_b <= b.size - count
  require every k in first_a..first_a + count {
    a[k].tail_size == b[k - first_a + first_b].tail_size
  }

  claim record_of(a, first_a + count) - record_of(a, first_a)
    == record_of(b, first_b + count) - record_of(b, first_b)
  decreases count

  if count > 0 { records_alike(a, first_a, b, first_b, count - 1) }
}

proof fn keeps_first(entries: [Entry], records: [u8], books: [Book], count: Int) {
  require lists(entries, records, books), 0 <= count <= books.size
  claim record_of(entries, count) <= records.size
    and lists(entries[..count], records[..record_of(entries, count)], books[..count])

  (first, bytes) = (entries[..count], records[..record_of(entries, count)])
  prove every slot in 0..count { lists_book(first, bytes, slot, books[slot]) }
}

proof fn keeps_last(entries: [Entry], records: [u8], books: [Book], count: Int) {
  require lists(entries, records, books), 0 <= count <= books.size
  require count == books.size or entries[count].shared == entries[0].shared
  claim record_of(entries, count) <= records.size
    and lists(entries[count..], records[record_of(entries, count)..], books[count..])

  cut = record_of(entries, count)
  (last, bytes, left) = (entries[count..], records[cut..], books[count..])
  prove every slot in 0..last.size { lists_book(last, bytes, slot, left[slot]) } by {
    records_alike(entries, count, last, 0, slot)
  }
}

proof fn raises(before: Pile, after: Pile, books: [Book], path: [u8]) {
  spec count = books.size

  require before.has(books),
    count > 0,
    after.entries.size == count,
    after.entries[1..] == before.entries[1..]
  require after.entries[0].shared == before.entries[0].shared - path.size
  require after.entries[0].tail_size == before.entries[0].tail_size + path.size
  require after.entries[0].tag == before.entries[0].tag, after.records == path + before.records

  claim after.has(raised(books, path))

  longer = raised(books, path)
  prove every slot in 0..count { lists_book(after.entries, after.records, slot, longer[slot]) } by {
    if slot > 0 { records_alike(before.entries, 1, after.entries, 1, slot - 1) }
  }

  prove every slot in 1..count {
    rises_at(
      longer[slot - 1].rest,
      longer[slot].rest,
      after.entries[slot].shared - after.entries[0].shared,
    )
  }
}

// `dropped` is 1 if the first mark ends at the new depth, and otherwise 0.
proof fn lowers(before: Pile, after: Pile, books: [Book], depth: Int) {
  require before.has(books), before.all_share(depth)

  spec gone = depth - before.entries[0].shared
  spec dropped = Int(gone == before.entries[0].tail_size)
  spec cut = gone + dropped * location_size

  require cut <= before.records.size, after.records == before.records[cut..]
  require after.entries.size == books.size - dropped,
    after.entries[1 - dropped..] == before.entries[1..]
  require dropped == 1
    or (after.entries[0].shared == depth
      and after.entries[0].tag == before.entries[0].tag
      and after.entries[0].tail_size == before.entries[0].tail_size - gone)

  claim after.has(lowered(books[dropped..], gone)),
    books[0].rest.size == before.entries[0].tail_size
  claim before.records.load_le32(books[0].rest.size) == books[0].location

  shorter = lowered(books[dropped..], gone)

  prove shorter.size == 0 or after.entries[0].shared == depth
  records_alike(before.entries, 1, after.entries, 1 - dropped, books.size - 1)
  prove every slot in 0..shorter.size {
    lists_book(after.entries, after.records, slot, shorter[slot])
  } by {
    prove lists_book(before.entries, before.records, slot + dropped, books[slot + dropped])
    if slot + dropped > 0 {
      records_alike(before.entries, 1, after.entries, 1 - dropped, slot + dropped - 1)
    }
  }

  prove every slot in 1..shorter.size {
    rises_at(shorter[slot - 1].rest, shorter[slot].rest, after.entries[slot].shared - depth)
  }
}

// The entries and records of some later books have been added to a pile's.
proof fn joined(before: Pile, after: Pile, books: [Book], added: [Book], lead: [u8]) {
  spec count = books.size
  spec end = before.records.size

  require before.has(books), added.size > 0, follows(books, count, lead + added[0].rest, lead.size)
  require after.entries.size == count + added.size, after.entries[..count] == before.entries
  require end <= after.records.size, after.records[..end] == before.records
  require lists(after.entries[count..], after.records[end..], added)
  require after.entries[count].shared == after.entries[0].shared + lead.size

  claim after.has(books + raised(added, lead))

  (entries, records, all) =
    (after.entries[count..], after.records[end..], books + raised(added, lead))
  records_alike(before.entries, 0, after.entries, 0, count)
  records_alike(entries, 0, after.entries, count, added.size)
  prove every slot in 0..all.size { lists_book(after.entries, after.records, slot, all[slot]) } by {
    if slot < count {
      records_alike(before.entries, 0, after.entries, 0, slot)
    } else {
      records_alike(entries, 0, after.entries, count, slot - count)
    }
  }
}
