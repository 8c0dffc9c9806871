// Neighboring marks that are out of the arena, on their way into leaves.
//
// They're kept as a leaf keeps them, each as a tail on the one before, but there can be any number
// of any size. So a leaf is split, or moved up or down the tree, by way of a pile.
//
// A pile's depth is what its first mark shares, and no other shares less. A *group* is a run of
// marks that have the same byte at that depth. One branch has to cover a whole group.

part proofs/piling

import ./arena { Arena }
import ./leaf { Book, Entry, Leaf, follows, lists, lists_book, location_size, record_of, rises_at }
import ./node { Branch }
import ./words { add_rest }

// One pile is used again and again, so its lists soon stop allocating.
pub type Pile { entries: List<Entry> = [], records: List<u8> = [] }

pub fn Pile.new() -> Pile { Pile {} }

// Whether the pile has exactly these books, counted from its depth.
pub spec fn Pile.has(self, books: [Book]) -> Bool { lists(@entries, @records, books) }

// Whether all the marks have their first `size` bytes in common, and that's at least the depth.
pub spec fn Pile.all_share(self, size: Int) -> Bool {
  @entries.size > 0
    and @entries[0].shared <= size <= @entries[0].shared + @entries[0].tail_size
    and (every slot in 1..@entries.size { size <= @entries[slot].shared })
}

// The same books, counted from further down.
pub spec fn lowered(books: [Book], gone: Int) -> List<Book> {
  books.map(book => Book { ..book, rest: book.rest[gone.clamp(0, book.rest.size)..] })
}

pub spec fn raised(books: [Book], path: [u8]) -> List<Book> {
  books.map(book => Book { ..book, rest: path + book.rest })
}

pub fn Pile.count(self) -> Size { @entries.size }

// The bytes in all the tails.
pub fn Pile.tails(self) -> Int { @records.size - @entries.size * location_size }

pub fn Pile.exceeds(self, count: Size, tails: Size) -> Bool { @count() > count or @tails() > tails }

pub fn Pile.depth(self) -> Size { @entries[0].shared }

// The first mark, from the pile's depth on.
pub fn Pile.first_tail(self) -> [u8] { @records[..@entries[0].tail_size] }

// Adds a mark that comes after the others, and has `shared` bytes in common with the last.
pub inline fn Pile.push(edit self, mark: [u8], shared: Size, tag: u8, location: u32) {
  spec depth = old @entries.first()?.shared else shared

  require shared <= mark.size
  claim every books: [Book] {
    if (old self).has(books)
        and depth <= shared < mark.size
        and follows(books, books.size, mark[depth..], shared - depth) {
      @has(books + [Book { rest: mark[depth..], tag, location }])
    }
  }

  @entries.push(Entry { shared, tail_size: mark.size - shared, tag })
  add_rest(edit @records, mark, shared)
  @records.put_le32(location)
}

// Adds the marks of a leaf at this depth, which come after the others, and frees it.
pub fn Pile.absorb(edit self, edit arena: Arena, absorbed: Leaf, depth: Size) {
  spec count = old @entries.size
  spec added = absorbed.books(old arena)

  // `lead` is what the leaf's marks have between the pile's depth and their own.
  claim every books: [Book] {
    every lead: [u8] {
      if (old self).has(books)
          and absorbed.is_sound(old arena)
          and depth == @entries[0].shared + lead.size
          and follows(books, count, lead + added[0].rest, lead.size) {
        @has(books + raised(added, lead))
      }
    }
  } by {
    joined(old self, self, books, added, lead)
  }

  claim arena.only_changed(old arena, absorbed.block(old arena))

  view = absorbed.view(arena)
  for slot in 0..view.count {
    @entries.push(Entry {
      shared: depth + view.shared(slot),
      tail_size: view.tail_size(slot),
      tag: view.tag(slot),
    })
  }

  @records.extend(view.records())
  proof if view.is_sound() {
    leaf.unpacked(view, depth, @entries[count..], @records[old @records.size..])
  }

  absorbed.free(edit arena)
}

// Moves the first `count` marks, which are whole groups, into a new leaf.
pub fn Pile.store(edit self, edit arena: Arena, count: Size) -> Branch {
  spec is_between_groups =
    count >= old @entries.size or old @entries[count].shared == old @entries[0].shared

  require 1 <= count <= @entries.size
  claim every books: [Book] {
    if (old self).has(books) and is_between_groups {
      (any stored: Leaf {
        stored.link() == result.child and stored.has(arena, books[..count])
      })
        and @has(books[count..])
        and result.key == books[0].rest[0]
    }
  } by {
    prove lists_book(old @entries, old @records, 0, books[0])
    keeps_first(old @entries, old @records, books, count)
    keeps_last(old @entries, old @records, books, count)
  }

  var size = @records.size
  for slot in count..@entries.size {
    invariant size == @records.size - record_of(@entries, slot) + record_of(@entries, count)

    size -= @entries[slot].tail_size + location_size
  }

  key = @records[0]
  stored = Leaf.store(edit arena, @entries[..count], @records[..size])
  @entries.remove_range(0, count)
  @records.remove_range(0, size)
  Branch { key, child: stored.link() }
}

// Returns the start of the group that's nearest to `target`, leaving out the first group.
pub fn Pile.cut_near(self, target: Size) -> Size? {
  var nearest: Size? = none
  for at in 1..@entries.size {
    if @entries[at].shared > @depth() { continue }
    if nearest is some(earlier) and at - target >= target - earlier { break }
    nearest = at
  }

  nearest
}

// How many bytes all the marks have in common.
pub fn Pile.common_size(self) -> Size {
  claim if @all_share(@depth()) { @all_share(result) }
  claim not @all_share(result + 1)

  var common = @depth() + @entries[0].tail_size
  for entry in @entries[1..] { common = min(common, entry.shared) }
  common
}

// Moves the pile down to a depth of no more than its common size. If the first mark ends there,
// takes it out and returns its location.
pub fn Pile.lower(edit self, depth: Size) -> u32? {
  spec gone = depth - old @entries[0].shared

  claim every books: [Book] {
    if (old self).has(books) and (old self).all_share(depth) {
      if books[0].rest.size == gone {
        result == books[0].location and @has(lowered(books[1..], gone))
      } else {
        result is none and @has(lowered(books, gone))
      }
    }
  } by {
    lowers(old self, self, books, depth)
  }

  skipped = depth - @depth()
  if skipped < @entries[0].tail_size {
    @entries[0].shared = depth
    @entries[0].tail_size -= skipped
    @records.remove_range(0, skipped)
    return none
  }

  location = @records.load_le32(skipped)
  @entries.remove(0)
  @records.remove_range(0, skipped + location_size)
  location
}

// Moves the pile up, above a path that all its marks have just before its depth.
pub fn Pile.raise(edit self, path: [u8]) {
  require path.size <= @depth()
  claim every books: [Book] {
    if (old self).has(books) { @has(raised(books, path)) }
  } by {
    raises(old self, self, books, path)
  }

  @entries[0].shared -= path.size
  @entries[0].tail_size += path.size
  @records.replace_range(0, 0, path)
}
