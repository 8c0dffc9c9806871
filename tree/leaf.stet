// A leaf holds up to 64 neighboring marks in one block, so that the last levels of the tree cost
// one wait for memory.
//
//   count    1 byte
//   room     1 byte: the size of the block, in units
//   tags     1 byte for each mark, from its hash
//   shared   1 byte for each mark: how many bytes it has in common with the one before
//   starts   1 byte for each mark, and one more: how many bytes are in the tails before it
//   records  for each mark, its tail and its location
//
// The marks are in order. Each is counted from the leaf's depth in the tree, and its tail is what
// follows the shared bytes. No tail is empty, and the first mark shares nothing.

part packing, proofs/reading, proofs/editing

import masks
import ./arena { Arena, Block, Link, block_size, link_to, reach, target_of, unit_size }
import ./words { common_with, hash_of, word_size }

// A vector's worth of marks, and as many bytes of tails as `starts` can count.
pub const max_count = 64
pub const max_tails = 255

pub const location_size = 4

const count_field = 0
const room_field = 1
const tags_offset = 2

// The lowest bit of a link says that it leads to a leaf.
const leaf_flag: Link = 1

pub inline fn is_leaf(link: Link) -> Bool { (link & leaf_flag) != 0 }

// The leaf that starts here in the arena.
pub data Leaf { at: Size }

pub inline fn Leaf.of(link: Link) -> Leaf { Leaf { at: target_of(link & ~leaf_flag) } }

pub fn Leaf.link(self) -> Link {
  claim is_leaf(result)
  claim if @at % unit_size == 0 { Leaf.of(result) == self }

  link_to(@at) | leaf_flag
}

const line_size = 64

// A full leaf has 706 bytes, so these 11 cache lines hold all of it but the very end.
const prefetched_lines = leaf_size(max_count, max_tails) / line_size

// Fetches a leaf's lines at once, and not one after another. It can't go by the leaf's size, since
// reading that would be the first wait.
pub inline fn Leaf.prefetch(self, arena: Arena) {
  for line in 0..prefetched_lines { arena.bytes.prefetch(@at + line_size * line) }
}

// The byte of a whole mark's hash by which a leaf finds it.
pub inline fn tag_of(mark: [u8]) -> u8 { u8(hash_of(mark) >> 56) }

// What a leaf keeps about a mark, apart from its record. `shared` counts from the root.
pub data Entry { shared: Size, tail_size: Size, tag: u8 }

pub inline fn leaf_size(count: Size, tails: Size) -> Size {
  tags_offset + 1 + (3 + location_size) * count + tails
}

// Stores a leaf, whose depth is what the first entry shares.
pub fn Leaf.store(edit arena: Arena, entries: [Entry], records: [u8]) -> Leaf {
  require 1 <= entries.size <= max_count, records.size > entries.size * location_size
  claim every books: [Book] {
    if lists(entries, records, books) { result.has(arena, books) }
  }

  claim arena.only_changed(old arena, result.block(arena))

  size = leaf_size(entries.size, records.size - entries.size * location_size)
  leaf = Leaf { at: arena.allocate(size) }
  write_books(edit arena.bytes[leaf.at..leaf.at + reach], entries, records)
  arena.bytes[leaf.at + room_field] = u8(block_size(size) / unit_size)
  prove every books: [Book] {
    if lists(entries, records, books) { leaf.has(arena, books) }
  } by {
    written_packs(leaf.window(arena), entries, records, books)
  }

  leaf
}

inline fn write_books(edit bytes: [u8], entries: [Entry], records: [u8]) {
  require bytes.size == reach, 1 <= entries.size <= max_count
  claim written(bytes, entries, records)
  claim only_edits_leaf(old bytes, bytes, 3 + 3 * entries.size + records.size)

  count = entries.size
  bytes[count_field] = u8(count)
  var start = 0
  for slot, entry in entries {
    invariant start == record_of(entries, slot) - location_size * slot
    invariant bytes[count_field] == count and only_edits_leaf(old bytes, bytes, 2 + 3 * count)
    invariant every k in 0..slot { written_entry(bytes, entries, k) }

    bytes[tags_offset + slot] = entry.tag
    bytes[tags_offset + count + slot] = u8(entry.shared - entries[0].shared)
    bytes[tags_offset + 2 * count + slot] = u8(start)
    start += entry.tail_size
  }

  bytes[tags_offset + 3 * count] = u8(start)
  bytes[tags_offset + 3 * count + 1..][..records.size].copy_from(records)
}

pub type Slot = Int where 0 <= it <= max_count

// A leaf's bytes, and whatever follows them, for reading.
pub type View { bytes: [u8], pub readonly count: Slot } where bytes.size == reach
  claim @count == @bytes[count_field]

pub inline fn Leaf.view(self, arena: Arena) -> View {
  from arena

  View.of(arena.bytes[@at..@at + reach])
}

inline fn View.of(bytes: [u8]) -> View {
  from bytes

  View { bytes, count: bytes[count_field] }
}

pub inline fn View.tag(self, slot: Slot) -> u8 { @bytes[tags_offset + slot] }

pub inline fn View.shared(self, slot: Slot) -> u8 {
  spec books = @books()

  claim if @is_sound() and 0 < slot < @count {
    agree(books[slot - 1].rest, books[slot].rest, result)
  }

  @bytes[tags_offset + @count + slot]
}

inline fn View.start(self, slot: Slot) -> u8 { @bytes[tags_offset + 2 * @count + slot] }

// The bytes in all the tails.
pub inline fn View.tails(self) -> Size { @start(@count) }

pub inline fn View.size(self) -> Size { leaf_size(@count, @tails()) }

pub inline fn View.tail_size(self, slot: Slot) -> u8 { @start(slot + 1) - @start(slot) }

inline fn View.record_at(self, slot: Slot) -> Size {
  tags_offset + 1 + 3 * @count + slot * location_size + @start(slot)
}

inline fn View.location_at(self, slot: Slot) -> Size { @record_at(slot + 1) - location_size }

pub inline fn View.location(self, slot: Slot) -> u32 {
  claim if @is_sound() and slot < @count { result == @books()[slot].location }

  @bytes.load_le32(@location_at(slot))
}

pub fn View.records(self) -> [u8] { @bytes[@record_at(0)..@size()] }

// A bit for each slot before this one.
inline fn slots_before(slot: Slot) -> u64 {
  claim every k in 0..max_count { has_bit(result, k) == (k < slot) }

  if slot == max_count { u64.max_value() } else { (u64(1) << slot) - 1 }
}

inline fn slots_from(slot: Slot) -> u64 {
  claim every k in 0..max_count { has_bit(result, k) == (k >= slot) }

  ~slots_before(slot)
}

// A bit for each slot whose mark shares no more than this. Bits past the count can be anything.
inline fn View.sharing_at_most(self, size: u8) -> u64 {
  claim every slot in 0..max_count { has_bit(result, slot) == (shared_in(@bytes, slot) <= size) }

  masks.bitmask_x64(slot => @shared(slot) <= size)
}

// The nearest earlier mark that shares less than this one does. Its tail has the bytes just before
// this one's tail.
inline fn View.source_of(self, slot: Slot) -> Slot {
  claim result < slot, shared_in(@bytes, result) < shared_in(@bytes, slot)
  claim every later in result + 1..slot + 1 { shared_in(@bytes, later) >= shared_in(@bytes, slot) }

  last_set_bit(both(@sharing_at_most(@shared(slot) - 1), slots_before(slot)))
}

inline fn both(a: u64, b: u64) -> u64 {
  claim every k in 0..64 { has_bit(result, k) == (has_bit(a, k) and has_bit(b, k)) }

  a & b
}

inline fn last_set_bit(mask: u64) -> Slot {
  claim has_bit(mask, result)
  claim every k in result + 1..64 { not has_bit(mask, k) }

  mask.bit_width() - 1
}

// How far a slot's tail agrees with the mark from `at` on, up to `limit` bytes.
inline fn View.match_tail(self, slot: Slot, mark: [u8], at: Size, limit: Size) -> Size {
  spec start = record_in(@bytes, slot)

  claim result <= limit
  claim if at + limit <= mark.size {
    (every k in at..at + result { mark[k] == byte_in(@bytes, start + k - at) })
      and (result == limit or mark[at + result] != byte_in(@bytes, start + result))
  }

  record = @record_at(slot)
  var matched: Size = 0
  loop {
    invariant every k in at..min(at + matched, mark.size) {
      mark[k] == byte_in(@bytes, start + k - at)
    }

    same = common_with(@bytes, record + matched, mark, at + matched)
    matched += same
    if matched >= limit { return limit }
    if same < word_size { return matched }
  }
}

// Returns a mark's slot, in a leaf at this depth. Most absent marks are ruled out by the tags.
pub inline fn View.find(self, mark: [u8], depth: Size, tag: u8) -> Slot? {
  spec books = @books()

  claim if @is_sound() and depth <= mark.size {
    if result is some(slot) {
      slot < @count and books[slot].rest == mark[depth..]
    } else {
      every slot in 0..@count { books[slot].tag != tag or books[slot].rest != mark[depth..] }
    }
  }

  var candidates = both(masks.bitmask_x64(slot => @tag(slot) == tag), slots_before(@count))
  while candidates != 0 {
    invariant every slot in @count..max_count { not has_bit(candidates, slot) }
    invariant if @is_sound() and depth <= mark.size {
      every slot in 0..@count {
        has_bit(candidates, slot) or books[slot].tag != tag or books[slot].rest != mark[depth..]
      }
    }

    slot = masks.first_set_bit(candidates)
    if @holds(slot, mark, depth) { return slot }
    candidates = masks.clear_first_set_bit(candidates)
  }

  none
}

// Compares the mark from its end, with the slot's tail and then with those that it shares.
inline fn View.holds(self, slot: Slot, mark: [u8], depth: Size) -> Bool {
  spec books = @books()
  spec applies = @is_sound() and slot < @count and depth <= mark.size

  claim if applies { result == (books[slot].rest == mark[depth..]) }

  var source = slot, size: Size = @tail_size(slot)
  if depth + @shared(slot) + size != mark.size { return false }
  loop {
    spec end = shared_in(@bytes, source) + size

    invariant if applies { agree(books[source].rest, books[slot].rest, end) }
    invariant if applies {
      every k in end..books[slot].rest.size { books[slot].rest[k] == mark[depth + k] }
    }

    shared = @shared(source)
    if @match_tail(source, mark, depth + shared, size) < size { return false }
    if shared == 0 { return true }
    spec later = source
    source = @source_of(source)
    proof if applies { shares_between(@bytes, books, source, later, shared) }
    size = shared - @shared(source)
  }
}

// Where a mark belongs in a leaf.
pub data Spot {
  slot: Slot,      // The first one whose mark isn't less.
  shared: u8,      // How many bytes the mark has in common with the slot before.
  overlap: Size,   // How many more it has in common with this slot's tail.
  is_exact: Bool,  // Whether it's this slot's mark.
}

// The mark has to be longer than the leaf's depth.
pub inline fn View.search(self, mark: [u8], depth: Size) -> Spot {
  spec books = @books()
  spec rest = mark[min(depth, mark.size)..]

  claim depth < mark.size
  claim if @is_sound() { is_spot(books, rest, result) }

  // `matched` is what the mark shares with the latest one that's known to be less. Any that shares
  // more than that with its own neighbor is less too, and is skipped.
  var matched: u8 = 0, left = slots_before(@count)
  spec var passed = 0
  loop {
    invariant every k in 0..max_count { has_bit(left, k) == (passed <= k < @count) }
    invariant if @is_sound() { follows(books, passed, rest, matched) }

    at = depth + matched
    byte = mark[at]
    var forks = both(@sharing_at_most(matched), left), slot: Slot = 0
    spec var next = passed
    loop {
      invariant passed <= next <= @count
      invariant every k in 0..max_count {
        has_bit(forks, k) == (next <= k < @count and shared_in(@bytes, k) <= matched)
      }

      invariant if @is_sound() { follows(books, next, rest, matched) }

      slot = min(masks.first_set_bit(forks), @count)
      proof if @is_sound() { skips(@bytes, books, next, slot, rest, matched) }
      prove if @is_sound() and slot < @count { has_book(@bytes, slot, books[slot]) }
      prove if @is_sound() and 0 < slot < @count {
        rises_at(books[slot - 1].rest, books[slot].rest, shared_in(@bytes, slot))
      }

      if forks == 0 or @shared(slot) < matched or @bytes[@record_at(slot)] >= byte { break }
      forks = masks.clear_first_set_bit(forks)
      spec next = slot + 1
    }

    spot = Spot { slot, shared: matched, overlap: 0, is_exact: false }
    if forks == 0 or @shared(slot) < matched { return spot }

    size = @tail_size(slot)
    overlap = @match_tail(slot, mark, at, min(size, mark.size - at))
    prove if @is_sound() { agree(books[slot].rest, rest, matched + overlap) }
    if at + overlap == mark.size { return Spot { ..spot, overlap, is_exact: overlap == size } }
    if overlap < size and @bytes[@record_at(slot) + overlap] > mark[at + overlap] {
      return Spot { ..spot, overlap }
    }

    matched += u8(overlap)
    left = both(left, slots_from(slot + 1))
    spec passed = slot + 1
  }
}

// A mark is spelled this many bytes at a time, and then cut to size.
const row_size = 32

// Changes `mark` to a slot's, given that it already has the first `known` bytes past the depth.
pub inline fn View.spell(self, slot: Slot, edit mark: List<u8>, depth: Size, known: u8) {
  spec kept = depth + known
  spec applies = @is_sound() and slot < @count

  require depth + known <= mark.size, known <= Int(@shared(slot)) + @tail_size(slot)
  claim kept <= mark.size and mark[..kept] == (old mark)[..kept]
  claim if applies { mark == (old mark)[..kept] + @books()[slot].rest[known..] }

  size = @shared(slot) + @tail_size(slot)
  mark.truncate(depth + known)
  var first: Size = known
  while first < size {
    invariant known <= first and mark.size == depth + first
    invariant if applies {
      every k in known..min(first, size) { mark[depth + k] == @books()[slot].rest[k] }
    }

    mark.extend(@spell_row(slot, first))
    first += row_size
  }

  mark.truncate(depth + size)
}

// A slot's mark from `first` on. Any bytes past its end can be anything.
inline fn View.spell_row(self, slot: Slot, first: Size) -> [u8; row_size] {
  spec books = @books()
  spec applies = @is_sound() and slot < @count

  claim if applies {
    every k in first..min(first + row_size, books[slot].rest.size) {
      books[slot].rest[k] == result[k - first]
    }
  }

  // Each source fills the lanes that come before the last one's tail.
  var source = slot, row = [u8(0); row_size]
  row.copy_from(@row_of(slot, first))
  while @shared(source) > first {
    invariant if applies {
      agree(books[source].rest, books[slot].rest, shared_in(@bytes, source))
    }

    invariant if applies {
      every k in max(first, shared_in(@bytes, source))..min(
        first + row_size,
        books[slot].rest.size,
      ) {
        books[slot].rest[k] == row[k - first]
      }
    }

    end = u8(@shared(source) - first)
    spec later = source
    source = @source_of(source)
    proof if applies {
      shares_between(@bytes, books, source, later, shared_in(@bytes, later))
    }

    earlier = @row_of(source, first)
    for lane in 0..row_size {
      row[lane] = if u8(lane) < end { earlier[lane] } else { row[lane] }
    }
  }

  row
}

// The bytes that would be a slot's mark from `first` on, if its tail went on both ways.
inline fn View.row_of(self, slot: Slot, first: Size) -> [u8] {
  claim result.size == row_size
  claim if @is_sound() and slot < @count {
    every k in max(first, shared_in(@bytes, slot))..min(
      first + row_size,
      @books()[slot].rest.size,
    ) {
      @books()[slot].rest[k] == result[k - first]
    }
  }

  @bytes[@record_at(slot) - @shared(slot) + first..][..row_size]
}

// Most tails fit in one vector of this size, which every processor has. Copying all of it and then
// cutting it down is quicker than a copy whose size varies.
const short_tail = 16

// Changes `mark` to a slot's, given that it already has all the bytes before the tail.
pub inline fn View.spell_tail(self, slot: Slot, edit mark: List<u8>, depth: Size) {
  spec kept = depth + @shared(slot)

  require depth + @shared(slot) <= mark.size
  claim kept <= mark.size and mark[..kept] == (old mark)[..kept]
  claim if @is_sound() and slot < @count {
    mark == (old mark)[..kept] + @books()[slot].rest[@shared(slot)..]
  }

  (start, size) = (depth + @shared(slot), @tail_size(slot))
  tail = @bytes[@record_at(slot)..]
  mark.truncate(start)
  if size <= short_tail { mark.extend(tail[..short_tail]) } else { mark.extend(tail[..size]) }
  mark.truncate(start + size)
}

pub inline fn View.has_room(self, spot: Spot, rest_size: Size) -> Bool {
  claim every rest: [u8] {
    if @is_sound()
        and rest.size == rest_size
        and is_spot(@books(), rest, spot)
        and not spot.is_exact {
      result == can_take(@bytes, @books(), spot, rest)
    }
  }

  @count < max_count and @tails() + rest_size - spot.shared - spot.overlap <= max_tails
}

pub inline fn Leaf.set_location(self, edit arena: Arena, slot: Slot, location: u32) {
  spec books = @books(old arena)

  claim if @is_sound(old arena) and slot < books.size {
    @has(arena, books.with_item_at(slot, Book { ..books[slot], location }))
      and @block(arena) == @block(old arena)
      and arena.only_changed(old arena, @block(arena))
  }

  at = @at + @view(arena).location_at(slot)
  arena.bytes.store_le32(at, location)
  proof if @is_sound(old arena) and slot < books.size {
    relocated_packs(@window(old arena), @window(arena), books, slot, location)
  }
}

// Adds a mark that there's room for. `rest` is the part of it past the leaf's depth. Returns the
// leaf, which has moved if it outgrew its block.
pub inline fn Leaf.insert(
  self,
  edit arena: Arena,
  spot: Spot,
  rest: [u8],
  tag: u8,
  location: u32,
) -> Leaf {
  spec books = @books(old arena)
  spec block = @block(old arena)
  spec is_sound = @is_sound(old arena) and (old arena).is_taken(block)

  claim if is_sound and can_take(@window(old arena), books, spot, rest) {
    result.has(arena, with_book(books, spot.slot, Book { rest, tag, location }))
      and arena.only_changed_two(old arena, block, result.block(arena))
  }

  view = @view(arena)
  (count, size) = (view.count, view.size())
  added = rest.size - spot.shared - spot.overlap
  leaf = @resize(edit arena, size, leaf_size(count + 1, view.tails() + added))
  proof if is_sound and leaf.at + reach <= arena.bytes.size {
    packs_alike(@window(old arena), leaf.window(arena), books)
    packs_only(leaf.window(arena), books)
  }

  insert_book(edit arena.bytes[leaf.at..leaf.at + reach], spot, rest, tag, location)
  leaf
}

// Adds a book to the leaf that these bytes start with.
inline fn insert_book(edit bytes: [u8], spot: Spot, rest: [u8], tag: u8, location: u32) {
  spec books = books_in(old bytes)
  spec book = Book { rest, tag, location }
  spec applies = packs(old bytes, books) and can_take(old bytes, books, spot, rest)

  require bytes.size == reach
  claim if applies { packs(bytes, with_book(books, spot.slot, book)) }
  claim if applies {
    size_in(bytes) == size_in(old bytes) + 7 + rest.size - spot.shared - spot.overlap
  }

  claim if applies { only_edits_leaf(old bytes, bytes, size_in(bytes)) }

  // The overlap stays where it is. It was the start of the next mark's tail, and is now this one's.
  added = rest[spot.shared + spot.overlap..]
  view = View.of(bytes)
  (count, size, slot) = (view.count, view.size(), spot.slot)
  (start, cut) = (view.start(slot), view.record_at(slot) + spot.overlap)
  proof if applies { spot_in_bytes(bytes, books, spot, rest) }

  // Each of the three arrays opens a gap for the slot, and then the records do.
  tag_at = tags_offset + slot
  (shared_at, end_at) = (tag_at + count, tag_at + 2 * count + 1)
  bytes.copy_items(cut, cut + 3 + added.size + location_size, size - cut)
  bytes.copy_items(end_at, end_at + 3, cut - end_at)
  bytes.copy_items(shared_at, shared_at + 2, count + 1)
  bytes.copy_items(tag_at, tag_at + 1, count)

  bytes[count_field] = u8(count + 1)
  bytes[tag_at] = tag
  bytes[shared_at + 1] = spot.shared
  bytes[shared_at + 2] += u8(spot.overlap)
  bytes[end_at + 2] = start + u8(spot.overlap + added.size)
  shift_starts(edit bytes, end_at + 3, count - slot, u8(added.size))
  bytes[cut + 3..][..added.size].copy_from(added)
  bytes.store_le32(cut + 3 + added.size, location)

  // Each part of the leaf has opened as it should, and so the whole has the new book.
  prove if applies { count_in(bytes) == count + 1 }
  prove if applies { opened_tags(old bytes, bytes, slot, tag) }
  prove if applies { opened_shared(old bytes, bytes, spot) }
  prove if applies { opened_starts(old bytes, bytes, spot, added.size) }
  prove if applies { opened_records(old bytes, bytes, spot, added, location) }
  proof if applies { opened_packs(old bytes, bytes, books, spot, book) }
}

// Removes a mark, which mustn't be the only one. The leaf keeps its block.
pub inline fn Leaf.remove(self, edit arena: Arena, slot: Slot) {
  spec books = @books(old arena)

  claim if @is_sound(old arena) and slot < books.size and books.size > 1 {
    @has(arena, books.without(slot))
      and @block(arena) == @block(old arena)
      and arena.only_changed(old arena, @block(arena))
  }

  size = @view(arena).size()
  remove_book(edit arena.bytes[@at..@at + reach], slot)
  arena.count_as_free(block_size(size) - block_size(@view(arena).size()))
}

// The bytes that would be in the tails once a book had left.
pub fn View.tails_without(self, slot: Slot) -> Size {
  @tails() - @tail_size(slot) + @handed_on(slot)
}

// When a mark leaves, the next one takes over as much of its tail as it shared.
inline fn View.handed_on(self, slot: Slot) -> u8 {
  shares = max(@shared(slot + 1), @shared(slot)) - @shared(slot)
  if slot + 1 < @count { shares } else { 0 }
}

// Removes a book from the leaf that these bytes start with.
inline fn remove_book(edit bytes: [u8], slot: Slot) {
  spec books = books_in(old bytes)
  spec applies = packs(old bytes, books) and slot < books.size and books.size > 1

  require bytes.size == reach
  claim if applies { packs(bytes, books.without(slot)) }
  claim if applies { size_in(bytes) < size_in(old bytes) }
  claim if applies { only_edits_leaf(old bytes, bytes, size_in(old bytes)) }

  view = View.of(bytes)
  (count, size) = (view.count, view.size())
  kept = view.handed_on(slot)
  dropped = view.tail_size(slot) - kept
  (cut, resume) = (view.record_at(slot) + kept, view.record_at(slot + 1))
  proof if applies { starts_rise(bytes, books) }

  tag_at = tags_offset + slot
  (shared_at, end_at) = (tag_at + count, tag_at + 2 * count + 1)
  bytes[count_field] = u8(count - 1)
  bytes[shared_at + 1] -= kept
  shift_starts(edit bytes, end_at + 1, count - slot - 1, u8.wrap(-Int(dropped)))

  bytes.copy_items(tag_at + 1, tag_at, count - 1)
  bytes.copy_items(shared_at + 1, shared_at - 1, count)
  bytes.copy_items(end_at + 1, end_at - 2, cut - end_at - 1)
  bytes.copy_items(resume, cut - 3, size - resume)

  proof if applies { closed_packs(old bytes, bytes, books, slot) }
}

// Adds `change`, which wraps to subtract, to `count` bytes from `first` on.
inline fn shift_starts(edit bytes: [u8], first: Size, count: Slot, change: u8) {
  claim every at in 0..bytes.size {
    bytes[at]
      == if first <= at < first + count { (old bytes)[at] +% change } else { (old bytes)[at] }
  }

  edit lanes = bytes[first..][..max_count]
  for lane in 0..max_count {
    lanes[lane] = lanes[lane] +% (if u8(lane) < u8(count) { change } else { 0 })
  }
}

inline fn Leaf.room(self, arena: Arena) -> Size { Int(arena.bytes[@at + room_field]) * unit_size }

// Returns this leaf or a copy, in a block with room for `new_size`. What a leaf doesn't need of its
// block counts as free.
inline fn Leaf.resize(self, edit arena: Arena, size: Size, new_size: Size) -> Leaf {
  spec block = @block(old arena)

  claim if (old arena).is_taken(block) and 2 <= size <= new_size and @at + size <= block.end {
    has_moved(old arena, arena, self, result, size)
      and result.at + new_size <= result.block(arena).end
  }

  if new_size > @room(arena) { return @move(edit arena, size, new_size) }
  arena.count_as_free(block_size(size) - block_size(new_size))
  self
}

fn Leaf.move(self, edit arena: Arena, size: Size, new_size: Size) -> Leaf {
  spec block = @block(old arena)

  claim if (old arena).is_taken(block) and 2 <= size <= new_size and @at + size <= block.end {
    has_moved(old arena, arena, self, result, size)
      and result.at + new_size <= result.block(arena).end
  }

  moved = Leaf { at: arena.allocate(new_size) }
  arena.bytes.copy_items(@at, moved.at, size)
  arena.bytes[moved.at + room_field] = u8(block_size(new_size) / unit_size)
  @free(edit arena)
  moved
}

pub fn Leaf.free(self, edit arena: Arena) {
  claim arena.only_changed(old arena, @block(old arena))

  room = @room(arena)
  arena.count_as_free(block_size(@view(arena).size()) - room)
  arena.free(@at, room)
}

// Copies the leaf to a block of another arena that's no larger than it needs.
pub fn Leaf.copy_to(self, arena: Arena, edit other: Arena) -> Leaf {
  claim if @is_sound(arena) and result.at + reach <= other.bytes.size {
    result.has(other, @books(arena))
  }

  claim other.only_changed(old other, result.block(other))

  size = @view(arena).size()
  copied = Leaf { at: other.store(arena.bytes[@at..@at + size]) }
  other.bytes[copied.at + room_field] = u8(block_size(size) / unit_size)
  proof if @is_sound(arena) and copied.at + reach <= other.bytes.size {
    packs_alike(@window(arena), copied.window(other), @books(arena))
  }

  copied
}
