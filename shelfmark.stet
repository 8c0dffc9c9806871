// An ordered map from shelf marks to locations, built as an adaptive radix tree.
//
// A mark is any string of bytes, even an empty one. Marks are ordered byte by byte, and a mark
// comes before those that it's a prefix of.

pub module

part cursor, loader

import ./range
import ./tree/builder { Builder }
import ./tree/tree { Tree, rank_parts }
import ./tree/version { Version }
import ./tree/walker { Direction, Walker, Way, past }
import ./tree/words { common_size }

pub type Range = range.Range

// Where a book is, such as the number of its bin.
pub type Location = u32

// Links reach 32 GiB. Free blocks can take as much again as those in use, and one change can copy a
// node that's nearly as large as the index. So below this limit, a withdrawal always has room.
pub const most_bytes = 4 << 30

// A new mark is refused if its size and the bytes in use add up to more than this.
pub type MaxBytes = Int where 0 <= it <= most_bytes

pub data Full { max_bytes: Int }

Full is Shown {
  fn text(self) -> Text {
    "the index has no room for the mark within max_bytes ({@max_bytes})"
  }
}

// Another book, which is at `location`, has the mark that a book was to be relabelled with.
pub data Taken { location: Location }

Taken is Shown {
  fn text(self) -> Text { "the mark is taken by the book at location {@location}" }
}

pub type Index { tree: Tree, max_bytes: MaxBytes }
  claim every method { @max_bytes == old @max_bytes }
  claim every method {
    @tree.version == old @tree.version or @is_newer_than(old self)
  }

pub fn Index.new(max_bytes: MaxBytes = most_bytes) -> Index {
  claim result.size() == 0, result.max_bytes == max_bytes
  claim result.tree.is_sound(), result.tree.numbers([])
  claim every mark: [u8] { result.get(mark) is none }

  Index { tree: Tree.new(), max_bytes }
}

// The number of marks.
pub fn Index.size(self) -> Size { @tree.size }

pub fn Index.get(self, mark: [u8]) -> Location? {
  claim if @tree.is_sound() { result == @tree.location_of(mark) }

  @tree.get(mark)
}

// How many books come strictly before a mark, which needn't be in the index.
pub fn Index.position(self, mark: [u8]) -> Size {
  claim every scan: [List<u8>] {
    if @tree.numbers(scan) { result == scan.count(other => other < mark) }
  } by {
    rank_parts(@tree, scan, mark)
  }

  @tree.position(mark)
}

// How many books are in a range.
pub fn Index.count(self, range: Range) -> Size {
  claim every scan: [List<u8>] {
    if @tree.numbers(scan) { result == range.select(scan).size }
  } by {
    ranks_bound(@tree, scan, range)
  }

  end = if range.end is some(mark) { @position(mark) } else { @size() }

  // A reversed range ends before it starts.
  max(end - @position(range.start), 0)
}

// Records that a book has arrived or moved. Returns where it was before, if it was in the index.
pub fn Index.put(edit self, mark: [u8], location: Location) -> ignorable Location? fails Full {
  // A book that's already there can always be moved.
  claim fails == ((old self).get(mark) is none and old @memory().used + mark.size > @max_bytes)
  claim if fails { identical(self, old self) }
  claim if succeeds { @size() == (old self).size() + Int(result is none) }
  claim if succeeds and result is none { @is_newer_than(old self) and @tree.is_dense() }
  claim if (old @tree).is_sound() and (old self).get(mark) is some(previous) {
    succeeds and result == previous
  }

  if @memory().used + mark.size > @max_bytes and @get(mark) is none {
    fail Full { max_bytes: @max_bytes }
  }

  @tree.put(mark, location)
}

// Withdraws a book. Returns where it was, if it was in the index.
pub fn Index.remove(edit self, mark: [u8]) -> ignorable Location? {
  claim if (old @tree).is_sound() { result == (old self).get(mark) }
  claim if result is none {
    identical(self, old self)
  } else {
    @size() == (old self).size() - 1 and @is_newer_than(old self) and @tree.is_dense()
  }

  @tree.remove(mark)
}

// Withdraws a book, and has it arrive under a new mark at the same location. Returns that location,
// or none if no book has the old mark. If the new one is refused, the book keeps the old one.
pub fn Index.relabel(edit self, old_mark: [u8], new_mark: [u8]) -> ignorable Location?
    fails Taken | Full {
  spec is_change = (old self).get(old_mark) is not none and new_mark != old_mark
  spec is_taken = (old self).get(new_mark) is not none

  claim (fails Taken(_)) == (is_change and is_taken)
  claim (fails Full(_))
    == (is_change and not is_taken and not (old self).has_room_without(old_mark, new_mark.size))
  claim if succeeds { result == (old self).get(old_mark) }

  // A refusal never loses the book, or overwrites another.
  claim if fails or not is_change { identical(self, old self) }
  claim if succeeds and is_change and (old @tree).is_sound() { @is_newer_than(old self) }

  location = try @get(old_mark)
  if new_mark == old_mark { return location }
  if @get(new_mark) is some(other) { fail Taken { location: other } }
  if not @has_room_without(old_mark, new_mark.size) { fail Full { max_bytes: @max_bytes } }

  _ = @tree.remove(old_mark)
  _ = @tree.put(new_mark, location)
  location
}

// Whether `put` would accept a new mark of this size, once a book that's here had been withdrawn.
fn Index.has_room_without(self, mark: [u8], size: Size) -> Bool {
  // It copies no part of the tree, so it can't pay for copying a long mark that's nearby.
  claim never allocates

  // Only an index that's near its limit needs to know what the withdrawal would free.
  @tree.most_used_after_removal() + size <= @max_bytes
    or @tree.used_size_without(mark) + size <= @max_bytes
}

// Withdraws all the books in a range, and returns how many there were.
pub fn Index.remove_range(edit self, range: Range) -> ignorable Size {
  claim result == (old self).count(range), @size() == (old self).size() - result
  claim if result == 0 {
    identical(self, old self)
  } else {
    @is_newer_than(old self) and @tree.is_dense()
  }

  count = @count(range)
  if count > 0 { @tree.remove_stretch(@position(range.start), count) }
  count
}

// The bytes that hold the marks and locations, and those that were freed and are waiting for reuse.
pub data Memory { used: Int, free: Int }

pub fn Index.memory(self) -> Memory { Memory { used: @tree.used_size(), free: @tree.free_size() } }

// Gives back the memory that nodes and leaves have freed, and lays the rest out in order, which
// suits scans. It copies the whole index. Arrivals and withdrawals do this too, once over half of
// it is free.
pub fn Index.compact(edit self) {
  claim @size() == (old self).size(), @memory().free == 0, @is_newer_than(old self)

  @tree.compact()
}

// If so, no cursor will keep a place that it saved in the earlier one.
spec fn Index.is_newer_than(self, earlier: Index) -> Bool {
  @tree.version.changes > earlier.tree.version.changes
}

// A range's books are those between the ranks of its two ends.
proof fn ranks_bound(tree: Tree, scan: [List<u8>], bounds: Range) {
  spec first = tree.rank(bounds.start)
  spec end = if bounds.end is some(mark) { max(tree.rank(mark), first) } else { scan.size }

  require tree.numbers(scan), every mark in scan { mark.size <= 1 << 48 }

  claim 0 <= first <= end <= scan.size and bounds.select(scan) == scan[first..end]
  claim every i in 0..scan.size { bounds.has(scan[i]) == (first <= i < end) }

  rank_parts(tree, scan, bounds.start)
  if bounds.end is some(mark) { rank_parts(tree, scan, mark) }
  range.selects_run(bounds, scan, first, end)
}
