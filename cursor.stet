part of shelfmark

// What a cursor's next step starts from: the end of its range, a mark that it was told to seek,
// which it may return, or the last mark that it returned, which it won't.
type Anchor = unplaced | sought | returned

// Walks through a range in either direction. It doesn't borrow the index, which is passed to each
// step and can change between them.
pub type Cursor {
  range: Range,
  anchor: Anchor = :unplaced,
  // The mark that the cursor last returned or was told to seek. It's empty until then.
  pub readonly mark: List<u8> = [],
  // The walker only saves searching for the mark again. It's at the mark in this version, if any.
  walker: Walker = Walker.new(),
  walker_version: Version? = none,
  // While the walker is at the mark, the range has any that shares this many bytes with it.
  settling_size: Size = 0,
}
  claim @walker_version is none or @range.settling_size(@mark) == @settling_size
  claim @walker_version is none or @anchor == :returned

// Whether a step in this direction may return a mark, if the range has it.
spec fn Cursor.is_ahead(self, mark: [u8], direction: Direction) -> Bool {
  @anchor == :unplaced or direction.is_beyond(mark, @mark) or (@anchor == :sought and mark == @mark)
}

// Whether the cursor has moved to the nearest book of its range that was ahead of it, and `found`
// is that book's location. It can only be none if there was no such book.
spec fn Cursor.has_stepped(
  self,
  before: Cursor,
  tree: Tree,
  direction: Direction,
  found: Location?,
) -> Bool {
  (found is none
      or (@anchor == :returned
        and before.range.has(@mark)
        and before.is_ahead(@mark, direction)
        and tree.location_of(@mark) == found))
    and (every other: [u8] {
      if before.range.has(other)
          and before.is_ahead(other, direction)
          and tree.location_of(other) is not none {
        found is not none and not direction.is_beyond(@mark, other)
      }
    })
}

// No book outside the range is ever returned, and finding nothing doesn't lose the place.
spec fn Cursor.keeps_to_range(self, before: Cursor, found: Location?) -> Bool {
  identical(@range, before.range)
    and if found is none {
      @mark == before.mark and @anchor == before.anchor
    } else {
      @range.has(@mark)
    }
}

// Any place that the cursor holds for this version of the tree is still good. A step leaves it so,
// and it's so for any other version.
spec fn Cursor.suits(self, tree: Tree) -> Bool {
  @walker_version != tree.version or @walker.is_at(tree, @mark)
}

// A new cursor's `next` returns the first book in the range, and its `previous` the last.
pub fn Cursor.new(take range: Range = Range.all()) -> Cursor {
  claim result.anchor == :unplaced,
    result.walker_version is none,
    identical(result.range, old range)

  Cursor { range }
}

// Moves to a mark, which needn't be in the index or the range. `next` then returns the first book
// of the range at or after it, and `previous` the last at or before it.
pub fn Cursor.seek(edit self, mark: [u8]) {
  claim @anchor == :sought, @mark == mark, @walker_version is none, identical(@range, old @range)

  @anchor = :sought
  @mark.clear()
  @mark.extend(mark)
  @walker_version = none
}

// Moves to the first book of the range that's after the cursor's mark, and returns its location. If
// there is none, the cursor stays where it is, and a later call finds one that has arrived since.
pub fn Cursor.next(edit self, index: Index) -> Location? {
  claim @keeps_to_range(old self, result)
  claim if index.tree.is_sound() and (old self).suits(index.tree) {
    @has_stepped(old self, index.tree, :forward, result) and @suits(index.tree)
  }

  @step(index.tree, :forward)
}

// The same as `next`, in the other direction.
//
// It's `simd` because a step back in a leaf gathers the mark from earlier tails, with vectors. A
// step forward only copies one tail, so `next` would gain nothing, and would pay to test the
// processor.
pub simd fn Cursor.previous(edit self, index: Index) -> Location? {
  claim @keeps_to_range(old self, result)
  claim if index.tree.is_sound() and (old self).suits(index.tree) {
    @has_stepped(old self, index.tree, :backward, result) and @suits(index.tree)
  }

  @step(index.tree, :backward)
}

// Moves to the book that has this number, counting from 0 at the start of the range, and returns
// its location. The next step goes on from there. If there's no such book, the cursor stays as it
// was.
pub fn Cursor.jump(edit self, index: Index, number: Int) -> Location? {
  claim @keeps_to_range(old self, result)
  claim if result is none {
    identical(self, old self)
  } else {
    @anchor == :returned and @walker_version is none
  }

  claim every scan: [List<u8>] {
    if index.tree.numbers(scan) {
      if @range.select(scan).get(number) is some(chosen) {
        @mark == chosen and result is not none and result == index.tree.location_of(chosen)
      } else {
        result is none
      }
    }
  } by {
    ranks_bound(index.tree, scan, @range)
  }

  first = index.position(@range.start)
  if not 0 <= number < index.size() - first { return none }
  (mark, location) = if @range.end is some(end) {
    try index.tree.book_unless_past(first + number, end)
  } else {
    index.tree.book_at(first + number)
  }

  prove every scan: [List<u8>] {
    if index.tree.numbers(scan) { scan.get(first + number) == mark }
  } by {
    rank_parts(index.tree, scan, mark)
  }

  if not @range.has(mark) { return none }

  @walker_version = none
  @anchor = :returned
  @mark = mark
  location
}

// Most steps go to a neighbor in the same leaf that's plainly in the range, and just edit the mark.
inline fn Cursor.step(edit self, tree: Tree, direction: Direction) -> Location? {
  claim @keeps_to_range(old self, result)
  claim if tree.is_sound() and (old self).suits(tree) {
    @has_stepped(old self, tree, direction, result) and @suits(tree)
  }

  if @walker_version == tree.version
      and @walker.step_nearby(tree, edit @mark, direction, @settling_size) is some(location) {
    // The new mark starts with the bytes that settled the old one, so the range has it too.
    proof range.settles_alike(@range, old @mark, @mark, @settling_size)
    return location
  }

  @step_and_check(tree, direction)
}

simd fn Cursor.step_and_check(edit self, tree: Tree, direction: Direction) -> Location? {
  claim @keeps_to_range(old self, result)
  claim if tree.is_sound() and (old self).suits(tree) {
    @has_stepped(old self, tree, direction, result) and @suits(tree)
  }

  found = if @walker_version == tree.version {
    @walker.step(tree, @range, @mark, direction)
  } else {
    @place_walker(tree, direction)
  }

  prove if tree.is_sound() and (old self).suits(tree) {
    @walker.has_found(tree, @range, (old self).way(direction), found)
  }

  @walker_version = none
  if found is none { return none }
  @settling_size = try @range.settling_size(@walker.mark)
  @anchor = :returned
  swap(edit @mark, edit @walker.mark)
  @walker_version = tree.version
  found
}

// Finds the book beyond the anchor, or beyond the edge of the range if the anchor is short of that.
fn Cursor.place_walker(edit self, tree: Tree, direction: Direction) -> Location? {
  claim identical(self, Cursor { ..old self, walker: @walker })
  claim if tree.is_sound() { @walker.has_found(tree, @range, @way(direction), result) }

  is_placed = @anchor != :unplaced
  if direction == :forward and not (is_placed and @mark >= @range.start) {
    @walker.seek(tree, @range, @range.start, :forward, inclusive: true)
  } else if direction == :backward and @range.end is some(end) and not (is_placed and @mark < end) {
    @walker.seek(tree, @range, end, :backward, inclusive: false)
  } else if is_placed {
    @walker.seek(tree, @range, @mark, direction, inclusive: @anchor == :sought)
  } else {
    @walker.rewind(tree, @range, direction)
  }
}

// Where a step has to look: beyond the anchor, or from the range's edge if that's further.
spec fn Cursor.way(self, direction: Direction) -> Way {
  if direction == :forward and not (@anchor != :unplaced and @mark >= @range.start) {
    return Way { direction, base: @range.start, inclusive: true }
  }

  if direction == :backward
      and @range.end is some(end)
      and not (@anchor != :unplaced and @mark < end) {
    return past(end, direction)
  }

  if @anchor == :unplaced { return Way { direction, base: none, inclusive: false } }
  Way { direction, base: @mark, inclusive: @anchor == :sought }
}
