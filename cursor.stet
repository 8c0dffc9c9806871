part of shelfmark

// What a cursor's next step starts from: the end of its range, a mark that it was told to seek,
// which it may return, or the last mark that it returned, which it won't.
type Anchor = unplaced | sought | returned

// Walks through a range in either direction. It doesn't borrow the index, which is passed to each
// step and can change between them.
pub type Cursor {
  range: Range,
  anchor: Anchor = :unplaced,
  // The mark that the cursor last returned or was told to seek. It's empty until then.
  pub readonly mark: List<u8> = [],
  // The walker only saves searching for the mark again. It's at the mark in this version, if any.
  walker: Walker = Walker.new(),
  walker_version: Version? = none,
  // While the walker is at the mark, the range has any that shares this many bytes with it.
  settling_size: Size = 0,
}
  claim @walker_version is none or @range.settling_size(@mark) == @settling_size

// A new cursor's `next` returns the first book in the range, and its `previous` the last.
pub fn Cursor.new(take range: Range = Range.all()) -> Cursor { Cursor { range } }

// Moves to a mark, which needn't be in the index or the range. `next` then returns the first book
// of the range at or after it, and `previous` the last at or before it.
pub fn Cursor.seek(edit self, mark: [u8]) {
  @anchor = :sought
  @mark.clear()
  @mark.extend(mark)
  @walker_version = none
}

// Moves to the first book of the range that's after the cursor's mark, and returns its location. If
// there is none, the cursor stays where it is, and a later call finds one that has arrived since.
pub fn Cursor.next(edit self, index: Index) -> Location? { @step(index.tree, :forward) }

// The same as `next`, in the other direction.
pub simd fn Cursor.previous(edit self, index: Index) -> Location? { @step(index.tree, :backward) }

// Most steps go to a neighbor in the same leaf that's plainly in the range, and just edit the mark.
inline fn Cursor.step(edit self, tree: Tree, direction: Direction) -> Location? {
  // No book outside the range is ever returned, and finding nothing doesn't lose the place.
  claim if result is none {
    @mark == old @mark and @anchor == old @anchor
  } else {
    @range.has(@mark)
  }

  claim identical(@range, old @range)

  if @walker_version == tree.version
      and @walker.step_nearby(tree, edit @mark, direction, @settling_size) is some(location) {
    prove @range.settling_size(@mark) == @settling_size and @range.has(@mark) by {
      range.settles_alike(@range, old @mark, @mark, @settling_size)
    }

    return location
  }

  @step_and_check(tree, direction)
}

simd fn Cursor.step_and_check(edit self, tree: Tree, direction: Direction) -> Location? {
  claim if result is none {
    @mark == old @mark and @anchor == old @anchor
  } else {
    @range.has(@mark)
  }

  claim identical(@range, old @range)

  found = if @walker_version == tree.version {
    @walker.step(tree, @mark, direction)
  } else {
    @place_walker(tree, direction)
  }

  @walker_version = none
  if found is none { return none }
  @settling_size = try @range.settling_size(@walker.mark)
  @anchor = :returned
  swap(edit @mark, edit @walker.mark)
  @walker_version = tree.version
  found
}

// Finds the book beyond the anchor, or beyond the edge of the range if the anchor is short of that.
fn Cursor.place_walker(edit self, tree: Tree, direction: Direction) -> Location? {
  is_placed = @anchor != :unplaced
  if direction == :forward and not (is_placed and @mark >= @range.start) {
    @walker.seek(tree, @range.start, :forward, inclusive: true)
  } else if direction == :backward and @range.end is some(end) and not (is_placed and @mark < end) {
    @walker.seek(tree, end, :backward, inclusive: false)
  } else if is_placed {
    @walker.seek(tree, @mark, direction, inclusive: @anchor == :sought)
  } else {
    @walker.rewind(tree, direction)
  }
}
