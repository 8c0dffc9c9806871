// An ordered map from shelf marks to locations, built as an adaptive radix tree.
//
// A mark is any string of bytes, even an empty one. Marks are ordered byte by byte, and a mark
// comes before those that it's a prefix of.

pub module

part cursor, loader

import ./range
import ./tree/arena { Arena }
import ./tree/builder { Builder }
import ./tree/tree { Tree }
import ./tree/version { Version }
import ./tree/walker { Direction, Walker }

pub type Range = range.Range

// Where a book is, such as the number of its bin.
pub type Location = u32

pub type Index { tree: Tree }

pub fn Index.new() -> Index { Index { tree: Tree.new() } }

// The number of marks.
pub fn Index.size(self) -> Size { @tree.size }

pub fn Index.get(self, mark: [u8]) -> Location? { @tree.get(mark) }

// Records that a book has arrived or moved. Returns where it was before, if it was in the index.
pub fn Index.put(edit self, mark: [u8], location: Location) -> ignorable Location? {
  @tree.put(mark, location)
}

// Withdraws a book. Returns where it was, if it was in the index.
pub fn Index.remove(edit self, mark: [u8]) -> ignorable Location? { @tree.remove(mark) }

// The bytes that hold the marks and locations, and those in freed nodes that are waiting for reuse.
pub data Memory { used: Int, free: Int }

pub fn Index.memory(self) -> Memory {
  Memory { used: @tree.arena.used_size(), free: @tree.arena.free_size }
}

// Gives back the freed nodes' memory, and lays the others out in order, which suits scans. It
// copies the whole index. `put` and `remove` do this themselves once over half of it is free.
pub fn Index.compact(edit self) { @tree.compact() }
