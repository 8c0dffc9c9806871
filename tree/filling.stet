// How full a leaf is, or would be, and whether that leaves it enough room.

import ./arena { block_size }
import ./leaf { leaf_size, max_count, max_tails }

// If it has no books, there's no leaf.
pub data Filling { count: Size = 0, tails: Size = 0 }

pub fn Filling.is_empty(self) -> Bool { @count == 0 }

pub fn Filling.size(self) -> Size { leaf_size(@count, @tails) }

pub fn Filling.used_size(self) -> Size {
  if @is_empty() { 0 } else { block_size(@size()) }
}

// Whether the leaf has enough room left that it won't soon be cut again.
pub fn Filling.is_roomy(self) -> Bool {
  @count <= max_count * 3 / 4 and @tails <= max_tails * 3 / 4
}

pub fn Filling.joined(self, other: Filling) -> Filling {
  Filling { count: @count + other.count, tails: @tails + other.tails }
}

pub fn Filling.can_join(self, other: Filling) -> Bool {
  not other.is_empty() and @joined(other).is_roomy()
}

// The leaf once it has taken in its node's path and book.
pub fn Filling.raised(self, path_size: Size, has_location: Bool) -> Filling {
  Filling { count: @count + Int(has_location), tails: @tails + path_size }
}
