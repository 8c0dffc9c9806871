// Reads a mark eight bytes at a time. Marks vary in size, so a branch on that would be hard to
// predict, and these only have one for marks of under eight bytes.

pub const word_size = 8

// The eight bytes from `at`, with the first in the lowest bits. Those past the end can be anything.
pub inline fn word_at(bytes: [u8], at: Size) -> u64 {
  if bytes.size < word_size { return bytes[at..].load_le64_padded() }
  start = min(at, bytes.size - word_size)
  bytes.load_le64(start).rotate_right(8 * (at - start))
}

// How many bytes two words have in common before they first differ.
pub inline fn common_bytes(a: u64, b: u64) -> Size { (a ^ b).trailing_zeros() >> 3 }
