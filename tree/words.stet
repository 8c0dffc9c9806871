// Reads a mark eight bytes at a time. Marks vary in size, so a branch on that would be hard to
// predict, and these only have one for marks of under eight bytes.

import masks

pub const word_size = 8

// The eight bytes from `at`, with the first in the lowest bits. Those past the end can be anything.
pub inline fn word_at(bytes: [u8], at: Size) -> u64 {
  require at <= bytes.size
  claim every k in 0..word_size {
    if at + k < bytes.size { byte_of(result, k) == bytes[at + k] }
  }

  if bytes.size < word_size { return bytes[at..].load_le64_padded() }
  start = min(at, bytes.size - word_size)
  proof loaded_word_has_bytes(bytes, start)
  proof if at - start < word_size { rotated_bytes(bytes.load_le64(start), at - start) }
  bytes.load_le64(start).rotate_right(8 * (at - start))
}

proof fn rotated_bytes(word: u64, count: Int) {
  require 0 <= count < word_size
  claim every k in 0..word_size - count {
    byte_of(word.rotate_right(8 * count), k) == byte_of(word, count + k)
  }
}

// How many bytes two words have in common before they first differ.
pub inline fn common_bytes(a: u64, b: u64) -> Size {
  claim result <= word_size
  claim every k in 0..result { byte_of(a, k) == byte_of(b, k) }
  claim result == word_size or byte_of(a, result) != byte_of(b, result)

  (a ^ b).trailing_zeros() >> 3
}

// How many of the eight bytes from `start` agree with a mark from `at` on. Any that are past the
// mark's end may or may not be counted.
pub inline fn common_with(padded: [u8], start: Size, mark: [u8], at: Size) -> Size {
  claim result <= word_size, start + word_size <= padded.size
  claim every k in at..min(at + result, mark.size) { mark[k] == padded[start + k - at] }
  claim if result < word_size and at + result < mark.size {
    mark[at + result] != padded[start + result]
  }

  (left, right) = (padded.load_le64(start), word_at(mark, at))
  proof loaded_word_has_bytes(padded, start)
  same = common_bytes(left, right)

  same
}

// How many bytes two marks have in common before they first differ, or one of them ends.
pub inline fn common_size(a: [u8], b: [u8]) -> Size {
  claim result == a.common_prefix(b).size

  limit = min(a.size, b.size)
  if limit < 16 { return a.common_prefix(b).size }

  // Two vectors, which may overlap, cover up to 32 bytes.
  second = min(16, limit - 16)
  differing = differing_bytes(a, b, 0) | (differing_bytes(a, b, second) << second)
  size = (differing | (u64(1) << (second + 16))).trailing_zeros()
  if size < 32 { size } else { size + a[size..].common_prefix(b[size..]).size }
}

inline fn differing_bytes(a: [u8], b: [u8], at: Size) -> u64 {
  (left, right) = (a[at..at + 16], b[at..at + 16])
  masks.bitmask_x16(lane => left[lane] != right[lane])
}

// Adds a mark's bytes from `at` on to a list.
pub inline fn add_rest(edit list: List<u8>, mark: [u8], at: Size) {
  require at <= mark.size
  claim list == old list + mark[at..]

  size = mark.size - at
  if size > 2 * word_size { return list.extend(mark[at..]) }

  // Most tails are this short. Storing two whole words and cutting off what's spare is quicker than
  // a copy whose size varies.
  end = list.size + size
  list.put_le64(word_at(mark, at))
  list.put_le64(word_at(mark, min(at + word_size, mark.size)))
  list.truncate(end)
}

// Whether the first `size` bytes are the same. `padded` has at least two words.
pub inline fn starts_alike(padded: [u8], mark: [u8], size: Size) -> Bool {
  claim if size <= mark.size { result == (padded[..size] == mark[..size]) }

  if size > 2 * word_size { return padded[..size] == mark[..size] }
  first = common_with(padded, 0, mark, 0)
  second = common_with(padded, word_size, mark, min(word_size, mark.size))

  // The second word only counts if all of the first matched. The division is 1 then and otherwise
  // 0, which saves a branch.
  first + first / word_size * second >= size
}

// A hash of the whole mark. Its words overlap as needed, so that up to 32 bytes take no loop.
pub inline fn hash_of(mark: [u8]) -> u64 {
  seed = u64(mark.size) *% salts[0]
  if mark.size < word_size {
    return fold(mark.load_le64_padded() ^ salts[1], seed ^ salts[2])
  }

  last = mark.size - word_size
  var hash = fold(mark.load_le64(0) ^ salts[1], mark.load_le64(min(8, last)) ^ seed)
  for at in 24..last by 16 {
    hash = fold(mark.load_le64(at) ^ salts[1], mark.load_le64(min(at + 8, last)) ^ hash)
  }

  hash ^ fold(mark.load_le64(min(16, last)) ^ salts[2], mark.load_le64(last) ^ salts[3])
}

// The first digits of pi's fraction, as numbers with no pattern.
const salts: [u64; 4] = [
  0x243f_6a88_85a3_08d3,
  0x1319_8a2e_0370_7344,
  0xa409_3822_299f_31d0,
  0x082e_fa98_ec4e_6c89,
]

inline fn fold(a: u64, b: u64) -> u64 { (a *% b) ^ a.mul_high(b) }
