// Generated marks. They're made of a few pieces, so they often repeat, share a path or are prefixes
// of each other. Two of the page-long piece are too much for a leaf.

import random

pub table Piece | spelling: Str     | times: Int {
  zero          | "\0"              | 1
  a             | "a"               | 1
  b             | "b"               | 1
  word          | "abba"            | 1
  long          | "abbaabbaabbaabb" | 1
  page          | "abba"            | 32
}

pub type Pieces = List<Piece> where it.size <= 3

// The last byte can be any, which fills the larger nodes.
pub data Mark { pieces: Pieces, last: u8? }

pub fn Mark.bytes(self) -> List<u8> {
  var bytes = List<u8>()
  for piece in @pieces { bytes.extend(piece.spelling.repeat(piece.times)) }
  if @last is some(byte) { bytes.push(byte) }
  bytes
}

// A run of marks that differ in their last byte, out of order.
pub data Run { pieces: Pieces, first: u8, count: u8 }

pub fn Run.marks(self) -> List<List<u8>> {
  List.filled_by(@count, i => Mark { pieces: @pieces, last: u8.wrap(@first + i * 7) }.bytes())
}

// A mark, and others that a slip could confuse with it.
pub fn near(mark: [u8]) -> List<List<u8>> {
  var marks: List<List<u8>> = [mark, concat([mark, [0]]), concat([mark, [255]])]
  if mark.last() is some(last) {
    stem = mark[..mark.size - 1]
    marks.append([stem, concat([stem, [last +% 1]]), mark[..mark.size / 2]])
  }

  marks
}

// Sorted marks, each of which extends the start of an earlier one, usually by a little.
pub fn similar_marks(edit rng: random.Rng, count: Size) -> List<List<u8>> {
  (widest, longest) = (rng.choice([1, 3, 20, 255]) else 1, rng.choice([3, 12, 60, 400]) else 3)
  var marks: List<List<u8>> = [[]]
  for _ in 0..count {
    earlier = marks[rng.below(marks.size)]
    added = rng.between(1, if rng.below(8) == 0 { longest } else { 3 })
    ending = List.filled_by(added, _ => u8(rng.between(0, widest)))
    marks.push(concat([earlier[..max(earlier.size - rng.below(6), 0)], ending]))
  }

  sorted_unique(marks)
}

// A mark of this size, which starts with a number.
pub fn padded(n: Int, size: Int) -> Text { "{n.zero_pad(3)} ".pad_end(size, 'x') }

// A mark that's too long to share a leaf with another. It's too long for any if `size` is 300.
pub fn lone(start: [u8], size: Size = 300) -> List<u8> {
  concat([start, List.filled(size, u8('x'))])
}

// The marks as a loader needs them: rising, and with no repeats.
pub fn sorted_unique(take marks: List<List<u8>>) -> List<List<u8>> {
  marks.sort()
  marks.dedup()
  marks
}
