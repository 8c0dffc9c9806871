// The stretch of shelf that a cursor, a count or a range withdrawal covers.

import ./tree/words { common_size }

// The marks from `start` up to, but not including, `end`. Without an end it has every later mark.
pub type Range { pub readonly start: List<u8>, pub readonly end: List<u8>? }

pub fn Range.all() -> Range {
  claim every mark: [u8] { result.has(mark) }

  Range { start: [], end: none }
}

// `first` and every mark after it.
pub fn Range.starting_at(first: [u8]) -> Range {
  claim every mark: [u8] { result.has(mark) == (first <= mark) }

  Range { start: first, end: none }
}

// The marks from `first` up to, but not including, `end`.
pub fn Range.half_open(first: [u8], end: [u8]) -> Range {
  claim every mark: [u8] { result.has(mark) == (first <= mark and mark < end) }

  Range { start: first, end }
}

// The marks from `first` to `last`, including both. It's empty if `last` comes before `first`.
pub fn Range.between(first: [u8], last: [u8]) -> Range {
  claim every mark: [u8] { result.has(mark) == (first <= mark and mark <= last) }

  // No mark lies between `last` and `last` with a zero after it.
  var end = copy last
  end.push(0)
  prove every mark: [u8] { (mark < end[..]) == (mark <= last) } by { next_mark(last, end, mark) }
  Range { start: first, end }
}

// The marks that start with `prefix`, including the prefix itself.
pub fn Range.prefix(prefix: [u8]) -> Range {
  claim every mark: [u8] { result.has(mark) == mark.starts_with(prefix) }

  // The range ends where the last byte that can be raised has been.
  raised = prefix.find_last_where(byte => byte < 0xff) else {
    prove every mark: [u8] { (prefix <= mark) == mark.starts_with(prefix) }

    return Range.starting_at(prefix)
  }

  var end = copy prefix[..raised + 1]
  end[raised] += 1
  prove every mark: [u8] {
    (prefix <= mark and mark < end[..]) == mark.starts_with(prefix)
  } by {
    raised_end(prefix, end, raised, mark)
  }

  Range { start: prefix, end }
}

pub fn Range.has(self, mark: [u8]) -> Bool {
  @start[..] <= mark and not (@end is some(end) and end[..] <= mark)
}

pub spec fn Range.select(self, marks: [List<u8>]) -> List<List<u8>> {
  marks.filter(mark => @has(mark))
}

// If the range has a mark, returns how many of its first bytes settle that: the range has every
// mark that starts with them too. That can be one more than the mark has.
pub fn Range.settling_size(self, mark: [u8]) -> Size? {
  claim (result is not none) == @has(mark)

  low = common_size(@start, mark)
  if low < @start.size and (low == mark.size or mark[low] < @start[low]) { return none }
  above_start = min(low + 1, @start.size)
  end = @end else return above_start

  high = common_size(end, mark)
  if high == end.size or (high < mark.size and mark[high] > end[high]) { return none }
  max(above_start, high + 1)
}

// The rest is only for the proofs above.

// Where two marks first differ, or one of them ends.
spec fn fork(a: [u8], b: [u8]) -> Int {
  claim 0 <= result <= min(a.size, b.size), a[..result] == b[..result]
  claim result == min(a.size, b.size) or a[result] != b[result]
  decreases a.size

  if a.size == 0 or b.size == 0 or a[0] != b[0] { 0 } else { 1 + fork(a[1..], b[1..]) }
}

proof fn next_mark(last: [u8], end: [u8], mark: [u8]) {
  require end == last + [0]
  claim (mark < end) == (mark <= last)
}

proof fn raised_end(prefix: [u8], end: [u8], raised: Int, mark: [u8]) {
  require 0 <= raised < prefix.size, end.size == raised + 1
  require end[..raised] == prefix[..raised], end[raised] == prefix[raised] + 1
  require every i in raised + 1..prefix.size { prefix[i] == 0xff }
  claim (prefix <= mark and mark < end) == mark.starts_with(prefix)

  i = fork(mark, prefix)
  less_past(mark, prefix, i)
  less_past(mark, end, min(i, raised))
  if i >= raised and mark.size > raised and mark[raised] == end[raised] {
    less_past(mark, end, raised + 1)
  }
}

// A mark that starts with the bytes that settle another is in the range too, by the same bytes.
pub proof fn settles_alike(range: Range, mark: [u8], other: [u8], size: Size) {
  require range.settling_size(mark) == size
  require size <= mark.size, size <= other.size, other[..size] == mark[..size]
  claim range.settling_size(other) == size, range.has(other)

  forks_alike(range.start, mark, other, size)
  if range.end is some(end) { forks_alike(end, mark, other, size) }
}

// Two marks that agree past where one of them leaves a bound, both leave it there.
proof fn forks_alike(bound: [u8], mark: [u8], other: [u8], size: Size) {
  require size <= mark.size, size <= other.size, other[..size] == mark[..size]
  require min(bound.common_prefix(mark).size + 1, bound.size) <= size
  claim bound.common_prefix(other).size == bound.common_prefix(mark).size
}

pub proof fn selects_run(range: Range, marks: [List<u8>], first: Int, end: Int) {
  require 0 <= first <= end <= marks.size
  require every i in 0..marks.size { range.has(marks[i]) == (first <= i < end) }
  claim range.select(marks) == marks[first..end]
  decreases marks.size

  last = marks.size - 1
  if last >= 0 {
    selects_run(range, marks[..last], min(first, last), min(end, last))
  }
}
