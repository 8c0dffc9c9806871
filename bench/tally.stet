// Counts the books before any place in the plain list, without walking it. It's a Fenwick tree.

// `sums[n]` counts the books in the `lowest_bit(n)` places before the place `n`.
pub type Tally { sums: List<Int> }

pub fn Tally.new(place_count: Size) -> Tally { Tally { sums: List.filled(place_count + 1, 0) } }

pub fn Tally.add(edit self, place: Size, change: Int) {
  var n = place + 1
  while n < @sums.size {
    @sums[n] += change
    n += lowest_bit(n)
  }
}

pub fn Tally.before(self, place: Size) -> Int {
  var n: Int = place, count = 0
  while n > 0 {
    count += @sums[n]
    n -= lowest_bit(n)
  }

  count
}

fn lowest_bit(n: Int) -> Int { n & -n }

test "a tally agrees with counting" (places: List<u8>, end: u8) {
  var tally = Tally.new(256)
  for place in places { tally.add(place, 1) }
  expect tally.before(end) == places.count(place => place < end)
}
