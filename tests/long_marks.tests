// Very long marks and deep chains of prefixes, and ranges beside, around and up to them.

import random
import shelfmark { Cursor, Index, Loader, Range }
import tasks
import ./support/indexes { index_of }
import ./support/plain { Shelf }
import ./support/scans { scan }

test "a mark can be a megabyte long" {
  long = List.filled(1 << 20, u8('x'))
  marks = [copy long[..300], long, concat([long, "a"]), concat([long[..70_000], "y"])]
  var index = Index.new()
  for i, mark in reverse marks { index.put(mark, u32(i)) }

  var cursor = Cursor.new(Range.prefix("xx"))
  for i, mark in marks {
    expect cursor.next(index) == u32(i) and cursor.mark == mark
    expect index.remove(mark) == u32(i)
  }

  expect index.size() == 0 and index.memory().used == Index.new().memory().used
}

test "every mark can be a prefix of the next, a thousand deep" {
  longest = List.filled(1000, each(u8(0), u8(255)))
  var loader = Loader.new()
  for size in 0..=1000 { loader.add(longest[..size], u32(size)) }
  var index = loader.finish(), cursor = Cursor.new()
  index.compact()
  for size in reverse 0..=1000 {
    expect cursor.previous(index) == u32(size) and cursor.mark.size == size
  }

  for size in 0..1000 { expect index.remove(longest[..size]) == u32(size) }
  expect index.get(longest) == 1000 and index.size() == 1
}

test "any stretch of a chain of a thousand prefixes can be counted, withdrawn and jumped over" {
  longest = List.filled(1000, each(u8(0), u8(255)))
  (first, end) = (each(0, 1, 400), each(401, 990, 1000))
  var loader = Loader.new()
  for size in 0..=1000 { loader.add(longest[..size], u32(size)) }

  var index = loader.finish(), cursor = Cursor.new()
  range = Range.half_open(longest[..first], longest[..end])
  expect index.count(range) == end - first and index.remove_range(range) == end - first
  expect cursor.jump(index, first) == u32(end) and cursor.mark.size == end
  expect cursor.previous(index) == u32.of(first - 1)
  expect index.position(longest) == 1000 - (end - first) and index.get(longest) == 1000
}

fn jump(index: Index, range: Range, number: Int) -> u32? {
  var cursor = Cursor.new(range)
  cursor.jump(index, number)
}

test "a range's edge can be as near to a long mark as it likes" {
  (long, nearly) = ("M".repeat(1 << 20), "M".repeat((1 << 20) - 1))
  index = index_of(["A1", "A2", long, "Z"])
  var cursor = Cursor.new(Range.prefix("M"))
  expect cursor.next(index) == 3 and cursor.mark == long.bytes and cursor.next(index) is none

  for range in [Range.between("A2", long), Range.half_open("A2", nearly + "N")] {
    expect scan(index, range).locations() == [2, 3] and jump(index, range, 1) == 3
  }

  for range in [Range.half_open("A2", long), Range.between("A2", nearly)] {
    expect scan(index, range).locations() == [2] and jump(index, range, 1) is none
  }
}

const long_size = 50_000

// A few letters, perhaps on both sides of a long run. So a long path can end a mark or lead to
// more.
fn draw_mark(edit rng: random.Rng) -> List<u8> {
  var mark = List.filled_by(rng.below(3), _ => u8(rng.between('L', 'N')))
  if rng.below(3) == 0 {
    mark.grow_by(long_size, 'M')
    for _ in 0..rng.below(3) { mark.push(u8(rng.between('L', 'N'))) }
  }

  mark
}

// Unless a call has to handle a long mark, this gives it too little memory to copy one.
fn limits_for(handled: [List<u8>]) -> tasks.Limits {
  if handled.any(mark => mark.size >= long_size) { return tasks.Limits {} }
  tasks.Limits { memory: long_size / 2 }
}

test "calls cover just their range, and copy no long mark from outside it" (seed: u64) {
  var rng = random.new(seed), index = Index.new(), shelf = Shelf {}
  for location in 0..rng.between(1, 12) {
    mark = draw_mark(edit rng)
    expect index.put(mark, u32(location)) == shelf.put(mark, u32(location))
  }

  for _ in 0..8 {
    (first, end, sought) = (draw_mark(edit rng), draw_mark(edit rng), draw_mark(edit rng))
    range = Range.half_open(first, end)
    books = shelf.books.filter(book => first <= book.mark and book.mark < end)
    locations = books.map(book => book.location)
    limits = limits_for(books.map(book => book.mark) + [first, end, sought])
    expect tasks.isolated(limits: limits, () => scan(index, range)).books == books
    expect tasks.isolated(limits: limits, () => scan(index, range, forward: false)).books
      == books.reversed()
    for number in 0..=shelf.books.size {
      expect tasks.isolated(limits: limits, () => jump(index, range, number))
        == locations.get(number)
    }

    // The sought mark may be far outside the range.
    (after, before) = tasks.isolated(limits: limits, () => {
      var cursor = Cursor.new(range)
      cursor.seek(sought)
      next = cursor.next(index)
      cursor.seek(sought)
      (next, cursor.previous(index))
    })

    expect after == books.first_where(book => book.mark >= sought)?.location
    expect before == books.last_where(book => book.mark <= sought)?.location

    var rest = copy index
    expect rest.remove_range(range) == books.size
    expect scan(rest).locations()
      == shelf.books.map(book => book.location).filter(location => not locations.has(location))
  }
}
