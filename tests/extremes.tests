import shelfmark { Cursor, Index, Loader, Range }

test "a mark can be a megabyte long" {
  long = List.filled(1 << 20, u8('x'))
  marks = [copy long[..300], long, concat([long, "a"]), concat([long[..70_000], "y"])]
  var index = Index.new()
  for i, mark in reverse marks { index.put(mark, u32(i)) }

  var cursor = Cursor.new(Range.prefix("xx"))
  for i, mark in marks {
    expect cursor.next(index) == u32(i) and cursor.mark == mark
    expect index.remove(mark) == u32(i)
  }

  expect index.size() == 0 and index.memory().used == Index.new().memory().used
}

test "every mark can be a prefix of the next, a thousand deep" {
  longest = List.filled(1000, each(u8(0), u8(255)))
  var loader = Loader.new()
  for size in 0..=1000 { loader.add(longest[..size], u32(size)) }
  var index = loader.finish(), cursor = Cursor.new()
  index.compact()
  for size in reverse 0..=1000 {
    expect cursor.previous(index) == u32(size) and cursor.mark.size == size
  }

  for size in 0..1000 { expect index.remove(longest[..size]) == u32(size) }
  expect index.get(longest) == 1000 and index.size() == 1
}

test "any stretch of a chain of a thousand prefixes can be counted, withdrawn and jumped over" {
  longest = List.filled(1000, each(u8(0), u8(255)))
  (first, end) = (each(0, 1, 400), each(401, 990, 1000))
  var loader = Loader.new()
  for size in 0..=1000 { loader.add(longest[..size], u32(size)) }

  var index = loader.finish(), cursor = Cursor.new()
  range = Range.half_open(longest[..first], longest[..end])
  expect index.count(range) == end - first and index.remove_range(range) == end - first
  expect cursor.jump(index, first) == u32(end) and cursor.mark.size == end
  expect cursor.previous(index) == u32.of(first - 1)
  expect index.position(longest) == 1000 - (end - first) and index.get(longest) == 1000
}
