import shelfmark { Cursor, Index }

fn padded(n: Int, size: Int) -> Text { "{n.zero_pad(3)} ".pad_end(size, 'x') }

test "an arrival takes the node that a withdrawal freed" {
  var index = Index.new()
  for n in 0..100 { index.put(padded(n, 20), 1) }
  before = index.memory()
  index.remove(padded(42, 20))
  expect index.memory().free > 0
  index.put("042 another book, v2", 2)
  expect index.memory() == before
}

test "free nodes don't pile up when marks keep changing in size" {
  var index = Index.new()
  for size in 200..4000 by 200 {
    for n in 0..50 { index.put(padded(n, size), 1) }
    for n in 0..50 { index.remove(padded(n, size)) }
    expect index.memory().used == Index.new().memory().used and index.memory().free < 66_000
  }
}

test "a cursor carries on when a withdrawal compacts the index" {
  var index = Index.new(), cursor = Cursor.new(), compactions = 0
  for n in 0..200 { index.put(padded(n, 1000), u32(n)) }
  for n in 0..200 {
    expect cursor.next(index) == u32(n) and cursor.mark == padded(n, 1000).bytes
    index.remove(cursor.mark)
    compactions += Int(index.memory().free == 0)
  }

  expect compactions > 0 and cursor.next(index) is none
}
