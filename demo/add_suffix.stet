import shelfmark { Cursor, Index, Range }

fn add_suffix(edit index: Index, range: Range, suffix: [u8]) {
  var cursor = Cursor.new(range), marks = List<List<u8>>()
  while cursor.previous(index) is not none { marks.push(cursor.mark) }
  for mark in marks { index.relabel(mark, concat([mark, suffix])) }
}

fn main() {
  var index = Index.new(), cursor = Cursor.new()
  for i, mark in ["QA1", "QA2", "QB1"] { index.put(mark, u32(i + 1)) }
  add_suffix(edit index, Range.prefix("QA"), " x")
  while cursor.next(index) is some(bin) { Console.print("{cursor.mark.utf8_lossy()} at {bin}") }
}
