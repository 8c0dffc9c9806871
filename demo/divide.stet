import shelfmark { Cursor, Index, Range }

fn divide(index: Index, range: Range, robot_count: Size) -> List<Range> {
  count = index.count(range)
  var cursor = Cursor.new(range), shares = List<Range>()
  for robot in 0..robot_count {
    (first, end) = (count * robot / robot_count, count * (robot + 1) / robot_count)
    if first == end { continue }  // There are more robots than books.

    _ = cursor.jump(index, first)
    first_mark = copy cursor.mark
    _ = cursor.jump(index, end - 1)
    shares.push(Range.between(first_mark, cursor.mark))
  }

  shares
}

fn main() {
  var index = Index.new()
  for n in 1..=5 { index.put("QA{n}", u32(n)) }
  for share in divide(index, Range.prefix("QA"), 2) {
    Console.print("{index.count(share)} books from {share.start.utf8_lossy()}")
  }
}
