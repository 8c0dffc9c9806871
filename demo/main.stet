// A robot takes stock of one class, while books arrive and leave around it.
import shelfmark { Cursor, Index, Loader, Range }

const sorted_books: List<(Text, u32)> = [
  ("PR 4034 P74 1813", 310),
  ("QA 0076 K53 1968", 112),
  ("QA 0076 K53 1968 c2", 113),
  ("QA 0076 S42 1983", 87),
  ("QA 0241 H37 1938", 455),
  ("QB 0044 S24 1980", 9),
]

fn print_next(edit cursor: Cursor, index: Index) -> Bool {
  bin = cursor.next(index) else return false
  Console.print("{cursor.mark.utf8_lossy()} is in bin {bin}")
  true
}

fn main() {
  var loader = Loader.new()
  for (mark, bin) in sorted_books { loader.add(mark, bin) }
  var index = loader.finish()

  var robot = Cursor.new(Range.prefix("QA"))
  _ = print_next(edit robot, index)

  // The book that the robot is at leaves, as does one ahead of it, and another arrives.
  index.remove("QA 0076 K53 1968")
  index.remove("QA 0076 S42 1983")
  index.put("QA 0100 B12 2027", 87)
  while print_next(edit robot, index) {}

  var neighbor = Cursor.new()
  neighbor.seek("QA")
  if neighbor.previous(index) is not none {
    Console.print("The book before QA is {neighbor.mark.utf8_lossy()}")
  }
}
