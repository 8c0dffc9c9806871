// Calls on a range take about as long beside a mark of a megabyte as beside one of 20 bytes.
import shelfmark { Cursor, Full, Index, Range }
import ./support/checks { WrongAnswer, check, compare }

const turn_count = 100
const rounds_per_turn = 1000

fn shelved(middle: [Text]) -> Index {
  var index = Index.new()
  index.put("A1", 1)
  index.put("A2", 2)
  for mark in middle { index.put(mark, 3) }
  index.put("Z", 4)
  index
}

type Work = scan | backward_scan | jump | withdrawal

fn Work.run(self, edit index: Index) fails WrongAnswer | Full {
  match self {
    :scan => {
      var cursor = Cursor.new(Range.prefix("A"))
      check("scan", cursor.next(index) == 1 and cursor.next(index) == 2)
      check("its end", cursor.next(index) is none and cursor.mark == "A2".bytes)
    }
    :backward_scan => {
      var cursor = Cursor.new(Range.prefix("Z"))
      check("backward scan", cursor.previous(index) == 4 and cursor.previous(index) is none)
    }
    :jump => {
      var cursor = Cursor.new(Range.prefix("A"))
      check("jump", cursor.jump(index, 2) is none)
    }
    :withdrawal => {
      check("withdrawal", index.remove_range(Range.prefix("A2")) == 1)
      check("arrival", index.put("A2", 2) is none)
    }
  }
}

fn Work.run_turn(self, edit index: Index) {
  for _ in 0..rounds_per_turn { @run(edit index) }
}

fn main() {
  var long = shelved(["M".repeat(1 << 20)]), short = shelved(["M".repeat(20)])
  for work in Work.all {
    compare("{work}", 2, turn_count, _ => work.run_turn(edit long), _ => work.run_turn(edit short))
  }

  var cursor = Cursor.new()
  check("last scan", List.filled_by(5, _ => cursor.next(long)) == [1, 2, 3, 4, none])
}
