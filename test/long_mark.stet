// Calls on a range take about as long beside a very long mark as beside a short one.
import shelfmark { Cursor, Full, Index, Range }
import ./support/checks { WrongAnswer, check, compare }

const turn_count = 100
const rounds_per_turn = 1000

fn shelved(middle: [Text]) -> Index {
  var index = Index.new()
  index.put("A1", 1)
  index.put("A2", 2)
  for mark in middle { index.put(mark, 3) }
  index.put("Z", 4)
  index
}

type Work = scan | backward_scan | jump | withdrawal | withdrawal_after

fn Work.run(self, edit index: Index) fails WrongAnswer | Full {
  match self {
    :scan => {
      var cursor = Cursor.new(Range.prefix("A"))
      check("scan", cursor.next(index) == 1 and cursor.next(index) == 2)
      check("its end", cursor.next(index) is none and cursor.mark == "A2".bytes)
    }
    :backward_scan => {
      var cursor = Cursor.new(Range.prefix("Z"))
      check("backward scan", cursor.previous(index) == 4 and cursor.previous(index) is none)
    }
    :jump => {
      var cursor = Cursor.new(Range.prefix("A"))
      check("jump", cursor.jump(index, 2) is none)
    }
    :withdrawal => {
      check("withdrawal", index.remove_range(Range.prefix("A2")) == 1)
      check("arrival", index.put("A2", 2) is none)
    }
    :withdrawal_after => {
      check("withdrawal", index.remove_range(Range.prefix("Z")) == 1)
      check("arrival", index.put("Z", 4) is none)
    }
  }
}

fn Work.run_turn(self, edit index: Index) {
  for _ in 0..rounds_per_turn { @run(edit index) }
}

fn forked(size: Size) -> List<Text> { ["M".repeat(size) + "a", "M".repeat(size) + "b"] }

// Each byte of the first mark and of the last is a node of its own.
fn chain(size: Size) -> List<Text> {
  List.filled_by(size, n => "M".repeat(n + 1) + "N") + List.filled_by(size, n => "N".repeat(n + 1))
}

fn compare_each(works: [Work], shape: Str, edit long: Index, edit short: Index) {
  for work in works {
    compare(
      "{work} beside {shape}",
      2,
      turn_count,
      _ => work.run_turn(edit long),
      _ => work.run_turn(edit short),
    )
  }
}

// The range's end is long too, but its first byte already puts the long mark outside.
fn up_to_long_end(long: Index, short: Index) {
  var cursor = Cursor.new(Range.half_open("A", "B".repeat(1 << 20)))
  var twin = copy cursor
  compare(
    "a long end",
    2,
    turn_count,
    _ => look_past_end(edit cursor, long),
    _ => look_past_end(edit twin, short),
  )
}

fn look_past_end(edit cursor: Cursor, index: Index) {
  for _ in 0..rounds_per_turn {
    check("last book", cursor.jump(index, 1) == 2)
    check("past it", cursor.next(index) is none and cursor.jump(index, 2) is none)
  }
}

fn main() {
  var long = shelved(["M".repeat(1 << 20)]), short = shelved(["M".repeat(20)])
  compare_each(Work.all, "a long mark", edit long, edit short)
  var cursor = Cursor.new()
  check("last scan", List.filled_by(5, _ => cursor.next(long)) == [1, 2, 3, 4, none])
  up_to_long_end(long, short)

  (long, short) = (shelved(forked(1 << 20)), shelved(forked(300)))
  compare_each(Work.all, "a long path that forks", edit long, edit short)

  // A withdrawal does take a step for each node on the way to the books beside it (README.md).
  (long, short) = (shelved(chain(4000)), shelved(chain(300)))
  compare_each([:scan, :backward_scan, :jump], "a chain of nodes", edit long, edit short)
}
