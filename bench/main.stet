// Loads made-up marks, then runs mixed lookups, arrivals, withdrawals and short scans at random
// places. Every answer is checked against a plain list, and the times include that and making
// marks.
import random
import shelfmark { Cursor, Index, Loader, Location }
import ./catalog

const scan_length = 10

// The plain list has a place for every number in use, and about half of them hold a book.
type Library { index: Index, plain: List<Location?> }

data WrongAnswer { operation: Text, number: Int }

fn Library.load(book_count: Size, edit rng: random.Rng) -> Library {
  var loader = Loader.new(), plain = List<Location?>(), mark = List<u8>(), loaded = 0
  while loaded < book_count {
    var location: Location? = none
    if rng.below(2) == 0 { location = u32.wrap(rng.next()) }
    if location is some(bin) {
      catalog.spell(edit mark, plain.size)
      loader.add(mark, bin)
      loaded += 1
    }

    plain.push(location)
  }

  Library { index: loader.finish(), plain }
}

// 60% lookups, 15% arrivals or moves, 15% withdrawals and 10% scans.
fn Library.run_mixed(edit self, operation_count: Size, edit rng: random.Rng) {
  var mark = List<u8>(), cursor = Cursor.new()
  for _ in 0..operation_count {
    number = rng.below(@plain.size)
    @plain.prefetch(number)
    catalog.spell(edit mark, number)
    match rng.below(20) {
      0..=11 => check(@index.get(mark) == @plain[number], "lookup", number)
      12..=14 => {
        bin = u32.wrap(rng.next())
        check(@index.put(mark, bin) == replace(edit @plain[number], bin), "arrival", number)
      }
      15..=17 => check(@index.remove(mark) == @plain[number].take(), "withdrawal", number)
      else => {
        cursor.seek(mark)
        @scan(edit cursor, number, rng.below(2) == 0, scan_length, edit mark)
      }
    }
  }
}

// Checks up to `count` steps of a cursor that's at the mark of `start`.
fn Library.scan(
  self,
  edit cursor: Cursor,
  start: Int,
  forward: Bool,
  count: Int,
  edit mark: List<u8>,
) {
  step = if forward { 1 } else { -1 }
  var number = start
  for _ in 0..count {
    found = if forward { cursor.next(@index) } else { cursor.previous(@index) }
    while 0 <= number < @plain.size and @plain[number] is none { number += step }
    if not 0 <= number < @plain.size { return check(found is none, "scan", number) }

    catalog.spell(edit mark, number)
    check(found == @plain[number] and cursor.mark == mark, "scan", number)
    number += step
  }
}

fn check(is_right: Bool, operation: Str, number: Int) {
  if not is_right { fail WrongAnswer { operation, number } }
}

fn Library.report(self, work: Str, start: MonotonicTime) {
  elapsed = (Clock.monotonic() - start).ms()
  memory = @index.memory()
  per_mark = F64(memory.used + memory.free) / F64(max(@index.size(), 1))
  Console.print("{work}: {elapsed} ms, {@index.size()} marks, {per_mark.to_fixed(1)} bytes each")
}

fn run(book_count: Size, operation_count: Size) {
  var rng = random.new(1), start = Clock.monotonic()
  var library = Library.load(book_count, edit rng)
  library.report("load", start)

  start = Clock.monotonic()
  library.run_mixed(operation_count, edit rng)
  library.report("{operation_count} mixed operations", start)

  start = Clock.monotonic()
  var cursor = Cursor.new(), mark = List<u8>()
  library.scan(edit cursor, 0, true, library.index.size() + 1, edit mark)
  library.report("full scan", start)

  start = Clock.monotonic()
  library.index.compact()
  library.report("compact", start)
}

fn main() -> u8 {
  counts = Env.args().map(argument => argument.to_int())
  match counts {
    [] => run(5_000_000, 3_000_000)
    [some(books), some(operations)] if 1 <= books <= catalog.mark_count / 4 and operations >= 0 => {
      run(books, operations)
    }
    else => {
      Log.line("usage: bench [MARKS OPERATIONS], with 1 to {catalog.mark_count / 4} marks")
      return 2
    }
  }

  0
}
