// Counts, withdraws and jumps among five million marks, each of which is at its own number.
import shelfmark { Cursor, Loader, Range }
import ./support/checks { check }

fn main() {
  var loader = Loader.new()
  for n in 0..5_000_000 { loader.add(n.zero_pad(7), u32(n)) }
  var index = loader.finish()
  (narrow, wide) = (Range.prefix("12"), Range.between("0999990", "3000009"))
  check("counts", index.count(narrow) == 100_000 and index.count(wide) == 2_000_020)

  used = index.memory().used
  check("withdrawal", index.remove_range(Range.half_open("1000000", "4000000")) == 3_000_000)
  check("bytes in use", 2 * index.memory().used < used)
  check("later counts", index.count(narrow) == 0 and index.count(wide) == 10)
  check("position", index.position("4500000") == 1_500_000)

  var cursor = Cursor.new()
  check("jump", cursor.jump(index, 1_000_000) == 4_000_000)
  check("step back", cursor.previous(index) == 999_999)
}
