// Fills an index until it refuses a mark, and restores it with the room that README.md advises.
import random
import shelfmark { Cursor, Full, Index, Loader }
import ./support/checks { check }

const max_bytes = 50_000_000
const mark_size = 16

fn letter(edit rng: random.Rng) -> Char { Char(u8(rng.between('A', 'Z'))) }

fn fill_and_reload(is_one_class: Bool) {
  var rng = random.new(1), index = Index.new(max_bytes)
  loop {
    class = if is_one_class { "QA" } else { "{letter(edit rng)}{letter(edit rng)}" }
    author = "{letter(edit rng)}{rng.below(100).zero_pad(2)}"
    mark = "{class} {rng.below(10_000).zero_pad(4)} {author} {rng.between(1900, 2026)}"
    index.put(mark, u32(index.size())) catch Full(_) { break }
  }

  var loader = Loader.new(max_bytes + max_bytes / 20 + mark_size + (8 << 10)), cursor = Cursor.new()
  while cursor.next(index) is some(location) { loader.add(cursor.mark, location) }
  restored = loader.finish()

  check("size", restored.size() == index.size() and index.size() > 2_000_000)
  cursor.seek("")
  while cursor.next(index) is some(location) {
    check("book", restored.get(cursor.mark) == location)
  }
}

fn main() {
  for is_one_class in [false, true] { fill_and_reload(is_one_class) }
}
