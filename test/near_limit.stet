// Near `max_bytes`, a relabelling takes at most twice as long as the calls that it replaces.
import random
import shelfmark { Cursor, Full, Index, Loader, Taken, most_bytes }
import ./support/checks { check, compare }

const turn_count = 1000

fn relabel_by_hand(edit index: Index, old_mark: [u8], new_mark: [u8]) -> u32? fails Taken | Full {
  location = try index.get(old_mark)
  if index.get(new_mark) is some(other) { fail Taken { location: other } }
  index.remove(old_mark)
  index.put(new_mark, location)
  location
}

fn beside_long_mark() {
  var index = Index.new(max_bytes: 1_150_000)
  for i, mark in ["A", "M".repeat(1 << 20), "Z"] { index.put(mark, u32(i + 1)) }

  var twin = copy index
  compare(
    "beside a long mark",
    2,
    turn_count,
    _ => {
      for _ in 0..500_000 / turn_count {
        check("there and back", index.relabel("A", "B") == 1 and index.relabel("B", "A") == 1)
      }
    },
    _ => {
      for _ in 0..500_000 / turn_count {
        check("there", relabel_by_hand(edit twin, "A", "B") == 1)
        check("back", relabel_by_hand(edit twin, "B", "A") == 1)
      }
    },
  )

  check("refusal", (index.relabel("A", "B".repeat(200_000)) catch Full(_) { none }) is none)
  var cursor = Cursor.new()
  check("scan", List.filled_by(4, _ => cursor.next(index)) == [1, 2, 3, none])
}

fn random_mark(edit rng: random.Rng, size: Size) -> List<u8> {
  List.filled_by(size, _ => u8(rng.below(256)))
}

fn load(marks: [List<u8>], max_bytes: Int) -> Index {
  var loader = Loader.new(max_bytes)
  for i, mark in marks { loader.add(mark, u32(i)) }
  loader.finish()
}

fn among_ordinary_marks() {
  var rng = random.new(1)
  marks = List.filled_by(1_000_000, _ => random_mark(edit rng, 150)).sorted()
  changed = marks[..100_000].map(mark => concat([mark[..149], [mark[149] ^ 1]]))
  used = load(marks, most_bytes).memory().used

  var index = load(marks, used + used / 20), twin = copy index
  size = changed.size / turn_count
  compare(
    "marks of 150 bytes",
    2,
    turn_count,
    turn => {
      for i in turn * size..(turn + 1) * size {
        check("relabelling", index.relabel(marks[i], changed[i]) == u32(i))
      }
    },
    turn => {
      for i in turn * size..(turn + 1) * size {
        check("by hand", relabel_by_hand(edit twin, marks[i], changed[i]) == u32(i))
      }
    },
  )
}

// Between them, these have withdrawals that shrink, free and join leaves, and that rewrite nodes.
type Scheme = numbered | scattered | one_to_a_leaf | one_to_a_node | prefixes | beside_long

fn Scheme.mark(self, n: Size, edit rng: random.Rng) -> List<u8> {
  match self {
    :numbered => concat(["QA{n}"])
    :scattered => random_mark(edit rng, rng.between(1, 100))
    :one_to_a_leaf => random_mark(edit rng, 200)
    :one_to_a_node => random_mark(edit rng, 300)
    :prefixes => List.filled(n % 200 + 1, u8(n / 200))
    :beside_long => concat([[u8(n / 200), u8(n % 200)], "M".repeat(n % 2 * 20_000)])
  }
}

// `percent_spare` is the room that's left, so with none, many of the relabellings are refused.
fn there_and_back(scheme: Scheme, percent_spare: Int) {
  var rng = random.new(1)
  var marks = List.filled_by(4000, n => scheme.mark(n, edit rng)).sorted()
  marks.dedup()
  used = load(marks, most_bytes).memory().used
  max_bytes = used + used * percent_spare / 100 + marks[marks.size - 1].size + 48
  var index = load(marks, max_bytes), twin = load(marks, most_bytes)

  pairs = marks.filter(mark => mark.size < 1000).map(mark => (copy mark, concat([mark, " x"])))
  compare(
    "{scheme}, {percent_spare}% spare",
    2,
    turn_count,
    turn => {
      for (mark, changed) in pairs[turn * 20 % pairs.size..].first_items(20) {
        _ = index.relabel(mark, changed) catch Full(_) { none }
        _ = index.relabel(changed, mark) catch Full(_) { none }
      }
    },
    turn => {
      for (mark, changed) in pairs[turn * 20 % pairs.size..].first_items(20) {
        _ = relabel_by_hand(edit twin, mark, changed)
        _ = relabel_by_hand(edit twin, changed, mark)
      }
    },
  )
}

fn main() {
  for scheme in Scheme.all {
    for percent_spare in [0, 3] { there_and_back(scheme, percent_spare) }
  }

  among_ordinary_marks()
  beside_long_mark()
}
