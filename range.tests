// Every mark of up to three bytes, from the bytes at each end of the order.
fn small_marks() -> List<List<u8>> {
  var marks: List<List<u8>> = [[]]
  for shorter in 0..21 {
    for byte in [u8(0), 1, 254, 255] { marks.push(concat([marks[shorter], [byte]])) }
  }

  marks
}

test "a prefix's range has just the marks that start with it" {
  marks = small_marks()
  for prefix in marks {
    range = Range.prefix(prefix)
    for mark in marks { expect range.has(mark) == mark.starts_with(prefix) }
  }
}

test "a range has every mark that starts with the bytes that settle one of its own" {
  marks = small_marks()
  first = marks[each(0, 1, 4, 7, 20, 30)]
  last = marks[each(0, 2, 8, 20, 31, 84)]
  for range in [Range.starting_at(first), Range.half_open(first, last), Range.prefix(last)] {
    for mark in marks {
      expect (range.settling_size(mark) is not none) == range.has(mark)
      size = range.settling_size(mark) else continue
      expect marks.all(other => other.common_prefix(mark).size < size or range.has(other))
    }
  }
}

test "between includes its last mark, and nothing that extends it" {
  range = Range.between("QA1", "QA5")
  expect ["QA1", "QA10", "QA49", "QA5"].all(mark => range.has(mark))
  expect not ["", "QA", "QA0", "QA5\0", "QA50", "QA6"].any(mark => range.has(mark))
  expect Range.half_open("QA1", "QA5").has("QA49") and not Range.half_open("QA1", "QA5").has("QA5")
}

expect Range.all().has("") and Range.starting_at("QA").has("QA")
expect not Range.between("B", "A").has("A") and not Range.between("B", "A").has("B")
