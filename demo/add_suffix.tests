// README.md shows add_suffix.stet, and test/readme.sh checks that the two are the same.

import shelfmark { Taken }
import /tests/support/indexes { index_of }
import /tests/support/scans { scan }

test "a whole shelf is relabelled, each book once" {
  var index = index_of(["QA1", "QA2", "QB1"])
  add_suffix(edit index, Range.prefix("QA"), " x")
  for i, mark in ["QA1 x", "QA2 x", "QB1"] { expect index.get(mark) == u32(i + 1) }
  expect index.size() == 3
}

test "that's so even if one book's new mark is another's old one" {
  var index = index_of(["QA1", "QA1 x", "QA1 x x"])
  add_suffix(edit index, Range.prefix("QA"), " x")
  for i, mark in ["QA1 x", "QA1 x x", "QA1 x x x"] { expect index.get(mark) == u32(i + 1) }
  expect index.size() == 3
}

test "adding a suffix stops at a mark that's taken, and what was relabelled stays so" {
  var index = index_of(["QA1", "QA1 c2", "QA1 x"])
  expect add_suffix(edit index, Range.between("QA1", "QA1 c2"), " x") fails Taken { location: 3 }
  expect scan(index).marks() == ["QA1", "QA1 c2 x", "QA1 x"]
  expect scan(index).locations() == [1, 2, 3]
}
