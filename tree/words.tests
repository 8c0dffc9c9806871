test "a mark's bytes can be read from any place in it" {
  mark = List.filled_by(each(0..20), i => u8(i + 1))
  for at in 0..=mark.size {
    size = min(mark.size - at, word_size)
    expect word_at(mark, at).le_bytes()[..size] == mark[at..at + size]

    var list = copy "QA".bytes
    add_rest(edit list, mark, at)
    expect list == concat(["QA", mark[at..]])
  }
}

test "words agree up to their first different byte" (word: u64) {
  expect common_bytes(word, word) == word_size
  for bit in 0..64 { expect common_bytes(word, word ^ (u64(1) << bit)) == bit / 8 }
}

test "marks agree up to their first different byte" {
  padded = List.filled_by(40, i => u8(i))
  for size in 0..40 {
    for changed in 0..=size {
      var mark = copy padded[..size]
      if changed < size { mark[changed] = 99 }
      expect common_size(padded, mark) == changed and common_size(mark, padded) == changed
      for start in 0..=size {
        expect starts_alike(padded, mark, start) == (start <= changed)
      }
    }
  }
}

test "a hash depends on a mark's size and on each of its bytes" {
  var hashes = Set<u64>(), count = 0
  for size in 0..80 {
    zeros = List.filled(size, u8(0))
    hashes.add(hash_of(zeros))
    for at in 0..size {
      var mark = copy zeros
      mark[at] = 1
      hashes.add(hash_of(mark))
    }

    count += size + 1
  }

  expect hashes.size == count
}
