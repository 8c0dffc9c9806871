test "a word has the bytes from any place in a mark" {
  mark = List.filled_by(each(0..20), i => u8(i + 1))
  for at in 0..=mark.size {
    size = min(mark.size - at, word_size)
    expect word_at(mark, at).le_bytes()[..size] == mark[at..at + size]
  }
}

test "words agree up to their first different byte" (word: u64) {
  expect common_bytes(word, word) == word_size
  for bit in 0..64 { expect common_bytes(word, word ^ (u64(1) << bit)) == bit / 8 }
}
