type Number = Int where 0 <= it < mark_count - 200

test "marks rise with their numbers" (first: Number) {
  var earlier = List<u8>(), later = List<u8>()
  for number in first..first + 200 {
    spell(edit earlier, number)
    spell(edit later, number + 1)
    expect earlier < later
  }
}
