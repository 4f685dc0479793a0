test "runs are split at the edges of words, and share the words that they meet in" {
  var masks = List<Mask>()
  append_run(edit masks, 1, 3)
  append_run(edit masks, 63, 129)
  append_run(edit masks, 130, 130)
  append_run(edit masks, 256, 320)
  expect masks == [
    Mask { word: 0, bits: 0x8000_0000_0000_0006 },
    Mask { word: 1, bits: u64.max_value() },
    Mask { word: 2, bits: 1 },
    Mask { word: 4, bits: u64.max_value() },
  ]
}

test "a bit's rank is how many come out before it" (word: u64) {
  var rest = word, taken = 0
  while rest != 0 {
    expect rank(word, pop_lowest(edit rest)) == taken
    taken += 1
  }

  expect taken == word.count_ones()
}
