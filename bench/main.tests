test "the table gives the same edit distance as two rows do" (a: List<u8>, b: List<u8>) {
  expect by_table(a, b) == by_hand(a, b)
}
