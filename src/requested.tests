test "positions may be chosen in any order and more than once, and each value is kept once" {
  var names = Requested<Text>.new()
  names.choose([7, 2, 7])
  for position in 0..4 { names.offer(position, "{position}") }
  expect names.get(2) == "2" and names.get(7) is none and names.size() == 1

  names.choose([7, 4])
  for position in 4..10 { names.offer(position, "{position}") }
  expect names.size() == 3
  for position in -1..=10 {
    if position is 2 | 4 | 7 {
      expect names.get(position) == "{position}"
    } else {
      expect names.get(position) is none
    }
  }
}
