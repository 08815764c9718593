import system { FakeLog, FakeStdout }

test "the demo prints its answers, and how little each table stored" {
  var stdout = FakeStdout.new()
  code = with Console = edit stdout, Log = FakeLog.new() { main() }
  expect code == 0
  expect stdout.out.utf8_lossy() == """
    table is 6 edits from forgettable
      went by axis 1 ascending, then axis 0 ascending
      stored 7 of 72 cells
    the longest palindrome hidden in characteristically has 7 letters
      went by axis 0 descending, then axis 1 ascending
      stored 19 of 324 cells
    row 4 of Pascal's triangle is [1, 4, 6, 4, 1]
      went by axis 0 ascending, then axis 1 descending
      stored 10 of 305 cells
      can't read [5, 2], which has been forgotten
    row 17 is the first past 1000: [1, 18, 171, 1140]
    kitten-
    sitting
    3 edits

    """
}

fn first_large_row(last: [Int; 2]) -> Text {
  var stdout = FakeStdout.new()
  with Console = edit stdout { print_first_large_row(last) }
  stdout.out.utf8_lossy()
}

// README.md has the same program.
test "the first large row is found in a wide table too" {
  wide = first_large_row([20, 21])
  expect wide.starts_with("row 3 is the first past 1000: [1, 4, 10, 20, ")
  expect wide.ends_with(", 2024]\n")

  flat = first_large_row([3, 1000])
  expect flat.starts_with("row 1 is the first past 1000: [1, 2, 3, 4, ")
  expect flat.ends_with(", 1001]\n")

  expect first_large_row([1000, 3]) == "row 17 is the first past 1000: [1, 18, 171, 1140]\n"
}
