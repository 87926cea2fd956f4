fn is_close(blocks: List<List<Size>>, expected: F64) -> Bool {
  (factor(Grouping.of(blocks, 9)) - expected).abs() < 1e-12
}

test "complete blocks lose nothing" {
  expect is_close([[0, 1, 2]], 1.0)
  expect is_close([[0, 1, 2], [2, 0, 1]], 1.0)
}

test "a balanced incomplete block design has the textbook's v(k - 1) / k(v - 1)" {
  expect is_close(
    [[0, 1, 3], [1, 2, 4], [2, 3, 5], [3, 4, 6], [4, 5, 0], [5, 6, 1], [6, 0, 2]],
    7.0 / 9.0,
  )
  expect is_close([[0, 1], [0, 2], [0, 3], [1, 2], [1, 3], [2, 3]], 4.0 / 6.0)
}

test "replicates and block sizes may be unequal" {
  expect is_close([[0, 1], [1, 2]], 2.0 / 3.0)       // The factors are 1 and 1/2.
  expect is_close([[0, 1, 2], [2, 3]], 15.0 / 22.0)  // They're 1, 1 and 5/12.
}
