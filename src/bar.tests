import ./samples { flat }

// The saw loss and the leftover, with a 3 mm saw.
fn remains(length: Length, pieces: [Length]) -> (Int, Int)? {
  bar = try Bar.sawn(flat(), length, 3, pieces)
  (bar.saw_loss, bar.leftover)
}

expect remains(6000, [1200, 1200, 450]) == (9, 3141)
expect remains(6000, []) == (0, 6000)

test "the last piece needs no cut if it ends the bar, and only part of one if it nearly does" {
  expect remains(1000, [1000]) == (0, 0)
  expect remains(1002, [1000]) == (2, 0)
  expect remains(1003, [1000]) == (3, 0)
  expect remains(1004, [1000]) == (3, 1)
}

test "two halves don't come out of a whole" {
  expect remains(6000, [3000, 3000]) is none
  expect remains(6002, [3000, 3000]) is none
  expect remains(6003, [3000, 3000]) == (3, 0)
}
