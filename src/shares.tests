import decimal

fn free(free_part: Amount, least: Amount = 0) -> Measure {
  Measure { free_part, least, is_pinned: false }
}

fn pinned(amount: Amount) -> Measure { Measure { free_part: 0, least: amount, is_pinned: true } }

test "a difference is shared in proportion to the free parts" {
  expect share(110, [free(70), free(20), free(10)]) == [77, 22, 11]
  expect share(90, [free(70), free(20), free(10)]) == [63, 18, 9]
}

test "a spare unit goes to the child that rounding cost the most" {
  expect share(101, [free(20), free(70), free(10)]) == [20, 71, 10]
  expect share(99, [free(20), free(70), free(10)]) == [20, 69, 10]
}

test "a tie goes to the earlier child" {
  expect share(100, [free(33), free(33), free(33)]) == [34, 33, 33]
  expect share(200, [free(67), free(67), free(67)]) == [67, 67, 66]
  expect share(6, [free(1), free(3)]) == [2, 4]
  expect share(6, [free(3), free(1)]) == [5, 1]
}

test "a pinned child takes no share" {
  expect share(110, [pinned(70), free(20), free(10)]) == [70, 27, 13]
  expect share(70, [pinned(70), free(20)]) == [70, 0]
  expect share(75, [pinned(70), pinned(5)]) == [70, 5]
}

test "a free part of 0 stays 0, unless all the free parts are 0" {
  expect share(15, [free(0), free(10)]) == [0, 15]
  expect share(15, [pinned(10), free(0), free(0)]) == [10, 3, 2]
  expect share(15, [free(0, least: 10), free(0), free(0)]) == [12, 2, 1]
}

test "each child gets its locks first, and only what's left is shared by free part" {
  expect share(80, [free(2, least: 48), free(50)]) == [49, 31]
  expect share(90, [free(22, least: 28), free(50), free(5, least: 45)]) == [33, 11, 46]
  expect share(48, [free(2, least: 48), free(50)]) == [48, 0]
}

test "the largest amounts are shared exactly" {
  most = Int.max_value()
  expect share(most, [free(most / 2, least: 1), free(most / 2)]) == [most / 2 + 1, most / 2]
}

test "free parts are split as the library's largest remainder method does" (
  total: Amount,
  free_parts: List<u32>,
) {
  some(expected) = decimal.split_by_weights(total, free_parts.map(each => Int(each))) else return
  expect share(total, free_parts.map(each => free(each))) == expected
}
