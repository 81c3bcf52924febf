test "baskets may be empty, wherever they are" {
  expect check([], 0) succeeds
  expect check([0, 0], 0) succeeds
  expect check([0, 0, 2, 2, 5, 5], 5) succeeds
}

test "a refusal names the first offset that's wrong" {
  expect check([0, 6, 7], 5) fails :out_of_range(1)
  expect check([-1, 2], 5) fails :out_of_range(0)
  expect check([0, each(Int.min_value(), Int.max_value())], 5) fails :out_of_range(1)
  expect check([0, 3, 2, 1], 5) fails :decreasing(2)
}

test "every line has to be in a basket" {
  expect check([], 1) fails :lines_in_no_basket
  expect check([1, 3], 5) fails :lines_in_no_basket
}

test "a refusal is worded for people" {
  expect "{BadOffsets.out_of_range(1)}" == "basket 1 begins outside the lines"
  expect "{BadOffsets.decreasing(2)}" == "basket 2 begins before the previous one"
  expect "{BadOffsets.lines_in_no_basket}"
    == "no basket begins at 0, so the first line isn't in any"
}

test "checking in parts finds every fault, wherever the parts end" {
  offsets = [each(-1..=1), each(0..=2), each(0..=2), each(0..=3), each(1..=3)]
  is_right = offsets[0] == 0 and offsets.is_sorted() and offsets[4] <= 2
  for size in 1..=5 { expect is_valid_in_parts(offsets, 2, size) == is_right }
}

test "in a long list too, a refusal names the first offset that's wrong" {
  var offsets = List.filled_by(2 * part_size + 1, at => at)
  expect check(offsets, offsets.size) succeeds

  offsets[2 * part_size] += 2
  expect check(offsets, offsets.size) fails :out_of_range(131_072)
  offsets[part_size] -= 2
  expect check(offsets, offsets.size) fails :decreasing(65_536)
}
