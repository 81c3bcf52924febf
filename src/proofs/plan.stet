// The counting sort of the tall baskets loses none, and puts the tallest first.
part of plan

// The digits of the counting sort, which would put the long baskets after all the tall ones.
spec fn digits_of(baskets: [Basket], heights: Heights) -> List<Int> {
  opaque

  claim result.size == baskets.size
  claim every at in 0..baskets.size { result[at] == digit_of(heights[baskets[at]]) }

  baskets.map(basket => digit_of(heights[basket]))
}

spec fn digit_of(height: Int) -> Int {
  if height > max_tall_height { 1 } else { -height }
}

spec fn are_placed(tall: [Basket], taller: [Basket], digits: [Int], done: Int) -> Bool {
  done <= digits.size
    and digits.size == taller.size
    and tall.size == counting.below(digits, 1)
    and every at in 0..done {
      digits[at] >= 1
        or (counting.place(digits, at) < tall.size
          and tall[counting.place(digits, at)] == taller[at])
    }
}

proof fn placing_orders_the_tall(tall: [Basket], taller: [Basket], heights: Heights, count: Int) {
  require lists(taller, heights, count, max_short_height + 1, max_rows)
  require are_placed(tall, taller, digits_of(taller, heights), taller.size)
  claim lists(tall, heights, count, max_short_height + 1, max_tall_height)
  claim is_tallest_first(tall, heights)

  digits = digits_of(taller, heights)
  prove every to in 0..tall.size {
    digits[counting.source(digits, to)] < 1 and tall[to] == taller[counting.source(digits, to)]
  }
}
