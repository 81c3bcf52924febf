import random
import ../tests/plain
import ../tests/plumbing { flatten }
import ../tests/samples { Mix }

fn expect_sorts(sizes: [Int], mix: Mix) {
  var rng = random.new(sizes.sum()), sorter = Sorter()
  baskets = sizes.map(size => samples.lines(edit rng, mix, size))
  var flat = flatten(baskets)
  sorter.sort_baskets(edit flat.lines, flat.offsets)
  for at, basket in baskets {
    expect plain.is_sorted_form(flat.lines[flat.offsets[at]..][..basket.size], basket)
  }
}

test "small baskets of every size are sorted, in full and partial batches" {
  expect_sorts(List.filled(each(1, 8, 11), each(0..=network.max_size)), each(Mix.all))
}

test "medium baskets are sorted, and share batches with small ones" {
  size = each(33, 34, 63, 64, 65, 127, 128, 129, 255, 256)
  expect_sorts([17, size, 32, size, 0], each(Mix.all))
}

test "baskets are sorted on both sides of the change from merges to radix passes" {
  expect_sorts([3, merge.max_size + 1, merge.max_size, 40], each(Mix.all))
}
