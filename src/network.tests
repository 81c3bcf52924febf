// A network that sorts or merges every input of zeros and ones does so for any values at all.

fn apply(exchanges: [Exchange], edit bits: [Bool]) {
  for exchange in exchanges {
    if bits[exchange.low] > bits[exchange.high] { bits.swap(exchange.low, exchange.high) }
  }
}

test "the small networks sort every input of zeros and ones" {
  size = each(0..=10)
  for pattern in 0..1 << size {
    var bits = List.filled_by(size, at => ((pattern >> at) & 1) == 1)
    apply(for_size[size], edit bits)
    expect bits.is_sorted()
  }
}

test "each stage of every network merges every pair of sorted blocks" {
  size = each(2..=max_size)
  for width in [1, 2, 4, 8, 16] {
    exchanges = merger(size, width)
    pair_size = 2 * width
    expect exchanges.all(exchange => exchange.low / pair_size == exchange.high / pair_size)

    for left_zeros in 0..=width {
      for right_zeros in 0..=width {
        zeros = [left_zeros, right_zeros]
        var bits = List.filled_by(size, at => at % width >= zeros[at / width % 2])
        apply(exchanges, edit bits)
        for pair in bits.chunks(pair_size) { expect pair.is_sorted() }
      }
    }
  }
}

test "the build's check notices a network that lacks any one exchange" {
  exchanges = for_size[16]
  expect check_sorts(exchanges, 16, 0, 16)
  for at in 0..exchanges.size {
    expect not check_sorts(exchanges[..at] + exchanges[at + 1..], 16, 0, 16)
  }
}
