// A network that sorts or merges every input of zeros and ones does so for any values at all.

fn block_of(key: fn(Int, Int) -> Int) -> Block {
  var block = [[0; lanes]; lanes]
  for row in 0..lanes {
    for lane in 0..lanes { block[row][lane] = key(row, lane) }
  }

  block
}

test "every column of zeros and ones is sorted" {
  for first in 0..256 by lanes {
    var block = block_of((row, lane) => ((first + lane) >> row) & 1)
    sort_columns(edit block)
    expect block == block_of((row, lane) => Int(row >= lanes - (first + lane).count_ones()))
  }
}

test "every two sorted columns of zeros and ones are merged" {
  (low_zeros, more) = (each(0..=lanes), each(0, 1))
  var tile = [[0; lanes]; 2 * lanes]
  put(edit tile, 0, block_of((row, _) => Int(row >= low_zeros)))
  put(edit tile, 1, block_of((row, lane) => Int(row >= lane + more)))
  merge_columns(edit tile, 0, 1)
  for row, keys in tile {
    for lane, key in keys { expect key == Int(row >= low_zeros + lane + more) }
  }
}

test "transposing turns rows into columns" {
  expect transposed(block_of((row, lane) => 10 * row + lane))
    == block_of((row, lane) => 10 * lane + row)
}
