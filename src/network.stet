// Sorting networks: fixed sequences of compare-and-swaps, one for each small size.
// These are Batcher's odd-even merge sorts, and are worked out when the package is built.
import ./proofs/order { ascends, is_ascending }

part proofs/network

pub const max_size = 32

pub type Position = u8 where it < max_size

// Puts the smaller of two lines at `low`, and the larger at `high`.
pub data Exchange { low: Position, high: Position }

pub const for_size: List<List<Exchange>> = List.filled_by(max_size + 1, size => sorter(size))

pub spec fn exchanged(keys: [Int], exchange: Exchange) -> List<Int> {
  claim result.size == keys.size
  claim is_permutation(result, keys)

  Exchange { low, high } = exchange
  if not (low < high < keys.size and keys[low] > keys[high]) { return keys }
  keys.with_item_at(low, keys[high]).with_item_at(high, keys[low])
}

// What a network does to some keys.
pub spec fn run(exchanges: [Exchange], keys: [Int]) -> List<Int> {
  opaque

  claim result.size == keys.size
  claim is_permutation(result, keys)
  claim if exchanges.is_empty() { result == keys }

  first = exchanges.first() else return keys
  run(exchanges[1..], exchanged(keys, first))
}

fn sorter(size: Int) -> List<Exchange> {
  var exchanges = List<Exchange>(), width = 1
  while width < size {
    exchanges.append(merger(size, width))
    width *= 2
  }

  exchanges
}

// Merges each pair of sorted blocks of `width` lines. The pairs take turns, so that an exchange
// seldom has to wait for the one before it.
fn merger(size: Int, width: Int) -> List<Exchange> {
  var exchanges = List<Exchange>(), distance = width
  while distance > 0 {
    for low in distance % width..size - distance {
      high = low + distance
      is_due = (low - distance % width) % (2 * distance) < distance
      if is_due and low / (2 * width) == high / (2 * width) {
        exchanges.push(Exchange { low: u8(low), high: u8(high) })
      }
    }

    distance /= 2
  }

  exchanges
}
