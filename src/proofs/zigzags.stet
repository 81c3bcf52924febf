// Why a bitonic merge works. Keys are bitonic if no four of them zigzag, and each step splits
// blocks of such keys into halves that are bitonic too, and are in order with each other.
import ./counting

// The most keys that a long basket is padded to.
pub const max_keys = 1 << 14

pub spec fn is_power(number: Int) -> Bool {
  0 < number <= max_keys and (number & (number - 1)) == 0
}

// Whether a list can be cut into blocks of this size.
pub spec fn has_blocks(count: Int, size: Int) -> Bool {
  is_power(count) and is_power(size) and size <= count
}

spec fn share_block(i: Int, j: Int, size: Int) -> Bool { (i ^ j) < size }

proof fn blocks_have_no_gaps(size: Int, first: Int, i: Int, j: Int, last: Int) {
  require is_power(size), 0 <= first <= i < j <= last < max_keys, share_block(first, last, size)
  claim share_block(i, j, size) and not share_block(i, j, 1) and j - i < size by bits
}

pub proof fn partner_is_inside(count: Int, at: Int, mask: Int) {
  require is_power(count), 0 <= at < count, 0 <= mask < count
  claim 0 <= (at ^ mask) < count and ((at ^ mask) ^ mask) == at
}

// Compares and swaps each key with the one whose position differs by `mask`.
pub spec fn stepped(keys: [Int], mask: Int) -> List<Int> {
  opaque

  claim result.size == keys.size

  range_list(0, keys.size).map(at => stepped_at(keys, mask, at))
}

spec fn stepped_at(keys: [Int], mask: Int, at: Int) -> Int {
  if not (0 <= at < max_keys and 0 <= mask < max_keys) { return 0 }
  (own, other) = (keys.get(at) else 0, keys.get(at ^ mask) else 0)
  if at < (at ^ mask) { min(own, other) } else { max(own, other) }
}

pub proof fn stepping(keys: [Int], mask: Int, at: Int) {
  require is_power(keys.size), 0 <= at < keys.size, 0 <= mask < keys.size

  spec other = at ^ mask

  claim 0 <= other < keys.size
    and stepped(keys, mask)[at]
      == if at < other { min(keys[at], keys[other]) } else { max(keys[at], keys[other]) }
}

pub proof fn stepping_loses_nothing(keys: [Int], mask: Int) {
  require is_power(keys.size), 0 <= mask < keys.size
  claim is_permutation(stepped(keys, mask), keys)

  places = range_list(0, keys.size).map(at => destination(keys, mask, at))
  prove every at in 0..keys.size {
    0 <= places[at] < keys.size
      and places[places[at]] == at
      and stepped(keys, mask)[places[at]] == keys[at]
  }

  counting.moving_is_permuting(stepped(keys, mask), keys, places)
}

spec fn destination(keys: [Int], mask: Int, at: Int) -> Int {
  if not (0 <= at < max_keys and 0 <= mask < max_keys) { return at }
  if stepped(keys, mask).get(at) == keys.get(at) { at } else { at ^ mask }
}

spec fn zigzag(a: Int, b: Int, c: Int, d: Int) -> Bool {
  max(a, c) < min(b, d) or max(b, d) < min(a, c)
}

spec fn has_zigzag(keys: [Int], size: Int, i: Int, j: Int, k: Int, l: Int) -> Bool {
  0 <= i < j < k < l < keys.size <= max_keys
    and share_block(i, l, size)
    and zigzag(keys[i], keys[j], keys[k], keys[l])
}

data Four { i: Int, j: Int, k: Int, l: Int }

spec fn are_bitonic(keys: [Int], size: Int) -> Bool {
  opaque

  every four: Four { not has_zigzag(keys, size, four.i, four.j, four.k, four.l) }
}

proof fn no_zigzag(keys: [Int], size: Int, i: Int, j: Int, k: Int, l: Int) {
  require are_bitonic(keys, size)
  claim not has_zigzag(keys, size, i, j, k, l)
}

pub spec fn is_inverted(keys: [Int], group: Int, size: Int, i: Int, j: Int) -> Bool {
  0 <= i < j < keys.size <= max_keys
    and share_block(i, j, group)
    and not share_block(i, j, size)
    and keys[i] > keys[j]
}

// Whether the blocks of `size` keys within each group are in order with each other.
pub spec fn are_ordered(keys: [Int], group: Int, size: Int) -> Bool {
  opaque

  every j in 0..keys.size {
    every i in 0..j { not is_inverted(keys, group, size, i, j) }
  }
}

pub proof fn no_inversion(keys: [Int], group: Int, size: Int, i: Int, j: Int) {
  require are_ordered(keys, group, size)
  claim not is_inverted(keys, group, size, i, j)
}

pub spec fn is_split(keys: [Int], group: Int, size: Int) -> Bool {
  are_bitonic(keys, size) and are_ordered(keys, group, size)
}

pub proof fn mirroring_splits(keys: [Int], half: Int) {
  require has_blocks(keys.size, 2 * half), are_ordered(keys, half, 1)
  claim is_split(stepped(keys, 2 * half - 1), 2 * half, half)

  mask = 2 * half - 1
  after = stepped(keys, mask)
  prove every four: Four { not has_zigzag(after, half, four.i, four.j, four.k, four.l) } by {
    mirrored_four(keys, half, four.i, four.j, four.k, four.l)
  }

  prove every j in 0..keys.size {
    every i in 0..j { not is_inverted(after, 2 * half, half, i, j) }
  } by {
    mirrored_order(keys, half, i, j)
  }
}

proof fn mirrored_four(keys: [Int], half: Int, i: Int, j: Int, k: Int, l: Int) {
  require has_blocks(keys.size, 2 * half), are_ordered(keys, half, 1)
  require 0 <= i < j < k < l < keys.size, share_block(i, l, half)

  spec mask = 2 * half - 1
  spec after = stepped(keys, mask)

  claim not zigzag(after[i], after[j], after[k], after[l])

  prove l < (l ^ mask) or (i ^ mask) < i by bits
  mirrored_pair(keys, half, i, i, j, l)
  mirrored_pair(keys, half, i, j, k, l)
  mirrored_pair(keys, half, i, k, l, l)
}

proof fn mirroring_reverses(half: Int, i: Int, j: Int) {
  require is_power(2 * half), 0 <= i < j < max_keys, share_block(i, j, half)

  spec mask = 2 * half - 1

  claim (j ^ mask) < (i ^ mask) and ((j ^ mask) ^ (i ^ mask)) == (i ^ j) by bits
}

// Within a half, the keys rise and their mirror images fall.
proof fn mirrored_pair(keys: [Int], half: Int, first: Int, i: Int, j: Int, last: Int) {
  require has_blocks(keys.size, 2 * half), are_ordered(keys, half, 1)
  require 0 <= first <= i < j <= last < keys.size, share_block(first, last, half)

  spec mask = 2 * half - 1

  claim 0 <= (j ^ mask) < (i ^ mask) < keys.size
    and keys[i] <= keys[j]
    and keys[j ^ mask] <= keys[i ^ mask]

  blocks_have_no_gaps(half, first, i, j, last)
  mirroring_reverses(half, i, j)
  partner_is_inside(keys.size, i, mask)
}

proof fn mirrored_order(keys: [Int], half: Int, i: Int, j: Int) {
  require has_blocks(keys.size, 2 * half), are_ordered(keys, half, 1)
  require 0 <= i < j < keys.size, share_block(i, j, 2 * half), not share_block(i, j, half)

  spec mask = 2 * half - 1

  claim stepped(keys, mask)[i] <= stepped(keys, mask)[j]

  prove i < (i ^ mask) and (j ^ mask) < j and (j ^ mask) - i == (i ^ mask) - j by bits
  prove share_block(i, j ^ mask, half) and share_block(i ^ mask, j, half) by bits
  prove i == (j ^ mask) or not (share_block(i, j ^ mask, 1) or share_block(i ^ mask, j, 1)) by bits
}

// A step at a distance that has been done already changes nothing.
pub proof fn halving_splits(keys: [Int], group: Int, size: Int, distance: Int) {
  require has_blocks(keys.size, group),
    has_blocks(group, 2 * distance),
    has_blocks(2 * distance, size)
  require is_split(keys, group, size)
  claim is_split(stepped(keys, distance), group, min(size, distance))

  after = stepped(keys, distance)
  if size <= distance {
    prove every at in 0..keys.size { after[at] == keys[at] } by {
      stepping(keys, distance, at)
      prove (at ^ (at ^ distance)) == distance and ((at ^ distance) ^ at) == distance by bits
    }
  } else {
    prove every four: Four {
      not has_zigzag(after, distance, four.i, four.j, four.k, four.l)
    } by {
      halves_are_bitonic(keys, distance, four.i, four.j, four.k, four.l)
    }

    prove every j in 0..keys.size {
      every i in 0..j { not is_inverted(after, group, distance, i, j) }
    } by {
      halves_are_ordered(keys, group, distance, i, j)
    }
  }
}

proof fn a_block_moves_as_one(half: Int, first: Int, at: Int, last: Int) {
  require is_power(2 * half), 0 <= first <= at <= last < max_keys, share_block(first, last, half)
  claim (at ^ half) == if (first & half) == 0 { at + half } else { at - half } by bits
}

proof fn halves_are_bitonic(keys: [Int], half: Int, i: Int, j: Int, k: Int, l: Int) {
  require has_blocks(keys.size, 2 * half), are_bitonic(keys, 2 * half)
  require 0 <= i < j < k < l < keys.size, share_block(i, l, half)

  spec after = stepped(keys, half)

  claim not zigzag(after[i], after[j], after[k], after[l])

  shift = (i ^ half) - i
  back = min(shift, 0)
  a_block_moves_as_one(half, i, i, l)
  a_block_moves_as_one(half, i, j, l)
  a_block_moves_as_one(half, i, k, l)
  a_block_moves_as_one(half, i, l, l)
  pairs_are_bitonic(keys, half, i + back, j + back, k + back, l + back)
}

proof fn pairs_are_bitonic(keys: [Int], half: Int, a: Int, b: Int, c: Int, d: Int) {
  require has_blocks(keys.size, 2 * half), are_bitonic(keys, 2 * half)
  require 0 <= a < b < c < d, d + half < keys.size, share_block(a, d + half, 2 * half)

  spec later = keys[half..]

  claim not zigzag(
    min(keys[a], later[a]),
    min(keys[b], later[b]),
    min(keys[c], later[c]),
    min(keys[d], later[d]),
  )
  claim not zigzag(
    max(keys[a], later[a]),
    max(keys[b], later[b]),
    max(keys[c], later[c]),
    max(keys[d], later[d]),
  )

  size = 2 * half
  blocks_have_no_gaps(size, a, a, d + half, d + half)
  blocks_have_no_gaps(size, a, a, d, d + half)
  blocks_have_no_gaps(size, a, c, b + half, d + half)
  blocks_have_no_gaps(size, a, a + half, d + half, d + half)
  no_zigzag(keys, size, a, b, c, d)
  no_zigzag(keys, size, a, b, c + half, d + half)
  no_zigzag(keys, size, c, d, a + half, b + half)
  no_zigzag(keys, size, a + half, b + half, c + half, d + half)
}

proof fn halves_are_ordered(keys: [Int], group: Int, half: Int, i: Int, j: Int) {
  require has_blocks(keys.size, group), has_blocks(group, 2 * half), is_split(keys, group, 2 * half)
  require 0 <= i < j < keys.size, share_block(i, j, group), not share_block(i, j, half)
  claim stepped(keys, half)[i] <= stepped(keys, half)[j]

  (size, a, b) = (2 * half, i ^ half, j ^ half)
  stepping(keys, half, i)
  stepping(keys, half, j)
  if share_block(i, j, size) {
    prove a == i + half and b == j - half and share_block(b, a, size) and b < a by bits
    no_zigzag(keys, size, i, b, a, j)
    no_zigzag(keys, size, b, i, j, a)
  } else {
    prove max(i, a) < min(j, b)
      and size <= (a ^ j) < group
      and size <= (i ^ b) < group
      and size <= (a ^ b) < group by bits
  }
}
