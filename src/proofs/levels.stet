// Proves that a network sorts a column of several levels, if each of its exchanges merges two
// sorted levels. Pick one key from each level after a merge, and note which reach some limit. An
// ordinary exchange gives the same pattern from some picks before it, so in the end every pattern
// is sorted.
//
// A level has `block.lanes` keys. That's written as 8 here, beside the positions within a level.
import ../network { Exchange, exchanged, run }
import ./order { ascends, is_ascending }

pub spec fn level_of(keys: [Int], level: Int) -> List<Int> {
  if 0 <= level and 8 * level + 8 <= keys.size { keys[8 * level..8 * level + 8] } else { [] }
}

pub spec fn are_sorted(keys: [Int], count: Int) -> Bool {
  0 <= 8 * count <= keys.size
    and every at in 1..8 * count { at % 8 == 0 or keys[at - 1] <= keys[at] }
}

// Whether the two levels' keys have been sorted together, and the rest left alone.
pub spec fn is_merge(after: [Int], before: [Int], low: Int, high: Int) -> Bool {
  opaque

  both = level_of(after, low) + level_of(after, high)
  after.size == before.size
    and (every at in 0..after.size { at / 8 == low or at / 8 == high or after[at] == before[at] })
    and is_ascending(both)
    and is_permutation(both, level_of(before, low) + level_of(before, high))
}

// Where the ends of two merged levels can be.
proof fn ends_of_a_merge(both: [Int], a: [Int], b: [Int]) {
  require a.size == 8, b.size == 8, both.size == 16
  require is_ascending(a), is_ascending(b), is_ascending(both), is_permutation(both, a + b)
  claim both[0] >= min(a[0], b[0]) and both[15] <= max(a[7], b[7])
  claim both[7] <= min(a[7], b[7]) and both[8] >= max(a[0], b[0])

  top = min(a[7], b[7])
  prove a.count(key => key <= top) == 8 or b.count(key => key <= top) == 8
  prove both[7] <= top or both[7..].count(key => key <= top) == 0

  bottom = max(a[0], b[0])
  prove a.count(key => key >= bottom) == 8 or b.count(key => key >= bottom) == 8
  prove both[8] >= bottom or both[..9].count(key => key >= bottom) == 0
}

// All that the order needs from a merge.
pub spec fn has_merged_ends(after: [Int], before: [Int], low: Int, high: Int) -> Bool {
  (a, b) = (8 * low, 8 * high)
  0 <= a < b
    and b + 8 <= before.size
    and after.size == before.size
    and (every at in 0..after.size { at / 8 == low or at / 8 == high or after[at] == before[at] })
    and min(before[a], before[b]) <= after[a]
    and after[a + 7] <= min(before[a + 7], before[b + 7])
    and after[a + 7] <= after[b]
    and max(before[a], before[b]) <= after[b]
    and after[b + 7] <= max(before[a + 7], before[b + 7])
}

pub proof fn merging(after: [Int], before: [Int], low: Int, high: Int, count: Int) {
  require 0 <= low < high < count, are_sorted(before, count), is_merge(after, before, low, high)
  claim are_sorted(after, count)
    and has_merged_ends(after, before, low, high)
    and is_permutation(after[..8 * count], before[..8 * count])

  (a, b, end) = (8 * low, 8 * high, 8 * count)
  both = level_of(after, low) + level_of(after, high)
  order.neighbors_decide_the_order(level_of(before, low))
  order.neighbors_decide_the_order(level_of(before, high))
  ends_of_a_merge(both, level_of(before, low), level_of(before, high))
  prove after[..a] == before[..a] and after[a + 8..b] == before[a + 8..b]
  prove after[b + 8..end] == before[b + 8..end]
  two_levels_first(after, low, high, end)
  two_levels_first(before, low, high, end)
}

proof fn two_levels_first(keys: [Int], low: Int, high: Int, end: Int) {
  require 0 <= low < high, 8 * high + 8 <= end <= keys.size
  claim is_permutation(
    keys[..end],
    (level_of(keys, low) + level_of(keys, high))
      + (keys[..8 * low] + keys[8 * low + 8..8 * high] + keys[8 * high + 8..end]),
  )
}

// A bit for each level, which is 1 if the key that was picked there reaches the limit.
spec data Picks { bits: List<Int>, limit: Int }

spec fn can_pick(picks: Picks, keys: [Int], count: Int) -> Bool {
  picks.bits.size == count and 8 * count <= keys.size and every level in 0..count {
    (picks.bits[level] == 0 and keys[8 * level] < picks.limit)
      or (picks.bits[level] == 1 and keys[8 * level + 7] >= picks.limit)
  }
}

// Whether the exchanges that are left sort every pattern that can be picked.
pub spec fn will_sort(rest: [Exchange], keys: [Int], count: Int) -> Bool {
  opaque

  every picks: Picks {
    not can_pick(picks, keys, count) or is_ascending(run(rest, picks.bits))
  }
}

pub proof fn at_first(keys: [Int], count: Int) {
  require 0 <= count <= network.max_size
  claim will_sort(network.for_size[count], keys, count)

  prove every picks: Picks {
    picks.bits.size != count or is_ascending(run(network.for_size[count], picks.bits))
  } by {
    network.networks_sort(picks.bits)
  }
}

spec fn earlier_picks(picks: Picks, after: [Int], before: [Int], one: Exchange) -> Picks {
  opaque

  require one.high < picks.bits.size, has_merged_ends(after, before, one.low, one.high)
  require can_pick(picks, after, picks.bits.size)
  require before[8 * one.low] <= before[8 * one.low + 7]
  require before[8 * one.high] <= before[8 * one.high + 7]
  claim can_pick(result, before, picks.bits.size) and exchanged(result.bits, one) == picks.bits

  stays = before[8 * one.low] < picks.limit <= before[8 * one.high + 7]
  if stays or picks.bits[one.low] == picks.bits[one.high] { return picks }
  Picks { ..picks, bits: picks.bits.with_item_at(one.low, 1).with_item_at(one.high, 0) }
}

pub proof fn after_a_merge(
  exchanges: [Exchange],
  at: Int,
  after: [Int],
  before: [Int],
  count: Int,
) {
  require 0 <= at < exchanges.size, exchanges[at].high < count, are_sorted(before, count)
  require has_merged_ends(after, before, exchanges[at].low, exchanges[at].high)
  require will_sort(exchanges[at..], before, count)
  claim will_sort(exchanges[at + 1..], after, count)

  order.neighbors_decide_the_order(level_of(before, exchanges[at].low))
  order.neighbors_decide_the_order(level_of(before, exchanges[at].high))
  prove level_of(before, exchanges[at].low)[0] <= level_of(before, exchanges[at].low)[7]
  prove level_of(before, exchanges[at].high)[0] <= level_of(before, exchanges[at].high)[7]
  unfold will_sort(exchanges[at..], before, count)
  unfold will_sort(exchanges[at + 1..], after, count)
  prove every picks: Picks {
    not can_pick(picks, after, count) or is_ascending(run(exchanges[at + 1..], picks.bits))
  } by {
    network.running_one(exchanges, at, earlier_picks(picks, after, before, exchanges[at]).bits)
  }
}

pub proof fn at_last(rest: [Exchange], keys: [Int], count: Int) {
  require rest.is_empty(), are_sorted(keys, count), will_sort(rest, keys, count)
  claim is_ascending(keys[..8 * count])

  prove every at in 1..8 * count { keys[at - 1] <= keys[at] } by {
    limit = keys[at - 1]
    bits = range_list(0, count).map(level => Int(level == at / 8 - 1 or keys[8 * level] >= limit))
    picks = Picks { bits, limit }
    prove can_pick(picks, keys, count)
  }
}
