// Sets of a vector's eight lanes, with a bit for each.
import ./block { lanes }

pub type Lane = u8 where it < lanes

pub const all_lanes = u8.max_value()

pub spec fn has_lane(set: u8, lane: Int) -> Bool { 0 <= lane < lanes and ((set >> lane) & 1) != 0 }

pub inline fn lanes_where(is_chosen: fn(Lane) -> Bool) -> u8 {
  claim every lane in 0..lanes { has_lane(result, lane) == is_chosen(u8(lane)) }

  var set: u8 = 0
  for lane in 0..lanes {
    set |= if is_chosen(u8(lane)) { u8(1) << lane } else { 0 }
  }

  set
}

// Each set's lanes, in order. Whatever follows them means nothing.
pub const members: List<[Lane; lanes]> = List.filled_by(256, set => list_members(set))

fn list_members(set: Int) -> [Lane; lanes] {
  var found = [Lane(0); lanes], count = 0
  for lane in 0..lanes {
    found[count] = u8(lane)
    count += (set >> lane) & 1
  }

  found
}

// How many of a set's lanes come before this one.
pub spec fn rank(set: u8, lane: Int) -> Int {
  decreases lane
  claim 0 <= result <= max(lane, 0)

  if lane <= 0 { 0 } else { rank(set, lane - 1) + Int(has_lane(set, lane - 1)) }
}

pub proof fn members_are_right(set: u8) {
  claim rank(set, lanes) == set.count_ones()
  claim every lane in 0..lanes {
    not has_lane(set, lane)
      or (rank(set, lane) < set.count_ones() and members[set][rank(set, lane)] == lane)
  }

  claim every at in 0..set.count_ones() { has_lane(set, members[set][at]) }
  claim every at in 0..set.count_ones() { rank(set, members[set][at]) == at }
}
