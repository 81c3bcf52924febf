// Sets of a vector's eight lanes, with a bit for each.
import ./block { lanes }

pub type Lane = u8 where it < lanes

pub const all_lanes = u8.max_value()

pub inline fn lanes_where(is_chosen: fn(Lane) -> Bool) -> u8 {
  var set: u8 = 0
  for lane in 0..lanes {
    set |= if is_chosen(u8(lane)) { u8(1) << lane } else { 0 }
  }

  set
}

// Each set's lanes, in order. Whatever follows them means nothing.
pub const members: List<[Lane; lanes]> = List.filled_by(256, set => list_members(set))

fn list_members(set: Int) -> [Lane; lanes] {
  var found = [Lane(0); lanes], count = 0
  for lane in 0..lanes {
    found[count] = u8(lane)
    count += (set >> lane) & 1
  }

  found
}
