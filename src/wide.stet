// Normalizes baskets in place, as whole lines. This works for any values, and any size of basket.
import ./combine { Combiner }
import ./line { Line }
import ./model { are_bounds, are_new_offsets, baskets_of, joined, new_offset }
import ./sorter { Sorter }

// Scratch space that's reused from one call to the next.
pub type Wide { sorter: Sorter, combiner: Combiner }
  claim @sorter.is_idle()

pub fn Wide.new() -> Wide { Wide { sorter: Sorter(), combiner: Combiner() } }

// Normalizes the baskets that begin at `starts`, the last of which runs to the end of `lines`, and
// moves them down to begin at `to`. Returns where they now end.
pub fn Wide.normalize(edit self, edit lines: [Line], edit starts: [Int], to: Size) -> Size {
  spec baskets = baskets_of(old lines, old starts)

  proved require are_bounds(starts, lines.size), to <= model.bound(starts, lines.size, 0)
  claim never panics
  claim result <= lines.size and lines[..result] == (old lines)[..to] + joined(baskets)
  claim are_new_offsets(starts, baskets, to)

  if starts.is_empty() { return to }
  @sorter.sort_baskets(edit lines, starts)

  spec sorted = baskets_of(lines, starts)
  prove every at in 0..starts.size { new_offset(sorted, at) == new_offset(baskets, at) } by {
    model.shuffling_baskets(sorted, baskets, at)
  }

  proof model.shuffling_baskets(sorted, baskets, starts.size)
  @combiner.combine(edit lines, edit starts, to)
}
