// Normalizes baskets in place, as whole lines. This works for any values, and any size of basket.
import ./combine { Combiner }
import ./line { Line }
import ./sorter { Sorter }

// Scratch space that's reused from one call to the next.
pub type Wide { sorter: Sorter, combiner: Combiner }

pub fn Wide.new() -> Wide { Wide { sorter: Sorter(), combiner: Combiner() } }

// Normalizes the baskets that begin at `starts`, the last of which runs to the end of `lines`, and
// moves them down to begin at `to`. Returns where they now end.
pub fn Wide.normalize(edit self, edit lines: [Line], edit starts: [Int], to: Size) -> Size {
  if starts.is_empty() { return to }
  @sorter.sort_baskets(edit lines, starts)
  @combiner.combine(edit lines, edit starts, lines.size, to)
}
