// Lines for the tests to sort.
import random { Rng }
import tinysorts { Line }
import ./plumbing { line_of }

pub type Mix = shop | repeats | one_product | one_price | extremes | anything

pub fn lines(edit rng: Rng, mix: Mix, size: Size) -> List<Line> {
  List.filled_by(size, _ => any_line(edit rng, mix))
}

// Up to 19 baskets, most of which are small.
pub fn baskets(edit rng: Rng, mix: Mix) -> List<List<Line>> {
  List.filled_by(rng.below(20), _ => lines(edit rng, mix, rng.below(1 << rng.below(8))))
}

fn any_line(edit rng: Rng, mix: Mix) -> Line {
  few = rng.between(-2, 3)
  match mix {
    :shop => line_of(rng.between(1000, 50_000), rng.between(-100, 2000), few)
    :repeats => line_of(rng.below(3), rng.below(2), few)
    :one_product => line_of(7, i32.wrap(rng.next()), few)
    :one_price => line_of(u32.wrap(rng.next()), 99, few)
    :extremes => line_of(u32.wrap(extreme(edit rng)), extreme(edit rng), extreme(edit rng))
    :anything => line_of(u32.wrap(rng.next()), i32.wrap(rng.next()), i32.wrap(rng.next()))
  }
}

fn extreme(edit rng: Rng) -> i32 { [i32.min_value(), -1, 0, 1, i32.max_value()][rng.below(5)] }
