// Records where a sort sent each scanned line, and carries other lists along by that record.
//
// This file has the record itself, and the words that all of its claims share. Each other job has a
// file in tracing/, along with what it promises:
// - making.stet makes a trace, and searching.stet finds each line's destination for it.
// - amounts.stet carries amounts, with or without rounding.
// - values.stet carries values, and pieces.stet copies them in waves.
// - failures.stet has the refusals.
import parallel
import ./layout
import ./line { Line, sort_key }
import ./model { are_bounds, basket_at, baskets_of, is_in_order, normal_form }
import ./rounding { Step, rounded }
import ./stretch { Stretch, cover, max_lines }

part tracing/failures, tracing/making, tracing/searching
part tracing/amounts, tracing/values, tracing/pieces
part proofs/tracing/making, proofs/tracing/amounts, proofs/tracing/values

// A line's number is its position in the whole list of resulting lines.
pub type Destination = line(Int) | cancelled

// This stands for no position, as in a cancelled line's destination. It has to be negative, so that
// it's no line's position, and so that `slot_of` needs no branch.
const nowhere = -1

// Where each scanned line went in one sort. It keeps nothing of the lines themselves.
pub type Trace { destinations: List<Int>, scanned_bounds: List<Int>, resulting_bounds: List<Int> }
  claim @resulting_bounds.size == @scanned_bounds.size
  claim cut_up(@scanned_bounds, @destinations.size)
  claim cut_up(@resulting_bounds, @resulting_bounds.last() else 0)
  claim every bound in @resulting_bounds { bound <= Size.max_items() }
  claim every basket in 0..@scanned_bounds.size - 1 {
    stay_within(
      @destinations[@scanned_bounds[basket]..@scanned_bounds[basket + 1]],
      @resulting_bounds[basket],
      @resulting_bounds[basket + 1],
    )
  }

  // Something went to each basket's first resulting line.
  claim every basket in 0..@scanned_bounds.size - 1 {
    @resulting_bounds[basket] == @resulting_bounds[basket + 1]
      or part_of(@destinations, @scanned_bounds, basket).has(@resulting_bounds[basket])
  }

// Whether the bounds cut this many lines into baskets.
pub spec fn cut_up(bounds: [Int], line_count: Int) -> Bool {
  bounds.size > 0
    and bounds[0] == 0
    and bounds[bounds.size - 1] == line_count
    and are_bounds(bounds, line_count)
}

// One basket's part of a list.
pub spec fn part_of(list: [Int], bounds: [Int], basket: Int) -> List<Int> {
  (from, to) = (bounds.get(basket) else 0, bounds.get(basket + 1) else 0)
  if 0 <= from <= to <= list.size { list[from..to] } else { [] }
}

// Whether each destination is a resulting line from `start` up to `end`, or is `nowhere`.
spec fn stay_within(destinations: [Int], start: Int, end: Int) -> Bool {
  every to in destinations { to == nowhere or start <= to < end }
}

// Where the line that was scanned at `position` went. That's the first resulting line of its basket
// with its product and price, and it was cancelled if there's none.
pub fn Trace.destination(self, position: Int) -> Destination fails NoSuchLine {
  claim succeeds == (0 <= position < @destinations.size)
  claim if fails refusal { refusal.position == position }
  claim if succeeds {
    (result is :cancelled) == (@destinations[position] == nowhere)
  }

  claim if succeeds and result is :line(at) { at == @destinations[position] }
  claim never panics

  to = @destinations.get(position) else fail NoSuchLine { position }
  if to == nowhere { :cancelled } else { :line(to) }
}

fn Trace.check_length(self, given: Size) fails WrongLength {
  if given != @destinations.size { fail WrongLength { expected: @destinations.size, given } }
}

fn Trace.resulting_count(self) -> Size { @resulting_bounds[@resulting_bounds.size - 1] }
