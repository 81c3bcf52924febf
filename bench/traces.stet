// Times sorting a chain's day with a trace and carrying its taxes, against doing that by hand.
// It exits with 1 if their answers differ.
import random
import tinysorts { Carried, Line }
import ./chain { Catalog, key }
import ../tests/plumbing { Flat }

const rounds = 3
const cent = 100  // The taxes are rounded as if they were in hundredths of a cent.

// What a caller would write without a trace: keep a copy, and search for each of its lines.
// No sum here is too large for an amount.
fn sort_and_carry_by_hand(edit day: Flat, taxes: [Int]) -> Carried {
  scanned = copy day
  tinysorts.normalize(edit day.lines, edit day.offsets)
  var amounts = List.filled(day.lines.size, 0), leftovers = List.filled(day.offsets.size, 0)
  for basket, start in day.offsets {
    results = day.lines[start..day.end_of(basket)]
    for at in scanned.offsets[basket]..scanned.end_of(basket) {
      wanted = key(scanned.lines[at])
      rank = results.partition_point(line => key(line) < wanted)
      if rank < results.size and key(results[rank]) == wanted {
        amounts[start + rank] += taxes[at]
      } else {
        leftovers[basket] += taxes[at]
      }
    }
  }

  Carried { amounts, leftovers }
}

// Rounds each amount to a whole cent, and leaves the difference over.
fn round_by_hand(edit carried: Carried, day: Flat) {
  for basket, start in day.offsets {
    for edit amount in carried.amounts[start..day.end_of(basket)] {
      rounded = amount.sign() * (amount.abs() + cent / 2).round_down(cent)
      carried.leftovers[basket] += amount - rounded
      amount = rounded
    }
  }
}

fn main() -> u8 {
  var rng = random.new(1), scanned = Flat {}
  Catalog(edit rng).fill_day(edit rng, edit scanned)
  taxes = scanned.lines.map(line => (Int(line.price) * line.quantity).floor_div(12))
  scan_times = List.filled_by(scanned.lines.size, at => Moment.from_ms(at))
  for _ in 0..rounds {
    var day = copy scanned, by_hand = copy scanned
    start = Clock.monotonic()
    trace = tinysorts.normalize_traced(edit day.lines, edit day.offsets)
    after_sort = Clock.monotonic()
    carried = trace.carry_amounts(taxes)
    after_taxes = Clock.monotonic()
    first_scans = trace.carry_values(scan_times)
    after_times = Clock.monotonic()
    var expected = sort_and_carry_by_hand(edit by_hand, taxes)
    hand_time = Clock.monotonic() - after_times
    if day != by_hand or carried != expected or first_scans.size != day.lines.size {
      Log.line("the answers differ")
      return 1
    }

    round_by_hand(edit expected, day)
    before_rounding = Clock.monotonic()
    rounded = trace.carry_rounded(taxes, cent)
    rounding_time = Clock.monotonic() - before_rounding
    if rounded != expected {
      Log.line("the rounded answers differ")
      return 1
    }

    Console.print(
      "{(after_taxes - start).ms()} ms with a trace, of which the taxes took "
        + "{(after_taxes - after_sort).ms()}, against {hand_time.ms()} by hand; "
        + "scan times took {(after_times - after_taxes).ms()} more, "
        + "and rounded taxes {rounding_time.ms()}"
    )
  }

  0
}
