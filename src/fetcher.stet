// Fetches lines into the cache a few at a time, from inside loops that are busy with other work.
// A core can wait for only a dozen or so at once, so asking for them all together would stall it.
import ./line { Line }

// The processor runs ahead in each place that's being read, so several are faster than one.
const places = 3

// This many lines are nearly one of the cache's.
const stride = 5

pub type Fetcher { lines: [Line], spacing: Size, at: u32 = 0 }

pub fn Fetcher.new(lines: [Line], count: Size) -> Fetcher {
  Fetcher { lines, spacing: count / places }
}

// Fetches 15 more lines. Going past the end does no harm.
pub inline fn Fetcher.step(edit self) {
  for place in 0..places { @lines.prefetch(place * @spacing + @at) }
  @at += stride
}
