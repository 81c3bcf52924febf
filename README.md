# tinysorts

A Stet package that sorts the lines within millions of small baskets, all kept in one flat list. One call orders each basket by product and then price, combines the lines that match in both, closes the gaps and rewrites the offsets, in place. Baskets with the same contents end up byte for byte alike.

## Using it
Add it to your project with `stet add PATH-TO-THIS-FOLDER checkout/tinysorts`.

```stet
import checkout/tinysorts { Line }

fn main() {
  var lines: List<Line> = [
    Line { product: 40, price: 250, quantity: 1 },
    Line { product: 12, price: 95, quantity: 1 },
    Line { product: 40, price: 250, quantity: 2 },
    Line { product: 40, price: 250, quantity: 5 },
  ]

  var offsets: List<Int> = [0, 3, 3]  // Three baskets, of which the second is empty.
  tinysorts.normalize(edit lines, edit offsets)
  Console.print("{lines.map(line => (line.product, line.quantity))}")  // [(12, 1), (40, 3), (40, 5)]
  Console.print("{offsets}")  // [0, 2, 2]
}
```

demo/main.stet is a longer example, which reads the baskets back.

- Each basket runs from its offset to the next, and the last runs to the end of the lines. If you keep a closing offset equal to `lines.size`, it becomes the new size.
- Offsets that decrease, point outside the lines or leave a line in no basket fail with `BadOffsets`.
- A product is a u32. A price and a quantity are i32s, and may be negative.
- A total of zero leaves no line. A total that an i32 can't hold stays exact, as several lines.
- A call uses one core. Its scratch space is a copy of the longest basket, plus lists whose size doesn't grow with the number of baskets. Pass many baskets in a call, since the speed comes from batching them.

## How it works
It takes about 16,000 lines at a time, and finishes with them while they're in the cache.

| A basket of | Is sorted by | In src/ |
|-|-|-|
| up to 32 lines | a fixed sequence of compare-and-swaps, on eight baskets of one size at once | network, batch |
| 33 to 512 | the same on its pieces, and then branch-free merges | merge |
| more | radix passes, over only the bits that its ranges need | radix |

src/sorter.stet groups the baskets, and src/combine.stet then adds up repeats and closes the gaps.

## Speed
`stet build bench/main.stet -o tmp/bench && tmp/bench` times it against calling `sort_by` on each basket and combining in a plain loop. These are typical for 40 million lines, on one core of a shared 2.7 GHz Xeon. A busy run took up to half as long again.

| Lines in a basket | Baskets | ns a line | With `sort_by` |
|-|-:|-:|-:|
| 8 on average | 5,002,345 | 6.4 | 15.9 |
| 0 to 3 | 26,661,646 | 7.9 | 13.2 |
| 16 to 32 | 1,666,435 | 5.9 | 16.1 |
| 33 to 200 | 342,820 | 12.1 | 18.1 |
| 200 to 5,000 | 15,329 | 12.4 | 25.6 |
| all of them | 1 | 28.6 | 58.8 |

## What's proved, and what's tested
Proved:
- A call that finishes is refused exactly when its offsets are bad, and a refusal changes nothing. Checking the offsets can't panic.
- Adding up a group of matching lines keeps its total quantity. Finding the groups is only tested.
- The key that the merges compare orders lines by product and then price.

Only tested, against the plain version in tests/plain.tests and on millions of baskets in a built program:
- Each basket comes out sorted and combined, with its own contents and nobody else's, and empty baskets keep their places.
- Baskets with the same contents end up alike.

Indexes and sums that the compiler can't prove safe are checked at run time.
