# tinysorts

A Stet package that sorts the lines within millions of small baskets, all kept in one flat list. One call orders each basket by product and then price, combines the lines that match in both, closes the gaps and rewrites the offsets, in place. Baskets with the same contents end up byte for byte alike.

## Using it
Add it to your project with `stet add PATH-TO-THIS-FOLDER checkout/tinysorts`.

```stet
import checkout/tinysorts { Line }

fn main() {
  var lines: List<Line> = [
    Line { product: 40, price: 250, quantity: 1 },
    Line { product: 12, price: 95, quantity: 1 },
    Line { product: 40, price: 250, quantity: 2 },
    Line { product: 40, price: 250, quantity: 5 },
  ]

  var offsets: List<Int> = [0, 3, 3]  // Three baskets, of which the second is empty.
  tinysorts.normalize(edit lines, edit offsets)
  Console.print("{lines.map(line => (line.product, line.quantity))}")  // [(12, 1), (40, 3), (40, 5)]
  Console.print("{offsets}")  // [0, 2, 2]
}
```

demo/main.stet is a longer example, which reads the baskets back.

- Each basket runs from its offset to the next, and the last runs to the end of the lines. If you keep a closing offset equal to `lines.size`, it becomes the new size.
- Offsets that decrease, point outside the lines or leave a line in no basket fail with `BadOffsets`.
- A product is a u32. A price and a quantity are i32s, and may be negative.
- A total of zero leaves no line. A total that an i32 can't hold stays exact, as several lines.
- A call sorts on up to four cores, and may use more to check offsets and write results back. It gives the same answer on any number, and `STET_CORES` limits them. Pass many baskets in a call, since the speed comes from batching them.
- **In some places a call gets only one core,** such as a server's request or `tasks.isolated`. See [Where a call gets one core](#where-a-call-gets-one-core).
- It's made for machine code, and is [slower than a general sort](#speed) if your program is built as a script.
- Its scratch space is about 2 to 6 MB, depending on the baskets, plus a few bytes for each thousand lines or baskets. A basket of over 12,288 lines also takes a copy of itself, and is sorted on one core.
- It's fastest when a line's price and quantity fit in 32 bits together, as two numbers within ±32,767 do. The split is chosen from your data. A basket that doesn't fit gets the same answer, more slowly.

## Carrying other lists along
If you keep taxes, discounts or scan times in lists beside the lines, sort with `normalize_traced`. It does just what `normalize` does, and also returns a `Trace`.

```stet
import checkout/tinysorts { Line }

fn main() {
  var lines: List<Line> = [
    Line { product: 40, price: 250, quantity: 1 },
    Line { product: 12, price: 95, quantity: 1 },
    Line { product: 40, price: 250, quantity: 2 },
    Line { product: 7, price: 199, quantity: 1 },
    Line { product: 7, price: 199, quantity: -1 },  // A void.
  ]

  var offsets = [0, 3]
  taxes = [20, 8, 40, 16, -17]
  times = ["9:01", "9:02", "9:03", "9:10", "9:11"]

  trace = tinysorts.normalize_traced(edit lines, edit offsets)
  Console.print("{trace.destination(0)}, {trace.destination(3)}")  // line(1), cancelled

  tax = trace.carry_amounts(taxes)
  Console.print("{tax.amounts}, with {tax.leftovers} left over")  // [8, 60], with [0, -1] left over
  Console.print(trace.carry_values(times).join(", "))             // 9:02, 9:01
}
```

- `destination(position)` says where a scanned line went: to the first resulting line in its basket with its product and price, or `:cancelled` if their total was zero. Positions count from 0 over the whole flat list.
- `carry_amounts` gives each resulting line the exact sum of the amounts that went there, or 0 if none did. It also gives each offset a leftover, the sum over that basket's cancelled lines, which is 0 for an empty basket or a closing offset.
- `carry_rounded` also rounds those sums, as [shown below](#rounding-to-a-step).
- `carry_values` takes values of any type that can be copied. Each resulting line gets that of the first line scanned in its basket with its product and price.
- When a total takes several lines, all its amounts go to the first, and each of them gets the same value.
- One trace serves any number of lists, and only reads them. It stays good whatever you do with the lines and offsets.

| Failure | When |
|-|-|
| `StepTooSmall { step }` | The step given to `carry_rounded` is below 1. |
| `WrongLength { expected, given }` | A list doesn't have one item for each scanned line. |
| `SumTooLarge { basket }` | A final sum or leftover doesn't fit an Int. With a step, a line's sum has to fit both before and after rounding. It names the first such basket. |
| `NoSuchLine { position }` | A position is outside the scanned lines. |

A call looks for its failures in that order. A basket's grand total doesn't have to fit, and a leftover only has to once it has taken up the rounding.

A trace takes 8 bytes for each scanned line and 16 for each offset, which is **536 MB** for a day of 57 million lines in 5 million baskets. While a call runs, it takes this too, beyond its result and the sort's own scratch space:
- `normalize_traced`: 8 bytes for each resulting line of the baskets that it's working on.
- `carry_amounts` or `carry_rounded`: 16 for each of those lines, and for each offset.
- `carry_values`: 8 for each resulting line of a basket that had over 12,288 lines, and none for other baskets. It also takes about 3 MB, and room for up to 800,000 values, whatever their type. That comes to **10 MB** on that day for Ints or Moments, or 83 MB for records of 100 bytes. What a value owns, such as a text's characters, is only copied once, into the result.

`stet build bench/traces.stet -o tmp/traces && tmp/traces` times that day. These are from a shared 2.1 GHz Xeon, where a busy run took up to half as long again.

| Sorting, and carrying one list of amounts | Four cores | Two | One |
|-|-:|-:|-:|
| with a trace | **0.45 s** | 0.73 s | 1.4 s |
| by hand, with a binary search for each line of a copy | **1.1 s** | 1.1 s | 1.3 s |

By hand with `find_where` instead took 3.7 s in a busy run. On four cores, each further list takes 0.15 s for amounts, 0.19 s for rounded ones, or 0.18 s for times. The first list's gain over a binary search comes from sharing the baskets among the cores.

A basket of over 12,288 lines is sorted on one core, but any idle cores help to trace it. With a trace, a single basket of 10 or 40 million lines took up to twice as long as without, whether its products were spread out or bunched together.

## Rounding to a step
`carry_rounded` adds amounts up as `carry_amounts` does, and then rounds each resulting line's sum once, to the nearest multiple of a step. A sum that's exactly halfway goes away from zero.

```stet
import checkout/tinysorts { Line }

fn main() {
  var lines: List<Line> = [
    Line { product: 40, price: 250, quantity: 1 },
    Line { product: 12, price: 95, quantity: 1 },
    Line { product: 40, price: 250, quantity: 1 },
  ]

  var offsets = [0]
  taxes = [2040, 745, 2040]  // In hundredths of a cent.

  trace = tinysorts.normalize_traced(edit lines, edit offsets)
  tax = trace.carry_rounded(taxes, step: 100)
  Console.print("{tax.amounts}")    // [700, 4100], from 745 and 4080
  Console.print("{tax.leftovers}")  // [25], since 4825 was scanned and 4800 is on the lines
}
```

- The step can be any Int of 1 or more, and amounts keep their unit. A step of 1 gives the same answers as `carry_amounts`.
- A leftover isn't rounded. It's the sum over the basket's cancelled lines, **plus whatever rounding took from its lines, less whatever it added**. So a basket's amounts and its leftover still add up to exactly what was scanned. For the cancelled lines alone, use `carry_amounts`.

## How it works
Each core takes a stretch of about 12,000 lines, and finishes with it while it's in the cache. It packs each line into one 64-bit key, sorts and combines the keys, and closes the gaps. Those results are written back while the next stretches are being sorted, since only then are their places known. src/waves.stet shares out the stretches, and src/narrow.stet handles one.

| A basket of | Is sorted by | In src/ |
|-|-|-|
| up to 24 lines | a fixed sequence of compare-and-swaps, on eight baskets at once | plan, columns, block |
| 25 to 256 | the same on its pieces, and then branch-free merges | the same, and network |
| up to 12,288 | bitonic merges, across all eight vector lanes | bitonic |
| more | radix passes, over only the bits that its ranges need | radix |

src/wide.stet sorts whole lines instead of keys, by networks, merges or radix passes. It takes those longest baskets, any whose values or totals don't fit a key, and all of a small call.

The sort knows nothing of traces. src/tracing/making.stet saves each line's product and price beforehand, and then looks them up in the sorted basket. In a basket of over 12,288 lines, each core runs 64 binary searches in step, so that their waits for memory overlap. Values are carried a wave of stretches at a time, and one core moves each wave to the result while the others copy the next.

## Speed
Every speed in this file is for machine code, from `stet build` or `stet release`. **Built as a script (`--js`), the package is slower than a general sort.** There, a million lines in baskets of ten take 2.3 to 3.0 s, where calling `sort_by` on each basket takes 0.2 to 0.7 s. It isn't tuned for that build.

`stet build bench/week.stet -o tmp/week && tmp/week` times a week of a chain's checkouts, with 5 million baskets and 57 million lines in each day's call. On a shared 2.7 GHz Xeon with four cores, a day takes about 65 ms. It takes 200 ms on one core, or 150 ms on four without AVX-512.

bench/main.stet times other shapes against calling `sort_by` on each basket and combining in a plain loop, on one core. These are typical for 40 million lines. A busy run took up to half as long again.

| Lines in a basket | Baskets | ns a line | With `sort_by` |
|-|-:|-:|-:|
| the chain's mix | 3,509,667 | 1.1 | 18.6 |
| 8 on average | 5,002,531 | 1.1 | 17.3 |
| 0 to 3 | 26,662,003 | 2.5 | 13.6 |
| 16 to 32 | 1,666,438 | 0.9 | 16.1 |
| 33 to 200 | 342,851 | 0.9 | 20.0 |
| 200 to 5,000 | 15,333 | 3.9 | 27.3 |
| all of them | 1 | 30.5 | 65.2 |
| the mix, with 1 line in 1,000 too large for a key | 3,513,348 | 2.3 | 17.9 |
| the mix, with every line too large | 3,514,025 | 3.6 | 15.6 |

### Where a call gets one core
Stet runs a parallel loop on one core in these places, so that's all that a sort, a trace or a carry gets there:
- a server's request or background work, or an item of `tasks.workers`
- `tasks.isolated` or `cores.compute`
- `stet test`, a build for JavaScript or Wasm, and whenever no other core is idle

The answers are the same. Sorting 20 million lines in baskets of ten took 30 to 36 ms from `main`, but 108 to 119 ms inside `tasks.isolated`.

No option changes that. To get all the cores, make the call from `main` or one of its ordinary tasks, before or after the isolated part. A server can leave a large job to a separate program.

If the work has to stay in a request or an isolated task, cut it into batches of whole baskets, and give those to `cores.map`, with one call for each. Its function can't use a port there, and its results are copied. So have it build and use its own lines, and return only a summary. In an isolated task, that made one job up to three times as fast, but copying sorted batches in and out cost more than it saved. `stet doc CORES` has Stet's rules.

## What's proved, and what's tested
These are proved of `normalize` itself, for every input, whether a basket goes as packed keys or as whole lines:
- A call ends, and doesn't panic. The build keeps some checks of indexes and sums, but none of them can fail.
- It's refused exactly when its offsets are bad, and a refusal changes nothing. It reports the first fault in them.
- Otherwise the new offsets describe the new lines, with no gaps, and every basket keeps its place. None grows, so an empty one stays empty.
- Each basket keeps its own total quantity of each product at each price.
- Each basket comes out in order of product and then price, with no line of quantity 0. A product and price repeat only if their total is too large for one line.
- Baskets with the same quantity of each product at each price end up with equal lines, even in different calls.

These are proved of `normalize_traced` and its trace:
- It leaves the same lines and offsets as `normalize`. It refuses the same offsets, reporting their first fault and changing nothing.
- A scanned line is traced to the first line of its own basket with its product and price, and is cancelled only if there's none.
- Without a step, each carried amount and leftover is the exact sum of what went there.
- With a step, each amount is the multiple that's nearest to that sum, or the further from zero of two that are as near.
- Opposite sums, such as a sale's and its return's, are rounded to opposite amounts, as long as neither is refused. A sum that rounds to 2^63 is refused, though its opposite fits.
- With or without a step, a basket's carried amounts and its leftover add up to what its scanned lines had. The leftover takes up any rounding.
- The order in which a basket was scanned never changes what `carry_rounded` returns, or why it refuses.
- Each carried value is that of the first line scanned in its basket with its product and price.
- A position, a step or a list is refused exactly when the table of failures says, and the failure gives the right position, step, lengths or basket.
- None of these calls panics, and sorting and carrying always end.

For `carry_values`, these rules are proved for texts. Other types use the same code.

To review that, read the claims in tinysorts.stet and proved.stet, and those on a trace's four public methods in src/tracing.stet, src/tracing/amounts.stet and src/tracing/values.stet. The first file says that bad offsets, which src/layout.stet defines, are refused, and that each basket becomes its normal form, which src/model.stet defines. The second derives the rules about a basket's lines and their trace, and states them without the model. The other claims, and the lemmas in src/proofs/, are steps on the way. To prove that the networks sort, the build tries each of their merges on zeros and ones.

The proofs stop at the source. They take the compiler and std as given, including that a parallel loop has the result of a plain one. They say nothing about time, or about running out of memory.

Only tested:
- That built code gives the same answers on real vector instructions and real threads, for ordinary baskets (test/millions.sh and test/traces.sh) and extreme ones (test/edges.sh, test/huge.sh and test/optimized.sh). The tests also compare the package with the plain version in tests/plain.tests, which shares nothing with the model.
- That a line has no padding, which is what makes equal lines byte for byte alike.
- A refusal's wording, and that both sorts give the same reason for an offset that's wrong in two ways.
- That a huge basket's traced sort takes at most four times as long as its plain one (test/huge.sh), and that carrying keeps to its memory figures (test/memory.sh).
- That ordinary baskets take the fast way. The other speeds and memory figures above are only measured.

A program that imports the package proves part of it again, which takes up to a minute the first time, or two if it uses a trace. After changing a proof, run slow/importer.sh to see that that still passes.

Such a program can say `must terminate` and `must only panic explicitly`. It can't call the package under `must not panic`, which rejects the checks that stay in the build. It can prove `claim never panics` on the function that makes the call instead.
