# tinysorts

This Stet package sorts the lines within millions of small baskets, all kept in one flat list. One call orders each basket by product and then price, combines the lines that match in both, closes the gaps and rewrites the offsets, in place. Baskets with the same contents end up byte for byte alike. It can also carry taxes, scan times or other lists along with the lines.

It's made for machine code on several cores. **It's slow when it's built as a script, and it gets only one core in a server's request.** [What it costs](#what-it-costs) explains both.

## Sorting baskets
Make a program, and add the package to it.

```sh
stet new till tool empty
cd till
stet add PATH-TO-THIS-FOLDER checkout/tinysorts
```

Put this in that program's src/main.stet, and run it with `stet run`. It prints what its last two comments say.

```stet
import checkout/tinysorts { Line }

fn main() {
  var lines: List<Line> = [
    Line { product: 40, price: 250, quantity: 1 },
    Line { product: 12, price: 95, quantity: 1 },
    Line { product: 40, price: 250, quantity: 2 },
    Line { product: 40, price: 250, quantity: 5 },
  ]

  var offsets: List<Int> = [0, 3, 3]  // Three baskets, of which the second is empty.
  tinysorts.normalize(edit lines, edit offsets)
  Console.print("{lines.map(line => (line.product, line.quantity))}")  // [(12, 1), (40, 3), (40, 5)]
  Console.print("{offsets}")  // [0, 2, 2]
}
```

- Each basket runs from its offset to the next, and the last runs to the end of the lines. If you keep a closing offset equal to `lines.size`, it becomes the new size. demo/main.stet uses one to read the baskets back.
- Offsets that decrease, point outside the lines or leave a line in no basket fail with `BadOffsets`.
- A product is a u32. A price and a quantity are i32s, and may be negative.
- A total of zero leaves no line, even if it's a lone line's. A total that an i32 can't hold stays exact, as several lines.

## Carrying other lists along
If you keep other lists beside the lines, sort with `normalize_traced`. It does just what `normalize` does, and also returns a `Trace`.

```stet
import checkout/tinysorts { Line }

fn main() {
  var lines: List<Line> = [
    Line { product: 40, price: 250, quantity: 1 },
    Line { product: 12, price: 95, quantity: 1 },
    Line { product: 40, price: 250, quantity: 2 },
    Line { product: 7, price: 199, quantity: 1 },
    Line { product: 7, price: 199, quantity: -1 },  // A void.
  ]

  var offsets = [0, 3]
  taxes = [20, 8, 40, 16, -17]
  times = ["9:01", "9:02", "9:03", "9:10", "9:11"]

  trace = tinysorts.normalize_traced(edit lines, edit offsets)
  Console.print("{trace.destination(0)}, {trace.destination(3)}")  // line(1), cancelled

  tax = trace.carry_amounts(taxes)
  Console.print("{tax.amounts}, with {tax.leftovers} left over")  // [8, 60], with [0, -1] left over
  Console.print(trace.carry_values(times).join(", "))             // 9:02, 9:01
}
```

One trace serves any number of lists, and only reads them. It stays good whatever you do with the lines and offsets.

- `destination(position)` says where a scanned line went. That's the first resulting line in its basket with its product and price, or `:cancelled` if their total was zero. Positions count from 0 over the whole flat list.
- `carry_amounts(amounts)` gives each resulting line the exact sum of the amounts that went there, or 0 if none did, as on the later lines of a large total. It also gives each offset a leftover, which is the sum over that basket's cancelled lines, and so is 0 for an empty basket or a closing offset.
- `carry_rounded(amounts, step)` also rounds each line's sum once, to the nearest multiple of the step, or away from zero if it's halfway. Amounts keep their unit, and a step of 1 changes nothing. A leftover isn't rounded, but **it gains whatever rounding took from its basket's lines, and loses whatever rounding added**. For the cancelled lines alone, use `carry_amounts`. demo/cents.stet is an example.
- `carry_values(values)` takes values of any type that can be copied. Each resulting line gets that of the first line scanned in its basket with its product and price, so the lines of a large total all get the same one.

A call looks for these failures, in this order.

| Failure | When it happens |
|-|-|
| `StepTooSmall { step }` | The step is below 1. Any other Int is allowed. |
| `WrongLength { expected, given }` | A list doesn't have one item for each scanned line. |
| `SumTooLarge { basket }` | A final sum or leftover doesn't fit an Int. It names the first such basket. |
| `NoSuchLine { position }` | A position is outside the scanned lines. |

A basket's grand total doesn't have to fit. With a step, a line's sum has to fit both before and after rounding, and a leftover only once it has taken up the difference. A sum that rounds to 2^63 is refused, though its opposite fits.

## What's proved, and what's only tested
These are proved of `normalize`, for every input:
- A call ends, and doesn't panic. The build keeps some checks of indexes and sums, but none of them can fail.
- It's refused exactly when its offsets are bad, and a refusal changes nothing. It reports the first fault in them.
- Otherwise the new offsets describe the new lines, with no gaps, and every basket keeps its place. None grows, so an empty one stays empty.
- Each basket keeps its own total quantity of each product at each price.
- Each basket comes out in order of product and then price, with no line of quantity 0. A product and price repeat only if their total is too large for one line.
- Baskets with the same quantity of each product at each price end up with equal lines, even in different calls.

These are proved of `normalize_traced` and its trace:
- It leaves the same lines and offsets as `normalize`. It refuses the same offsets, reporting their first fault and changing nothing.
- A scanned line is traced to the first line of its own basket with its product and price, and is cancelled only if there's none.
- Without a step, each carried amount and leftover is the exact sum of what went there.
- With a step, each amount is the multiple that's nearest to that sum, or the further from zero of two that are as near. A sale and its return are rounded to opposite amounts, as long as neither is refused.
- With or without a step, a basket's carried amounts and its leftover add up to what its scanned lines had.
- The order in which a basket was scanned never changes what `carry_rounded` returns, or why it refuses.
- Each carried value is that of the first line scanned in its basket with its product and price.
- A position, a step or a list is refused exactly when the table of failures says, and the failure gives the right position, step, lengths or basket.
- None of these calls panics, and sorting and carrying always end.

For `carry_values`, those rules are proved for texts, and other types use the same code. The proofs take the compiler and std as given, including that a parallel loop has the result of a plain one. They say nothing about time, or about running out of memory.

These are only tested:
- Built code gives the same answers on real vector instructions and real threads, for ordinary baskets (test/millions.sh and test/traces.sh) and extreme ones (test/edges.sh, test/huge.sh and test/optimized.sh).
- A line has no padding, which is what makes equal lines byte for byte alike.
- Each refusal has the right wording, and both sorts give the same reason for an offset that's wrong in two ways.
- Ordinary baskets take the fast way, and a huge basket's traced sort takes at most four times as long as its plain one (test/huge.sh).
- Carrying keeps to its memory figures (test/memory.sh). The other costs below are only measured.

Your program can say `must terminate` and `must only panic explicitly`. It can't call the package under `must not panic`, which rejects the checks that stay in the build. It can prove `claim never panics` on the function that makes the call instead.

## What it costs
A *day* here is 57 million lines in 5 million baskets, and a *huge* basket has over 12,288 lines.

### Time
The speed comes from batching, so pass many baskets in each call. These times are for a day on shared Xeons, in machine code from `stet build` or `stet release`. A busy run took up to half as long again.

| Job | Four cores | One core |
|-|-:|-:|
| Sorting, at 2.7 GHz (150 ms on four cores without AVX-512) | 65 ms | 200 ms |
| Sorting with a trace and carrying one list of amounts, at 2.1 GHz | 0.45 s | 1.4 s |
| Doing that by hand, with a binary search for each line of a copy | 1.1 s | 1.3 s |

On four cores, each further list takes 0.15 to 0.19 s. To time your own machine, run `stet build bench/week.stet -o tmp/week && tmp/week` in this folder, or do the same with bench/traces.stet.

bench/main.stet times other shapes. With baskets of up to 200 lines, a line takes 0.9 to 2.5 ns, against 14 to 20 ns for `sort_by` on one core. It takes about 4 ns in baskets of up to 5,000, and 30 ns in one basket of 40 million. A trace can double a huge basket's time.

Sorting is fastest when a line's price and quantity fit in 32 bits together, as two numbers within ±32,767 do. The split is chosen from your data. A basket that doesn't fit gets the same answer, but takes about three times as long.

**Built as a script (`--js`), the package is slower than a general sort.** There, a million lines in baskets of ten take 2.3 to 3.0 s, where calling `sort_by` on each basket takes 0.2 to 0.7 s.

A program that imports the package proves part of it again. The first time, that takes up to a minute, or two if it uses a trace.

### Memory
A sort's scratch space is about 2 to 6 MB, plus a few bytes for each thousand lines or baskets. A huge basket also takes a copy of itself.

A trace takes 8 bytes for each scanned line and 16 for each offset, which is **536 MB** for a day. While a call runs, it takes more, beyond its result and the sort's own scratch space:
- `normalize_traced` takes 8 bytes for each resulting line of the baskets that it's working on.
- `carry_amounts` and `carry_rounded` take 16 for each of those lines, and for each offset.
- `carry_values` takes 8 for each resulting line of a huge basket, and none for other baskets. It also takes about 3 MB, and room for up to 800,000 values, whatever their type. For a day, that comes to **10 MB** for Ints or Moments, or 83 MB for records of 100 bytes. What a value owns, such as a text's characters, is only copied once, into the result.

### Cores
A call sorts on up to four cores, and may use more to check offsets and write results back. It gives the same answer on any number, and `STET_CORES` limits them. A huge basket is sorted on one core, but any idle cores help to trace it.

**A sort, a trace or a carry gets only one core** in a server's request or background work, in an item of `tasks.workers`, and in `tasks.isolated` or `cores.compute`. The same goes for `stet test`, a build for JavaScript or Wasm, and whenever no other core is idle. Sorting 20 million lines in baskets of ten took 30 to 36 ms from `main`, but 108 to 119 ms inside `tasks.isolated`.

No option changes that. To get all the cores, make the call from `main` or one of its ordinary tasks, or have a server leave a large job to a separate program.

If the work has to stay in a request or an isolated task, give batches of whole baskets to `cores.map`, with one call for each. Its function can't use a port there, and its results are copied, so have it build its own lines and return only a summary. In an isolated task, that made one job up to three times as fast, but copying sorted batches in and out cost more than it saved. `stet doc CORES` has Stet's rules.

## Working on the package
Each core takes a stretch of up to 12,288 lines, and finishes with it while it's in the cache. It packs each line into one 64-bit key, sorts and combines the keys, and closes the gaps. src/waves.stet shares out the stretches, and src/narrow.stet handles one.

| A basket that's | Has up to | Is sorted by | In src/ |
|-|-:|-|-|
| short | 24 lines | a fixed sequence of compare-and-swaps, on eight baskets at once | plan, columns, block |
| tall | 256 | the same on its pieces, and then branch-free merges | the same, and network |
| long | 12,288 | bitonic merges, across all eight vector lanes | bitonic |
| huge | any number | radix passes, over only the bits that its ranges need | radix |

src/wide.stet sorts whole lines instead of keys. It takes the huge baskets, any whose values or totals don't fit a key, and all of a small call. There a basket is small up to 32 lines, medium up to 512, and then large. The sort knows nothing of traces, and src/tracing.stet says where each of their jobs is.

To review what's proved, read the claims in tinysorts.stet, whose words src/layout.stet and src/model.stet define. A trace's claims are in src/tracing.stet and src/tracing/, beside their own words. proved.stet then derives the rules above, and states them without the model. The lemmas in src/proofs/ are only steps on the way.

The checks are in four places:
- A .tests file beside a module tests that module.
- tests/ has Stet code. Its .tests files use the package as a caller would, and compare it with the plain version in tests/plain.tests, which shares nothing with the model. Its .stet files are the shared plumbing, and three programs for the scripts to build.
- test/ has only shell scripts, since that's where Stet looks for them. They check what needs a real build, such as threads, time and memory.
- slow/importer.sh checks that an importer's proof still passes. Run it by hand after you change a proof.

Before you commit, run `stet prove --thorough` and `stet test --thorough --scripts`. NOTES.md has the rules that must always hold.
