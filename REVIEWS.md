# Reviews

## 2027-01-08, of 75a942d (rounding to a step)
**No bug found.** Lines below are (product, price, quantity), and M is 9223372036854775807.

### What I tried
- About 106,000 random calls, of 26 million lines in all, from a built program that imports the package, against a separate model with unbounded integers. Each ran with and without AVX-512, on 1, 3 and 4 cores. Every line, offset, destination, carried value, amount, leftover and refusal agreed.
- Those had baskets on both sides of the size limits (24, 256, 512 and 12,288), empty ones, voids, totals too large for a line, values at the edge of a key, and bad offsets. They also had steps from 1 to M, sums at and beside halfway, huge amounts that cancel, bad steps and wrong lengths.
- 57 million lines in 1 to 57 million baskets: nearly all different, all alike, cancelling, and all of the largest quantity. Also 57 million empty baskets, and a million tiny calls. Rounding took under 2 s on any of them. Only the case in question 3 was slow.
- Several calls at once from a parallel loop, one trace shared among threads, and carrying texts, bytes, Bools, floats, large arrays, empty records and shared lists.
- The README's three examples, in an importer that says `must terminate` and `must only panic explicitly`, and its advice on `claim never panics`. All hold.
- Peak memory for a trace and for carrying matches the README. Carrying without a step is within this machine's noise of its speed before the ticket.

### For the owner to decide
README.md or NOTES.md already names each of these.
1. **Should a leftover include the difference from rounding?** It does, so a basket still adds up, but that can hide the tax left by a void. Lines (7, 199, 1), (7, 199, -1), (3, 50, 2) with amounts 1642, -1675, 833 leave -33 with step 1, and 0 with step 100. A basket with no void can have a leftover too: a lone 149 with step 100 leaves 49. `carry_amounts` still gives the cancelled lines alone.
2. **May a sale be refused when its return isn't?** With step 2, a lone amount of M is refused, while -M carries -2^63 and leaves 1. That follows the ticket's rule on what fits, and only happens when a sum rounds to exactly 2^63 in size.
3. **Does one huge basket need a faster trace?** On a single basket of random products, `normalize_traced` took 29 s for 40 million lines, and 45 s for 57 million. The same 57 million took 1.9 s in 4,600 baskets, and 0.3 s in baskets of ten.

## 2027-01-08, of 8a3d166 (a second look at the same code)
**No bug found.** One of the README's memory figures is too low, as question 4 says.

### What I tried
- About 36,000 calls, of 800 million lines in all, built from a known answer by splitting it up, adding voids and shuffling. Each was traced, carried, rounded and then sorted a second time. They had every basket size from 0 to 12,399, and every size up to 269 with values that just fill each split of a key. Others had the largest product and price, long ties, sorted or reversed baskets, and ranges that change within a call. All were right.
- A share of those from an importer's release, its `--dev`, `--debug`, `--min` and `--no-avx512` builds, Wasm, JavaScript, valgrind, and `STET_CORES` of 2 to 64. I couldn't build for ARM, a Mac or Windows here.
- Calls from a server's requests, tasks, `cores.each`, `cores.map`, `cores.compute`, a constant, an importer's test, and eight Python threads with 128 KB stacks. I also stopped calls partway by CPU and memory limits, and later calls were still right.
- Offsets that are a slice of a longer list, and 354 lists with one bad offset, at their ends or beside a seam of the parallel check.
- An importer's release that carries Moments, floats and records under `must terminate`, `must only panic explicitly` and `claim never panics`. It passes, as do `stet prove deps` and the package's own release.
- The sort's time on 42 shapes, most of them awkward for keys, which was never over about 50 ns a line. Its scratch space matches the README, and carrying values 200 times leaks nothing.

### For the owner to decide
Questions 1 to 3 still stand. README.md names none of these, and none changes an answer.

4. **Should `carry_values` take twice the README's memory for scan times?** The README gives 8 bytes for every resulting line beyond the result, or 356 MB on its day. On that day I measured 354 MB for Ints, but 728 MB for Moments, which are what bench/traces.stet carries. The extra is about one more copy of the resulting list. Types with a `where`, Strs, Boxes and Frozens take it too, while Texts and Decimals don't.
5. **Should the README say that a server's request gets only one core?** Stet runs parallel loops in order there, and in `tasks.isolated` or `cores.compute` (`stet doc CORES`). Sorting 20 million lines in baskets of ten took 110 ms in `tasks.isolated`, against 28 ms in `main`.
6. **Does JavaScript matter?** Under Node, a million lines in baskets of ten took 3.5 s, while calling `sort_by` on each basket, without combining, took 0.33 s. Wasm is much faster.
