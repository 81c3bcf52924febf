# Notes

## Open questions about the spec
None.

## Rules that must always hold
1. No line crosses into another basket.
2. Every basket keeps its place, even an empty one.
3. Lines combine only when both product and price match, and a basket's total quantity of each never changes.
4. Every basket comes out in order, with its repeats combined and no gap before the next.
5. Baskets with the same contents end up byte for byte alike, however they were scanned and whatever lies beside them.
6. Offsets that don't describe the lines are refused, and then nothing has changed.
7. No amount is lost, counted twice or moved to another basket: a basket's carried amounts and its leftover add up to exactly what its scanned lines had, with or without a step.
8. A scanned line is traced only to a line of its own basket with its product and price, and is cancelled only if there is none.
9. Asking for a trace never changes the resulting lines or offsets.
10. With a step, each resulting line's amount is a multiple of it, and no multiple is nearer to the line's exact sum.
11. A return is rounded by the same size as its sale, with the opposite sign.
12. The order of scanning never changes a carried amount, a leftover or their refusal.

## Other rules
- A barcode that doesn't fit a product's u32 is the caller's to map to a catalog number.
- A lone line of quantity 0 is removed, like any other total of zero.
- A total that doesn't fit one line is written as lines of the largest (or most negative) quantity, and then one for the rest.
- Such a total's scanned lines are all traced to its first line, so the others carry an amount of 0. Each of them carries the same value.
- A scanned line of quantity 0 is traced like any other, and can be the first whose value is carried.
- Every offset has a leftover, which is 0 for an empty basket or a closing offset.
- Only a final sum or leftover has to fit an amount, and a basket's grand total needn't. With a step, a line's sum has to fit both before and after rounding, and a leftover only once it has taken up the difference.
- An amount can be -2^63 but not 2^63, so a return that rounds to the first is carried, though its sale is refused.
- A list of the wrong length is refused before any of it is added up.
