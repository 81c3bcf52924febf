# Notes

## Open questions about the spec
None.

## Rules that must always hold
1. No line crosses into another basket, and every basket keeps its place, even an empty one.
2. Lines combine only when both product and price match, and a basket's total quantity of each never changes.
3. Every basket comes out in order, with its repeats combined and no gap before the next.
4. Baskets with the same contents end up byte for byte alike, however they were scanned and whatever lies beside them. Nor does the order of scanning change a carried amount, a leftover or their refusal.
5. Offsets that don't describe the lines are refused, and then nothing has changed.
6. Asking for a trace never changes the resulting lines or offsets.
7. A scanned line is traced only to a line of its own basket with its product and price, and is cancelled only if there is none.
8. No amount is lost, counted twice or moved to another basket: a basket's carried amounts and its leftover add up to exactly what its scanned lines had, with or without a step.
9. With a step, each resulting line's amount is a multiple of it, and no multiple is nearer to the line's exact sum. A return is rounded by the same size as its sale, with the opposite sign, except that a sale that rounds to 2^63 is refused while its return is carried as -2^63.

## Other rules
- A barcode that doesn't fit a product's u32 is the caller's to map to a catalog number.
- A total that doesn't fit one line is written as lines of the largest (or most negative) quantity, and then one for the rest.
- A scanned line of quantity 0 is traced like any other, and can be the first whose value is carried.
