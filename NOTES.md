# Notes

## Open questions about the spec
- **How wide are a line's fields?** Here a product is a u32, and a price and a quantity are i32s, so coupons and returns can be negative. A 13-digit barcode doesn't fit, and has to be mapped to a catalog number first.
- **What if quantities add up to zero?** The line is removed, as is a lone line with quantity 0. Otherwise a basket in which an item was scanned and voided would differ from one that never had it.
- **What if a total doesn't fit in one line?** It's written as lines of the largest (or most negative) quantity, and then one for the rest. So it stays exact, and one odd basket doesn't fail a whole batch. This is the only time that a product and price appear twice in a basket.
- **Do programs that say `must not panic` have to be able to call it?** Today their release is rejected, and README.md says what they can write instead. Allowing it would take reworking the inner claims so that they call no ordinary code, which means a second copy of many helpers.

## Rules that must always hold
1. No line crosses into another basket.
2. Every basket keeps its place, even an empty one.
3. Lines combine only when both product and price match, and a basket's total quantity of each never changes.
4. Every basket comes out in order, with its repeats combined and no gap before the next.
5. Baskets with the same contents end up byte for byte alike, however they were scanned and whatever lies beside them.
6. Offsets that don't describe the lines are refused, and then nothing has changed.
