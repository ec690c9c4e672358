# Notes

## Open questions about the spec
- **How many is "about twenty"?** The command takes up to 24 pictures, and refuses a 25th. Each extra picture doubles the time and the memory.
- **Which pair is "most useful"?** We take the one that leaves the fewest orders if the answer is the less helpful of the two, which is the pair nearest to an even split. The command can't know which question is easiest to research.
- **Can two pictures share a place?** No. Two pictures of the same day were still taken one after the other, so both orders count.

## Rules that must always hold
1. Every order that respects the clues is counted once, and no other order is.
2. One picture is called definitely earlier only when every consistent order agrees.
3. Contradictory clues are shown as a loop, and no clue is ever silently dropped.
4. For any pair, the counts of the two orderings sum exactly to the total.
5. A position is listed for a picture exactly when some consistent order puts it there.
6. The pair to research next is still open, and no other pair is sure to narrow the orders more.
