# Notes

## Open questions
- **May a header hold more than counts?** Counts alone can't say where the spare room lies. So the header of a record that can still grow also holds the number of bytes that come before each array. A finished record's header has only the counts.
- **How large may a record be?** SPEC.md gives no width for the size calculation. Counts and offsets have 32 bits, to keep the header small, so a record has at most 2^32 - 1 bytes.
- **May arrays change places to fit?** They don't. "Cannot fit" and "as little moving as it can" both mean with the arrays in the order that they were declared.

## What must always hold
1. Every array is aligned, lies inside its block, and overlaps neither the header nor another array.
2. Growing or shrinking an array never changes the items that it keeps, any other array, or my own fields in the header.
3. I'm asked for a larger block only when the arrays can't fit in the one I have.
4. When an array grows, no other arrangement would have moved fewer bytes.
5. A count that would overflow the size calculation is refused, and a refused change leaves every byte as it was.
6. A finished record has no spare room, and reads back as I wrote it, whatever is stored around it.
7. Damaged bytes never make a reader of finished records crash or read outside them.
