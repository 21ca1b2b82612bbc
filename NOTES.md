# Notes

## Open questions
- **May a header hold more than counts?** Counts alone can't say where the spare room lies. So the header of a record that can still grow also holds the number of bytes that come before each array. A finished record's header has only the counts.
- **How large may a record be?** SPEC.md gives no width for the size calculation. Counts and offsets have 32 bits, to keep the header small, so a record has at most 2^32 - 1 bytes.
- **May arrays change places to fit?** They don't. "Cannot fit" and "as little moving as it can" both mean with the arrays in the order that they were declared.

## What must always hold
1. Every array is aligned, lies inside its block, and overlaps neither the header nor another array.
2. Growing or shrinking an array never changes the items that it keeps, any other array, or my own fields in the header.
3. I'm asked for a larger block only when the arrays can't fit in the one I have.
4. When an array grows, no other arrangement would have moved fewer bytes.
5. A count that would overflow the size calculation is refused, and a refused change leaves every byte as it was.
6. A finished record has no spare room, and reads back as I wrote it, whatever is stored around it.
7. Damaged bytes never make a reader of finished records crash or read outside them.

## Other rules
- An empty array takes no room and no padding, and its offset is 0.
- An item's size is at least 1, and is a multiple of its alignment, which is a power of two. A shape has at least one array.
- "Fewest bytes" is judged one change at a time, and counts whole arrays that change place. `insert` and `remove` then shift the array's later items, as a list does.
- Shrinking moves no array, and a Record never gives its block back. When it needs a larger one, it doubles, or takes the size that's needed if that's more.
- In a new block, each array gets spare room in proportion to its size.
- Items that `resize` adds are zeros, and so is all the padding in and between finished records.
- A finished record has no padding at its end. The next one is padded in front, so records of different shapes can share a list, though `each` reads only one kind.
- Finished records have no tag or checksum. Bytes that are read with another shape, or from an aligned offset where no record starts, may be accepted and give wrong items.
- The lookups in `finished` are for bytes that `record_at` returned. On any others they may panic.
