# Notes

## Open questions
- **May a header hold more than counts?** Counts alone can't say where the spare room lies. So the header of a record that can still grow also holds the number of bytes that come before each array. A finished record's header has only the counts.
- **How large may a record be?** SPEC.md gives no width for the size calculation. Counts and offsets have 32 bits, to keep the header small, so a record has at most 2^32 - 1 bytes.
- **May arrays change places to fit?** They don't. "Cannot fit" and "as little moving as it can" both mean with the arrays in the order that they were declared.
- **Is "as little moving as it can" about one change, or a whole run of them?** It's taken as one change. With many arrays, that and filling a block before it's replaced make the total grow faster than the record, when the arrays that grow aren't the ones that are large. Filling them one after another to 1.6 million bytes moves each byte up to about 30 times with 4 arrays, 80 with 8 and 500 with 16. The alternative is to move more arrays at once, or to replace a block that's nearly full, which rules 4 and 3 forbid.
- **Must an array's address be aligned, or only its offset?** Only its offset is. A Record's block comes from the allocator, and its user can't place it, so an array that's aligned to 4096 usually has an address that isn't. That matters to a host or a device that's given the address. For those, use `blocks` on aligned memory. The alternative is to refuse large alignments in a Record.
- **Should `each` refuse bytes that end in the padding after a record?** It accepts them, since a caller of `squeeze` may well round its length up. So a list that's cut there loses its later records with no failure, as does one that's cut right at a record's end. With small records and a large alignment, that's most places. Refusing would catch the first kind of cut, and only a stored length would catch both.
- **Should a Layout be refused if two of its values have the same `index`?** It isn't, and they're then two names for one array, so growing either grows both. The package can't list a Layout's values to check. The alternative is a claim on `index`, which every user would have to prove.

## What must always hold
1. Every array is aligned, lies inside its block, and overlaps neither the header nor another array.
2. Growing or shrinking an array never changes the items that it keeps, any other array, or my own fields in the header.
3. I'm asked for a larger block only when the arrays can't fit in the one I have.
4. When an array grows, no other arrangement would have moved fewer bytes.
5. A count that would overflow the size calculation is refused, and a refused change leaves every byte as it was.
6. A finished record has no spare room, and reads back as I wrote it, whatever is stored around it. Equal records have equal bytes.
7. Damaged bytes never make a reader of finished records crash or read outside them.

## Other rules
- An empty array takes no room and no padding, and its offset is 0.
- An item's size is at least 1, and is a multiple of its alignment, which is a power of two. A shape has at least one array.
- "Fewest bytes" is judged one change at a time, and counts whole arrays that change place. `insert` and `remove` then shift the array's later items, as a list does.
- Shrinking moves no array, and a Record never gives its block back. When it needs a larger one, it doubles, or takes the size that's needed if that's more.
- In a new block, each array gets spare room in proportion to its size.
- Items that `resize` adds are zeros, and so is all the padding in and between finished records.
- A finished record has no padding at its end. The next one is padded in front, so records of different shapes can share a list, though `each` reads only one kind.
- Finished records have no tag or checksum. Bytes that are read with another shape, or from an aligned offset where no record starts, may be accepted and give wrong items.
- The lookups in `finished` are for bytes that `record_at` returned. On any others they may panic.
