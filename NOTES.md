# Notes

## Open questions
None.

## What must always hold
1. Every array is aligned, lies inside its block, and overlaps neither the header nor another array.
2. Growing or shrinking an array never changes the items that it keeps, any other array, or my own fields in the header.
3. I'm asked for a larger block only when the arrays can't fit in the one I have.
4. When an array grows, no other arrangement would have moved fewer bytes.
5. A count that would overflow the size calculation is refused. Any refused call leaves the block, the open record and the store as they were, byte for byte.
6. A finished record has no spare room, and reads back as I wrote it, whatever is stored around it, and also after it's reopened and finished again. Equal records have equal bytes.
7. Damaged bytes never make a reader of finished records crash or read outside them.
8. Until I delete it or take it back, a number names the record that I last put there, aligned and in its place in the order, through any other change, compacting, saving and loading. No number is given twice.
9. Only compacting changes other records' offsets, and it leaves exactly the bytes that finishing each record in order onto an empty list would give.
10. However often I replace the record at a store's end, it leaves no gap, and no other record changes.
11. Stores with the same records, numbers, order and next number save the same bytes.
12. Whatever the bytes are, loading never crashes, takes time and memory in proportion to their length, and gives only a store that keeps these rules. It refuses bytes that are cut short, have anything after their end, or contradict themselves.
13. Taking back leaves no record that had that number or a higher one, and on average costs time only for the records that it removes, however many numbers went earlier, even before saving and loading. After a try that only adds records, it leaves the records, their order and their offsets as they were, and repeating the try takes no more bytes than the first did. The try that README.md shows is taken back unless it pays, and reports any failure.

## Other rules
**Records**
- An open record's header holds each array's start as well as its count. A finished record's has only the counts.
- Counts and offsets in a header have 32 bits, so a record has at most 2^32 - 1 bytes.
- Arrays never change places. "Cannot fit" and "as little moving as it can" both mean with the arrays in the order that they were declared.
- Only an array's offset is aligned, and not its address. For aligned addresses, use `blocks` on aligned memory.
- Two values of a Layout with the same `index` aren't refused. They're two names for one array.
- An empty array takes no room and no padding, and its offset is 0.
- An item's size is at least 1, and is a multiple of its alignment, which is a power of two. A shape has at least one array.
- "Fewest bytes" is judged one change at a time, and counts whole arrays that change place. `insert` and `remove` then shift the array's later items, as a list does.
- So over a whole run, the moving can grow faster than the record. Filling arrays one after another to 1.6 million bytes moves each byte up to about 30 times with 4 arrays, 80 with 8 and 500 with 16.
- A shape with thousands of arrays may be slow.
- Shrinking moves no array, and a Record never gives its block back. When it needs a larger one, it doubles, or takes the size that's needed if that's more.
- In a new block, and in any block after reopening, each array gets spare room in proportion to its size.

**Finished records**
- Items that `resize` adds are zeros, and so is all the padding in and between finished records.
- A finished record has no padding at its end. The next one is padded in front, so records of different shapes can share a list, though `each` reads only one kind.
- `each` accepts a list that's cut at a record's end or in the padding after it, and the later records are lost with no failure. To have cuts noticed, save a store.
- Finished records have no tag or checksum. Bytes that are read with another shape, or from an aligned offset where no record starts, may be accepted and give wrong items.
- The lookups in `finished`, and its `reopen`, are for bytes that `record_at` returned. On any others they may panic.

**Stores**
- A store gives out at most 2^32 - 1 numbers, and has no other limit. Its bookkeeping takes 16 bytes for each number given, apart from room for growth. Once they've all been given, the next number is 2^32 - 1, which no record gets.
- Adding, reading, replacing, deleting and asking about the order take time that depends, on average, only on that record's size.
- Away from the store's end, a replacement stays at its offset if it's no larger than the record that's there now. A larger one goes after all the others, as every added record does, whatever its place in the order. Gaps aren't reused, and only compacting, taking back and replacing the record at the end make a store smaller.
- Taking back removes each record from a number on, and counts those that were still there. It undoes no replacement or deletion. A number below 0 or above the next one is refused, and a call that removes nothing changes nothing.
- Taking back leaves the next number as it is, since no number is given twice. So each record that was tried still costs its bookkeeping, and a byte in the saved form.
- If a store has had only additions and takings back since a number was given, taking back from it ends the store where the oldest removed record started, so the padding before that record stays. Otherwise the removed records may stay as gaps, even if the try only replaced its own. The store keeps the memory, for later records.
- A store's bytes can be read as a plain list only if it has had nothing but additions at its end since it was made, loaded or compacted. Otherwise that's refused, even if the edits happened to leave no gap.
- Adding before a number that names no record fails for that reason, even if the store is also out of numbers.
- A saved store doesn't say which kind of record it holds. Loaded as another kind, it's refused unless its bytes also make a valid store of that kind, whose items may then be wrong.
- Padding that isn't zeros makes a saved store contradict itself. A record that's too large to reopen doesn't.
