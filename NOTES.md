# Notes

## Open questions
None.

## What must always hold
1. Every array is aligned, lies inside its block, and overlaps neither the header nor another array.
2. Growing or shrinking an array never changes the items that it keeps, any other array, or my own fields in the header.
3. I'm asked for a larger block only when the arrays can't fit in the one I have.
4. When an array grows, no other arrangement would have moved fewer bytes.
5. A count that would overflow the size calculation is refused. Any refused call leaves the block, the open record and the store as they were, byte for byte.
6. A finished record has no spare room, and reads back as I wrote it, whatever is stored around it, and also after it's reopened and finished again. Equal records have equal bytes.
7. Damaged bytes never make a reader of finished records crash or read outside them.
8. Until I delete it or take it back, a number names the record that I last put there, aligned and in its place in the order, through any other change, compacting, saving and loading. No number is given twice.
9. Only compacting changes other records' offsets, and it leaves exactly the bytes that finishing each record in order onto an empty list would give.
10. However often I replace the record at a store's end, it leaves no gap, and no other record changes.
11. Stores with the same records, numbers, order and next number save the same bytes.
12. Whatever the bytes are, loading never crashes, takes time and memory in proportion to their length, and gives only a store that keeps these rules. It refuses bytes that are cut short, have anything after their end, or contradict themselves.
13. Taking back leaves no record that had that number or a higher one, and on average costs time only for the records that it removes, however many numbers went earlier, even before saving and loading. After a try that only adds records, it leaves the records, their order and their offsets as they were, and repeating the try takes no more bytes than the first did. The try that README.md shows is taken back unless it pays, and reports any failure.

## Other rules
**Records**
- Arrays never change places. "Cannot fit" and "as little moving as it can" both mean with the arrays in the order that they were declared.
- An empty array takes no room and no padding.
- An item's size is at least 1, and is a multiple of its alignment, which is a power of two. A shape has at least one array.
- "Fewest bytes" is judged one change at a time, and counts whole arrays that change place. `insert` and `remove` then shift the array's later items, as a list does. Filling arrays one after another to 1.6 million bytes moves each byte up to about 30 times with 4 arrays, 80 with 8 and 500 with 16.
- A Record never gives its block back, and reopens into it if the arrays fit. When it needs a larger one, it doubles, up to the limit, or takes the size that's needed if that's more.
- In a new block, and in any block after reopening, each array gets spare room in proportion to its size.
- A new record's fields are zeros, and so are the items that `resize` adds.

**Finished records**
- Records of different shapes can share a list, since each is padded in front, though `each` reads only one kind.
- A record is accepted exactly when its start is aligned and its counts fit both the bytes and the limit. It has no tag, so bytes that are read with another shape, or from an aligned offset where no record starts, may give wrong items.
- The lookups in `finished` are for bytes that `record_at` returned. On any others they may panic.

**Stores**
- An added record's bytes go after all the others, whatever its place in the order.
- Only compacting, taking back and replacing the record at the end make a store smaller. After the last two, it keeps the memory for later records.
- When a try's bytes come back, the store ends where the oldest removed record started, so the padding before that record stays. Taking back changes nothing if it removes nothing.
- Once all the numbers have been given, the next number is 2^32 - 1, which no record gets. Adding before a number that names no record then still fails with `NoRecord`.
- A saved store may hold a record that's too large to reopen.
