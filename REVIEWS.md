# Reviews

## 2027-01-07, at 6f3e06e
**I found no bug.**

### What I tried
All of it was from a separate program that added the package, in optimized builds.
- 2.4 million random steps on records and stores, compared after each with a model written from README.md. They mixed every change to a record with adding, replacing, deleting, taking back, compacting, reopening, saving and loading. The four shapes had 1 to 16 arrays, odd item sizes and alignments of up to 256.
- Counts and numbers at the edges of 32 and 64 bits, saved stores that were cut short or had a byte changed, and 70 million numbers with no record.
- The time of a try in stores of a thousand and of five million records, of small records built in a 1 GB block, and of filling up to 256 arrays. In 4,000 repeating patterns of growing and shrinking, the worst moved 132 bytes for each one added.
- README.md's four examples, a release of a program that uses a Store, a claim of my own on a Store and on a Record, and the five scripts in test/. Forging a Finished or a Shape, or editing a store through `read` or `as_list`, doesn't compile.
- I didn't try running out of numbers, which takes 64 GiB.

### For the owner to decide
Each of these keeps the rules as they're written, but could hurt a user.
1. **Trading room between arrays in a full block takes quadratic time.** Reopen an instruction that has a million labels into a new Record. Then, until none are left, drop the last label and add two operands. That took **193 s**, and 200,000 labels took 4 s. With 1% of spare room, a million took 0.05 s. A large `reopen`, `extend` or `resize` leaves a block exactly full, and it's kept while the arrays fit, so every step slides all the labels. Should a new block always have some room to spare? That would mend this case, though not a block that happens to fill up.
2. **Tries use memory that never comes back.** Ten million tries of ten records each, on a store of one record, left `size()` at 32 and the process at 1.5 GiB. Compacting doesn't free that, and nor does saving and loading. It follows from "no number is given twice". Should numbers that were taken back be an exception?
3. **Taking back from one old number gets slower each time.** Adding ten records and calling `take_back(0)`, to empty a scratch store, took 0.3 s for 10,000 rounds and **36 s** for 100,000. Asking for the next number in each round took 0.06 s. README.md warns of it.
4. **README.md's `try_inlining` leaves half a try behind when it fails.** Given a body of `[0, 1]`, where 1 has been deleted, it fails with `NoRecord`, and the copy of 0 stays in the store before the call. Users will copy this example. Should it take back on a failure too?

These gaps behave as NOTES.md says, and give no warning. You've already settled them, so they need no new decision.
- A plain list of three 28-byte records that's cut to between 28 and 32 bytes reads as a list of one.
- A saved store loads with a changed item. One that was loaded with another Layout read the operand 42 as a single byte.
- Two values of a Layout with the same `index` share one array.

### A gap in the checks
`Finished.offset` gave the right answer in all my runs. But in a scratch copy where it always returned 0, all 394 claims were still proved and all 76 tests passed. They only ask that it's aligned and inside the record.
