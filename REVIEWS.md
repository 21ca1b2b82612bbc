# Reviews

## 2027-01-07, at 6f3e06e
**I found no bug.**

### What I tried
All of it was from a separate program that added the package, in optimized builds.
- 2.4 million random steps on records and stores, compared after each with a model written from README.md. They mixed every change to a record with adding, replacing, deleting, taking back, compacting, reopening, saving and loading. The four shapes had 1 to 16 arrays, odd item sizes and alignments of up to 256.
- Counts and numbers at the edges of 32 and 64 bits, saved stores that were cut short or had a byte changed, and 70 million numbers with no record.
- The time of a try in stores of a thousand and of five million records, of small records built in a 1 GB block, and of filling up to 256 arrays. In 4,000 repeating patterns of growing and shrinking, the worst moved 132 bytes for each one added.
- README.md's four examples, a release of a program that uses a Store, a claim of my own on a Store and on a Record, and the five scripts in test/. Forging a Finished or a Shape, or editing a store through `read` or `as_list`, doesn't compile.
- I didn't try running out of numbers, which takes 64 GiB.

### For the owner to decide
Each of these keeps the rules as they're written, but could hurt a user.
1. **Trading room between arrays in a full block takes quadratic time.** Reopen an instruction that has a million labels into a new Record. Then, until none are left, drop the last label and add two operands. That took **193 s**, and 200,000 labels took 4 s. With 1% of spare room, a million took 0.05 s. A large `reopen`, `extend` or `resize` leaves a block exactly full, and it's kept while the arrays fit, so every step slides all the labels. Should a new block always have some room to spare? That would mend this case, though not a block that happens to fill up.
2. **Tries use memory that never comes back.** Ten million tries of ten records each, on a store of one record, left `size()` at 32 and the process at 1.5 GiB. Compacting doesn't free that, and nor does saving and loading. It follows from "no number is given twice". Should numbers that were taken back be an exception?
3. **Taking back from one old number gets slower each time.** Adding ten records and calling `take_back(0)`, to empty a scratch store, took 0.3 s for 10,000 rounds and **36 s** for 100,000. Asking for the next number in each round took 0.06 s. README.md warns of it.
4. **README.md's `try_inlining` leaves half a try behind when it fails.** Given a body of `[0, 1]`, where 1 has been deleted, it fails with `NoRecord`, and the copy of 0 stays in the store before the call. Users will copy this example. Should it take back on a failure too?

These gaps behave as NOTES.md says, and give no warning. You've already settled them, so they need no new decision.
- A plain list of three 28-byte records that's cut to between 28 and 32 bytes reads as a list of one.
- A saved store loads with a changed item. One that was loaded with another Layout read the operand 42 as a single byte.
- Two values of a Layout with the same `index` share one array.

### A gap in the checks
`Finished.offset` gave the right answer in all my runs. But in a scratch copy where it always returned 0, all 394 claims were still proved and all 76 tests passed. They only ask that it's aligned and inside the record.

## 2027-01-07, a second review, at 39998e9
**I found no bug.** I looked where the review above didn't.

### What I tried
- 10 million random steps through `blocks` and `finished`, with 50,000 shapes made at run time, in memory that was full of stray bytes. They resized, lengthened blocks in place, moved to larger and smaller ones, squeezed and reopened. I compared the items, the finished bytes and the sizes with a model, and each resize in place with a search for the fewest bytes moved.
- Development, JavaScript and Wasm builds. They agreed with the optimized build on 200,000 of those steps, and on 2,025 headers with counts and item sizes at the edges of 32 bits. The 76 tests pass as JavaScript and as Wasm. test/million.stet passes there as a release, and misses its 5 s in a development build. A record of 4 GiB runs out of memory in JavaScript.
- A record inside a record, a saved store inside a store, a copy of a store, and four tasks making 400,000 tries in one shared store. Extending a record from its own bytes without `copy`, and keeping what `read` or `as_list` returned across an edit, don't compile.
- Releases of programs with claims of their own, for four Layouts with 1 to 16 arrays and alignments of up to 4096. `stet prove deps` proves all 394 claims in a user's project.
- The benchmark, whose ratios are near README.md's, and loading 100 million numbers, which stayed within 16 bytes for each.

### For the owner to decide
These are new, and use README.md's Instruction. Each keeps the rules as they're written, but could hurt a user.
1. **Unwinding nested tries takes quadratic time.** A million times, keep `next_number()` on a stack and add an empty record. Then take back from each kept number, newest first, as an undo list would. Each call removes one record, yet the run took **449 s** on a busy machine, and 100,000 took 3 s. This is like item 3 above, but it follows README.md's advice to ask again before each try. Should numbers that were already taken back cost no time?
2. **Replacing one record again and again can fill memory.** Add an empty record, and then reopen it, push an operand and replace it, 50,000 times. The record has 200,016 bytes, and the store has **5,001,000,016**. It needn't keep growing: with 10,000 labels, dropping the last and putting it back 20,000 times left 1.6 GB for a record of 80 KB. NOTES.md says that gaps aren't reused, but in both cases the record was the store's last, with nothing after it. Should such a record grow where it is?
3. **A try that enlarges one of its own records gives no bytes back.** In a store of one empty record, add ten records of 100 labels, replace the first of those with one of 101, and take back. After 100,000 such tries, `size()` was **898,400,016** and `compacted_size()` was 16. The ticket allows gaps here, but an inliner may well patch its copies, and no older record was touched. Should those bytes come back too?
4. **Thousands of small arrays are slow.** Make a shape of 10,000 arrays of u32s, and give each ten items, one at a time, doubling the block as README.md shows. That's 400 KB of items, and took **130 s**, whether in order or at random. In order, in a block of 4 MB from the start, it took 2 s. With 2,000 arrays and doubling, it took 1 s. SPEC.md says "several" arrays, but README.md only warns of huge ones. Should it say how many are practical?
5. **A program that says `must not panic` can't be released with a Record or a Store.** `push`, `reopen`, `add`, `add_before` and `read` are each refused with "may panic", though README.md calls them proved not to. `claim never panics` on the user's own function was proved for the calls that I tried, and `must only panic explicitly` works. Should README.md say which to write?
