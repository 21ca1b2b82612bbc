# trailing
Keeps a header and several differently aligned, growable arrays in one block. When an array grows, it borrows spare room from its neighbors, moving the fewest bytes that it can, and only gets a larger block if the arrays no longer fit. A finished record is squeezed tight and stored right after the one before it.

    open:      fields | counts | starts | operands .... labels .. note .......
    finished:  fields | counts | operands | labels | note

Add it to a program with `stet add DIR local/trailing`, where DIR is this folder. If the program says `must not panic`, see "Panics and memory" below first.

```stet
import local/trailing { Finished, Item, Layout, Record, Shape }

table Instruction | item: Item {
  operands | Item { size: 4, align: 4 }
  labels   | Item { size: 8, align: 8 }
  note     | Item { size: 1, align: 1 }
}

Instruction is Layout {
  shape = Shape.new(Instruction.all.map(array => array.item), fields_size: 1)

  fn index(self) -> Size { Int(self) }
}

fn main() {
  var record = Record<Instruction>.new(), code = List<u8>()
  record.fields()[0] = 7  // This byte of the header is ours, for an opcode.
  record.extend(:note, "hot loop")
  record.push(:labels, u64(0x1000).le_bytes())
  record.push(:operands, u32(42).le_bytes())
  start = record.finish(edit code)

  stored = Finished<Instruction>.at(code, start)
  operand = stored.item(:operands, 0).load_le32(0)
  Console.print("{operand}, in {stored.bytes.size} bytes")  // 42, in 40 bytes
}
```

demo/main.stet is a longer example.

| Call | What it does |
|-|-|
| `Record<L>.new(room)` | Makes an empty record, with 64 bytes of room unless you say otherwise. |
| `fields()`, `items(array)`, `item(array, at)` | Return bytes to read or edit in place. |
| `count(array)`, `offset(array)` | Say how many items an array has, and where it starts. |
| `push`, `extend`, `insert`, `resize` | Grow an array. They fail with `TooLarge`, and change nothing, if the record would pass 2^32 - 1 bytes. |
| `remove`, `truncate`, `clear` | Shrink arrays, and keep the block. |
| `finish(edit bytes)` | Appends a squeezed copy, and returns where it starts. |
| `reopen(finished)` | Replaces the fields and arrays with a copy of a finished record's, in the same block if they fit. It fails with `TooLarge`, and changes nothing, if they'd pass 2^32 - 1 bytes when open. |
| `Finished<L>.at(bytes, start)`, `Finished<L>.each(bytes, visit)` | Read stored records without copying them, or fail with `Malformed`. |

Items are bytes, since Stet can't borrow bytes as another type. Alignment is measured from the start of the block, or of the list of finished records. If you need aligned addresses, put those bytes at a multiple of the shape's `align`.

## A store that passes can edit
A `Store` keeps finished records of one kind in an order. Each has a number that names it until you delete it or take it back, so records can refer to each other by number. This pass deletes each instruction whose opcode is 0, gives the others one more operand, and puts a new instruction before each call.

```stet
fn run_pass(edit store: Store<Instruction>, check_stack: Record<Instruction>) {
  var record = Record<Instruction>.new(), next = store.first()
  while next is some(number) {
    next = store.after(number)  // Ask first, since a deleted number has nothing after it.
    opcode = store.read(number).fields()[0]
    if opcode == 0 {
      store.delete(number)
      continue
    }

    record.reopen(store.read(number))
    record.push(:operands, u32(42).le_bytes())
    store.replace(number, record)
    if opcode == call { store.add_before(number, check_stack) }
  }

  store.compact()
}
```

| Call | What it does |
|-|-|
| `Store<L>.new()` | Makes an empty store. |
| `add(record)`, `add_before(number, record)` | Add a squeezed copy of an open record, and return its number, which is a u32. They fail with `OutOfNumbers` once 2^32 - 1 have been given. |
| `read(number)` | Returns a `Finished` without copying it. Its `start` is its offset in the store. |
| `replace(number, record)`, `delete(number)` | Change one record, and move no other. A replacement stays at its offset if it's no larger, or if the record is at the store's end. |
| `next_number()` | Says which number the next record will get. |
| `take_back(from)` | Removes each record whose number is `from` or higher, and returns how many there were. It fails with `NumberOutOfRange` if `from` is below 0 or above the next number. |
| `count()`, `first()`, `last()`, `before(number)`, `after(number)` | Say how many records there are, and give the numbers in their order, or none at an end. |
| `size()`, `compacted_size()` | Say how many bytes the records take now, gaps included, and would take once compacted. |
| `compact()` | Leaves the bytes that finishing each record in order would give. It holds both copies while it works. |
| `as_list()` | Returns those bytes, for `Finished.each`. It fails with `NotCompacted` if there has been any change but `add` since the store was made, loaded or compacted. Taking a record back is such a change. |
| `save()`, `Store<L>.load(bytes)` | Turn a store into bytes and back. `load` fails with `Unloadable`, which gives the reason. |

A number that names no record fails with `NoRecord`, and a call that fails changes nothing. Apart from `compact`, `save`, `load` and `take_back`, a call's average time depends only on its record's size. The bookkeeping takes 16 bytes for each number given, apart from room for growth.

A record is *at the store's end* if nothing follows it but, at most, the padding that a next record would need. That's about where its bytes lie, and not its place in the order. Its replacement, of any size, stays at its offset, and the store then ends where the replacement does.

**Other replacements can leave large gaps,** and so can deleting. A larger replacement goes after all the others and leaves the whole old record behind, so growing two records in turn leaves a copy at every edit. Gaps aren't reused until you call `compact`, which changes the offsets and takes time for the whole store. Call it after a pass, and during a long one whenever `size()` is more than twice `compacted_size()`. Both are quick to ask. Don't compact in the middle of a try, whose bytes could then stay as gaps.

### Taking back a try
Ask for the next number before you try something, and take back from it if the try doesn't pay or if any step fails. This copies a function's body in before a call of it, and keeps the copy only if it's small enough.

```stet
fn try_inlining(edit store: Store<Instruction>, call: u32, body: [u32], max_bytes: Size) -> Bool {
  (from, old_size) = (store.next_number(), store.size())
  var record = Record<Instruction>.new()
  {
    for number in body {
      record.reopen(store.read(number))
      store.add_before(call, record)
    }

    if store.size() - old_size <= max_bytes {
      store.delete(call)  // This comes last, since it couldn't be taken back.
      return true
    }
  } catch problem {
    store.take_back(from)  // A failure doesn't undo the steps before it.
    fail problem
  }

  store.take_back(from)  // The records, their order and their offsets are as they were.
  false
}
```

- Taking back undoes no replacement or deletion. One try can be inside another.
- If you've only added records and taken them back since the number was given, the bytes come back at once: the store ends where the oldest removed record started, and keeps the memory for later records. Otherwise some may stay as gaps until you compact.
- The numbers don't come back, so one that you kept can never name another record. Each still takes its 16 bytes of bookkeeping, and a byte when saved.
- The call's time depends only on how many records it removes, however many numbers were deleted or taken back before. So you can unwind an undo list, or empty a scratch store with `take_back(0)`.

### The saved form
Every u32 is little-endian, and there's nothing before, between or after these parts.

| Bytes | What they hold |
|-|-|
| 4 | N, the next number, which is also how many have been given. |
| 4 | R, how many records there are. |
| N | A byte for each number from 0 up: 1 if it names a record, and 0 if that was deleted or taken back. |
| 4 × R | The records' numbers, in their order, each as a u32. |
| The rest | The R records in that order, as `as_list` gives them after compacting. |

In that list, each record starts at the next multiple of the shape's `align`, measured from the start of the list. A record has its fields, then a u32 count for each array from the next multiple of 4, and then each array that isn't empty, from the next multiple of its alignment. All padding is zeros, and none follows the last record.

`load` refuses bytes that are `cut_short`, have `extra_bytes` at their end, have `bad_numbers` (the order repeats one or disagrees with the N bytes), have `bad_padding`, or have a record whose counts are `too_large`. There's no checksum and nothing to say which Layout was used, so a changed item isn't noticed, and you have to load with the Layout that you saved with.

## In your own memory
The modules `blocks` and `finished` do the same on any slice of up to 2^32 - 1 bytes, with a shape that may be made at run time. Where a Record would allocate, they ask you.

```stet
import local/trailing/blocks { Item, NeedsBlock, Shape }
import local/trailing/finished

fn main() {
  shape = Shape.new([Item { size: 2, align: 2 }, Item { size: 16, align: 16 }])
  var block = List.filled(48, u8(0))
  blocks.init(edit block, shape)
  blocks.resize(edit block, shape, 1, 2)

  blocks.resize(edit block, shape, 0, 1) catch NeedsBlock(asked) {
    var larger = List.filled(blocks.larger_block_size(block.size, asked.size), u8(0))
    blocks.resize_into(block, edit larger, shape, 0, 1)
    block = larger
  }

  var stored = [u8(0); 64]
  size = finished.squeeze(block, edit stored, shape)
  Console.print("{block.size} bytes open, {size} finished")  // 96 bytes open, 48 finished
}
```

`finished.reopen(record, edit block, shape)` copies a finished record back into a block. If that's too small, it changes nothing and asks for the smallest that would do.

## Speed
bench/main.stet compares it with a list for each array. To run it: `stet build bench/main.stet -o tmp/bench && tmp/bench`.

| Building and then reading | Lists | Open records | Finished records |
|-|-:|-:|-:|
| A million nodes of 1 to 8 items, an array at a time | 102 ms | 117 ms | 74 ms |
| The same, in random order | 109 ms | 133 ms | 93 ms |
| One node of ten million items, in random order | 61 ms | 89 ms | 95 ms |
| One node of nine million items, last array first | 11 ms | 37 ms | 93 ms |

So on small nodes it saves allocations and not much time: an open record is one allocation, and a finished one costs 4 bytes for each array, plus padding. Huge arrays are slower than lists, because a block has to be filled completely before it's replaced, which takes several slides. That cost rises steeply with the number of arrays, if they're huge and are filled one after another. NOTES.md has figures.

## What's proved
These hold for every shape, alignment and count. Arrays always stay in the order that you declared, so "can't fit" means in that order. "The limit" is 2^32 - 1 bytes. The rules about several calls are in proved.stet.

**Growing and shrinking**
- A record is *intact* if every array is aligned, in order, inside the block, and apart from the header and the other arrays. `blocks.is_intact` tests exactly that, and a Record is always intact.
- After `blocks.resize`, `blocks.resize_into`, or a Record's `resize`, `push`, `extend`, `insert`, `remove` or `truncate`, the record is intact. The array has just the items that a list would have, and the fields and the other arrays have the bytes that they had. `init`, `new` and `clear` leave empty arrays and fields of zeros.
- Writing through `blocks.fields` or `blocks.items` leaves the record intact, and changes no other array.
- A block that you lengthen where it is, within the limit, holds the same record and needs the same room.
- `blocks.resize` and `blocks.resize_into` fail exactly when the arrays can't fit. They then name the smallest block that would do, or say `TooLarge` if that would pass the limit. A call that fails changes no byte.
- A Record refuses a change exactly when it would pass the limit, and then changes no byte. Otherwise it gets a larger block exactly when the arrays can't fit. That block is twice as large, up to the limit, or as large as the record needs if that's more.
- Shrinking moves no array. When an array grows within its block, no other arrangement would have moved fewer bytes, counting each array whose offset changes. That's about one change, and not the total: in a full block, shrinking one array and growing another in turn can move a whole array every time.
- `Shape.block_size` and `Shape.finished_size` give the exact size, and refuse exactly the counts that would pass the limit.

**Finished records**
- `finished.squeeze` and `Record.finish` write the same bytes: the fields, and then the counts and each array, each after as few zeros as will align it. So equal records have equal bytes, whatever else is in their blocks. They change no byte around those, except that `finish` first pads the list with zeros. `squeeze` fails exactly when its target is too small, and then changes nothing.
- What they write is accepted, and reads back with the same fields, counts and items, whatever is stored around it. For `squeeze`, you have to choose an aligned start.
- `Finished.at` and `finished.record_at` accept a record exactly when its start is aligned and its counts fit both the bytes and the limit. The reason that they give for refusing one is true.
- Each array of an accepted record is aligned, and lies inside the record, after the header and the arrays before it. `Finished.offset` and `finished.offset` give exactly where it starts in the record, or 0 if it's empty.
- `Finished.each` visits the record at 0, and then the one at the next aligned offset after each, once and in order. It fails where `Finished.at` would, and succeeds once that offset is at or past the end of the bytes. So it doesn't notice a list that's cut between two records.

**Reopening**
- After `finished.reopen` or `Record.reopen`, the record is intact, and has the finished one's fields, counts and items. Finishing it again gives the same fields and items, and for a record from a store, the same bytes.
- `finished.reopen` fails exactly when the arrays can't fit. It then names the smallest block that would do, or says `TooLarge`. `Record.reopen` fails exactly when the open record would pass the limit. It keeps its block if the arrays fit, and otherwise gets a larger one as it does when it grows. A call that fails changes no byte.

**Stores**
- A store behaves like a plain list of numbered records. `add`, `add_before`, `replace` and `delete` make just that change to the list, and `count`, `first`, `last`, `before`, `after` and `read` give what's in it. What `read` returns is aligned, and overlaps no other record.
- Until it's deleted or taken back, a number names the record that was last put there, and keeps its order among the others, through any change, compacting, saving and loading. Each addition gets the number that `next_number` gave, and a number that was deleted or taken back never names a record again.
- Apart from `take_back`, a call that takes a number is refused for it exactly when it names no record. An addition is otherwise refused exactly when 2^32 - 1 numbers have been given. No test goes that far, since it would take 64 GiB. A call that fails leaves the store as it was.
- Adding, replacing and deleting change no other record's offset.
- However often you replace the record at a store's end, it keeps its offset, the store ends with the last replacement, and no other record changes. Any other replacement keeps its offset and the store's size if it's no larger, and otherwise starts at the next aligned offset after the store's bytes.
- `as_list` succeeds if the only change since `new`, `compact` or `load` has been `add`. Whenever it succeeds, it returns the bytes that finishing each record in order would give. `compacted_size` is always the size of those bytes.
- `save` writes the form that's described above, and two stores save the same bytes exactly when they have the same records, numbers, order and next number.
- `load` accepts exactly the bytes that are some store's saved form, and gives back that store's records, numbers, order and next number. All of these rules hold for a loaded store too. `load` refuses a saved store that's cut short anywhere, or has anything after its end.

**Taking back**
- `take_back` leaves no record that had its number or a higher one, and returns how many it removed. The others keep their bytes, order and offsets, the next number stays, and the store gets no larger.
- It fails exactly when the number is below 0 or above the next one. If it fails or removes nothing, it changes nothing. If it removes any, `as_list` is then refused.
- Each pass of its loop removes a record. How long a pass takes is only tested.
- If records have only been added and taken back since the number was given, the store then ends where the oldest removed record started.
- A try that only adds records, with any other tries inside it, leaves the records, their order and their offsets as they were once it's taken back.
- If such a try added a record, `size()` is then the old size rounded up to the shape's `align`, and further tries leave it there. If it added none, `size()` is unchanged. `size()` doesn't count the bookkeeping, so the store's memory still grows with each record that you try.
- Unless it returns true, the `try_inlining` above leaves the records, their order and their offsets as they were, whichever step fails. That it reports the failure, and what it leaves when it pays, are only tested.

**Panics and memory**
- Whatever the stored bytes are, `Finished.at` and `finished.record_at` never panic, and nor does any lookup in a record that they accepted. `Finished.each` comes to an end without a panic.
- A Shape's `new`, `block_size` and `finished_size`, `blocks.init`, `blocks.resize`, `blocks.resize_into`, `finished.squeeze`, and a Record's `new`, lookups, changes and `finish` never panic, apart from the mistakes that are checked at run time.
- Nor do `finished.reopen` and `Record.reopen`, or a Store's `new`, `read`, `before`, `after`, `compacted_size`, changes and `save`. Whatever the bytes are, `load` comes to an end without a panic.
- `blocks.resize`, `blocks.resize_into`, `finished.squeeze` and `finished.reopen` never allocate.

**Even so, a program that says `must not panic` can't be released** if it makes calls such as `push`, `reopen`, `add` or `read`. That line covers every check inside the package, and isn't satisfied by the claims above. Write `must only panic explicitly` instead, which covers your own code. To have a release prove that one of your functions can't panic inside the package either, begin it with `claim never panics`.

**Where the proofs stop**
- They take it that your Layout's `index` returns. Nothing checks that it gives each array a different position.
- They don't cover running out of memory, or what you do to the header of a block or a stored record of your own.
- The rules about `Finished.each` are proved with closures that only watch, and don't cover what yours does.
- If your program has claims that depend on a Record, its release proves the package's claims that they need again, for your Layout. That took a few seconds for a program like the demo.

## What's only tested
- That `Finished.each` stops when your closure fails.
- Which reason a `Malformed` gives when more than one is true, which reason an `Unloadable` gives, and which number a `NoRecord` or a `NumberOutOfRange` names.
- How long a store's calls take. test/million.stet edits, saves and loads a million records, which takes about 0.2 s. test/tries.stet takes 200,000 tries back from a million, in about 0.1 s, and test/undoing.stet takes back across a million numbers that are already gone. test/replacing.stet replaces one large record 90,000 times. The 16 bytes for each number were measured by hand.
- That `load` takes time and memory in proportion to its bytes. It checks their length before it allocates, and then takes at most 16 bytes for each of them.
- How the spare room is shared out, so that arrays that grow at steady rates seldom move. The tests have up to 16 arrays.

The tests also compare records with a plain list for each array, over generated shapes and steps, and each slide with a search of every arrangement. Other tests use alignments of up to 4096. test/largest.stet fills a record to 2^32 - 1 bytes, and sees that each way of growing it is refused. Stores are compared with a plain list of open records, test/large_store.stet fills one past 4 GiB, and test/too_large_to_reopen.stet tries the largest finished record. test/release.sh releases a program with the line that's advised above.

## What's checked at run time
A caller's mistakes panic, such as an item of the wrong size, a block or a `room` that's over the limit, or a position or an `index` that's out of range. `blocks.resize`, `blocks.resize_into` and `finished.squeeze` check in the same way that the header they're given is intact, and `finished.reopen` that it's given one whole record. That takes a step for each array, however many items it has, so the compiler's `slow-guard` warning on those calls is safe to allow.
