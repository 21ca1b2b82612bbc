# trailing
This package keeps a header and several differently aligned, growable arrays in one block of memory. It suits a compiler's instructions, whose operands, labels and notes would otherwise each need a list. A growing array borrows spare room from its neighbors, and the record only gets a larger block if the arrays no longer fit. A finished record is squeezed tight, and stored right after the one before it.

    open:      fields | counts | starts | operands .... labels .. note .......
    finished:  fields | counts | operands | labels | note

## Building a record and reading it back
Add the package with `stet add DIR local/trailing`, where DIR is this folder. Describe your arrays with a `Layout`, and fill them in a `Record`. Items go in and come out as bytes. This is a whole program, and demo/main.stet is a longer one.

```stet
import local/trailing { Finished, Item, Layout, Record, Shape, Store }

table Instruction | item: Item {
  operands | Item { size: 4, align: 4 }
  labels   | Item { size: 8, align: 8 }
  note     | Item { size: 1, align: 1 }
}

Instruction is Layout {
  shape = Shape.new(Instruction.all.map(array => array.item), fields_size: 1)

  fn index(self) -> Size { Int(self) }
}

fn main() {
  var record = Record<Instruction>.new(), code = List<u8>()
  record.fields()[0] = 7  // This byte of the header is ours, for an opcode.
  record.extend(:note, "hot loop")
  record.push(:labels, u64(0x1000).le_bytes())
  record.push(:operands, u32(42).le_bytes())

  // Finish it onto a list of bytes, and read it where it lies.
  start = record.finish(edit code)
  stored = Finished<Instruction>.at(code, start)
  operand = stored.item(:operands, 0).load_le32(0)
  Console.print("{operand}, in {stored.bytes.size} bytes")  // 42, in 40 bytes

  // Or keep it in a store, where it has a number and can be edited later.
  var store = Store<Instruction>.new()
  number = store.add(record)
  Console.print(store.read(number).items(:note).utf8_lossy())  // hot loop
}
```

## What's proved
These rules are proved for every shape, alignment and count. Beside each are the functions whose claims state it.

| Rule | Claims |
|-|-|
| Every array is aligned, lies inside its block, and overlaps neither the header nor another array. | proved/open_records.stet: `lookups_in_a_record`, `lookups_in_a_block` |
| An array grows and shrinks as a list would, and the fields and other arrays keep their bytes. | trailing.stet: `Record.resize`, `Record.extend`, `Record.insert`, `Record.remove` |
| A change asks for a larger block exactly when the arrays can't fit in their declared order. If they'd pass 2^32 - 1 bytes, it's refused, and changes nothing. | trailing.stet: `Record.resize`; blocks.stet: `resize` |
| Shrinking moves no array. When one grows within its block, no other arrangement would have moved fewer bytes. | trailing.stet: `Record.resize`; blocks.stet: `resize` |
| A finished record has no spare room, and reads back as it was written. Equal records have equal bytes. | trailing.stet: `Record.finish`; proved/finished_records.stet: `finish_then_read`, `equal_records_squeeze_alike` |
| Reopening a record and finishing it again gives the same fields and items. | proved/reopening.stet: `reopen_then_finish` |
| Changing a Record never panics, apart from the mistakes under "Panics" below. | proved/open_records.stet: `change_anything` |
| Damaged bytes never make a `Finished` or `Store.load` panic. | proved/finished_records.stet: `walk_anything`, `look_up_in_finished`; stores/saving.stet: `Store.load` |
| In a store, a number names the record that was last put there, and keeps its order among the others, until it's deleted or taken back. It then never names another. | proved/stores.stet: `change_other_records` |
| Adding, replacing and deleting move no other record, and change nothing if they're refused. Replacing the record at a store's end leaves no gap. | stores.stet: `Store.add`, `Store.add_before`, `Store.replace`, `Store.delete` |
| Compacting leaves the bytes that finishing each record in order would give. | stores/compacting.stet: `Store.compact`; proved/stores.stet: `add_like_finish` |
| A store loads with the records, numbers, order and next number that it saved, and those alone decide the saved bytes. Loading refuses anything that isn't some store's saved form. | proved/saving.stet: `save_then_load`, `equal_stores_save_alike`; stores/saving.stet: `Store.load` |
| Taking back removes just the records from its number on. So it leaves the records, their order and their offsets as they were before a try that only adds. Repeating such a try adds nothing to `size()`. | stores/taking_back.stet: `Store.take_back`; proved/tries.stet: `try_and_take_back`, `repeat_tries` |
| The try below leaves none of its records behind unless it returns true. | proved/tries.stet: `try_inlining` |

The proofs assume that your Layout's `index` returns, and nothing checks that it gives each array a different position. They don't cover running out of memory, what your closures do, or your own writes to a header.

## What's only tested
- How long calls take is only tested, and so is how spare room is shared among the arrays. The memory that a store takes was measured by hand.
- Tests alone check that `Finished.each` stops when your closure fails, that the try below reports its failures, and what it leaves when it pays.
- They alone check which number a failure names, which reason an `Unloadable` gives, and which one a `Malformed` gives when several are true.

The tests also compare records and stores with plain lists, and the scripts in test/ try a million records and sizes past 4 GiB. The rest of this page is for reference.

## Editing records in a store
A `Store` keeps finished records of one kind in an order, and gives each a number that others can refer to it by. This pass deletes each instruction whose opcode is 0, gives the others one more operand, and puts a new instruction before each call. It continues the first example, so add it to that file, and end `main` with `run_pass(edit store, record)`.

```stet
const call_opcode = 2

fn run_pass(edit store: Store<Instruction>, check_stack: Record<Instruction>) {
  var record = Record<Instruction>.new(), next = store.first()
  while next is some(number) {
    next = store.after(number)  // Ask first, since a deleted number has nothing after it.
    opcode = store.read(number).fields()[0]
    if opcode == 0 {
      store.delete(number)
      continue
    }

    record.reopen(store.read(number))
    record.push(:operands, u32(42).le_bytes())
    store.replace(number, record)
    if opcode == call_opcode { store.add_before(number, check_stack) }
  }

  store.compact()
}
```

### When to compact
A replacement stays at its offset if it's no larger, or if nothing but padding follows the old record's bytes. Otherwise it goes after all the others, and leaves the whole old record as a gap, as deleting does. So growing two records in turn leaves a copy at every edit.

Gaps aren't reused until you call `compact`, which changes the offsets, takes time for the whole store, and holds both copies while it works. Call it after a pass, and during a long one whenever `size()` is more than twice `compacted_size()`. Don't compact in the middle of a try, whose bytes could then stay as gaps.

### Taking back a try
Ask for the next number before you try something, and take back from it if the try doesn't pay or if any step fails. This copies a function's body in before a call of it, and keeps the copy only if it's small enough. It also continues the first example, whose `main` can end with `_ = try_inlining(edit store, number, [number], 40)`.

```stet
fn try_inlining(edit store: Store<Instruction>, call: u32, body: [u32], max_bytes: Size) -> Bool {
  (from, old_size) = (store.next_number(), store.size())
  var record = Record<Instruction>.new()
  {
    for number in body {
      record.reopen(store.read(number))
      store.add_before(call, record)
    }

    if store.size() - old_size <= max_bytes {
      store.delete(call)  // This comes last, since it couldn't be taken back.
      return true
    }
  } catch problem {
    store.take_back(from)  // A failure doesn't undo the steps before it.
    fail problem
  }

  store.take_back(from)  // The records, their order and their offsets are as they were.
  false
}
```

Taking back undoes no replacement or deletion, and one try can be inside another. If you've only added records and taken them back since the number was given, their bytes come back at once. Otherwise some may stay as gaps. The numbers never come back, so each record that you try still costs its bookkeeping.

## Using your own memory
The modules `blocks` and `finished` work on any slice, with a shape that may be made at run time. They never allocate. Where a Record would, they fail with `NeedsBlock`, which names the smallest block that would do. You can then move the record, or lengthen its block where it is. This is a whole program.

```stet
import local/trailing/blocks { Item, NeedsBlock, Shape }
import local/trailing/finished

fn main() {
  shape = Shape.new([Item { size: 2, align: 2 }, Item { size: 16, align: 16 }])
  var block = List.filled(48, u8(0))
  blocks.init(edit block, shape)
  blocks.resize(edit block, shape, 1, 2)

  blocks.resize(edit block, shape, 0, 1) catch NeedsBlock(asked) {
    var larger = List.filled(blocks.larger_block_size(block.size, asked.size), u8(0))
    blocks.resize_into(block, edit larger, shape, 0, 1)
    block = larger
  }

  var stored = [u8(0); 64]
  size = finished.squeeze(block, edit stored, shape)
  Console.print("{block.size} bytes open, {size} finished")  // 96 bytes open, 48 finished
}
```

`finished.record_at` reads a finished record, and `finished.reopen` copies one back into a block.

## The calls
A call that fails changes nothing.

| On a record | What it does |
|-|-|
| `Record<L>.new(room)` | Makes an empty record, with 64 bytes of room unless you say otherwise. |
| `fields()`, `items(array)`, `item(array, at)` | Return bytes to read, or in an open record to edit. |
| `count(array)`, `offset(array)` | Say how many items an array has, and where it starts in the record, or 0 if it's empty. |
| `push`, `extend`, `insert`, `resize` | Grow an array, or fail with `TooLarge`. |
| `remove`, `truncate`, `clear` | Shrink arrays, and keep the block. `clear` zeroes the fields too. |
| `finish(edit bytes)` | Appends a squeezed copy, and returns where it starts. |
| `reopen(finished)` | Replaces the fields and arrays with a copy of a finished record's, or fails with `TooLarge`. |
| `Finished<L>.at(bytes, start)`, `Finished<L>.each(bytes, visit)` | Read stored records without copying them, or fail with `Malformed`. `each` doesn't notice a list that's cut between two records, as loading a store would. |

| On a store | What it does |
|-|-|
| `Store<L>.new()` | Makes an empty store. |
| `add(record)`, `add_before(number, record)` | Add a squeezed copy of an open record, and return its number, which is a u32. |
| `read(number)` | Returns a `Finished` without copying it. Its `start` is its offset in the store. |
| `replace(number, record)`, `delete(number)` | Change one record. Like the lookups, they fail with `NoRecord` if the number names none. |
| `next_number()` | Says which number the next record will get. |
| `take_back(from)` | Removes each record whose number is `from` or higher, and returns how many there were. It fails with `NumberOutOfRange` if `from` is below 0 or above the next number. |
| `count()`, `first()`, `last()`, `before(number)`, `after(number)` | Say how many records there are, and give the numbers in their order, or none at an end. |
| `size()`, `compacted_size()` | Say how many bytes the records take now, gaps included, and would take once compacted. |
| `compact()` | Closes the gaps, and puts the records' bytes in their order. |
| `as_list()` | Returns those bytes, for `Finished.each`. It fails with `NotCompacted` after any change but `add` since the store was made, loaded or compacted, even one that left no gap. |
| `save()`, `Store<L>.load(bytes)` | Turn a store into bytes and back. `load` fails with `Unloadable`. |

## The saved form
Every u32 is little-endian, and there's nothing before, between or after these parts.

| Bytes | What they hold |
|-|-|
| 4 | N, the next number, which is also how many have been given. |
| 4 | R, how many records there are. |
| N | A byte for each number from 0 up: 1 if it names a record, and 0 if that was deleted or taken back. |
| 4 × R | The records' numbers, in their order, each as a u32. |
| The rest | The R records in that order, as `as_list` gives them after compacting. |

In that list, each record starts at the next multiple of the shape's `align`, measured from the start of the list. A record has its fields, then a u32 count for each array from the next multiple of 4, and then each array that isn't empty, from the next multiple of its alignment. All padding is zeros, and none follows the last record.

`load` refuses bytes that are `cut_short`, have `extra_bytes` at their end, have `bad_numbers` (the order repeats one or disagrees with the N bytes), have `bad_padding`, or have a record whose counts are `too_large`. There's no checksum and nothing to say which Layout was used, so a changed item isn't noticed, and you have to load with the Layout that you saved with.

## Limits and speed
- A record or a block has at most 2^32 - 1 bytes.
- A store gives out 2^32 - 1 numbers, and then fails with `OutOfNumbers`. Each takes 16 bytes of bookkeeping, apart from room for growth, even after its record is gone.
- Alignment is measured from the start of the block or the list. If you need aligned addresses, put those bytes at a multiple of the shape's `align`.
- **Up to a few hundred arrays are practical.** Giving each array ten items, one at a time, takes about 2 ms with 250 arrays, 0.1 s with 1,000, and 5 to 8 s with 4,000.
- Huge arrays are slower than lists, because they slide until their block is full. In a full block, shrinking one array and growing another in turn can move a whole array every time.
- On average, `take_back` costs time only for the records that it removes. Apart from `compact`, `save` and `load`, a store's other calls cost time only for their own record.

On small records the package saves allocations, and not much time. `stet build bench/main.stet -o tmp/bench && tmp/bench` compares it with a list for each array.

| Building and then reading | Lists | Open records | Finished records |
|-|-:|-:|-:|
| A million nodes of 1 to 8 items, an array at a time | 102 ms | 117 ms | 74 ms |
| The same, in random order | 109 ms | 133 ms | 93 ms |
| One node of ten million items, in random order | 61 ms | 89 ms | 95 ms |
| One node of nine million items, last array first | 11 ms | 37 ms | 93 ms |

## Panics
A caller's mistakes panic, such as an item of the wrong size, a block that's over the limit, or a position or an `index` that's out of range. In your own memory, resizing and squeezing also check that the header is intact, as `blocks.is_intact` does, and reopening checks that it's given one whole record. That takes only a step for each array, so the compiler's `slow-guard` warning on those calls is safe to allow.

**A program that says `must not panic` can't be released** if it makes calls such as `push`, `reopen`, `add` or `read`, because that line covers every check inside the package. Write `must only panic explicitly` instead, which covers your own code. To have a release prove that one of your functions can't panic inside the package either, begin it with `claim never panics`.
