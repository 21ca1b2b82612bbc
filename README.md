# trailing
Keeps a header and several differently aligned, growable arrays in one block. When an array grows, it borrows spare room from its neighbors, moving the fewest bytes that it can, and only gets a larger block if the arrays no longer fit. A finished record is squeezed tight and stored right after the one before it.

    open:      fields | counts | starts | operands .... labels .. note .......
    finished:  fields | counts | operands | labels | note

Add it to a program with `stet add DIR local/trailing`, where DIR is this folder.

```stet
import local/trailing { Finished, Item, Layout, Record, Shape }

table Instruction | item: Item {
  operands | Item { size: 4, align: 4 }
  labels   | Item { size: 8, align: 8 }
  note     | Item { size: 1, align: 1 }
}

Instruction is Layout {
  shape = Shape.new(Instruction.all.map(array => array.item), fields_size: 1)

  fn index(self) -> Size { Int(self) }
}

fn main() {
  var record = Record<Instruction>.new(), code = List<u8>()
  record.fields()[0] = 7  // This byte of the header is ours, for an opcode.
  record.extend(:note, "hot loop")
  record.push(:labels, u64(0x1000).le_bytes())
  record.push(:operands, u32(42).le_bytes())
  start = record.finish(edit code)

  stored = Finished<Instruction>.at(code, start)
  operand = stored.item(:operands, 0).load_le32(0)
  Console.print("{operand}, in {stored.bytes.size} bytes")  // 42, in 40 bytes
}
```

demo/main.stet is a longer example.

| Call | What it does |
|-|-|
| `Record<L>.new(room)` | Makes an empty record, with 64 bytes of room unless you say otherwise. |
| `fields()`, `items(array)`, `item(array, at)` | Return bytes to read or edit in place. |
| `count(array)`, `offset(array)` | Say how many items an array has, and where it starts. |
| `push`, `extend`, `insert`, `resize` | Grow an array. They fail with `TooLarge`, and change nothing, if the record would pass 2^32 - 1 bytes. |
| `remove`, `truncate`, `clear` | Shrink arrays, and keep the block. |
| `finish(edit bytes)` | Appends a squeezed copy, and returns where it starts. |
| `Finished<L>.at(bytes, start)`, `Finished<L>.each(bytes, visit)` | Read stored records without copying them, or fail with `Malformed`. |

Items are bytes, since Stet can't borrow bytes as another type. Alignment is measured from the start of the block, or of the list of finished records. If you need aligned addresses, put those bytes at a multiple of the shape's `align`.

## In your own memory
The modules `blocks` and `finished` do the same on any slice, with a shape that may be made at run time. Where a Record would allocate, they ask you.

```stet
import local/trailing/blocks { Item, NeedsBlock, Shape }
import local/trailing/finished

fn main() {
  shape = Shape.new([Item { size: 2, align: 2 }, Item { size: 16, align: 16 }])
  var block = List.filled(48, u8(0))
  blocks.init(edit block, shape)
  blocks.resize(edit block, shape, 1, 2)

  blocks.resize(edit block, shape, 0, 1) catch NeedsBlock(asked) {
    var larger = List.filled(asked.size, u8(0))
    blocks.resize_into(block, edit larger, shape, 0, 1)
    block = larger
  }

  var stored = [u8(0); 64]
  size = finished.squeeze(block, edit stored, shape)
  Console.print("{block.size} bytes open, {size} finished")  // 64 bytes open, 48 finished
}
```

## Speed
bench/main.stet compares it with a list for each array. To run it: `stet build bench/main.stet -o tmp/bench && tmp/bench`.

| Building and then reading | Lists | Open records | Finished records |
|-|-:|-:|-:|
| A million nodes of 1 to 8 items, an array at a time | 132 ms | 135 ms | 117 ms |
| The same, in random order | 154 ms | 160 ms | 154 ms |
| One node of ten million items, in random order | 99 ms | 137 ms | 167 ms |
| One node of nine million items, last array first | 23 ms | 97 ms | 163 ms |

So on small nodes it saves allocations and not much time: an open record is one allocation, and a finished one costs 4 bytes for each array, plus padding. Huge arrays are slower than lists, because a block has to be filled completely before it's replaced, which takes several slides.

## What's proved
- `Shape.block_size` and `Shape.finished_size` give the exact size, and refuse exactly the counts that would pass 2^32 - 1 bytes.
- `blocks.resize` asks for a larger block only when the arrays can't fit in the present one, and then names the smallest size that would hold them. It says `TooLarge` only when they'd pass the limit. `Record.resize` changes its block's size only when the arrays can't fit.
- `blocks.resize_into` fails exactly when the arrays can't fit in the target.
- When one of those three fails, no byte has changed.
- The check of a stored record never panics, whatever the bytes are. It accepts exactly the records whose start is aligned and whose counts fit both the bytes and the limit. The offset of a finished array that has items is aligned, and comes after the header and the arrays before it.
- `blocks.resize`, `blocks.resize_into` and `finished.squeeze` never allocate.

## What's only tested
These are compared with a plain list for each array, over generated shapes and steps:
- An open record's arrays stay aligned, apart and inside the block, and keep their contents. So a resize that can't fit never succeeds.
- A slide moves the fewest bytes, which is checked against a search of every arrangement.
- A Record's other methods, and that a finished record reads back as it was written.
- Looking up the arrays of a stored record that was accepted never panics.

test/largest.stet fills a record to 2^32 - 1 bytes. A caller's mistakes, such as an item of the wrong size or a position that's out of range, are checked at run time, and panic. `blocks.resize`, `blocks.resize_into` and `finished.squeeze` check in the same way that the header they're given is intact. That takes a step for each array, however many items it has, so the compiler's `slow-guard` warning on those calls is safe to allow.
