// Reads a finished record of the largest size, which has no room for an open record's header. Its
// 4 GiB are nearly all zeros that are never touched.
import trailing { Finished, Item, Layout, Record, Shape, TooLarge, max_size }
import trailing/blocks
import trailing/finished

table Instruction | item: Item {
  operands        | Item { size: 4, align: 4 }
  labels          | Item { size: 8, align: 8 }
  note            | Item { size: 1, align: 1 }
}

Instruction is Layout {
  shape = Shape.new(Instruction.all.map(array => array.item), fields_size: 1)

  fn index(self) -> Size { Int(self) }
}

fn check(holds: Bool, what: Str) {
  if not holds { panic("expected that {what}") }
}

fn refuses(edit record: Record<Instruction>, stored: Finished<Instruction>) -> Bool {
  record.reopen(stored) catch TooLarge(_) { return true }
  false
}

// Returns the size that's asked for in place of an empty block, or none if no block would do.
fn size_asked_for(stored: Finished<Instruction>) -> Size? {
  var block = List<u8>()
  finished.reopen(stored.bytes, edit block, Instruction.shape) catch problem {
    return match problem {
      TooLarge(_) => none
      blocks.NeedsBlock(asked) => asked.size
    }
  }

  panic("an empty block was enough")
}

fn main() {
  var record = Record<Instruction>.new(), before = List<u8>(), after = List<u8>()
  record.fields()[0] = 1
  for operand in [u32(1), 2, 3] { record.push(:operands, operand.le_bytes()) }
  record.finish(edit before)
  block_size = record.block_size()

  var bytes = List.filled(max_size, u8(0))
  bytes.store_le32(12, max_size - 16)
  largest = Finished<Instruction>.at(bytes, 0)
  check(largest.bytes.size == max_size, "the record is read")
  check(largest.items(:note).size == max_size - 16, "its note is read")
  check(refuses(edit record, largest), "reopening it is refused")
  record.finish(edit after)
  check(after == before and record.block_size() == block_size, "the open record is as it was")

  bytes.store_le32(12, max_size - 27)
  check(size_asked_for(Finished<Instruction>.at(bytes, 0)) is none, "one byte too many is refused")
  bytes.store_le32(12, max_size - 28)
  check(size_asked_for(Finished<Instruction>.at(bytes, 0)) == max_size, "one fewer would fit")
}
