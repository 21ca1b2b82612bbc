// Reads a finished record of the largest size, which has no room for an open record's header. Its
// 4 GiB are nearly all zeros that are never touched.
import trailing { Finished, Record, TooLarge, max_size }
import trailing/blocks
import trailing/finished
import ./checks { check }
import ./instructions { Instruction, a, listed }

fn refuses(edit record: Record<Instruction>, stored: Finished<Instruction>) -> Bool {
  record.reopen(stored) catch TooLarge(_) { return true }
  false
}

// Returns the size that's asked for in place of an empty block, or none if no block would do.
fn size_asked_for(stored: Finished<Instruction>) -> Size? {
  var block = List<u8>()
  finished.reopen(stored.bytes, edit block, Instruction.shape) catch problem {
    return match problem {
      TooLarge(_) => none
      blocks.NeedsBlock(asked) => asked.size
    }
  }

  panic("an empty block was enough")
}

fn main() {
  var record = a()
  (before, block_size) = (listed([record]), record.block_size())

  var bytes = List.filled(max_size, u8(0))
  bytes.store_le32(12, max_size - 16)
  largest = Finished<Instruction>.at(bytes, 0)
  check(largest.bytes.size == max_size, "the record is read")
  check(largest.items(:note).size == max_size - 16, "its note is read")
  check(refuses(edit record, largest), "reopening it is refused")
  after = listed([record])
  check(after == before and record.block_size() == block_size, "the open record is as it was")

  bytes.store_le32(12, max_size - 27)
  check(size_asked_for(Finished<Instruction>.at(bytes, 0)) is none, "one byte too many is refused")
  bytes.store_le32(12, max_size - 28)
  check(size_asked_for(Finished<Instruction>.at(bytes, 0)) == max_size, "one fewer would fit")
}
