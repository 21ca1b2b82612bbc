// Fills a record to the largest size, where a start or a size that was cut to 32 bits would show.
// It needs a little over 4 GiB of memory.
import trailing { Item, Layout, Record, Shape, max_size }
import ./checks { check }

table Part | item: Item {
  words    | Item { size: 4, align: 4 }
  bulk     | Item { size: 8, align: 8 }
  tail     | Item { size: 1, align: 1 }
}

Part is Layout {
  shape = Shape.new(Part.all.map(part => part.item))

  fn index(self) -> Size { Int(self) }
}

// This leaves 15 bytes for the other arrays, after a header of 24.
const bulk_count = (max_size - 24 - 15) / 8
const stride = 509

type Growth = push | extend | insert | resize

// Whether one more item is refused, and the array stays where it was with the count that it had.
fn refuses(edit record: Record<Part>, part: Part, growth: Growth) -> Bool {
  item = List.filled(part.item.size, u8(1))
  (offset, count) = (record.offset(part), record.count(part))
  {
    match growth {
      :push => record.push(part, item)
      :extend => record.extend(part, item)
      :insert => record.insert(part, 1, item)
      :resize => record.resize(part, count + 1)
    }
  } catch _ {
    return record.offset(part) == offset and record.count(part) == count
  }

  false
}

fn main() {
  var record = Record<Part>.new(room: max_size - 24)
  record.resize(:bulk, bulk_count)
  for at in 0..bulk_count by stride { record.item(:bulk, at).store_le64(0, u64(at)) }
  record.extend(:tail, "the end")

  // Both of the other arrays have to slide to make room for these.
  record.push(:words, "1234")
  record.push(:words, "5678")

  for growth in Growth.all {
    check(Part.all.all(part => refuses(edit record, part, growth)), "{growth} is refused cleanly")
  }

  check(record.block_size() == max_size, "the block is the same one")
  check(
    record.items(:words) == "12345678" and record.items(:tail) == "the end",
    "the ends are whole",
  )
  check(record.offset(:bulk) == 32 and record.offset(:tail) == max_size - 7, "there's no gap")
  for at in 0..bulk_count by stride {
    check(record.item(:bulk, at).load_le64(0) == u64(at), "the large array is whole")
  }
}
