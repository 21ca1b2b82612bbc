// A plain version of a record, written from SPEC.md, with a list for each array. It calls nothing
// of the package's, and uses only the public fields of a Shape.
import ./shapes { Item, Shape }

pub table Kind | item: Item {
  byte         | Item { size: 1, align: 1 }
  color        | Item { size: 3, align: 1 }
  half         | Item { size: 2, align: 2 }
  word         | Item { size: 4, align: 4 }
  triple       | Item { size: 12, align: 4 }
  pointer      | Item { size: 8, align: 8 }
  vector       | Item { size: 16, align: 16 }
}

pub type Kinds = List<Kind> where 1 <= it.size <= 6
pub type FieldsSize = u32 where it <= 9

// Small items among ones that are aligned like a wide vector, a cache line or a page.
pub fn items_around(align: u32) -> List<Item> {
  [
    Item { size: align / 4 + 1, align: 1 },
    Item { size: align, align },
    Item { size: 12, align: 4 },
    Item { size: align / 2, align: align / 2 },
    Item { size: 2 * align, align },
  ]
}

pub data Model { items: List<Item>, fields: List<u8>, arrays: List<List<u8>>, bytes_made: Int = 0 }

pub fn Model.new(shape: Shape) -> Model {
  Model {
    items: shape.items,
    fields: List.filled(shape.fields_size, u8(0)),
    arrays: shape.items.map(_ => List<u8>()),
  }
}

pub fn Model.count(self, array: Size) -> Int { @arrays[array].size / @items[array].size }

pub fn Model.resize(edit self, array: Size, count: Int) {
  size = count * @items[array].size
  @arrays[array].truncate(size)
  @arrays[array].grow_to(size, 0)
}

// Returns bytes that aren't zero and seldom repeat, so that a misplaced one is noticed.
pub fn Model.fresh_bytes(edit self, size: Int) -> List<u8> {
  @bytes_made += size
  List.filled_by(size, at => u8(1 + (@bytes_made - at) % 251))
}

pub fn Model.header_size(self) -> Int { @fields.size.round_up(4) + 8 * @arrays.size }

pub fn Model.smallest_block(self) -> Int {
  var end = @header_size()
  for array, bytes in @arrays {
    if bytes.is_empty() { continue }
    while end % @items[array].align != 0 { end += 1 }
    end += bytes.size
  }

  end
}

// Whether arrays with these offsets are aligned, in order, apart, and between the header and the
// end of the block.
pub fn Model.allows(self, offsets: [Size], block_size: Int) -> Bool {
  var end = @header_size()
  for array, bytes in @arrays {
    if offsets[array] % @items[array].align != 0 { return false }
    if bytes.is_empty() { continue }
    if offsets[array] < end { return false }
    end = offsets[array] + bytes.size
  }

  end <= block_size
}

// Returns the fewest bytes that any arrangement of these arrays would move, given where they were
// and how large they were. It tries every array at every offset.
pub fn Model.least_moving(self, offsets: [Size], sizes: [Size], block_size: Int) -> Int? {
  // The least that it costs for the arrays so far to end by each offset.
  var costs =
    List.filled_by(block_size + 1, end => if end < @header_size() { none } else { some(0) })
  for array, bytes in @arrays {
    if bytes.is_empty() { continue }
    var next = List<Int?>(), least: Int? = none
    for end in 0..=block_size {
      start = end - bytes.size
      if start >= 0 and start % @items[array].align == 0 and costs[start] is some(before) {
        cost = before + if start == offsets[array] { 0 } else { sizes[array] }
        least = min(cost, least else cost)
      }

      next.push(least)
    }

    costs = next
  }

  costs[block_size]
}

pub fn Model.finished_bytes(self) -> List<u8> {
  var bytes = copy @fields
  while bytes.size % 4 != 0 { bytes.push(0) }
  for array in 0..@arrays.size { bytes.put_le32(u32(@count(array))) }
  for array, items in @arrays {
    while not items.is_empty() and bytes.size % @items[array].align != 0 { bytes.push(0) }
    bytes.extend(items)
  }

  bytes
}

// Returns where an array starts in those bytes, or 0 if it's empty.
pub fn Model.finished_offset(self, array: Size) -> Int {
  if @arrays[array].is_empty() { return 0 }
  var without_later = copy self
  for later in array + 1..@arrays.size { without_later.arrays[later].clear() }
  without_later.finished_bytes().size - @arrays[array].size
}
