// Rules about reading and changing an open record.
part of proved

// The arrays that a caller is lent are aligned, inside the block, and apart from the header and
// each other. They, the counts and the fields are the ones that the other claims speak of.
pub proof fn lookups_in_a_block(block: [u8], shape: Shape, array: Size, earlier: Size) {
  require array < shape.items.size, blocks.is_intact(block, shape)

  spec item = shape.items[array]
  spec offset = blocks.offset(block, shape, array)
  spec size = blocks.count(block, shape, array) * item.size
  claim offset % item.align == 0
  claim if size == 0 {
    offset == 0
  } else {
    shape.fields_size + 8 * shape.items.size <= offset <= block.size - size
  }

  claim if earlier < array and size > 0 {
    blocks.offset(block, shape, earlier)
        + blocks.count(block, shape, earlier) * shape.items[earlier].size
      <= offset
  }

  claim blocks.items(block, shape, array) == block[offset..offset + size]
  claim blocks.items(block, shape, array) == headers.contents(block, shape, array)
  claim blocks.count(block, shape, array) == headers.counts(block, shape)[array]
  claim blocks.fields(block, shape) == block[..shape.fields_size]

  prove offset == headers.starts(block, shape)[array] and size == headers.sizes(block, shape)[array]
  prove arrangements.is_placed(shape, array, offset, size, block.size)
}

// The same goes for a Record.
pub proof fn lookups_in_a_record<L: Layout>(record: Record<L>, array: L, at: Size) {
  require array.index() < L.shape.items.size

  spec item = L.shape.items[array.index()]
  claim blocks.is_intact(record.raw_block(), L.shape)
    and record.block_size() == record.raw_block().size
  claim record.fields() == blocks.fields(record.raw_block(), L.shape)
  claim record.offset(array) == blocks.offset(record.raw_block(), L.shape, array.index())
  claim record.offset(array) % item.align == 0
  claim record.count(array) == record.count_of(array)
  claim record.items(array) == record.bytes_of(array)
  claim if at < record.count(array) {
    (at + 1) * item.size <= record.bytes_of(array).size
      and record.item(array, at) == record.bytes_of(array)[at * item.size..(at + 1) * item.size]
  }
}

// Whatever a caller writes in an array, the record stays intact, and nothing else changes.
pub fn overwrite(edit block: [u8], shape: Shape, array: Size, items: [u8]) {
  require array < shape.items.size, blocks.is_intact(block, shape)
  claim headers.is_changed_to(
    old block,
    block,
    shape,
    array,
    headers.counts(old block, shape)[array],
    items,
  )

  blocks.items(edit block, shape, array).copy_from(items)
  proof headers.items_were_written(old block, block, shape, array)
}

// The same goes for the fields.
pub fn overwrite_fields(edit block: [u8], shape: Shape, fields: [u8]) {
  require blocks.is_intact(block, shape)
  claim blocks.is_intact(block, shape) and headers.same_counts(old block, block, shape)
  claim block[..shape.fields_size] == fields
  claim every array in 0..shape.items.size {
    headers.contents(block, shape, array) == headers.contents(old block, shape, array)
  }

  blocks.fields(edit block, shape).copy_from(fields)
}

// A block that's lengthened where it is, with any bytes, still holds the same record and needs the
// same room. So after NeedsBlock, `resize` succeeds once the block has the size that it asked for.
pub proof fn lengthen(block: [u8], longer: [u8], shape: Shape, array: Size, new_count: Int) {
  require array < shape.items.size, new_count >= 0, blocks.is_intact(block, shape)
  require block.is_prefix_of(longer), longer.size <= shapes.max_size

  claim blocks.is_intact(longer, shape) and headers.same_fields(block, longer, shape)
  claim headers.same_counts(block, longer, shape)
  claim headers.contents(longer, shape, array) == headers.contents(block, shape, array)
  claim headers.size_with_count(longer, shape, array, new_count)
    == headers.size_with_count(block, shape, array, new_count)

  headers.same_header(block, longer, shape)

  // The room that each one needs depends only on the sizes of its arrays.
  headers.size_with_count_is_packed(block, shape, array, new_count)
  headers.size_with_count_is_packed(longer, shape, array, new_count)
}

pub type Change =
  | resize(Int)
  | push(List<u8>)
  | extend(List<u8>)
  | insert(Size, List<u8>)
  | remove(Size)
  | truncate(Size)
  | clear

// No change to a Record panics, unless it has a negative count, items of the wrong size or a
// position that's out of range.
pub fn change_anything<L: Layout>(edit record: Record<L>, array: L, change: Change) fails TooLarge {
  require array.index() < L.shape.items.size
  claim never panics

  (size, count) = (L.shape.items[array.index()].size, record.count(array))
  match change {
    :resize(new_count) => if new_count >= 0 { record.resize(array, new_count) }
    :push(item) => if item.size == size { record.push(array, item) }
    :extend(items) => if items.size % size == 0 { record.extend(array, items) }
    :insert(at, items) => if at <= count and items.size % size == 0 {
      record.insert(array, at, items)
    }
    :remove(at) => if at < count { record.remove(array, at) }
    :truncate(max_count) => record.truncate(array, max_count)
    :clear => record.clear()
  }
}

// Nor does looking anything up in a Record, or finishing it.
pub fn look_up_in_record<L: Layout>(record: Record<L>, array: L, at: Size, edit bytes: List<u8>) {
  require array.index() < L.shape.items.size
  claim never panics

  _ = record.fields()
  offset = record.offset(array)
  count = record.count(array)
  prove offset + count * L.shape.items[array.index()].size <= record.block_size()
  _ = record.items(array)
  if at < count { _ = record.item(array, at) }
  record.finish(edit bytes)
}
