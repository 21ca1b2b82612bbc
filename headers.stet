// Reads and writes the counts and starts in a record's header. Only an open record has starts.
import ./shapes { Shape, word_size }

internal inline fn count(block: [u8], shape: Shape, array: Size) -> u32 {
  block.load_le32(shape.counts_offset() + word_size * array)
}

internal inline fn set_count(edit block: [u8], shape: Shape, array: Size, items: u32) {
  block.store_le32(shape.counts_offset() + word_size * array, items)
}

// An array starts at 0 exactly when it's empty.
internal inline fn start(block: [u8], shape: Shape, array: Size) -> u32 {
  block.load_le32(shape.finished_header_size() + word_size * array)
}

internal inline fn set_start(edit block: [u8], shape: Shape, array: Size, offset: Int) {
  block.store_le32(shape.finished_header_size() + word_size * array, u32(offset))
}

// Lowers an array's count. An array that becomes empty gives up its place.
internal inline fn shrink(edit block: [u8], shape: Shape, array: Size, items: u32) {
  set_count(edit block, shape, array, items)
  if items == 0 { set_start(edit block, shape, array, 0) }
}

// The number of bytes in an array.
internal inline fn size(block: [u8], shape: Shape, array: Size) -> Size {
  Int(count(block, shape, array)) * shape.items[array].size
}
