// Reads and writes the counts and starts in a record's header. Only an open record has starts.
part proofs/headers

import ./arrangements { bytes_moved, is_arranged, is_placed, packed_end }
import ./shapes { Shape, TooLarge, exact_end, max_size, rounded_up, word_size }

internal inline fn count(block: [u8], shape: Shape, array: Size) -> u32 {
  require array < shape.items.size, shape.finished_header_size() <= block.size
  claim result == stated_count(block, shape, array)
  claim never panics

  block.load_le32(shape.counts_offset() + word_size * array)
}

internal inline fn set_count(edit block: [u8], shape: Shape, array: Size, items: u32) {
  require array < shape.items.size, shape.header_size() <= block.size
  claim same_outside(old block, block, shape.fields_size, shape.header_end())
  claim counts(block, shape) == counts(old block, shape).with_item_at(array, items)
  claim sizes(block, shape)
    == sizes(old block, shape).with_item_at(array, items * shape.items[array].size)
  claim starts(block, shape) == starts(old block, shape)
  claim never panics

  block.store_le32(shape.counts_offset() + word_size * array, items)
}

// An array starts at 0 exactly when it's empty.
internal inline fn start(block: [u8], shape: Shape, array: Size) -> u32 {
  require array < shape.items.size, shape.header_size() <= block.size
  claim result == starts(block, shape)[array]
  claim never panics

  block.load_le32(shape.finished_header_size() + word_size * array)
}

internal inline fn set_start(edit block: [u8], shape: Shape, array: Size, offset: Int) {
  require array < shape.items.size, shape.header_size() <= block.size, 0 <= offset <= max_size
  claim same_outside(old block, block, shape.fields_size, shape.header_end())
  claim same_counts(old block, block, shape)
  claim starts(block, shape) == starts(old block, shape).with_item_at(array, offset)
  claim never panics

  block.store_le32(shape.finished_header_size() + word_size * array, u32(offset))
}

// Lowers an array's count. An array that becomes empty gives up its place.
internal inline fn shrink(edit block: [u8], shape: Shape, array: Size, items: u32) {
  proved require is_intact(block, shape),
    array < shape.items.size,
    items * shape.items[array].size <= sizes(block, shape)[array]
  claim block.size == old block.size and is_resized(old block, block, shape, array, items)
  claim moved_nothing(old block, block, shape)
  claim never panics

  set_count(edit block, shape, array, items)
  if items == 0 { set_start(edit block, shape, array, 0) }
  prove (items == 0) == (sizes(block, shape)[array] == 0)
  prove is_intact(block, shape)
}

// The number of bytes in an array.
internal inline fn size(block: [u8], shape: Shape, array: Size) -> Size {
  require array < shape.items.size, shape.finished_header_size() <= block.size
  require unchecked_size(block, shape, array) <= 1 << 56
  claim result == sizes(block, shape)[array]
  claim never panics

  Size(unchecked_size(block, shape, array))
}

// The same for a count that needn't be trusted, since this product can't overflow.
internal inline fn unchecked_size(block: [u8], shape: Shape, array: Size) -> u64 {
  require array < shape.items.size, shape.finished_header_size() <= block.size
  claim result == sizes(block, shape)[array]
  claim never panics

  u64(count(block, shape, array)) * u64(shape.items[array].size)
}

// Returns where the arrays from `first` up to `stop` would end, if they followed `offset` with no
// room to spare. The counts needn't be trusted.
internal inline fn checked_end(
  block: [u8],
  shape: Shape,
  offset: Size,
  first: Size,
  stop: Size,
) -> Size fails TooLarge {
  require offset <= max_size, first <= stop <= shape.items.size
  proved require shape.finished_header_size() <= block.size
  spec exact = tight_end(block, shape, offset, first, stop)
  claim if exact > max_size { fails } else { succeeds and result == exact }
  claim never panics
  claim terminates

  var end = offset
  for array in first..stop {
    invariant end == tight_end(block, shape, offset, first, array) and end <= max_size

    prove tight_end(block, shape, offset, first, array + 1) <= exact
    end = shape.items[array].checked_end(end, count(block, shape, array))
  }

  end
}

// The claims are written in terms of the definitions below, which read the bytes for themselves.

// Where the arrays from `first` up to `stop` end, with the counts that the header gives, if they
// follow `offset` with no room to spare.
internal spec fn tight_end(block: [u8], shape: Shape, offset: Int, first: Int, stop: Int) -> Int {
  claim result >= offset
  claim if 0 <= first and stop <= shape.items.size {
    every earlier in first..stop { tight_end(block, shape, offset, first, earlier) <= result }
  }

  if not 0 <= first < stop <= shape.items.size { return offset }
  last = stop - 1
  exact_end(
    shape.items[last],
    tight_end(block, shape, offset, first, last),
    stated_count(block, shape, last),
  )
}

internal spec fn stated_count(block: [u8], shape: Shape, array: Int) -> Int {
  word_at(block, rounded_up(shape.fields_size, 4) + 4 * array)
}

internal spec fn stated_start(block: [u8], shape: Shape, array: Int) -> Int {
  word_at(block, shape.counts_end() + 4 * array)
}

// The little-endian u32 at an offset.
internal spec fn word_at(block: [u8], at: Int) -> Int {
  opaque

  claim 0 <= result <= max_size

  if not 0 <= at <= block.size - 4 { return 0 }
  Int(block[at])
    + 0x100 * Int(block[at + 1])
    + 0x1_0000 * Int(block[at + 2])
    + 0x100_0000 * Int(block[at + 3])
}

internal spec fn array_size(block: [u8], shape: Shape, array: Int) -> Int {
  claim result >= 0
  claim if 0 <= array < shape.items.size {
    (result == 0) == (stated_count(block, shape, array) == 0)
  }

  if 0 <= array < shape.items.size {
    stated_count(block, shape, array) * shape.items[array].size
  } else {
    0
  }
}

internal spec fn counts(block: [u8], shape: Shape) -> [Int] {
  opaque

  claim result.size == shape.items.size
  claim every array in 0..result.size { result[array] == stated_count(block, shape, array) }

  range_list(0, shape.items.size).map(array => stated_count(block, shape, array))
}

internal spec fn starts(block: [u8], shape: Shape) -> [Int] {
  opaque

  claim result.size == shape.items.size
  claim every array in 0..result.size { result[array] == stated_start(block, shape, array) }

  range_list(0, shape.items.size).map(array => stated_start(block, shape, array))
}

internal spec fn sizes(block: [u8], shape: Shape) -> [Int] {
  opaque

  claim result.size == shape.items.size
  claim every array in 0..result.size { result[array] == array_size(block, shape, array) }

  range_list(0, shape.items.size).map(array => array_size(block, shape, array))
}

// Whether an open record's header describes arrays that are well placed in its block. This is the
// definition, and `blocks.is_intact` is the code that's proved to test it.
internal spec fn is_intact(block: [u8], shape: Shape) -> Bool {
  is_arranged(shape, starts(block, shape), sizes(block, shape), block.size)
}

// Whether a block holds an open record whose arrays are empty and whose fields are zero.
internal spec fn is_blank(block: [u8], shape: Shape) -> Bool {
  is_intact(block, shape)
    and (every at in 0..shape.fields_size { block[at] == 0 })
    and every array in 0..shape.items.size { stated_count(block, shape, array) == 0 }
}

internal spec fn same_counts(a: [u8], b: [u8], shape: Shape) -> Bool {
  counts(a, shape) == counts(b, shape) and sizes(a, shape) == sizes(b, shape)
}

// The bytes of an open record's array.
internal spec fn contents(block: [u8], shape: Shape, array: Int) -> [u8] {
  if not 0 <= array < shape.items.size { return [] }
  from = starts(block, shape)[array]
  to = from + sizes(block, shape)[array]
  if to <= block.size { block[from..to] } else { [] }
}

// Some bytes, cut short or followed by zeros.
internal spec fn resized(bytes: [u8], size: Int) -> [u8] {
  require size >= 0

  if size <= bytes.size { bytes[..size] } else { bytes + repeated_byte(0, size - bytes.size) }
}

// Whether `after` is an intact record that's the same as `before`, in its fields and in all of its
// arrays but one. That one now has `count` items, whose bytes are `items`.
internal spec fn is_changed_to(
  before: [u8],
  after: [u8],
  shape: Shape,
  array: Size,
  count: Int,
  items: [u8],
) -> Bool {
  array < shape.items.size
    and is_intact(after, shape)
    and same_fields(before, after, shape)
    and counts(after, shape) == counts(before, shape).with_item_at(array, count)
    and contents(after, shape, array) == items
    and every other in 0..shape.items.size {
      other == array or contents(after, shape, other) == contents(before, shape, other)
    }
}

// Whether that array keeps as many of its items as `count` allows, and any new ones are zeros.
internal spec fn is_resized(
  before: [u8],
  after: [u8],
  shape: Shape,
  array: Size,
  count: Int,
) -> Bool {
  array < shape.items.size
    and count >= 0
    and is_changed_to(
      before,
      after,
      shape,
      array,
      count,
      resized(contents(before, shape, array), count * shape.items[array].size),
    )
}

// Whether two blocks of one size hold the same record, wherever its arrays are.
internal spec fn same_record(a: [u8], b: [u8], shape: Shape) -> Bool {
  a.size == b.size
    and same_fields(a, b, shape)
    and same_counts(a, b, shape)
    and every array in 0..shape.items.size {
      contents(a, shape, array) == contents(b, shape, array)
    }
}

// Whether `after` holds the same record as `before`, arranged so that `array` can have `size`
// bytes.
internal spec fn has_room(before: [u8], after: [u8], shape: Shape, array: Size, size: Int) -> Bool {
  array < shape.items.size
    and same_record(before, after, shape)
    and is_arranged(
      shape,
      starts(after, shape),
      sizes(after, shape).with_item_at(array, size),
      after.size,
    )
}

// Whether no arrangement of the block in which `array` has `size` bytes would have moved fewer
// bytes.
internal spec fn is_cheapest_arrangement(
  before: [u8],
  after: [u8],
  shape: Shape,
  array: Size,
  size: Int,
) -> Bool {
  (old_starts, old_sizes) = (starts(before, shape), sizes(before, shape))
  array < old_sizes.size and every rival: List<Int> {
    if is_arranged(shape, rival, old_sizes.with_item_at(array, size), before.size) {
      bytes_moved(old_starts, starts(after, shape), old_sizes, old_sizes.size)
        <= bytes_moved(old_starts, rival, old_sizes, old_sizes.size)
    }
  }
}

// Whether every array that has items both before and after a change is where it was.
internal spec fn moved_nothing(before: [u8], after: [u8], shape: Shape) -> Bool {
  every array in 0..shape.items.size {
    sizes(before, shape)[array] == 0
      or sizes(after, shape)[array] == 0
      or starts(after, shape)[array] == starts(before, shape)[array]
  }
}

// Whether giving an array this count, in the same block, moved nothing if it didn't grow, and chose
// the cheapest arrangement if it did.
internal spec fn moved_no_more_than_needed(
  before: [u8],
  after: [u8],
  shape: Shape,
  array: Size,
  count: Int,
) -> Bool {
  if array >= shape.items.size { return false }
  size = count * shape.items[array].size
  if size <= sizes(before, shape)[array] {
    moved_nothing(before, after, shape)
  } else {
    is_cheapest_arrangement(before, after, shape, array, size)
  }
}

internal spec fn same_fields(a: [u8], b: [u8], shape: Shape) -> Bool {
  shape.fields_size <= min(a.size, b.size) and every at in 0..shape.fields_size { a[at] == b[at] }
}

// Whether two blocks differ at most in the bytes from `from` up to `to`.
internal spec fn same_outside(a: [u8], b: [u8], from: Int, to: Int) -> Bool {
  a.size == b.size and every at in 0..a.size { from <= at < to or a[at] == b[at] }
}

// The size that an open record would have with no room to spare, if `array` had new_count items.
internal spec fn size_with_count(block: [u8], shape: Shape, array: Size, new_count: Int) -> Int {
  if array >= shape.items.size { return 0 }
  before = tight_end(block, shape, shape.header_end(), 0, array)
  tight_end(
    block,
    shape,
    exact_end(shape.items[array], before, new_count),
    array + 1,
    shape.items.size,
  )
}
