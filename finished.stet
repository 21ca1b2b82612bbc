// Finished records, which have no spare room and no starts, in bytes that the caller provides.
// Each array is found from the counts alone. Nothing here allocates.
//
// To store records end to end, start each one at the next multiple of its shape's `align`.

pub module

part proofs/finished

import ./arrangements
import ./blocks { NeedsBlock, Shape, TooLarge }
import ./headers
import ./shapes { align_down, align_up, max_size, rounded_up }

// Why some bytes aren't a finished record.
pub type Malformed = cut_short | too_large | misaligned

Malformed is Shown {
  fn text(self) -> Text {
    match self {
      :cut_short => "the record runs past the end of the bytes"
      :too_large => "the record's counts overflow its size"
      :misaligned => "a record of this shape can't start at that offset"
    }
  }
}

// Returns how many bytes `squeeze` would write for an open record.
pub inline fn squeezed_size(block: [u8], shape: Shape) -> Size {
  require blocks.is_intact(block, shape)
  claim result == squeezed(block, shape).size <= block.size
  claim never panics

  proof squeezing_never_grows(block, shape)
  end_before(block, shape, shape.items.size)
}

// Writes an open record at the start of `target` as a finished one, and returns its size. Padding
// is zeroed, so equal records have equal bytes. A call that fails changes nothing.
pub inline fn squeeze(block: [u8], edit target: [u8], shape: Shape) -> Size fails NeedsBlock {
  require blocks.is_intact(block, shape)
  spec record = squeezed(block, shape)
  claim fails == (record.size > old target.size)
  claim if fails NeedsBlock(asked) { asked.size == record.size and target == old target }
  claim if succeeds {
    result == record.size and target == record + (old target)[result..]
  }

  claim never allocates
  claim never panics

  size = squeezed_size(block, shape)
  if size > target.size { fail NeedsBlock { size } }

  // For speed, `Record.finish` has its own version of this, which appends to a list.
  var end = shape.finished_header_size()
  target[..end].copy_from(block[..end])
  target[shape.fields_size..shape.counts_offset()].fill(0)
  for array, item in shape.items {
    invariant end == stated_end(block, shape, array) <= size and target.size == old target.size
    invariant target[..end] == squeezed_before(block, shape, array)
    invariant every at in end..target.size { target[at] == (old target)[at] }

    proof squeeze_one_more(block, shape, array)
    prove stated_end(block, shape, array + 1) <= size
    bytes = blocks.items(block, shape, array)
    if bytes.is_empty() { continue }
    start = align_up(end, item.align)
    target[end..start].fill(0)
    end = start + bytes.size
    target[start..end].copy_from(bytes)
  }

  size
}

// Returns the record that begins at `start`, once it has checked that all of it is there. The bytes
// may come from anywhere. The functions below take what this returns.
pub inline fn record_at(bytes: [u8], shape: Shape, start: Size) -> edit [u8] fails Malformed {
  bytes[start..start + size_at(bytes, shape, start)]
}

inline fn size_at(bytes: [u8], shape: Shape, start: Size) -> Size fails Malformed {
  claim never panics
  claim succeeds == holds_record(bytes, shape, start)
  claim if fails Malformed(reason) { is_true_of(reason, bytes, shape, start) }
  claim if succeeds { result == stated_size(bytes[start..], shape) }
  claim if succeeds { is_whole(bytes[start..start + result], shape) }

  if align_down(start, shape.align) != start { fail :misaligned }
  header_size = shape.finished_header_size()
  if header_size > bytes.size - start { fail :cut_short }

  size = headers.checked_end(bytes[start..], shape, header_size, 0, shape.items.size) catch _ {
    fail :too_large
  }

  if size > bytes.size - start { fail :cut_short }
  proof headers.counts_decide_sizes(bytes[start..], bytes[start..start + size], shape, header_size)
  size
}

// Returns the part of the header that's the caller's own.
pub inline fn fields(record: [u8], shape: Shape) -> edit [u8] {
  require shape.fields_size <= record.size

  record[..shape.fields_size]
}

pub inline fn count(record: [u8], shape: Shape, array: Size) -> Size {
  require array < shape.items.size, shape.finished_header_size() <= record.size

  headers.count(record, shape, array)
}

// Returns where an array starts in its record, or 0 if it's empty.
pub inline fn offset(record: [u8], shape: Shape, array: Size) -> Size {
  require array < shape.items.size, shape.finished_header_size() <= record.size
  claim result == stated_offset(record, shape, array)

  if count(record, shape, array) == 0 { return 0 }
  align_up(end_before(record, shape, array), shape.items[array].align)
}

// Returns the bytes of all of an array's items.
pub inline fn items(record: [u8], shape: Shape, array: Size) -> edit [u8] {
  require array < shape.items.size, shape.finished_header_size() <= record.size
  require offset(record, shape, array) + headers.unchecked_size(record, shape, array) <= record.size

  start = offset(record, shape, array)
  record[start..start + headers.size(record, shape, array)]
}

// Copies a finished record into a block as an open one. The block needn't have had `init`, and
// whatever it held is replaced. A call that fails changes nothing.
pub inline fn reopen(record: [u8], edit block: [u8], shape: Shape) fails TooLarge | NeedsBlock {
  require is_one_record(record, shape), block.size <= max_size
  spec exact = open_size(record, shape)
  claim block.size == old block.size and fails == (exact > block.size)
  claim if succeeds { is_reopened(record, block, shape) } else { block == old block }
  claim if fails TooLarge(_) { exact > max_size }
  claim if fails NeedsBlock(asked) { asked.size == exact <= max_size }
  claim never allocates
  claim never panics

  needed = reopened_size(record, shape)
  if needed > block.size { fail NeedsBlock { size: needed } }

  var end = shape.finished_header_size()
  block[..end].copy_from(record[..end])
  proof {
    headers.counts_decide_sizes(record, block, shape, shape.header_end())
    headers.tight_is_packed(block, shape, shape.header_end(), 0, shape.items.size)
  }

  blocks.lay_out(edit block, shape, needed)
  for array, item in shape.items {
    invariant end == stated_end(record, shape, array) and block.size == old block.size
    invariant headers.is_intact(block, shape) and headers.same_fields(record, block, shape)
    invariant headers.same_counts(record, block, shape)
    invariant every earlier in 0..array {
      headers.contents(block, shape, earlier) == stated_items(record, shape, earlier)
    }

    prove stated_end(record, shape, array + 1) <= record.size
    size = headers.size(record, shape, array)
    end = item.end_after(end, size)
    prove end == stated_end(record, shape, array + 1)
    blocks.fill_array(edit block, shape, array, record[end - size..end])
  }
}

// Returns the size of the smallest block that would hold a finished record once it's open.
internal inline fn reopened_size(record: [u8], shape: Shape) -> Size fails TooLarge {
  require shape.finished_header_size() <= record.size
  spec exact = open_size(record, shape)
  claim if exact > max_size { fails } else { succeeds and result == exact }

  headers.checked_end(record, shape, shape.header_size(), 0, shape.items.size)
}

inline fn is_one_record(bytes: [u8], shape: Shape) -> Bool {
  claim result == is_whole(bytes, shape)
  claim never panics

  size = size_at(bytes, shape, 0) catch _ { return false }
  size == bytes.size
}

// Whether a record has zeros wherever `squeeze` would have written them.
internal inline fn has_zero_padding(record: [u8], shape: Shape) -> Bool {
  proved require is_whole(record, shape)
  claim result == is_finished(record, shape)
  claim never panics

  if not is_zeros(record[shape.fields_size..shape.counts_offset()]) { return false }

  var end = shape.finished_header_size()
  for array, item in shape.items {
    invariant end == stated_end(record, shape, array)
    invariant every earlier in 0..array { is_zeros_before(record, shape, earlier) }

    prove stated_end(record, shape, array + 1) <= record.size
    size = headers.size(record, shape, array)
    next_end = item.end_after(end, size)
    prove next_end == stated_end(record, shape, array + 1)
    if not is_zeros(record[end..next_end - size]) { return false }
    end = next_end
  }

  true
}

internal inline fn is_zeros(bytes: [u8]) -> Bool { bytes.all(byte => byte == 0) }

// Returns where the arrays before this one end, when they're packed tight.
inline fn end_before(record: [u8], shape: Shape, array: Size) -> Size {
  require array <= shape.items.size, shape.finished_header_size() <= record.size
  claim result == stated_end(record, shape, array)

  headers.checked_end(record, shape, shape.finished_header_size(), 0, array) catch _ {
    panic("the counts overflow, so `record_at` didn't return these bytes")
  }
}

// Whether `start` is aligned, and the counts there describe a record that ends inside the bytes.
internal spec fn holds_record(bytes: [u8], shape: Shape, start: Size) -> Bool {
  start % shape.align == 0
    and start <= bytes.size
    and stated_size(bytes[start..], shape) <= min(bytes.size - start, max_size)
}

// Whether a reason for refusing a record is true of it. More than one may be.
internal spec fn is_true_of(reason: Malformed, bytes: [u8], shape: Shape, start: Size) -> Bool {
  match reason {
    :misaligned => start % shape.align != 0
    :too_large =>
      start + shape.counts_end() <= bytes.size and stated_size(bytes[start..], shape) > max_size
    :cut_short => start > bytes.size or start + stated_size(bytes[start..], shape) > bytes.size
  }
}

// Whether these bytes are one finished record, and nothing more.
internal spec fn is_whole(record: [u8], shape: Shape) -> Bool {
  stated_size(record, shape) == record.size <= max_size
}

// Whether they also have zeros in all of their padding, as a record that was squeezed does.
internal spec fn is_finished(record: [u8], shape: Shape) -> Bool {
  opaque

  claim if result { is_whole(record, shape) }

  is_whole(record, shape)
    and (every at in shape.fields_size..rounded_up(shape.fields_size, 4) { record[at] == 0 })
    and every array in 0..shape.items.size { is_zeros_before(record, shape, array) }
}

// Whether there are only zeros between an array and whatever comes before it.
spec fn is_zeros_before(record: [u8], shape: Shape, array: Int) -> Bool {
  start = stated_end(record, shape, array + 1) - headers.array_size(record, shape, array)
  every at in stated_end(record, shape, array)..start { at < record.size and record[at] == 0 }
}

// The size that a finished record's counts add up to.
internal spec fn stated_size(record: [u8], shape: Shape) -> Int {
  stated_end(record, shape, shape.items.size)
}

// Where its counts say that its first few arrays end.
internal spec fn stated_end(record: [u8], shape: Shape, arrays: Int) -> Int {
  headers.tight_end(record, shape, shape.counts_end(), 0, arrays)
}

// Where one of its arrays starts, or 0 if that's empty.
internal spec fn stated_offset(record: [u8], shape: Shape, array: Int) -> Int {
  // An array is aligned, comes after the header and the arrays before it, and ends in the record.
  claim if 0 <= array < shape.items.size {
    result % shape.items[array].align == 0
      and (headers.stated_count(record, shape, array) == 0
        or result >= stated_end(record, shape, array))
      and result + headers.array_size(record, shape, array) <= stated_size(record, shape)
  }

  size = headers.array_size(record, shape, array)
  if size == 0 { 0 } else { stated_end(record, shape, array + 1) - size }
}

// The bytes of one of its arrays.
internal spec fn stated_items(record: [u8], shape: Shape, array: Int) -> [u8] {
  end = stated_end(record, shape, array + 1)
  size = headers.array_size(record, shape, array)
  if size <= end <= record.size { record[end - size..end] } else { [] }
}

// The size that it would have as an open record with no room to spare.
internal spec fn open_size(record: [u8], shape: Shape) -> Int {
  headers.tight_end(record, shape, shape.header_end(), 0, shape.items.size)
}

// Whether a block holds an intact open record with the fields and the arrays of a finished one.
internal spec fn is_reopened(record: [u8], block: [u8], shape: Shape) -> Bool {
  headers.is_intact(block, shape)
    and headers.same_fields(record, block, shape)
    and headers.same_counts(record, block, shape)
    and every array in 0..shape.items.size {
      headers.contents(block, shape, array) == stated_items(record, shape, array)
    }
}

// The bytes of the finished record that's made from an open one.
internal spec fn squeezed(block: [u8], shape: Shape) -> [u8] {
  squeezed_before(block, shape, shape.items.size)
}

// The fields, and then the counts after as few zeros as will align them.
internal spec fn squeezed_header(block: [u8], shape: Shape) -> [u8] {
  if block.size < shape.counts_end() { return [] }
  counts_start = rounded_up(shape.fields_size, 4)
  block[..shape.fields_size]
    + repeated_byte(0, counts_start - shape.fields_size)
    + block[counts_start..shape.counts_end()]
}

// The header and the first few arrays, each after as few zeros as will align it.
internal spec fn squeezed_before(block: [u8], shape: Shape, arrays: Int) -> [u8] {
  if not 0 < arrays <= shape.items.size { return squeezed_header(block, shape) }
  before = squeezed_before(block, shape, arrays - 1)
  bytes = headers.contents(block, shape, arrays - 1)
  if bytes.size == 0 { return before }
  before
    + repeated_byte(0, rounded_up(before.size, shape.items[arrays - 1].align) - before.size)
    + bytes
}
