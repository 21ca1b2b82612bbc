// Open records, whose arrays can still change size, in blocks that the caller provides. Nothing
// here allocates. A block is any slice of bytes, such as a buffer on the stack or part of an arena.
//
// Begin with `init`, and give every later call the same shape. Arrays are numbered from 0, in the
// order of the shape's items. Offsets and alignments are measured from the start of the block,
// which can have at most 2^32 - 1 bytes.

pub module

import ./arrangements { is_arranged_before, packed_end }
import ./headers { contents, is_resized, resized, size_with_count }
import ./shapes { align_down, align_up, is_multiple, max_size }
import ./slides

pub type Item = shapes.Item
pub type Shape = shapes.Shape
pub type TooLarge = shapes.TooLarge

// The record doesn't fit in its block. The smallest block that would do has `size` bytes.
pub data NeedsBlock { size: Size }

NeedsBlock is Shown {
  fn text(self) -> Text { "the record needs a block of at least {@size} bytes" }
}

// Makes the block into a record whose arrays are empty and whose fields are zero.
pub inline fn init(edit block: [u8], shape: Shape) fails NeedsBlock {
  require block.size <= max_size
  claim fails == (block.size < shape.header_end())
  claim if succeeds { headers.is_blank(block, shape) } else { block == old block }
  claim if fails NeedsBlock(asked) { asked.size == shape.header_end() }
  claim never panics

  if block.size < shape.header_size() { fail NeedsBlock { size: shape.header_size() } }
  block[..shape.header_size()].fill(0)
}

// Whether the header describes arrays that are aligned, in order and inside the block. That stays
// true from `init` on, unless the caller writes over the counts or cuts the block short.
pub inline fn is_intact(block: [u8], shape: Shape) -> Bool {
  claim result == headers.is_intact(block, shape)
  claim never panics

  var end = shape.header_size()
  if not end <= block.size <= max_size { return false }
  spec (all_starts, all_sizes) = (headers.starts(block, shape), headers.sizes(block, shape))
  for array, item in shape.items {
    invariant shape.header_end() <= end <= block.size
    invariant end == shape.header_end()
      or any earlier in 0..array { end == all_starts[earlier] + all_sizes[earlier] }
    invariant is_arranged_before(shape, all_starts, all_sizes, block.size, array, end)

    start = Int(headers.start(block, shape, array))
    size = headers.unchecked_size(block, shape, array)
    if start == 0 and size == 0 { continue }
    if not end <= start < block.size or align_down(start, item.align) != start { return false }
    if not 0 < size <= u64(block.size - start) { return false }
    end = start + Int(size)
  }

  true
}

// Returns the part of the header that's the caller's own.
pub inline fn fields(block: [u8], shape: Shape) -> edit [u8] {
  require shape.fields_size <= block.size

  block[..shape.fields_size]
}

pub inline fn count(block: [u8], shape: Shape, array: Size) -> Size {
  require array < shape.items.size, shape.header_size() <= block.size

  headers.count(block, shape, array)
}

// Returns where an array starts, or 0 if it's empty. That may change whenever any array grows.
pub inline fn offset(block: [u8], shape: Shape, array: Size) -> Size {
  require array < shape.items.size, shape.header_size() <= block.size

  headers.start(block, shape, array)
}

// Returns the bytes of all of an array's items.
pub inline fn items(block: [u8], shape: Shape, array: Size) -> edit [u8] {
  require array < shape.items.size, shape.header_size() <= block.size
  require offset(block, shape, array) + headers.unchecked_size(block, shape, array) <= block.size

  start = offset(block, shape, array)
  block[start..start + headers.size(block, shape, array)]
}

// Gives an array new_count items, by dropping its last ones or adding ones that are all zeros. If
// it has to, it slides arrays to make room. A call that fails changes nothing.
//
// After NeedsBlock, either call `resize_into`, or lengthen the block where it is and call this
// again.
pub inline fn resize(edit block: [u8], shape: Shape, array: Size, new_count: Int)
    fails TooLarge | NeedsBlock {
  require array < shape.items.size, new_count >= 0, is_intact(block, shape)
  spec needed = size_with_count(old block, shape, array, new_count)
  claim fails == (needed > block.size)
  claim if succeeds {
    is_resized(old block, block, shape, array, new_count)
      and headers.moved_no_more_than_needed(old block, block, shape, array, new_count)
  }

  claim if fails { block == old block }
  claim if fails TooLarge(_) { needed > max_size }
  claim if fails NeedsBlock(asked) { asked.size == needed <= max_size }
  claim never allocates
  claim never panics
  claim terminates

  if not try_resize(edit block, shape, array, new_count) {
    fail NeedsBlock { size: needed_size(block, shape, array, new_count) }
  }
}

// Does the work of `resize` for a block that's known to be intact. Returns false if there's no
// room.
internal inline fn try_resize(edit block: [u8], shape: Shape, array: Size, new_count: Int) -> Bool {
  require array < shape.items.size, new_count >= 0
  proved require headers.is_intact(block, shape)
  spec needed = size_with_count(old block, shape, array, new_count)
  claim if fails { needed > max_size and block == old block }
  claim if succeeds and not result { needed > block.size and block == old block }
  claim if succeeds and result {
    needed <= block.size
      and is_resized(old block, block, shape, array, new_count)
      and headers.moved_no_more_than_needed(old block, block, shape, array, new_count)
  }

  claim never panics

  size = shape.items[array].size_of(new_count)
  old_size = headers.size(block, shape, array)
  if size <= old_size {
    headers.shrink(edit block, shape, array, u32(new_count))
    proof headers.resized_record_fits(old block, block, shape, array, new_count)
    return true
  }

  if slides.take_gap(edit block, shape, array, size) is none
      and not slides.make_room(edit block, shape, array, u32(new_count)) {
    return false
  }

  spec roomy = block
  start = Int(headers.start(block, shape, array))
  block[start + old_size..start + size].fill(0)
  proof headers.same_header(roomy, block, shape)
  headers.set_count(edit block, shape, array, u32(new_count))
  proof headers.room_was_filled(
    old block,
    roomy,
    block,
    shape,
    array,
    new_count,
    repeated_byte(0, size - old_size),
  )
  true
}

// Returns a good size for the block that replaces one of `present` bytes, after NeedsBlock has
// asked for `needed`. A block of just that size would be full again at once. Doubling keeps the
// total cost of all the copies in proportion to the final size.
pub fn larger_block_size(present: Size, needed: Size) -> Size {
  max(needed, min(2 * present, max_size))
}

// Does what `resize` does, while it moves the record to another block, such as the larger one that
// `resize` asked for. Each array is copied once. A call that fails changes nothing.
pub inline fn resize_into(block: [u8], edit target: [u8], shape: Shape, array: Size, new_count: Int)
    fails TooLarge | NeedsBlock {
  require array < shape.items.size, new_count >= 0, is_intact(block, shape), target.size <= max_size
  claim fails == (size_with_count(block, shape, array, new_count) > target.size)
  claim if fails { target == old target }
  claim if fails TooLarge(_) { size_with_count(block, shape, array, new_count) > max_size }
  claim if fails NeedsBlock(asked) {
    asked.size == size_with_count(block, shape, array, new_count) <= max_size
  }

  claim if succeeds { is_resized(block, target, shape, array, new_count) }
  claim never allocates
  claim never panics

  needed = needed_size(block, shape, array, new_count)
  if needed > target.size { fail NeedsBlock { size: needed } }

  target[..shape.header_size()].copy_from(block[..shape.header_size()])
  proof headers.same_header(block, target, shape)
  headers.set_count(edit target, shape, array, u32(new_count))
  proof headers.size_with_count_is_packed(block, shape, array, new_count)
  lay_out(edit target, shape, needed)

  spec laid_out = target
  for other in 0..shape.items.size {
    invariant headers.is_intact(target, shape) and headers.same_fields(block, target, shape)
    invariant headers.same_counts(laid_out, target, shape) and target.size == laid_out.size
    invariant every earlier in 0..other {
      contents(target, shape, earlier)
        == resized(contents(block, shape, earlier), headers.sizes(laid_out, shape)[earlier])
    }

    fill_array(edit target, shape, other, items(block, shape, other))
  }
}

// Gives each array a start, in a block whose header has counts that take `needed` bytes. The caller
// then fills the arrays.
internal inline fn lay_out(edit block: [u8], shape: Shape, needed: Size) {
  spec wanted = headers.sizes(old block, shape)
  proved require needed == packed_end(shape, wanted, shape.header_end(), 0, wanted.size),
    needed <= block.size <= max_size
  claim block.size == old block.size and headers.is_intact(block, shape)
  claim headers.same_fields(old block, block, shape)
    and headers.same_counts(old block, block, shape)
  claim never panics

  // Each array gets spare room in proportion to its size, which is the best guess at how fast it
  // grows. Room that's left in the wrong gap takes many slides to get back.
  var end = shape.header_size(), spare = block.size - needed, unplaced = needed

  // How much further along `end` may be than if there were no room to spare.
  spec var slack = 0
  for array, item in shape.items {
    invariant block.size == old block.size and headers.same_fields(old block, block, shape)
    invariant headers.same_counts(old block, block, shape)
    invariant is_multiple(slack, shape.align) and spare == block.size - needed - slack >= 0
    invariant needed - packed_end(shape, wanted, shape.header_end(), 0, array) <= unplaced <= needed
    invariant shape.header_end()
      <= end
      <= packed_end(shape, wanted, shape.header_end(), 0, array) + slack
    invariant is_arranged_before(
      shape,
      headers.starts(block, shape),
      wanted,
      block.size,
      array,
      end,
    )

    proof {
      arrangements.split_run(shape, wanted, shape.header_end(), 0, array + 1, wanted.size)
      shapes.slack_adds_no_padding(
        end,
        packed_end(shape, wanted, shape.header_end(), 0, array),
        slack,
        item.align,
      )
    }

    prove packed_end(shape, wanted, shape.header_end(), 0, array + 1) + slack <= block.size
    size = headers.size(block, shape, array)
    start = if size == 0 { 0 } else { align_up(end, item.align) }
    prove start + size <= packed_end(shape, wanted, shape.header_end(), 0, array + 1) + slack
    headers.set_start(edit block, shape, array, start)
    if size == 0 { continue }

    share = align_down(portion(spare, size, unplaced), shape.align)
    end = start + size + share
    spare -= share
    unplaced -= size
    spec slack += share
  }
}

// Returns spare * size / total, rounded down.
inline fn portion(spare: Size, size: Size, total: Size) -> Size {
  require spare <= max_size, 0 < size <= total <= max_size
  claim result <= spare
  claim never panics

  Size(u64(spare) * u64(size) / u64(total))
}

// Fills an array with as many of these bytes as it has room for, and then with zeros.
internal inline fn fill_array(edit block: [u8], shape: Shape, array: Size, bytes: [u8]) {
  proved require array < shape.items.size, headers.is_intact(block, shape)
  claim block.size == old block.size and headers.same_counts(old block, block, shape)
  claim headers.is_changed_to(
    old block,
    block,
    shape,
    array,
    headers.stated_count(old block, shape, array),
    resized(bytes, headers.sizes(old block, shape)[array]),
  )
  claim never panics

  edit room = items(edit block, shape, array)
  kept = bytes.first_items(room.size)
  room[..kept.size].copy_from(kept)
  room[kept.size..].fill(0)
}

// Returns the size of the smallest block that would hold the record if `array` had new_count items.
internal fn needed_size(block: [u8], shape: Shape, array: Size, new_count: Int) -> Size {
  require array < shape.items.size, new_count >= 0, shape.header_size() <= block.size
  spec exact = size_with_count(block, shape, array, new_count)
  claim if exact > max_size { fails } else { succeeds and result == exact }

  before = headers.checked_end(block, shape, shape.header_size(), 0, array)
  end = shape.items[array].checked_end(before, new_count)
  headers.checked_end(block, shape, end, array + 1, shape.items.size)
}
