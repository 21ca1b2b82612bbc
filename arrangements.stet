// What it means for arrays to be well placed in a block. This is only for claims, and knows nothing
// of bytes: an arrangement is a list of where each array starts, and one of how large each is.
part proofs/arrangements

import ./shapes { Shape, is_multiple, max_size, rounded_up }

// Whether every array is aligned, lies between the header and the end of the block, and comes after
// the arrays before it. An empty array starts at 0.
internal spec fn is_arranged(shape: Shape, starts: [Int], sizes: [Int], block_size: Int) -> Bool {
  shape.header_end() <= block_size <= max_size
    and is_arranged_before(shape, starts, sizes, block_size, shape.items.size, block_size)
}

// Whether that's true of the arrays before `stop`, and none of them goes past `end`.
internal spec fn is_arranged_before(
  shape: Shape,
  starts: [Int],
  sizes: [Int],
  block_size: Int,
  stop: Int,
  end: Int,
) -> Bool {
  stop <= shape.items.size
    and starts.size == shape.items.size
    and sizes.size == shape.items.size
    and (every array in 0..stop {
      is_placed(shape, array, starts[array], sizes[array], block_size)
        and starts[array] + sizes[array] <= end
    })
    and every later in 0..stop {
      every earlier in 0..later {
        sizes[later] == 0 or starts[earlier] + sizes[earlier] <= starts[later]
      }
    }
}

internal spec fn is_placed(
  shape: Shape,
  array: Int,
  start: Int,
  size: Int,
  block_size: Int,
) -> Bool {
  require 0 <= array < shape.items.size

  if size == 0 { return start == 0 }
  shape.header_end() <= start < start + size <= block_size
    and is_multiple(start, shape.items[array].align)
}

// Where the arrays from `first` up to `stop` end, if they follow `offset` with no room to spare.
internal spec fn packed_end(shape: Shape, sizes: [Int], offset: Int, first: Int, stop: Int) -> Int {
  claim result >= offset

  if not 0 <= first < stop <= min(shape.items.size, sizes.size) { return offset }
  last = stop - 1
  before = packed_end(shape, sizes, offset, first, last)
  if sizes[last] <= 0 { before } else { rounded_up(before, shape.items[last].align) + sizes[last] }
}

// How many of the arrays from `first` up to `stop` have items, apart from `array`.
internal spec fn others_in(sizes: [Int], array: Int, first: Int, stop: Int) -> Int {
  claim result >= 0

  if not 0 <= first < stop <= sizes.size { return 0 }
  last = stop - 1
  others_in(sizes, array, first, last) + if last != array and sizes[last] != 0 { 1 } else { 0 }
}

// The number of bytes in the arrays before `stop`.
internal spec fn bytes_before(sizes: [Int], stop: Int) -> Int {
  claim result >= 0
  claim if stop <= sizes.size {
    every earlier in 0..stop {
      bytes_before(sizes, earlier) + max(sizes[earlier], 0) <= result
    }
  }

  if 0 < stop <= sizes.size { bytes_before(sizes, stop - 1) + max(sizes[stop - 1], 0) } else { 0 }
}

// The number of bytes in the arrays before `stop` that start somewhere else after a change.
internal spec fn bytes_moved(before: [Int], after: [Int], sizes: [Int], stop: Int) -> Int {
  claim result >= 0

  if not 0 < stop <= min(sizes.size, min(before.size, after.size)) { return 0 }
  last = stop - 1
  bytes_moved(before, after, sizes, last)
    + if before[last] == after[last] { 0 } else { max(sizes[last], 0) }
}

// Whether `size` bytes at `start` are aligned for an array, and lie between its neighbors.
internal spec fn is_gap(
  shape: Shape,
  starts: [Int],
  sizes: [Int],
  block_size: Int,
  array: Int,
  start: Int,
  size: Int,
) -> Bool {
  0 <= array < shape.items.size
    and starts.size == shape.items.size
    and sizes.size == shape.items.size
    and size > 0
    and is_placed(shape, array, start, size, block_size)
    and (every earlier in 0..array { starts[earlier] + sizes[earlier] <= start })
    and every later in array + 1..sizes.size { sizes[later] == 0 or start + size <= starts[later] }
}
