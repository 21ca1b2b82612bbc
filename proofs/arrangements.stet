// Lemmas about packing and moving arrays.
part of arrangements

// A run can be packed in two parts.
internal proof fn split_run(
  shape: Shape,
  sizes: [Int],
  offset: Int,
  first: Int,
  middle: Int,
  stop: Int,
) {
  require 0 <= first <= middle <= stop <= sizes.size, sizes.size == shape.items.size
  claim packed_end(shape, sizes, offset, first, stop)
    == packed_end(shape, sizes, packed_end(shape, sizes, offset, first, middle), middle, stop)
}

internal proof fn others_add_up(sizes: [Int], array: Int, first: Int, middle: Int, stop: Int) {
  require 0 <= first <= middle <= stop <= sizes.size
  claim others_in(sizes, array, first, stop)
    == others_in(sizes, array, first, middle) + others_in(sizes, array, middle, stop)
}

internal proof fn fill_gap(
  shape: Shape,
  starts: [Int],
  sizes: [Int],
  block_size: Int,
  array: Int,
  start: Int,
  size: Int,
) {
  require is_arranged(shape, starts, sizes, block_size),
    is_gap(shape, starts, sizes, block_size, array, start, size)
  claim is_arranged(
    shape,
    starts.with_item_at(array, start),
    sizes.with_item_at(array, size),
    block_size,
  )
}

// No arrangement of a run ends sooner than the packed one. `packed` may differ from `sizes` outside
// of the run.
internal proof fn packed_is_least(
  shape: Shape,
  starts: [Int],
  sizes: [Int],
  block_size: Int,
  packed: [Int],
  offset: Int,
  first: Int,
  stop: Int,
  end: Int,
) {
  require is_arranged(shape, starts, sizes, block_size), packed.size == sizes.size
  require 0 <= first <= stop <= sizes.size, 0 <= offset <= end
  require every array in first..stop {
    packed[array] == sizes[array]
      and (sizes[array] == 0 or (offset <= starts[array] and starts[array] + sizes[array] <= end))
  }

  decreases stop
  claim packed_end(shape, packed, offset, first, stop) <= end

  if first == stop { return }
  last = stop - 1
  if sizes[last] == 0 {
    packed_is_least(shape, starts, sizes, block_size, packed, offset, first, last, end)
  } else {
    packed_is_least(shape, starts, sizes, block_size, packed, offset, first, last, starts[last])
    align = shape.items[last].align
    shapes.multiples_are_apart(
      rounded_up(packed_end(shape, packed, offset, first, last), align),
      starts[last],
      align,
    )
  }
}

// A run that starts later by a multiple of all of its alignments ends later by no more than that.
internal proof fn slack_carries_through(
  shape: Shape,
  sizes: [Int],
  offset: Int,
  tight: Int,
  slack: Int,
  first: Int,
  stop: Int,
) {
  require 0 <= first <= stop <= sizes.size, sizes.size == shape.items.size
  require 0 <= offset <= tight + slack, tight >= 0
  require every array in first..stop {
    sizes[array] == 0 or is_multiple(slack, shape.items[array].align)
  }

  decreases stop
  claim packed_end(shape, sizes, offset, first, stop)
    <= packed_end(shape, sizes, tight, first, stop) + slack

  if first == stop { return }
  last = stop - 1
  slack_carries_through(shape, sizes, offset, tight, slack, first, last)
  if sizes[last] != 0 {
    shapes.slack_adds_no_padding(
      packed_end(shape, sizes, offset, first, last),
      packed_end(shape, sizes, tight, first, last),
      slack,
      shape.items[last].align,
    )
  }
}

internal proof fn arrays_fit_block(
  shape: Shape,
  starts: [Int],
  sizes: [Int],
  block_size: Int,
  stop: Int,
  end: Int,
) {
  require is_arranged(shape, starts, sizes, block_size), 0 <= stop <= sizes.size, end >= 0
  require every array in 0..stop { starts[array] + sizes[array] <= end }
  decreases stop
  claim bytes_before(sizes, stop) <= end

  if stop == 0 { return }
  last = stop - 1
  arrays_fit_block(
    shape,
    starts,
    sizes,
    block_size,
    last,
    if sizes[last] == 0 { end } else { starts[last] },
  )
}

// Compares the bytes that a change moved with those in the run from `first` up to `wall`.
internal proof fn moved_and_run(
  before: [Int],
  after: [Int],
  sizes: [Int],
  first: Int,
  wall: Int,
  stop: Int,
) {
  require before.size == sizes.size,
    after.size == sizes.size,
    0 <= first <= wall <= sizes.size,
    0 <= stop <= sizes.size
  decreases stop

  spec moved = bytes_moved(before, after, sizes, stop)
  spec run = bytes_before(sizes, min(stop, wall)) - bytes_before(sizes, min(stop, first))
  claim if every array in first..wall { sizes[array] == 0 or before[array] != after[array] } {
    moved >= run
  }

  claim if every array in 0..sizes.size {
    first <= array < wall or sizes[array] == 0 or before[array] == after[array]
  } {
    moved <= run
  }

  if stop > 0 { moved_and_run(before, after, sizes, first, wall, stop - 1) }
}
