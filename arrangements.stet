// What it means for arrays to be well placed in a block. This is only for claims, and knows nothing
// of bytes: an arrangement is a list of where each array starts, and one of how large each is.
import ./shapes { Shape, is_multiple, max_size }

// Whether every array is aligned, lies between the header and the end of the block, and comes after
// the arrays before it. An empty array starts at 0.
internal spec fn is_arranged(shape: Shape, starts: [Int], sizes: [Int], block_size: Int) -> Bool {
  starts.size == shape.items.size
    and sizes.size == shape.items.size
    and shape.header_end() <= block_size <= max_size
    and (every array in 0..sizes.size {
      is_placed(shape, array, starts[array], sizes[array], block_size)
    })
    and every later in 0..sizes.size {
      every earlier in 0..later {
        sizes[later] == 0 or starts[earlier] + sizes[earlier] <= starts[later]
      }
    }
}

internal spec fn is_placed(
  shape: Shape,
  array: Int,
  start: Int,
  size: Int,
  block_size: Int,
) -> Bool {
  require 0 <= array < shape.items.size

  if size == 0 { return start == 0 }
  shape.header_end() <= start < start + size <= block_size
    and is_multiple(start, shape.items[array].align)
}
