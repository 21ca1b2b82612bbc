// Makes room for a growing array by sliding arrays within their block, moving the fewest bytes.
//
// Arrays keep their order, so only a run of neighbors around the growing one ever needs to move.
// The two arrays that stay on either side of the run are its walls, and the run fits exactly when
// it fits packed tight between them. So it's enough to try each left wall, and for each one to push
// arrays to the right until one is already out of the way.
import ./headers { size_with_count, tight_end }
import ./shapes { Shape, align_down, align_up }

// The arrays that a growing array pushes to the right, which are those after it and before `wall`.
data Push {
  wall: Size,

  // Where the wall starts. If the last array is pushed too, this is the end of the block.
  limit: Size,

  // How many bytes would be left before the limit, with the arrays packed tight.
  spare: Size,
  bytes_moved: Size,
}

// If `first` is none, the growing array stays where it is. Otherwise it and the arrays from `first`
// up to it are placed again.
data Plan { first: Size?, push: Push, bytes_moved: Size }

// Returns where an array can have `size` bytes with nothing moved, if there's such a place. That's
// where it is now, unless it's empty. This is the common case, so it avoids branching on the
// others.
internal inline fn start_without_moving(
  block: [u8],
  shape: Shape,
  array: Size,
  size: Size,
) -> Size? {
  var limit = block.size
  for other in reverse array + 1..shape.items.size {
    other_start = headers.start(block, shape, other)
    limit = if other_start == 0 { limit } else { other_start }
  }

  start = headers.start(block, shape, array)
  if start > 0 {
    return if start + size <= limit { start } else { none }
  }

  var end = shape.header_size()
  for other in 0..array {
    end = max(end, headers.start(block, shape, other) + headers.size(block, shape, other))
  }

  align = shape.items[array].align
  lowest = align_up(end, align)
  if lowest + size > limit { return none }

  // With nothing else to go by, each array aims for an equal part of the block.
  part_start = shape.header_size() + (block.size - shape.header_size()) * array / shape.items.size
  max(lowest, align_down(min(part_start, limit - size), align))
}

// Arranges the block so that `array` has room for new_count items, which is more than it has now.
// The caller then sets its count. Returns false, having changed nothing, if no arrangement has
// room.
internal fn make_room(edit block: [u8], shape: Shape, array: Size, new_count: u32) -> Bool {
  require array < shape.items.size, new_count > 0
  claim if not result {
    size_with_count(old block, shape, array, new_count) > block.size and block == old block
  }

  plan = cheapest_plan(block, shape, array, new_count) else return false
  carry_out(edit block, shape, array, plan)
  true
}

fn cheapest_plan(block: [u8], shape: Shape, array: Size, new_count: u32) -> Plan? {
  require array < shape.items.size, new_count > 0
  claim if result is none { size_with_count(block, shape, array, new_count) > block.size }

  size = Int(new_count) * shape.items[array].size
  var best: Plan? = none, moved_left = headers.size(block, shape, array)
  if moved_left > 0 {
    end = Int(headers.start(block, shape, array)) + size
    if push_right(block, shape, array, end) is some(push) {
      best = Plan { first: none, push, bytes_moved: push.bytes_moved }
    }
  }

  var first = array
  loop {
    decreases first

    if best is some(plan) and plan.bytes_moved <= moved_left { return best }
    while first > 0 and headers.count(block, shape, first - 1) == 0 { first -= 1 }

    wall_end = left_wall_end(block, shape, first)
    var end = wall_end
    for other in first..array {
      invariant end == tight_end(block, shape, wall_end, first, other)

      end = shape.items[other].end_after(end, headers.size(block, shape, other))
    }

    if push_right(block, shape, array, shape.items[array].end_after(end, size)) is some(push) {
      bytes_moved = moved_left + push.bytes_moved
      is_cheaper = if best is some(plan) { bytes_moved < plan.bytes_moved } else { true }
      if is_cheaper { best = Plan { first, push, bytes_moved } }
    }

    if first == 0 { return best }
    first -= 1
    moved_left += headers.size(block, shape, first)
  }
}

// Works out what has to move if `array` is to end at `array_end`. Returns none if that would push
// something out of the block.
inline fn push_right(block: [u8], shape: Shape, array: Size, array_end: Size) -> Push? {
  claim if result is none {
    tight_end(block, shape, array_end, array + 1, shape.items.size) > block.size
  }

  var end = array_end, bytes_moved = 0
  for other in array + 1..shape.items.size {
    invariant end == tight_end(block, shape, array_end, array + 1, other)

    // An empty array starts at 0, so it's never taken for a wall.
    start = headers.start(block, shape, other)
    if end <= start {
      return Push { wall: other, limit: start, spare: start - end, bytes_moved }
    }

    size = headers.size(block, shape, other)
    end = shape.items[other].end_after(end, size)
    bytes_moved += size
  }

  if end > block.size { return none }
  Push { wall: shape.items.size, limit: block.size, spare: block.size - end, bytes_moved }
}

// Returns the end of the header, or of the array before `first`, which mustn't be empty.
inline fn left_wall_end(block: [u8], shape: Shape, first: Size) -> Size {
  if first == 0 { return shape.header_size() }
  headers.start(block, shape, first - 1) + headers.size(block, shape, first - 1)
}

// In a cheapest plan, the arrays after the growing one all move right, and the rest all move left.
// Any that didn't could have stayed, for less. So moving them from the walls inward never
// overwrites an array that has yet to move.
fn carry_out(edit block: [u8], shape: Shape, array: Size, plan: Plan) {
  share = spare_share(block, shape, array, plan)

  var limit = plan.push.limit
  for other in reverse array + 1..plan.push.wall {
    size = headers.size(block, shape, other)
    if size == 0 { continue }
    limit = align_down(limit - share - size, shape.items[other].align)
    move(edit block, shape, other, limit)
  }

  first = plan.first else return
  var end = left_wall_end(block, shape, first) + if first > 0 { share } else { 0 }
  for other in first..=array {
    size = headers.size(block, shape, other)
    if size == 0 and other != array { continue }
    start = align_up(end, shape.items[other].align)
    move(edit block, shape, other, start)
    end = start + size + share
  }
}

// Returns how much spare room to leave after each of the other arrays in the run, and after the
// left wall. Moving an array costs the same however far it goes, and if these were packed tight,
// two arrays that grew in turn would move every time. They share a quarter, which moved fewer bytes
// than a half or an eighth over a mix of growth patterns, and the growing array keeps the rest.
// An empty array gets none, since it may never be used, and taking room back costs a move.
inline fn spare_share(block: [u8], shape: Shape, array: Size, plan: Plan) -> Size {
  first = plan.first else array
  has_left_wall = plan.first is not none and first > 0
  var others = Int(has_left_wall), align = shape.items[array].align
  for other in first..plan.push.wall {
    if other == array or headers.count(block, shape, other) == 0 { continue }
    others += 1
    align = max(align, shape.items[other].align)
  }

  // A multiple of every alignment in the run shifts it without adding any padding.
  if others == 0 { 0 } else { align_down(plan.push.spare / (4 * others), align) }
}

inline fn move(edit block: [u8], shape: Shape, array: Size, to: Size) {
  size = headers.size(block, shape, array)
  if size > 0 {
    block.copy_items(headers.start(block, shape, array), to, size)
  }

  headers.set_start(edit block, shape, array, to)
}
