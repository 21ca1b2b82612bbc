// Makes room for a growing array by sliding arrays within their block, moving the fewest bytes.
//
// Arrays keep their order, so only a run of neighbors around the growing one ever needs to move.
// The two arrays that stay on either side of the run are its walls, and the run fits exactly when
// it fits packed tight between them. So it's enough to try each left wall, and for each one to push
// arrays to the right until one is already out of the way.
part proofs/slides

import ./arrangements { bytes_before, is_arranged, is_gap, others_in, packed_end }
import ./headers {
  contents, has_room, is_intact, is_cheapest_arrangement, same_record, size_with_count, sizes,
  starts,
}
import ./shapes { Shape, align_down, align_up, is_multiple, max_size, rounded_up }

// The arrays that a growing array pushes to the right, which are those after it and before `wall`.
data Push {
  wall: Size,

  // Where the wall starts. If the last array is pushed too, this is the end of the block.
  limit: Size,

  // How many bytes would be left before the limit, with the arrays packed tight.
  spare: Size,
  bytes_moved: Size,
}

// If `first` is none, the growing array stays where it is. Otherwise it and the arrays from `first`
// up to it are placed again.
data Plan { first: Size?, push: Push, bytes_moved: Size }

// Gives an array room for `size` bytes, if nothing has to move for that, and returns its start. The
// caller then writes the new items and sets the count.
internal inline fn take_gap(edit block: [u8], shape: Shape, array: Size, size: Size) -> Size? {
  proved require is_growth(block, shape, array, size)
  claim if result is some(start) {
    has_room(old block, block, shape, array, size)
      and is_cheapest_arrangement(old block, block, shape, array, size)
      and start == starts(block, shape)[array]
  } else {
    block == old block
  }

  claim never panics

  start = try start_without_moving(block, shape, array, size)
  headers.set_start(edit block, shape, array, start)
  start
}

// Returns where an array can have `size` bytes with nothing moved, if there's such a place. That's
// where it is now, unless it's empty. This is the common case, so it avoids branching on the
// others.
inline fn start_without_moving(block: [u8], shape: Shape, array: Size, size: Size) -> Size? {
  spec old_starts = starts(block, shape)
  spec old_sizes = sizes(block, shape)
  proved require is_growth(block, shape, array, size)
  claim if result is some(start) {
    is_gap(shape, old_starts, old_sizes, block.size, array, start, size)
      and (old_sizes[array] == 0 or start == old_starts[array])
  }

  claim never panics

  var limit = block.size
  for other in reverse array + 1..shape.items.size {
    invariant limit <= block.size
    invariant every later in other..shape.items.size {
      old_sizes[later] == 0 or limit <= old_starts[later]
    }

    other_start = headers.start(block, shape, other)
    limit = if other_start == 0 { limit } else { other_start }
  }

  start = headers.start(block, shape, array)
  if start > 0 {
    return if start + size <= limit { start } else { none }
  }

  var end = shape.header_size()
  for other in 0..array {
    invariant shape.header_end() <= end <= block.size
    invariant every earlier in 0..other { old_starts[earlier] + old_sizes[earlier] <= end }

    end = max(end, headers.start(block, shape, other) + headers.size(block, shape, other))
  }

  align = shape.items[array].align
  lowest = align_up(end, align)
  if lowest + size > limit { return none }

  // With nothing else to go by, each array aims for an equal part of the block.
  part_start = shape.header_size() + (block.size - shape.header_size()) * array / shape.items.size
  max(lowest, align_down(min(part_start, limit - size), align))
}

// Arranges the block so that `array` has room for new_count items, which is more than it has now.
// The caller then sets its count. Returns false, having changed nothing, if no arrangement has
// room.
internal fn make_room(edit block: [u8], shape: Shape, array: Size, new_count: u32) -> Bool {
  require array < shape.items.size, new_count > 0
  spec size = new_count * shape.items[array].size
  proved require is_growth(block, shape, array, size), size <= max_size
  claim if result {
    has_room(old block, block, shape, array, size)
      and is_cheapest_arrangement(old block, block, shape, array, size)
  } else {
    size_with_count(old block, shape, array, new_count) > block.size and block == old block
  }

  claim never panics

  plan = cheapest_plan(block, shape, array, Int(new_count) * shape.items[array].size) else {
    proof no_run_means_no_room(block, shape, array, new_count)
    return false
  }

  carry_out(edit block, shape, array, plan, proof_only(size))
  proof cheapest_moves_fewest(old block, block, shape, array, size, plan)
  true
}

fn cheapest_plan(block: [u8], shape: Shape, array: Size, size: Size) -> Plan? {
  proved require is_growth(block, shape, array, size), size <= max_size
  claim if result is some(plan) { is_plan(block, shape, array, size, plan) }
  claim beats_staying(block, shape, array, size, result)
  claim every first in 0..array + 1 { beats_runs_from(block, shape, array, size, first, result) }
  claim never panics

  spec old_sizes = sizes(block, shape)
  proof sizes_are_small(block, shape)
  var best: Plan? = none, moved_left = headers.size(block, shape, array)
  if moved_left > 0 {
    end = Int(headers.start(block, shape, array)) + size
    if push_right(block, shape, array, end) is some(push) {
      best = Plan { first: none, push, bytes_moved: push.bytes_moved }
    }
  }

  var first = array
  loop {
    invariant moved_left == bytes_before(old_sizes, array + 1) - bytes_before(old_sizes, first)

    // The best plan so far is a real one.
    invariant if best is some(plan) { is_plan(block, shape, array, size, plan) }

    // No run that has been tried moves less.
    invariant every tried in first + 1..array + 1 {
      beats_runs_from(block, shape, array, size, tried, best)
    }

    decreases first

    if best is some(plan) and plan.bytes_moved <= moved_left { return best }

    spec widest = first
    while first > 0 and headers.count(block, shape, first - 1) == 0 {
      invariant first <= widest
        and bytes_before(old_sizes, first) == bytes_before(old_sizes, widest)

      first -= 1
    }

    if push_right(block, shape, array, end_when_packed(block, shape, array, size, first))
        is some(push) {
      bytes_moved = moved_left + push.bytes_moved
      is_cheaper = if best is some(plan) { bytes_moved < plan.bytes_moved } else { true }
      if is_cheaper { best = Plan { first, push, bytes_moved } }
    }

    if first == 0 { return best }
    first -= 1
    moved_left += headers.size(block, shape, first)
  }
}

// Returns where the growing array would end, if it and the arrays from `first` were packed tight
// against the left wall.
inline fn end_when_packed(block: [u8], shape: Shape, array: Size, size: Size, first: Size) -> Size {
  proved require is_growth(block, shape, array, size), size <= max_size, first <= array
  claim result == end_from_wall(block, shape, array, size, first)
  claim result <= 8 * max_size  // Any bound would do that keeps later sums from overflowing.
  claim never panics

  spec old_sizes = sizes(block, shape)
  proof sizes_are_small(block, shape)
  var end = left_wall_end(block, shape, first)
  for other in first..array {
    invariant end == packed_end(shape, old_sizes, wall_end(block, shape, first), first, other)
    invariant end <= max_size + 2 * bytes_before(old_sizes, other)

    end = shape.items[other].end_after(end, headers.size(block, shape, other))
  }

  shape.items[array].end_after(end, size)
}

// Works out what has to move if `array` is to end at `array_end`. Returns none if that would push
// something out of the block.
inline fn push_right(block: [u8], shape: Shape, array: Size, array_end: Size) -> Push? {
  proved require is_intact(block, shape), array < shape.items.size, 0 < array_end <= 8 * max_size
  claim if result is some(push) { is_push(block, shape, array, array_end, push) }
  claim every wall in array + 1..shape.items.size + 1 {
    if clears(block, shape, array, array_end, wall) { result is some(push) and push.wall <= wall }
  }

  claim never panics

  spec old_sizes = sizes(block, shape)
  proof sizes_are_small(block, shape)
  var end = array_end, bytes_moved = 0
  for other in array + 1..shape.items.size {
    invariant end == packed_end(shape, old_sizes, array_end, array + 1, other)
    invariant bytes_moved == bytes_before(old_sizes, other) - bytes_before(old_sizes, array + 1)
    invariant 0 <= bytes_moved and end <= array_end + 2 * bytes_moved

    // An empty array starts at 0, so it's never taken for a wall.
    start = headers.start(block, shape, other)
    if end <= start {
      return Push { wall: other, limit: start, spare: start - end, bytes_moved }
    }

    size = headers.size(block, shape, other)
    end = shape.items[other].end_after(end, size)
    bytes_moved += size
  }

  if end > block.size { return none }
  Push { wall: shape.items.size, limit: block.size, spare: block.size - end, bytes_moved }
}

// Returns the end of the header, or of the array before `first`, which mustn't be empty.
inline fn left_wall_end(block: [u8], shape: Shape, first: Size) -> Size {
  proved require is_intact(block, shape), first < shape.items.size
  claim result == wall_end(block, shape, first) and result <= block.size
  claim never panics

  if first == 0 { return shape.header_size() }
  headers.start(block, shape, first - 1) + headers.size(block, shape, first - 1)
}

// In a cheapest plan, the arrays after the growing one all move right, and the rest all move left.
// Any that didn't could have stayed, for less. So moving them from the walls inward never
// overwrites an array that has yet to move.
fn carry_out(edit block: [u8], shape: Shape, array: Size, plan: Plan, size: ProofOnly<Int>) {
  proved require is_growth(block, shape, array, size),
    size <= max_size,
    is_plan(block, shape, array, size, plan)
  proved require every first in 0..array + 1 {
    beats_runs_from(block, shape, array, size, first, plan)
  }

  claim has_room(old block, block, shape, array, size)
  claim every other in 0..shape.items.size {
    (plan.first else array + 1) <= other < plan.push.wall
      or starts(block, shape)[other] == starts(old block, shape)[other]
  }

  claim never panics

  share = spare_share(block, shape, array, plan)

  spec old_sizes = sizes(block, shape)
  spec array_end = planned_end(block, shape, array, size, plan)
  spec shares = shares_before(old_sizes, array, plan.first)
  spec room_end = array_end + share * shares
  proof {
    arrangements.others_add_up(old_sizes, array, plan.first else array, array + 1, plan.push.wall)
    prove share * (shares + others_in(old_sizes, array, array + 1, plan.push.wall))
      <= plan.push.spare
    mul_nonnegative(share, others_in(old_sizes, array, array + 1, plan.push.wall))
    mul_nonnegative(share, shares)
    shares_scale(shape, old_sizes, array, plan.first else array, plan.push.wall, share, shares)
    if plan.first is some(first) {
      prove every other in first..array {
        old_sizes[other] == 0 or end_from_wall(block, shape, array, size, other + 1) > room_end
      } by {
        if old_sizes[other] != 0 {
          cant_stay(block, shape, array, size, plan, other, share * shares)
        }
      }
    }
  }

  slide_right(
    edit block,
    shape,
    array,
    plan.push,
    share,
    proof_only(array_end),
    proof_only(share * shares),
  )
  if plan.first is some(first) {
    slide_left(edit block, shape, array, first, share, size, proof_only(room_end))
  } else {
    proof arrangements.fill_gap(
      shape,
      starts(block, shape),
      old_sizes,
      block.size,
      array,
      starts(block, shape)[array],
      size,
    )
    prove starts(block, shape).with_item_at(array, starts(block, shape)[array])
      == starts(block, shape)
  }
}

// Moves the pushed arrays toward their wall, so that the growing one can end `slack` bytes after
// array_end.
inline fn slide_right(
  edit block: [u8],
  shape: Shape,
  array: Size,
  push: Push,
  share: Size,
  array_end: ProofOnly<Int>,
  slack: ProofOnly<Int>,
) {
  spec old_starts = starts(old block, shape)
  spec old_sizes = sizes(old block, shape)
  proved require is_intact(block, shape),
    array < shape.items.size,
    array_end > 0,
    is_push(block, shape, array, array_end, push)
  proved require is_share(shape, old_sizes, array, array + 1, push.wall, share),
    is_share(shape, old_sizes, array, array + 1, push.wall, slack)
  proved require slack + share * others_in(old_sizes, array, array + 1, push.wall) <= push.spare
  claim is_intact(block, shape) and same_record(old block, block, shape)
  claim is_free_up_to(block, shape, array + 1, array_end + slack)
  claim every other in 0..shape.items.size {
    array < other < push.wall or starts(block, shape)[other] == old_starts[other]
  }

  claim never panics

  var limit = push.limit
  for other in reverse array + 1..push.wall {
    invariant is_intact(block, shape) and same_record(old block, block, shape)
    invariant is_free_up_to(block, shape, other, limit)
    invariant packed_end(shape, old_sizes, array_end, array + 1, other)
        + slack
        + share * others_in(old_sizes, array, array + 1, other)
      <= limit
    invariant every still in 0..shape.items.size {
      other <= still < push.wall or starts(block, shape)[still] == old_starts[still]
    }

    size = headers.size(block, shape, other)
    if size == 0 { continue }

    spec align = shape.items[other].align
    spec tight = packed_end(shape, old_sizes, array_end, array + 1, other)
    spec shared = share * others_in(old_sizes, array, array + 1, other)
    spec lowest = rounded_up(tight, align) + slack + shared
    proof {
      shapes.multiples_scale(share, others_in(old_sizes, array, array + 1, other), align)
      shapes.multiples_add(rounded_up(tight, align), slack, align)
      shapes.multiples_add(rounded_up(tight, align) + slack, shared, align)
    }

    prove others_in(old_sizes, array, array + 1, other + 1)
      == others_in(old_sizes, array, array + 1, other) + 1
    prove packed_end(shape, old_sizes, array_end, array + 1, other + 1)
      == rounded_up(tight, align) + size
    prove shared >= 0 and lowest <= limit - share - size
    limit = align_down(limit - share - size, shape.items[other].align)
    proof shapes.multiples_are_apart(lowest, limit, align)
    prove not clears(old block, shape, array, array_end, other)

    // It moves right, and so away from the arrays that have yet to move.
    prove starts(block, shape)[other] < limit
    move(edit block, shape, other, limit, proof_only(size))
    prove sizes(block, shape).with_item_at(other, size) == sizes(block, shape)
  }

  proof mul_nonnegative(share, others_in(old_sizes, array, array + 1, array + 1))
}

// Moves the arrays from `first` toward their wall, and then the growing one, which ends by
// room_end.
inline fn slide_left(
  edit block: [u8],
  shape: Shape,
  array: Size,
  first: Size,
  share: Size,
  new_size: ProofOnly<Int>,
  room_end: ProofOnly<Int>,
) {
  spec old_starts = starts(old block, shape)
  spec old_sizes = sizes(old block, shape)
  proved require is_growth(block, shape, array, new_size),
    first <= array,
    is_left_wall(block, shape, first)
  proved require is_share(shape, old_sizes, array, first, array + 1, share), share <= max_size
  proved require is_free_up_to(block, shape, array + 1, room_end)
  proved require room_end
    == end_from_wall(block, shape, array, new_size, first)
      + share * shares_before(old_sizes, array, first)
  proved require every other in first..array {
    old_sizes[other] == 0 or end_from_wall(block, shape, array, new_size, other + 1) > room_end
  }

  claim has_room(old block, block, shape, array, new_size)
  claim every other in 0..shape.items.size {
    first <= other <= array or starts(block, shape)[other] == old_starts[other]
  }

  claim never panics

  spec wall = wall_end(block, shape, first)
  spec var shares = if first > 0 { 1 } else { 0 }
  var end = left_wall_end(block, shape, first) + if first > 0 { share } else { 0 }
  for other in first..array {
    invariant is_intact(block, shape) and same_record(old block, block, shape)
    invariant shares == (if first > 0 { 1 } else { 0 }) + others_in(old_sizes, array, first, other)
    invariant shape.header_end()
      <= end
      <= packed_end(shape, old_sizes, wall, first, other) + share * shares
    invariant end <= 2 * max_size
    invariant every earlier in 0..other {
      starts(block, shape)[earlier] + old_sizes[earlier] <= end
    }

    invariant every still in 0..shape.items.size {
      first <= still < other or starts(block, shape)[still] == old_starts[still]
    }

    size = headers.size(block, shape, other)
    if size == 0 { continue }
    start = align_up(end, shape.items[other].align)
    proof {
      shares_scale(shape, old_sizes, array, first, array + 1, share, shares)
      shapes.slack_adds_no_padding(
        end,
        packed_end(shape, old_sizes, wall, first, other),
        share * shares,
        shape.items[other].align,
      )
      prove start + size <= packed_end(shape, old_sizes, wall, first, other + 1) + share * shares
      arrangements.others_add_up(old_sizes, array, first, other, array)
      mul_monotonic(shares, shares_before(old_sizes, array, first), share)
      if start > old_starts[other] {
        could_stay(old block, shape, array, new_size, first, other, share * shares)
      }
    }

    // It moves left, and so away from the arrays that have yet to move.
    prove start <= old_starts[other]
    move(edit block, shape, other, start, proof_only(size))
    end = start + size + share
    spec shares += 1
  }

  proof {
    shapes.slack_adds_no_padding(
      end,
      packed_end(shape, old_sizes, wall, first, array),
      share * shares,
      shape.items[array].align,
    )
  }

  start = align_up(end, shape.items[array].align)
  prove start + new_size <= room_end
  move(edit block, shape, array, start, new_size)
}

// Returns how much spare room to leave after each of the other arrays in the run, and after the
// left wall. Moving an array costs the same however far it goes, and if these were packed tight,
// two arrays that grew in turn would move every time. They share a quarter, which moved fewer bytes
// than a half or an eighth over a mix of growth patterns, and the growing array keeps the rest.
// An empty array gets none, since it may never be used, and taking room back costs a move.
inline fn spare_share(block: [u8], shape: Shape, array: Size, plan: Plan) -> Size {
  spec old_sizes = sizes(block, shape)
  spec from = plan.first else array
  spec walls = if plan.first is not none and from > 0 { 1 } else { 0 }
  proved require shape.header_end() <= block.size,
    from <= array < plan.push.wall <= shape.items.size
  claim is_share(shape, old_sizes, array, from, plan.push.wall, result)
    and result <= plan.push.spare
  claim result * (walls + others_in(old_sizes, array, from, plan.push.wall)) <= plan.push.spare
  claim never panics

  first = plan.first else array
  has_left_wall = plan.first is not none and first > 0
  var others = Int(has_left_wall), align = shape.items[array].align
  for other in first..plan.push.wall {
    invariant others == walls + others_in(old_sizes, array, first, other) and others <= other + 1
    invariant align.is_power_of_two() and shape.items[array].align <= align
    invariant every earlier in first..other {
      old_sizes[earlier] == 0 or shape.items[earlier].align <= align
    }

    if other == array or headers.count(block, shape, other) == 0 { continue }
    others += 1
    align = max(align, shape.items[other].align)
  }

  // A multiple of every alignment in the run shifts it without adding any padding.
  share = if others == 0 { 0 } else { align_down(plan.push.spare / (4 * others), align) }
  prove every other in first..plan.push.wall {
    if other == array or old_sizes[other] != 0 { is_multiple(share, shape.items[other].align) }
  } by {
    shapes.smaller_power_divides(shape.items[other].align, align)
    shapes.multiple_of_multiple(share, align, shape.items[other].align)
  }

  share
}

// Moves an array into a gap of `room` bytes.
inline fn move(edit block: [u8], shape: Shape, array: Size, to: Size, room: ProofOnly<Int>) {
  spec old_starts = starts(old block, shape)
  spec old_sizes = sizes(old block, shape)
  proved require is_intact(block, shape),
    is_gap(shape, old_starts, old_sizes, block.size, array, to, room),
    old_sizes[array] <= room
  claim has_room(old block, block, shape, array, room)
  claim starts(block, shape) == old_starts.with_item_at(array, to)
  claim never panics

  size = headers.size(block, shape, array)
  if size > 0 {
    block.copy_items(headers.start(block, shape, array), to, size)
  }

  proof headers.same_header(old block, block, shape)
  headers.set_start(edit block, shape, array, to)
}

// Whether an intact record's array would grow if it had `size` bytes.
internal spec fn is_growth(block: [u8], shape: Shape, array: Size, size: Int) -> Bool {
  is_intact(block, shape) and array < shape.items.size and sizes(block, shape)[array] < size
}
