// The terms that the proofs of a slide are written in, and their lemmas.
part of slides

spec fn is_left_wall(block: [u8], shape: Shape, first: Int) -> Bool {
  first == 0 or (0 < first <= shape.items.size and sizes(block, shape)[first - 1] > 0)
}

// Where the header ends, or the array before `first`.
spec fn wall_end(block: [u8], shape: Shape, first: Int) -> Int {
  claim result >= 0

  if not 0 < first <= shape.items.size { return shape.header_end() }
  starts(block, shape)[first - 1] + sizes(block, shape)[first - 1]
}

// Where an array starts, or the block ends if `wall` is past the last one.
spec fn wall_start(block: [u8], shape: Shape, wall: Int) -> Int {
  if 0 <= wall < shape.items.size { starts(block, shape)[wall] } else { block.size }
}

// Where the growing array ends, if it and the arrays from `first` are packed against the left wall.
spec fn end_from_wall(block: [u8], shape: Shape, array: Size, size: Int, first: Int) -> Int {
  require array < shape.items.size

  before = packed_end(shape, sizes(block, shape), wall_end(block, shape, first), first, array)
  rounded_up(before, shape.items[array].align) + size
}

spec fn planned_end(block: [u8], shape: Shape, array: Size, size: Int, plan: Plan) -> Int {
  require array < shape.items.size

  if plan.first is some(first) {
    end_from_wall(block, shape, array, size, first)
  } else {
    starts(block, shape)[array] + size
  }
}

// Whether `wall` can stay where it is, if the growing array ends at array_end.
spec fn clears(block: [u8], shape: Shape, array: Size, array_end: Int, wall: Int) -> Bool {
  packed_end(shape, sizes(block, shape), array_end, array + 1, wall)
    <= wall_start(block, shape, wall)
}

spec fn bytes_in(block: [u8], shape: Shape, first: Int, stop: Int) -> Int {
  bytes_before(sizes(block, shape), stop) - bytes_before(sizes(block, shape), first)
}

// Whether a push goes just as far as the first wall that can stay.
spec fn is_push(block: [u8], shape: Shape, array: Size, array_end: Int, push: Push) -> Bool {
  array < push.wall <= shape.items.size
    and push.limit == wall_start(block, shape, push.wall)
    and push.spare
      == push.limit - packed_end(shape, sizes(block, shape), array_end, array + 1, push.wall)
    and push.bytes_moved == bytes_in(block, shape, array + 1, push.wall)
    and every passed in array + 1..push.wall { not clears(block, shape, array, array_end, passed) }
}

spec fn is_plan(block: [u8], shape: Shape, array: Size, size: Int, plan: Plan) -> Bool {
  require array < shape.items.size

  is_push(block, shape, array, planned_end(block, shape, array, size, plan), plan.push)
    and plan.bytes_moved == bytes_in(block, shape, plan.first else array + 1, plan.push.wall)
    and if plan.first is some(first) {
      first <= array and is_left_wall(block, shape, first)
    } else {
      sizes(block, shape)[array] > 0
    }
}

// Whether `best` moves no more than any run does that begins at `first`, and in which the growing
// array ends at array_end.
spec fn beats(
  block: [u8],
  shape: Shape,
  array: Size,
  array_end: Int,
  first: Int,
  best: Plan?,
) -> Bool {
  every wall in array + 1..shape.items.size + 1 {
    if clears(block, shape, array, array_end, wall) {
      best is some(plan) and plan.bytes_moved <= bytes_in(block, shape, first, wall)
    }
  }
}

spec fn beats_staying(block: [u8], shape: Shape, array: Size, size: Int, best: Plan?) -> Bool {
  require array < shape.items.size

  sizes(block, shape)[array] == 0
    or beats(block, shape, array, starts(block, shape)[array] + size, array + 1, best)
}

spec fn beats_runs_from(
  block: [u8],
  shape: Shape,
  array: Size,
  size: Int,
  first: Int,
  best: Plan?,
) -> Bool {
  require array < shape.items.size

  not is_left_wall(block, shape, first)
    or beats(block, shape, array, end_from_wall(block, shape, array, size, first), first, best)
}

// Whether neither the end of the block nor any array from `first` on comes before `limit`.
spec fn is_free_up_to(block: [u8], shape: Shape, first: Size, limit: Int) -> Bool {
  limit <= block.size and every later in first..shape.items.size {
    sizes(block, shape)[later] == 0 or limit <= starts(block, shape)[later]
  }
}

// Whether `share` is a multiple of every alignment in a run.
spec fn is_share(
  shape: Shape,
  old_sizes: [Int],
  array: Size,
  first: Size,
  wall: Size,
  share: Int,
) -> Bool {
  share >= 0
    and wall <= shape.items.size
    and old_sizes.size == shape.items.size
    and every other in first..wall {
      if other == array or old_sizes[other] != 0 { is_multiple(share, shape.items[other].align) }
    }
}

// How many shares of the spare room go before the growing array.
spec fn shares_before(old_sizes: [Int], array: Size, run: Size?) -> Int {
  claim result >= 0

  first = run else return 0
  (if first > 0 { 1 } else { 0 }) + others_in(old_sizes, array, first, array)
}

proof fn shares_scale(
  shape: Shape,
  old_sizes: [Int],
  array: Size,
  first: Size,
  wall: Size,
  share: Int,
  times: Int,
) {
  require is_share(shape, old_sizes, array, first, wall, share), times >= 0
  claim is_share(shape, old_sizes, array, first, wall, share * times)
}

// These bounds keep the sums in a plan from overflowing.
proof fn sizes_are_small(block: [u8], shape: Shape) {
  spec old_sizes = sizes(block, shape)

  require is_intact(block, shape)

  claim every stop in 0..shape.items.size + 1 { bytes_before(old_sizes, stop) <= max_size }
  claim every array in 0..shape.items.size {
    old_sizes[array] == 0 or shape.items[array].align <= old_sizes[array]
  }

  arrangements.arrays_fit_block(
    shape,
    starts(block, shape),
    old_sizes,
    block.size,
    shape.items.size,
    block.size,
  )
}

// The widest run is the whole record, so if there's no plan, no arrangement has room.
proof fn no_run_means_no_room(block: [u8], shape: Shape, array: Size, new_count: Int) {
  require array < shape.items.size, new_count > 0

  spec size = new_count * shape.items[array].size

  require beats_runs_from(block, shape, array, size, 0, none)

  claim size_with_count(block, shape, array, new_count) > block.size

  array_end = end_from_wall(block, shape, array, size, 0)
  prove not clears(block, shape, array, array_end, shape.items.size)
  headers.tight_is_packed(block, shape, shape.header_end(), 0, array)
}

// If an array on the left of a cheapest plan's run stayed, the growing one would end too late.
// Otherwise that array would have made a cheaper wall.
proof fn cant_stay(
  block: [u8],
  shape: Shape,
  array: Size,
  size: Int,
  plan: Plan,
  other: Size,
  slack: Int,
) {
  require is_growth(block, shape, array, size), is_plan(block, shape, array, size, plan)
  require plan.first is some(first) and first <= other,
    other < array,
    sizes(block, shape)[other] != 0
  require beats_runs_from(block, shape, array, size, other + 1, plan)
  require is_share(shape, sizes(block, shape), array, array + 1, plan.push.wall, slack),
    slack <= plan.push.spare

  spec planned = planned_end(block, shape, array, size, plan)
  spec staying = end_from_wall(block, shape, array, size, other + 1)
  claim staying > planned + slack

  if staying <= planned + slack {
    arrangements.slack_carries_through(
      shape,
      sizes(block, shape),
      staying,
      planned,
      slack,
      array + 1,
      plan.push.wall,
    )
  }
}

// An array that already ends where a run would have it end, or sooner, may as well stay.
proof fn could_stay(
  block: [u8],
  shape: Shape,
  array: Size,
  size: Int,
  first: Size,
  other: Size,
  slack: Int,
) {
  spec old_sizes = sizes(block, shape)
  spec wall = wall_end(block, shape, first)

  require first <= other < array < shape.items.size,
    is_share(shape, old_sizes, array, first, array + 1, slack)
  require wall_end(block, shape, other + 1)
    <= packed_end(shape, old_sizes, wall, first, other + 1) + slack

  claim end_from_wall(block, shape, array, size, other + 1)
    <= end_from_wall(block, shape, array, size, first) + slack

  end = wall_end(block, shape, other + 1)
  arrangements.split_run(shape, old_sizes, wall, first, other + 1, array)
  arrangements.slack_carries_through(
    shape,
    old_sizes,
    end,
    packed_end(shape, old_sizes, wall, first, other + 1),
    slack,
    other + 1,
    array,
  )
  shapes.slack_adds_no_padding(
    packed_end(shape, old_sizes, end, other + 1, array),
    packed_end(shape, old_sizes, wall, first, array),
    slack,
    shape.items[array].align,
  )
}

// Where the run of arrays that a rival arrangement moves begins, looking left from `from`.
spec fn rival_first(block: [u8], shape: Shape, rival: [Int], from: Int) -> Int {
  require 0 <= from <= shape.items.size, rival.size == shape.items.size
  claim 0 <= result <= from and (result == 0 or stays(block, shape, rival, result - 1))
  claim every other in result..from { not stays(block, shape, rival, other) }

  if from == 0 or stays(block, shape, rival, from - 1) {
    from
  } else {
    rival_first(block, shape, rival, from - 1)
  }
}

// Where it ends, looking right.
spec fn rival_wall(block: [u8], shape: Shape, rival: [Int], from: Int) -> Int {
  require 0 <= from <= shape.items.size, rival.size == shape.items.size
  decreases rival.size - from
  claim from <= result <= rival.size
    and (result == rival.size or stays(block, shape, rival, result))
  claim every other in from..result { not stays(block, shape, rival, other) }

  if from == rival.size or stays(block, shape, rival, from) {
    from
  } else {
    rival_wall(block, shape, rival, from + 1)
  }
}

spec fn stays(block: [u8], shape: Shape, rival: [Int], array: Int) -> Bool {
  0 <= array < min(shape.items.size, rival.size)
    and sizes(block, shape)[array] > 0
    and rival[array] == starts(block, shape)[array]
}

// Any arrangement moves all of some run around the growing array. That run would also fit between
// its walls if it were packed tight, so it's one of those that the plan beat.
proof fn plan_beats_rival(
  block: [u8],
  shape: Shape,
  array: Size,
  size: Int,
  plan: Plan,
  rival: [Int],
) {
  spec old_starts = starts(block, shape)
  spec old_sizes = sizes(block, shape)

  require is_growth(block, shape, array, size), beats_staying(block, shape, array, size, plan)
  require every first in 0..array + 1 { beats_runs_from(block, shape, array, size, first, plan) }
  require is_arranged(shape, rival, old_sizes.with_item_at(array, size), block.size)

  claim plan.bytes_moved <= arrangements.bytes_moved(old_starts, rival, old_sizes, old_sizes.size)

  wanted = old_sizes.with_item_at(array, size)
  wall = rival_wall(block, shape, rival, array + 1)
  limit = wall_start(block, shape, wall)
  if stays(block, shape, rival, array) {
    arrangements.packed_is_least(
      shape,
      rival,
      wanted,
      block.size,
      old_sizes,
      old_starts[array] + size,
      array + 1,
      wall,
      limit,
    )
    arrangements.moved_and_run(old_starts, rival, old_sizes, array + 1, wall, old_sizes.size)
  } else {
    first = rival_first(block, shape, rival, array)
    offset = wall_end(block, shape, first)
    align = shape.items[array].align
    arrangements.packed_is_least(
      shape,
      rival,
      wanted,
      block.size,
      old_sizes,
      offset,
      first,
      array,
      rival[array],
    )
    shapes.multiples_are_apart(
      rounded_up(packed_end(shape, old_sizes, offset, first, array), align),
      rival[array],
      align,
    )
    end = end_from_wall(block, shape, array, size, first)
    arrangements.packed_is_least(
      shape,
      rival,
      wanted,
      block.size,
      old_sizes,
      end,
      array + 1,
      wall,
      limit,
    )
    arrangements.moved_and_run(old_starts, rival, old_sizes, first, wall, old_sizes.size)
  }
}

proof fn cheapest_moves_fewest(
  before: [u8],
  after: [u8],
  shape: Shape,
  array: Size,
  size: Int,
  plan: Plan,
) {
  spec old_starts = starts(before, shape)
  spec old_sizes = sizes(before, shape)

  require is_growth(before, shape, array, size), is_plan(before, shape, array, size, plan)
  require beats_staying(before, shape, array, size, plan)
  require every first in 0..array + 1 { beats_runs_from(before, shape, array, size, first, plan) }
  require every other in 0..shape.items.size {
    (plan.first else array + 1) <= other < plan.push.wall
      or starts(after, shape)[other] == old_starts[other]
  }

  claim is_cheapest_arrangement(before, after, shape, array, size)

  arrangements.moved_and_run(
    old_starts,
    starts(after, shape),
    old_sizes,
    plan.first else array + 1,
    plan.push.wall,
    old_sizes.size,
  )
  prove every rival: List<Int> {
    if is_arranged(shape, rival, old_sizes.with_item_at(array, size), before.size) {
      plan.bytes_moved <= arrangements.bytes_moved(old_starts, rival, old_sizes, old_sizes.size)
    }
  } by {
    plan_beats_rival(before, shape, array, size, plan, rival)
  }
}
