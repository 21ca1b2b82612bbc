import random
import ./model { FieldsSize, Kind, Kinds, Model, items_around }

const node = shape_of([:word, :pointer, :byte], 2)

fn shape_of(kinds: [Kind], fields_size: u32 = 0) -> Shape {
  Shape.new(kinds.map(kind => kind.item), fields_size)
}

// The block starts out dirty, as one from an arena would.
fn new_block(shape: Shape, room: Size) -> List<u8> {
  var block = List.filled(shape.header_size() + room, u8(0xee))
  init(edit block, shape)
  block
}

fn offsets(block: [u8], shape: Shape) -> List<Size> {
  List.filled_by(shape.items.size, array => offset(block, shape, array))
}

fn matches(block: [u8], shape: Shape, model: Model) -> Bool {
  model.allows(offsets(block, shape), block.size)
    and fields(block, shape) == model.fields
    and shape.items.size.all_below(array => {
      items(block, shape, array) == model.arrays[array]
        and count(block, shape, array) == model.count(array)
    })
}

fn overwrite(edit block: [u8], shape: Shape, edit model: Model, array: Size) {
  model.arrays[array] = model.fresh_bytes(model.arrays[array].size)
  items(edit block, shape, array).copy_from(model.arrays[array])
  model.fields = model.fresh_bytes(model.fields.size)
  fields(edit block, shape).copy_from(model.fields)
}

test "a block has to hold the header" {
  var block = [u8(0); 28]
  expect init(edit block[..27], node) fails NeedsBlock { size: 28 }
  expect init(edit block, node) succeeds
}

test "an array borrows all of the room that its neighbors aren't using" {
  var block = new_block(node, 36)
  for array in 0..3 { resize(edit block, node, array, 1) }
  items(edit block, node, 1).store_le64(0, 0x1122_3344_5566_7788)
  items(edit block, node, 2)[0] = 'x'

  resize(edit block, node, 0, 5)
  resize(edit block, node, 2, 8)
  expect offsets(block, node) == [28, 48, 56]
  expect items(block, node, 1).load_le64(0) == 0x1122_3344_5566_7788
  expect items(block, node, 2) == ['x', 0, 0, 0, 0, 0, 0, 0]
  expect resize(edit block, node, 2, 9) fails NeedsBlock { size: 65 }
}

test "a count that overflows is refused before anything moves" {
  var block = new_block(node, 36)
  for array in 0..3 { resize(edit block, node, array, 1) }
  before = copy block

  (array, new_count) =
    each((1, 1 << 29), (1, 1 << 61), (2, max_size - 39), (2, (1 << 32) + 1), (0, Int.max_value()))
  expect resize(edit block, node, array, new_count) fails TooLarge {}
  expect resize(edit block, node, 2, max_size - 40) fails NeedsBlock { size: max_size }
  expect block == before
}

test "a block that's cut short, or whose header is overwritten, isn't intact" {
  var block = new_block(node, 36)
  resize(edit block, node, 0, 5)
  resize(edit block, node, 1, 2)
  expect is_intact(block, node) and offsets(block, node) == [28, 48, 0]
  expect not is_intact(block[..each(0, 27, 63)], node)

  // The counts are at 4, 8 and 12, and the starts at 16, 20 and 24.
  (at, value) = each((4, 6), (4, 0), (8, max_size), (12, 1), (16, 24), (20, 52), (20, 0), (24, 64))
  block.store_le32(at, u32(value))
  expect not is_intact(block, node)
}

type Count = u8 where it <= 12
data Resize { pick: u8, count: Count }

test "arrays stay aligned and whole, and are refused only if they can't fit" (
  kinds: Kinds,
  fields_size: FieldsSize,
  room: u8,
  steps: List<Resize>,
) {
  shape = shape_of(kinds, fields_size)
  var block = new_block(shape, room), model = Model.new(shape)
  for step in steps {
    array = Int(step.pick) % kinds.size
    var wanted = copy model
    wanted.resize(array, step.count)

    if wanted.smallest_block() > block.size {
      before = copy block
      expect resize(edit block, shape, array, step.count) fails NeedsBlock {
        size: wanted.smallest_block(),
      }

      expect block == before
    } else {
      resize(edit block, shape, array, step.count)
      model = wanted
      expect matches(block, shape, model)
      overwrite(edit block, shape, edit model, array)
    }
  }
}

fn sizes(block: [u8], shape: Shape) -> List<Size> {
  List.filled_by(shape.items.size, array => items(block, shape, array).size)
}

// Resizes an array, and returns the number of bytes whose array now has another offset.
fn bytes_moved_by_resize(edit block: [u8], shape: Shape, array: Size, new_count: Int) -> Int {
  (old_offsets, old_sizes) = (offsets(block, shape), sizes(block, shape))
  resize(edit block, shape, array, new_count)

  var moved = 0
  for other, size in sizes(block, shape) {
    if offset(block, shape, other) != old_offsets[other] { moved += min(size, old_sizes[other]) }
  }

  moved
}

// Takes a step in both, and returns whether it ended as it should and moved the least that it
// could.
fn takes_best_step(
  edit block: [u8],
  shape: Shape,
  edit model: Model,
  array: Size,
  new_count: Int,
) -> Bool {
  var wanted = copy model
  wanted.resize(array, new_count)
  least = wanted.least_moving(offsets(block, shape), sizes(block, shape), block.size)
  moved = bytes_moved_by_resize(edit block, shape, array, new_count) catch _ {
    return least is none and matches(block, shape, model)
  }

  model = wanted
  if not matches(block, shape, model) { return false }
  overwrite(edit block, shape, edit model, array)
  least == moved
}

// Puts arrays wherever the test says, as a start and a count for each.
fn arranged(shape: Shape, block_size: Size, places: [(Int, Int)]) -> List<u8> {
  var block = new_block(shape, block_size - shape.header_size())
  for array, (start, size) in places {
    headers.set_start(edit block, shape, array, start)
    headers.set_count(edit block, shape, array, u32(size))
  }

  block
}

test "a small array moves itself instead of pushing a large one" {
  shape = shape_of([:byte, :byte, :byte])
  var block = arranged(shape, 100, [(24, 10), (40, 2), (42, 50)])
  expect bytes_moved_by_resize(edit block, shape, 1, 3) == 2
}

test "a large array pushes a small one instead of moving itself" {
  shape = shape_of([:byte, :byte, :byte])
  var block = arranged(shape, 100, [(24, 10), (40, 50), (90, 2)])
  expect bytes_moved_by_resize(edit block, shape, 1, 51) == 2
}

test "an array borrows from both sides, and leaves the far ones alone" {
  shape = shape_of([:byte, :byte, :byte, :byte, :byte])
  var block = arranged(shape, 100, [(44, 20), (66, 1), (67, 1), (68, 1), (71, 20)])
  expect bytes_moved_by_resize(edit block, shape, 2, 5) == 3
  expect offsets(block, shape) == [44, 64, 65, 70, 71]
}

test "no arrangement would have moved fewer bytes" (kinds: Kinds, room: u8, steps: List<Resize>) {
  shape = shape_of(kinds)
  var block = new_block(shape, room), model = Model.new(shape)
  for step in steps {
    expect takes_best_step(edit block, shape, edit model, Int(step.pick) % kinds.size, step.count)
  }
}

// Generated lists are short, and seldom crowd a block for long.
test "the same holds through long runs in a crowded block" {
  set_time_limit(120s)
  var rng = random.new(each(0..40))
  kinds = List.filled_by(2 + rng.below(6), _ => Kind.all[rng.below(Kind.all.size)])
  shape = shape_of(kinds, u32(rng.below(10)))
  var block = new_block(shape, 40 + rng.below(160)), model = Model.new(shape)
  for _ in 0..500 {
    array = rng.below(kinds.size)
    now = model.count(array)
    new_count = if rng.below(4) == 0 { rng.below(now + 1) } else { now + 1 + rng.below(3) }
    expect takes_best_step(edit block, shape, edit model, array, new_count)
  }
}

test "the same holds for large alignments" {
  set_time_limit(120s)
  align = each(32, 64, 256)
  var rng = random.new(each(0..4))
  shape = Shape.new(items_around(u32(align)), u32(rng.below(10)))
  var block = new_block(shape, 8 * align + rng.below(4 * align)), model = Model.new(shape)
  for _ in 0..100 {
    array = rng.below(shape.items.size)
    now = model.count(array)
    new_count = if rng.below(3) == 0 { rng.below(now + 1) } else { now + 1 }
    expect takes_best_step(edit block, shape, edit model, array, new_count)
  }
}

test "an array that's pushed to the right keeps a large alignment" {
  align = each(32, 64, 4096)
  shape = Shape.new([Kind.byte.item, Item { size: u32(align), align: u32(align) }])
  var block = arranged(shape, 4 * align - 1, [(16, align - 16), (align, 1)])
  resize(edit block, shape, 0, align - 15)
  expect offsets(block, shape) == [16, 2 * align]
}

test "arrays that grow in turn don't move each other every time" {
  var block = new_block(node, 13 * 5000 + 4), moved = 0
  for new_count in 1..=5000 {
    for array in 0..3 {
      moved += bytes_moved_by_resize(edit block, node, array, new_count)
    }
  }

  // Packing them tight after each slide would move every byte thousands of times.
  expect moved < 50 * block.size
}

test "a block that's lengthened to the size that was asked for is enough" {
  var block = new_block(node, 16), model = Model.new(node)
  for array in 0..3 {
    expect takes_best_step(edit block, node, edit model, array, 1)
  }

  expect resize(edit block, node, 0, 2) fails NeedsBlock { size: 49 }
  block.grow_to(49, 0xee)
  expect takes_best_step(edit block, node, edit model, 0, 2) and model.count(0) == 2
}

data Move { resize: Resize, extra_room: u8 }

test "a record moves to any block that it fits, and to no smaller one" (
  kinds: Kinds,
  fields_size: FieldsSize,
  moves: List<Move>,
) {
  shape = shape_of(kinds, fields_size)
  var block = new_block(shape, 0), model = Model.new(shape)
  for move in moves {
    (array, new_count) = (Int(move.resize.pick) % kinds.size, move.resize.count)
    model.resize(array, new_count)
    size = model.smallest_block()
    var target = List.filled(size + move.extra_room, u8(0xee))

    expect resize_into(block, edit target[..size - 1], shape, array, new_count) fails NeedsBlock {
      size,
    }

    expect resize_into(block, edit target, shape, array, 1 << 32) fails TooLarge {}
    expect target.all(byte => byte == 0xee)

    resize_into(block, edit target, shape, array, new_count)
    block = target
    expect matches(block, shape, model)
    overwrite(edit block, shape, edit model, array)
  }
}

test "a record keeps large alignments when it moves to another block" {
  align = each(32, 64, 4096)
  shape = Shape.new(items_around(u32(align)), 3)
  extra_room = each(0, 48, 9 * align + 16)
  var block = new_block(shape, 0), model = Model.new(shape)
  for array in [4, 0, 1, 3, 2, 0] {
    model.resize(array, model.count(array) + 1)
    var target = List.filled(model.smallest_block() + extra_room, u8(0xee))
    resize_into(block, edit target, shape, array, model.count(array))
    block = target
    expect matches(block, shape, model)
    overwrite(edit block, shape, edit model, array)
  }
}

// Adds an item as a Record would, doubling the block if it has to. Returns the bytes that moved.
fn bytes_moved_by_push(edit block: List<u8>, shape: Shape, array: Size) -> Int {
  new_count = count(block, shape, array) + 1
  bytes_moved_by_resize(edit block, shape, array, new_count) catch NeedsBlock(asked) {
    var larger = List.filled(larger_block_size(block.size, asked.size), u8(0))
    resize_into(block, edit larger, shape, array, new_count)
    moved = sizes(block, shape).sum()
    block = larger
    moved
  }
}

test "two arrays that grow in turn seldom move, though six short ones come before them" {
  shape = shape_of(List.filled(8, Kind.pointer))
  var block = new_block(shape, 64), moved = 0
  for array in 0..6 { resize(edit block, shape, array, 1) }
  for step in 0..20_000 {
    moved += bytes_moved_by_push(edit block, shape, 6 + step % 2)
  }

  expect moved / sizes(block, shape).sum() < 50
}

test "whichever arrays grow, at any steady rates, each byte moves only a few times" {
  set_time_limit(120s)
  var rng = random.new(each(0..40))
  kinds = List.filled_by(2 + rng.below(15), _ => Kind.all[rng.below(Kind.all.size)])
  var turns: List<Size> = [rng.below(kinds.size)]
  for array in 0..kinds.size {
    if rng.below(2) == 0 { turns.grow_by(1 + rng.below(4), array) }
  }

  shape = shape_of(kinds)
  var block = new_block(shape, 64), moved = 0
  for array in 0..kinds.size { moved += bytes_moved_by_push(edit block, shape, array) }
  for step in 0..10_000 {
    moved += bytes_moved_by_push(edit block, shape, turns[step % turns.size])
  }

  expect moved / sizes(block, shape).sum() < 20
}
