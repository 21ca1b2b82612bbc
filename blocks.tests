import ./model { FieldsSize, Kind, Kinds, Model }

const node = shape_of([:word, :pointer, :byte], 2)

fn shape_of(kinds: [Kind], fields_size: u32 = 0) -> Shape {
  Shape.new(kinds.map(kind => kind.item), fields_size)
}

// The block starts out dirty, as one from an arena would.
fn new_block(shape: Shape, room: Size) -> List<u8> {
  var block = List.filled(shape.header_size() + room, u8(0xee))
  init(edit block, shape)
  block
}

fn offsets(block: [u8], shape: Shape) -> List<Size> {
  List.filled_by(shape.items.size, array => offset(block, shape, array))
}

fn matches(block: [u8], shape: Shape, model: Model) -> Bool {
  model.allows(offsets(block, shape), block.size)
    and fields(block, shape) == model.fields
    and shape.items.size.all_below(array => {
      items(block, shape, array) == model.arrays[array]
        and count(block, shape, array) == model.count(array)
    })
}

fn overwrite(edit block: [u8], shape: Shape, edit model: Model, array: Size) {
  model.arrays[array] = model.fresh_bytes(model.arrays[array].size)
  items(edit block, shape, array).copy_from(model.arrays[array])
  model.fields = model.fresh_bytes(model.fields.size)
  fields(edit block, shape).copy_from(model.fields)
}

test "a block has to hold the header" {
  var block = [u8(0); 28]
  expect init(edit block[..27], node) fails NeedsBlock { size: 28 }
  expect init(edit block, node) succeeds
}

test "an array borrows all of the room that its neighbors aren't using" {
  var block = new_block(node, 36)
  for array in 0..3 { resize(edit block, node, array, 1) }
  items(edit block, node, 1).store_le64(0, 0x1122_3344_5566_7788)
  items(edit block, node, 2)[0] = 'x'

  resize(edit block, node, 0, 5)
  resize(edit block, node, 2, 8)
  expect offsets(block, node) == [28, 48, 56]
  expect items(block, node, 1).load_le64(0) == 0x1122_3344_5566_7788
  expect items(block, node, 2) == ['x', 0, 0, 0, 0, 0, 0, 0]
  expect resize(edit block, node, 2, 9) fails NeedsBlock { size: 65 }
}

test "a count that overflows is refused before anything moves" {
  var block = new_block(node, 36)
  for array in 0..3 { resize(edit block, node, array, 1) }
  before = copy block

  (array, new_count) =
    each((1, 1 << 29), (1, 1 << 61), (2, max_size - 39), (2, (1 << 32) + 1), (0, Int.max_value()))
  expect resize(edit block, node, array, new_count) fails TooLarge {}
  expect resize(edit block, node, 2, max_size - 40) fails NeedsBlock { size: max_size }
  expect block == before
}

test "a block that's cut short, or whose header is overwritten, isn't intact" {
  var block = new_block(node, 36)
  resize(edit block, node, 0, 5)
  resize(edit block, node, 1, 2)
  expect is_intact(block, node) and offsets(block, node) == [28, 48, 0]
  expect not is_intact(block[..each(0, 27, 63)], node)

  // The counts are at 4, 8 and 12, and the starts at 16, 20 and 24.
  (at, value) = each((4, 6), (4, 0), (8, max_size), (12, 1), (16, 24), (20, 52), (20, 0), (24, 64))
  block.store_le32(at, u32(value))
  expect not is_intact(block, node)
}

type Count = u8 where it <= 12
data Resize { pick: u8, count: Count }

test "arrays stay aligned and whole, and are refused only if they can't fit" (
  kinds: Kinds,
  fields_size: FieldsSize,
  room: u8,
  steps: List<Resize>,
) {
  shape = shape_of(kinds, fields_size)
  var block = new_block(shape, room), model = Model.new(shape)
  for step in steps {
    array = Int(step.pick) % kinds.size
    var wanted = copy model
    wanted.resize(array, step.count)

    if wanted.smallest_block() > block.size {
      before = copy block
      expect resize(edit block, shape, array, step.count) fails NeedsBlock {
        size: wanted.smallest_block(),
      }

      expect block == before
    } else {
      resize(edit block, shape, array, step.count)
      model = wanted
      expect matches(block, shape, model)
      overwrite(edit block, shape, edit model, array)
    }
  }
}
