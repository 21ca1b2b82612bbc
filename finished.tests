import ./model { FieldsSize, Kind, Kinds, Model, items_around }

const node = Shape.new([Kind.word.item, Kind.pointer.item, Kind.byte.item], fields_size: 2)

// Two bytes of fields, three counts, a word, padding, a pointer and two bytes.
const sample: List<u8> = concat([
  "op\0\0",
  u32(1).le_bytes(),
  u32(1).le_bytes(),
  u32(2).le_bytes(),
  "word\0\0\0\0pointer!ab",
])

test "the arrays are found from the counts" {
  record = record_at(sample, node, 0)
  expect fields(record, node) == "op"
  expect [0, 1, 2].map(array => offset(record, node, array)) == [16, 24, 32]
  expect items(record, node, 1) == "pointer!" and items(record, node, 2) == "ab"
}

test "an item can be changed where it's stored" {
  var bytes = sample + sample
  edit record = record_at(edit bytes, node, 0)
  items(edit record, node, 0).copy_from("WORD")
  expect bytes[16..20] == "WORD" and bytes[20..] == sample[20..] + sample
}

test "a record that's cut short anywhere is refused" {
  expect record_at(sample[..each(0..sample.size)], node, 0) fails :cut_short
}

test "a start that's misaligned or past the end is refused" {
  expect record_at(sample, node, 4) fails :misaligned
  expect record_at(sample, node, each(32, 40, 1 << 56)) fails :cut_short
}

test "counts that would wrap around to a small size are refused" {
  var bytes = copy sample
  bytes.store_le32(8, each((1 << 29) + 1, 0xffff_ffff))
  expect record_at(bytes, node, 0) fails :too_large
}

data Resize { pick: u8, count: u8 }

test "a squeezed record has only its header, its items and the padding that they need" (
  kinds: Kinds,
  fields_size: FieldsSize,
  steps: List<Resize>,
) {
  shape = Shape.new(kinds.map(kind => kind.item), fields_size)
  var block = List.filled(16_384, u8(0xee)), model = Model.new(shape)
  blocks.init(edit block, shape)
  model.fields = model.fresh_bytes(fields_size)
  blocks.fields(edit block, shape).copy_from(model.fields)
  for step in steps {
    (array, new_count) = (Int(step.pick) % kinds.size, Int(step.count) % 20)
    blocks.resize(edit block, shape, array, new_count)
    model.arrays[array] = model.fresh_bytes(new_count * kinds[array].item.size)
    blocks.items(edit block, shape, array).copy_from(model.arrays[array])
  }

  expected = model.finished_bytes()
  size = expected.size
  var target = List.filled(size + 1, u8(0xee))
  expect squeeze(block, edit target[..size - 1], shape) fails NeedsBlock { size }
  expect target.all(byte => byte == 0xee)
  expect squeeze(block, edit target, shape) == size and target == expected + [0xee]
  expect shape.finished_size(List.filled_by(kinds.size, array => model.count(array))) == size

  record = record_at(target, shape, 0)
  expect record == expected and fields(record, shape) == model.fields
  for array, kind in kinds {
    expect items(record, shape, array) == model.arrays[array]
    expect count(record, shape, array) == model.count(array)
    expect offset(record, shape, array) == model.finished_offset(array)
    expect offset(record, shape, array) % kind.item.align == 0
  }
}

test "a squeezed record keeps large alignments, and can only start at a multiple of the largest" {
  align = each(32, 64, 4096)
  shape = Shape.new(items_around(u32(align)))
  var block = List.filled(8 * align, u8(0xee)), model = Model.new(shape)
  blocks.init(edit block, shape)
  for array, item in shape.items {
    blocks.resize(edit block, shape, array, 1)
    model.arrays[array] = model.fresh_bytes(item.size)
    blocks.items(edit block, shape, array).copy_from(model.arrays[array])
  }

  var stored = List.filled(9 * align, u8(0xee))
  _ = squeeze(block, edit stored[align..], shape)
  record = record_at(stored, shape, align)
  expect record == model.finished_bytes()
  expect shape.items.size.all_below(array => items(record, shape, array) == model.arrays[array])
  expect record_at(stored, shape, align / 2) fails :misaligned
}

test "stray bytes between the fields and the counts don't reach a squeezed record" {
  var block = [u8(0); 28], stored = [u8(0xee); 16]
  blocks.init(edit block, node)
  block[..4].copy_from("op!!")
  expect blocks.is_intact(block, node)
  expect squeeze(block, edit stored, node) == 16
  expect stored[..4] == "op\0\0"
}

test "a record reopens into any block that it fits, and squeezes to the same bytes again" (
  kinds: Kinds,
  fields_size: FieldsSize,
  steps: List<Resize>,
  extra_room: u8,
) {
  shape = Shape.new(kinds.map(kind => kind.item), fields_size)
  var model = Model.new(shape)
  model.fields = model.fresh_bytes(fields_size)
  for step in steps {
    array = Int(step.pick) % kinds.size
    model.arrays[array] = model.fresh_bytes(Int(step.count) % 20 * kinds[array].item.size)
  }

  (record, size) = (model.finished_bytes(), model.smallest_block())
  var block = List.filled(size + extra_room, u8(0xee))
  expect reopen(record, edit block[..size - 1], shape) fails NeedsBlock { size }
  expect block.all(byte => byte == 0xee)

  reopen(record, edit block, shape)
  offsets = List.filled_by(kinds.size, array => blocks.offset(block, shape, array))
  expect model.allows(offsets, block.size) and blocks.fields(block, shape) == model.fields
  expect kinds.size.all_below(array => blocks.items(block, shape, array) == model.arrays[array])

  var again = List.filled(record.size, u8(0xee))
  expect squeeze(block, edit again, shape) == record.size and again == record
}

test "stray bytes in a finished record's padding are gone once it's reopened and squeezed" {
  var dirty = copy sample, block = [u8(0); 64], again = [u8(0); 34]
  dirty[each(2, 3, 20, 23)] = '!'
  reopen(record_at(dirty, node, 0), edit block, node)
  expect squeeze(block, edit again, node) == 34 and again[..] == sample
}

test "each array of a reopened record gets some of the spare room" {
  var block = [u8(0); 1000]
  reopen(sample, edit block, node)
  before = [0, 1, 2].map(array => blocks.offset(block, node, array))
  for array in 0..3 { blocks.resize(edit block, node, array, 10) }
  expect [0, 1, 2].map(array => blocks.offset(block, node, array)) == before
}
