const byte = Item { size: 1, align: 1 }
const word = Item { size: 4, align: 4 }
const pointer = Item { size: 8, align: 8 }
const node = Shape.new([word, pointer, byte], fields_size: 2, fields_align: 2)

test "each array is padded to its own alignment" {
  expect node.finished_size([1, 1, 3]) == 16 + 4 + 4 + 8 + 3
  expect node.finished_size([2, 1, 3]) == 16 + 8 + 8 + 3
  expect node.block_size([1, 1, 3]) == 28 + 4 + 8 + 3
}

test "an empty array needs no padding" {
  expect node.finished_size([0, 0, 0]) == 16
  expect node.finished_size([1, 0, 3]) == 16 + 4 + 3
  expect node.block_size([0, 0, 0]) == node.header_size()
}

test "a record is as aligned as its strictest part" {
  expect node.align == 8
  expect Shape.new([byte]).align == 4
  expect Shape.new([pointer], fields_size: 16, fields_align: 16).align == 16
}

test "that holds for every alignment that an item or the fields can have" {
  align = u32(1) << each(2..32)
  strict = Item { size: align, align }
  expect Shape.new([byte, strict, word]).align == align
  expect Shape.new([byte], fields_align: align).align == align
}

test "the largest record is accepted, and one more byte is refused" {
  expect node.block_size([0, 0, max_size - 28]) == max_size
  expect node.block_size([0, 0, max_size - 27]) fails TooLarge {}
  expect node.finished_size([0, 0, max_size - 16]) == max_size
  expect node.finished_size([0, 0, max_size - 15]) fails TooLarge {}
}

test "a count is refused if its size would wrap around to a small number" {
  count = each(1 << 29, 1 << 32, 1 << 61, Int.max_value())
  expect node.block_size([0, count, 0]) fails TooLarge {}
}

test "a sum, its padding or a huge item can overflow too" {
  expect node.block_size([1 << 29, 1 << 28, 0]) fails TooLarge {}
  expect Shape.new([byte, pointer]).block_size([max_size - 17, 1]) fails TooLarge {}
  expect Shape.new([Item { size: max_size, align: 1 }]).block_size([max_size]) fails TooLarge {}
}
