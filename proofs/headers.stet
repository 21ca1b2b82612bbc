// Lemmas about reading and writing headers.
part of headers

// Two records whose counts have the same bytes take the same room.
internal proof fn counts_decide_sizes(a: [u8], b: [u8], shape: Shape, offset: Int) {
  spec end = rounded_up(shape.fields_size, 4) + 4 * shape.items.size

  require end <= a.size, end <= b.size
  require every at in rounded_up(shape.fields_size, 4)..end { a[at] == b[at] }

  claim every array in 0..shape.items.size {
    stated_count(a, shape, array) == stated_count(b, shape, array)
  }

  claim every stop in 0..shape.items.size + 1 {
    tight_end(a, shape, offset, 0, stop) == tight_end(b, shape, offset, 0, stop)
  }
}

// A count can only be written in one way.
internal proof fn counts_decide_bytes(a: [u8], b: [u8], shape: Shape) {
  spec first = rounded_up(shape.fields_size, 4)

  require shape.counts_end() <= min(a.size, b.size), counts(a, shape) == counts(b, shape)

  claim every at in first..shape.counts_end() { a[at] == b[at] } by {
    array = (at - first) / 4
    prove counts(a, shape)[array] == counts(b, shape)[array]
  }
}

internal proof fn same_header(a: [u8], b: [u8], shape: Shape) {
  require shape.header_end() <= min(a.size, b.size)
  require every at in shape.fields_size..shape.header_end() { a[at] == b[at] }
  claim same_counts(a, b, shape) and starts(a, shape) == starts(b, shape)
}

internal proof fn size_with_count_is_packed(
  block: [u8],
  shape: Shape,
  array: Size,
  new_count: Int,
) {
  require array < shape.items.size, new_count >= 0

  spec wanted = sizes(block, shape).with_item_at(array, new_count * shape.items[array].size)
  claim size_with_count(block, shape, array, new_count)
    == packed_end(shape, wanted, shape.header_end(), 0, shape.items.size)

  prove every stop in 0..array + 1 {
    tight_end(block, shape, shape.header_end(), 0, stop)
      == packed_end(shape, wanted, shape.header_end(), 0, stop)
  }

  spec end = packed_end(shape, wanted, shape.header_end(), 0, array + 1)
  prove every stop in array + 1..shape.items.size + 1 {
    tight_end(block, shape, end, array + 1, stop)
      == packed_end(shape, wanted, shape.header_end(), 0, stop)
  }
}

internal proof fn tight_is_packed(block: [u8], shape: Shape, offset: Int, first: Int, stop: Int) {
  claim tight_end(block, shape, offset, first, stop)
    == packed_end(shape, sizes(block, shape), offset, first, stop)
}

// Writing to one array's bytes changes nothing else.
internal proof fn items_were_written(before: [u8], after: [u8], shape: Shape, array: Size) {
  require is_intact(before, shape), array < shape.items.size

  spec from = starts(before, shape)[array]
  spec to = from + sizes(before, shape)[array]

  require same_outside(before, after, from, to)

  claim is_changed_to(
    before,
    after,
    shape,
    array,
    stated_count(before, shape, array),
    after[from..to],
  )
  claim starts(after, shape) == starts(before, shape)

  same_header(before, after, shape)
}

// A record that's intact is no smaller than the size that its counts need.
internal proof fn resized_record_fits(
  before: [u8],
  after: [u8],
  shape: Shape,
  array: Size,
  new_count: Int,
) {
  require array < shape.items.size, new_count >= 0, is_intact(after, shape)
  require counts(after, shape) == counts(before, shape).with_item_at(array, new_count)
  claim size_with_count(before, shape, array, new_count) <= after.size

  wanted = sizes(before, shape).with_item_at(array, new_count * shape.items[array].size)
  prove every other in 0..wanted.size { wanted[other] == sizes(after, shape)[other] }

  size_with_count_is_packed(before, shape, array, new_count)
  arrangements.packed_is_least(
    shape,
    starts(after, shape),
    sizes(after, shape),
    after.size,
    wanted,
    shape.header_end(),
    0,
    wanted.size,
    after.size,
  )
}

// Once an array has room, it grows by having bytes written after it and its count set.
internal proof fn room_was_filled(
  before: [u8],
  roomy: [u8],
  after: [u8],
  shape: Shape,
  array: Size,
  new_count: Int,
  added: [u8],
) {
  require array < shape.items.size, added.size > 0

  spec size = sizes(before, shape)[array] + added.size
  spec end = starts(roomy, shape)[array] + sizes(before, shape)[array]

  require has_room(before, roomy, shape, array, size), after.size == roomy.size
  require counts(after, shape) == counts(roomy, shape).with_item_at(array, new_count)
  require sizes(after, shape) == sizes(roomy, shape).with_item_at(array, size)
  require starts(after, shape) == starts(roomy, shape)
  require every at in 0..after.size {
    shape.fields_size <= at < shape.header_end()
      or after[at] == if end <= at < end + added.size { added[at - end] } else { roomy[at] }
  }

  claim is_changed_to(
    before,
    after,
    shape,
    array,
    new_count,
    contents(before, shape, array) + added,
  )
}

// A caller may write anything in the fields and the arrays. The functions that lend them can't have
// steps, so this applies by itself.
internal proof fn only_the_header_matters(before: [u8], after: [u8], shape: Shape) {
  about is_intact(before, shape), is_intact(after, shape)

  require is_intact(before, shape), before.size == after.size
  require every at in shape.fields_size..shape.header_end() { before[at] == after[at] }

  claim is_intact(after, shape)

  same_header(before, after, shape)
}
