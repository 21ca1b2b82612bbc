// Lemmas about the bytes of a finished record.
part of finished

proof fn squeezed_sizes(block: [u8], shape: Shape, arrays: Size) {
  require headers.is_intact(block, shape), arrays <= shape.items.size
  decreases arrays
  claim squeezed_before(block, shape, arrays).size == stated_end(block, shape, arrays)

  if arrays == 0 { return }
  squeezed_sizes(block, shape, arrays - 1)
}

internal proof fn squeeze_one_more(block: [u8], shape: Shape, array: Size) {
  require headers.is_intact(block, shape), array < shape.items.size

  spec before = squeezed_before(block, shape, array)
  spec bytes = headers.contents(block, shape, array)
  spec padding = if bytes.size == 0 {
    0
  } else {
    rounded_up(before.size, shape.items[array].align) - before.size
  }

  claim bytes.size == headers.sizes(block, shape)[array]
  claim before.size == stated_end(block, shape, array)
  claim before.size + padding + bytes.size == stated_end(block, shape, array + 1)
  claim squeezed_before(block, shape, array + 1) == before + repeated_byte(0, padding) + bytes
}

proof fn squeezing_never_grows(block: [u8], shape: Shape) {
  require headers.is_intact(block, shape)
  claim squeezed(block, shape).size == stated_size(block, shape) <= block.size

  sizes = headers.sizes(block, shape)
  squeezed_sizes(block, shape, sizes.size)
  headers.tight_is_packed(block, shape, shape.counts_end(), 0, sizes.size)
  arrangements.packed_is_least(
    shape,
    headers.starts(block, shape),
    sizes,
    block.size,
    sizes,
    shape.counts_end(),
    0,
    sizes.size,
    block.size,
  )
}

proof fn later_arrays_only_add(block: [u8], shape: Shape, fewer: Size, more: Size) {
  require fewer <= more <= shape.items.size
  decreases more
  claim squeezed_before(block, shape, fewer).is_prefix_of(squeezed_before(block, shape, more))

  if fewer < more { later_arrays_only_add(block, shape, fewer, more - 1) }
}

// Bytes that begin with a squeezed record have its size, fields and counts, and each array is where
// those counts say.
internal proof fn squeezed_reads_back(block: [u8], bytes: [u8], shape: Shape, array: Size) {
  require headers.is_intact(block, shape),
    array < shape.items.size,
    squeezed(block, shape).is_prefix_of(bytes)

  spec items = headers.contents(block, shape, array)
  spec end = stated_end(bytes, shape, array + 1)
  claim stated_size(bytes, shape) == squeezed(block, shape).size <= max_size
  claim headers.same_fields(block, bytes, shape)
  claim headers.stated_count(bytes, shape, array) == headers.stated_count(block, shape, array)
  claim items.size == headers.array_size(bytes, shape, array)
  claim items.size <= end <= bytes.size and bytes[end - items.size..end] == items

  squeezing_never_grows(block, shape)
  later_arrays_only_add(block, shape, 0, shape.items.size)
  headers.counts_decide_sizes(block, bytes, shape, shape.counts_end())
  prove end == stated_end(block, shape, array + 1)
  later_arrays_only_add(block, shape, array + 1, shape.items.size)
}

internal proof fn squeezed_is_finished(block: [u8], shape: Shape) {
  require headers.is_intact(block, shape)

  spec record = squeezed(block, shape)
  claim is_finished(record, shape)

  squeezed_reads_back(block, record, shape, 0)
  later_arrays_only_add(block, shape, 0, shape.items.size)
  headers.counts_decide_sizes(block, record, shape, shape.counts_end())
  prove every array in 0..shape.items.size { is_zeros_before(record, shape, array) } by {
    later_arrays_only_add(block, shape, array + 1, shape.items.size)
    prove stated_end(record, shape, array) == stated_end(block, shape, array)
    prove stated_end(record, shape, array + 1) == stated_end(block, shape, array + 1)
    prove headers.array_size(record, shape, array) == headers.array_size(block, shape, array)
  }
}

// A whole record is found wherever it's stored at an aligned start.
internal proof fn whole_record_is_found(bytes: [u8], shape: Shape, start: Size, record: [u8]) {
  about holds_record(bytes, shape, start), appears_at(bytes, record, start)

  require is_whole(record, shape), appears_at(bytes, record, start)
  require shapes.is_multiple(start, shape.align)

  claim holds_record(bytes, shape, start) and stated_size(bytes[start..], shape) == record.size

  headers.counts_decide_sizes(record, bytes[start..], shape, shape.counts_end())
}

internal proof fn reopened_squeezes_alike(record: [u8], block: [u8], shape: Shape, arrays: Size) {
  require is_finished(record, shape), is_reopened(record, block, shape), arrays <= shape.items.size
  decreases arrays
  claim squeezed_before(block, shape, arrays) == record[..stated_end(record, shape, arrays)]

  headers.counts_decide_bytes(record, block, shape)
  if arrays == 0 { return }
  reopened_squeezes_alike(record, block, shape, arrays - 1)
}
