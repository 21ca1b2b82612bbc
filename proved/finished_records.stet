// Rules about finishing a record, and about reading finished ones from any bytes.
part of proved

// Nothing but the fields and the items reaches a finished record, so equal records have equal
// bytes, whatever else is in their blocks and however those are arranged.
pub proof fn equal_records_squeeze_alike(a: [u8], b: [u8], shape: Shape) {
  require blocks.is_intact(a, shape), blocks.is_intact(b, shape)
  require headers.same_fields(a, b, shape), headers.counts(a, shape) == headers.counts(b, shape)
  require every array in 0..shape.items.size {
    headers.contents(a, shape, array) == headers.contents(b, shape, array)
  }

  claim finished.squeezed(a, shape) == finished.squeezed(b, shape)

  headers.counts_decide_bytes(a, b, shape)
}

// A squeezed record is accepted, and reads back as it was written, whatever is stored around it.
pub fn squeeze_then_read(
  block: [u8],
  edit bytes: [u8],
  shape: Shape,
  start: Size,
  array: Size,
) -> Bool fails NeedsBlock | Malformed {
  require array < shape.items.size,
    blocks.is_intact(block, shape),
    start <= bytes.size,
    start % shape.align == 0
  claim fails NeedsBlock(_) or (succeeds and result)

  size = finished.squeeze(block, edit bytes[start..], shape)
  proof finished.squeezed_reads_back(block, bytes[start..], shape, array)
  record = finished.record_at(bytes, shape, start)
  record.size == size and reads_as(record, block, shape, array)
}

fn reads_as(record: [u8], block: [u8], shape: Shape, array: Size) -> Bool {
  proved require array < shape.items.size,
    headers.is_intact(block, shape),
    record == finished.squeezed(block, shape)
  claim result

  proof finished.squeezed_reads_back(block, record, shape, array)

  // allow(slow-guard): this function is never run.
  items = finished.items(record, shape, array)
  finished.fields(record, shape) == blocks.fields(block, shape)
    and finished.count(record, shape, array) == blocks.count(block, shape, array)
    and items == blocks.items(block, shape, array)
}

// The same goes for a Record's `finish`. Each array's items are at the offset that's reported for
// it, which is aligned in the list of records.
pub fn finish_then_read<L: Layout>(
  record: Record<L>,
  edit bytes: List<u8>,
  later: [u8],
  array: L,
) -> Bool fails Malformed {
  require array.index() < L.shape.items.size
  claim succeeds and result

  start = record.finish(edit bytes)
  bytes.extend(later)
  proof finished.squeezed_reads_back(record.raw_block(), bytes[start..], L.shape, array.index())
  found = Finished<L>.at(bytes, start)
  proof finished.squeezed_reads_back(record.raw_block(), found.bytes, L.shape, array.index())
  offset = found.offset(array)

  found.fields() == record.fields()
    and found.count(array) == record.count(array)
    and found.items(array) == record.items(array)
    and found.bytes[offset..][..record.items(array).size] == record.items(array)
    and (offset == 0) == (record.count(array) == 0)
    and (found.start + offset) % L.shape.items[array.index()].align == 0
}

// Whatever the bytes are, a record is either refused, or every lookup in it is safe.
pub fn look_up_anything(bytes: [u8], shape: Shape, start: Size, array: Size) fails Malformed {
  require array < shape.items.size
  claim never panics
  claim terminates

  record = finished.record_at(bytes, shape, start)
  prove finished.is_whole(record, shape)
  prove shape.finished_header_size() <= record.size
  _ = finished.fields(record, shape)
  _ = finished.count(record, shape, array)
  offset = finished.offset(record, shape, array)
  prove offset + headers.array_size(record, shape, array) <= record.size

  // allow(slow-guard): this function is never run.
  _ = finished.items(record, shape, array)
}

// The same goes for any Finished, as long as its Layout gives the position of one of its arrays.
pub fn look_up_in_finished<L: Layout>(record: Finished<L>, array: L, at: Size) {
  require array.index() < L.shape.items.size
  claim never panics

  _ = record.fields()
  offset = record.offset(array)
  prove offset + headers.array_size(record.bytes, L.shape, array.index()) <= record.bytes.size
  count = record.count(array)
  prove count * L.shape.items[array.index()].size <= record.bytes.size
  _ = record.items(array)
  if at < count { _ = record.item(array, at) }
}

// Walking through any bytes never panics, and comes to an end.
pub fn walk_anything<L: Layout>(bytes: [u8]) fails Malformed {
  claim never panics
  claim terminates

  Finished<L>.each(bytes, _ => {})
}

// Walking visits the record at 0 and then each one after it, once and in order. It only succeeds if
// it gets to the end of the bytes, and only fails where there's no record.
pub fn walk_in_order<L: Layout>(bytes: [u8]) -> Bool {
  claim result

  var next = 0, is_in_order = true
  Finished<L>.each(bytes, record => {
    is_in_order =
      is_in_order and record.start == next and record.bytes == Finished<L>.at(bytes, next).bytes
    next = shapes.align_up(next + record.bytes.size, L.shape.align)
  }) catch _ {
    return is_in_order and next < bytes.size and not is_record<L>(bytes, next)
  }

  is_in_order and next >= bytes.size
}

fn is_record<L: Layout>(bytes: [u8], start: Size) -> Bool {
  _ = Finished<L>.at(bytes, start) catch _ { return false }
  true
}
