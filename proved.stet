// Rules about several calls, or about functions that lend a place and so can't have claims. Each is
// a function that makes the real calls. This file has no "pub module" line, so users can't import
// it.
import ./finished { Malformed }
import ./headers
import ./shapes { Shape }
import ./trailing { Finished, Layout }

// Whatever the bytes are, a record is either refused, or every lookup in it is safe.
pub fn look_up_anything(bytes: [u8], shape: Shape, start: Size, array: Size) fails Malformed {
  require array < shape.items.size
  claim never panics
  claim terminates

  record = finished.record_at(bytes, shape, start)
  prove finished.is_whole(record, shape)
  prove shape.finished_header_size() <= record.size
  _ = finished.fields(record, shape)
  _ = finished.count(record, shape, array)
  offset = finished.offset(record, shape, array)
  prove offset + headers.array_size(record, shape, array) <= record.size

  // allow(slow-guard): this function is never run.
  _ = finished.items(record, shape, array)
}

// The same goes for any Finished, as long as its Layout gives the position of one of its arrays.
pub fn look_up_in_finished<L: Layout>(record: Finished<L>, array: L, at: Size) {
  require array.index() < L.shape.items.size
  claim never panics

  _ = record.fields()
  offset = record.offset(array)
  prove offset + headers.array_size(record.bytes, L.shape, array.index()) <= record.bytes.size
  count = record.count(array)
  prove count * L.shape.items[array.index()].size <= record.bytes.size
  _ = record.items(array)
  if at < count { _ = record.item(array, at) }
}

// Walking through any bytes never panics, and comes to an end.
pub fn walk_anything<L: Layout>(bytes: [u8]) fails Malformed {
  claim never panics
  claim terminates

  Finished<L>.each(bytes, _ => {})
}
