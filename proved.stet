// Rules about several calls, or about functions that lend a place and so can't have claims. Each is
// a function that makes the real calls. This file has no "pub module" line, so users can't import
// it.
import ./arrangements
import ./blocks { NeedsBlock }
import ./finished { Malformed }
import ./headers
import ./shapes { Shape }
import ./stores { NoRecord, NumberOutOfRange, OutOfNumbers, Store, Unloadable }
import ./trailing { Finished, Layout, Record, TooLarge }

// The arrays that a caller is lent are aligned, inside the block, and apart from the header and
// each other. They, the counts and the fields are the ones that the other claims speak of.
pub proof fn lookups_in_a_block(block: [u8], shape: Shape, array: Size, earlier: Size) {
  require array < shape.items.size, blocks.is_intact(block, shape)

  spec item = shape.items[array]
  spec offset = blocks.offset(block, shape, array)
  spec size = blocks.count(block, shape, array) * item.size
  claim offset % item.align == 0
  claim if size == 0 {
    offset == 0
  } else {
    shape.fields_size + 8 * shape.items.size <= offset <= block.size - size
  }

  claim if earlier < array and size > 0 {
    blocks.offset(block, shape, earlier)
        + blocks.count(block, shape, earlier) * shape.items[earlier].size
      <= offset
  }

  claim blocks.items(block, shape, array) == block[offset..offset + size]
  claim blocks.items(block, shape, array) == headers.contents(block, shape, array)
  claim blocks.count(block, shape, array) == headers.counts(block, shape)[array]
  claim blocks.fields(block, shape) == block[..shape.fields_size]

  prove offset == headers.starts(block, shape)[array] and size == headers.sizes(block, shape)[array]
  prove arrangements.is_placed(shape, array, offset, size, block.size)
}

// The same goes for a Record.
pub proof fn lookups_in_a_record<L: Layout>(record: Record<L>, array: L, at: Size) {
  require array.index() < L.shape.items.size

  spec item = L.shape.items[array.index()]
  claim blocks.is_intact(record.raw_block(), L.shape)
    and record.block_size() == record.raw_block().size
  claim record.fields() == blocks.fields(record.raw_block(), L.shape)
  claim record.offset(array) == blocks.offset(record.raw_block(), L.shape, array.index())
  claim record.offset(array) % item.align == 0
  claim record.count(array) == record.count_of(array)
  claim record.items(array) == record.bytes_of(array)
  claim if at < record.count(array) {
    (at + 1) * item.size <= record.bytes_of(array).size
      and record.item(array, at) == record.bytes_of(array)[at * item.size..(at + 1) * item.size]
  }
}

// Whatever a caller writes in an array, the record stays intact, and nothing else changes.
pub fn overwrite(edit block: [u8], shape: Shape, array: Size, items: [u8]) {
  require array < shape.items.size, blocks.is_intact(block, shape)
  claim headers.is_changed_to(
    old block,
    block,
    shape,
    array,
    headers.counts(old block, shape)[array],
    items,
  )

  blocks.items(edit block, shape, array).copy_from(items)
  proof headers.items_were_written(old block, block, shape, array)
}

// The same goes for the fields.
pub fn overwrite_fields(edit block: [u8], shape: Shape, fields: [u8]) {
  require blocks.is_intact(block, shape)
  claim blocks.is_intact(block, shape) and headers.same_counts(old block, block, shape)
  claim block[..shape.fields_size] == fields
  claim every array in 0..shape.items.size {
    headers.contents(block, shape, array) == headers.contents(old block, shape, array)
  }

  blocks.fields(edit block, shape).copy_from(fields)
}

// A block that's lengthened where it is, with any bytes, still holds the same record and needs the
// same room. So after NeedsBlock, `resize` succeeds once the block has the size that it asked for.
pub proof fn lengthen(block: [u8], longer: [u8], shape: Shape, array: Size, new_count: Int) {
  require array < shape.items.size, new_count >= 0, blocks.is_intact(block, shape)
  require block.is_prefix_of(longer), longer.size <= shapes.max_size

  claim blocks.is_intact(longer, shape) and headers.same_fields(block, longer, shape)
  claim headers.same_counts(block, longer, shape)
  claim headers.contents(longer, shape, array) == headers.contents(block, shape, array)
  claim headers.size_with_count(longer, shape, array, new_count)
    == headers.size_with_count(block, shape, array, new_count)

  headers.same_header(block, longer, shape)

  // The room that each one needs depends only on the sizes of its arrays.
  headers.size_with_count_is_packed(block, shape, array, new_count)
  headers.size_with_count_is_packed(longer, shape, array, new_count)
}

pub type Change =
  | resize(Int)
  | push(List<u8>)
  | extend(List<u8>)
  | insert(Size, List<u8>)
  | remove(Size)
  | truncate(Size)
  | clear

// No change to a Record panics, unless it has a negative count, items of the wrong size or a
// position that's out of range.
pub fn change_anything<L: Layout>(edit record: Record<L>, array: L, change: Change) fails TooLarge {
  require array.index() < L.shape.items.size
  claim never panics

  (size, count) = (L.shape.items[array.index()].size, record.count(array))
  match change {
    :resize(new_count) => if new_count >= 0 { record.resize(array, new_count) }
    :push(item) => if item.size == size { record.push(array, item) }
    :extend(items) => if items.size % size == 0 { record.extend(array, items) }
    :insert(at, items) => if at <= count and items.size % size == 0 {
      record.insert(array, at, items)
    }
    :remove(at) => if at < count { record.remove(array, at) }
    :truncate(max_count) => record.truncate(array, max_count)
    :clear => record.clear()
  }
}

// Nor does looking anything up in a Record, or finishing it.
pub fn look_up_in_record<L: Layout>(record: Record<L>, array: L, at: Size, edit bytes: List<u8>) {
  require array.index() < L.shape.items.size
  claim never panics

  _ = record.fields()
  offset = record.offset(array)
  count = record.count(array)
  prove offset + count * L.shape.items[array.index()].size <= record.block_size()
  _ = record.items(array)
  if at < count { _ = record.item(array, at) }
  record.finish(edit bytes)
}

// Nothing but the fields and the items reaches a finished record, so equal records have equal
// bytes, whatever else is in their blocks and however those are arranged.
pub proof fn equal_records_squeeze_alike(a: [u8], b: [u8], shape: Shape) {
  require blocks.is_intact(a, shape), blocks.is_intact(b, shape)
  require headers.same_fields(a, b, shape), headers.counts(a, shape) == headers.counts(b, shape)
  require every array in 0..shape.items.size {
    headers.contents(a, shape, array) == headers.contents(b, shape, array)
  }

  claim finished.squeezed(a, shape) == finished.squeezed(b, shape)

  headers.counts_decide_bytes(a, b, shape)
}

// A squeezed record is accepted, and reads back as it was written, whatever is stored around it.
pub fn squeeze_then_read(
  block: [u8],
  edit bytes: [u8],
  shape: Shape,
  start: Size,
  array: Size,
) -> Bool fails NeedsBlock | Malformed {
  require array < shape.items.size,
    blocks.is_intact(block, shape),
    start <= bytes.size,
    start % shape.align == 0
  claim fails NeedsBlock(_) or (succeeds and result)

  size = finished.squeeze(block, edit bytes[start..], shape)
  proof finished.squeezed_reads_back(block, bytes[start..], shape, array)
  record = finished.record_at(bytes, shape, start)
  record.size == size and reads_as(record, block, shape, array)
}

fn reads_as(record: [u8], block: [u8], shape: Shape, array: Size) -> Bool {
  proved require array < shape.items.size,
    headers.is_intact(block, shape),
    record == finished.squeezed(block, shape)
  claim result

  proof finished.squeezed_reads_back(block, record, shape, array)

  // allow(slow-guard): this function is never run.
  items = finished.items(record, shape, array)
  finished.fields(record, shape) == blocks.fields(block, shape)
    and finished.count(record, shape, array) == blocks.count(block, shape, array)
    and items == blocks.items(block, shape, array)
}

// The same goes for a Record's `finish`. Each array's items are at the offset that's reported for
// it, which is aligned in the list of records.
pub fn finish_then_read<L: Layout>(
  record: Record<L>,
  edit bytes: List<u8>,
  later: [u8],
  array: L,
) -> Bool fails Malformed {
  require array.index() < L.shape.items.size
  claim succeeds and result

  start = record.finish(edit bytes)
  bytes.extend(later)
  proof finished.squeezed_reads_back(record.raw_block(), bytes[start..], L.shape, array.index())
  found = Finished<L>.at(bytes, start)
  proof finished.squeezed_reads_back(record.raw_block(), found.bytes, L.shape, array.index())
  offset = found.offset(array)

  found.fields() == record.fields()
    and found.count(array) == record.count(array)
    and found.items(array) == record.items(array)
    and found.bytes[offset..][..record.items(array).size] == record.items(array)
    and (offset == 0) == (record.count(array) == 0)
    and (found.start + offset) % L.shape.items[array.index()].align == 0
}

// Reopening a finished record and finishing it again gives the same fields and items.
pub fn reopen_then_finish<L: Layout>(
  original: Finished<L>,
  edit record: Record<L>,
  edit bytes: List<u8>,
  array: L,
) -> Bool fails TooLarge | Malformed {
  require array.index() < L.shape.items.size
  claim fails TooLarge(_) or (succeeds and result)

  record.reopen(original)
  start = record.finish(edit bytes)
  proof finished.squeezed_reads_back(record.raw_block(), bytes[start..], L.shape, array.index())
  again = Finished<L>.at(bytes, start)

  again.fields() == original.fields()
    and again.count(array) == original.count(array)
    and again.items(array) == original.items(array)
}

// Whatever the bytes are, a record is either refused, or every lookup in it is safe.
pub fn look_up_anything(bytes: [u8], shape: Shape, start: Size, array: Size) fails Malformed {
  require array < shape.items.size
  claim never panics
  claim terminates

  record = finished.record_at(bytes, shape, start)
  prove finished.is_whole(record, shape)
  prove shape.finished_header_size() <= record.size
  _ = finished.fields(record, shape)
  _ = finished.count(record, shape, array)
  offset = finished.offset(record, shape, array)
  prove offset + headers.array_size(record, shape, array) <= record.size

  // allow(slow-guard): this function is never run.
  _ = finished.items(record, shape, array)
}

// The same goes for any Finished, as long as its Layout gives the position of one of its arrays.
pub fn look_up_in_finished<L: Layout>(record: Finished<L>, array: L, at: Size) {
  require array.index() < L.shape.items.size
  claim never panics

  _ = record.fields()
  offset = record.offset(array)
  prove offset + headers.array_size(record.bytes, L.shape, array.index()) <= record.bytes.size
  count = record.count(array)
  prove count * L.shape.items[array.index()].size <= record.bytes.size
  _ = record.items(array)
  if at < count { _ = record.item(array, at) }
}

// Walking through any bytes never panics, and comes to an end.
pub fn walk_anything<L: Layout>(bytes: [u8]) fails Malformed {
  claim never panics
  claim terminates

  Finished<L>.each(bytes, _ => {})
}

// Walking visits the record at 0 and then each one after it, once and in order. It only succeeds if
// it gets to the end of the bytes, and only fails where there's no record.
pub fn walk_in_order<L: Layout>(bytes: [u8]) -> Bool {
  claim result

  var next = 0, is_in_order = true
  Finished<L>.each(bytes, record => {
    is_in_order =
      is_in_order and record.start == next and record.bytes == Finished<L>.at(bytes, next).bytes
    next = shapes.align_up(next + record.bytes.size, L.shape.align)
  }) catch _ {
    return is_in_order and next < bytes.size and not is_record<L>(bytes, next)
  }

  is_in_order and next >= bytes.size
}

fn is_record<L: Layout>(bytes: [u8], start: Size) -> Bool {
  _ = Finished<L>.at(bytes, start) catch _ { return false }
  true
}

// What a store saves is accepted, and has the same records, numbers, order and next number.
pub fn save_then_load<L: Layout>(store: Store<L>) -> Store<L> fails Unloadable {
  claim succeeds and result.agrees_with(store)

  saved = store.save()
  loaded = Store<L>.load(saved)
  proof stores.saved_form_is_unambiguous(loaded, saved, store, saved)
  loaded
}

// Stores that agree in those four save the same bytes, whatever their history.
pub fn equal_stores_save_alike<L: Layout>(a: Store<L>, b: Store<L>) -> Bool {
  claim result == a.agrees_with(b)

  (saved_a, saved_b) = (a.save(), b.save())
  proof if a.agrees_with(b) { stores.saved_form_is_unique(a, saved_a, b, saved_b) }
  proof if saved_a == saved_b { stores.saved_form_is_unambiguous(a, saved_a, b, saved_b) }
  saved_a == saved_b
}

// Saved bytes are refused if they're cut short anywhere, or have anything after their end.
pub fn load_wrong_length<L: Layout>(store: Store<L>, size: Size, extra: [u8]) -> Bool {
  claim result

  saved = store.save()
  if size == saved.size or size > saved.size + extra.size { return true }
  longer = copy saved + extra
  changed = longer[..size]
  loaded = Store<L>.load(changed) catch _ { return true }
  proof if size < saved.size {
    stores.saved_form_is_unambiguous(loaded, changed, store, saved)
  } else {
    stores.saved_form_is_unambiguous(store, saved, loaded, changed)
  }

  false
}

pub type StoreChange =
  | add
  | add_before(Int)
  | replace(Int)
  | delete(Int)
  | take_back(Int)
  | compact
  | save_and_load

// Unless it's deleted, taken back or replaced, a record reads the same after any change, whether or
// not that was refused. It also stays ahead of any other record that it was ahead of.
pub fn change_other_records<L: Layout>(
  edit store: Store<L>,
  change: StoreChange,
  record: Record<L>,
  number: Int,
  later: Int,
) fails NoRecord | NumberOutOfRange | OutOfNumbers | Unloadable {
  spec before = old store
  spec is_taken_back = change is :take_back(from) and 0 <= from <= number
  claim if is_taken_back { not store.has(number) }
  claim if before.has(number) and change != :delete(number) and not is_taken_back {
    store.has(number)
      and store.record_of(number)
        == if change == :replace(number) { record.squeezed() } else { before.record_of(number) }
  }

  claim if store.has(number) and store.has(later) and before.has(number) and before.has(later) {
    (store.place_of(number) < store.place_of(later))
      == (before.place_of(number) < before.place_of(later))
  }

  // A number that was deleted or taken back never names a record again.
  claim if number < before.next_number() and not before.has(number) { not store.has(number) }
  claim store.next_number() >= before.next_number()

  match change {
    :add => store.add(record)
    :add_before(other) => store.add_before(other, record)
    :replace(other) => store.replace(other, record)
    :delete(other) => store.delete(other)
    :take_back(from) => store.take_back(from)
    :compact => store.compact()
    :save_and_load => store = save_then_load(store)
  }
}

// However often the record at a store's end is replaced, the store ends with just the last
// replacement, at the same offset, and no other record changes.
pub fn replace_at_end<L: Layout>(edit store: Store<L>, number: Int, records: [Record<L>])
    fails NoRecord {
  proved require store.is_at_end(number)
  spec before = old store
  claim succeeds and store.numbers() == before.numbers()
  claim if records.last() is some(last) {
    store.record_of(number) == last.squeezed()
      and store.size() == before.start_of(number) + last.squeezed().size
  }

  claim every other: Int {
    if before.has(other) {
      store.start_of(other) == before.start_of(other)
        and (other == number or store.record_of(other) == before.record_of(other))
    }
  }

  for done, record in records {
    invariant store.is_at_end(number) and store.numbers() == before.numbers()
    invariant if done > 0 {
      store.record_of(number) == records[done - 1].squeezed()
        and store.size() == before.start_of(number) + records[done - 1].squeezed().size
    }

    invariant every other: Int {
      if before.has(other) {
        store.start_of(other) == before.start_of(other)
          and (other == number or store.record_of(other) == before.record_of(other))
      }
    }

    store.replace(number, record)
  }
}

pub type TryStep<L: Layout> = add(Record<L>) | add_before(Int, Record<L>) | take_back(Int)

// Takes a step, and carries on if it's refused.
fn take_step<L: Layout>(edit store: Store<L>, step: TryStep<L>) {
  spec before = old store
  claim identical(store, before) or match step {
    :add(record) => store.was_added_to(before, before.count(), before.next_number(), record)
    :add_before(number, record) =>
      store.was_added_to(before, before.place_of(number), before.next_number(), record)
    :take_back(from) => store.was_taken_back_from(before, from)
  }

  match step {
    :add(record) => {
      _ = store.add(record) catch _ { return }
    }
    :add_before(number, record) => {
      _ = store.add_before(number, record) catch _ { return }
    }
    :take_back(from) => {
      _ = store.take_back(from) catch _ { return }
    }
  }
}

// If records have only been added and taken back since a number was given, taking back from it ends
// the store where the oldest removed record started. Returns the store from just before that call.
pub fn bytes_come_back<L: Layout>(edit store: Store<L>, steps: [TryStep<L>]) -> Store<L>
    fails NumberOutOfRange {
  claim succeeds
  claim if succeeds {
    oldest = result.oldest_from((old store).next_number())
    if result.has(oldest) { store.size() == result.start_of(oldest) }
  }

  from = store.next_number()
  for step in steps {
    // Neither kind of step moves a record, so those that were added stay after all the others.
    invariant store.is_stacked_from(from)

    take_step(edit store, step)
  }

  before = copy store
  store.take_back(from)
  before
}

// A try that only adds records, with any other tries inside it, leaves the records, their order and
// their offsets as they were. All that it adds to the size is the padding before its first record.
pub fn try_and_take_back<L: Layout>(edit store: Store<L>, steps: [TryStep<L>])
    fails NumberOutOfRange {
  spec before = old store
  claim succeeds and store.numbers() == before.numbers()
  claim every number: Int {
    if before.has(number) {
      store.record_of(number) == before.record_of(number)
        and store.start_of(number) == before.start_of(number)
    }
  }

  claim store.size()
    == if store.next_number() == before.next_number() {
      before.size()
    } else {
      shapes.rounded_up(before.size(), L.shape.align)
    }

  from = store.next_number()
  proof stores.try_begins(store)
  for step in steps {
    invariant store.is_trying(before)

    if step is :take_back(inner) and inner < from { continue }  // That wouldn't be inside the try.
    spec earlier = store
    take_step(edit store, step)
    proof if not identical(store, earlier) {
      match step {
        :add(record) => stores.try_adds(before, earlier, store, earlier.count(), record)
        :add_before(number, record) =>
          stores.try_adds(before, earlier, store, earlier.place_of(number), record)
        :take_back(inner) => stores.try_takes_back(before, earlier, store, inner)
      }
    }
  }

  spec tried = store
  store.take_back(from)
  proof stores.try_takes_back(before, tried, store, from)
}

// Once such a try has added a record, no later ones change how many bytes the records take.
pub fn repeat_tries<L: Layout>(
  edit store: Store<L>,
  first: [TryStep<L>],
  later: [List<TryStep<L>>],
) -> Bool fails NumberOutOfRange {
  claim succeeds and result

  from = store.next_number()
  try_and_take_back(edit store, first)
  if store.next_number() == from { return true }

  size = store.size()
  for steps in later {
    // The size is now aligned, so a try has no padding to add.
    invariant store.size() == size

    try_and_take_back(edit store, steps)
  }

  store.size() == size
}

// The try that README.md shows, which proved.tests compares with this one. Unless it pays, it
// leaves none of its records behind, whichever step fails.
pub fn try_inlining<L: Layout>(
  edit store: Store<L>,
  call: u32,
  body: [u32],
  max_bytes: Size,
) -> Bool {
  claim (succeeds and result) or has_same_records(store, old store)

  (from, old_size) = (store.next_number(), store.size())
  proof stores.try_begins(store)
  var record = Record<L>.new()
  {
    for number in body {
      invariant store.is_trying(old store)

      record.reopen(store.read(number))
      spec earlier = store
      store.add_before(call, record)
      proof stores.try_adds(old store, earlier, store, earlier.place_of(call), record)
    }

    if store.size() - old_size <= max_bytes {
      store.delete(call)  // This comes last, since it couldn't be taken back.
      return true
    }
  } catch problem {
    store.take_back(from)  // A failure doesn't undo the steps before it.
    fail problem
  }

  store.take_back(from)  // The records, their order and their offsets are as they were.
  false
}

// Whether two stores have the same records, under the same numbers, in the same order and at the
// same offsets.
spec fn has_same_records<L: Layout>(store: Store<L>, before: Store<L>) -> Bool {
  store.numbers() == before.numbers() and every number: Int {
    if before.has(number) {
      store.record_of(number) == before.record_of(number)
        and store.start_of(number) == before.start_of(number)
    }
  }
}

// Adding at the end of a compact store gives the list that finishing the record onto its list
// would. So a store's list is always the one that finishing each record in turn gives.
pub fn add_like_finish<L: Layout>(edit store: Store<L>, record: Record<L>) -> Bool
    fails OutOfNumbers | stores.NotCompacted {
  claim fails OutOfNumbers(_) or (succeeds and result)

  store.compact()
  var list = store.as_list().list()
  record.finish(edit list)
  store.add(record)
  store.as_list() == list and store.compacted_size() == list.size and store.size() == list.size
}

// Each record in a store, even one that was loaded, has just the bytes that finishing it gives.
pub fn reopen_from_store<L: Layout>(store: Store<L>, number: Int, edit record: Record<L>)
    fails NoRecord | TooLarge {
  claim if succeeds { record.squeezed() == store.record_of(number) }

  stored = store.read(number)
  record.reopen(stored)
  proof finished.reopened_squeezes_alike(
    stored.bytes,
    record.raw_block(),
    L.shape,
    L.shape.items.size,
  )
}
