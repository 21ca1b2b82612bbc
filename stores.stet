// Finished records of one kind, which are found by number and kept in an order of their own.
//
// An edit never moves another record. It writes over the old record or after all the others, and
// the gaps that it leaves stay until the store is compacted. But a record at the store's end is
// replaced where it is.
//
// This file has the store itself, its lookups, and the edits of one record. Its parts have the
// calls that work on many.

part stores/compacting, stores/saving, stores/taking_back, stores/failures, stores/terms
part proofs/stores, proofs/tries

import ./finished
import ./headers { word_at }
import ./orders { Order, max_numbers }
import ./shapes { Shape, align_up, is_multiple, rounded_up }
import ./trailing { Finished, Layout, Record }

// A record's size isn't kept, since its header gives it. So each number takes 8 bytes in `starts`
// and 8 in `order`.
pub type Store<L: Layout> {
  bytes: List<u8>,
  starts: List<Size>,
  order: Order,

  // The total of the records' sizes, with each one rounded up to the shape's alignment.
  padded_total: Size,

  // Whether there has been any change but `add` since the store was made, loaded or compacted. If
  // not, the bytes are a plain list. An edit sets this even if it happens to leave no gap.
  is_edited: Bool,

  // Each record from this number on lies after all those with lower numbers, as it did when it was
  // added. Whatever moves a record raises this to the next number.
  stacked_from: Size,

  // The bytes of each record, in their order. `read` is proved to return these.
  records: ProofOnly<List<List<u8>>>,
}
  claim @starts.size == @order.given() and @records.size == @order.numbers.size
  claim are_finished(@records, L.shape)
  claim are_stored(@bytes, L.shape, @starts, @order.numbers, @records)
  claim @padded_total == padded_sum(@records, L.shape) <= rounded_up(@bytes.size, L.shape.align)
  claim if not @is_edited { @bytes == end_to_end(@records, L.shape) }
  claim @stacked_from <= @starts.size and are_stacked(@starts, @order, @stacked_from)

pub fn Store.new() -> Store<L> {
  claim result.next_number() == 0 and result.records.size == 0 and not result.is_edited
  claim never panics

  Store {
    bytes: [],
    starts: [],
    order: Order.new(),
    padded_total: 0,
    is_edited: false,
    stacked_from: 0,
    records: proof_only([]),
  }
}

// Returns how many records there are.
pub inline fn Store.count(self) -> Size {
  claim result == @numbers().size

  @order.count
}

// Returns the number that the next record will get.
pub inline fn Store.next_number(self) -> u32 { u32(@starts.size) }

pub inline fn Store.first(self) -> u32? {
  claim result == @numbers().first()

  @order.first()
}

pub inline fn Store.last(self) -> u32? {
  claim result == @numbers().last()

  @order.last()
}

// Returns the number of the record that comes before this one, or none if this is the first.
pub inline fn Store.before(self, number: Int) -> u32? fails NoRecord {
  claim succeeds == @has(number)
  claim if succeeds { result == @numbers().get(@place_of(number) - 1) }
  claim never panics

  @check_has_record(number)
  @order.before(number)
}

// Returns the number of the record that comes after this one, or none if this is the last.
pub inline fn Store.after(self, number: Int) -> u32? fails NoRecord {
  claim succeeds == @has(number)
  claim if succeeds { result == @numbers().get(@place_of(number) + 1) }
  claim never panics

  @check_has_record(number)
  @order.after(number)
}

// Returns a record without copying it. Its `start` is its offset in the store.
pub inline fn Store.read(self, number: Int) -> Finished<L> fails NoRecord {
  claim succeeds == @has(number)
  claim if succeeds {
    result.bytes == @record_of(number) and result.start == @start_of(number)
  }

  claim if succeeds {
    result.start % L.shape.align == 0 and appears_at(@bytes, result.bytes, result.start)
  }

  claim never panics

  @check_has_record(number)
  stored_at<L>(@bytes, @starts[number])
}

// Returns how many bytes the records take, with the gaps that edits have left.
pub inline fn Store.size(self) -> Size { @bytes.size }

// Adds a squeezed copy of a record, last in the order, and returns its number. Like every method
// that can fail, it changes nothing if it does.
pub fn Store.add(edit self, record: Record<L>) -> ignorable u32 fails OutOfNumbers {
  claim fails == ((old self).next_number() == 0xffff_ffff)
  claim if fails {
    identical(self, old self)
  } else {
    @was_added_to(old self, old @records.size, result, record) and @is_edited == old @is_edited
  }

  claim never panics

  @insert(record, before: none)
}

// Does the same, and puts it just before another record.
pub fn Store.add_before(edit self, number: Int, record: Record<L>) -> ignorable u32
    fails NoRecord | OutOfNumbers {
  claim if not (old self).has(number) {
    fails NoRecord(_)
  } else if (old self).next_number() == 0xffff_ffff {
    fails OutOfNumbers(_)
  } else {
    succeeds
  }

  claim if fails {
    identical(self, old self)
  } else {
    @was_added_to(old self, (old self).place_of(number), result, record)
  }

  claim never panics

  @check_has_record(number)
  @insert(record, before: u32(number))
}

fn Store.insert(edit self, record: Record<L>, before: u32?) -> u32 fails OutOfNumbers {
  proved require if before is some(other) { @has(other) }
  spec at = if before is some(other) { (old self).place_of(other) } else { old @records.size }
  claim fails == ((old self).next_number() == max_numbers)
  claim if fails {
    identical(self, old self)
  } else {
    @was_added_to(old self, at, result, record)
      and @is_edited == (old @is_edited or before is not none)
  }

  claim never panics

  proof starts_are_inside(@bytes, L.shape, @starts, @order, @records)
  number = @order.add(before) else fail OutOfNumbers {}
  start = record.finish(edit @bytes)
  @starts.push(start)
  proof stays_stacked(old @starts, old @order, @order, @stacked_from, start)
  @padded_total += padded(@bytes.size - start, L.shape)
  if before is not none { @is_edited = true }
  @records = proof_only(@records[..at] + [record.squeezed()] + @records[at..])
  proof {
    finished.squeezed_is_finished(record.raw_block(), L.shape)
    shapes.padding_is_relative(start, record.squeezed().size, L.shape.align)
  }

  number
}

// Puts a squeezed copy of a record in place of another, with the same number and place in the
// order. If the old one is at the store's end, the copy has its offset, and the store then ends
// with the copy. Otherwise it has that offset unless it's larger.
pub fn Store.replace(edit self, number: Int, record: Record<L>) fails NoRecord {
  spec at = (old self).place_of(number)
  claim succeeds == (old self).has(number)
  claim if fails {
    identical(self, old self)
  } else {
    @numbers() == (old self).numbers()
      and @next_number() == (old self).next_number()
      and @records == (old @records).with_item_at(at, record.squeezed())
      and @moved_only(old self, number)
  }

  claim if succeeds {
    if (old self).is_at_end(number) {
      @start_of(number) == (old self).start_of(number) and @ends_with(number)
    } else if record.squeezed().size <= (old self).record_of(number).size {
      @start_of(number) == (old self).start_of(number) and @size() == (old self).size()
    } else {
      @start_of(number) == rounded_up((old self).size(), L.shape.align) and @ends_with(number)
    }
  }

  claim never panics

  (old_size, new_size) = (@read(number).bytes.size, record.finished_size())
  start = @starts[number]
  if @has_only_padding_after(start + old_size) {
    proof record_at_end_lies_last(self, number)
    @bytes.truncate(start)
    record.finish(edit @bytes)
  } else if new_size <= old_size {
    record.finish_over(edit @bytes[start..])
  } else {
    @starts[number] = record.finish(edit @bytes)
    @stacked_from = @starts.size
  }

  @padded_total += padded(new_size, L.shape) - padded(old_size, L.shape)
  @is_edited = true
  @records = proof_only(@records.with_item_at(at, record.squeezed()))
  proof finished.squeezed_is_finished(record.raw_block(), L.shape)
  proof stored_records_fit(@bytes, L.shape, @starts, @order.numbers, @records, @bytes.size)
}

// Deletes a record. Its number is never given again.
pub fn Store.delete(edit self, number: Int) fails NoRecord {
  spec at = (old self).place_of(number)
  claim succeeds == (old self).has(number)
  claim if fails {
    identical(self, old self)
  } else {
    @numbers() == (old self).numbers().without(at)
      and @next_number() == (old self).next_number()
      and @records == (old @records).without(at)
      and @moved_only(old self, number)
  }

  claim never panics

  size = @read(number).bytes.size
  @order.remove(u32(number))
  @padded_total -= padded(size, L.shape)
  @is_edited = true
  @records = proof_only(@records.without(at))
}

inline fn Store.check_has_record(self, number: Int) fails NoRecord {
  if not @order.has(number) { fail NoRecord { number } }
}

// Whether a record that ends here is at the store's end. It needn't end the bytes, since taking
// back leaves the padding that came before the records that it cut off.
inline fn Store.has_only_padding_after(self, end: Size) -> Bool {
  @bytes.size <= padded(end, L.shape)
}

// Returns the record that a store's bytes have at one of its starts. This isn't a method, since
// `compact` needs it while the store is partly changed.
inline fn stored_at<L: Layout>(bytes: [u8], start: Size) -> Finished<L> {
  Finished<L>.at(bytes, start) catch _ { panic("a store holds only whole records") }
}

inline fn padded(size: Size, shape: Shape) -> Size { align_up(size, shape.align) }
