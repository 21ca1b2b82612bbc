// Finished records of one kind, which are found by number and kept in an order of their own.
//
// An edit never moves another record. It writes over the old record or after all the others, and
// the gaps that it leaves stay until the store is compacted. But a record at the store's end is
// replaced where it is, and records that are taken back while they're still after all the others
// are cut off at once.

part saving, proofs/stores, proofs/tries

import ./finished
import ./headers { word_at }
import ./orders { Order, max_numbers }
import ./shapes { Shape, align_up, is_multiple, rounded_up }
import ./trailing { Finished, Layout, Record }

// No record has this number, because it was deleted or taken back, or the number was never given.
pub data NoRecord { number: Int }

NoRecord is Shown {
  fn text(self) -> Text { "no record has the number {@number}" }
}

// A store was asked to take back from a number that's below 0, or above its next one.
pub data NumberOutOfRange { number: Int }

NumberOutOfRange is Shown {
  fn text(self) -> Text {
    "can't take back from {@number}, which isn't from 0 to the next number"
  }
}

pub data OutOfNumbers {}

OutOfNumbers is Shown {
  fn text(self) -> Text { "a store can't give out more than {max_numbers} numbers" }
}

// The store has been edited, so its bytes may have old records in them, or be out of order.
pub data NotCompacted {}

NotCompacted is Shown {
  fn text(self) -> Text {
    "a store that has been edited must be compacted to be read as a list"
  }
}

// A record's size isn't kept, since its header gives it. So each number takes 8 bytes in `starts`
// and 8 in `order`.
pub type Store<L: Layout> {
  bytes: List<u8>,
  starts: List<Size>,
  order: Order,

  // The total of the records' sizes, with each one rounded up to the shape's alignment.
  padded_total: Size,
  is_compact: Bool,

  // Each record from this number on lies after all those with lower numbers, as it did when it was
  // added. Whatever moves a record raises this to the next number.
  stacked_from: Size,

  // The bytes of each record, in their order. `read` is proved to return these.
  records: ProofOnly<List<List<u8>>>,
}
  claim @starts.size == @order.given() and @records.size == @order.numbers.size
  claim are_finished(@records, L.shape)
  claim are_stored(@bytes, L.shape, @starts, @order.numbers, @records)
  claim @padded_total == padded_sum(@records, L.shape) <= rounded_up(@bytes.size, L.shape.align)
  claim if @is_compact { @bytes == end_to_end(@records, L.shape) }
  claim @stacked_from <= @starts.size and are_stacked(@starts, @order, @stacked_from)

pub fn Store.new() -> Store<L> {
  claim result.next_number() == 0 and result.records.size == 0 and result.is_compact
  claim never panics

  Store {
    bytes: [],
    starts: [],
    order: Order.new(),
    padded_total: 0,
    is_compact: true,
    stacked_from: 0,
    records: proof_only([]),
  }
}

// Returns how many records there are.
pub inline fn Store.count(self) -> Size {
  claim result == @numbers().size

  @order.count
}

// Returns the number that the next record will get.
pub inline fn Store.next_number(self) -> u32 { u32(@starts.size) }

pub inline fn Store.first(self) -> u32? {
  claim result == @numbers().first()

  @order.first()
}

pub inline fn Store.last(self) -> u32? {
  claim result == @numbers().last()

  @order.last()
}

// Returns the number of the record that comes before this one, or none if this is the first.
pub inline fn Store.before(self, number: Int) -> u32? fails NoRecord {
  claim succeeds == @has(number)
  claim if succeeds { result == @numbers().get(@place_of(number) - 1) }
  claim never panics

  @check(number)
  @order.before(number)
}

// Returns the number of the record that comes after this one, or none if this is the last.
pub inline fn Store.after(self, number: Int) -> u32? fails NoRecord {
  claim succeeds == @has(number)
  claim if succeeds { result == @numbers().get(@place_of(number) + 1) }
  claim never panics

  @check(number)
  @order.after(number)
}

// Returns a record without copying it. Its `start` is its offset in the store.
pub inline fn Store.read(self, number: Int) -> Finished<L> fails NoRecord {
  claim succeeds == @has(number)
  claim if succeeds {
    result.bytes == @record_of(number) and result.start == @start_of(number)
  }

  claim if succeeds {
    result.start % L.shape.align == 0 and appears_at(@bytes, result.bytes, result.start)
  }

  claim never panics

  @check(number)
  @record(number)
}

// Returns how many bytes the records take, with the gaps that edits have left.
pub inline fn Store.size(self) -> Size { @bytes.size }

// Returns how many bytes they'd take once compacted. That can be a little more than `size`, since
// only the last record needs no padding after it.
pub fn Store.compacted_size(self) -> Size {
  claim result == @list().size
  claim never panics

  last = @order.last() else return 0
  proof end_to_end_size(@records, L.shape)
  size = @record(last).bytes.size
  @padded_total - padded(size, L.shape) + size
}

// Returns the records as a plain list, for `Finished.each`. After any change but `add`, that needs
// a call of `compact`.
pub inline fn Store.as_list(self) -> [u8] fails NotCompacted {
  claim succeeds == @is_compact
  claim if succeeds { result == @list() }

  if not @is_compact { fail NotCompacted {} }
  @bytes
}

// Adds a squeezed copy of a record, last in the order, and returns its number. Like every method
// that can fail, it changes nothing if it does.
pub fn Store.add(edit self, record: Record<L>) -> ignorable u32 fails OutOfNumbers {
  claim fails == ((old self).next_number() == 0xffff_ffff)
  claim if fails {
    identical(self, old self)
  } else {
    @was_added_to(old self, old @records.size, result, record) and @is_compact == old @is_compact
  }

  claim never panics

  @insert(record, before: none)
}

// Does the same, and puts it just before another record.
pub fn Store.add_before(edit self, number: Int, record: Record<L>) -> ignorable u32
    fails NoRecord | OutOfNumbers {
  claim if not (old self).has(number) {
    fails NoRecord(_)
  } else if (old self).next_number() == 0xffff_ffff {
    fails OutOfNumbers(_)
  } else {
    succeeds
  }

  claim if fails {
    identical(self, old self)
  } else {
    @was_added_to(old self, (old self).place_of(number), result, record)
  }

  claim never panics

  @check(number)
  @insert(record, before: u32(number))
}

fn Store.insert(edit self, record: Record<L>, before: u32?) -> u32 fails OutOfNumbers {
  proved require if before is some(other) { @has(other) }
  spec at = if before is some(other) { (old self).place_of(other) } else { old @records.size }
  claim fails == ((old self).next_number() == max_numbers)
  claim if fails {
    identical(self, old self)
  } else {
    @was_added_to(old self, at, result, record)
      and @is_compact == (old @is_compact and before is none)
  }

  claim never panics

  proof starts_are_inside(@bytes, L.shape, @starts, @order, @records)
  number = @order.add(before) else fail OutOfNumbers {}
  start = record.finish(edit @bytes)
  @starts.push(start)
  proof stays_stacked(old @starts, old @order, @order, @stacked_from, start)
  @padded_total += padded(@bytes.size - start, L.shape)
  if before is not none { @is_compact = false }
  @records = proof_only(@records[..at] + [record.squeezed()] + @records[at..])
  proof {
    finished.squeezed_is_finished(record.raw_block(), L.shape)
    shapes.padding_is_relative(start, record.squeezed().size, L.shape.align)
  }

  number
}

// Puts a squeezed copy of a record in place of another, with the same number and place in the
// order. If the old one is at the store's end, the copy has its offset, and the store then ends
// with the copy. Otherwise it has that offset unless it's larger.
pub fn Store.replace(edit self, number: Int, record: Record<L>) fails NoRecord {
  spec at = (old self).place_of(number)
  claim succeeds == (old self).has(number)
  claim if fails {
    identical(self, old self)
  } else {
    @numbers() == (old self).numbers()
      and @next_number() == (old self).next_number()
      and @records == (old @records).with_item_at(at, record.squeezed())
      and @moved_only(old self, number)
  }

  claim if succeeds {
    if (old self).is_at_end(number) {
      @start_of(number) == (old self).start_of(number) and @ends_with(number)
    } else if record.squeezed().size <= (old self).record_of(number).size {
      @start_of(number) == (old self).start_of(number) and @size() == (old self).size()
    } else {
      @start_of(number) == rounded_up((old self).size(), L.shape.align) and @ends_with(number)
    }
  }

  claim never panics

  (old_size, new_size) = (@read(number).bytes.size, record.finished_size())
  start = @starts[number]
  if @bytes.size <= padded(start + old_size, L.shape) {
    proof record_at_end_lies_last(self, number)
    @bytes.truncate(start)
    record.finish(edit @bytes)
  } else if new_size <= old_size {
    record.finish_over(edit @bytes[start..])
  } else {
    @starts[number] = record.finish(edit @bytes)
    @stacked_from = @starts.size
  }

  @padded_total += padded(new_size, L.shape) - padded(old_size, L.shape)
  @is_compact = false
  @records = proof_only(@records.with_item_at(at, record.squeezed()))
  proof finished.squeezed_is_finished(record.raw_block(), L.shape)
  proof stored_records_fit(@bytes, L.shape, @starts, @order.numbers, @records, @bytes.size)
}

// Deletes a record. Its number is never given again.
pub fn Store.delete(edit self, number: Int) fails NoRecord {
  spec at = (old self).place_of(number)
  claim succeeds == (old self).has(number)
  claim if fails {
    identical(self, old self)
  } else {
    @numbers() == (old self).numbers().without(at)
      and @next_number() == (old self).next_number()
      and @records == (old @records).without(at)
      and @moved_only(old self, number)
  }

  claim never panics

  size = @read(number).bytes.size
  @order.remove(u32(number))
  @padded_total -= padded(size, L.shape)
  @is_compact = false
  @records = proof_only(@records.without(at))
}

// Deletes each record that has this number or a higher one, and returns how many there were. Their
// numbers are never given again. If records have only been added and taken back since the number
// was given, the store then ends where the oldest of them started.
pub fn Store.take_back(edit self, from: Int) -> ignorable Size fails NumberOutOfRange {
  claim succeeds == (0 <= from <= (old self).next_number())
  claim if fails or result == 0 { identical(self, old self) } else { not @is_compact }
  claim if succeeds {
    @was_taken_back_from(old self, from)
      and result == (old self).numbers().count(number => number >= from)
  }

  claim never panics
  claim terminates

  if not 0 <= from <= @next_number() { fail NumberOutOfRange { number: from } }

  old_count = @count()
  spec var lowest = Int(@next_number())
  while @order.highest() is some(number) and number >= from {
    invariant from <= lowest and @was_taken_back_from(old self, lowest)
    invariant if @count() == old_count { identical(self, old self) } else { not @is_compact }

    // Each pass removes a record, so none is spent on a number that's already gone.
    decreases @count()

    proof gone_numbers_are_skipped(old self, self, lowest, number + 1)
    proof one_number_fewer((old self).numbers(), number, @place_of(number))
    @take_back_newest(number)
    spec lowest = number
  }

  proof gone_numbers_are_skipped(old self, self, lowest, from)
  proof split_by_number((old self).numbers(), from)
  old_count - @count()
}

// Deletes the record that has the highest number. If it's stacked, nothing lies after it, so its
// bytes are cut off.
fn Store.take_back_newest(edit self, number: Int) {
  proved require @has(number),
    every later: Int {
      if later > number { not @has(later) }
    }

  spec at = (old self).place_of(number)
  claim @numbers() == (old self).numbers().without(at) and @records == (old @records).without(at)
  claim every other: Int { @has(other) == (other != number and (old self).has(other)) }
  claim every other: Int {
    if @has(other) { @record_of(other) == (old self).record_of(other) }
  }

  claim @starts == old @starts and @stacked_from == old @stacked_from and not @is_compact
  claim @size() <= (old self).size()
  claim if number >= @stacked_from { @size() == (old self).start_of(number) }
  claim never panics

  proof if number >= @stacked_from { newest_lies_last(self, number) }

  @delete(number) catch _ { panic("the number names a record") }
  if number < @stacked_from { return }

  prove every place, other in @order.numbers {
    @starts[other] + @records[place].size <= @starts[number]
  }

  proof stored_records_fit(@bytes, L.shape, @starts, @order.numbers, @records, @starts[number])
  @bytes.truncate(@starts[number])
}

// Closes the gaps, and puts the records' bytes in their order. It copies them to a new list, and
// frees the old one.
pub fn Store.compact(edit self) {
  claim @is_compact and @bytes == (old self).list() and @agrees_with(old self)
  claim never panics
  claim terminates

  if @is_compact { return }

  var list = List<u8>(), next = @order.first()
  list.reserve_exact(@compacted_size())
  spec var done = 0
  while next is some(number) {
    invariant 0 <= done <= @records.size and next == @order.numbers.get(done)
    invariant list == end_to_end(@records[..done], L.shape) and @starts.size == old @starts.size
    invariant are_stored(list, L.shape, @starts, @order.numbers[..done], @records[..done])
    invariant every at in done..@records.size {
      @starts[@order.numbers[at]] == (old @starts)[@order.numbers[at]]
    }

    decreases @records.size - done

    proof finished.whole_record_is_found(@bytes, L.shape, @starts[number], @records[done])
    record = stored_at(@bytes, L.shape, @starts[number])
    prove record == @records[done]
    list.grow_to(padded(list.size, L.shape), 0)
    @starts[number] = list.size
    list.extend(record)
    next = @order.after(number)
    proof one_more_record(@records, L.shape, done)
    spec done += 1
  }

  proof end_to_end_size(@records, L.shape)
  @bytes = list
  @is_compact = true
  @stacked_from = @starts.size
}

inline fn Store.check(self, number: Int) fails NoRecord {
  if not @order.has(number) { fail NoRecord { number } }
}

inline fn Store.record(self, number: Int) -> Finished<L> {
  require @order.has(number)
  claim result.bytes == @record_of(number) and result.start == @start_of(number)
  claim never panics

  proof finished.whole_record_is_found(@bytes, L.shape, @starts[number], @record_of(number))
  Finished<L>.at(@bytes, @starts[number]) catch _ { panic("a store holds only whole records") }
}

inline fn stored_at(bytes: [u8], shape: Shape, start: Size) -> [u8] {
  from bytes

  finished.record_at(bytes, shape, start) catch _ { panic("a store holds only whole records") }
}

inline fn padded(size: Size, shape: Shape) -> Size { align_up(size, shape.align) }

// The claims are written in these terms.

internal spec fn Store.numbers(self) -> [u32] { @order.numbers }

internal spec fn Store.has(self, number: Int) -> Bool { @order.holds(number) }

internal spec fn Store.place_of(self, number: Int) -> Int { @order.place_of(number) }

internal spec fn Store.record_of(self, number: Int) -> [u8] {
  if @has(number) { @records[@place_of(number)] } else { [] }
}

internal spec fn Store.start_of(self, number: Int) -> Int { @starts.get(number) else 0 }

// Whether nothing follows a record but, at most, the padding that a next one would need.
internal spec fn Store.is_at_end(self, number: Int) -> Bool {
  @has(number) and @size() <= rounded_up(@start_of(number) + @record_of(number).size, L.shape.align)
}

// Whether nothing at all follows it.
spec fn Store.ends_with(self, number: Int) -> Bool {
  @size() == @start_of(number) + @record_of(number).size
}

internal spec fn Store.list(self) -> [u8] { end_to_end(@records, L.shape) }

// Whether two stores have the same records, numbers, order and next number.
internal spec fn Store.agrees_with(self, other: Store<L>) -> Bool {
  @records == other.records
    and @numbers() == other.numbers()
    and @next_number() == other.next_number()
}

// Whether this is the store `before`, with a record added at a place under the next number.
spec fn Store.was_added_to(
  self,
  before: Store<L>,
  at: Int,
  number: u32,
  record: Record<L>,
) -> Bool {
  0 <= at <= before.records.size
    and number == before.next_number()
    and @next_number() == number + 1
    and @numbers() == before.numbers()[..at] + [number] + before.numbers()[at..]
    and @records == before.records[..at] + [record.squeezed()] + before.records[at..]
    and @moved_only(before, number)
    and @start_of(number) == rounded_up(before.size(), L.shape.align)
    and @stacked_from == before.stacked_from
}

// Whether this is the store `before`, without its records from a number on.
internal spec fn Store.was_taken_back_from(self, before: Store<L>, from: Int) -> Bool {
  @numbers() == before.numbers().filter(number => number < from)
    and @starts == before.starts
    and @stacked_from == before.stacked_from
    and (every number: Int { @has(number) == (before.has(number) and number < from) })
    and (every number: Int {
      if @has(number) { @record_of(number) == before.record_of(number) }
    })
    and @size() <= before.size()
    and (@size() == before.size() or @count() < before.count())
    and every oldest in @stacked_from..@next_number() {
      if before.is_oldest_from(oldest, from) { @size() == before.start_of(oldest) }
    }
}

// Whether a record has the lowest number of those from `from` on.
internal spec fn Store.is_oldest_from(self, number: Int, from: Int) -> Bool {
  number >= from and @has(number) and every lower in from..number { not @has(lower) }
}

// Whether every other record has the offset that it had.
spec fn Store.moved_only(self, before: Store<L>, number: Int) -> Bool {
  every other in 0..before.next_number() {
    other == number or @start_of(other) == before.start_of(other)
  }
}

// The list that finishing each of these records in turn would give.
spec fn end_to_end(records: [List<u8>], shape: Shape) -> [u8] {
  last = records.last() else return []
  before = end_to_end(records[..records.size - 1], shape)
  before + repeated_byte(0, rounded_up(before.size, shape.align) - before.size) + last
}

spec fn padded_sum(records: [List<u8>], shape: Shape) -> Int {
  records.sum(record => rounded_up(record.size, shape.align))
}

spec fn are_finished(records: [List<u8>], shape: Shape) -> Bool {
  every record in records { finished.is_finished(record, shape) }
}

// Whether each record from a number on starts after all those with lower numbers.
spec fn are_stacked(starts: [Size], order: Order, from: Size) -> Bool {
  opaque

  every newer in from..starts.size {
    every older in 0..newer {
      if order.holds(older) and order.holds(newer) { starts[older] < starts[newer] }
    }
  }
}

// Whether each record is at the aligned start that its number has, and overlaps no other.
spec fn are_stored(
  bytes: [u8],
  shape: Shape,
  starts: [Size],
  numbers: [u32],
  records: [List<u8>],
) -> Bool {
  numbers.size == records.size
    and (every at, number in numbers {
      number < starts.size
        and is_multiple(starts[number], shape.align)
        and appears_at(bytes, records[at], starts[number])
    })
    and every a in 0..numbers.size {
      every b in 0..numbers.size {
        a == b
          or starts[numbers[a]] + records[a].size <= starts[numbers[b]]
          or starts[numbers[b]] + records[b].size <= starts[numbers[a]]
      }
    }
}
