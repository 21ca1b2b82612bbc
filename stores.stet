// Finished records of one kind, which are found by number and kept in an order of their own.
//
// An edit never moves another record. It writes over the old record or after all the others, and
// the gaps that it leaves stay until the store is compacted.

part saving

import ./finished
import ./orders { Order, max_numbers }
import ./shapes { Shape, align_up }
import ./trailing { Finished, Layout, Record }

// No record has this number, because it was deleted or the number was never given.
pub data NoRecord { number: Int }

NoRecord is Shown {
  fn text(self) -> Text { "no record has the number {@number}" }
}

pub data OutOfNumbers {}

OutOfNumbers is Shown {
  fn text(self) -> Text { "a store can't give out more than {max_numbers} numbers" }
}

// The store has been edited, so its bytes may have old records in them, or be out of order.
pub data NotCompacted {}

NotCompacted is Shown {
  fn text(self) -> Text {
    "a store that has been edited must be compacted to be read as a list"
  }
}

// A record's size isn't kept, since its header gives it. So each number takes 8 bytes in `starts`
// and 8 in `order`.
pub type Store<L: Layout> {
  bytes: List<u8>,
  starts: List<Size>,
  order: Order,

  // The total of the records' sizes, with each one rounded up to the shape's alignment.
  padded_total: Size,
  is_compact: Bool,
}

pub fn Store.new() -> Store<L> {
  Store { bytes: [], starts: [], order: Order.new(), padded_total: 0, is_compact: true }
}

// Returns how many records there are.
pub inline fn Store.count(self) -> Size { @order.count }

pub inline fn Store.first(self) -> u32? { @order.first() }

pub inline fn Store.last(self) -> u32? { @order.last() }

// Returns the number of the record that comes before this one, or none if this is the first.
pub inline fn Store.before(self, number: Int) -> u32? fails NoRecord {
  @check(number)
  @order.before(number)
}

// Returns the number of the record that comes after this one, or none if this is the last.
pub inline fn Store.after(self, number: Int) -> u32? fails NoRecord {
  @check(number)
  @order.after(number)
}

// Returns a record without copying it. Its `start` is its offset in the store.
pub inline fn Store.read(self, number: Int) -> Finished<L> fails NoRecord {
  @check(number)
  @record(number)
}

// Returns how many bytes the records take, with the gaps that edits have left.
pub inline fn Store.size(self) -> Size { @bytes.size }

// Returns how many bytes they'd take once compacted. That can be a little more than `size`, since
// only the last record needs no padding after it.
pub fn Store.compacted_size(self) -> Size {
  last = @order.last() else return 0
  size = @record(last).bytes.size
  @padded_total - padded(size, L.shape) + size
}

// Returns the records as a plain list, for `Finished.each`. After any change but `add`, that needs
// a call of `compact`.
pub inline fn Store.as_list(self) -> [u8] fails NotCompacted {
  if not @is_compact { fail NotCompacted {} }
  @bytes
}

// Adds a squeezed copy of a record, last in the order, and returns its number. Like every method
// that can fail, it changes nothing if it does.
pub fn Store.add(edit self, record: Record<L>) -> ignorable u32 fails OutOfNumbers {
  @insert(record, before: none)
}

// Does the same, and puts it just before another record.
pub fn Store.add_before(edit self, number: Int, record: Record<L>) -> ignorable u32
    fails NoRecord | OutOfNumbers {
  @check(number)
  @insert(record, before: u32(number))
}

fn Store.insert(edit self, record: Record<L>, before: u32?) -> u32 fails OutOfNumbers {
  number = @order.give() else fail OutOfNumbers {}
  @order.insert(number, before)
  start = record.finish(edit @bytes)
  @starts.push(start)
  @padded_total += padded(@bytes.size - start, L.shape)
  if before is not none { @is_compact = false }
  number
}

// Puts a squeezed copy of a record in place of another, with the same number and place in the
// order. It has the same offset too, unless it's larger.
pub fn Store.replace(edit self, number: Int, record: Record<L>) fails NoRecord {
  (old_size, new_size) = (@read(number).bytes.size, record.finished_size())
  if new_size <= old_size {
    record.finish_over(edit @bytes[@starts[number]..])
  } else {
    @starts[number] = record.finish(edit @bytes)
  }

  @padded_total += padded(new_size, L.shape) - padded(old_size, L.shape)
  @is_compact = false
}

// Deletes a record. Its number is never given again.
pub fn Store.delete(edit self, number: Int) fails NoRecord {
  size = @read(number).bytes.size
  @order.remove(u32(number))
  @padded_total -= padded(size, L.shape)
  @is_compact = false
}

// Closes the gaps, and puts the records' bytes in their order. It copies them to a new list, and
// frees the old one.
pub fn Store.compact(edit self) {
  if @is_compact { return }

  var list = List<u8>(), next = @order.first()
  list.reserve_exact(@compacted_size())
  while next is some(number) {
    record = stored_at(@bytes, L.shape, @starts[number])
    list.grow_to(padded(list.size, L.shape), 0)
    @starts[number] = list.size
    list.extend(record)
    next = @order.after(number)
  }

  @bytes = list
  @is_compact = true
}

inline fn Store.check(self, number: Int) fails NoRecord {
  if not @order.has(number) { fail NoRecord { number } }
}

inline fn Store.record(self, number: Int) -> Finished<L> {
  require @order.has(number)

  Finished<L>.at(@bytes, @starts[number]) catch _ { panic("a store holds only whole records") }
}

inline fn stored_at(bytes: [u8], shape: Shape, start: Size) -> [u8] {
  from bytes

  finished.record_at(bytes, shape, start) catch _ { panic("a store holds only whole records") }
}

inline fn padded(size: Size, shape: Shape) -> Size { align_up(size, shape.align) }
