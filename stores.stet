// Finished records of one kind, which are found by number and kept in an order of their own.
//
// An edit never moves another record. It writes over the old record or after all the others, and
// the gaps that it leaves stay until the store is compacted.

import ./orders { Order, max_numbers }
import ./trailing { Finished, Layout, Record }

// No record has this number, because it was deleted or the number was never given.
pub data NoRecord { number: Int }

NoRecord is Shown {
  fn text(self) -> Text { "no record has the number {@number}" }
}

pub data OutOfNumbers {}

OutOfNumbers is Shown {
  fn text(self) -> Text { "a store can't give out more than {max_numbers} numbers" }
}

// A record's size isn't kept, since its header gives it. So each number takes 8 bytes in `starts`
// and 8 in `order`.
pub type Store<L: Layout> { bytes: List<u8>, starts: List<Size>, order: Order }

pub fn Store.new() -> Store<L> { Store { bytes: [], starts: [], order: Order.new() } }

// Returns how many records there are.
pub inline fn Store.count(self) -> Size { @order.count }

pub inline fn Store.first(self) -> u32? { @order.first() }

pub inline fn Store.last(self) -> u32? { @order.last() }

// Returns the number of the record that comes before this one, or none if this is the first.
pub inline fn Store.before(self, number: Int) -> u32? fails NoRecord {
  @check(number)
  @order.before(number)
}

// Returns the number of the record that comes after this one, or none if this is the last.
pub inline fn Store.after(self, number: Int) -> u32? fails NoRecord {
  @check(number)
  @order.after(number)
}

// Returns a record without copying it. Its `start` is its offset in the store.
pub inline fn Store.read(self, number: Int) -> Finished<L> fails NoRecord {
  @check(number)
  @record(number)
}

// Returns how many bytes the records take, with the gaps that edits have left.
pub inline fn Store.size(self) -> Size { @bytes.size }

// Adds a squeezed copy of a record, last in the order, and returns its number. Like every method
// that can fail, it changes nothing if it does.
pub fn Store.add(edit self, record: Record<L>) -> ignorable u32 fails OutOfNumbers {
  @insert(record, before: none)
}

// Does the same, and puts it just before another record.
pub fn Store.add_before(edit self, number: Int, record: Record<L>) -> ignorable u32
    fails NoRecord | OutOfNumbers {
  @check(number)
  @insert(record, before: u32(number))
}

fn Store.insert(edit self, record: Record<L>, before: u32?) -> u32 fails OutOfNumbers {
  number = @order.give() else fail OutOfNumbers {}
  @order.insert(number, before)
  @starts.push(record.finish(edit @bytes))
  number
}

// Puts a squeezed copy of a record in place of another, with the same number and place in the
// order. It has the same offset too, unless it's larger.
pub fn Store.replace(edit self, number: Int, record: Record<L>) fails NoRecord {
  old_size = @read(number).bytes.size
  if record.finished_size() <= old_size {
    record.finish_over(edit @bytes[@starts[number]..])
  } else {
    @starts[number] = record.finish(edit @bytes)
  }
}

// Deletes a record. Its number is never given again.
pub fn Store.delete(edit self, number: Int) fails NoRecord {
  @check(number)
  @order.remove(u32(number))
}

inline fn Store.check(self, number: Int) fails NoRecord {
  if not @order.has(number) { fail NoRecord { number } }
}

inline fn Store.record(self, number: Int) -> Finished<L> {
  require @order.has(number)

  Finished<L>.at(@bytes, @starts[number]) catch _ { panic("a store holds only whole records") }
}
