// Keeps a header and several differently aligned, growable arrays in one block.
//
// Name the arrays with a variant that is a Layout, and keep them in a Record. When one is complete,
// `finish` stores it after the others, where a Finished reads it. To go on editing finished
// records, keep them in a Store. To provide the memory yourself, or to use a shape that's only
// known at run time, see the modules `blocks` and `finished`.

pub module

import ./blocks
import ./finished
import ./headers
import ./shapes
import ./slides
import ./stores

pub type Item = shapes.Item
pub type Malformed = finished.Malformed
pub type NoRecord = stores.NoRecord
pub type NotCompacted = stores.NotCompacted
pub type NumberOutOfRange = stores.NumberOutOfRange
pub type OutOfNumbers = stores.OutOfNumbers
pub type Shape = shapes.Shape
pub type Store<L: Layout> = stores.Store<L>
pub type TooLarge = shapes.TooLarge
pub type Unloadable = stores.Unloadable

// The size of the largest record, in bytes.
pub const max_size = shapes.max_size

// A type whose values name the arrays of one kind of record. The shape is a constant, so no record
// has to store it, and the code for each kind is compiled with its sizes filled in.
pub trait Layout: Plain {
  const shape: Shape

  // The position of this array's item in the shape.
  index(self) -> Size uses nothing
}

// An open record that owns its block, and replaces it only when the arrays no longer fit.
pub type Record<L: Layout> { block: List<u8> }
  claim headers.is_intact(@block, L.shape)

// Makes a record whose arrays are empty and whose fields are zero. Its block has `room` bytes after
// the header.
pub fn Record.new(room: Size = 64) -> Record<L> {
  require L.shape.header_size() + room <= max_size
  claim headers.is_blank(result.block, L.shape) and result.block.size == L.shape.header_end() + room
  claim never panics

  // A header of zeros is what `blocks.init` would write.
  block = List.filled(L.shape.header_size() + room, u8(0))
  Record { block }
}

pub fn Record.block_size(self) -> Size { @block.size }

// Returns the part of the header that's the user's own, to read or to edit.
pub inline fn Record.fields(self) -> edit [u8] { blocks.fields(edit @block, L.shape) }

pub inline fn Record.count(self, array: L) -> Size { blocks.count(@block, L.shape, array.index()) }

// Returns where an array starts in the block, or 0 if it's empty.
pub inline fn Record.offset(self, array: L) -> Size {
  blocks.offset(@block, L.shape, array.index())
}

// Returns the bytes of all of an array's items, to read or to edit.
pub inline fn Record.items(self, array: L) -> edit [u8] {
  blocks.items(edit @block, L.shape, array.index())
}

// Returns the bytes of one item, to read or to edit.
pub inline fn Record.item(self, array: L, at: Int) -> edit [u8] {
  require 0 <= at < @count(array)

  @items(array).chunk(at, item_size(array))
}

// Gives an array new_count items, by dropping its last ones or adding ones that are all zeros. Like
// every method that can fail, it changes nothing if it does.
pub fn Record.resize(edit self, array: L, new_count: Int) fails TooLarge {
  require new_count >= 0
  claim @took_room_for(old self, array, new_count, fails)
  claim if succeeds {
    headers.is_resized(old @block, @block, L.shape, array.index(), new_count)
  }

  if not blocks.try_resize(edit @block, L.shape, array.index(), new_count) {
    @resize_in_larger_block(array.index(), new_count)
  }
}

fn Record.resize_in_larger_block(edit self, array: Size, new_count: Int) fails TooLarge {
  spec exact = headers.size_with_count(old @block, L.shape, array, new_count)
  claim fails == (exact > max_size)
  claim if fails {
    @block == old @block
  } else {
    headers.is_resized(old @block, @block, L.shape, array, new_count)
      and is_doubled(old @block.size, @block.size, exact)
  }

  needed = blocks.needed_size(@block, L.shape, array, new_count)
  var larger = List.filled(blocks.larger_block_size(@block.size, needed), u8(0))
  blocks.resize_into(@block, edit larger, L.shape, array, new_count) catch blocks.NeedsBlock(_) {
    panic("the new block is as large as the record needs")
  }

  @block = larger
}

// Adds an item, given as its bytes, to the end of an array.
pub inline fn Record.push(edit self, array: L, item: [u8]) fails TooLarge {
  require item.size == item_size(array)
  spec new_count = (old self).count_of(array) + 1
  claim @took_room_for(old self, array, new_count, fails)
  claim if succeeds {
    @is_changed_from(old self, array, new_count, (old self).bytes_of(array) + item)
  }

  @extend(array, item)
}

// Adds any whole number of items, given as their bytes, to the end of an array.
pub inline fn Record.extend(edit self, array: L, items: [u8]) fails TooLarge {
  require items.size % item_size(array) == 0
  spec total = (old self).count_of(array) + items.size / item_size(array)
  claim @took_room_for(old self, array, total, fails)
  claim if succeeds {
    @is_changed_from(old self, array, total, (old self).bytes_of(array) + items)
  }

  if items.is_empty() { return }

  count = @count(array)
  new_count = count + items.size / item_size(array)
  old_size = count * item_size(array)
  prove old_size == headers.sizes(@block, L.shape)[array.index()]

  // The second branch would do for every case, but pushing then takes 2.5 times as long. This one
  // is inlined where the items' size is known, and doesn't zero their room before it fills it.
  if slides.take_gap(edit @block, L.shape, array.index(), old_size + items.size) is some(start) {
    spec roomy = @block
    headers.set_count(edit @block, L.shape, array.index(), u32(new_count))
    spec counted = @block
    @block[start + old_size..][..items.size].copy_from(items)
    proof {
      headers.same_header(counted, @block, L.shape)
      headers.room_was_filled(old @block, roomy, @block, L.shape, array.index(), new_count, items)
      headers.resized_record_fits(old @block, @block, L.shape, array.index(), new_count)
    }
  } else {
    @resize(array, new_count)
    spec resized = @block
    @items(array)[old_size..].copy_from(items)
    proof headers.items_were_written(resized, @block, L.shape, array.index())
    prove @bytes_of(array) == (old self).bytes_of(array) + items
  }
}

// Adds any whole number of items at a position, and shifts the later ones up.
pub fn Record.insert(edit self, array: L, at: Int, items: [u8]) fails TooLarge {
  require 0 <= at <= @count(array), items.size % item_size(array) == 0
  spec total = (old self).count_of(array) + items.size / item_size(array)
  spec before = (old self).bytes_of(array)
  spec cut = at * item_size(array)
  claim @took_room_for(old self, array, total, fails)
  claim if succeeds {
    cut <= before.size
      and @is_changed_from(old self, array, total, before[..cut] + items + before[cut..])
  }

  prove before.size == (old self).count_of(array) * item_size(array)
  prove total * item_size(array) == before.size + items.size
  proof mul_monotonic(at, (old self).count_of(array), item_size(array))
  @resize(array, @count(array) + items.size / item_size(array))
  spec resized = @block
  open_up(edit @items(array), at * item_size(array), items)
  proof headers.items_were_written(resized, @block, L.shape, array.index())
  prove @bytes_of(array) == before[..cut] + items + before[cut..]
}

// Writes `added` at an offset, and shifts what was there up, over the last bytes.
inline fn open_up(edit bytes: [u8], at: Size, added: [u8]) {
  require at + added.size <= bytes.size
  claim bytes == (old bytes)[..at] + added + (old bytes)[at..bytes.size - added.size]

  edit rest = bytes[at..]
  rest.copy_items(0, added.size, rest.size - added.size)
  rest[..added.size].copy_from(added)
}

// Removes the item at a position, and shifts the later ones down.
pub fn Record.remove(edit self, array: L, at: Int) {
  require 0 <= at < @count(array)
  spec before = (old self).bytes_of(array)
  spec cut = at * item_size(array)
  claim @block.size == old @block.size and headers.moved_nothing(old @block, @block, L.shape)
  claim cut + item_size(array) <= before.size
    and @is_changed_from(
      old self,
      array,
      (old self).count_of(array) - 1,
      before[..cut] + before[cut + item_size(array)..],
    )

  prove before.size == (old self).count_of(array) * item_size(array)
  proof mul_monotonic(at + 1, (old self).count_of(array), item_size(array))
  edit rest = @items(array)[at * item_size(array)..]
  rest.copy_items(item_size(array), 0, rest.size - item_size(array))
  proof headers.items_were_written(old @block, @block, L.shape, array.index())
  prove @bytes_of(array)[..before.size - item_size(array)]
    == before[..cut] + before[cut + item_size(array)..]
  @truncate(array, @count(array) - 1)
}

// Keeps at most the first max_count items of an array. Nothing moves.
pub inline fn Record.truncate(edit self, array: L, max_count: Size) {
  claim @block.size == old @block.size and headers.moved_nothing(old @block, @block, L.shape)
  claim headers.is_resized(
    old @block,
    @block,
    L.shape,
    array.index(),
    min(max_count, (old self).count_of(array)),
  )

  if max_count < @count(array) {
    proof mul_monotonic(max_count, @count_of(array), item_size(array))
    headers.shrink(edit @block, L.shape, array.index(), u32(max_count))
  }
}

// Empties the arrays and zeroes the fields. It keeps the block, for building the next record.
pub fn Record.clear(edit self) {
  claim headers.is_blank(@block, L.shape) and @block.size == old @block.size

  @block[..L.shape.header_size()].fill(0)
}

// Adds a squeezed copy of the record to the end of `bytes`, after any padding that its alignment
// needs. Returns where it starts.
pub fn Record.finish(self, edit bytes: List<u8>) -> ignorable Size {
  spec padded =
    old bytes + repeated_byte(0, shapes.rounded_up(old bytes.size, L.shape.align) - old bytes.size)
  claim result == padded.size and result % L.shape.align == 0
  claim bytes == padded + @squeezed()
  claim never panics

  // This appends what `finished.squeeze` writes in place, and both are proved to give `squeezed`.
  // Calling that would mean zeroing the room first, which takes 20% to 50% longer.
  start = shapes.align_up(bytes.size, L.shape.align)
  bytes.grow_to(start, 0)
  bytes.extend(@block[..L.shape.finished_header_size()])
  bytes[start..][L.shape.fields_size..L.shape.counts_offset()].fill(0)
  for array, item in L.shape.items {
    invariant bytes == padded + finished.squeezed_before(@block, L.shape, array)

    items = blocks.items(@block, L.shape, array)
    if items.is_empty() { continue }
    proof {
      shapes.padding_is_relative(start, bytes.size - start, item.align)
    }

    bytes.grow_to(shapes.align_up(bytes.size, item.align), 0)
    bytes.extend(items)
  }

  start
}

// Returns how many bytes a squeezed copy of the record has.
internal inline fn Record.finished_size(self) -> Size {
  claim result == @squeezed().size <= max_size
  claim never panics

  finished.squeezed_size(@block, L.shape)
}

// Writes a squeezed copy of the record over the first bytes of a target that has room for it.
internal inline fn Record.finish_over(self, edit target: [u8]) {
  proved require @squeezed().size <= target.size
  claim target == @squeezed() + (old target)[@squeezed().size..]
  claim never panics

  _ = finished.squeeze(@block, edit target, L.shape) catch _ { panic("the target has room") }
}

// Replaces the fields and the arrays with a copy of a finished record's. It keeps the block if they
// fit there.
pub fn Record.reopen(edit self, record: Finished<L>) fails TooLarge {
  spec exact = finished.open_size(record.bytes, L.shape)
  claim fails == (exact > max_size)
  claim if fails {
    @block == old @block
  } else {
    finished.is_reopened(record.bytes, @block, L.shape)
  }

  claim if exact <= old @block.size { @block.size == old @block.size }
  claim if old @block.size < exact <= max_size { is_doubled(old @block.size, @block.size, exact) }
  claim never panics

  needed = finished.reopened_size(record.bytes, L.shape)
  if needed > @block.size {
    @block = List.filled(blocks.larger_block_size(@block.size, needed), u8(0))
  }

  finished.reopen(record.bytes, edit @block, L.shape) catch _ {
    panic("the block is as large as the record needs")
  }
}

// A finished record, which borrows the bytes that it's stored in.
pub type Finished<L: Layout> { pub readonly bytes: [u8], pub readonly start: Size }
  claim finished.is_whole(@bytes, L.shape)
  claim @start % L.shape.align == 0

// Returns the record that begins at `start`. The bytes may come from anywhere.
pub inline fn Finished.at(bytes: [u8], start: Size) -> Finished<L> fails Malformed {
  claim never panics
  claim succeeds == finished.holds_record(bytes, L.shape, start)
  claim if fails Malformed(reason) { finished.is_true_of(reason, bytes, L.shape, start) }
  claim if succeeds {
    result.start == start
      and result.bytes == bytes[start..][..finished.stated_size(bytes[start..], L.shape)]
  }

  Finished { bytes: finished.record_at(bytes, L.shape, start), start }
}

// Visits records of one kind that are stored end to end, and stops at the first failure.
pub fn Finished.each<L: Layout, E>(bytes: [u8], visit: fn(Finished<L>) fails E)
    fails Malformed | E {
  var start = 0
  while start < bytes.size {
    decreases bytes.size - start

    record = Finished<L>.at(bytes, start)
    visit(record)
    start = shapes.align_up(start + record.bytes.size, L.shape.align)
  }
}

pub inline fn Finished.fields(self) -> [u8] { finished.fields(@bytes, L.shape) }

pub inline fn Finished.count(self, array: L) -> Size {
  finished.count(@bytes, L.shape, array.index())
}

// Returns where an array starts in the record, or 0 if it's empty.
pub inline fn Finished.offset(self, array: L) -> Size {
  claim result == finished.stated_offset(@bytes, L.shape, array.index())

  finished.offset(@bytes, L.shape, array.index())
}

// Returns the bytes of all of an array's items.
pub inline fn Finished.items(self, array: L) -> [u8] {
  // allow(slow-guard): the shape is a constant, so the loop is unrolled into a few additions.
  finished.items(@bytes, L.shape, array.index())
}

// Returns the bytes of one item.
pub inline fn Finished.item(self, array: L, at: Int) -> [u8] {
  require 0 <= at < @count(array)
  claim appears_at(@items(array), result, at * item_size(array)) and result.size == item_size(array)

  @items(array).chunk(at, item_size(array))
}

inline fn item_size<L: Layout>(array: L) -> Size {
  claim result > 0

  L.shape.items[array.index()].size
}

// The claims on a Record are written in these terms.

internal spec fn Record.count_of(self, array: L) -> Int {
  headers.stated_count(@block, L.shape, array.index())
}

internal spec fn Record.bytes_of(self, array: L) -> [u8] {
  headers.contents(@block, L.shape, array.index())
}

internal spec fn Record.raw_block(self) -> [u8] { @block }

internal spec fn Record.squeezed(self) -> [u8] { finished.squeezed(@block, L.shape) }

// Whether an array now has this count and these bytes, and the fields and other arrays are as they
// were.
internal spec fn Record.is_changed_from(
  self,
  before: Record<L>,
  array: L,
  count: Int,
  items: [u8],
) -> Bool {
  headers.is_changed_to(before.block, @block, L.shape, array.index(), count, items)
}

// Whether giving an array this count was refused just when the record would be too large, and then
// changed nothing, and whether the block was replaced just when the arrays couldn't fit in it. If
// they could, no more of them moved than had to.
internal spec fn Record.took_room_for(
  self,
  before: Record<L>,
  array: L,
  count: Int,
  was_refused: Bool,
) -> Bool {
  needed = headers.size_with_count(before.block, L.shape, array.index(), count)
  if needed > max_size { return was_refused and @block == before.block }
  if was_refused { return false }
  if needed > before.block.size { return is_doubled(before.block.size, @block.size, needed) }
  @block.size == before.block.size
    and headers.moved_no_more_than_needed(before.block, @block, L.shape, array.index(), count)
}

// Whether a block has doubled, unless that would be too small for the record or too large for any.
spec fn is_doubled(before: Int, after: Int, needed: Int) -> Bool {
  after == if 2 * before < needed { needed } else { min(2 * before, 0xffff_ffff) }
}
