// Describes a header and the arrays that follow it, and works out how much room they need.
//
//     open:      fields | counts | starts | array 0 .. spare .. array 1 .. spare ..
//     finished:  fields | counts | array 0 | array 1
//
// The fields are the user's own. Each count and start is a little-endian u32. An empty array takes
// no room, and needs no padding.

part proofs/shapes

// The size of the largest record, since a header's counts and offsets have 32 bits.
pub const max_size = 0xffff_ffff

internal const word_size = 4

// The size and alignment of an array's items, in bytes.
pub data Item { size: u32, align: u32 }
  where size > 0 and align.is_power_of_two() and size % align == 0

pub type Shape {
  pub readonly items: List<Item>,
  pub readonly fields_size: u32,

  // A record has to start at a multiple of this for all of its parts to be aligned.
  pub readonly align: u32,
} where items.size > 0 and align.is_power_of_two()
  claim rounded_up(@fields_size, 4) + 8 * @items.size <= max_size
  claim @align % 4 == 0
  claim every item in @items { @align % item.align == 0 }

// The counts would make a record of more than max_size bytes.
pub data TooLarge {}

TooLarge is Shown {
  fn text(self) -> Text { "a record can't be larger than {max_size} bytes" }
}

// Describes a record that has an array for each of the items, in that order. Its header begins with
// fields_size bytes that the package leaves to its user.
pub fn Shape.new(items: [Item], fields_size: u32 = 0, fields_align: u32 = 1) -> Shape {
  require items.size > 0, fields_align.is_power_of_two()
  require Int(fields_size).round_up(word_size) + 2 * word_size * items.size <= max_size
  claim result.items == items and result.fields_size == fields_size
  claim result.align % fields_align == 0
  claim result.align == max(fields_align, 4) or items.any(item => item.align == result.align)
  claim never panics

  var align = max(fields_align, word_size)
  for done, item in items {
    invariant align.is_power_of_two() and align >= max(fields_align, 4)
    invariant every earlier in 0..done { items[earlier].align <= align }

    align = max(align, item.align)
  }

  prove every item in items { align % item.align == 0 } by {
    smaller_power_divides(item.align, align)
  }

  Shape { items: items.list(), fields_size, align }
}

internal inline fn Shape.counts_offset(self) -> Size {
  claim result == rounded_up(@fields_size, 4)

  align_up(@fields_size, word_size)
}

internal inline fn Shape.finished_header_size(self) -> Size {
  claim result == @counts_end()

  @counts_offset() + word_size * @items.size
}

// The size of an open record's header, and so of the smallest block.
pub inline fn Shape.header_size(self) -> Size {
  claim result == @header_end()

  @counts_offset() + 2 * word_size * @items.size
}

// Returns the size of the smallest block that holds an open record with these counts.
pub fn Shape.block_size(self, counts: [Int]) -> Size fails TooLarge {
  require counts.size == @items.size, counts.all(count => count >= 0)
  spec exact =
    exact_size(rounded_up(@fields_size, 4) + 8 * counts.size, @items, counts, counts.size)
  claim if exact > 0xffff_ffff { fails } else { succeeds and result == exact }
  claim never panics

  tight_size(@header_size(), @items, counts)
}

// Returns the size of a finished record with these counts.
pub fn Shape.finished_size(self, counts: [Int]) -> Size fails TooLarge {
  require counts.size == @items.size, counts.all(count => count >= 0)
  spec exact =
    exact_size(rounded_up(@fields_size, 4) + 4 * counts.size, @items, counts, counts.size)
  claim if exact > 0xffff_ffff { fails } else { succeeds and result == exact }
  claim never panics

  tight_size(@finished_header_size(), @items, counts)
}

fn tight_size(header_size: Size, items: [Item], counts: [Int]) -> Size {
  var end = header_size
  for array, item in items {
    invariant end == exact_size(header_size, items, counts, array)

    end = item.checked_end(end, counts[array])
  }

  end
}

// Returns where an array of `count` items ends, if it starts as soon after `offset` as it can.
// Every size that's worked out from new or untrusted counts goes through this.
internal inline fn Item.checked_end(self, offset: Size, count: Int) -> Size fails TooLarge {
  require offset <= max_size, count >= 0
  spec exact = exact_end(self, offset, count)
  claim if exact > max_size { fails } else { succeeds and result == exact }

  end = @end_after(offset, @size_of(count))
  if end > max_size { fail TooLarge {} }
  end
}

// Returns how many bytes an array of these items takes.
internal inline fn Item.size_of(self, count: Int) -> u32 {
  require count >= 0

  short_count = u32.of(count) else fail TooLarge {}
  u32.of(u64(short_count) * u64(@size)) else fail TooLarge {}
}

// Returns where an array of `size` bytes ends, if it starts as soon after `offset` as it can.
internal inline fn Item.end_after(self, offset: Size, size: Size) -> Size {
  if size == 0 { offset } else { align_up(offset, @align) + size }
}

internal inline fn align_up(offset: Size, align: u32) -> Size {
  require align.is_power_of_two()
  claim result == rounded_up(offset, align)
  claim is_multiple(result, align) and offset <= result < offset + align

  spec last = offset + align - 1
  spec aligned = last - last % align
  prove is_multiple(aligned, align) and offset <= aligned < offset + align
  proof multiples_are_apart(rounded_up(offset, align), aligned, align)
  proof multiples_are_apart(aligned, rounded_up(offset, align), align)
  (offset + align - 1) & ~(Int(align) - 1)
}

internal inline fn align_down(offset: Size, align: u32) -> Size {
  require align.is_power_of_two()
  claim result == offset - offset % align
  claim is_multiple(result, align) and result <= offset < result + align
  claim (result == offset) == is_multiple(offset, align)

  offset & ~(Int(align) - 1)
}

// The claims are written in terms of these definitions, whose arithmetic can't overflow.

// Where the header of a finished record ends, and where that of an open one does.
pub spec fn Shape.counts_end(self) -> Int { rounded_up(@fields_size, 4) + 4 * @items.size }
pub spec fn Shape.header_end(self) -> Int { rounded_up(@fields_size, 4) + 8 * @items.size }

// The size of a header and its first few arrays, with no room to spare.
pub spec fn exact_size(header_size: Int, items: [Item], counts: [Int], arrays: Int) -> Int {
  claim result >= header_size
  claim if arrays <= items.size and arrays <= counts.size {
    every fewer in 0..arrays { exact_size(header_size, items, counts, fewer) <= result }
  }

  if not 0 < arrays <= min(items.size, counts.size) { return header_size }
  last = arrays - 1
  exact_end(items[last], exact_size(header_size, items, counts, last), counts[last])
}

pub spec fn exact_end(item: Item, offset: Int, count: Int) -> Int {
  claim result >= offset

  if count <= 0 { offset } else { rounded_up(offset, item.align) + count * item.size }
}

pub spec fn rounded_up(offset: Int, align: Int) -> Int {
  opaque

  claim result >= offset
  claim if offset >= 0 and align > 0 { is_multiple(result, align) and result < offset + align }

  if align <= 0 or offset % align == 0 { offset } else { offset - offset % align + align }
}

// It's opaque because a remainder by a variable slows down every proof that sees it.
pub spec fn is_multiple(number: Int, align: Int) -> Bool {
  opaque

  align > 0 and number >= 0 and number % align == 0
}
