// Turns a store into bytes, and back.
//
//     next number | count of records | a flag for each number | the order | the compacted list
//
// The flags only repeat what the order says. They're there so that each number costs a saved byte,
// or else eight bytes could ask `load` for 64 GiB of bookkeeping.
part of stores

const flags_start = 8

// Why some bytes aren't a saved store.
pub type Unloadable = cut_short | extra_bytes | bad_numbers | bad_padding | too_large

Unloadable is Shown {
  fn text(self) -> Text {
    match self {
      :cut_short => "the saved store is cut short"
      :extra_bytes => "there are bytes after the end of the saved store"
      :bad_numbers => "the saved store's order doesn't have each record's number exactly once"
      :bad_padding => "the saved store has padding that isn't zeros"
      :too_large => "a saved record's counts overflow its size"
    }
  }
}

// Returns bytes that depend only on the records, their numbers, their order and the next number.
pub fn Store.save(self) -> List<u8> {
  claim @is_saved_as(result)
  claim never panics
  claim terminates

  list_start = flags_start + @order.given() + 4 * @count()
  var saved = List<u8>()
  saved.reserve_exact(list_start + @compacted_size())
  saved.put_le32(u32(@order.given()))
  saved.put_le32(u32(@count()))
  @order.save(edit saved)

  var next = @order.first()
  spec header = saved
  spec var done = 0
  while next is some(number) {
    invariant 0 <= done <= @records.size and next == @order.numbers.get(done)
    invariant saved == header + end_to_end(@records[..done], L.shape)
    decreases @records.size - done

    append_record(edit saved, list_start, stored_at<L>(@bytes, @starts[number]).bytes, L.shape)
    next = @order.after(number)
    proof one_more_record(@records, L.shape, done)
    spec done += 1
  }

  prove saved[flags_start..flags_start + @next_number()]
    == header[flags_start..flags_start + @next_number()]
  prove saved[flags_start + @next_number()..list_start] == header[flags_start + @next_number()..]
  saved
}

// Makes a compact store from what `save` returned. The bytes may come from anywhere.
pub fn Store.load(saved: [u8]) -> Store<L> fails Unloadable {
  claim if succeeds { result.is_saved_as(saved) and not result.is_edited }
  claim every original: Store<L> {
    if original.is_saved_as(saved) { succeeds }
  }

  claim never panics
  claim terminates

  if saved.size < flags_start { fail :cut_short }
  (given, count) = (Int(saved.load_le32(0)), Int(saved.load_le32(4)))
  prove given == word_at(saved, 0) and count == word_at(saved, 4)
  order_start = flags_start + given
  list_start = order_start + 4 * count
  if list_start > saved.size { fail :cut_short }

  order = Order.load(saved[flags_start..order_start], saved[order_start..list_start])
    else fail :bad_numbers

  list = saved[list_start..]
  var starts = List<Size>.filled(given, 0), end = 0, next = order.first()
  spec var records = List<List<u8>>()
  while next is some(number) {
    spec done = records.size

    invariant done <= order.numbers.size
      and next == order.numbers.get(done)
      and starts.size == given
    invariant 0 <= end <= list.size and list[..end] == end_to_end(records, L.shape)
    invariant are_finished(records, L.shape)
    invariant are_stored(list[..end], L.shape, starts, order.numbers[..done], records)
    decreases order.numbers.size - done

    prove every original: Store<L> {
      if original.is_saved_as(saved) { has_record_after(list, L.shape, end) }
    } by {
      next_record_is_there(records, original.records, L.shape)
    }

    starts[number] = padded(end, L.shape)
    end = end_of_next_record(list, L.shape, end)
    spec records += [list[starts[number]..end]]
    proof one_more_record(records, L.shape, done)
    next = order.after(number)
  }

  proof end_to_end_size(records, L.shape)
  prove every original: Store<L> {
    if original.is_saved_as(saved) { end == list.size }
  } by {
    list_decides_records(records, original.records, L.shape)
  }

  if end < list.size { fail :extra_bytes }
  Store {
    bytes: list.list(),
    starts,
    order,
    padded_total: padded(end, L.shape),
    is_edited: false,
    stacked_from: given,
    records: proof_only(records),
  }
}

// Checks the record that comes next after `end`, and returns where it ends. Stray bytes in the
// padding are refused, since equal stores would otherwise compact and save differently.
inline fn end_of_next_record(list: [u8], shape: Shape, end: Size) -> Size fails Unloadable {
  require end <= list.size
  spec aligned = rounded_up(end, shape.align)
  claim succeeds == has_record_after(list, shape, end)
  claim if succeeds {
    aligned <= result <= list.size
      and list[end..aligned] == repeated_byte(0, aligned - end)
      and finished.is_finished(list[aligned..result], shape)
  }

  claim never panics

  start = padded(end, shape)
  record = finished.record_at(list, shape, start) catch reason {
    fail if reason is :too_large { Unloadable.too_large } else { Unloadable.cut_short }
  }

  if not finished.is_zeros(list[end..start]) or not finished.has_zero_padding(record, shape) {
    fail :bad_padding
  }

  start + record.size
}

// Whether these bytes are the store's saved form, as README.md describes it.
internal spec fn Store.is_saved_as(self, saved: [u8]) -> Bool {
  order_start = 8 + @next_number()
  list_start = order_start + 4 * @records.size
  list_start <= saved.size
    and word_at(saved, 0) == @next_number()
    and word_at(saved, 4) == @records.size
    and @order.is_saved_as(saved[8..order_start], saved[order_start..list_start])
    and saved[list_start..] == @list()
}

// Whether `end` is followed by as few zeros as will align a record, and then by a finished one.
spec fn has_record_after(list: [u8], shape: Shape, end: Int) -> Bool {
  start = rounded_up(end, shape.align)
  if end < 0 or start > list.size { return false }
  size = finished.stated_size(list[start..], shape)
  start + size <= list.size
    and list[end..start] == repeated_byte(0, start - end)
    and finished.is_finished(list[start..start + size], shape)
}
