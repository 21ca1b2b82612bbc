// Gives a store's records as a plain list, in which they lie end to end in their order.
part of stores

// Returns how many bytes the records would take once compacted. That can be a little more than
// `size`, since only the last record needs no padding after it.
pub fn Store.compacted_size(self) -> Size {
  claim result == @list().size
  claim never panics

  last = @order.last() else return 0
  proof end_to_end_size(@records, L.shape)
  size = stored_at<L>(@bytes, @starts[last]).bytes.size
  @padded_total - padded(size, L.shape) + size
}

// Returns the records as a plain list, for `Finished.each`. After any change but `add`, that needs
// a call of `compact`.
pub inline fn Store.as_list(self) -> [u8] fails NotCompacted {
  claim fails == @is_edited
  claim if succeeds { result == @list() }

  if @is_edited { fail NotCompacted {} }
  @bytes
}

// Closes the gaps, and puts the records' bytes in their order. It copies them to a new list, and
// frees the old one.
pub fn Store.compact(edit self) {
  claim not @is_edited and @bytes == (old self).list() and @agrees_with(old self)
  claim never panics
  claim terminates

  if not @is_edited { return }

  var list = List<u8>(), next = @order.first()
  list.reserve_exact(@compacted_size())
  spec var done = 0
  while next is some(number) {
    invariant 0 <= done <= @records.size and next == @order.numbers.get(done)
    invariant list == end_to_end(@records[..done], L.shape) and @starts.size == old @starts.size
    invariant are_stored(list, L.shape, @starts, @order.numbers[..done], @records[..done])
    invariant every at in done..@records.size {
      @starts[@order.numbers[at]] == (old @starts)[@order.numbers[at]]
    }

    decreases @records.size - done

    record = stored_at<L>(@bytes, @starts[number]).bytes
    prove record == @records[done]

    // The start is set before the copy. Setting it afterward made compacting about a tenth slower.
    @starts[number] = padded(list.size, L.shape)
    append_record(edit list, 0, record, L.shape)
    next = @order.after(number)
    proof one_more_record(@records, L.shape, done)
    spec done += 1
  }

  proof end_to_end_size(@records, L.shape)
  @bytes = list
  @is_edited = false
  @stacked_from = @starts.size
}

// Lays a record after the others in a list that begins at `list_start`. `compact` and `save` share
// this step, but only `compact` changes the starts as it goes, so each walks the order for itself.
inline fn append_record(edit bytes: List<u8>, list_start: Size, record: [u8], shape: Shape) {
  bytes.grow_to(list_start + padded(bytes.size - list_start, shape), 0)
  bytes.extend(record)
}
