// Lemmas about a store's records, and the list that they make.
part of stores

proof fn one_more_record(records: [List<u8>], shape: Shape, done: Int) {
  require 0 <= done < records.size

  spec before = end_to_end(records[..done], shape)
  claim end_to_end(records[..done + 1], shape)
    == before + repeated_byte(0, rounded_up(before.size, shape.align) - before.size) + records[done]
}

// Every record but the last is followed by its padding.
proof fn end_to_end_size(records: [List<u8>], shape: Shape) {
  decreases records.size

  spec size = end_to_end(records, shape).size
  claim rounded_up(size, shape.align) == padded_sum(records, shape)
  claim if records.last() is some(last) {
    size == padded_sum(records, shape) - rounded_up(last.size, shape.align) + last.size
  }

  last = records.last() else return
  earlier = records[..records.size - 1]
  end_to_end_size(earlier, shape)
  shapes.padding_is_relative(padded_sum(earlier, shape), last.size, shape.align)
}

// No record is empty, so each starts before the end of the bytes.
proof fn starts_are_inside(
  bytes: [u8],
  shape: Shape,
  starts: [Size],
  order: Order,
  records: [List<u8>],
) {
  require are_finished(records, shape), are_stored(bytes, shape, starts, order.numbers, records)
  claim every number in 0..starts.size {
    if order.holds(number) { starts[number] < bytes.size }
  }
}

// A new record that starts after all the others is stacked on them.
proof fn stays_stacked(starts: [Size], before: Order, after: Order, from: Size, start: Size) {
  require are_stacked(starts, before, from)
  require every number in 0..starts.size {
    if after.holds(number) { before.holds(number) and starts[number] < start }
  }

  claim are_stacked(starts + [start], after, from)
}

// If the record with the highest number is stacked, every other ends by its start.
proof fn newest_lies_last<L: Layout>(store: Store<L>, number: Int) {
  require store.has(number), number >= store.stacked_from
  require every later: Int {
    if later > number { not store.has(later) }
  }

  claim every at, other in store.order.numbers {
    other == number or store.starts[other] + store.records[at].size <= store.starts[number]
  }

  prove every other in store.order.numbers { store.has(other) and other <= number }
}

// No record is small enough to lie in the padding after another.
proof fn record_at_end_lies_last<L: Layout>(store: Store<L>, number: Int) {
  require store.is_at_end(number)

  spec end = store.start_of(number) + store.record_of(number).size
  claim every at, other in store.order.numbers {
    other == number or store.starts[other] + store.records[at].size <= store.starts[number]
  } by {
    if store.starts[other] >= end {
      shapes.multiples_are_apart(rounded_up(end, L.shape.align), store.starts[other], L.shape.align)
    }
  }
}

// Records that are aligned and apart have room for their padding, in whatever order they lie.
proof fn stored_records_fit(
  bytes: [u8],
  shape: Shape,
  starts: [Size],
  numbers: [u32],
  records: [List<u8>],
  end: Int,
) {
  require are_finished(records, shape), are_stored(bytes, shape, starts, numbers, records)
  require end >= 0, every at, number in numbers { starts[number] + records[at].size <= end }
  require numbers.size <= max_numbers
  decreases records.size
  claim padded_sum(records, shape) <= rounded_up(end, shape.align)

  top = numbers.find_max_by(number => starts[number]) else return
  start = starts[numbers[top]]

  // The others all end by the start of the one that lies last.
  prove every at, number in numbers { at == top or starts[number] + records[at].size <= start }
  stored_records_fit(bytes, shape, starts, numbers.without(top), records.without(top), start)
  shapes.padding_is_relative(start, records[top].size, shape.align)
  shapes.multiples_are_apart(
    rounded_up(start + records[top].size, shape.align),
    rounded_up(end, shape.align),
    shape.align,
  )
}

// Lowering a limit by one drops just that number, if it was there.
proof fn one_number_fewer(numbers: [u32], limit: Int, at: Int) {
  spec before = numbers.filter(number => number < limit + 1)
  spec after = numbers.filter(number => number < limit)

  require at >= 0, every place, number in before { (number == limit) == (place == at) }

  claim after == if at < before.size { before.without(at) } else { before }

  lower_limit_decides(numbers, limit, limit + 1)
  if at < before.size {
    filter_all(before[..at], number => number < limit)
    filter_all(before[at + 1..], number => number < limit)
  }
}

// Taking back from a lower number comes to the same, if those in between name no record.
proof fn gone_numbers_are_skipped<L: Layout>(
  before: Store<L>,
  after: Store<L>,
  from: Int,
  lower: Int,
) {
  require lower <= from, after.was_taken_back_from(before, from)
  require every number: Int {
    if after.has(number) { number < lower }
  }

  claim after.was_taken_back_from(before, lower)

  lower_limit_decides(before.numbers(), lower, from)
  prove every number in after.numbers() { after.has(number) and number < lower }
  filter_all(after.numbers(), number => number < lower)
}

proof fn lower_limit_decides(numbers: [u32], limit: Int, higher: Int) {
  require limit <= higher
  decreases numbers.size
  claim numbers.filter(number => number < higher).filter(number => number < limit)
    == numbers.filter(number => number < limit)

  last = numbers.last() else return
  earlier = numbers[..numbers.size - 1]
  lower_limit_decides(earlier, limit, higher)
  prove numbers == earlier + [last]
  filter_join(earlier, [last], number => number < limit)
  filter_join(earlier, [last], number => number < higher)
  filter_join(
    earlier.filter(number => number < higher),
    [last].filter(number => number < higher),
    number => number < limit,
  )
}

proof fn split_by_number(numbers: [u32], from: Int) {
  claim numbers.filter(number => number < from).size + numbers.count(number => number >= from)
    == numbers.size
}

proof fn later_records_only_add(records: [List<u8>], shape: Shape, fewer: Int) {
  require 0 <= fewer <= records.size
  decreases records.size - fewer
  claim end_to_end(records[..fewer], shape).is_prefix_of(end_to_end(records, shape))

  if fewer == records.size { return }
  later_records_only_add(records, shape, fewer + 1)
}

// Each record of a list is found after those before it, and its counts give its size.
proof fn record_is_in_list(records: [List<u8>], shape: Shape, at: Int, list: [u8]) {
  require are_finished(records, shape), 0 <= at < records.size
  require end_to_end(records, shape).is_prefix_of(list)

  spec end = end_to_end(records[..at], shape).size
  spec start = rounded_up(end, shape.align)
  claim appears_at(list, records[at], start) and list[end..start] == repeated_byte(0, start - end)
  claim finished.stated_size(list[start..], shape) == records[at].size

  later_records_only_add(records, shape, at + 1)
  headers.counts_decide_sizes(records[at], list[start..], shape, shape.counts_end())
}

// There's only one way to divide a list into records.
proof fn list_decides_records(first: [List<u8>], all: [List<u8>], shape: Shape) {
  require are_finished(first, shape), are_finished(all, shape), first.size <= all.size
  require end_to_end(first, shape).is_prefix_of(end_to_end(all, shape))
  decreases first.size
  claim first == all[..first.size]

  if first.size == 0 { return }
  last = first.size - 1
  list_decides_records(first[..last], all, shape)
  record_is_in_list(first, shape, last, end_to_end(all, shape))
  record_is_in_list(all, shape, last, end_to_end(all, shape))
}

proof fn next_record_is_there(first: [List<u8>], all: [List<u8>], shape: Shape) {
  require are_finished(first, shape), are_finished(all, shape), first.size < all.size
  require end_to_end(first, shape).is_prefix_of(end_to_end(all, shape))
  claim has_record_after(end_to_end(all, shape), shape, end_to_end(first, shape).size)

  list_decides_records(first, all, shape)
  record_is_in_list(all, shape, first.size, end_to_end(all, shape))
}

// No saved store is the beginning of another, and no two different stores are saved alike.
internal proof fn saved_form_is_unambiguous<L: Layout>(
  a: Store<L>,
  saved_a: [u8],
  b: Store<L>,
  saved_b: [u8],
) {
  require a.is_saved_as(saved_a), b.is_saved_as(saved_b), saved_a.is_prefix_of(saved_b)
  claim a.agrees_with(b) and saved_a.size == saved_b.size

  list_decides_records(a.records, b.records, L.shape)
}

internal proof fn saved_form_is_unique<L: Layout>(
  a: Store<L>,
  saved_a: [u8],
  b: Store<L>,
  saved_b: [u8],
) {
  require a.is_saved_as(saved_a), b.is_saved_as(saved_b), a.agrees_with(b)
  claim saved_a == saved_b

  order_start = 8 + a.next_number()
  list_start = order_start + 4 * a.records.size
  (listed_a, listed_b) = (saved_a[order_start..list_start], saved_b[order_start..list_start])
  prove saved_a[..8] == saved_b[..8]
  prove every at in 0..listed_a.size { listed_a[at] == listed_b[at] } by {
    place = at / 4
    prove word_at(listed_a, 4 * place) == word_at(listed_b, 4 * place)
  }
}
