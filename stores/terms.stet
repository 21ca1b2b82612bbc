// The terms that the claims about a store are written in. None of this is ever run.
part of stores

internal spec fn Store.numbers(self) -> [u32] { @order.numbers }

internal spec fn Store.has(self, number: Int) -> Bool { @order.holds(number) }

internal spec fn Store.place_of(self, number: Int) -> Int { @order.place_of(number) }

internal spec fn Store.record_of(self, number: Int) -> [u8] {
  if @has(number) { @records[@place_of(number)] } else { [] }
}

internal spec fn Store.start_of(self, number: Int) -> Int { @starts.get(number) else 0 }

// Whether nothing follows a record but, at most, the padding that a next one would need.
internal spec fn Store.is_at_end(self, number: Int) -> Bool {
  @has(number) and @size() <= rounded_up(@start_of(number) + @record_of(number).size, L.shape.align)
}

// Whether nothing at all follows it.
spec fn Store.ends_with(self, number: Int) -> Bool {
  @size() == @start_of(number) + @record_of(number).size
}

internal spec fn Store.list(self) -> [u8] { end_to_end(@records, L.shape) }

// Whether two stores have the same records, numbers, order and next number.
internal spec fn Store.agrees_with(self, other: Store<L>) -> Bool {
  @records == other.records
    and @numbers() == other.numbers()
    and @next_number() == other.next_number()
}

// Whether this is the store `before`, with a record added at a place under the next number.
internal spec fn Store.was_added_to(
  self,
  before: Store<L>,
  at: Int,
  number: u32,
  record: Record<L>,
) -> Bool {
  0 <= at <= before.records.size
    and number == before.next_number()
    and @next_number() == number + 1
    and @numbers() == before.numbers()[..at] + [number] + before.numbers()[at..]
    and @records == before.records[..at] + [record.squeezed()] + before.records[at..]
    and @moved_only(before, number)
    and @start_of(number) == rounded_up(before.size(), L.shape.align)
    and @stacked_from == before.stacked_from
}

// Whether this is the store `before`, without its records from a number on.
internal spec fn Store.was_taken_back_from(self, before: Store<L>, from: Int) -> Bool {
  oldest = before.oldest_from(from)
  @numbers() == before.numbers().filter(number => number < from)
    and @starts == before.starts
    and @stacked_from == before.stacked_from
    and (every number: Int { @has(number) == (before.has(number) and number < from) })
    and (every number: Int {
      if @has(number) { @record_of(number) == before.record_of(number) }
    })
    and @size() <= before.size()
    and (@size() == before.size() or @count() < before.count())
    and if before.has(oldest) and oldest >= @stacked_from { @size() == before.start_of(oldest) }
}

// The lowest number from `from` on that names a record, or the next number if none does.
internal spec fn Store.oldest_from(self, from: Int) -> Int {
  decreases @next_number() - from
  claim result >= from and every lower in from..result { not @has(lower) }
  claim @has(result) or result >= @next_number()

  if from >= @next_number() or @has(from) { from } else { @oldest_from(from + 1) }
}

// Whether every other record has the offset that it had.
spec fn Store.moved_only(self, before: Store<L>, number: Int) -> Bool {
  every other in 0..before.next_number() {
    other == number or @start_of(other) == before.start_of(other)
  }
}

// Whether each record from this number on is known to lie after all those with lower numbers.
internal spec fn Store.is_stacked_from(self, number: Int) -> Bool {
  @stacked_from <= number <= @next_number()
}

// Whether this store is in a try that began at `before`. The try's bytes begin at the first aligned
// offset after that store's, even when its records have all been taken back.
internal spec fn Store.is_trying(self, before: Store<L>) -> Bool {
  from = before.next_number()
  base = rounded_up(before.size(), L.shape.align)
  oldest = @oldest_from(from)
  @is_stacked_from(from)
    and @numbers().filter(number => number < from) == before.numbers()
    and (every number: Int {
      if before.has(number) {
        @has(number)
          and @record_of(number) == before.record_of(number)
          and @start_of(number) == before.start_of(number)
      }
    })
    and if @has(oldest) {
      @start_of(oldest) == base
    } else {
      @size() == if @next_number() == from { before.size() } else { base }
    }
}

// The list that finishing each of these records in turn would give.
spec fn end_to_end(records: [List<u8>], shape: Shape) -> [u8] {
  last = records.last() else return []
  before = end_to_end(records[..records.size - 1], shape)
  before + repeated_byte(0, rounded_up(before.size, shape.align) - before.size) + last
}

spec fn padded_sum(records: [List<u8>], shape: Shape) -> Int {
  records.sum(record => rounded_up(record.size, shape.align))
}

spec fn are_finished(records: [List<u8>], shape: Shape) -> Bool {
  every record in records { finished.is_finished(record, shape) }
}

// Whether each record from a number on starts after all those with lower numbers.
spec fn are_stacked(starts: [Size], order: Order, from: Size) -> Bool {
  opaque

  every newer in from..starts.size {
    every older in 0..newer {
      if order.holds(older) and order.holds(newer) { starts[older] < starts[newer] }
    }
  }
}

// Whether each record is at the aligned start that its number has, and overlaps no other.
spec fn are_stored(
  bytes: [u8],
  shape: Shape,
  starts: [Size],
  numbers: [u32],
  records: [List<u8>],
) -> Bool {
  numbers.size == records.size
    and (every at, number in numbers {
      number < starts.size
        and is_multiple(starts[number], shape.align)
        and appears_at(bytes, records[at], starts[number])
    })
    and every a in 0..numbers.size {
      every b in 0..numbers.size {
        a == b
          or starts[numbers[a]] + records[a].size <= starts[numbers[b]]
          or starts[numbers[b]] + records[b].size <= starts[numbers[a]]
      }
    }
}
