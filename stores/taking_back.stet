// Removes the records from a number on. Those that are still after all the others are cut off at
// once, so a try that's taken back leaves no gap.
part of stores

// Deletes each record that has this number or a higher one, and returns how many there were. Their
// numbers are never given again. If records have only been added and taken back since the number
// was given, the store then ends where the oldest of them started.
pub fn Store.take_back(edit self, from: Int) -> ignorable Size fails NumberOutOfRange {
  claim succeeds == (0 <= from <= (old self).next_number())
  claim if fails or result == 0 { identical(self, old self) } else { @is_edited }
  claim if succeeds {
    @was_taken_back_from(old self, from)
      and result == (old self).numbers().count(number => number >= from)
  }

  claim never panics
  claim terminates

  if not 0 <= from <= @next_number() { fail NumberOutOfRange { number: from } }

  old_count = @count()
  spec var lowest = Int(@next_number())
  while @order.highest() is some(number) and number >= from {
    invariant from <= lowest and @was_taken_back_from(old self, lowest)
    invariant if @count() == old_count { identical(self, old self) } else { @is_edited }

    // Each pass removes a record, so none is spent on a number that's already gone.
    decreases @count()

    proof gone_numbers_are_skipped(old self, self, lowest, number + 1)
    proof one_number_fewer((old self).numbers(), number, @place_of(number))
    @take_back_newest(number)
    spec lowest = number
  }

  proof gone_numbers_are_skipped(old self, self, lowest, from)
  proof split_by_number((old self).numbers(), from)
  old_count - @count()
}

// Deletes the record that has the highest number. If it's stacked, nothing lies after it, so its
// bytes are cut off.
fn Store.take_back_newest(edit self, number: Int) {
  proved require @has(number),
    every later: Int {
      if later > number { not @has(later) }
    }

  spec at = (old self).place_of(number)
  claim @numbers() == (old self).numbers().without(at) and @records == (old @records).without(at)
  claim every other: Int { @has(other) == (other != number and (old self).has(other)) }
  claim every other: Int {
    if @has(other) { @record_of(other) == (old self).record_of(other) }
  }

  claim @starts == old @starts and @stacked_from == old @stacked_from and @is_edited
  claim @size() <= (old self).size()
  claim if number >= @stacked_from { @size() == (old self).start_of(number) }
  claim never panics

  proof if number >= @stacked_from { newest_lies_last(self, number) }

  @delete(number) catch _ { panic("the number names a record") }
  if number < @stacked_from { return }

  prove every place, other in @order.numbers {
    @starts[other] + @records[place].size <= @starts[number]
  }

  proof stored_records_fit(@bytes, L.shape, @starts, @order.numbers, @records, @starts[number])
  @bytes.truncate(@starts[number])
}
