// Lemmas about a store's records, and the list that they make.
part of stores

proof fn one_more_record(records: [List<u8>], shape: Shape, done: Int) {
  require 0 <= done < records.size

  spec before = end_to_end(records[..done], shape)
  claim end_to_end(records[..done + 1], shape)
    == before + repeated_byte(0, rounded_up(before.size, shape.align) - before.size) + records[done]

  prove records[..done + 1][..done] == records[..done]
}

// Every record but the last is followed by its padding.
proof fn end_to_end_size(records: [List<u8>], shape: Shape) {
  decreases records.size

  spec size = end_to_end(records, shape).size
  claim rounded_up(size, shape.align) == padded_sum(records, shape)
  claim if records.last() is some(last) {
    size == padded_sum(records, shape) - rounded_up(last.size, shape.align) + last.size
  }

  last = records.last() else return
  earlier = records[..records.size - 1]
  end_to_end_size(earlier, shape)
  shapes.padding_is_relative(padded_sum(earlier, shape), last.size, shape.align)
}
