// Rules about reopening a finished record.
part of proved

// Reopening a finished record and finishing it again gives the same fields and items.
pub fn reopen_then_finish<L: Layout>(
  original: Finished<L>,
  edit record: Record<L>,
  edit bytes: List<u8>,
  array: L,
) -> Bool fails TooLarge | Malformed {
  require array.index() < L.shape.items.size
  claim fails TooLarge(_) or (succeeds and result)

  record.reopen(original)
  start = record.finish(edit bytes)
  proof finished.squeezed_reads_back(record.raw_block(), bytes[start..], L.shape, array.index())
  again = Finished<L>.at(bytes, start)

  again.fields() == original.fields()
    and again.count(array) == original.count(array)
    and again.items(array) == original.items(array)
}

// Each record in a store, even one that was loaded, has just the bytes that finishing it gives.
pub fn reopen_from_store<L: Layout>(store: Store<L>, number: Int, edit record: Record<L>)
    fails NoRecord | TooLarge {
  claim if succeeds { record.squeezed() == store.record_of(number) }

  stored = store.read(number)
  record.reopen(stored)
  proof finished.reopened_squeezes_alike(
    stored.bytes,
    record.raw_block(),
    L.shape,
    L.shape.items.size,
  )
}
