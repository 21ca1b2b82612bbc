// Rules about editing and compacting a store.
part of proved

pub type StoreChange =
  | add
  | add_before(Int)
  | replace(Int)
  | delete(Int)
  | take_back(Int)
  | compact
  | save_and_load

// Unless it's deleted, taken back or replaced, a record reads the same after any change, whether or
// not that was refused. It also stays ahead of any other record that it was ahead of.
pub fn change_other_records<L: Layout>(
  edit store: Store<L>,
  change: StoreChange,
  record: Record<L>,
  number: Int,
  later: Int,
) fails NoRecord | NumberOutOfRange | OutOfNumbers | Unloadable {
  spec before = old store
  spec is_taken_back = change is :take_back(from) and 0 <= from <= number
  claim if is_taken_back { not store.has(number) }
  claim if before.has(number) and change != :delete(number) and not is_taken_back {
    store.has(number)
      and store.record_of(number)
        == if change == :replace(number) { record.squeezed() } else { before.record_of(number) }
  }

  claim if store.has(number) and store.has(later) and before.has(number) and before.has(later) {
    (store.place_of(number) < store.place_of(later))
      == (before.place_of(number) < before.place_of(later))
  }

  // A number that was deleted or taken back never names a record again.
  claim if number < before.next_number() and not before.has(number) { not store.has(number) }
  claim store.next_number() >= before.next_number()

  match change {
    :add => store.add(record)
    :add_before(other) => store.add_before(other, record)
    :replace(other) => store.replace(other, record)
    :delete(other) => store.delete(other)
    :take_back(from) => store.take_back(from)
    :compact => store.compact()
    :save_and_load => store = save_then_load(store)
  }
}

// However often the record at a store's end is replaced, the store ends with just the last
// replacement, at the same offset, and no other record changes.
pub fn replace_at_end<L: Layout>(edit store: Store<L>, number: Int, records: [Record<L>])
    fails NoRecord {
  proved require store.is_at_end(number)
  claim succeeds and was_replaced_in_place(store, old store, number, records)

  for done, record in records {
    invariant store.is_at_end(number)
    invariant was_replaced_in_place(store, old store, number, records[..done])

    store.replace(number, record)
  }
}

// Whether a number names the last of these records, if there are any, and the store ends with it.
// Every record has its old place and offset, and the others have their old bytes.
spec fn was_replaced_in_place<L: Layout>(
  store: Store<L>,
  before: Store<L>,
  number: Int,
  records: [Record<L>],
) -> Bool {
  store.numbers() == before.numbers()
    and (every other: Int {
      if before.has(other) {
        store.start_of(other) == before.start_of(other)
          and (other == number or store.record_of(other) == before.record_of(other))
      }
    })
    and if records.last() is some(last) {
      store.record_of(number) == last.squeezed()
        and store.size() == before.start_of(number) + last.squeezed().size
    }
}

// Adding at the end of a compact store gives the list that finishing the record onto its list
// would. So a store's list is always the one that finishing each record in turn gives.
pub fn add_like_finish<L: Layout>(edit store: Store<L>, record: Record<L>) -> Bool
    fails OutOfNumbers | stores.NotCompacted {
  claim fails OutOfNumbers(_) or (succeeds and result)

  store.compact()
  var list = store.as_list().list()
  record.finish(edit list)
  store.add(record)
  store.as_list() == list and store.compacted_size() == list.size and store.size() == list.size
}
