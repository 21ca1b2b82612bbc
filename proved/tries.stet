// Rules about a try, in which records are added to a store and then taken back.
part of proved

pub type TryStep<L: Layout> = add(Record<L>) | add_before(Int, Record<L>) | take_back(Int)

// Takes a step, and carries on if it's refused.
fn take_step<L: Layout>(edit store: Store<L>, step: TryStep<L>) {
  spec before = old store
  claim identical(store, before) or match step {
    :add(record) => store.was_added_to(before, before.count(), before.next_number(), record)
    :add_before(number, record) =>
      store.was_added_to(before, before.place_of(number), before.next_number(), record)
    :take_back(from) => store.was_taken_back_from(before, from)
  }

  match step {
    :add(record) => {
      _ = store.add(record) catch _ { return }
    }
    :add_before(number, record) => {
      _ = store.add_before(number, record) catch _ { return }
    }
    :take_back(from) => {
      _ = store.take_back(from) catch _ { return }
    }
  }
}

// If records have only been added and taken back since a number was given, taking back from it ends
// the store where the oldest removed record started. Returns the store from just before that call.
pub fn bytes_come_back<L: Layout>(edit store: Store<L>, steps: [TryStep<L>]) -> Store<L>
    fails NumberOutOfRange {
  claim succeeds
  claim if succeeds {
    oldest = result.oldest_from((old store).next_number())
    if result.has(oldest) { store.size() == result.start_of(oldest) }
  }

  from = store.next_number()
  for step in steps {
    // Neither kind of step moves a record, so those that were added stay after all the others.
    invariant store.is_stacked_from(from)

    take_step(edit store, step)
  }

  before = copy store
  store.take_back(from)
  before
}

// A try that only adds records, with any other tries inside it, leaves the records, their order and
// their offsets as they were. All that it adds to the size is the padding before its first record.
pub fn try_and_take_back<L: Layout>(edit store: Store<L>, steps: [TryStep<L>])
    fails NumberOutOfRange {
  spec before = old store
  claim succeeds and has_same_records(store, before)
  claim store.size()
    == if store.next_number() == before.next_number() {
      before.size()
    } else {
      shapes.rounded_up(before.size(), L.shape.align)
    }

  from = store.next_number()
  proof stores.try_begins(store)
  for step in steps {
    invariant store.is_trying(before)

    if step is :take_back(inner) and inner < from { continue }  // That wouldn't be inside the try.
    spec earlier = store
    take_step(edit store, step)
    proof if not identical(store, earlier) {
      match step {
        :add(record) => stores.try_adds(before, earlier, store, earlier.count(), record)
        :add_before(number, record) =>
          stores.try_adds(before, earlier, store, earlier.place_of(number), record)
        :take_back(inner) => stores.try_takes_back(before, earlier, store, inner)
      }
    }
  }

  spec tried = store
  store.take_back(from)
  proof stores.try_takes_back(before, tried, store, from)
}

// Once such a try has added a record, no later ones change how many bytes the records take.
pub fn repeat_tries<L: Layout>(
  edit store: Store<L>,
  first: [TryStep<L>],
  later: [List<TryStep<L>>],
) -> Bool fails NumberOutOfRange {
  claim succeeds and result

  from = store.next_number()
  try_and_take_back(edit store, first)
  if store.next_number() == from { return true }

  size = store.size()
  for steps in later {
    // The size is now aligned, so a try has no padding to add.
    invariant store.size() == size

    try_and_take_back(edit store, steps)
  }

  store.size() == size
}

// The try that README.md shows, which readme.tests compares with this one. Unless it pays, it
// leaves none of its records behind, whichever step fails.
pub fn try_inlining<L: Layout>(
  edit store: Store<L>,
  call: u32,
  body: [u32],
  max_bytes: Size,
) -> Bool {
  claim (succeeds and result) or has_same_records(store, old store)

  (from, old_size) = (store.next_number(), store.size())
  proof stores.try_begins(store)
  var record = Record<L>.new()
  {
    for number in body {
      invariant store.is_trying(old store)

      record.reopen(store.read(number))
      spec earlier = store
      store.add_before(call, record)
      proof stores.try_adds(old store, earlier, store, earlier.place_of(call), record)
    }

    if store.size() - old_size <= max_bytes {
      store.delete(call)  // This comes last, since it couldn't be taken back.
      return true
    }
  } catch problem {
    store.take_back(from)  // A failure doesn't undo the steps before it.
    fail problem
  }

  store.take_back(from)  // The records, their order and their offsets are as they were.
  false
}

// Whether two stores have the same records, under the same numbers, in the same order and at the
// same offsets.
spec fn has_same_records<L: Layout>(store: Store<L>, before: Store<L>) -> Bool {
  store.numbers() == before.numbers() and every number: Int {
    if before.has(number) {
      store.record_of(number) == before.record_of(number)
        and store.start_of(number) == before.start_of(number)
    }
  }
}
