// Lemmas about a try, in which records are only added and taken back.
part of stores

internal proof fn try_begins<L: Layout>(store: Store<L>) { claim store.is_trying(store) }

internal proof fn try_adds<L: Layout>(
  began: Store<L>,
  before: Store<L>,
  after: Store<L>,
  at: Int,
  record: Record<L>,
) {
  require before.is_trying(began), after.was_added_to(before, at, before.next_number(), record)
  claim after.is_trying(began)

  (from, added) = (began.next_number(), before.next_number())
  prove after.numbers().without(at) == before.numbers()
  prove every number: Int { after.has(number) == (before.has(number) or number == added) }
  prove every number: Int {
    if before.has(number) { after.record_of(number) == before.record_of(number) }
  }

  filter_skips(after.numbers(), at, from)
  shapes.padding_is_relative(rounded_up(began.size(), L.shape.align), 0, L.shape.align)
  oldest = before.oldest_from(from)
  prove after.oldest_from(from) == if before.has(oldest) { oldest } else { added }
}

internal proof fn try_takes_back<L: Layout>(
  began: Store<L>,
  before: Store<L>,
  after: Store<L>,
  inner: Int,
) {
  require before.is_trying(began), inner >= began.next_number()
  require after.was_taken_back_from(before, inner)
  claim after.is_trying(began)

  from = began.next_number()
  lower_limit_decides(before.numbers(), from, inner)
  oldest = before.oldest_from(from)
  if before.has(oldest) and oldest < inner {
    prove after.oldest_from(from) == oldest
  } else {
    prove not after.has(after.oldest_from(from))
    prove if before.has(oldest) { before.oldest_from(inner) == oldest }
    if not before.has(oldest) {
      prove every number in before.numbers() { before.has(number) and number < inner }
      filter_all(before.numbers(), number => number < inner)
    }
  }
}

proof fn filter_skips(numbers: [u32], at: Int, limit: Int) {
  require 0 <= at < numbers.size, numbers[at] >= limit
  claim numbers.without(at).filter(number => number < limit)
    == numbers.filter(number => number < limit)
}
