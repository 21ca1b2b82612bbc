// Takes back many tries from a store of a million instructions, which would take minutes if a
// call's cost grew with the store.
import trailing { Store }
import ./checks { check, check_time }
import ./instructions { Instruction, a, b }

fn check_million_are_left(store: Store<Instruction>) {
  var next = store.first()
  for number in 0..1_000_000 {
    check(next == u32(number), "the order is kept")
    next = store.after(number)
  }

  check(next is none, "nothing else follows")
}

fn main() {
  (began, kept, tried) = (Clock.monotonic(), a(), b())
  var store = Store<Instruction>.new()
  for _ in 0..1_000_000 { store.add(kept) }

  for _ in 0..100_000 {
    from = store.next_number()
    for _ in 0..10 { store.add_before(500_000, tried) }
    check(store.take_back(from) == 10, "each call removes 10 records")
  }

  check_million_are_left(store)
  check(store.size() == 32_000_000, "the store takes 32,000,000 bytes")

  // It's as quick when an older record has moved past the try, whose bytes then stay.
  for number in 0..100_000 {
    from = store.add(tried)
    store.replace(number, tried)
    check(store.take_back(from) == 1, "each call removes 1 record")
  }

  check_million_are_left(store)
  check(store.take_back(0) == 1_000_000 and store.count() == 0, "one call can remove them all")
  check_time(began)
}
