// Takes back across a million numbers that are already gone, which would take minutes if a call's
// cost grew with those.
import random
import trailing { Store }
import ./checks { check, check_time }
import ./instructions { Instruction, a, c }

fn take_back(edit store: Store<Instruction>, from: u32, removed: Size, began: MonotonicTime) {
  check(store.take_back(from) == removed, "each call removes the records that are left")
  check_time(began)
}

fn undo_each_addition(adds_between: Size) {
  (began, small) = (Clock.monotonic(), c())
  var store = Store<Instruction>.new(), kept = List<u32>()
  for _ in 0..1_000_000 {
    kept.push(store.next_number())
    store.add(small)
  }

  while kept.pop() is some(from) {
    for _ in 0..adds_between { store.add(small) }
    take_back(edit store, from, 1 + adds_between, began)
  }

  check(store.size() == 0, "the store takes no bytes")
  check(store.next_number() == 1_000_000 * (1 + adds_between), "no number came back")
}

fn empty_a_scratch_store() {
  (began, large) = (Clock.monotonic(), a())
  var store = Store<Instruction>.new()
  for _ in 0..100_000 {
    for _ in 0..10 { store.add(large) }
    take_back(edit store, 0, 10, began)
    check(store.size() == 0, "the store takes no bytes")
  }
}

fn take_back_past_deleted(is_loaded: Bool) {
  (began, large, small) = (Clock.monotonic(), a(), c())
  var store = Store<Instruction>.new()
  for _ in 0..1_000_000 { store.add(small) }
  for number in 1..1_000_000 { store.delete(number) }
  if is_loaded { store = Store<Instruction>.load(store.save()) }

  for _ in 0..100_000 { take_back(edit store, 1, 0, began) }
  for _ in 0..100_000 {
    store.add(large)
    take_back(edit store, 1, 1, began)
  }

  check(store.count() == 1 and store.read(0).fields() == [3], "record 0 is left alone")
  check(store.compacted_size() == 16, "it would take 16 bytes once compacted")
}

// Whichever way the numbers went, taking back from old ones is quick.
fn take_back_after_drawn_history(seed: Int) {
  (began, small) = (Clock.monotonic(), c())
  var store = Store<Instruction>.new(), rng = random.new(seed), numbers = List<u32>()
  store.add(small)
  for _ in 0..10 {
    numbers.clear()
    for _ in 0..20_000 { numbers.push(store.add(small)) }
    oldest = numbers[0]
    match rng.below(3) {
      0 => numbers.reverse()
      1 => rng.shuffle(edit numbers)
      else => {}
    }

    for number in numbers.first_items(rng.below(2) * 10_000 + 10_000) { store.delete(number) }
    match rng.below(4) {
      0 => store = Store<Instruction>.load(store.save())
      1 => store.compact()
      else => {}
    }

    take_back(edit store, oldest, store.count() - 1, began)
  }

  for _ in 0..100_000 {
    (from, added) = (u32(1 + rng.below(store.next_number())), rng.below(3))
    for _ in 0..added { store.add_before(0, small) }
    if added > 0 and rng.below(2) == 0 { store.delete(store.next_number() - 1) }
    take_back(edit store, from, store.count() - 1, began)
  }
}

fn main() {
  for seed in 0..10 { take_back_after_drawn_history(seed) }
  undo_each_addition(adds_between: 0)
  undo_each_addition(adds_between: 1)
  empty_a_scratch_store()
  take_back_past_deleted(is_loaded: false)
  take_back_past_deleted(is_loaded: true)
}
