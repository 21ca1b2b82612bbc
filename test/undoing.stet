// Takes back across a million numbers that are already gone, which would take minutes if a call's
// cost grew with those.
import random
import trailing { Item, Layout, Record, Shape, Store }

table Instruction | item: Item {
  operands        | Item { size: 4, align: 4 }
  labels          | Item { size: 8, align: 8 }
  note            | Item { size: 1, align: 1 }
}

Instruction is Layout {
  shape = Shape.new(Instruction.all.map(array => array.item), fields_size: 1)

  fn index(self) -> Size { Int(self) }
}

fn check(holds: Bool, what: Str) {
  if not holds { panic("expected that {what}") }
}

fn instruction(opcode: u8, operands: [u32]) -> Record<Instruction> {
  var record = Record<Instruction>.new()
  record.fields()[0] = opcode
  for operand in operands { record.push(:operands, operand.le_bytes()) }
  record
}

fn take_back(edit store: Store<Instruction>, from: u32, removed: Size, deadline: MonotonicTime) {
  check(store.take_back(from) == removed, "each call removes the records that are left")
  check(Clock.monotonic() < deadline, "it takes a few seconds at most")
}

fn undo_each_addition(adds_between: Size) {
  (deadline, c) = (Clock.monotonic() + 5s, instruction(3, []))
  var store = Store<Instruction>.new(), kept = List<u32>()
  for _ in 0..1_000_000 {
    kept.push(store.next_number())
    store.add(c)
  }

  while kept.pop() is some(from) {
    for _ in 0..adds_between { store.add(c) }
    take_back(edit store, from, 1 + adds_between, deadline)
  }

  check(store.size() == 0, "the store takes no bytes")
  check(store.next_number() == 1_000_000 * (1 + adds_between), "no number came back")
}

fn empty_a_scratch_store() {
  (deadline, a) = (Clock.monotonic() + 5s, instruction(1, [1, 2, 3]))
  var store = Store<Instruction>.new()
  for _ in 0..100_000 {
    for _ in 0..10 { store.add(a) }
    take_back(edit store, 0, 10, deadline)
    check(store.size() == 0, "the store takes no bytes")
  }
}

fn take_back_past_deleted(is_loaded: Bool) {
  (deadline, a, c) = (Clock.monotonic() + 5s, instruction(1, [1, 2, 3]), instruction(3, []))
  var store = Store<Instruction>.new()
  for _ in 0..1_000_000 { store.add(c) }
  for number in 1..1_000_000 { store.delete(number) }
  if is_loaded { store = Store<Instruction>.load(store.save()) }

  for _ in 0..100_000 { take_back(edit store, 1, 0, deadline) }
  for _ in 0..100_000 {
    store.add(a)
    take_back(edit store, 1, 1, deadline)
  }

  check(store.count() == 1 and store.read(0).fields() == [3], "record 0 is left alone")
  check(store.compacted_size() == 16, "it would take 16 bytes once compacted")
}

// Whichever way the numbers went, taking back from old ones is quick.
fn take_back_after_drawn_history(seed: Int) {
  (deadline, c) = (Clock.monotonic() + 5s, instruction(3, []))
  var store = Store<Instruction>.new(), rng = random.new(seed), numbers = List<u32>()
  store.add(c)
  for _ in 0..10 {
    numbers.clear()
    for _ in 0..20_000 { numbers.push(store.add(c)) }
    oldest = numbers[0]
    match rng.below(3) {
      0 => numbers.reverse()
      1 => rng.shuffle(edit numbers)
      else => {}
    }

    for number in numbers.first_items(rng.below(2) * 10_000 + 10_000) { store.delete(number) }
    match rng.below(4) {
      0 => store = Store<Instruction>.load(store.save())
      1 => store.compact()
      else => {}
    }

    take_back(edit store, oldest, store.count() - 1, deadline)
  }

  for _ in 0..100_000 {
    (from, added) = (u32(1 + rng.below(store.next_number())), rng.below(3))
    for _ in 0..added { store.add_before(0, c) }
    if added > 0 and rng.below(2) == 0 { store.delete(store.next_number() - 1) }
    take_back(edit store, from, store.count() - 1, deadline)
  }
}

fn main() {
  for seed in 0..10 { take_back_after_drawn_history(seed) }
  undo_each_addition(adds_between: 0)
  undo_each_addition(adds_between: 1)
  empty_a_scratch_store()
  take_back_past_deleted(is_loaded: false)
  take_back_past_deleted(is_loaded: true)
}
