// Runs a pass over a million instructions, which would take hours if an edit's cost grew with the
// store.
import trailing { Record, Store }
import ./checks { check, check_time }
import ./instructions { Instruction, a, c }

fn run_pass(edit store: Store<Instruction>) {
  halt = c()
  var record = Record<Instruction>.new(), next = store.first()
  while next is some(number) {
    next = store.after(number)
    if number % 4 == 0 {
      store.delete(number)
      continue
    }

    record.reopen(store.read(number))
    record.push(:operands, number.le_bytes())
    store.replace(number, record)
    if number % 10 == 5 { store.add_before(number, halt) }
  }
}

fn check_result(store: Store<Instruction>) {
  check(store.count() == 850_000, "850,000 records are left")
  check(store.compacted_size() == 25_600_000, "they take 25,600,000 bytes once compacted")

  var next = store.first()
  for number in 0..1_000_000 {
    if number % 4 == 0 { continue }
    if number % 10 == 5 {
      added = 1_000_000 + number / 10
      check(next == u32(added) and store.read(added).fields() == [3], "the added one is in place")
      next = store.after(added)
    }

    check(next == u32(number), "the order is kept")
    check(store.read(number).item(:operands, 3).load_le32(0) == number, "the operand was added")
    next = store.after(number)
  }

  check(next is none, "nothing else follows")
}

fn main() {
  (began, record) = (Clock.monotonic(), a())
  var store = Store<Instruction>.new()
  for _ in 0..1_000_000 { store.add(record) }

  run_pass(edit store)
  check_result(store)
  loaded = Store<Instruction>.load(store.save())
  check_result(loaded)
  store.compact()
  check(store.size() == 25_600_000 and store.as_list() == loaded.as_list(), "the lists are equal")
  check_time(began)
}
