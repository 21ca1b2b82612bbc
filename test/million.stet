// Runs a pass over a million instructions, which would take hours if an edit's cost grew with the
// store.
import trailing { Item, Layout, Record, Shape, Store }

table Instruction | item: Item {
  operands        | Item { size: 4, align: 4 }
  labels          | Item { size: 8, align: 8 }
  note            | Item { size: 1, align: 1 }
}

Instruction is Layout {
  shape = Shape.new(Instruction.all.map(array => array.item), fields_size: 1)

  fn index(self) -> Size { Int(self) }
}

fn check(holds: Bool, what: Str) {
  if not holds { panic("expected that {what}") }
}

fn run_pass(edit store: Store<Instruction>) {
  var record = Record<Instruction>.new(), halt = Record<Instruction>.new(), next = store.first()
  halt.fields()[0] = 3
  while next is some(number) {
    next = store.after(number)
    if number % 4 == 0 {
      store.delete(number)
      continue
    }

    record.reopen(store.read(number))
    record.push(:operands, number.le_bytes())
    store.replace(number, record)
    if number % 10 == 5 { store.add_before(number, halt) }
  }
}

fn check_result(store: Store<Instruction>) {
  check(store.count() == 850_000, "850,000 records are left")
  check(store.compacted_size() == 25_600_000, "they take 25,600,000 bytes once compacted")

  var next = store.first()
  for number in 0..1_000_000 {
    if number % 4 == 0 { continue }
    if number % 10 == 5 {
      added = 1_000_000 + number / 10
      check(next == u32(added) and store.read(added).fields() == [3], "the added one is in place")
      next = store.after(added)
    }

    check(next == u32(number), "the order is kept")
    check(store.read(number).item(:operands, 3).load_le32(0) == number, "the operand was added")
    next = store.after(number)
  }

  check(next is none, "nothing else follows")
}

fn main() {
  began = Clock.monotonic()
  var store = Store<Instruction>.new(), record = Record<Instruction>.new()
  record.fields()[0] = 1
  for operand in [u32(1), 2, 3] { record.push(:operands, operand.le_bytes()) }
  for _ in 0..1_000_000 { store.add(record) }

  run_pass(edit store)
  check_result(store)
  loaded = Store<Instruction>.load(store.save())
  check_result(loaded)
  store.compact()
  check(store.size() == 25_600_000 and store.as_list() == loaded.as_list(), "the lists are equal")

  took = Clock.monotonic() - began
  check(took < 5s, "it takes a few seconds at most, and not {took}")
}
