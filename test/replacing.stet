// Edits a store's only record again and again, which would take gigabytes if each edit left a gap.
import trailing { Item, Layout, Record, Shape, Store }

table Instruction | item: Item {
  operands        | Item { size: 4, align: 4 }
  labels          | Item { size: 8, align: 8 }
  note            | Item { size: 1, align: 1 }
}

Instruction is Layout {
  shape = Shape.new(Instruction.all.map(array => array.item), fields_size: 1)

  fn index(self) -> Size { Int(self) }
}

fn check(holds: Bool, what: Str) {
  if not holds { panic("expected that {what}") }
}

fn main() {
  began = Clock.monotonic()
  var store = Store<Instruction>.new(), record = Record<Instruction>.new()
  record.fields()[0] = 3
  store.add(record)
  for operand in 0..50_000 {
    record.reopen(store.read(0))
    record.push(:operands, u32(operand).le_bytes())
    store.replace(0, record)
    check(store.read(0).start == 0, "the record always starts at 0")
  }

  check(store.size() == 200_016, "the store takes 200,016 bytes")

  record.clear()
  record.resize(:labels, 10_000)
  store.replace(0, record)
  check(store.size() == 80_016, "the store shrinks to 80,016 bytes")
  for _ in 0..20_000 {
    for (labels, size) in [(9_999, 80_008), (10_000, 80_016)] {
      record.resize(:labels, labels)
      store.replace(0, record)
      check(store.size() == size, "the store takes 80,008 and 80,016 bytes in turn")
    }
  }

  took = Clock.monotonic() - began
  check(took < 5s, "it takes a few seconds at most, and not {took}")
}
