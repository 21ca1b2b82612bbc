// Takes back many tries from a store of a million instructions, which would take minutes if a
// call's cost grew with the store.
import trailing { Item, Layout, Record, Shape, Store }

table Instruction | item: Item {
  operands        | Item { size: 4, align: 4 }
  labels          | Item { size: 8, align: 8 }
  note            | Item { size: 1, align: 1 }
}

Instruction is Layout {
  shape = Shape.new(Instruction.all.map(array => array.item), fields_size: 1)

  fn index(self) -> Size { Int(self) }
}

fn check(holds: Bool, what: Str) {
  if not holds { panic("expected that {what}") }
}

fn check_million_are_left(store: Store<Instruction>) {
  var next = store.first()
  for number in 0..1_000_000 {
    check(next == u32(number), "the order is kept")
    next = store.after(number)
  }

  check(next is none, "nothing else follows")
}

fn main() {
  began = Clock.monotonic()
  var store = Store<Instruction>.new(), a = Record<Instruction>.new(), b = Record<Instruction>.new()
  a.fields()[0] = 1
  for operand in [u32(1), 2, 3] { a.push(:operands, operand.le_bytes()) }
  b.fields()[0] = 2
  b.push(:operands, u32(42).le_bytes())
  b.push(:labels, u64(4096).le_bytes())
  b.extend(:note, "hot loop")
  for _ in 0..1_000_000 { store.add(a) }

  for _ in 0..100_000 {
    from = store.next_number()
    for _ in 0..10 { store.add_before(500_000, b) }
    check(store.take_back(from) == 10, "each call removes 10 records")
  }

  check_million_are_left(store)
  check(store.size() == 32_000_000, "the store takes 32,000,000 bytes")

  // It's as quick when an older record has moved past the try, whose bytes then stay.
  for number in 0..100_000 {
    from = store.add(b)
    store.replace(number, b)
    check(store.take_back(from) == 1, "each call removes 1 record")
  }

  check_million_are_left(store)
  check(store.take_back(0) == 1_000_000 and store.count() == 0, "one call can remove them all")

  took = Clock.monotonic() - began
  check(took < 5s, "it takes a few seconds at most, and not {took}")
}
