// Edits a store's only record again and again, which would take gigabytes if each edit left a gap.
import trailing { Record, Store }
import ./checks { check, check_time }
import ./instructions { Instruction, c }

fn main() {
  began = Clock.monotonic()
  var store = Store<Instruction>.new(), record = c()
  store.add(record)
  for operand in 0..50_000 {
    record.reopen(store.read(0))
    record.push(:operands, u32(operand).le_bytes())
    store.replace(0, record)
    check(store.read(0).start == 0, "the record always starts at 0")
  }

  check(store.size() == 200_016, "the store takes 200,016 bytes")

  record.clear()
  record.resize(:labels, 10_000)
  store.replace(0, record)
  check(store.size() == 80_016, "the store shrinks to 80,016 bytes")
  for _ in 0..20_000 {
    for (labels, size) in [(9_999, 80_008), (10_000, 80_016)] {
      record.resize(:labels, labels)
      store.replace(0, record)
      check(store.size() == size, "the store takes 80,008 and 80,016 bytes in turn")
    }
  }

  check_time(began)
}
