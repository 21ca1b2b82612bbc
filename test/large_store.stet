// Fills a store past 2^32 bytes, where an offset or a total that was cut to 32 bits would show. It
// needs a little over 8 GiB of memory.
import trailing { Record, Store }
import ./checks { check }
import ./instructions { Instruction }

const record_size = 1 << 20
const record_count = 4100

fn check_records(store: Store<Instruction>) {
  check(store.compacted_size() == (record_count - 1) * record_size, "the total is exact")
  check(store.read(record_count - 1).start > 1 << 32, "the last record is past 32 bits")
  for number in 1..record_count {
    check(store.read(number).items(:note).load_le32(0) == number, "each number names its record")
  }
}

fn saved_store() -> List<u8> {
  var store = Store<Instruction>.new(), record = Record<Instruction>.new()
  record.resize(:note, record_size - 16)
  for number in 0..record_count {
    record.items(:note).store_le32(0, u32(number))
    store.add(record)
  }

  store.replace(record_count - 1, record)
  store.delete(0)
  store.take_back(store.add(record))
  check(store.size() == record_count * record_size, "a try's bytes come back past 32 bits")
  check_records(store)
  store.compact()
  check_records(store)
  store.save()
}

fn main() { check_records(Store<Instruction>.load(saved_store())) }
