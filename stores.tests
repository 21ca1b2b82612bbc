// The tests in stores/ use the stores, the helpers and the model that are declared here too.
import ./test/instructions { Instruction, a, b, c, instruction, listed }

fn store_of(records: [Record<Instruction>]) -> Store<Instruction> {
  var store = Store<Instruction>.new()
  for record in records { store.add(record) }
  store
}

// A, B and C have the numbers 0, 1 and 2, start at 0, 32 and 72, and take 88 bytes.
fn usual_store() -> Store<Instruction> { store_of([a(), b(), c()]) }

// The usual store, after A has been given the operands 4 and 5.
fn grown_store() -> Store<Instruction> {
  var store = usual_store(), record = Record<Instruction>.new()
  record.reopen(store.read(0))
  for operand in [u32(4), 5] { record.push(:operands, operand.le_bytes()) }
  store.replace(0, record)
  store
}

fn longer_a() -> Record<Instruction> { instruction(1, [1, 2, 3, 4, 5], [], "") }

// The grown store, after B has been deleted and another C has been added first.
fn edited_store() -> Store<Instruction> {
  var store = grown_store()
  store.compact()
  store.delete(1)
  expect store.add_before(0, c()) == 3
  store
}

fn load(saved: [u8]) -> Store<Instruction> { Store<Instruction>.load(saved) }

fn Store.walk(self) -> List<u32> {
  var numbers = List<u32>(), next = @first()
  while next is some(number) {
    numbers.push(number)
    next = @after(number)
  }

  numbers
}

fn Store.offsets(self) -> List<Size> { @walk().map(number => @read(number).start) }

fn is_same(store: Store<Instruction>, other: Store<Instruction>) -> Bool {
  store.bytes == other.bytes
    and store.starts == other.starts
    and store.padded_total == other.padded_total
    and store.is_edited == other.is_edited
    and store.stacked_from == other.stacked_from
    and store.save() == other.save()
}

test "records get their numbers in turn, and each starts at the next aligned offset" {
  var store = Store<Instruction>.new()
  expect store.add(a()) == 0 and store.add(b()) == 1 and store.add(c()) == 2
  expect store.offsets() == [0, 32, 72] and store.size() == 88
}

test "a smaller replacement stays at its offset" {
  var store = usual_store()
  store.replace(1, a())
  expect store.read(1).start == 32 and store.read(1).bytes == listed([a()])
  expect store.size() == 88 and store.compacted_size() == 80
}

test "a larger replacement keeps its place in the order, and moves no other record" {
  var store = grown_store()
  expect store.walk() == [0, 1, 2] and store.offsets()[1..] == [32, 72]
  expect store.read(0).bytes == listed([longer_a()])

  store.compact()
  expect store.offsets() == [0, 40, 80] and store.size() == 96
  expect store.as_list() == listed([longer_a(), b(), c()])
}

test "a replacement for the record at the store's end stays there, wherever it is in the order" {
  var store = usual_store()
  for (number, record, start, size) in [
    (2, b(), 72, 112),
    (0, b(), 112, 152),
    (0, c(), 112, 128),
    (2, a(), 72, 128),
    (2, b(), 128, 168),
  ] {
    store.replace(number, record)
    expect store.read(number).start == start and store.size() == size
  }

  expect store.walk() == [0, 1, 2]
  expect store.as_list() fails NotCompacted {}
  store.compact()
  expect store.size() == 96 and store.as_list() == listed([c(), b(), b()])
}

test "a record is at the store's end if only padding follows it, and isn't if a gap does" {
  var store = store_of([a(), b()])
  store.take_back(1)
  expect store.size() == 32
  store.replace(0, b())
  expect store.read(0).start == 0 and store.size() == 40

  expect store.add(c()) == 2 and store.add(a()) == 3 and store.offsets() == [0, 40, 56]
  store.delete(3)
  expect store.size() == 84
  store.replace(2, a())
  expect store.read(2).start == 88 and store.size() == 116
}

test "a number that names no record is refused, and uses up no number" {
  var store = edited_store()
  expect store.walk() == [3, 0, 2] and store.before(3) is none and store.after(2) is none

  number = each(1, 4, -1, max_numbers, 1 << 32, Int.max_value(), Int.min_value())
  before = copy store
  expect store.read(number) fails NoRecord { number }
  expect store.replace(number, a()) fails NoRecord { number }
  expect store.delete(number) fails NoRecord { number }
  expect store.add_before(number, a()) fails NoRecord { number }
  expect store.before(number) fails NoRecord { number }
  expect store.after(number) fails NoRecord { number }
  expect is_same(store, before) and store.add(a()) == 4
}

test "each failure says what went wrong" {
  var store = usual_store(), record = a(), texts = List<Text>()
  (saved, list) = (store.save(), listed([a(), b(), c()]))
  _ = store.read(7) catch problem { texts.push("{problem}") }
  _ = store.take_back(4) catch problem { texts.push("{problem}") }
  _ = load(saved[..saved.size - 1]) catch problem { texts.push("{problem}") }
  _ = Finished<Instruction>.at(list, 4) catch problem { texts.push("{problem}") }
  record.resize(:labels, 1 << 29) catch problem { texts.push("{problem}") }

  expect texts == [
    "no record has the number 7",
    "can't take back from 4, which isn't from 0 to the next number",
    "the saved store is cut short",
    "a record of this shape can't start at that offset",
    "a record can't be larger than 4294967295 bytes",
  ]
}

test "editing a copy of a store leaves the original as it was" {
  original = usual_store()
  saved = original.save()
  var store = copy original
  store.replace(2, b())
  store.take_back(1)
  store.add(c())
  expect store.walk() == [0, 3] and store.offsets() == [0, 32] and store.size() == 48
  expect original.save() == saved and original.as_list().size == 88 and original.next_number() == 3
}

const call_opcode = 2

// The pass that README.md shows.
fn run_pass(edit store: Store<Instruction>, check_stack: Record<Instruction>) {
  var record = Record<Instruction>.new(), next = store.first()
  while next is some(number) {
    next = store.after(number)  // Ask first, since a deleted number has nothing after it.
    opcode = store.read(number).fields()[0]
    if opcode == 0 {
      store.delete(number)
      continue
    }

    record.reopen(store.read(number))
    record.push(:operands, u32(42).le_bytes())
    store.replace(number, record)
    if opcode == call_opcode { store.add_before(number, check_stack) }
  }

  store.compact()
}

test "a pass deletes, replaces and adds records as it walks through them" {
  var store = store_of([instruction(0, [], [], ""), a(), b()])
  run_pass(edit store, c())
  expect store.walk() == [1, 3, 2] and store.offsets() == [0, 32, 48]
  expect store.walk().map(number => store.read(number).bytes.size) == [32, 16, 40]
  expect store.as_list().size == 88
}

// The rest of this file compares a store with a model, over generated steps.

type Count = u8 where it <= 5
data Sample { fill: u8, operands: Count, labels: Count, note: Count }

fn Sample.record(self) -> Record<Instruction> {
  instruction(
    @fill,
    List.filled(@operands, u32(@fill) * 0x0101_0101),
    List.filled(@labels, u64(@fill) + 1),
    "n".repeat(@note),
  )
}

// With so few numbers, most steps name a record and some don't.
type Number = u8 where it <= 7

type Step =
  | add(Sample)
  | add_before(Number, Sample)
  | replace(Number, Sample)
  | delete(Number)
  | take_back(Number)
  | compact
  | save_and_load

data Entry { number: u32, record: Record<Instruction> }

// A plain version of a store, which is a list of open records. Keep it apart from the real one.
data Model {
  entries: List<Entry> = [],
  next_number: u32 = 0,

  // The numbers since whose giving records have only been added and taken back.
  only_tried_since: List<u32> = [],
}

fn Model.place_of(self, number: u32) -> Size? {
  @entries.find_where(entry => entry.number == number)
}

fn Model.insert(edit self, at: Size, record: Record<Instruction>) -> u32 {
  @entries.insert(at, Entry { number: @next_number, record })
  @only_tried_since.push(@next_number)
  @next_number += 1
  @next_number - 1
}

fn Model.list(self) -> List<u8> { listed(@entries.map(entry => entry.record)) }

// Builds a store by additions and deletions alone, so that it has another history.
fn Model.store(self) -> Store<Instruction> {
  var store = Store<Instruction>.new()
  for number in 0..@next_number {
    at = @place_of(number) else {
      store.delete(store.add(b()))
      continue
    }

    if @entries[at..].first_where(entry => entry.number < number) is some(later) {
      store.add_before(later.number, @entries[at].record)
    } else {
      store.add(@entries[at].record)
    }
  }

  store
}

fn take_step(edit store: Store<Instruction>, edit model: Model, step: Step) {
  match step {
    :add(sample) => {
      expect store.add(sample.record()) == model.insert(model.entries.size, sample.record())
    }
    :add_before(number, sample) => if model.place_of(number) is some(at) {
      expect store.add_before(number, sample.record()) == model.insert(at, sample.record())
    } else {
      expect store.add_before(number, sample.record()) fails NoRecord { number }
    }
    :replace(number, sample) => if model.place_of(number) is some(at) {
      (start, size) = (store.read(number).start, store.read(number).bytes.size)
      (new_size, end) = (listed([sample.record()]).size, store.size())
      expected = if end <= (start + size).round_up(8) {
        (start, start + new_size)
      } else if new_size <= size {
        (start, end)
      } else {
        (end.round_up(8), end.round_up(8) + new_size)
      }

      store.replace(number, sample.record())
      model.entries[at].record = sample.record()
      model.only_tried_since.clear()
      expect (store.read(number).start, store.size()) == expected
    } else {
      expect store.replace(number, sample.record()) fails NoRecord { number }
    }
    :delete(number) => if model.place_of(number) is some(at) {
      store.delete(number)
      model.entries.remove(at)
      model.only_tried_since.clear()
    } else {
      expect store.delete(number) fails NoRecord { number }
    }
    :take_back(number) => if number <= model.next_number {
      before = copy store
      removed = model.entries.map(entry => entry.number).filter(other => other >= number)
      expect store.take_back(number) == removed.size and store.size() <= before.size()
      model.entries.retain(entry => entry.number < number)
      if removed.min() is some(oldest) {
        expect store.as_list() fails NotCompacted {}
        if model.only_tried_since.has(number) { expect store.size() == before.read(oldest).start }
      } else {
        expect is_same(store, before)
      }
    } else {
      expect store.take_back(number) fails NumberOutOfRange { number }
    }
    :compact => {
      store.compact()
      model.only_tried_since.clear()
      expect store.as_list() == model.list() and store.size() == model.list().size
    }
    :save_and_load => {
      saved = store.save()
      expect saved == model.store().save()
      store = load(saved)
      model.only_tried_since.clear()
      expect store.as_list() == model.list()
    }
  }
}

fn expect_match(store: Store<Instruction>, model: Model) {
  numbers = model.entries.map(entry => entry.number)
  expect store.walk() == numbers and store.count() == numbers.size
  expect store.next_number() == model.next_number
  expect store.last() == numbers.last() and store.compacted_size() == model.list().size
  if not store.is_edited { expect store.as_list() == model.list() }
  for at, entry in model.entries {
    found = store.read(entry.number)
    expect found.bytes == listed([entry.record])
    expect found.start % 8 == 0 and found.start + found.bytes.size <= store.size()
    expect store.before(entry.number) == numbers.get(at - 1)
  }

  for number in 0..=model.next_number {
    if not numbers.has(number) { expect store.read(number) fails NoRecord { number } }
  }
}

test "a store behaves like a plain list, and an edit moves no other record" (
  first: [Sample; 3],
  steps: List<Step>,
) {
  var store = Store<Instruction>.new(), model = Model {}
  for sample in first { take_step(edit store, edit model, :add(sample)) }
  for step in steps {
    before = copy store
    take_step(edit store, edit model, step)
    expect_match(store, model)
    if step is :compact | :save_and_load { continue }
    for number in before.walk() {
      if step is :replace(edited, _) | :delete(edited) and edited == number { continue }
      if step is :take_back(from) and from <= number { continue }
      expect store.read(number).start == before.read(number).start
    }
  }
}
