import ./test/instructions { Instruction, a, b, c, instruction, listed }
import ./proved { try_inlining }

fn store_of(records: [Record<Instruction>]) -> Store<Instruction> {
  var store = Store<Instruction>.new()
  for record in records { store.add(record) }
  store
}

fn Store.walk(self) -> List<u32> {
  var numbers = List<u32>(), next = @first()
  while next is some(number) {
    numbers.push(number)
    next = @after(number)
  }

  numbers
}

fn Store.offsets(self) -> List<Size> { @walk().map(number => @read(number).start) }

fn is_same(store: Store<Instruction>, other: Store<Instruction>) -> Bool {
  store.bytes == other.bytes
    and store.starts == other.starts
    and store.padded_total == other.padded_total
    and store.is_compact == other.is_compact
    and store.stacked_from == other.stacked_from
    and store.save() == other.save()
}

test "a smaller replacement stays at its offset" {
  var store = Store<Instruction>.new()
  expect store.add(a()) == 0 and store.add(b()) == 1 and store.add(c()) == 2
  expect store.offsets() == [0, 32, 72] and store.size() == 88

  store.replace(1, a())
  expect store.read(1).start == 32 and store.read(1).bytes == listed([a()])
  expect store.size() == 88 and store.compacted_size() == 80
}

// A, B and C, after A has been given the operands 4 and 5.
fn grown_store() -> Store<Instruction> {
  var store = store_of([a(), b(), c()]), record = Record<Instruction>.new()
  record.reopen(store.read(0))
  for operand in [u32(4), 5] { record.push(:operands, operand.le_bytes()) }
  store.replace(0, record)
  store
}

fn longer_a() -> Record<Instruction> { instruction(1, [1, 2, 3, 4, 5], [], "") }

test "a larger replacement keeps its place in the order, and moves no other record" {
  var store = grown_store()
  expect store.walk() == [0, 1, 2] and store.offsets()[1..] == [32, 72]
  expect store.read(0).bytes == listed([longer_a()])

  store.compact()
  expect store.offsets() == [0, 40, 80] and store.size() == 96
  expect store.as_list() == listed([longer_a(), b(), c()])
}

// The same, after B has been deleted and another C has been added first.
fn edited_store() -> Store<Instruction> {
  var store = grown_store()
  store.compact()
  store.delete(1)
  expect store.add_before(0, c()) == 3
  store
}

test "a number that names no record is refused, and uses up no number" {
  var store = edited_store()
  expect store.walk() == [3, 0, 2] and store.before(3) is none and store.after(2) is none

  number = each(1, 4, -1, max_numbers, 1 << 32, Int.max_value(), Int.min_value())
  before = copy store
  expect store.read(number) fails NoRecord { number }
  expect store.replace(number, a()) fails NoRecord { number }
  expect store.delete(number) fails NoRecord { number }
  expect store.add_before(number, a()) fails NoRecord { number }
  expect store.before(number) fails NoRecord { number }
  expect store.after(number) fails NoRecord { number }
  expect is_same(store, before) and store.add(a()) == 4
}

test "compacting puts the records in their order" {
  var store = edited_store()
  store.compact()
  expect store.walk() == [3, 0, 2] and store.offsets() == [0, 16, 56] and store.size() == 72
}

test "compacting can take more bytes, when another record becomes the last" {
  var store = store_of([c()])
  store.add_before(0, a())
  expect store.walk() == [1, 0] and store.size() == 44 and store.compacted_size() == 48
  store.compact()
  expect store.offsets() == [0, 32] and store.size() == 48
}

test "a store that has only been added to at its end is a plain list, and an edited one isn't" {
  var store = store_of([a(), b(), a()])
  expect store.as_list() == listed([a(), b(), a()])

  match each(0..3) {
    0 => store.delete(2)
    1 => store.replace(1, c())
    else => store.add_before(0, c())
  }

  store.add(c())
  expect store.as_list() fails NotCompacted {}
}

fn load(saved: [u8]) -> Store<Instruction> { Store<Instruction>.load(saved) }

test "a store saves the same bytes before and after compacting, and loads as it was" {
  var store = edited_store()
  saved = store.save()
  expect is_same(store, edited_store()) and not saved.contains("hot loop")
  store.compact()
  expect store.save() == saved

  var loaded = load(saved)
  expect loaded.walk() == [3, 0, 2] and loaded.as_list() == listed([c(), longer_a(), c()])
  expect loaded.add(a()) == 4
}

test "the saved form is as the README describes it" {
  expect edited_store().save() == concat([
    [4, 0, 0, 0, 3, 0, 0, 0],
    [1, 0, 1, 1],
    [3, 0, 0, 0, 0, 0, 0, 0, 2, 0, 0, 0],
    listed([c(), longer_a(), c()]),
  ])
}

test "saved bytes that are cut short anywhere, or go on after their end, are refused" {
  saved = each(edited_store(), store_of([]), store_of([b(), a()])).save()
  for size in 0..saved.size { expect load(saved[..size]) fails :cut_short }
  for extra in 1..=24 {
    expect load(saved + List.filled(extra, u8(0))) fails :extra_bytes
  }
}

test "a store with no records left keeps its next number" {
  var store = load(edited_store().save())
  for number in [3, 0, 2] { store.delete(number) }
  var loaded = load(store.save())
  expect loaded.count() == 0 and loaded.size() == 0 and loaded.first() is none
  expect loaded.add(a()) == 4
}

test "saved bytes that contradict themselves are refused" {
  // The flags are at 8, the order at 11, and then A at 23, B at 55 and C at 95.
  var saved = store_of([a(), b(), c()]).save()
  (at, value, reason) = each(
    (8, 0, Unloadable.bad_numbers),
    (8, 2, :bad_numbers),
    (11, 1, :bad_numbers),
    (11, 3, :bad_numbers),
    (23 + 1, 1, :bad_padding),
    (23 + 28, 1, :bad_padding),
    (55 + 20, 1, :bad_padding),
    (55 + 11, 0x80, :too_large),
    (95 + 12, 1, :cut_short),
  )
  saved[at] = u8(value)
  expect load(saved) fails reason
}

test "a few bytes can't ask for a great deal of memory" {
  counts = each((max_numbers, 0), (0, max_numbers), (max_numbers, max_numbers))
  expect load(concat([u32(counts.0).le_bytes(), u32(counts.1).le_bytes()])) fails :cut_short
}

test "whichever byte is changed, the rest is refused or is just what its records would save" {
  var saved = store_of([a(), b(), c()]).save(), record = Record<Instruction>.new()
  saved[each(0..saved.size)] ^= each(1, 2, 0x80)
  var store = load(saved) catch _ { return }
  for number in store.walk() {
    record.reopen(store.read(number))
    store.replace(number, record)
  }

  expect store.save() == saved
}

fn usual_store() -> Store<Instruction> { store_of([a(), b(), c()]) }

test "taking back removes the records from a number on, wherever they are in the order" {
  var store = usual_store()
  expect store_of([]).next_number() == 0 and store.next_number() == 3
  store.add(b())
  store.add_before(1, a())
  expect store.walk() == [0, 4, 1, 2, 3] and store.size() == 156

  expect store.take_back(3) == 2
  expect store.walk() == [0, 1, 2] and store.offsets() == [0, 32, 72] and store.size() == 88
  for number in [3, 4] { expect store.read(number) fails NoRecord { number } }
  expect store.as_list() fails NotCompacted {}
  store.compact()
  expect store.as_list() == usual_store().as_list() and store.size() == 88
}

test "a number that was taken back isn't given again, even after saving and loading" {
  var store = usual_store()
  store.take_back(1)
  if each(false, true) { store = load(store.save()) }
  expect store.next_number() == 3 and store.add(b()) == 3
  expect store.read(1) fails NoRecord { number: 1 }
}

test "taking back doesn't count deleted records, and undoes no deletion or replacement" {
  var store = store_of([a(), b(), c(), a(), b(), c()])
  store.delete(0)
  store.delete(4)
  store.replace(1, c())
  expect store.take_back(3) == 2
  expect store.offsets() == [32, 72] and store.compacted_size() == 32

  for kept in [store, load(store.save())] {
    expect kept.walk() == [1, 2]
    expect kept.read(1).bytes == listed([c()]) and kept.read(2).bytes == listed([c()])
  }
}

test "taking back changes nothing if it fails or removes nothing" {
  var store = usual_store()
  for number in [4, -1, max_numbers, 1 << 32, Int.max_value(), Int.min_value()] {
    expect store.take_back(number) fails NumberOutOfRange { number }
  }

  expect store.take_back(3) == 0
  expect is_same(store, usual_store()) and store.as_list() == listed([a(), b(), c()])

  expect store.take_back(0) == 3
  expect store.first() is none and store.last() is none and store.size() == 0
}

test "taking back only records that are already gone leaves a plain list readable" {
  var store = usual_store()
  store.take_back(1)
  store.compact()
  before = copy store
  expect store.take_back(1) == 0 and is_same(store, before) and store.as_list() == listed([a()])
}

test "the store ends where the oldest record that was taken back started" {
  var store = store_of([a(), b()])
  expect store.take_back(1) == 1 and store.size() == 32 and store.compacted_size() == 28
  expect store.read(store.add(c())).start == 32 and store.size() == 48
}

test "one try can be taken back inside another" {
  var store = usual_store()
  outer = store.next_number()
  store.add(a())
  inner = store.next_number()
  store.add(b())
  store.add(c())
  expect store.size() == 176

  expect store.take_back(inner) == 2 and store.size() == 120
  expect store.read(store.add(c())).start == 120
  expect store.take_back(outer) == 2 and store.size() == 88
}

test "taking back doesn't cut off an older record that has come to lie after the try" {
  var store = store_of([a(), c()])
  store.add_before(0, b())
  match each(0..3) {
    0 => store.replace(1, b())
    1 => store.compact()
    else => store = load(store.save())
  }

  before = copy store
  store.add(a())
  expect store.take_back(2) == 2 and store.walk() == [0, 1]
  for number in [0, 1] { expect store.read(number).bytes == before.read(number).bytes }
}

test "repeating a try takes no more bytes, whatever was done before it" {
  var store = each(store_of([]), store_of([a()]), grown_store(), edited_store())
  if each(false, true) { store = load(store.save()) }
  before = copy store
  for _ in 0..3 {
    from = store.next_number()
    store.add_before(store.add(b()), a())
    expect store.take_back(from) == 2 and store.size() == before.size().round_up(8)
    expect store.walk() == before.walk() and store.offsets() == before.offsets()
  }
}

test "a replacement for the record at the store's end stays there, wherever it is in the order" {
  var store = usual_store()
  for (number, record, start, size) in [
    (2, b(), 72, 112),
    (0, b(), 112, 152),
    (0, c(), 112, 128),
    (2, a(), 72, 128),
    (2, b(), 128, 168),
  ] {
    store.replace(number, record)
    expect store.read(number).start == start and store.size() == size
  }

  expect store.walk() == [0, 1, 2]
  expect store.as_list() fails NotCompacted {}
  store.compact()
  expect store.size() == 96 and store.as_list() == listed([c(), b(), b()])
}

test "a record is at the store's end if only padding follows it, and isn't if a gap does" {
  var store = store_of([a(), b()])
  store.take_back(1)
  expect store.size() == 32
  store.replace(0, b())
  expect store.read(0).start == 0 and store.size() == 40

  expect store.add(c()) == 2 and store.add(a()) == 3 and store.offsets() == [0, 40, 56]
  store.delete(3)
  expect store.size() == 84
  store.replace(2, a())
  expect store.read(2).start == 88 and store.size() == 116
}

test "inlining is taken back if it doesn't pay, and kept if it does" {
  var store = usual_store()
  expect not try_inlining(edit store, 2, [0, 1], 71)
  expect store.walk() == [0, 1, 2] and store.size() == 88
  expect try_inlining(edit store, 2, [0, 1], 72) and store.walk() == [0, 1, 5, 6]
}

test "inlining that fails leaves no copy behind, and can be tried again" {
  var store = usual_store()
  store.delete(1)
  expect try_inlining(edit store, 2, [0, 1], 1000) fails NoRecord { number: 1 }
  expect store.walk() == [0, 2] and store.offsets() == [0, 72] and store.size() == 88

  expect try_inlining(edit store, 2, [0], 1000)
  expect store.walk() == [0, 4] and store.offsets() == [0, 88]
  expect store.read(4).bytes == listed([a()])
}

type Count = u8 where it <= 5
data Sample { fill: u8, operands: Count, labels: Count, note: Count }

fn Sample.record(self) -> Record<Instruction> {
  instruction(
    @fill,
    List.filled(@operands, u32(@fill) * 0x0101_0101),
    List.filled(@labels, u64(@fill) + 1),
    "n".repeat(@note),
  )
}

// With so few numbers, most steps name a record and some don't.
type Number = u8 where it <= 7

type Step =
  | add(Sample)
  | add_before(Number, Sample)
  | replace(Number, Sample)
  | delete(Number)
  | take_back(Number)
  | compact
  | save_and_load

// A plain version of a store, written from the ticket.
data Entry { number: u32, record: Record<Instruction> }

data Model {
  entries: List<Entry> = [],
  next_number: u32 = 0,

  // The numbers since whose giving records have only been added and taken back.
  only_tried_since: List<u32> = [],
}

fn Model.place_of(self, number: u32) -> Size? {
  @entries.find_where(entry => entry.number == number)
}

fn Model.insert(edit self, at: Size, record: Record<Instruction>) -> u32 {
  @entries.insert(at, Entry { number: @next_number, record })
  @only_tried_since.push(@next_number)
  @next_number += 1
  @next_number - 1
}

fn Model.list(self) -> List<u8> { listed(@entries.map(entry => entry.record)) }

// Builds a store by additions and deletions alone, so that it has another history.
fn Model.store(self) -> Store<Instruction> {
  var store = Store<Instruction>.new()
  for number in 0..@next_number {
    at = @place_of(number) else {
      store.delete(store.add(b()))
      continue
    }

    if @entries[at..].first_where(entry => entry.number < number) is some(later) {
      store.add_before(later.number, @entries[at].record)
    } else {
      store.add(@entries[at].record)
    }
  }

  store
}

fn take_step(edit store: Store<Instruction>, edit model: Model, step: Step) {
  match step {
    :add(sample) => {
      expect store.add(sample.record()) == model.insert(model.entries.size, sample.record())
    }
    :add_before(number, sample) => if model.place_of(number) is some(at) {
      expect store.add_before(number, sample.record()) == model.insert(at, sample.record())
    } else {
      expect store.add_before(number, sample.record()) fails NoRecord { number }
    }
    :replace(number, sample) => if model.place_of(number) is some(at) {
      (start, size) = (store.read(number).start, store.read(number).bytes.size)
      (new_size, end) = (listed([sample.record()]).size, store.size())
      expected = if end <= (start + size).round_up(8) {
        (start, start + new_size)
      } else if new_size <= size {
        (start, end)
      } else {
        (end.round_up(8), end.round_up(8) + new_size)
      }

      store.replace(number, sample.record())
      model.entries[at].record = sample.record()
      model.only_tried_since.clear()
      expect (store.read(number).start, store.size()) == expected
    } else {
      expect store.replace(number, sample.record()) fails NoRecord { number }
    }
    :delete(number) => if model.place_of(number) is some(at) {
      store.delete(number)
      model.entries.remove(at)
      model.only_tried_since.clear()
    } else {
      expect store.delete(number) fails NoRecord { number }
    }
    :take_back(number) => if number <= model.next_number {
      before = copy store
      removed = model.entries.map(entry => entry.number).filter(other => other >= number)
      expect store.take_back(number) == removed.size and store.size() <= before.size()
      model.entries.retain(entry => entry.number < number)
      if removed.min() is some(oldest) {
        expect store.as_list() fails NotCompacted {}
        if model.only_tried_since.has(number) { expect store.size() == before.read(oldest).start }
      } else {
        expect is_same(store, before)
      }
    } else {
      expect store.take_back(number) fails NumberOutOfRange { number }
    }
    :compact => {
      store.compact()
      model.only_tried_since.clear()
      expect store.as_list() == model.list() and store.size() == model.list().size
    }
    :save_and_load => {
      saved = store.save()
      expect saved == model.store().save()
      store = load(saved)
      model.only_tried_since.clear()
      expect store.as_list() == model.list()
    }
  }
}

fn expect_match(store: Store<Instruction>, model: Model) {
  numbers = model.entries.map(entry => entry.number)
  expect store.walk() == numbers and store.count() == numbers.size
  expect store.next_number() == model.next_number
  expect store.last() == numbers.last() and store.compacted_size() == model.list().size
  if store.is_compact { expect store.as_list() == model.list() }
  for at, entry in model.entries {
    found = store.read(entry.number)
    expect found.bytes == listed([entry.record])
    expect found.start % 8 == 0 and found.start + found.bytes.size <= store.size()
    expect store.before(entry.number) == numbers.get(at - 1)
  }

  for number in 0..=model.next_number {
    if not numbers.has(number) { expect store.read(number) fails NoRecord { number } }
  }
}

test "a store behaves like a plain list, and an edit moves no other record" (
  first: [Sample; 3],
  steps: List<Step>,
) {
  var store = Store<Instruction>.new(), model = Model {}
  for sample in first { take_step(edit store, edit model, :add(sample)) }
  for step in steps {
    before = copy store
    take_step(edit store, edit model, step)
    expect_match(store, model)
    if step is :compact | :save_and_load { continue }
    for number in before.walk() {
      if step is :replace(edited, _) | :delete(edited) and edited == number { continue }
      if step is :take_back(from) and from <= number { continue }
      expect store.read(number).start == before.read(number).start
    }
  }
}

test "inlining pays, or else leaves the records as they were and reports any failure" (
  first: [Sample; 3],
  step: Step,
  max_bytes: u8,
) {
  var store = Store<Instruction>.new(), model = Model {}
  for sample in first { take_step(edit store, edit model, :add(sample)) }
  take_step(edit store, edit model, step)

  // Each of these numbers is tried in each role, and the last has never been given.
  numbers = [u32(0), 1, 2, 99]
  for call in numbers {
    expect_inlining(store, model, call, [], max_bytes)
    for earlier in numbers {
      for later in numbers {
        expect_inlining(store, model, call, [earlier, later], max_bytes)
      }
    }
  }
}

fn expect_inlining(
  before: Store<Instruction>,
  model: Model,
  call: u32,
  body: [u32],
  max_bytes: Size,
) {
  var store = copy before
  if model.place_of(call) is none or body.any(number => model.place_of(number) is none) {
    expect try_inlining(edit store, call, body, max_bytes) fails NoRecord { .. }
  } else if try_inlining(edit store, call, body, max_bytes) {
    expect store.count() == before.count() + body.size - 1
    return
  }

  expect_match(store, Model { ..model, next_number: store.next_number() })
  expect store.offsets() == before.offsets() and store.size() <= before.size().round_up(8)
}
