import ../test/instructions { Instruction, a, b, c, listed }

test "a store saves the same bytes before and after compacting, and loads as it was" {
  var store = edited_store()
  saved = store.save()
  expect is_same(store, edited_store()) and not saved.contains("hot loop")
  store.compact()
  expect store.save() == saved

  var loaded = load(saved)
  expect loaded.walk() == [3, 0, 2] and loaded.as_list() == listed([c(), longer_a(), c()])
  expect loaded.add(a()) == 4
}

test "the saved form is as the README describes it" {
  expect edited_store().save() == concat([
    [4, 0, 0, 0, 3, 0, 0, 0],
    [1, 0, 1, 1],
    [3, 0, 0, 0, 0, 0, 0, 0, 2, 0, 0, 0],
    listed([c(), longer_a(), c()]),
  ])
}

test "saved bytes that are cut short anywhere, or go on after their end, are refused" {
  saved = each(edited_store(), store_of([]), store_of([b(), a()])).save()
  for size in 0..saved.size { expect load(saved[..size]) fails :cut_short }
  for extra in 1..=24 {
    expect load(saved + List.filled(extra, u8(0))) fails :extra_bytes
  }
}

test "a store with no records left keeps its next number" {
  var store = load(edited_store().save())
  for number in [3, 0, 2] { store.delete(number) }
  var loaded = load(store.save())
  expect loaded.count() == 0 and loaded.size() == 0 and loaded.first() is none
  expect loaded.add(a()) == 4
}

test "a store whose records were all taken back saves only its numbers, and loads as a plain list" {
  expect store_of([]).save() == List.filled(8, u8(0))
  var store = usual_store()
  store.take_back(0)
  expect store.save() == [3, 0, 0, 0, 0, 0, 0, 0, 0, 0, 0]

  var loaded = load(store.save())
  expect loaded.take_back(0) == 0 and loaded.as_list().size == 0
  expect loaded.add(c()) == 3 and loaded.read(3).start == 0 and loaded.as_list().size == 16
}

test "saved bytes that contradict themselves are refused" {
  // The flags are at 8, the order at 11, and then A at 23, B at 55 and C at 95.
  var saved = usual_store().save()
  (at, value, reason) = each(
    (8, 0, Unloadable.bad_numbers),
    (8, 2, :bad_numbers),
    (11, 1, :bad_numbers),
    (11, 3, :bad_numbers),
    (23 + 1, 1, :bad_padding),
    (23 + 28, 1, :bad_padding),
    (55 + 20, 1, :bad_padding),
    (55 + 11, 0x80, :too_large),
    (95 + 12, 1, :cut_short),
  )
  saved[at] = u8(value)
  expect load(saved) fails reason
}

test "a few bytes can't ask for a great deal of memory" {
  counts = each((max_numbers, 0), (0, max_numbers), (max_numbers, max_numbers))
  expect load(concat([u32(counts.0).le_bytes(), u32(counts.1).le_bytes()])) fails :cut_short
}

test "whichever byte is changed, the rest is refused or is just what its records would save" {
  var saved = usual_store().save(), record = Record<Instruction>.new()
  saved[each(0..saved.size)] ^= each(1, 2, 0x80)
  var store = load(saved) catch _ { return }
  for number in store.walk() {
    record.reopen(store.read(number))
    store.replace(number, record)
  }

  expect store.save() == saved
}
