import ../proved { try_inlining }
import ../test/instructions { Instruction, a, b, c, listed }

test "taking back removes the records from a number on, wherever they are in the order" {
  var store = usual_store()
  expect store_of([]).next_number() == 0 and store.next_number() == 3
  store.add(b())
  store.add_before(1, a())
  expect store.walk() == [0, 4, 1, 2, 3] and store.size() == 156

  expect store.take_back(3) == 2
  expect store.walk() == [0, 1, 2] and store.offsets() == [0, 32, 72] and store.size() == 88
  for number in [3, 4] { expect store.read(number) fails NoRecord { number } }
  expect store.as_list() fails NotCompacted {}
  store.compact()
  expect store.as_list() == usual_store().as_list() and store.size() == 88
}

test "a number that was taken back isn't given again, even after saving and loading" {
  var store = usual_store()
  store.take_back(1)
  if each(false, true) { store = load(store.save()) }
  expect store.next_number() == 3 and store.add(b()) == 3
  expect store.read(1) fails NoRecord { number: 1 }
}

test "taking back doesn't count deleted records, and undoes no deletion or replacement" {
  var store = store_of([a(), b(), c(), a(), b(), c()])
  store.delete(0)
  store.delete(4)
  store.replace(1, c())
  expect store.take_back(3) == 2
  expect store.offsets() == [32, 72] and store.compacted_size() == 32

  for kept in [store, load(store.save())] {
    expect kept.walk() == [1, 2]
    expect kept.read(1).bytes == listed([c()]) and kept.read(2).bytes == listed([c()])
  }
}

test "taking back changes nothing if it fails or removes nothing" {
  var store = usual_store()
  for number in [4, -1, max_numbers, 1 << 32, Int.max_value(), Int.min_value()] {
    expect store.take_back(number) fails NumberOutOfRange { number }
  }

  expect store.take_back(3) == 0
  expect is_same(store, usual_store()) and store.as_list() == listed([a(), b(), c()])

  expect store.take_back(0) == 3
  expect store.first() is none and store.last() is none and store.size() == 0
}

test "taking back only records that are already gone leaves a plain list readable" {
  var store = usual_store()
  store.take_back(1)
  store.compact()
  before = copy store
  expect store.take_back(1) == 0 and is_same(store, before) and store.as_list() == listed([a()])
}

test "the store ends where the oldest record that was taken back started" {
  var store = store_of([a(), b()])
  expect store.take_back(1) == 1 and store.size() == 32 and store.compacted_size() == 28
  expect store.read(store.add(c())).start == 32 and store.size() == 48
}

test "one try can be taken back inside another" {
  var store = usual_store()
  outer = store.next_number()
  store.add(a())
  inner = store.next_number()
  store.add(b())
  store.add(c())
  expect store.size() == 176

  expect store.take_back(inner) == 2 and store.size() == 120
  expect store.read(store.add(c())).start == 120
  expect store.take_back(outer) == 2 and store.size() == 88
}

test "taking back doesn't cut off an older record that has come to lie after the try" {
  var store = store_of([a(), c()])
  store.add_before(0, b())
  match each(0..3) {
    0 => store.replace(1, b())
    1 => store.compact()
    else => store = load(store.save())
  }

  before = copy store
  store.add(a())
  expect store.take_back(2) == 2 and store.walk() == [0, 1]
  for number in [0, 1] { expect store.read(number).bytes == before.read(number).bytes }
}

test "repeating a try takes no more bytes, whatever was done before it" {
  var store = each(store_of([]), store_of([a()]), grown_store(), edited_store())
  if each(false, true) { store = load(store.save()) }
  before = copy store
  for _ in 0..3 {
    from = store.next_number()
    store.add_before(store.add(b()), a())
    expect store.take_back(from) == 2 and store.size() == before.size().round_up(8)
    expect store.walk() == before.walk() and store.offsets() == before.offsets()
  }
}

test "inlining is taken back if it doesn't pay, and kept if it does" {
  var store = usual_store()
  expect not try_inlining(edit store, 2, [0, 1], 71)
  expect store.walk() == [0, 1, 2] and store.size() == 88
  expect try_inlining(edit store, 2, [0, 1], 72) and store.walk() == [0, 1, 5, 6]
}

test "a call can be inlined with itself as the body, or with an empty one" {
  var store = usual_store()
  expect not try_inlining(edit store, 1, [1], 39)
  expect store.walk() == [0, 1, 2] and store.size() == 88
  expect try_inlining(edit store, 1, [1], 40)
  expect store.walk() == [0, 4, 2] and store.read(4).start == 88 and store.size() == 128
  expect try_inlining(edit store, 2, [], 0)
  expect store.walk() == [0, 4] and store.size() == 128
}

test "inlining that fails leaves no copy behind, and can be tried again" {
  var store = usual_store()
  store.delete(1)
  expect try_inlining(edit store, 2, [0, 1], 1000) fails NoRecord { number: 1 }
  expect store.walk() == [0, 2] and store.offsets() == [0, 72] and store.size() == 88

  expect try_inlining(edit store, 2, [0], 1000)
  expect store.walk() == [0, 4] and store.offsets() == [0, 88]
  expect store.read(4).bytes == listed([a()])
}

test "inlining pays, or else leaves the records as they were and reports any failure" (
  first: [Sample; 3],
  step: Step,
  max_bytes: u8,
) {
  var store = Store<Instruction>.new(), model = Model {}
  for sample in first { take_step(edit store, edit model, :add(sample)) }
  take_step(edit store, edit model, step)

  // Each of these numbers is tried in each role, and the last has never been given.
  numbers = [u32(0), 1, 2, 99]
  for call in numbers {
    expect_inlining(store, model, call, [], max_bytes)
    for earlier in numbers {
      for later in numbers {
        expect_inlining(store, model, call, [earlier, later], max_bytes)
      }
    }
  }
}

fn expect_inlining(
  before: Store<Instruction>,
  model: Model,
  call: u32,
  body: [u32],
  max_bytes: Size,
) {
  var store = copy before
  if model.place_of(call) is none or body.any(number => model.place_of(number) is none) {
    expect try_inlining(edit store, call, body, max_bytes) fails NoRecord { .. }
  } else if try_inlining(edit store, call, body, max_bytes) {
    expect store.count() == before.count() + body.size - 1
    return
  }

  expect_match(store, Model { ..model, next_number: store.next_number() })
  expect store.offsets() == before.offsets() and store.size() <= before.size().round_up(8)
}
