import ../test/instructions { a, b, c, listed }

test "compacting puts the records in their order" {
  var store = edited_store()
  store.compact()
  expect store.walk() == [3, 0, 2] and store.offsets() == [0, 16, 56] and store.size() == 72
}

test "compacting closes a gap, and moves a record that was added last to the front" {
  var store = usual_store()
  store.delete(1)
  store.add_before(0, b())
  store.compact()
  expect store.walk() == [3, 0, 2] and store.offsets() == [0, 40, 72]
  expect store.size() == 88 and store.save().size == 112
}

test "compacting pads between the records, and not after the last" {
  var store = usual_store()
  store.delete(2)
  store.add(a())
  store.compact()
  expect store.walk() == [0, 1, 3] and store.offsets() == [0, 32, 72]
  expect store.size() == 100 and store.save().size == 124
}

test "compacting can take more bytes, when another record becomes the last" {
  var store = store_of([c()])
  store.add_before(0, a())
  expect store.walk() == [1, 0] and store.size() == 44 and store.compacted_size() == 48
  store.compact()
  expect store.offsets() == [0, 32] and store.size() == 48
}

test "a store that has only been added to at its end is a plain list, and an edited one isn't" {
  var store = store_of([a(), b(), a()])
  expect store.as_list() == listed([a(), b(), a()])

  match each(0..3) {
    0 => store.delete(2)
    1 => store.replace(1, c())
    else => store.add_before(0, c())
  }

  store.add(c())
  expect store.as_list() fails NotCompacted {}
}

test "an edit that leaves no gap still has to be compacted" {
  var store = usual_store()
  store.replace(2, c())
  expect store.offsets() == [0, 32, 72] and store.size() == 88
  expect store.save() == usual_store().save() and store.save().size == 111

  var text = ""
  _ = store.as_list() catch problem { text = "{problem}" }
  expect text == "a store that has been edited must be compacted to be read as a list"
  store.compact()
  expect store.as_list().size == 88
}
