import ./test/instructions { Instruction, a, b, c, listed }
import ./model { Model }

table Part | item: Item {
  operands | Item { size: 4, align: 4 }
  notes    | Item { size: 1, align: 1 }
  vectors  | Item { size: 16, align: 16 }
  colors   | Item { size: 3, align: 1 }
}

Part is Layout {
  shape = Shape.new(Part.all.map(part => part.item), fields_size: 2, fields_align: 2)

  fn index(self) -> Size { Int(self) }
}

fn matches(record: Record<Part>, model: Model) -> Bool {
  model.allows(Part.all.map(part => record.offset(part)), record.block_size())
    and blocks.is_intact(record.block, Part.shape)
    and record.fields() == model.fields
    and Part.all.all(part => {
      record.items(part) == model.arrays[Int(part)] and record.count(part) == model.count(Int(part))
    })
}

test "a record fills its block to the last byte, and then doubles it" {
  var record = Record<Part>.new(room: 12)
  record.resize(:notes, 4)
  record.items(:notes).copy_from("dead")
  record.resize(:operands, 2)
  expect record.block_size() == 48

  record.resize(:colors, 1)
  expect record.block_size() == 96 and record.items(:notes) == "dead"
  record.resize(:notes, 1000)
  expect record.block_size() == 36 + 8 + 1000 + 3
}

test "a block doesn't double past the largest size" {
  expect blocks.larger_block_size(3 << 30, (3 << 30) + 1) == max_size
}

test "items are added and removed as in a list" {
  var record = Record<Part>.new(room: 2)
  record.extend(:notes, "cold")
  record.push(:operands, u32(7).le_bytes())
  record.insert(:notes, 2, "il")
  record.remove(:notes, 4)
  record.push(:notes, "!")
  expect record.items(:notes) == "coild!"
  record.truncate(:notes, 4)
  expect record.items(:notes) == "coil" and record.item(:operands, 0).load_le32(0) == 7
}

type Count = u8 where it <= 20

type Step =
  | resize(Part, Count)
  | push(Part)
  | extend(Part, Count)
  | insert(Part, u8, Count)
  | remove(Part, u8)
  | truncate(Part, Count)
  | overflow(Part, u32)
  | write_item(Part, u8)
  | write_fields
  | reopen([Count; 4])
  | clear

fn take_step(edit record: Record<Part>, edit model: Model, step: Step) {
  match step {
    :resize(part, count) => {
      record.resize(part, count)
      model.resize(Int(part), count)
    }
    :push(part) => {
      bytes = model.fresh_bytes(part.item.size)
      record.push(part, bytes)
      model.arrays[Int(part)].extend(bytes)
    }
    :extend(part, count) => {
      bytes = model.fresh_bytes(Int(count) * part.item.size)
      record.extend(part, bytes)
      model.arrays[Int(part)].extend(bytes)
    }
    :insert(part, pick, count) => {
      at = Int(pick) % (record.count(part) + 1)
      bytes = model.fresh_bytes(Int(count) * part.item.size)
      record.insert(part, at, bytes)
      model.arrays[Int(part)].replace_range(at * part.item.size, at * part.item.size, bytes)
    }
    :remove(part, pick) => if record.count(part) > 0 {
      at = Int(pick) % record.count(part)
      record.remove(part, at)
      model.arrays[Int(part)].remove_range(at * part.item.size, (at + 1) * part.item.size)
    }
    :truncate(part, count) => {
      record.truncate(part, count)
      model.arrays[Int(part)].truncate(Int(count) * part.item.size)
    }
    :overflow(part, excess) => {
      before = copy record.block
      expect record.resize(part, max_size / part.item.size + excess) fails TooLarge {}
      expect record.block == before
    }
    :write_item(part, pick) => if record.count(part) > 0 {
      at = Int(pick) % record.count(part)
      bytes = model.fresh_bytes(part.item.size)
      record.item(part, at).copy_from(bytes)
      model.arrays[Int(part)].replace_range(at * bytes.size, (at + 1) * bytes.size, bytes)
    }
    :write_fields => {
      model.fields = model.fresh_bytes(2)
      record.fields().copy_from(model.fields)
    }
    :reopen(counts) => {
      model.fields = model.fresh_bytes(2)
      for array, part in Part.all {
        model.arrays[array] = model.fresh_bytes(Int(counts[array]) * part.item.size)
      }

      record.reopen(Finished<Part>.at(model.finished_bytes(), 0))
    }
    :clear => {
      record.clear()
      model = Model.new(Part.shape)
    }
  }
}

test "a record behaves like separate lists, and keeps its block while they fit" (
  room: u8,
  steps: List<Step>,
) {
  var record = Record<Part>.new(room), model = Model.new(Part.shape)
  for step in steps {
    block_size = record.block_size()
    take_step(edit record, edit model, step)
    expect matches(record, model)
    expect (record.block_size() == block_size) == (model.smallest_block() <= block_size)
  }
}

test "finished records read back as they were written" (
  before: List<u8>,
  histories: List<List<Step>>,
) {
  var bytes = copy before, expected = copy before, stored = List<(Size, Model)>()
  var record = Record<Part>.new()
  for steps in histories {
    var model = Model.new(Part.shape)
    record.clear()
    for step in steps { take_step(edit record, edit model, step) }

    while expected.size % 16 != 0 { expected.push(0) }
    expect record.finish(edit bytes) == expected.size
    stored.push((expected.size, model))
    expected.extend(model.finished_bytes())
  }

  expect bytes == expected
  for (start, model) in stored {
    found = Finished<Part>.at(bytes, start)
    expect found.fields() == model.fields
    for part in Part.all {
      expect found.items(part) == model.arrays[Int(part)]
      expect found.count(part) == model.count(Int(part))
      expect found.offset(part) == model.finished_offset(Int(part))
      expect (found.start + found.offset(part)) % part.item.align == 0
    }
  }
}

test "a finished record reports each array's offset from its own start, or 0 if it's empty" {
  var store = Store<Instruction>.new()
  for record in [a(), b(), c()] { store.add(record) }
  (number, record, offsets) =
    each((0, a(), [16, 0, 0]), (1, b(), [16, 24, 32]), (2, c(), [0, 0, 0]))
  alone = listed([record])
  for found in [Finished<Instruction>.at(alone, 0), store.read(number)] {
    expect Instruction.all.map(array => found.offset(array)) == offsets
  }
}

table Buffer | item: Item {
  tags       | Item { size: 1, align: 1 }
  lines      | Item { size: 64, align: 64 }
  pages      | Item { size: 4096, align: 4096 }
}

Buffer is Layout {
  shape = Shape.new(Buffer.all.map(buffer => buffer.item))

  fn index(self) -> Size { Int(self) }
}

test "a record keeps large alignments as it grows, and once it's finished" {
  var record = Record<Buffer>.new(), model = Model.new(Buffer.shape)
  var bytes: List<u8> = [7], expected: List<u8> = [7], starts = List<Size>()
  for buffer in [Buffer.lines, :tags, :pages, :lines, :tags, :pages] {
    added = model.fresh_bytes(if buffer is :tags { 70 } else { buffer.item.size })
    record.extend(buffer, added)
    model.arrays[Int(buffer)].extend(added)
    expect model.allows(Buffer.all.map(array => record.offset(array)), record.block_size())

    while expected.size % 4096 != 0 { expected.push(0) }
    starts.push(expected.size)
    expected.extend(model.finished_bytes())
    expect record.finish(edit bytes) == starts.last() and bytes == expected
  }

  var seen = List<Size>()
  Finished<Buffer>.each(bytes[4096..], found => seen.push(4096 + found.start))
  expect seen == starts
}

type Vector = lanes

Vector is Layout {
  shape = Shape.new([Item { size: 16, align: 16 }])

  fn index(self) -> Size { 0 }
}

test "records of different kinds can share a list" {
  var list = List<u8>(), vector = Record<Vector>.new()
  vector.push(:lanes, "sixteen bytes!!!")
  expect a().finish(edit list) == 0 and vector.finish(edit list) == 32
  expect c().finish(edit list) == 64 and list.size == 80

  expect Finished<Instruction>.at(list, 0).bytes == listed([a()])
  expect Finished<Instruction>.at(list, 64).bytes == listed([c()])
  found = Finished<Vector>.at(list, 32)
  expect found.bytes.size == 32 and found.offset(:lanes) == 16
  expect found.items(:lanes) == "sixteen bytes!!!"
}

fn stored_notes(notes: [Str]) -> List<u8> {
  var bytes = List<u8>()
  for note in notes {
    var record = Record<Part>.new()
    record.extend(:notes, note)
    record.finish(edit bytes)
  }

  bytes
}

test "each visits the records in order" {
  var seen = List<(Size, Text)>()
  Finished<Part>.each(stored_notes(["spill", "", "twelve bytes", "end"]), record => {
    seen.push((record.start, record.items(:notes).utf8_lossy()))
  })

  expect seen == [(0, "spill"), (32, ""), (64, "twelve bytes"), (96, "end")]
  expect Finished<Part>.each([], _ => panic("there are no records")) succeeds
}

data Found { start: Size }

test "each stops at a record that's cut short, or when its closure fails" {
  bytes = stored_notes(["a", "b", "c"])
  expect Finished<Part>.each(bytes[..bytes.size - 1], _ => {}) fails Malformed.cut_short
  expect Finished<Part>.each(bytes, record => {
    if record.item(:notes, 0) >= "b" { fail Found { start: record.start } }
  }) fails Found { start: 32 }
}

test "each doesn't look at the padding between records, even if the bytes end there" {
  var bytes = stored_notes(["a", "b"]), visits = 0
  bytes[21..32].fill(0xee)
  Finished<Part>.each(bytes[..each(21..=32)], _ => { visits += 1 })
  expect visits == 1
}

// Small counts make records that are accepted, and large ones make records that aren't.
test "any header is either refused, or describes arrays inside the bytes" (
  counts: [u32; 4],
  size: u8,
) {
  var bytes: List<u8> = [0, 0, 0, 0]
  for count in counts { bytes.put_le32(count) }
  bytes.grow_by(size, 7)

  var needed = 20
  for index, part in Part.all {
    if counts[index] > 0 {
      needed = needed.round_up(part.item.align) + Int(counts[index]) * part.item.size
    }
  }

  if needed > max_size {
    expect Finished<Part>.at(bytes, 0) fails :too_large
  } else if needed > bytes.size {
    expect Finished<Part>.at(bytes, 0) fails :cut_short
  } else {
    record = Finished<Part>.at(bytes, 0)
    expect record.bytes.size == needed
    expect Part.all.all(
      part => record.items(part) == List.filled(Int(counts[Int(part)]) * part.item.size, u8(7))
    )
  }
}

test "an array that grows alone moves only when the block is replaced" {
  part = each(Part.all)
  var record = Record<Part>.new(room: 0)
  for count in 1..=2000 {
    (block_size, offset) = (record.block_size(), record.offset(part))
    record.resize(part, count)
    expect record.offset(part) == offset or record.block_size() > block_size
  }
}

test "reopening keeps a block that's large enough, and otherwise doubles it" {
  (block_size, expected) = each((48, 48), (47, 94), (28, 56))
  var record = Record<Instruction>.new(room: block_size - 28)
  record.resize(:note, block_size - 28)
  stored = listed([b()])
  record.reopen(Finished<Instruction>.at(stored, 0))
  expect record.block_size() == expected and stored.size == 40 and listed([record]) == stored
}

test "reopening gets a block of just the size that's needed, if that's more than double" {
  var long = a(), record = Record<Instruction>.new(room: 0)
  long.resize(:note, 100)
  record.reopen(Finished<Instruction>.at(listed([long]), 0))
  expect record.block_size() == 28 + 12 + 100
}

test "reopening in my own memory asks for the smallest block, and changes no byte" {
  var block = [u8(0xee); 47]
  expect finished.reopen(listed([b()]), edit block, Instruction.shape) fails blocks.NeedsBlock {
    size: 48,
  }

  expect block.all(byte => byte == 0xee)
}
