import ./model { Model }

table Part | item: Item {
  operands | Item { size: 4, align: 4 }
  notes    | Item { size: 1, align: 1 }
  vectors  | Item { size: 16, align: 16 }
  colors   | Item { size: 3, align: 1 }
}

Part is Layout {
  shape = Shape.new(Part.all.map(part => part.item), fields_size: 2, fields_align: 2)

  fn index(self) -> Size { Int(self) }
}

fn matches(record: Record<Part>, model: Model) -> Bool {
  model.allows(Part.all.map(part => record.offset(part)), record.block_size())
    and blocks.is_intact(record.block, Part.shape)
    and record.fields() == model.fields
    and Part.all.all(part => {
      record.items(part) == model.arrays[Int(part)] and record.count(part) == model.count(Int(part))
    })
}

test "a record fills its block to the last byte, and then doubles it" {
  var record = Record<Part>.new(room: 12)
  record.resize(:notes, 4)
  record.items(:notes).copy_from("dead")
  record.resize(:operands, 2)
  expect record.block_size() == 48

  record.resize(:colors, 1)
  expect record.block_size() == 96 and record.items(:notes) == "dead"
  record.resize(:notes, 1000)
  expect record.block_size() == 36 + 8 + 1000 + 3
}

test "a block doesn't double past the largest size" {
  expect larger_block_size(3 << 30, (3 << 30) + 1) == max_size
}

test "items are added and removed as in a list" {
  var record = Record<Part>.new(room: 2)
  record.extend(:notes, "cold")
  record.push(:operands, u32(7).le_bytes())
  record.insert(:notes, 2, "il")
  record.remove(:notes, 4)
  record.push(:notes, "!")
  expect record.items(:notes) == "coild!"
  record.truncate(:notes, 4)
  expect record.items(:notes) == "coil" and record.item(:operands, 0).load_le32(0) == 7
}

type Count = u8 where it <= 20

type Step =
  | resize(Part, Count)
  | push(Part)
  | extend(Part, Count)
  | insert(Part, u8, Count)
  | remove(Part, u8)
  | truncate(Part, Count)
  | overflow(Part, u32)
  | write_item(Part, u8)
  | write_fields
  | clear

fn take_step(edit record: Record<Part>, edit model: Model, step: Step) {
  match step {
    :resize(part, count) => {
      record.resize(part, count)
      model.resize(Int(part), count)
    }
    :push(part) => {
      bytes = model.fresh_bytes(part.item.size)
      record.push(part, bytes)
      model.arrays[Int(part)].extend(bytes)
    }
    :extend(part, count) => {
      bytes = model.fresh_bytes(Int(count) * part.item.size)
      record.extend(part, bytes)
      model.arrays[Int(part)].extend(bytes)
    }
    :insert(part, pick, count) => {
      at = Int(pick) % (record.count(part) + 1)
      bytes = model.fresh_bytes(Int(count) * part.item.size)
      record.insert(part, at, bytes)
      model.arrays[Int(part)].replace_range(at * part.item.size, at * part.item.size, bytes)
    }
    :remove(part, pick) => if record.count(part) > 0 {
      at = Int(pick) % record.count(part)
      record.remove(part, at)
      model.arrays[Int(part)].remove_range(at * part.item.size, (at + 1) * part.item.size)
    }
    :truncate(part, count) => {
      record.truncate(part, count)
      model.arrays[Int(part)].truncate(Int(count) * part.item.size)
    }
    :overflow(part, excess) => {
      before = copy record.block
      expect record.resize(part, max_size / part.item.size + excess) fails TooLarge {}
      expect record.block == before
    }
    :write_item(part, pick) => if record.count(part) > 0 {
      at = Int(pick) % record.count(part)
      bytes = model.fresh_bytes(part.item.size)
      record.item(part, at).copy_from(bytes)
      model.arrays[Int(part)].replace_range(at * bytes.size, (at + 1) * bytes.size, bytes)
    }
    :write_fields => {
      model.fields = model.fresh_bytes(2)
      record.fields().copy_from(model.fields)
    }
    :clear => {
      record.clear()
      model = Model.new(Part.shape)
    }
  }
}

test "a record behaves like separate lists, and keeps its block while they fit" (
  room: u8,
  steps: List<Step>,
) {
  var record = Record<Part>.new(room), model = Model.new(Part.shape)
  for step in steps {
    block_size = record.block_size()
    take_step(edit record, edit model, step)
    expect matches(record, model)
    expect (record.block_size() == block_size) == (model.smallest_block() <= block_size)
  }
}
