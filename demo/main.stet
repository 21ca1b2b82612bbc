// A compiler's instructions, each with an opcode, operands, labels and a note. They're built one at
// a time in the same record, stored end to end, and then listed.
import trailing { Finished, Item, Layout, Record, Shape }

table Instruction | item: Item {
  operands        | Item { size: 4, align: 4 }
  labels          | Item { size: 8, align: 8 }
  note            | Item { size: 1, align: 1 }
}

Instruction is Layout {
  // The header begins with one byte of our own, for the opcode.
  shape = Shape.new(Instruction.all.map(array => array.item), fields_size: 1)

  fn index(self) -> Size { Int(self) }
}

type Opcode = add | switch | halt

fn compile() -> List<u8> {
  var code = List<u8>(), record = Record<Instruction>.new()

  record.fields()[0] = u8(Int(Opcode.add))
  for register in [u32(1), 2, 3] { record.push(:operands, register.le_bytes()) }
  record.finish(edit code)

  // The arrays can grow in any order. They slide, or move to a larger block, as they need to.
  record.clear()
  record.fields()[0] = u8(Int(Opcode.switch))
  record.extend(:note, "jump table")
  for label in [u64(0x1000), 0x1040, 0x1080] { record.push(:labels, label.le_bytes()) }
  record.push(:operands, u32(1).le_bytes())
  record.remove(:labels, 1)
  record.finish(edit code)

  record.clear()
  record.fields()[0] = u8(Int(Opcode.halt))
  record.finish(edit code)
  code
}

fn describe(record: Finished<Instruction>) -> Text {
  var line = "{Opcode.all[record.fields()[0]].name}"
  for at in 0..record.count(:operands) { line.add(" r{record.item(:operands, at).load_le32(0)}") }
  for at in 0..record.count(:labels) {
    line.add(" @{record.item(:labels, at).load_le64(0).hex(4)}")
  }

  if record.count(:note) > 0 { line.add(" ; {record.items(:note).utf8_lossy()}") }
  line
}

fn main() {
  code = compile()
  Finished<Instruction>.each(
    code,
    record => Console.print("{record.start.zero_pad(3)}  {describe(record)}"),
  )
  Console.print("{code.size} bytes")
}
