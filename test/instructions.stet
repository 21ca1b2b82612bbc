// Three sample instructions, for the tests and for the scripts in this folder.
import trailing { Item, Layout, Record, Shape }

pub table Instruction | item: Item {
  operands            | Item { size: 4, align: 4 }
  labels              | Item { size: 8, align: 8 }
  note                | Item { size: 1, align: 1 }
}

pub Instruction is Layout {
  shape = Shape.new(Instruction.all.map(array => array.item), fields_size: 1)

  fn index(self) -> Size { Int(self) }
}

pub fn instruction(opcode: u8, operands: [u32], labels: [u64], note: Str) -> Record<Instruction> {
  var record = Record<Instruction>.new()
  record.fields()[0] = opcode
  for operand in operands { record.push(:operands, operand.le_bytes()) }
  for label in labels { record.push(:labels, label.le_bytes()) }
  record.extend(:note, note)
  record
}

// Finished, these have 28, 40 and 16 bytes.
pub fn a() -> Record<Instruction> { instruction(1, [1, 2, 3], [], "") }
pub fn b() -> Record<Instruction> { instruction(2, [42], [4096], "hot loop") }
pub fn c() -> Record<Instruction> { instruction(3, [], [], "") }

// Finishes each record in turn onto an empty list.
pub fn listed<L: Layout>(records: [Record<L>]) -> List<u8> {
  var bytes = List<u8>()
  for record in records { record.finish(edit bytes) }
  bytes
}
