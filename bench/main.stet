// Times the package against a separate list for each array. Every case returns a checksum of what
// it stored, so that none of its work can be dropped.
import random
import trailing { Finished, Item, Layout, Record, Shape }
import extra/timing

table Part | item: Item {
  operands | Item { size: 4, align: 4 }
  labels   | Item { size: 8, align: 8 }
  notes    | Item { size: 1, align: 1 }
}

Part is Layout {
  shape = Shape.new(Part.all.map(part => part.item))

  fn index(self) -> Size { Int(self) }
}

data Lists { operands: List<u32> = [], labels: List<u64> = [], notes: List<u8> = [] }

// For each node, the arrays that get an item, in order.
type Script = List<List<Part>>

inline fn add_to_lists(edit lists: Lists, part: Part, value: Size) {
  match part {
    :operands => lists.operands.push(u32(value))
    :labels => lists.labels.push(u64(value))
    :notes => lists.notes.push(u8.wrap(value))
  }
}

inline fn add_to_record(edit record: Record<Part>, part: Part, value: Size) {
  match part {
    :operands => record.push(:operands, u32(value).le_bytes())
    :labels => record.push(:labels, u64(value).le_bytes())
    :notes => record.push(:notes, [u8.wrap(value)])
  }
}

inline fn checksum(operands: [u8], labels: [u8], notes: [u8]) -> u64 {
  var sum: u64 = 0
  for at in 0..operands.size / 4 { sum +%= u64(operands.load_le32(4 * at)) }
  for at in 0..labels.size / 8 { sum +%= labels.load_le64(8 * at) }
  for note in notes { sum +%= u64(note) }
  sum
}

fn with_lists(script: Script) -> u64 {
  var nodes = List<Lists>(), sum: u64 = 0
  for parts in script {
    var lists = Lists {}
    for value, part in parts { add_to_lists(edit lists, part, value) }
    nodes.push(lists)
  }

  for lists in nodes {
    for operand in lists.operands { sum +%= u64(operand) }
    for label in lists.labels { sum +%= label }
    for note in lists.notes { sum +%= u64(note) }
  }

  sum
}

fn with_open_records(script: Script) -> u64 {
  var nodes = List<Record<Part>>(), sum: u64 = 0
  for parts in script {
    var record = Record<Part>.new()
    for value, part in parts { add_to_record(edit record, part, value) }
    nodes.push(record)
  }

  for node in nodes {
    sum +%= checksum(node.items(:operands), node.items(:labels), node.items(:notes))
  }

  sum
}

fn with_finished_records(script: Script) -> u64 {
  var bytes = List<u8>(), record = Record<Part>.new(room: 256), sum: u64 = 0
  for parts in script {
    record.clear()
    for value, part in parts { add_to_record(edit record, part, value) }
    record.finish(edit bytes)
  }

  Finished<Part>.each(bytes, node => {
    sum +%= checksum(node.items(:operands), node.items(:labels), node.items(:notes))
  })

  sum
}

fn compare(title: Str, script: Script) {
  sum = with_lists(script)
  if with_open_records(script) != sum or with_finished_records(script) != sum {
    panic("the cases disagree")
  }

  inputs = timing.inputs([script])
  report = timing.run(timing.Options { time_per_case: 2s, rounds: 10 }, (edit bench) => {
    bench.time("lists", inputs, with_lists)
    bench.time("open", inputs, with_open_records)
    bench.time("finished", inputs, with_finished_records)
  })

  Console.print("{title}\n{report.comparison_text("lists")}\n")
}

fn main() {
  var rng = random.new(1)
  mix: List<Part> = [:operands, :operands, :operands, :labels, :notes, :notes]

  nodes =
    List.filled_by(1_000_000, _ => List.filled_by(1 + rng.below(8), _ => mix[rng.below(mix.size)]))
  compare("A million nodes of 1 to 8 items, in random order", nodes)
  compare(
    "The same nodes, an array at a time",
    nodes.map(parts => parts.sorted_by(part => Int(part))),
  )

  compare("One node of ten million items, in random order", [
    List.filled_by(10_000_000, _ => mix[rng.below(mix.size)]),
  ])

  backward = List.filled_by(9_000_000, at => Part.all[2 - at / 3_000_000])
  compare("One node of nine million items, last array first", [backward])
}
