#!/bin/sh
# Releases a user's program with the line that README.md advises in place of `must not panic`.
set -eu

package=$PWD
advised=$(sed -n 's/.*Write `\([^`]*\)` instead.*/\1/p' README.md)
[ -n "$advised" ] || { echo "README.md doesn't say what to write instead"; exit 1; }

folder=$(mktemp -d)
trap 'rm -rf "$folder"' EXIT
cd "$folder"
stet new . tool empty
stet add "$package" local/trailing

cat > src/main.stet <<END
$advised

import local/trailing { Item, Layout, Record, Shape, Store }

table Instruction | item: Item {
  operands        | Item { size: 4, align: 4 }
  labels          | Item { size: 8, align: 8 }
  note            | Item { size: 1, align: 1 }
}

Instruction is Layout {
  shape = Shape.new(Instruction.all.map(array => array.item), fields_size: 1)

  fn index(self) -> Size { Int(self) }
}

fn main() {
  var record = Record<Instruction>.new(), store = Store<Instruction>.new()
  record.push(:operands, u32(42).le_bytes())
  number = store.add(record)
  operand = store.read(number).items(:operands).le32(0) else panic("it has an operand")
  Console.print("{operand}")
}
END

stet release
[ "$(out/main)" = 42 ]
