#!/bin/sh
# Releases a user's program with the line that README.md advises in place of `must not panic`.
set -eu

package=$PWD
advised=$(sed -n 's/.*Write `\([^`]*\)` instead.*/\1/p' README.md)
[ -n "$advised" ] || { echo "README.md doesn't say what to write instead"; exit 1; }

folder=$(mktemp -d)
trap 'rm -rf "$folder"' EXIT
cd "$folder"
stet new . tool empty
stet add "$package" local/trailing

sed 's|^import trailing|import local/trailing|' "$package/test/instructions.stet" \
  > src/instructions.stet
cat > src/main.stet <<END
$advised

import local/trailing { Record, Store }
import ./instructions { Instruction }

fn main() {
  var record = Record<Instruction>.new(), store = Store<Instruction>.new()
  record.push(:operands, u32(42).le_bytes())
  number = store.add(record)
  operand = store.read(number).items(:operands).le32(0) else panic("it has an operand")
  Console.print("{operand}")
}
END

stet release
[ "$(out/main)" = 42 ]
