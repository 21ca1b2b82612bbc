#!/bin/sh
# Checks that the claims are where README.md says, and runs each of its examples in a user's
# project, in the way that it says to.
set -eu

grep -o '[a-z_/]*\.stet: `[^;|]*' README.md | tr -d ':`,' | while read -r file names; do
  for name in $names; do
    grep -q "fn $name[(<]" "$file" || { echo "$file has no $name"; exit 1; }
  done
done

package=$PWD
folder=$(mktemp -d)
trap 'rm -rf "$folder"' EXIT
cd "$folder"
stet new . tool empty
stet add "$package" local/trailing

awk '/^```$/ { file = "" } file { print > file } /^```stet$/ { file = "example" ++count }' \
  "$package/README.md"
[ "$(echo example*)" = "example1 example2 example3 example4" ]

prints() {
  printed=$(stet run src/main.stet)
  [ "$printed" = "$1" ] || { echo "expected $1, and not $printed"; exit 1; }
}

# Adds an example to the first, and ends main with the call of it that README.md gives.
continue_first() {
  call=$(sed -n "s/.* with \`\([^\`]*$2(edit store[^\`]*\)\`.*/\1/p" "$package/README.md")
  [ -n "$call" ] || { echo "README.md doesn't say how to call $2"; exit 1; }
  { sed '$d' example1; printf '  %s\n}\n\n' "$call"; cat "$1"; } > src/main.stet
}

first="42, in 40 bytes
hot loop"

cp example1 src/main.stet
prints "$first"
continue_first example2 run_pass
prints "$first"
continue_first example3 try_inlining
prints "$first"
cp example4 src/main.stet
prints "96 bytes open, 48 finished"
