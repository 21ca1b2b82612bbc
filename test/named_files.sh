#!/bin/sh
# Checks that each source file that a comment names exists, at the package's top or beside the
# comment's own file.
set -eu

grep -rIo '//.*' --include='*.stet' --include='*.tests' --exclude-dir=tmp --exclude-dir=out . |
  while IFS=: read -r file comment; do
    for name in $(echo "$comment" | grep -oE '[A-Za-z0-9_/]+\.(stet|tests|sh|md)\b'); do
      [ -f "$name" ] || [ -f "$(dirname "$file")/$name" ] ||
        { echo "$file names $name, which doesn't exist"; exit 1; }
    done
  done
