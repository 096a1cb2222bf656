#!/bin/sh
# README.md's first example runs, and prints what's shown there.
set -eu

# Prints README.md's first block of code in a language.
first_block() {
  awk -v fence="\`\`\`$1" 'inside && /^```/ { exit } inside; $0 == fence { inside = 1 }' README.md
}

# Inside its own folder, the package goes by its short name.
mkdir -p tmp
first_block stet | sed 's|^import game/multiblock|import multiblock|' > tmp/readme.stet

printed=$(stet run tmp/readme.stet)
test "$printed" = "$(first_block text)"
test "$printed" = "(0, 2, 1) needs one of [1, 2]
gate 1 opens"
