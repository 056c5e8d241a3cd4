#!/bin/sh
# Runs the README's example as a newcomer would, and compares what it prints with the README.
# Run it from the top of the project. It takes about two minutes, nearly all in `stet add`.
set -eu

readme=$PWD/README.md
work=$(mktemp -d)
trap 'rm -rf "$work"' EXIT

# Prints the README's first block of code in this language.
block() {
  awk -v start="\`\`\`$1" 'inside && $0 == "```" { exit } inside; $0 == start { inside = 1 }' "$readme"
}

mkdir "$work/tinyfs"
cp -R ./*.stet core volume "$work/tinyfs"
cd "$work"
eval "$(block sh)" > /dev/null
block stet > src/main.stet
stet run > printed
block text | diff - printed
