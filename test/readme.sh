#!/bin/sh
# Runs each command that README.md shows after a $, and expects the output that's shown below it.
# It runs in an empty folder.
set -eu

project=$(cd "$(dirname "$0")/.." && pwd)
mkdir example tmp
cp "$project"/example/* example
ln -s "$PROGRAM" tmp/main

# An example goes on until the next line that isn't indented. Blank lines aren't compared.
sed -n '/^    \$ /,/^[^ ]/s/^    //p' "$project/README.md" > shown
head -1 shown | grep -q '^\$ tmp/main left ' || { echo "the first example isn't left"; exit 1; }

sed -n 's/^\$ //p' shown | while read -r command; do
  echo "\$ $command"
  $command || [ $? = 1 ] || echo "the command failed"
done | grep . > printed
diff shown printed
