#!/bin/sh
# Runs each example in README.md as a new user would, and compares what it prints with the text
# block that follows it.
set -eu

package=$PWD
work=$(mktemp -d)
trap 'rm -rf "$work"' EXIT
cd "$work"
awk '
  /^```stet$/ { examples += 1; file = examples ".stet"; next }
  /^```text$/ { file = examples ".txt"; next }
  /^```$/ { file = "" }
  file { print > file }
' "$package/README.md"

stet new editor tool empty > /dev/null
cd editor
stet add "$package" diagram/cycles
for example in ../*.stet; do
  cp "$example" src/main.stet
  stet run > ../printed
  diff "${example%.stet}.txt" ../printed
done
