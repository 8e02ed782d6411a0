#!/bin/sh
# Runs each example in README.md, and compares what it prints with the block of text below it.
set -e
rm -rf tmp/readme
mkdir -p tmp/readme

# Inside this project, the package is imported without the scope that `stet add` gives it.
sed 's|^import local/promotion|import promotion|' README.md | awk '
  /^```stet$/ { file = "tmp/readme/example" ++count ".stet"; next }
  /^```text$/ { file = "tmp/readme/example" count ".txt"; next }
  /^```$/ { file = "" }
  file { print > file }
'

for example in tmp/readme/*.stet; do
  stet run "$example" > tmp/readme/printed
  diff "${example%.stet}.txt" tmp/readme/printed
done
