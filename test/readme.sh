#!/bin/sh
# Runs each example in README.md, and compares what it prints with the block that follows it.
set -eu

scratch=$(mktemp -d)
trap 'rm -rf "$scratch"' EXIT

cp -R ./*.stet proofs "$scratch"
mkdir "$scratch/examples"

# Inside the package, its name has no scope. That saves the minute that `stet add` would take.
sed 's|^import local/floorsum|import floorsum|' README.md | awk -v folder="$scratch/examples" '
  /^```stet$/ { file = folder "/example_" (++count) ".stet"; next }
  /^```text$/ { file = folder "/example_" count ".txt"; next }
  /^```$/ { file = "" }
  file != "" { print > file }
'

cd "$scratch"
for example in examples/*.stet; do
  stet run "$example" > printed
  diff "${example%.stet}.txt" printed || { echo "$example printed something else."; exit 1; }
done
