#!/bin/sh
# Writes arithmetic that can overflow at the end of each file that an importer's code can reach, in
# a copy of the package. `stet prove` has to refuse every one, though nothing calls them.
set -eu

scratch=$(mktemp -d)
trap 'rm -rf "$scratch"' EXIT

cp -R ./*.stet proofs "$scratch"
cd "$scratch"

places=
plant() {
  printf '\n%s\n' "$2" >> "$1"
  places="$places $1:$(($(wc -l < "$1"))):"
}

for file in *.stet proofs/*.stet; do
  case $file in checked.stet | package.stet | proved.stet) continue ;; esac
  plant "$file" "pub fn triple_$(echo "$file" | tr ./ __)(n: Int) -> Int { n * 3 }"
done

# These are only compiled for a caller, so they're the easiest to miss.
plant floorsum.stet 'pub inline fn triple_inline(n: Int) -> Int { n * 3 }'
plant floorsum.stet 'pub fn triple_generic<T: Copy>(n: Int, _other: T) -> Int { n * 3 }'
plant floorsum.stet 'pub fn triple_result(f: fn() -> Int) -> Int { f() * 3 }'

status=0
stet prove -v > log 2>&1 || status=$?
[ "$status" -eq 3 ] || { tail log; echo "stet prove exited with $status, and not 3."; exit 1; }

for place in $places; do
  grep -q "^$place.* may overflow.* it has to be proved" log || {
    echo "The overflow at $place wasn't refused."
    exit 1
  }
done
