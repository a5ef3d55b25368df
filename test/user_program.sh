#!/bin/sh
# Adds the package to a new program, as a user would, and runs README.md's examples there.
set -eu

package=$PWD
program=$(mktemp -d)
trap 'rm -rf "$program"' EXIT
cd "$program"
stet new . tool empty
stet add "$package" field/tomb_octree
rm -f src/main.tests

# They're numbered from 1.
run_example() {
  awk -v wanted="$1" '
    /^```/ { is_wanted = ($0 == "```stet" && ++seen == wanted); next }
    is_wanted
  ' "$package/README.md" > src/main.stet
  stet needs --fix
  stet run > printed
}

run_example 1
printf 'the wall is 4000 mm away\ntrue\nfalse\n2 cells are cut\nit bumps on leg 1, after 3469 mm\n' | diff - printed
test -s tomb.scan
run_example 2
echo '4 cells are occupied' | diff - printed

# A `proved require` on a `pub` function would make every user prove the whole package again, which
# takes minutes. Such a function has to be `internal`.
stet prove --time-limit 120 > verdict
if grep 'Proved' verdict; then
  echo "a program with no claims of its own had to prove the package's" >&2
  exit 1
fi
