#!/bin/sh
# Runs slanting_chamber.stet as an ordinary build, where even its 998 short legs only get 500 ms.
set -eu

folder=$(mktemp -d)
trap 'rm -rf "$folder"' EXIT
stet build test/slanting_chamber.stet -o "$folder/chamber"
"$folder/chamber" --ordinary-build
