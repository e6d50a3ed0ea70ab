#!/bin/sh
# Adds the package to a new app and releases that, as a user would. An app's release may have to
# prove some of the package's claims again, so it can fail where the package's own passes.
set -eu

package=$PWD
scratch=$(mktemp -d)
trap 'rm -rf "$scratch"' EXIT

cd "$scratch"
stet new app tool empty
cd app
stet add "$package" rescue/gridref

# Releases src/main.stet, and compares what it prints with the arguments, one for each line.
expect_release_to_print() {
  cat src/main.stet
  stet release
  out/main > ../printed
  printf '%s\n' "$@" | diff - ../printed
}

# README.md's first example.
awk '/^```/ { fences++; next } fences == 1' "$package/README.md" > src/main.stet
expect_release_to_print '14 BF 49 75 80 23 74' '14 BF 49 75 80' '56.801, -5.009'
