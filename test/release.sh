#!/bin/sh
# Releases programs that use the package, from a project of their own. Such a release can fail
# though the package's own release, and every run and test of the program, would pass.
set -eu

package=$PWD
scratch=$(mktemp -d)
trap 'rm -rf "$scratch"' EXIT

cd "$scratch"
stet new app tool > /dev/null
cd app
stet add "$package" peers/reciprocal > /dev/null
rm src/main.tests

# Releases src/main.stet, and checks what it prints.
expect_release() {
  what=$1
  expected=$2
  rm -rf out
  stet release > ../log 2>&1 || { echo "$what wasn't released:"; cat ../log; exit 1; }
  printed=$(out/main)
  [ "$printed" = "$expected" ] || { echo "$what printed: $printed"; exit 1; }
}

awk '/^```stet/ { inside = 1; next } /^```/ && inside { exit } inside' "$package/README.md" \
  > src/main.stet
expect_release "README.md's example" "ann gets 6
bo gets 10 on trial"
