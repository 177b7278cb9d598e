#!/bin/sh
# Releases programs that use the package, from a project of their own. Such a release can fail
# though the package's own release, and every run and test of the program, would pass.
set -eu

package=$PWD
scratch=$(mktemp -d)
trap 'rm -rf "$scratch"' EXIT

cd "$scratch"
stet new app tool > /dev/null
cd app
stet add "$package" peers/reciprocal > ../log 2>&1 || { cat ../log; exit 1; }
rm src/main.tests

# Releases src/main.stet, and checks what it prints.
expect_release() {
  what=$1
  expected=$2
  rm -rf out
  stet release > ../log 2>&1 || { echo "$what wasn't released:"; cat ../log; exit 1; }
  printed=$(out/main)
  [ "$printed" = "$expected" ] || { echo "$what printed: $printed"; exit 1; }
}

awk '/^```stet/ { inside = 1; next } /^```/ && inside { exit } inside' "$package/README.md" \
  > src/main.stet
expect_release "README.md's example" "ann gets 6
bo gets 10 on trial"

# A release checks the package again for the program's own type of identity, and only as far as the
# program reaches it. So this one makes every call. It's given a type and two values of that type.
expect_release_with() {
  cat > src/main.stet <<END
import peers/reciprocal { Settings, Slots }

pub data Address { host: Text, port: u16 }
pub type Node = local | remote(Int)
type Id = $1

fn main() {
  ann: Id = $2
  bo: Id = $3
  var slots = Slots<Id>.new(Settings { first_offer: 10 })
  slots.join(ann)
  slots.join(bo)
  for _ in 0..30 {
    for offer in slots.next_round(capacity: 50) {
      received = if offer.peer == ann and offer.amount >= 6 { 40 } else { 0 }
      slots.report(offer.peer, given: offer.amount, received)
    }
  }

  slots.leave(bo)
  slots.suspend(bo, 2) catch e { Log.line("{e}") }
  slots.report(bo, given: 0, received: 0) catch e { Log.line("{e}") }
  offers = slots.next_round(capacity: 50)
  Console.print("{offers.size} {slots.is_connected(bo)} {slots.trial is none}")
  if slots.record(ann) is some(record) {
    Console.print("{record.asking_level()} {record.target()} {record.expected_return()}")
  }
}
END
  expect_release "A program whose identities are $1" "1 false true
6 6 40"
}

expect_release_with 'Text' '"ann"' '"bo"'
expect_release_with 'Int' '1' '2'
expect_release_with 'u64' '1' '2'
expect_release_with '[u8; 32]' '[1; 32]' '[2; 32]'
expect_release_with 'List<u8>' '[1]' '[1, 2]'
expect_release_with '(Text, u16)' '("a", 1)' '("a", 2)'
expect_release_with 'Int?' 'none' '2'
expect_release_with 'Address' 'Address { host: "a", port: 1 }' 'Address { host: "b", port: 1 }'
expect_release_with 'Node' ':local' ':remote(2)'
