#!/bin/sh
# Checks that a program which adds this package can rely on its claims. An importer proves them
# again without proofs/found/, so a long search can fail there and still pass here. Run this after
# changing a proof. It isn't in test/, where it would take the cores that large.stet is timed on.
set -eu

package=$(cd "$(dirname "$0")/.." && pwd)
program=$(mktemp -d)
trap 'rm -rf "$program"' EXIT
cd "$program"
stet new . tool empty > /dev/null
stet add "$package" local/roommates > /dev/null

# Prints a `pair_up` that only calls module $1's, but makes all the same claims with just its public
# imports. They're copied from the source, so a new claim is covered too. $2 lists the module's own
# types that they name.
restated() {
  echo "import local/roommates/$1 { $2 }"
  awk '
    /^import / { is_copied = $2 !~ /^\.\/.*\//; sub(/\.\//, "local/roommates/") }
    /^pub fn pair_up/ { is_copied = in_function = 1 }
    /^$/ && !in_function { is_copied = 0 }
    in_function && /^  [a-z]/ && $1 != "claim" { exit }
    is_copied { print; if ($1 == "claim") claims++ }
    END { exit claims == 0 }
  ' "$package/$1.stet"
  printf '  %s.pair_up(rankings)\n}\n' "$1"
}

restated roommates 'InvalidChoice, Outcome, Partners' > src/by_number.stet
restated named Outcome > src/by_name.stet

cat > src/main.stet <<'STET'
import ./by_name
import ./by_number
import local/roommates
import local/roommates/named
import local/roommates/named_rules
import local/roommates/rules

pub fn rooms(rankings: Map<Text, List<Text>>) -> named.Pairing<Text>? {
  claim if result is some(found) {
    named_rules.is_stable(rankings, found.pairs, [])
      and named_rules.lists_everyone_once(rankings, found, [])
  }

  claim never panics
  claim terminates

  outcome = named.pair_up(rankings) catch _ { return none }
  :stable(found) = outcome else return none
  found
}

pub fn desks(rankings: [List<Int>]) -> roommates.Outcome {
  claim if fails invalid { rules.has_mistake(rankings, invalid) }

  roommates.pair_up(rankings)
}

// The package's own proofs have no key like this one.
type Guest = student(Int) | visitor(Text)

fn main() {
  _ = rooms(Map())
  _ = by_number.pair_up([]) catch _ {}
  _ = by_name.pair_up(Map<Guest, List<Guest>>()) catch _ {}
}
STET

stet prove --thorough
