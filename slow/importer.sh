#!/bin/sh
# Checks that a program which adds this package can rely on its claims. An importer proves them
# again without proofs/found/, so a long search can fail there and still pass here. Run this after
# changing a proof. It isn't in test/, where it would take the cores that large.stet is timed on.
set -eu

package=$(cd "$(dirname "$0")/.." && pwd)
program=$(mktemp -d)
trap 'rm -rf "$program"' EXIT
cd "$program"
stet new . tool empty > /dev/null
stet add "$package" local/roommates > /dev/null

cat > src/main.stet <<'STET'
import local/roommates
import local/roommates/named
import local/roommates/named_rules
import local/roommates/rules

pub fn rooms(rankings: Map<Text, List<Text>>) -> named.Pairing<Text>? {
  claim if result is some(found) {
    named_rules.is_stable(rankings, found.pairs, [])
      and named_rules.lists_everyone_once(rankings, found, [])
  }

  claim never panics

  outcome = named.pair_up(rankings) catch _ { return none }
  :stable(found) = outcome else return none
  found
}

pub fn desks(rankings: [List<Int>]) -> roommates.Outcome {
  claim if fails invalid { rules.has_mistake(rankings, invalid) }

  roommates.pair_up(rankings)
}

fn main() { Console.print("{rooms(Map()) is none}") }
STET

stet prove --thorough
