#!/bin/sh
# Checks that a program which adds this package can rely on its claims. An importer proves them
# again without proofs/found/, so a long search can fail there and still pass here. Run this after
# changing a proof. It isn't in test/, where it would take the cores that large.stet is timed on.
set -eu

package=$(cd "$(dirname "$0")/.." && pwd)
program=$(mktemp -d)
trap 'rm -rf "$program"' EXIT
cd "$program"
stet new . tool empty > /dev/null
stet add "$package" local/roommates > /dev/null

# Prints a copy of each of module $1's calls that only makes that call, but has all the same claims
# with just its public imports. They're copied from the source, so a new claim is covered too. $2
# lists the module's own types that they name.
restated() {
  echo "import local/roommates/$1 { $2 }"
  awk -v module="$1" -f "$package/slow/restate.awk" "$package/$1.stet"
}

restated roommates \
  'CheckedList, InvalidChoice, InvalidPair, InvalidVolunteer, Outcome, Partners, RoomList' \
  > src/by_number.stet
restated named 'CheckedList, Outcome, Pairing, RoomList' > src/by_name.stet

cat > src/main.stet <<'STET'
import ./by_name
import ./by_number
import local/roommates/named
import local/roommates/named_rules

// Unlike the restated calls, this one handles a failure and takes the answer apart.
pub fn rooms(rankings: Map<Text, List<Text>>) -> named.Pairing<Text>? {
  claim if result is some(found) {
    named_rules.is_stable(rankings, found.pairs, [])
      and named_rules.lists_everyone_once(rankings, found, [])
  }

  claim never panics
  claim terminates

  outcome = named.pair_up(rankings) catch _ { return none }
  :stable(found) = outcome else return none
  found
}

type Guest = student(Int) | visitor(Text)

// Each of the restated claims is proved again for each kind of name that this is given.
fn call_each<Name: Key + Copy + Owned>(rankings: Map<Name, List<Name>>) {
  _ = by_name.pair_up(rankings) catch _ {}
  _ = by_name.room_list(rankings) catch _ {}
  _ = by_name.room_list_with_volunteers(rankings, []) catch _ {}
  _ = by_name.check_pairs(rankings, []) catch _ {}
}

fn main() {
  _ = rooms(Map())
  _ = by_number.pair_up([]) catch _ {}
  _ = by_number.room_list([]) catch _ {}
  _ = by_number.room_list_with_volunteers([], []) catch _ {}
  _ = by_number.check_pairs([], []) catch _ {}

  // A proof has its own unbounded lists and numbers, so names that are made of those matter most.
  call_each<Guest>(Map())
  call_each<List<Text>>(Map())
  call_each<List<Int>>(Map())
  call_each<List<Int>?>(Map())
  call_each<(Text, List<Text>)>(Map())
  call_each<(Text?, List<Int>)>(Map())
}
STET

stet prove --thorough
