// Runs very large groups through the built package, by number and by name. It checks each answer,
// and holds each call to the time that README.md promises.

import random
import roommates { CheckedList, Outcome, Partners, RoomList }
import ../named
import ./support/groups {
  after_circles, beside_a_circle, circles, complete, long_path, neighbors, renumbered, sparse, star,
  unanimous,
}
import ./support/names { name_of, names_of, outcome_by_name, pairing_by_name, with_names }
import ./support/timer { timed }

const limit_by_number = 1s
const limit_by_name = 2s

fn main() {
  _ = solved("3,000 members who rank everyone", complete(3_000))
  _ = solved("500,000 members who rank about 8", sparse(500_000, 2_000_000))
  run_neighbors()
  _ = solved("2,000 members who all agree", unanimous(2_000))
  _ = solved("a long path that leads to many rotations", long_path(200_000))

  if solved("one circle of 1,000,001", circles(1, 1_000_001)) is not :impossible(_) {
    panic("the circle wasn't found")
  }

  outcome = solved("300,000 circles of 3", circles(300_000, 3))
  if not (outcome is :impossible(impasse) and impasse.circles.size == 300_000) {
    panic("some circles weren't found")
  }

  _ = solved("one member who ranks 500,000, and is ranked by them all", star(500_000))

  // The first two have README.md's sizes, and an impasse, which makes a room list do all its work.
  // slow/office.stet has the other groups.
  run_office_calls(
    "3,000 members in circles, with 4.5 million offers",
    after_circles(complete(3_000)),
  )
  run_office_calls(
    "500,000 members who rank about 8, and a circle",
    beside_a_circle(sparse(500_000, 2_000_000)),
  )
  run_office_calls("300,000 circles of 3", circles(300_000, 3))
  run_office_calls("one member who ranks 500,000", star(500_000))
}

// Students choose their eight neighbors, but are numbered in some unrelated order.
pub fn run_neighbors() {
  rankings = renumbered(neighbors(500_000, [1, 2, 3, 4]))
  :stable(partners) = solved("500,000 neighbors, numbered at random", rankings)
    else panic("the stable pairing wasn't found")

  // Several pairings are stable. This says which, so that tuning can't change it unnoticed.
  var fingerprint = 0
  for member, partner in partners {
    fingerprint += member * (partner else panic("nobody is alone"))
  }

  if fingerprint != 31_231_996_887_858_802 { panic("it's a different pairing") }

  list = timed("  room list", 2 * limit_by_number, () => {
    roommates.room_list(rankings) catch invalid { panic("{invalid}") }
  })

  by_name = with_names(rankings)
  named_list = timed("    by name", 2 * limit_by_name, () => {
    named.room_list(by_name) catch invalid { panic("{invalid}") }
  })

  if list.partners != partners or named_list.pairs != pairing_by_name(partners, Set()).pairs {
    panic("the room list isn't the stable pairing")
  }
}

pub fn solved(title: Str, rankings: [List<Int>]) -> Outcome {
  outcome = timed(title, limit_by_number, () => {
    roommates.pair_up(rankings) catch invalid { panic("{invalid}") }
  })

  match outcome {
    :stable(partners) => check_stable(rankings, partners, Set())
    :impossible(impasse) => check_stable(rankings, impasse.fallback, Set.of(impasse.left_out))
  }

  by_name = with_names(rankings)
  named_outcome = timed("  by name", limit_by_name, () => {
    named.pair_up(by_name) catch invalid { panic("{invalid}") }
  })

  if named_outcome != outcome_by_name(outcome) { panic("the answer by name is different") }
  outcome
}

// Makes a room list, and checks its pairs. Then it checks no pairs, which has the most switches.
// Last, a quarter of the group volunteers, which puts offers in every lot.
pub fn run_office_calls(title: Str, rankings: [List<Int>]) {
  Console.print("{title}:")
  by_name = with_names(rankings)
  list = timed("  room list", 2 * limit_by_number, () => {
    roommates.room_list(rankings) catch invalid { panic("{invalid}") }
  })

  check_switches(list)
  named_list = timed("    by name", 2 * limit_by_name, () => {
    named.room_list(by_name) catch invalid { panic("{invalid}") }
  })

  checked = checked_both_ways("  its check", rankings, by_name, list.partners)
  expected = named.RoomList {
    pairs: checked.pairs,
    alone: checked.alone,
    circles: list.circles.map(circle => circle.map(name_of)),
    stepped_out: list.stepped_out.map(name_of),
    switches: checked.switches,
  }

  if named_list != expected or named_list.switches != list.switches.map(names_of) {
    panic("the room list by name is different")
  }

  _ = checked_both_ways(
    "  a check of no pairs",
    rankings,
    by_name,
    List.filled(rankings.size, none),
  )

  run_with_volunteers(rankings, by_name, rankings.size / 4)
}

pub fn run_with_volunteers(rankings: [List<Int>], by_name: Map<Text, List<Text>>, count: Int) {
  var rng = random.new(5)
  volunteers = rng.sample(List.filled_by(rankings.size, member => member), count)
  list = timed("  room list with {count} volunteers", 2 * limit_by_number, () => {
    roommates.room_list_with_volunteers(rankings, volunteers) catch invalid { panic("{invalid}") }
  })

  check_switches(list)
  willing = Set.of(volunteers)
  for circle in list.circles {
    if circle.any(member => willing.has(member))
        and circle.any(member => not willing.has(member) and list.partners[member] is none) {
      panic("someone in {circle[0]}'s circle is alone in place of a volunteer")
    }
  }

  named_volunteers = volunteers.map(name_of)
  named_list = timed("    by name", 2 * limit_by_name, () => {
    named.room_list_with_volunteers(by_name, named_volunteers) catch invalid { panic("{invalid}") }
  })

  if named_list.pairs != pairing_by_name(list.partners, Set()).pairs {
    panic("the room list by name is different")
  }
}

fn check_switches(list: RoomList) {
  stepped_out = Set.of(list.stepped_out)
  for (one, other) in list.switches {
    if not stepped_out.has(one) and not stepped_out.has(other) {
      panic("{one} and {other} would switch, though neither stepped out")
    }

    if list.partners[one] is none and list.partners[other] is none {
      panic("{one} and {other} are both alone")
    }
  }
}

fn checked_both_ways(
  title: Str,
  rankings: [List<Int>],
  by_name: Map<Text, List<Text>>,
  partners: Partners,
) -> named.CheckedList<Text> {
  var pairs = List<(Int, Int)>(), rng = random.new(4)
  for member, entry in partners {
    if entry is some(partner) and partner < member { pairs.push((member, partner)) }
  }

  rng.shuffle(edit pairs)
  checked = timed(title, 2 * limit_by_number, () => {
    roommates.check_pairs(rankings, pairs) catch invalid { panic("{invalid}") }
  })

  if checked != (CheckedList { partners, switches: switches_in(rankings, partners) }) {
    panic("the check is wrong")
  }

  named_pairs = pairs.map(names_of)
  named_checked = timed("    by name", 2 * limit_by_name, () => {
    named.check_pairs(by_name, named_pairs) catch invalid { panic("{invalid}") }
  })

  pairing = pairing_by_name(partners, Set())
  expected = named.CheckedList {
    pairs: pairing.pairs,
    alone: pairing.unpaired,
    switches: checked.switches.map(names_of),
  }

  if named_checked != expected { panic("the check by name is different") }
  named_checked
}

// Sorts everyone's wishes, so that two members who wish for each other have theirs side by side.
fn switches_in(rankings: [List<Int>], partners: Partners) -> List<(Int, Int)> {
  var wishes = List<(Int, Int)>(), switches = List<(Int, Int)>()
  for member, ranking in rankings {
    for other in ranking {
      if partners[member] == other { break }
      wishes.push((min(member, other), max(member, other)))
    }
  }

  wishes.sort_by_int(wish => wish.0 * rankings.size + wish.1)
  for at in 1..wishes.size {
    if wishes[at - 1] == wishes[at] { switches.push(wishes[at]) }
  }

  switches
}

fn check_stable(rankings: [List<Int>], partners: Partners, left_out: Set<Int>) {
  var wishes = Set<(Int, Int)>()
  for member, ranking in rankings {
    if partners[member] is some(partner) {
      if partners[partner] != member or not ranking.has(partner) or left_out.has(member) {
        panic("{member} can't be paired with {partner}")
      }
    }

    if left_out.has(member) { continue }
    for other in ranking {
      if partners[member] == other { break }
      if wishes.has((other, member)) { panic("{member} and {other} prefer each other") }
      wishes.add((member, other))
    }
  }
}
