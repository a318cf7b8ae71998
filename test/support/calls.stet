// Makes each of the package's calls by number and by name. It holds both to the time that README.md
// promises, checks the answer by number, and checks that the one by name is the same.

import random
import roommates { CheckedList, Outcome, Partners, RoomList }
import ../../named
import ./answers
import ./groups
import ./names {
  checked_list_by_name, name_of, names_of, outcome_by_name, room_list_by_name, with_names,
}
import ./timer { timed }

// These are `pair_up`'s limits. The other calls get twice as long.
const limit_by_number = 1s
const limit_by_name = 2s

pub fn time_and_check_pair_up(title: Str, rankings: [List<Int>]) -> Outcome {
  outcome = timed(title, limit_by_number, () => {
    roommates.pair_up(rankings) catch invalid { panic("{invalid}") }
  })

  answers.check_outcome(rankings, outcome)
  by_name = with_names(rankings)
  named_outcome = timed("  by name", limit_by_name, () => {
    named.pair_up(by_name) catch invalid { panic("{invalid}") }
  })

  if named_outcome != outcome_by_name(outcome) { panic("the answer by name is different") }
  outcome
}

// Students choose their eight neighbors, but are numbered in some unrelated order.
pub fn time_and_check_neighbors() {
  rankings = groups.renumbered(groups.neighbors(500_000, [1, 2, 3, 4]))
  :stable(partners) = time_and_check_pair_up("500,000 neighbors, numbered at random", rankings)
    else panic("the stable pairing wasn't found")

  // Several pairings are stable. This says which, so that tuning can't change it unnoticed.
  var fingerprint = 0
  for member, partner in partners {
    fingerprint += member * (partner else panic("nobody is alone"))
  }

  if fingerprint != 31_231_996_887_858_802 { panic("it's a different pairing") }

  list = time_and_check_room_list(rankings, with_names(rankings))
  if list.partners != partners { panic("the room list isn't the stable pairing") }
}

// Makes a room list, and checks its pairs. Then it checks no pairs, which has the most switches.
// Last, a quarter of the group volunteers, which puts offers in every lot.
pub fn time_and_check_office_calls(title: Str, rankings: [List<Int>]) {
  Console.print("{title}:")
  by_name = with_names(rankings)
  list = time_and_check_room_list(rankings, by_name)
  checked = time_and_check_pairs("  its check", rankings, by_name, list.partners)
  if checked.switches != list.switches { panic("the room list has the wrong switches") }

  all_alone: Partners = List.filled(rankings.size, none)
  _ = time_and_check_pairs("  a check of no pairs", rankings, by_name, all_alone)
  time_and_check_volunteers(rankings, by_name, rankings.size / 4)
}

fn time_and_check_room_list(rankings: [List<Int>], by_name: Map<Text, List<Text>>) -> RoomList {
  list = timed("  room list", 2 * limit_by_number, () => {
    roommates.room_list(rankings) catch invalid { panic("{invalid}") }
  })

  answers.check_switches(list)
  named_list = timed("    by name", 2 * limit_by_name, () => {
    named.room_list(by_name) catch invalid { panic("{invalid}") }
  })

  if named_list != room_list_by_name(list) { panic("the room list by name is different") }
  list
}

pub fn time_and_check_volunteers(
  rankings: [List<Int>],
  by_name: Map<Text, List<Text>>,
  count: Int,
) {
  var rng = random.new(5)
  volunteers = rng.sample(List.filled_by(rankings.size, member => member), count)
  list = timed("  room list with {count} volunteers", 2 * limit_by_number, () => {
    roommates.room_list_with_volunteers(rankings, volunteers) catch invalid { panic("{invalid}") }
  })

  answers.check_switches(list)
  answers.check_volunteers_spare_their_circles(list, volunteers)
  named_volunteers = volunteers.map(name_of)
  named_list = timed("    by name", 2 * limit_by_name, () => {
    named.room_list_with_volunteers(by_name, named_volunteers) catch invalid { panic("{invalid}") }
  })

  if named_list != room_list_by_name(list) { panic("the room list by name is different") }
}

// Gives `check_pairs` these partners' pairs, shuffled and with their later members first.
fn time_and_check_pairs(
  title: Str,
  rankings: [List<Int>],
  by_name: Map<Text, List<Text>>,
  partners: Partners,
) -> CheckedList {
  var pairs = List<(Int, Int)>(), rng = random.new(4)
  for member, entry in partners {
    if entry is some(partner) and partner < member { pairs.push((member, partner)) }
  }

  rng.shuffle(edit pairs)
  checked = timed(title, 2 * limit_by_number, () => {
    roommates.check_pairs(rankings, pairs) catch invalid { panic("{invalid}") }
  })

  if checked != (CheckedList { partners, switches: answers.switches_in(rankings, partners) }) {
    panic("the check is wrong")
  }

  named_pairs = pairs.map(names_of)
  named_checked = timed("    by name", 2 * limit_by_name, () => {
    named.check_pairs(by_name, named_pairs) catch invalid { panic("{invalid}") }
  })

  if named_checked != checked_list_by_name(checked) { panic("the check by name is different") }
  checked
}
