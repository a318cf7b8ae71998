// Checks the answers for groups that are too large for the models in tests/. It shares no code with
// the package, and panics if an answer is wrong.

import roommates { Outcome, Partners, RoomList }

pub fn check_outcome(rankings: [List<Int>], outcome: Outcome) {
  match outcome {
    :stable(partners) => check_stable(rankings, partners, Set())
    :impossible(impasse) => check_stable(rankings, impasse.fallback, Set.of(impasse.left_out))
  }
}

fn check_stable(rankings: [List<Int>], partners: Partners, left_out: Set<Int>) {
  var wishes = Set<(Int, Int)>()
  for member, ranking in rankings {
    if partners[member] is some(partner) {
      if partners[partner] != member or not ranking.has(partner) or left_out.has(member) {
        panic("{member} can't be paired with {partner}")
      }
    }

    if left_out.has(member) { continue }
    for other in ranking {
      if partners[member] == other { break }
      if wishes.has((other, member)) { panic("{member} and {other} prefer each other") }
      wishes.add((member, other))
    }
  }
}

pub fn check_switches(list: RoomList) {
  stepped_out = Set.of(list.stepped_out)
  for (one, other) in list.switches {
    if not stepped_out.has(one) and not stepped_out.has(other) {
      panic("{one} and {other} would switch, though neither stepped out")
    }

    if list.partners[one] is none and list.partners[other] is none {
      panic("{one} and {other} are both alone")
    }
  }
}

pub fn check_volunteers_spare_their_circles(list: RoomList, volunteers: [Int]) {
  willing = Set.of(volunteers)
  for circle in list.circles {
    if circle.any(member => willing.has(member))
        and circle.any(member => not willing.has(member) and list.partners[member] is none) {
      panic("someone in {circle[0]}'s circle is alone in place of a volunteer")
    }
  }
}

// Sorts everyone's wishes, so that two members who wish for each other have theirs side by side.
pub fn switches_in(rankings: [List<Int>], partners: Partners) -> List<(Int, Int)> {
  var wishes = List<(Int, Int)>(), switches = List<(Int, Int)>()
  for member, ranking in rankings {
    for other in ranking {
      if partners[member] == other { break }
      wishes.push((min(member, other), max(member, other)))
    }
  }

  wishes.sort_by_int(wish => wish.0 * rankings.size + wish.1)
  for at in 1..wishes.size {
    if wishes[at - 1] == wishes[at] { switches.push(wishes[at]) }
  }

  switches
}
