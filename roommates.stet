// Pairs the members of one group by their rankings of one another, using Irving's algorithm. If no
// pairing is stable, it returns the odd circles that are to blame, and a fallback. It can also
// finish that fallback as a room list, and check a list that was edited by hand.

pub module

part proofs/roommates

import ./irving/circles
import ./irving/group
import ./irving/proofs/impossible
import ./irving/table
import ./proofs/limits
import ./rooms/edits
import ./rooms/offers
import ./rooms/switches
import ./rules {
  are_allowed, are_apart, are_in_group, are_in_order, are_sorted, are_the_switches, are_to_blame,
  count_unwilling, has_just, has_mistake, is_at_fault, is_odd_circle, is_pairing, is_stable,
  is_stranger, is_well_formed, keeps_outside_pairs, leaves_no_two_alone, leaves_only,
  pairs_off_without, single_of, spares_the_rest,
}

pub type Mistake = not_a_member | themself | repeated

// A choice that can't be in a ranking. `member` is whose ranking it's in.
pub data InvalidChoice<Member: Owned> { member: Member, choice: Member, mistake: Mistake }

InvalidChoice<Member: Owned + Shown> is Shown {
  fn text(self) -> Text {
    match @mistake {
      :not_a_member => "{@member} ranks {@choice}, who isn't in the group"
      :themself => "{@member} ranks themself"
      :repeated => "{@member} ranks {@choice} more than once"
    }
  }
}

pub type PairMistake = not_a_member | themself | in_two_pairs | not_accepted

// A pair that can't be in a list. It's just as it was given, and `at` is its position there.
pub data InvalidPair<Member: Owned> { at: Int, pair: (Member, Member), mistake: PairMistake }

InvalidPair<Member: Owned + Shown> is Shown {
  fn text(self) -> Text {
    reason = match @mistake {
      :not_a_member => "one of them isn't in the group"
      :themself => "they're the same member"
      :in_two_pairs => "one of them is already in a pair"
      :not_accepted => "they don't both accept each other"
    }

    "{@pair.0} can't be paired with {@pair.1}, since {reason}"
  }
}

// A volunteer who isn't in the group. `at` is their position in the list of volunteers.
pub data InvalidVolunteer<Member: Owned> { at: Int, volunteer: Member }

InvalidVolunteer<Member: Owned + Shown> is Shown {
  fn text(self) -> Text {
    "{@volunteer} can't volunteer, since they aren't in the group"
  }
}

// Has each member's partner at that member's number, or none if they have no partner.
pub type Partners = List<Int?>

pub type Outcome = stable(Partners) | impossible(Impasse)

// Why no pairing is stable, and what can be done instead.
pub data Impasse {
  // Each has an odd number of members, who all prefer the next one around it to the one before.
  circles: List<List<Int>>,
  // The last member of each circle, in the same order.
  left_out: List<Int>,
  // A pairing that's stable among everyone who isn't left out.
  fallback: Partners,
}

// A final pairing of the whole group. It's only stable if it has no circles.
pub data RoomList {
  partners: Partners,
  // The same circles that `pair_up` reports, if any.
  circles: List<List<Int>>,
  // One member of each circle, in the same order, who's either alone or paired outside it.
  stepped_out: List<Int>,
  // The twos who would both rather have each other. Each has its lower number first, and they're
  // sorted.
  switches: List<(Int, Int)>,
}

// A list of pairs that has passed the check. Its switches are listed as a room list's are.
pub data CheckedList { partners: Partners, switches: List<(Int, Int)> }

// Members are numbered from 0, and `rankings[member]` lists the partners that they'd accept, best
// first. It takes time and memory in proportion to the number of members and choices.
pub fn pair_up(rankings: [List<Int>]) -> Outcome fails InvalidChoice<Int> {
  // Well-formed rankings always get an answer. Any others are refused for a mistake that they have.
  claim succeeds == is_well_formed(rankings)
  claim if fails invalid { has_mistake(rankings, invalid) }
  claim never panics
  claim terminates

  // Partners accept each other, nobody has two, and no two members would both rather switch.
  claim if succeeds and result is :stable(partners) { is_stable(rankings, partners, []) }

  // It's only called impossible if no pairing at all is stable.
  claim if succeeds and result is :impossible(_) {
    every partners: Partners { not is_stable(rankings, partners, []) }
  }

  // An impasse has at least one odd circle, and nobody is in two.
  claim if succeeds and result is :impossible(impasse) {
    impasse.circles.size > 0
      and are_apart(impasse.circles)
      and every circle in impasse.circles { is_odd_circle(rankings, circle) }
  }

  // Each circle is one that its members can't get out of.
  claim if succeeds and result is :impossible(impasse) {
    are_to_blame(rankings, impasse.circles, impasse.fallback)
  }

  // The fallback leaves out just the last member of each circle, and is stable among the rest.
  claim if succeeds and result is :impossible(impasse) {
    is_stable(rankings, impasse.fallback, impasse.left_out)
      and impasse.left_out.size == impasse.circles.size
      and every at, circle in impasse.circles { circle.last() == impasse.left_out[at] }
  }

  // Each circle starts with its lowest-numbered member, which settles who is last.
  claim if succeeds and result is :impossible(impasse) { are_in_order(impasse.circles) }

  // Nobody is left out needlessly: no pairing is stable with fewer left out, whoever they are.
  claim if succeeds and result is :impossible(impasse) {
    every partners: Partners {
      every others: List<Int> {
        if is_stable(rankings, partners, others) { others.size >= impasse.left_out.size }
      }
    }
  }

  group.check(rankings)
  chases = table.final_chases(rankings)
  split = circles.split(chases)
  left_out = split.circles.map(circle => circle[circle.size - 1])
  proof circles.split_is_stable(rankings, chases, split, left_out)
  if split.circles.is_empty() { return :stable(split.partners) }

  // The circles show the caller why, and each one costs any stable pairing a member.
  proof circles.circles_are_odd(rankings, chases, split)
  proof circles.circles_are_to_blame(rankings, chases, split)
  prove every partners: Partners {
    every others: List<Int> {
      if is_stable(rankings, partners, others) { others.size >= left_out.size }
    }
  } by {
    impossible.each_circle_costs_a_member(rankings, chases, split.circles, partners, others)
  }

  :impossible(Impasse { circles: split.circles, left_out, fallback: split.partners })
}

// Returns `pair_up`'s pairing if that's stable. Otherwise the fallback's pairs outside the circles
// stay, and one member steps out of each circle, to take the cheapest offer that's left for it.
pub fn room_list(rankings: [List<Int>]) -> RoomList fails InvalidChoice<Int> {
  // Well-formed rankings always get an answer. Any others are refused for a mistake that they have.
  claim succeeds == is_well_formed(rankings)
  claim if fails invalid { has_mistake(rankings, invalid) }
  claim never panics
  claim terminates

  // Partners accept each other, nobody has two, and no two who accept each other are both alone.
  claim if succeeds {
    is_pairing(rankings, result.partners) and leaves_no_two_alone(rankings, result.partners)
  }

  // The switches are exactly the twos who would both prefer each other, each once and in order.
  claim if succeeds {
    are_the_switches(rankings, result.partners, result.switches) and are_sorted(result.switches)
  }

  // Every switch includes someone who stepped out.
  claim if succeeds {
    every two in result.switches {
      result.stepped_out.has(two.0) or result.stepped_out.has(two.1)
    }
  }

  // Exactly one member steps out of each circle, and the others pair off with their neighbors.
  claim if succeeds {
    result.stepped_out.size == result.circles.size and every at, circle in result.circles {
      pairs_off_without(circle, result.stepped_out[at], result.partners)
    }
  }

  // It only has circles if no pairing at all is stable. They're odd, and nobody is in two.
  claim if succeeds and result.circles.size > 0 {
    every partners: Partners { not is_stable(rankings, partners, []) }
  }

  claim if succeeds {
    are_apart(result.circles) and every circle in result.circles { is_odd_circle(rankings, circle) }
  }

  // It's `pair_up`'s stable pairing, or else has its circles and keeps its pairs outside them.
  claim if succeeds and pair_up(rankings) returns outcome {
    match outcome {
      :stable(partners) => result.partners == partners and result.circles.is_empty()
      :impossible(impasse) => result.circles == impasse.circles
        and keeps_outside_pairs(impasse.circles, impasse.fallback, result.partners)
    }
  }

  // It's the room list with no volunteers.
  claim if succeeds and room_list_with_volunteers(rankings, []) returns list { result == list }

  // Whoever volunteers, no more of the others are alone than in this list.
  claim every volunteers: List<Int> {
    if succeeds and room_list_with_volunteers(rankings, volunteers) returns list {
      count_unwilling(list.partners, volunteers) <= count_unwilling(result.partners, volunteers)
    }
  }

  proof if is_well_formed(rankings) { volunteers_leave_no_more_alone(rankings) }

  room_list_with_volunteers(rankings, []) catch InvalidVolunteer(_) {
    panic("there are no volunteers to refuse")
  }
}

// Makes a room list that spares those who mind being alone. `volunteers` are those who don't, in
// the order that they came forward. It's a call of its own so that `room_list` only fails in one
// way, which its callers' `catch` blocks rely on.
pub fn room_list_with_volunteers(rankings: [List<Int>], volunteers: [Int]) -> RoomList
    fails InvalidChoice<Int> | InvalidVolunteer<Int> {
  // It's only refused for a real mistake, and one in the rankings comes first.
  claim succeeds == (is_well_formed(rankings) and are_in_group(rankings, volunteers))
  claim if fails InvalidChoice(invalid) { has_mistake(rankings, invalid) }
  claim if fails InvalidVolunteer(invalid) {
    is_well_formed(rankings) and is_stranger(rankings, volunteers, invalid)
  }

  claim never panics
  claim terminates

  // If I didn't volunteer and someone in my circle did, I have a partner.
  claim if succeeds {
    every circle in result.circles { spares_the_rest(circle, volunteers, result.partners) }
  }

  // Whoever is alone in a circle is its first volunteer, or its last member if it has none.
  claim if succeeds {
    every circle in result.circles {
      leaves_only(circle, single_of(circle, volunteers), result.partners)
    }
  }

  // Partners accept each other, nobody has two, and no two who accept each other are both alone.
  claim if succeeds {
    is_pairing(rankings, result.partners) and leaves_no_two_alone(rankings, result.partners)
  }

  // The switches are exactly the twos who would both prefer each other, each once and in order.
  claim if succeeds {
    are_the_switches(rankings, result.partners, result.switches) and are_sorted(result.switches)
  }

  // Every switch includes someone who stepped out.
  claim if succeeds {
    every two in result.switches {
      result.stepped_out.has(two.0) or result.stepped_out.has(two.1)
    }
  }

  // Exactly one member steps out of each circle, and the others pair off with their neighbors.
  claim if succeeds {
    result.stepped_out.size == result.circles.size and every at, circle in result.circles {
      pairs_off_without(circle, result.stepped_out[at], result.partners)
    }
  }

  // It only has circles if no pairing at all is stable. They're odd, and nobody is in two.
  claim if succeeds and result.circles.size > 0 {
    every partners: Partners { not is_stable(rankings, partners, []) }
  }

  claim if succeeds {
    are_apart(result.circles) and every circle in result.circles { is_odd_circle(rankings, circle) }
  }

  // It's `pair_up`'s stable pairing, or else has its circles and keeps its pairs outside them.
  claim if succeeds and pair_up(rankings) returns plain {
    match plain {
      :stable(partners) => result.partners == partners and result.circles.is_empty()
      :impossible(impasse) => result.circles == impasse.circles
        and keeps_outside_pairs(impasse.circles, impasse.fallback, result.partners)
    }
  }

  outcome = pair_up(rankings)

  // This isn't a loop, since the proof of `room_list` has to read this code, and can't through one.
  if volunteers.find_where(volunteer => not 0 <= volunteer < rankings.size) is some(at) {
    fail InvalidVolunteer { at, volunteer: volunteers[at] }
  }

  match outcome {
    :stable(partners) => RoomList { partners, circles: [], stepped_out: [], switches: [] }
    :impossible(impasse) => {
      choices = group.choices_of(rankings)
      housing = offers.house(rankings, choices, impasse, volunteers)
      RoomList {
        switches: switches.among(rankings, choices, housing.partners),
        partners: housing.partners,
        circles: impasse.circles,
        stepped_out: housing.stepped_out,
      }
    }
  }
}

// Checks a list of pairs that was made or edited by hand, and says who would then ask to move. The
// pairs may come in any order, either way round, and may leave anyone alone.
pub fn check_pairs(rankings: [List<Int>], pairs: [(Int, Int)]) -> CheckedList
    fails InvalidChoice<Int> | InvalidPair<Int> {
  // It's only refused for a real mistake, and one in the rankings comes first.
  claim succeeds == (is_well_formed(rankings) and are_allowed(rankings, pairs))
  claim if fails InvalidChoice(invalid) { has_mistake(rankings, invalid) }
  claim if fails InvalidPair(invalid) {
    is_well_formed(rankings) and is_at_fault(rankings, pairs, invalid)
  }

  claim never panics
  claim terminates

  // Nobody's partner is changed.
  claim if succeeds {
    is_pairing(rankings, result.partners) and has_just(result.partners, pairs)
  }

  // The switches are exactly the twos who would both prefer each other, each once and in
  // order.
  claim if succeeds {
    are_the_switches(rankings, result.partners, result.switches) and are_sorted(result.switches)
  }

  group.check(rankings)
  partners = edits.partners_in(rankings, pairs)
  CheckedList { partners, switches: switches.among(rankings, group.choices_of(rankings), partners) }
}
