// Pairs members who are known by a name, an id or any other key, in place of a number.
//
// A member's number is their position among the rankings' keys. Each call turns its arguments into
// numbers with the `numbered_` functions, makes the same call of roommates.stet, and turns the
// answer back with the `named_` functions.

pub module

part proofs/named, proofs/named_answers, proofs/named_rooms

import ./named_rules {
  accept_each_other, are_allowed, are_in_group, are_in_order, are_same_pairs, are_sorted,
  are_the_switches, are_to_blame, count_unwilling, has_mistake, is_at_fault, is_in_order,
  is_odd_circle, is_pairing, is_stable, is_stranger, is_switch, is_well_formed, keeps_outside_pairs,
  leaves_no_two_alone, leaves_only, lists_everyone_once, partner_in, spares_the_rest, times_listed,
}
import ./proofs/limits { can_be_passed }
import ./roommates { InvalidChoice, InvalidPair, InvalidVolunteer, Partners }
import ./rules { are_apart, one_before, rank_in, single_of, sure_of, would_switch }

// Its members are in the order of the rankings' keys.
pub data Pairing<Name: Owned> { pairs: List<(Name, Name)>, unpaired: List<Name> }

pub type Outcome<Name: Owned> = stable(Pairing<Name>) | impossible(Impasse<Name>)

// Why no pairing is stable, and what can be done instead.
pub data Impasse<Name: Owned> {
  // Each has an odd number of members, who all prefer the next one around it to the one before.
  circles: List<List<Name>>,
  // The last member of each circle, in the same order.
  left_out: List<Name>,
  // A stable pairing of everyone else. Those who are left out aren't in its `unpaired`.
  fallback: Pairing<Name>,
}

// A final pairing of the whole group. It's only stable if it has no circles. Its pairs, switches
// and those who are alone are in the order of the rankings' keys.
pub data RoomList<Name: Owned> {
  pairs: List<(Name, Name)>,
  alone: List<Name>,
  // The same circles that `pair_up` reports, if any.
  circles: List<List<Name>>,
  // One member of each circle, in the same order, who's either alone or paired outside it.
  stepped_out: List<Name>,
  // The twos who would both rather have each other.
  switches: List<(Name, Name)>,
}

// A list of pairs that has passed the check. It's in the same order as a room list.
pub data CheckedList<Name: Owned> {
  pairs: List<(Name, Name)>,
  alone: List<Name>,
  switches: List<(Name, Name)>,
}

// Each key is a member, and its value lists the partners that they'd accept, best first.
pub fn pair_up<Name: Key + Copy + Owned>(rankings: Map<Name, List<Name>>) -> Outcome<Name>
    fails InvalidChoice<Name> {
  // Well-formed rankings always get an answer. Any others are refused for a mistake that they have.
  claim succeeds == is_well_formed(rankings)
  claim if fails invalid { has_mistake(rankings, invalid) }
  claim never panics
  claim terminates

  // Each member is in the answer exactly once: in a pair, unpaired or left out.
  claim if succeeds and result is :stable(found) { lists_everyone_once(rankings, found, []) }
  claim if succeeds and result is :impossible(impasse) {
    lists_everyone_once(rankings, impasse.fallback, impasse.left_out)
  }

  // Partners accept each other, nobody has two, and no two included members would both switch.
  claim if succeeds and result is :stable(found) { is_stable(rankings, found.pairs, []) }
  claim if succeeds and result is :impossible(impasse) {
    is_stable(rankings, impasse.fallback.pairs, impasse.left_out)
  }

  // It's only called impossible if no pairing at all is stable.
  claim if succeeds and result is :impossible(_) {
    every pairs: List<(Name, Name)> { not is_stable(rankings, pairs, []) }
  }

  // An impasse has at least one odd circle, each has no way out, and nobody is in two.
  claim if succeeds and result is :impossible(impasse) {
    impasse.circles.size > 0
      and are_apart(impasse.circles)
      and are_to_blame(rankings, impasse.circles, impasse.fallback.pairs)
      and every circle in impasse.circles { is_odd_circle(rankings, circle) }
  }

  // The fallback leaves out just the last member of each circle.
  claim if succeeds and result is :impossible(impasse) {
    impasse.left_out.size == impasse.circles.size
      and every at, circle in impasse.circles { circle.last() == impasse.left_out[at] }
  }

  // Nobody is left out needlessly: no pairing is stable with fewer left out, whoever they are.
  claim if succeeds and result is :impossible(impasse) {
    every pairs: List<(Name, Name)> {
      every others: List<Name> {
        if is_stable(rankings, pairs, others) { others.size >= impasse.left_out.size }
      }
    }
  }

  // The answer follows the order of the rankings' keys, which settles who is last in each circle.
  claim if succeeds and result is :stable(found) {
    is_in_order(rankings.keys(), found.pairs, found.unpaired)
  }

  claim if succeeds and result is :impossible(impasse) {
    is_in_order(rankings.keys(), impasse.fallback.pairs, impasse.fallback.unpaired)
      and are_in_order(rankings.keys(), impasse.circles)
  }

  names = rankings.keys()
  by_number = numbered_rankings(names, rankings)
  proof well_formed_alike(rankings, names, by_number)
  outcome = roommates.pair_up(by_number) catch invalid {
    proof mistakes_alike(rankings, names, by_number, invalid)
    fail named_choice(names, invalid)
  }

  match outcome {
    :stable(partners) => {
      found = named_pairing(names, partners, [])
      proof pairing_carries_over(rankings, names, by_number, found, partners, [], [])
      :stable(found)
    }
    :impossible(impasse) => {
      found = Impasse {
        circles: named_circles(names, impasse.circles),
        left_out: named_members(names, impasse.left_out),
        fallback: named_pairing(names, impasse.fallback, impasse.left_out),
      }

      proof impasse_carries_over(rankings, names, by_number, found, impasse)
      :impossible(found)
    }
  }
}

// Returns `pair_up`'s pairing if that's stable. Otherwise the fallback's pairs outside the circles
// stay, and one member steps out of each circle, to take the cheapest offer that's left for it.
pub fn room_list<Name: Key + Copy + Owned>(rankings: Map<Name, List<Name>>) -> RoomList<Name>
    fails InvalidChoice<Name> {
  // Well-formed rankings always get an answer. Any others are refused for a mistake that they have.
  claim succeeds == is_well_formed(rankings)
  claim if fails invalid { has_mistake(rankings, invalid) }
  claim never panics
  claim terminates

  // Partners accept each other, and each member is in the answer exactly once: in a pair or alone.
  claim if succeeds {
    is_pairing(rankings, result.pairs)
      and lists_everyone_once(rankings, Pairing { pairs: result.pairs, unpaired: result.alone }, [])
  }

  // The switches are exactly the twos who would both prefer each other.
  claim if succeeds { are_the_switches(rankings, result.pairs, result.switches) }

  // The answer follows the order of the rankings' keys.
  claim if succeeds {
    is_in_order(rankings.keys(), result.pairs, result.alone)
      and are_sorted(rankings.keys(), result.switches)
  }

  // No two who accept each other are both alone.
  claim if succeeds { leaves_no_two_alone(rankings, result.pairs) }

  // Every switch includes someone who stepped out, and that's one member of each circle.
  claim if succeeds {
    every two in result.switches {
      result.stepped_out.has(two.0) or result.stepped_out.has(two.1)
    }
  }

  claim if succeeds {
    result.stepped_out.size == result.circles.size
      and every at, circle in result.circles { circle.has(result.stepped_out[at]) }
  }

  // It only has circles if no pairing at all is stable. They're odd, and nobody is in two.
  claim if succeeds and result.circles.size > 0 {
    every pairs: List<(Name, Name)> { not is_stable(rankings, pairs, []) }
  }

  claim if succeeds {
    are_apart(result.circles) and every circle in result.circles { is_odd_circle(rankings, circle) }
  }

  // It's the room list with no volunteers.
  claim if succeeds and room_list_with_volunteers(rankings, []) returns list { result == list }

  // Whoever volunteers, no more of the others are alone than in this list.
  claim every volunteers: List<Name> {
    if succeeds and room_list_with_volunteers(rankings, volunteers) returns list {
      count_unwilling(list.alone, volunteers) <= count_unwilling(result.alone, volunteers)
    }
  }

  proof volunteers_leave_no_more_alone(rankings)

  room_list_with_volunteers(rankings, []) catch InvalidVolunteer(_) {
    panic("there are no volunteers to refuse")
  }
}

// Makes a room list that spares those who mind being alone. `volunteers` are those who don't, in
// the order that they came forward.
pub fn room_list_with_volunteers<Name: Key + Copy + Owned>(
  rankings: Map<Name, List<Name>>,
  volunteers: [Name],
) -> RoomList<Name> fails InvalidChoice<Name> | InvalidVolunteer<Name> {
  // It's only refused for a real mistake, and one in the rankings comes first.
  claim succeeds == (is_well_formed(rankings) and are_in_group(rankings, volunteers))
  claim if fails InvalidChoice(invalid) { has_mistake(rankings, invalid) }
  claim if fails InvalidVolunteer(invalid) {
    is_well_formed(rankings) and is_stranger(rankings, volunteers, invalid)
  }

  claim never panics
  claim terminates

  // If I didn't volunteer and someone in my circle did, I have a partner.
  claim if succeeds {
    every circle in result.circles { spares_the_rest(circle, volunteers, result.pairs) }
  }

  // Whoever is alone in a circle is its first volunteer, or its last member if it has none.
  claim if succeeds {
    every circle in result.circles {
      leaves_only(circle, single_of(circle, volunteers), result.pairs)
    }
  }

  // Partners accept each other, and each member is in the answer exactly once: in a pair or alone.
  claim if succeeds {
    is_pairing(rankings, result.pairs)
      and lists_everyone_once(rankings, Pairing { pairs: result.pairs, unpaired: result.alone }, [])
  }

  // The switches are exactly the twos who would both prefer each other.
  claim if succeeds { are_the_switches(rankings, result.pairs, result.switches) }

  // The answer follows the order of the rankings' keys.
  claim if succeeds {
    is_in_order(rankings.keys(), result.pairs, result.alone)
      and are_sorted(rankings.keys(), result.switches)
  }

  // No two who accept each other are both alone.
  claim if succeeds { leaves_no_two_alone(rankings, result.pairs) }

  // Every switch includes someone who stepped out, and that's one member of each circle.
  claim if succeeds {
    every two in result.switches {
      result.stepped_out.has(two.0) or result.stepped_out.has(two.1)
    }
  }

  claim if succeeds {
    result.stepped_out.size == result.circles.size
      and every at, circle in result.circles { circle.has(result.stepped_out[at]) }
  }

  // It only has circles if no pairing at all is stable. They're odd, and nobody is in two.
  claim if succeeds and result.circles.size > 0 {
    every pairs: List<(Name, Name)> { not is_stable(rankings, pairs, []) }
  }

  claim if succeeds {
    are_apart(result.circles) and every circle in result.circles { is_odd_circle(rankings, circle) }
  }

  // It's `pair_up`'s stable pairing, or else has its circles and keeps its pairs outside them.
  claim if succeeds and pair_up(rankings) returns plain {
    match plain {
      :stable(stable) => are_same_pairs(result.pairs, stable.pairs) and result.circles.is_empty()
      :impossible(impasse) => result.circles == impasse.circles
        and keeps_outside_pairs(impasse.circles, impasse.fallback.pairs, result.pairs)
    }
  }

  names = rankings.keys()
  by_number = numbered_rankings(names, rankings)
  numbers = numbered_members(rankings, volunteers)
  proof well_formed_alike(rankings, names, by_number)

  // A volunteer is refused by number just if they're a stranger by name.
  proof in_group_alike(rankings, names, by_number, numbers, volunteers)
  list = roommates.room_list_with_volunteers(by_number, numbers) catch refusal {
    match refusal {
      InvalidChoice(invalid) => {
        proof mistakes_alike(rankings, names, by_number, invalid)
        fail named_choice(names, invalid)
      }
      InvalidVolunteer(invalid) => {
        fail InvalidVolunteer { at: invalid.at, volunteer: volunteers[invalid.at] }
      }
    }
  }

  pairing = named_pairing(names, list.partners, [])
  found = RoomList {
    pairs: pairing.pairs,
    alone: pairing.unpaired,
    circles: named_circles(names, list.circles),
    stepped_out: named_members(names, list.stepped_out),
    switches: named_twos(names, list.switches),
  }

  proof room_list_carries_over(rankings, names, by_number, volunteers, numbers, found, list)
  proof if roommates.pair_up(by_number) returns outcome and outcome is :impossible(impasse) {
    named_outside_pairs_are_kept(
      names, found.circles, list.circles, impasse.fallback, found.pairs, list.partners,
    )
  }

  found
}

// Checks a list of pairs that was made or edited by hand, and says who would then ask to move. The
// pairs may come in any order, either way round, and may leave anyone alone.
pub fn check_pairs<Name: Key + Copy + Owned>(
  rankings: Map<Name, List<Name>>,
  pairs: [(Name, Name)],
) -> CheckedList<Name> fails InvalidChoice<Name> | InvalidPair<Name> {
  // It's only refused for a real mistake, and one in the rankings comes first.
  claim succeeds == (is_well_formed(rankings) and are_allowed(rankings, pairs))
  claim if fails InvalidChoice(invalid) { has_mistake(rankings, invalid) }
  claim if fails InvalidPair(invalid) {
    is_well_formed(rankings) and is_at_fault(rankings, pairs, invalid)
  }

  claim never panics
  claim terminates

  // Nobody's partner is changed.
  claim if succeeds { are_same_pairs(result.pairs, pairs) }

  // Partners accept each other, and each member is in the answer exactly once: in a pair or alone.
  claim if succeeds {
    is_pairing(rankings, result.pairs)
      and lists_everyone_once(rankings, Pairing { pairs: result.pairs, unpaired: result.alone }, [])
  }

  // The switches are exactly the twos who would both prefer each other.
  claim if succeeds { are_the_switches(rankings, result.pairs, result.switches) }

  // The answer follows the order of the rankings' keys.
  claim if succeeds {
    is_in_order(rankings.keys(), result.pairs, result.alone)
      and are_sorted(rankings.keys(), result.switches)
  }

  names = rankings.keys()
  by_number = numbered_rankings(names, rankings)
  twos = numbered_twos(rankings, pairs)
  proof well_formed_alike(rankings, names, by_number)
  proof allowed_alike(rankings, names, by_number, twos, pairs)
  checked = roommates.check_pairs(by_number, twos) catch refusal {
    match refusal {
      InvalidChoice(invalid) => {
        proof mistakes_alike(rankings, names, by_number, invalid)
        fail named_choice(names, invalid)
      }
      InvalidPair(invalid) => {
        proof accepts_alike(rankings, names, by_number, invalid.pair, pairs[invalid.at])
        fail InvalidPair { at: invalid.at, pair: pairs[invalid.at], mistake: invalid.mistake }
      }
    }
  }

  found = named_pairing(names, checked.partners, [])
  switches = named_twos(names, checked.switches)

  // Each rule that holds of the numbers carries over to the names.
  proof named_pairs_are_whole(rankings, names, by_number, found, checked.partners)
  proof named_partners_are_kept(names, found.pairs, checked.partners, twos, pairs)
  proof named_switches_are_exact(
    rankings, names, by_number, found.pairs, checked.partners, switches, checked.switches,
  )
  proof named_twos_are_sorted(names, switches, checked.switches)

  CheckedList { pairs: found.pairs, alone: found.unpaired, switches }
}

// Replaces each name with its position in `names`. That's a lookup for every choice, so it builds a
// compact map of its own, which can be a third faster with Text names than asking the rankings.
fn numbered_rankings<Name: Key + Copy + Owned>(
  names: [Name],
  rankings: Map<Name, List<Name>>,
) -> List<List<Int>> fails InvalidChoice<Name> {
  proved require names == rankings.keys()
  claim if succeeds { is_numbering(rankings, names, result) }
  claim if fails invalid {
    invalid.mistake == :not_a_member and has_mistake(rankings, invalid)
  }

  claim never panics

  var numbers = Map<Name, Int>()
  for number, name in names {
    invariant every key, value in numbers { 0 <= value < number and names[value] == key }
    invariant every done in 0..number { numbers.has(names[done]) }

    numbers[name] = number
  }

  rankings.map((member, ranking) => ranking.map(choice => {
    numbers.get(choice) else fail InvalidChoice { member, choice, mistake: :not_a_member }
  }))
}

// A list of volunteers or pairs is short beside the rankings, so this just asks them, and the map
// above needn't be kept. A stranger gets a number that no member has, to be refused after any
// mistake in the rankings.
fn numbered_member<Name: Key + Copy + Owned>(rankings: Map<Name, List<Name>>, name: Name) -> Int {
  claim is_number_of(result, rankings.keys(), name)

  rankings.position(name) else -1
}

fn numbered_members<Name: Key + Copy + Owned>(
  rankings: Map<Name, List<Name>>,
  listed: [Name],
) -> List<Int> {
  claim result.size == listed.size
    and every at, number in result { is_number_of(number, rankings.keys(), listed[at]) }
  claim never panics

  listed.map(name => numbered_member(rankings, name))
}

fn numbered_twos<Name: Key + Copy + Owned>(
  rankings: Map<Name, List<Name>>,
  pairs: [(Name, Name)],
) -> List<(Int, Int)> {
  claim are_numbered_twos(result, rankings.keys(), pairs)
  claim never panics

  pairs.map(pair => (numbered_member(rankings, pair.0), numbered_member(rankings, pair.1)))
}

fn named_members<Name: Copy + Owned>(names: [Name], members: [Int]) -> List<Name> {
  members.map(member => names[member])
}

fn named_circles<Name: Copy + Owned>(names: [Name], circles: [List<Int>]) -> List<List<Name>> {
  circles.map(circle => named_members(names, circle))
}

fn named_twos<Name: Copy + Owned>(names: [Name], twos: [(Int, Int)]) -> List<(Name, Name)> {
  twos.map(two => (names[two.0], names[two.1]))
}

fn named_choice<Name: Copy + Owned>(
  names: [Name],
  invalid: InvalidChoice<Int>,
) -> InvalidChoice<Name> {
  InvalidChoice {
    member: names[invalid.member],
    choice: names[invalid.choice],
    mistake: invalid.mistake,
  }
}

fn named_pairing<Name: Key + Copy + Owned>(
  names: [Name],
  partners: [Int?],
  left_out: [Int],
) -> Pairing<Name> {
  proved require partners.size == names.size and are_mutual(partners)
  proved require names.all_distinct(name => name)
  claim has_pairs(result.pairs, names, partners)
    and is_in_order(names, result.pairs, result.unpaired)
  claim has_listed(result.pairs, result.unpaired, names, partners, left_out, names.size)
  claim if left_out.is_empty() { result.unpaired == alone_among(names, partners, names.size) }
  claim never panics

  excluded = Set.of(left_out)
  var pairs = List<(Name, Name)>(), unpaired = List<Name>()
  for member, entry in partners {
    invariant has_listed(pairs, unpaired, names, partners, left_out, member)

    // Both lists stay in order, since each only has members who came before this one.
    invariant is_in_order(names, pairs, unpaired)
    invariant every pair in pairs { rank_in(names, pair.0) < member }
    invariant every name in unpaired { rank_in(names, name) < member }

    // Each pair is a real one.
    invariant every pair in pairs { is_pair_of(pair, names, partners) }

    // No pair has been missed.
    invariant every done in 0..member {
      if partners[done] is some(partner) and done < partner {
        pairs.has((names[done], names[partner]))
      }
    }

    if entry is some(partner) {
      if member < partner { pairs.push((names[member], names[partner])) }
    } else if not excluded.has(member) {
      unpaired.push(names[member])
    }
  }

  Pairing { pairs, unpaired }
}
