// Why a whole answer by name keeps the rules, given the answer by number that it was made from.
// These gather the lemmas about each rule, which are in named.stet and named_rooms.stet.

part of named

// `found` is what `named_pairing` makes of these partners.
spec fn is_pairing_of<Name: Key + Owned>(
  found: Pairing<Name>,
  names: [Name],
  partners: [Int?],
  left_out: [Int],
) -> Bool {
  are_mutual(partners)
    and has_pairs(found.pairs, names, partners)
    and has_listed(found.pairs, found.unpaired, names, partners, left_out, names.size)
}

proof fn pairing_carries_over<Name: Key + Owned>(
  rankings: Map<Name, List<Name>>,
  names: [Name],
  by_number: [List<Int>],
  found: Pairing<Name>,
  partners: [Int?],
  left_out_names: [Name],
  left_out: [Int],
) {
  require is_numbering(rankings, names, by_number) and are_names_of(left_out_names, names, left_out)
  require is_pairing_of(found, names, partners, left_out)
  require rules.is_stable(by_number, partners, left_out) and left_out.all_distinct(member => member)
  claim is_stable(rankings, found.pairs, left_out_names)
  claim lists_everyone_once(rankings, found, left_out_names)

  named_pairs_are_stable(
    rankings, names, by_number, found.pairs, partners, left_out_names, left_out,
  )
  everyone_is_listed(rankings, names, by_number, found, partners, left_out_names, left_out)
}

proof fn impasse_carries_over<Name: Key + Owned>(
  rankings: Map<Name, List<Name>>,
  names: [Name],
  by_number: [List<Int>],
  found: Impasse<Name>,
  impasse: roommates.Impasse,
) {
  require is_numbering(rankings, names, by_number) and can_be_passed(by_number, [])
  require roommates.pair_up(by_number) returns outcome and outcome == :impossible(impasse)
  require are_circles_of(found.circles, names, impasse.circles)
    and are_names_of(found.left_out, names, impasse.left_out)
    and is_pairing_of(found.fallback, names, impasse.fallback, impasse.left_out)
  claim is_stable(rankings, found.fallback.pairs, found.left_out)
    and lists_everyone_once(rankings, found.fallback, found.left_out)
  claim are_apart(found.circles)
    and every circle in found.circles { is_odd_circle(rankings, circle) }
  claim are_in_order(names, found.circles)
  claim are_to_blame(rankings, found.circles, found.fallback.pairs)
  claim every pairs: List<(Name, Name)> {
    every others: List<Name> {
      if is_stable(rankings, pairs, others) { others.size >= found.left_out.size }
    }
  } by {
    no_fewer_by_name(rankings, names, by_number, pairs, others, found.left_out.size)
  }

  // Nobody is left out twice, since the circles are apart.
  prove impasse.left_out.all_distinct(member => member)

  pairing_carries_over(
    rankings, names, by_number, found.fallback, impasse.fallback, found.left_out, impasse.left_out,
  )
  named_circles_are_odd(rankings, names, by_number, found.circles, impasse.circles)
  named_circles_are_in_order(names, found.circles, impasse.circles)
  partners_are_found(found.fallback.pairs, names, impasse.fallback)
  named_circles_are_to_blame(
    rankings, names, by_number, found.circles, impasse.circles, found.fallback.pairs,
    impasse.fallback,
  )
}

proof fn room_list_carries_over<Name: Key + Owned>(
  rankings: Map<Name, List<Name>>,
  names: [Name],
  by_number: [List<Int>],
  volunteers: [Name],
  numbers: [Int],
  found: RoomList<Name>,
  list: roommates.RoomList,
) {
  spec pairing = Pairing { pairs: found.pairs, unpaired: found.alone }

  require is_numbering(rankings, names, by_number) and are_names_of(volunteers, names, numbers)
  require can_be_passed(by_number, numbers)
  require roommates.room_list_with_volunteers(by_number, numbers) returns given and given == list
  require is_pairing_of(pairing, names, list.partners, [])
    and are_circles_of(found.circles, names, list.circles)
    and are_names_of(found.stepped_out, names, list.stepped_out)
    and are_twos_of(found.switches, names, list.switches)

  claim is_pairing(rankings, found.pairs) and lists_everyone_once(rankings, pairing, [])
  claim leaves_no_two_alone(rankings, found.pairs)
  claim are_the_switches(rankings, found.pairs, found.switches)
    and are_sorted(names, found.switches)
  claim every two in found.switches { found.stepped_out.has(two.0) or found.stepped_out.has(two.1) }
  claim are_apart(found.circles) and every at, circle in found.circles {
    is_odd_circle(rankings, circle) and circle.has(found.stepped_out[at])
  }

  claim every circle in found.circles {
    leaves_only(circle, single_of(circle, volunteers), found.pairs)
      and spares_the_rest(circle, volunteers, found.pairs)
  }

  claim if found.circles.size > 0 {
    every pairs: List<(Name, Name)> { not is_stable(rankings, pairs, []) }
  }

  named_pairs_are_whole(rankings, names, by_number, pairing, list.partners)
  no_two_names_are_alone(rankings, names, by_number, found.pairs, list.partners)
  named_switches_are_exact(
    rankings, names, by_number, found.pairs, list.partners, found.switches, list.switches,
  )

  // The switches keep their order, since the numbers follow the keys.
  named_twos_are_sorted(names, found.switches, list.switches)
  named_switches_include(names, found.switches, list.switches, found.stepped_out, list.stepped_out)
  named_circles_are_odd(rankings, names, by_number, found.circles, list.circles)
  names_step_out(names, found.circles, list.circles, found.stepped_out, list.stepped_out)
  named_singles_are_alone(
    names, found.circles, list.circles, volunteers, numbers, found.pairs, list.partners,
  )
  if found.circles.size > 0 { none_is_stable_by_name(rankings, names, by_number) }
}
