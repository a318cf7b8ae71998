// Why the rules of a room list follow from what each stage of `house` leaves.

part of offers

proof fn parties_are_circles(rankings: [List<Int>], impasse: Impasse, parties: [Int?]) {
  require is_impasse_of(rankings, impasse)
    and are_parties_of(parties, impasse.circles, impasse.fallback)
  claim are_in_range(parties)
  claim every one in 0..parties.size {
    every other in 0..parties.size {
      if one != other and parties[one] is not none and parties[one] == parties[other] {
        any circle in impasse.circles { circle.has(one) and circle.has(other) }
      }
    }
  }

  claim every member, party in parties {
    if party is none {
      impasse.fallback[member] is some(partner) and parties[partner] is none
    }
  }
}

// A party's volunteer is one of its own members, so a circle's single is the one that it should be.
proof fn singles_are_found(
  rankings: [List<Int>],
  impasse: Impasse,
  parties: [Int?],
  volunteers: [Int],
  volunteer_of: [Int?],
) {
  require is_impasse_of(rankings, impasse)
    and are_parties_of(parties, impasse.circles, impasse.fallback)
    and are_first_volunteers(volunteer_of, parties, volunteers)
  claim are_in_their_parties(volunteer_of, parties)
  claim every circle in impasse.circles {
    circle.has(single_in(circle, volunteer_of))
      and single_of(circle, volunteers) == single_in(circle, volunteer_of)
  }

  prove every circle in impasse.circles {
    every member, party in parties { circle.has(member) == (party == circle[circle.size - 1]) }
  }
}

proof fn neighbors_accept(rankings: [List<Int>], circle: [Int], member: Int, partner: Int) {
  require is_odd_circle(rankings, circle) and are_neighbors(circle, member, partner)
  claim accept_each_other(rankings, member, partner)
  claim rank_in(rankings[member], partner) <= rank_in(rankings[member], one_before(circle, member))
}

proof fn housing_is_pairing(
  rankings: [List<Int>],
  impasse: Impasse,
  parties: [Int?],
  taken: [Int?],
  housing: Housing,
) {
  require is_housed(rankings, impasse, parties, taken, housing)
  claim is_pairing(rankings, housing.partners)

  prove every at, circle in impasse.circles {
    every member in circle {
      if member != housing.stepped_out[at] and housing.partners[member] is some(partner) {
        rankings[member].has(partner)
      }
    }
  } by {
    neighbors_accept(rankings, circle, member, housing.partners[member] else member)
  }
}

// No two members would both rather have each other than whom they're sure of.
proof fn sure_partners_hold(rankings: [List<Int>], impasse: Impasse, one: Int, other: Int) {
  require is_impasse_of(rankings, impasse)
    and 0 <= one < rankings.size
    and 0 <= other < rankings.size
  claim not would_switch(rankings[one], sure_of(impasse.circles, impasse.fallback[one], one), other)
    or not would_switch(
      rankings[other],
      sure_of(impasse.circles, impasse.fallback[other], other),
      one,
    )
}

// Anyone who hasn't stepped out has done at least as well as whom they were sure of.
proof fn stayers_lose_nothing(
  rankings: [List<Int>],
  impasse: Impasse,
  parties: [Int?],
  taken: [Int?],
  housing: Housing,
  member: Int,
  other: Int,
) {
  require is_housed(rankings, impasse, parties, taken, housing)
  require 0 <= member < rankings.size and not housing.stepped_out.has(member)
  require would_switch(rankings[member], housing.partners[member], other)
  claim would_switch(
    rankings[member],
    sure_of(impasse.circles, impasse.fallback[member], member),
    other,
  )

  if impasse.circles.find_where(circle => circle.has(member)) is some(at) {
    neighbors_accept(rankings, impasse.circles[at], member, housing.partners[member] else member)
  }
}

proof fn switches_have_one_who_stepped_out(
  rankings: [List<Int>],
  impasse: Impasse,
  parties: [Int?],
  taken: [Int?],
  housing: Housing,
  one: Int,
  other: Int,
) {
  require is_housed(rankings, impasse, parties, taken, housing)
    and is_switch(rankings, housing.partners, one, other)
  claim housing.stepped_out.has(one) or housing.stepped_out.has(other)

  if not housing.stepped_out.has(one) and not housing.stepped_out.has(other) {
    stayers_lose_nothing(rankings, impasse, parties, taken, housing, one, other)
    stayers_lose_nothing(rankings, impasse, parties, taken, housing, other, one)
    sure_partners_hold(rankings, impasse, one, other)
  }
}

proof fn just_singles_are_alone(
  rankings: [List<Int>],
  impasse: Impasse,
  parties: [Int?],
  volunteer_of: [Int?],
  taken: [Int?],
  housing: Housing,
) {
  require is_housed(rankings, impasse, parties, taken, housing)
  require are_in_their_parties(volunteer_of, parties)
    and are_takers_or_singles(impasse.circles, volunteer_of, housing.stepped_out, taken)
  claim leaves_just_singles(parties, volunteer_of, taken, housing.partners)

  parties_are_circles(rankings, impasse, parties)
  prove every member, entry in housing.partners {
    if entry is none {
      parties[member] is not none and not is_served(parties, taken, parties[member])
    }
  }

  prove every member, entry in housing.partners {
    if entry is none { is_single(parties, volunteer_of, member) }
  }
}

// By cost alone, the same offers are taken whoever volunteers. So anyone who's then alone, and
// didn't volunteer, would be alone with no volunteers too. `house` never does worse than that.
pub proof fn volunteers_leave_no_more_alone(
  rankings: [List<Int>],
  choices: [List<Choice>],
  impasse: Impasse,
  volunteers: [Int],
) {
  require is_impasse_of(rankings, impasse) and is_index_of(choices, rankings)
  require can_be_passed(rankings, volunteers)
  claim count_unwilling(house(rankings, choices, impasse, volunteers).partners, volunteers)
    <= count_unwilling(house(rankings, choices, impasse, []).partners, volunteers)

  unfold house
  parties = parties_of(impasse.circles, impasse.fallback)
  parties_are_circles(rankings, impasse, parties)
  volunteer_of = first_volunteers(parties, volunteers)
  nobody = first_volunteers(parties, [])
  singles_are_found(rankings, impasse, parties, volunteers, volunteer_of)
  singles_are_found(rankings, impasse, parties, [], nobody)
  offers = cheapest_first(offers_among(rankings, choices, parties))
  taken = take_offers(rankings, offers, parties, impasse.fallback)
  by_cost = house_in_order(rankings, impasse, parties, volunteer_of, offers).partners
  usual = house_in_order(rankings, impasse, parties, nobody, offers).partners
  prove leaves_just_singles(parties, volunteer_of, taken, by_cost)
  prove leaves_just_singles(parties, nobody, taken, usual)
  prove every member, entry in by_cost {
    if entry is none and not volunteers.has(member) { usual[member] is none }
  }
}
