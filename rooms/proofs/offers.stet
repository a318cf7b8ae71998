// What each stage of `house` leaves, and why only those who step out can be in a switch.

part of offers

// What `pair_up` promises of an impasse, as far as housing relies on it.
pub spec fn is_impasse_of(rankings: [List<Int>], impasse: Impasse) -> Bool {
  is_well_formed(rankings)
    and is_stable(rankings, impasse.fallback, impasse.left_out)
    and are_apart(impasse.circles)
    and are_to_blame(rankings, impasse.circles, impasse.fallback)
    and (every circle in impasse.circles { is_odd_circle(rankings, circle) })
    and impasse.left_out.size == impasse.circles.size
    and every at, circle in impasse.circles { circle.last() == impasse.left_out[at] }
}

spec fn are_parties_of(parties: [Int?], circles: [List<Int>], fallback: [Int?]) -> Bool {
  parties.size == fallback.size
    and (every circle in circles {
      every member in circle {
        0 <= member < parties.size and parties[member] == circle[circle.size - 1]
      }
    })
    and every member, party in parties {
      is_in_any(circles, member)
        or if fallback[member] is none { party == member } else { party is none }
    }
}

spec fn are_in_range(parties: [Int?]) -> Bool {
  every entry in parties {
    if entry is some(party) { 0 <= party < parties.size }
  }
}

spec fn is_in_party(parties: [Int?], member: Int) -> Bool {
  0 <= member < parties.size and parties[member] is not none
}

spec fn is_offer(rankings: [List<Int>], parties: [Int?], one: Int, other: Int) -> Bool {
  parties.size == rankings.size
    and accept_each_other(rankings, one, other)
    and parties[one] is not none
    and parties[other] is not none
    and parties[one] != parties[other]
}

// Each party's entry is whichever of its members is first among the volunteers, if any is.
spec fn are_first_volunteers(volunteer_of: [Int?], parties: [Int?], volunteers: [Int]) -> Bool {
  volunteer_of.size == parties.size
    and (every volunteer in volunteers { 0 <= volunteer < parties.size })
    and every party, entry in volunteer_of {
      if volunteers.find_where(volunteer => parties.get(volunteer) == some(some(party)))
          is some(at) {
        entry == volunteers[at]
      } else {
        entry is none
      }
    }
}

// Who stays alone if this circle takes no offer.
spec fn single_in(circle: [Int], volunteer_of: [Int?]) -> Int {
  last = circle.last() else return -1
  if 0 <= last < volunteer_of.size { volunteer_of[last] else last } else { last }
}

// This member is in a party, and is its first volunteer if it has one.
spec fn may_be_single(parties: [Int?], volunteer_of: [Int?], member: Int) -> Bool {
  0 <= member < parties.size
    and parties[member] is some(party)
    and 0 <= party < volunteer_of.size
    and (volunteer_of[party] is none or volunteer_of[party] == member)
}

// A *vital* offer is one whose members could both end up alone if it weren't considered.
spec fn is_vital(
  rankings: [List<Int>],
  parties: [Int?],
  volunteer_of: [Int?],
  one: Int,
  other: Int,
) -> Bool {
  is_offer(rankings, parties, one, other)
    and may_be_single(parties, volunteer_of, one)
    and may_be_single(parties, volunteer_of, other)
}

// These are all real, and have every offer whose later member is below `done`.
spec fn are_offers(rankings: [List<Int>], parties: [Int?], offers: [Offer], done: Int) -> Bool {
  (every offer in offers { is_offer(rankings, parties, offer.earlier, offer.later) })
    and every later in 0..done {
      every earlier in 0..later {
        if is_offer(rankings, parties, earlier, later) { has_offer(offers, earlier, later) }
      }
    }
}

// These are all real, and have every vital offer.
spec fn are_vital_offers(
  rankings: [List<Int>],
  parties: [Int?],
  volunteer_of: [Int?],
  offers: [Offer],
) -> Bool {
  (every offer in offers { is_offer(rankings, parties, offer.earlier, offer.later) })
    and every later in 0..rankings.size {
      every earlier in 0..later {
        if is_vital(rankings, parties, volunteer_of, earlier, later) {
          has_offer(offers, earlier, later)
        }
      }
    }
}

spec fn has_offer(offers: [Offer], earlier: Int, later: Int) -> Bool {
  any offer in offers { offer.earlier == earlier and offer.later == later }
}

// Someone in this party has a partner.
spec fn is_served(parties: [Int?], partners: [Int?], party: Int?) -> Bool {
  parties.size == partners.size
    and any member in 0..parties.size { parties[member] == party and partners[member] is not none }
}

// Each party has taken one offer at most, and those in no party have the partners that they had.
spec fn takes_one_each(rankings: [List<Int>], parties: [Int?], was: [Int?], now: [Int?]) -> Bool {
  is_pairing(rankings, now)
    and parties.size == now.size
    and was.size == now.size
    and (every member, party in parties {
      if party is none {
        now[member] == was[member]
      } else if now[member] is some(partner) {
        parties[partner] != party
      } else {
        true
      }
    })
    and every one in 0..now.size {
      every other in 0..now.size {
        if parties[one] is not none and parties[one] == parties[other] and one != other {
          now[one] is none or now[other] is none
        }
      }
    }
}

// One of these members' parties has taken an offer.
spec fn is_settled(parties: [Int?], partners: [Int?], one: Int, other: Int) -> Bool {
  0 <= one < parties.size
    and 0 <= other < parties.size
    and (is_served(parties, partners, parties[one]) or is_served(parties, partners, parties[other]))
}

// No vital offer is left that both of its parties could still take.
spec fn leaves_no_offer(
  rankings: [List<Int>],
  parties: [Int?],
  volunteer_of: [Int?],
  partners: [Int?],
) -> Bool {
  every one in 0..parties.size {
    every other in 0..parties.size {
      if is_vital(rankings, parties, volunteer_of, one, other) {
        is_settled(parties, partners, one, other)
      }
    }
  }
}

spec fn has_one_taker_at_most(circle: [Int], partners: [Int?]) -> Bool {
  (every member in circle { 0 <= member < partners.size }) and every one in circle {
    every other in circle {
      one == other or partners[one] is none or partners[other] is none
    }
  }
}

// `out` keeps what they had, which is all that the circle had, and the rest have paired off.
spec fn has_stepped_out(circle: [Int], out: Int, was: [Int?], now: [Int?]) -> Bool {
  was.size == now.size and pairs_off_without(circle, out, now) and every member in circle {
    0 <= member < was.size
      and if member == out { now[member] == was[member] } else { was[member] is none }
  }
}

proof fn parties_are_circles(rankings: [List<Int>], impasse: Impasse, parties: [Int?]) {
  require is_impasse_of(rankings, impasse)
    and are_parties_of(parties, impasse.circles, impasse.fallback)
  claim are_in_range(parties)
  claim every one in 0..parties.size {
    every other in 0..parties.size {
      if one != other and parties[one] is not none and parties[one] == parties[other] {
        any circle in impasse.circles { circle.has(one) and circle.has(other) }
      }
    }
  }

  claim every member, party in parties {
    if party is none {
      impasse.fallback[member] is some(partner) and parties[partner] is none
    }
  }
}

// A party's volunteer is one of its own members, so a circle's single is the one that it should be.
proof fn singles_are_found(
  rankings: [List<Int>],
  impasse: Impasse,
  parties: [Int?],
  volunteers: [Int],
  volunteer_of: [Int?],
) {
  require is_impasse_of(rankings, impasse)
    and are_parties_of(parties, impasse.circles, impasse.fallback)
    and are_first_volunteers(volunteer_of, parties, volunteers)
  claim are_in_their_parties(volunteer_of, parties)
  claim every circle in impasse.circles {
    circle.has(single_in(circle, volunteer_of))
      and single_of(circle, volunteers) == single_in(circle, volunteer_of)
  }

  prove every circle in impasse.circles {
    every member, party in parties { circle.has(member) == (party == circle[circle.size - 1]) }
  }
}

spec fn are_in_their_parties(volunteer_of: [Int?], parties: [Int?]) -> Bool {
  volunteer_of.size == parties.size and every party, entry in volunteer_of {
    if entry is some(volunteer) {
      0 <= volunteer < parties.size and parties[volunteer] == party
    }
  }
}

// Whoever stepped out of each circle had taken an offer, or else is its single.
spec fn are_takers_or_singles(
  circles: [List<Int>],
  volunteer_of: [Int?],
  stepped_out: [Int],
  taken: [Int?],
) -> Bool {
  stepped_out.size == circles.size and every at, circle in circles {
    out = stepped_out[at]
    out == single_in(circle, volunteer_of) or (0 <= out < taken.size and taken[out] is not none)
  }
}

// The pairing is `taken` once the offers are settled, and `housing` once the circles have paired
// off.
spec fn is_housed(
  rankings: [List<Int>],
  impasse: Impasse,
  parties: [Int?],
  taken: [Int?],
  housing: Housing,
) -> Bool {
  is_impasse_of(rankings, impasse)
    and are_parties_of(parties, impasse.circles, impasse.fallback)
    and takes_one_each(rankings, parties, impasse.fallback, taken)
    and have_stepped_out(impasse.circles, housing.stepped_out, taken, housing.partners)
}

spec fn have_stepped_out(
  circles: [List<Int>],
  stepped_out: [Int],
  was: [Int?],
  now: [Int?],
) -> Bool {
  stepped_out.size == circles.size
    and was.size == now.size
    and (every at, circle in circles { has_stepped_out(circle, stepped_out[at], was, now) })
    and every member in 0..now.size { is_in_any(circles, member) or now[member] == was[member] }
}

proof fn neighbors_accept(rankings: [List<Int>], circle: [Int], member: Int, partner: Int) {
  require is_odd_circle(rankings, circle) and are_neighbors(circle, member, partner)
  claim accept_each_other(rankings, member, partner)
  claim rank_in(rankings[member], partner) <= rank_in(rankings[member], one_before(circle, member))
}

proof fn housing_is_pairing(
  rankings: [List<Int>],
  impasse: Impasse,
  parties: [Int?],
  taken: [Int?],
  housing: Housing,
) {
  require is_housed(rankings, impasse, parties, taken, housing)
  claim is_pairing(rankings, housing.partners)

  prove every at, circle in impasse.circles {
    every member in circle {
      if member != housing.stepped_out[at] and housing.partners[member] is some(partner) {
        rankings[member].has(partner)
      }
    }
  } by {
    neighbors_accept(rankings, circle, member, housing.partners[member] else member)
  }
}

// No two members would both rather have each other than whom they're sure of.
proof fn sure_partners_hold(rankings: [List<Int>], impasse: Impasse, one: Int, other: Int) {
  require is_impasse_of(rankings, impasse)
    and 0 <= one < rankings.size
    and 0 <= other < rankings.size
  claim not would_switch(rankings[one], sure_of(impasse.circles, impasse.fallback[one], one), other)
    or not would_switch(
      rankings[other],
      sure_of(impasse.circles, impasse.fallback[other], other),
      one,
    )
}

// Anyone who hasn't stepped out has done at least as well as whom they were sure of.
proof fn stayers_lose_nothing(
  rankings: [List<Int>],
  impasse: Impasse,
  parties: [Int?],
  taken: [Int?],
  housing: Housing,
  member: Int,
  other: Int,
) {
  require is_housed(rankings, impasse, parties, taken, housing)
  require 0 <= member < rankings.size and not housing.stepped_out.has(member)
  require would_switch(rankings[member], housing.partners[member], other)
  claim would_switch(
    rankings[member],
    sure_of(impasse.circles, impasse.fallback[member], member),
    other,
  )

  if impasse.circles.find_where(circle => circle.has(member)) is some(at) {
    neighbors_accept(rankings, impasse.circles[at], member, housing.partners[member] else member)
  }
}

proof fn switches_have_one_who_stepped_out(
  rankings: [List<Int>],
  impasse: Impasse,
  parties: [Int?],
  taken: [Int?],
  housing: Housing,
  one: Int,
  other: Int,
) {
  require is_housed(rankings, impasse, parties, taken, housing)
    and is_switch(rankings, housing.partners, one, other)
  claim housing.stepped_out.has(one) or housing.stepped_out.has(other)

  if not housing.stepped_out.has(one) and not housing.stepped_out.has(other) {
    stayers_lose_nothing(rankings, impasse, parties, taken, housing, one, other)
    stayers_lose_nothing(rankings, impasse, parties, taken, housing, other, one)
    sure_partners_hold(rankings, impasse, one, other)
  }
}

// Those who are alone are one from each party that took no offer: its first volunteer, if it has
// one, and otherwise the member whose number it goes by. An offer between two of them would be
// vital, which is why no two who accept each other are both alone.
spec fn leaves_just_singles(
  parties: [Int?],
  volunteer_of: [Int?],
  taken: [Int?],
  partners: [Int?],
) -> Bool {
  partners.size == parties.size and every member, entry in partners {
    (entry is none)
      == (parties[member] is some(party)
        and 0 <= party < volunteer_of.size
        and member == (volunteer_of[party] else party)
        and not is_served(parties, taken, party))
  }
}

proof fn just_singles_are_alone(
  rankings: [List<Int>],
  impasse: Impasse,
  parties: [Int?],
  volunteer_of: [Int?],
  taken: [Int?],
  housing: Housing,
) {
  require is_housed(rankings, impasse, parties, taken, housing)
  require are_in_their_parties(volunteer_of, parties)
    and are_takers_or_singles(impasse.circles, volunteer_of, housing.stepped_out, taken)
  claim leaves_just_singles(parties, volunteer_of, taken, housing.partners)

  parties_are_circles(rankings, impasse, parties)
  prove every member, entry in housing.partners {
    if entry is none {
      parties[member] is not none and not is_served(parties, taken, parties[member])
    }
  }

  prove every member, entry in housing.partners {
    if entry is none {
      parties[member] is some(party) and member == (volunteer_of[party] else party)
    }
  }
}

// A lemma's lists and numbers have no limits, so an importer can only prove one that passes them to
// code if it requires this.
pub spec fn can_be_passed(rankings: [List<Int>], volunteers: [Int]) -> Bool {
  is_well_formed(rankings)
    and are_in_group(rankings, volunteers)
    and rankings.size <= Size.max_items()
    and volunteers.size <= Size.max_items()
    and every ranking in rankings { ranking.size <= Size.max_items() }
}

// By cost alone, the same offers are taken whoever volunteers. So anyone who's then alone, and
// didn't volunteer, would be alone with no volunteers too. `house` never does worse than that.
pub proof fn volunteers_leave_no_more_alone(
  rankings: [List<Int>],
  choices: [List<Choice>],
  impasse: Impasse,
  volunteers: [Int],
) {
  require is_impasse_of(rankings, impasse) and is_index_of(choices, rankings)
  require can_be_passed(rankings, volunteers)
  claim count_unwilling(house(rankings, choices, impasse, volunteers).partners, volunteers)
    <= count_unwilling(house(rankings, choices, impasse, []).partners, volunteers)

  unfold house
  parties = parties_of(impasse.circles, impasse.fallback)
  parties_are_circles(rankings, impasse, parties)
  volunteer_of = first_volunteers(parties, volunteers)
  nobody = first_volunteers(parties, [])
  singles_are_found(rankings, impasse, parties, volunteers, volunteer_of)
  singles_are_found(rankings, impasse, parties, [], nobody)
  offers = cheapest_first(offers_among(rankings, choices, parties))
  taken = take_offers(rankings, offers, parties, impasse.fallback)
  by_cost = house_in_order(rankings, impasse, parties, volunteer_of, offers).partners
  usual = house_in_order(rankings, impasse, parties, nobody, offers).partners
  prove leaves_just_singles(parties, volunteer_of, taken, by_cost)
  prove leaves_just_singles(parties, nobody, taken, usual)
  prove every member, entry in by_cost {
    if entry is none and not volunteers.has(member) { usual[member] is none }
  }
}
