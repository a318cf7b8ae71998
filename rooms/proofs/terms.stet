// The terms for what each stage of `house` leaves. They're in the order of the stages: finding the
// parties, listing the offers, taking them, and stepping out of the circles.

part of offers

// What `pair_up` promises of an impasse, as far as housing relies on it.
pub spec fn is_impasse_of(rankings: [List<Int>], impasse: Impasse) -> Bool {
  is_well_formed(rankings)
    and is_stable(rankings, impasse.fallback, impasse.left_out)
    and are_apart(impasse.circles)
    and are_to_blame(rankings, impasse.circles, impasse.fallback)
    and (every circle in impasse.circles { is_odd_circle(rankings, circle) })
    and impasse.left_out.size == impasse.circles.size
    and every at, circle in impasse.circles { circle.last() == impasse.left_out[at] }
}

spec fn are_parties_of(parties: [Int?], circles: [List<Int>], fallback: [Int?]) -> Bool {
  parties.size == fallback.size
    and (every circle in circles {
      every member in circle {
        0 <= member < parties.size and parties[member] == circle[circle.size - 1]
      }
    })
    and every member, party in parties {
      is_in_any(circles, member)
        or if fallback[member] is none { party == member } else { party is none }
    }
}

spec fn are_in_range(parties: [Int?]) -> Bool {
  every entry in parties {
    if entry is some(party) { 0 <= party < parties.size }
  }
}

spec fn is_in_party(parties: [Int?], member: Int) -> Bool {
  0 <= member < parties.size and parties[member] is not none
}

// Each party's entry is whichever of its members is first among the volunteers, if any is.
spec fn are_first_volunteers(volunteer_of: [Int?], parties: [Int?], volunteers: [Int]) -> Bool {
  volunteer_of.size == parties.size
    and (every volunteer in volunteers { 0 <= volunteer < parties.size })
    and every party, entry in volunteer_of {
      if volunteers.find_where(volunteer => parties.get(volunteer) == some(some(party)))
          is some(at) {
        entry == volunteers[at]
      } else {
        entry is none
      }
    }
}

spec fn are_in_their_parties(volunteer_of: [Int?], parties: [Int?]) -> Bool {
  volunteer_of.size == parties.size and every party, entry in volunteer_of {
    if entry is some(volunteer) {
      0 <= volunteer < parties.size and parties[volunteer] == party
    }
  }
}

// Who stays alone if this party takes no offer. The other terms about singles all rest on this one.
spec fn single_for(party: Int, volunteer_of: [Int?]) -> Int {
  if 0 <= party < volunteer_of.size { volunteer_of[party] else party } else { party }
}

spec fn single_in(circle: [Int], volunteer_of: [Int?]) -> Int {
  single_for(circle.last() else -1, volunteer_of)
}

spec fn is_single(parties: [Int?], volunteer_of: [Int?], member: Int) -> Bool {
  0 <= member < parties.size
    and parties[member] is some(party)
    and member == single_for(party, volunteer_of)
}

spec fn is_in_need(parties: [Int?], volunteer_of: [Int?], member: Int) -> Bool {
  0 <= member < parties.size
    and parties[member] is some(party)
    and 0 <= party < volunteer_of.size
    and volunteer_of[party] is none
}

spec fn is_offer(rankings: [List<Int>], parties: [Int?], one: Int, other: Int) -> Bool {
  parties.size == rankings.size
    and accept_each_other(rankings, one, other)
    and parties[one] is not none
    and parties[other] is not none
    and parties[one] != parties[other]
}

// An offer between these two is *vital*: they could both end up alone if it weren't considered.
spec fn is_vital(parties: [Int?], volunteer_of: [Int?], one: Int, other: Int) -> Bool {
  is_single(parties, volunteer_of, one) and is_single(parties, volunteer_of, other)
}

spec fn has_offer(offers: [Offer], earlier: Int, later: Int) -> Bool {
  any offer in offers { offer.earlier == earlier and offer.later == later }
}

// These offers are all real, and none is missing whose earlier and later members pass `is_needed`.
spec fn are_offers(
  rankings: [List<Int>],
  parties: [Int?],
  offers: [Offer],
  is_needed: fn(Int, Int) -> Bool,
) -> Bool {
  (every offer in offers { is_offer(rankings, parties, offer.earlier, offer.later) })
    and every later in 0..rankings.size {
      every earlier in 0..later {
        if is_offer(rankings, parties, earlier, later) and is_needed(earlier, later) {
          has_offer(offers, earlier, later)
        }
      }
    }
}

// Someone in this party has a partner.
spec fn is_served(parties: [Int?], partners: [Int?], party: Int?) -> Bool {
  parties.size == partners.size
    and any member in 0..parties.size { parties[member] == party and partners[member] is not none }
}

// Each party has taken one offer at most, and those in no party have the partners that they had.
spec fn takes_one_each(rankings: [List<Int>], parties: [Int?], was: [Int?], now: [Int?]) -> Bool {
  is_pairing(rankings, now)
    and parties.size == now.size
    and was.size == now.size
    and (every member, party in parties {
      if party is none {
        now[member] == was[member]
      } else if now[member] is some(partner) {
        parties[partner] != party
      } else {
        true
      }
    })
    and every one in 0..now.size {
      every other in 0..now.size {
        if parties[one] is not none and parties[one] == parties[other] and one != other {
          now[one] is none or now[other] is none
        }
      }
    }
}

// One of these members' parties has taken an offer.
spec fn is_either_served(parties: [Int?], partners: [Int?], one: Int, other: Int) -> Bool {
  0 <= one < parties.size
    and 0 <= other < parties.size
    and (is_served(parties, partners, parties[one]) or is_served(parties, partners, parties[other]))
}

// No vital offer is left that both of its parties could still take.
spec fn leaves_no_offer(
  rankings: [List<Int>],
  parties: [Int?],
  volunteer_of: [Int?],
  partners: [Int?],
) -> Bool {
  every one in 0..parties.size {
    every other in 0..parties.size {
      if is_offer(rankings, parties, one, other) and is_vital(parties, volunteer_of, one, other) {
        is_either_served(parties, partners, one, other)
      }
    }
  }
}

spec fn has_one_taker_at_most(circle: [Int], partners: [Int?]) -> Bool {
  (every member in circle { 0 <= member < partners.size }) and every one in circle {
    every other in circle {
      one == other or partners[one] is none or partners[other] is none
    }
  }
}

// `out` keeps what they had, which is all that the circle had, and the rest have paired off.
spec fn has_stepped_out(circle: [Int], out: Int, was: [Int?], now: [Int?]) -> Bool {
  was.size == now.size and pairs_off_without(circle, out, now) and every member in circle {
    0 <= member < was.size
      and if member == out { now[member] == was[member] } else { was[member] is none }
  }
}

spec fn have_stepped_out(
  circles: [List<Int>],
  stepped_out: [Int],
  was: [Int?],
  now: [Int?],
) -> Bool {
  stepped_out.size == circles.size
    and was.size == now.size
    and (every at, circle in circles { has_stepped_out(circle, stepped_out[at], was, now) })
    and every member in 0..now.size { is_in_any(circles, member) or now[member] == was[member] }
}

// Whoever stepped out of each circle had taken an offer, or else is its single.
spec fn are_takers_or_singles(
  circles: [List<Int>],
  volunteer_of: [Int?],
  stepped_out: [Int],
  taken: [Int?],
) -> Bool {
  stepped_out.size == circles.size and every at, circle in circles {
    out = stepped_out[at]
    out == single_in(circle, volunteer_of) or (0 <= out < taken.size and taken[out] is not none)
  }
}

// The pairing is `taken` once the offers are settled, and `housing` once the circles have paired
// off.
spec fn is_housed(
  rankings: [List<Int>],
  impasse: Impasse,
  parties: [Int?],
  taken: [Int?],
  housing: Housing,
) -> Bool {
  is_impasse_of(rankings, impasse)
    and are_parties_of(parties, impasse.circles, impasse.fallback)
    and takes_one_each(rankings, parties, impasse.fallback, taken)
    and have_stepped_out(impasse.circles, housing.stepped_out, taken, housing.partners)
}

// Those who are alone are just the singles of the parties that took no offer. An offer between two
// of them would be vital, which is why no two who accept each other are both alone.
spec fn leaves_just_singles(
  parties: [Int?],
  volunteer_of: [Int?],
  taken: [Int?],
  partners: [Int?],
) -> Bool {
  partners.size == parties.size and every member, entry in partners {
    (entry is none)
      == (is_single(parties, volunteer_of, member)
        and not is_served(parties, taken, parties[member]))
  }
}
