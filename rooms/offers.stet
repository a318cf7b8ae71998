// Houses those whom the fallback leaves without a partner, by letting one member of each circle
// take an offer from outside it.
//
// A *party* can take one offer. It's either a whole circle, which goes by the number of its last
// member, or one member who's unpaired in the fallback. Nobody else is in a party. If a party takes
// no offer, its *single* stays alone. That's its first volunteer, or else the member whose number
// it goes by. A party is *in need* if it has no volunteer.
//
// Offers are considered one at a time, so their order decides who is housed. There are two orders:
// *by cost*, with the cheapest first, and *by need*, which puts parties in need before that.
// `house_in_order` makes the list for one order, and `house` chooses between the two lists.

part proofs/lemmas, proofs/terms

import ../irving/circles { pair_off }
import ../irving/group { Choice, is_index_of, unranked }
import ../proofs/limits { can_be_passed }
import ../roommates { Impasse, Partners }
import ../rules {
  accept_each_other, are_apart, are_in_group, are_neighbors, are_to_blame, count_unwilling,
  is_in_any, is_odd_circle, is_pairing, is_stable, is_switch, is_well_formed, keeps_outside_pairs,
  leaves_no_two_alone, leaves_only, one_before, pairs_off_without, rank_in, single_of, sure_of,
  would_switch,
}

pub data Housing { partners: Partners, stepped_out: List<Int> }

// Two members of different parties who accept each other.
data Offer { earlier: Int, later: Int, cost: Int }

// When offers go by need, they're considered in these lots, in this order.
type Lot = both_in_need | one_in_need | both_would_be_alone | dropped

// The rules that a housing keeps, whoever has volunteered.
pub spec fn is_housing_of(rankings: [List<Int>], impasse: Impasse, housing: Housing) -> Bool {
  is_pairing(rankings, housing.partners)
    and leaves_no_two_alone(rankings, housing.partners)
    and keeps_outside_pairs(impasse.circles, impasse.fallback, housing.partners)
    and housing.stepped_out.size == impasse.circles.size
    and (every at, circle in impasse.circles {
      pairs_off_without(circle, housing.stepped_out[at], housing.partners)
    })
    and every one in 0..rankings.size {
      every other in 0..rankings.size {
        if is_switch(rankings, housing.partners, one, other) {
          housing.stepped_out.has(one) or housing.stepped_out.has(other)
        }
      }
    }
}

// Returns the list by need, unless the list by cost leaves fewer alone who didn't volunteer.
pub fn house(
  rankings: [List<Int>],
  choices: [List<Choice>],
  impasse: Impasse,
  volunteers: [Int],
) -> Housing {
  proved require is_impasse_of(rankings, impasse) and is_index_of(choices, rankings)
  proved require are_in_group(rankings, volunteers)
  claim is_housing_of(rankings, impasse, result)
  claim every circle in impasse.circles {
    leaves_only(circle, single_of(circle, volunteers), result.partners)
  }

  claim never panics

  parties = parties_of(impasse.circles, impasse.fallback)
  volunteer_of = first_volunteers(parties, volunteers)
  proof singles_are_found(rankings, impasse, parties, volunteers, volunteer_of)
  offers = cheapest_first(offers_among(rankings, choices, parties))
  by_cost = house_in_order(rankings, impasse, parties, volunteer_of, offers)

  // With no volunteers every offer is in the first lot, so the two lists are the same.
  if volunteers.is_empty() { return by_cost }

  by_need =
    house_in_order(rankings, impasse, parties, volunteer_of, in_lots(offers, parties, volunteer_of))
  spares_more = by_cost.unwilling_count(volunteers) < by_need.unwilling_count(volunteers)
  if spares_more { by_cost } else { by_need }
}

// Returns how many are alone, though they didn't volunteer.
fn Housing.unwilling_count(self, volunteers: [Int]) -> Int {
  claim result == count_unwilling(@partners, volunteers)
  claim never panics

  willing = Set.of(volunteers)
  everyone = List.filled_by(@partners.size, member => member)
  everyone.count(member => @partners[member] is none and not willing.has(member))
}

// Makes one list, and compares it with no other. It considers just these offers, in the order
// given, and then has one member step out of each circle.
fn house_in_order(
  rankings: [List<Int>],
  impasse: Impasse,
  parties: [Int?],
  volunteer_of: [Int?],
  offers: [Offer],
) -> Housing {
  proved require is_impasse_of(rankings, impasse)
    and are_parties_of(parties, impasse.circles, impasse.fallback)
  proved require are_in_their_parties(volunteer_of, parties)
    and every circle in impasse.circles { circle.has(single_in(circle, volunteer_of)) }
  proved require are_offers(rankings, parties, offers, (one, other) => {
    is_vital(parties, volunteer_of, one, other)
  })

  claim is_housing_of(rankings, impasse, result)
  claim every circle in impasse.circles {
    leaves_only(circle, single_in(circle, volunteer_of), result.partners)
  }

  claim if take_offers(rankings, offers, parties, impasse.fallback) returns taken {
    leaves_just_singles(parties, volunteer_of, taken, result.partners)
  }

  claim never panics

  var partners = take_offers(rankings, offers, parties, impasse.fallback)

  // Some offers may have been dropped, but never one whose members could both end up alone.
  prove leaves_no_offer(rankings, parties, volunteer_of, partners)
  spec taken = partners
  stepped_out = step_out_of_each(impasse.circles, volunteer_of, edit partners)
  housing = Housing { partners, stepped_out }

  // The rules follow from what each stage leaves.
  proof housing_is_pairing(rankings, impasse, parties, taken, housing)
  proof just_singles_are_alone(rankings, impasse, parties, volunteer_of, taken, housing)
  prove every one in 0..rankings.size {
    every other in 0..rankings.size {
      if is_switch(rankings, housing.partners, one, other) {
        housing.stepped_out.has(one) or housing.stepped_out.has(other)
      }
    }
  } by {
    switches_have_one_who_stepped_out(rankings, impasse, parties, taken, housing, one, other)
  }

  housing
}

// Returns each member's party, if they're in one.
fn parties_of(circles: [List<Int>], fallback: [Int?]) -> List<Int?> {
  proved require are_apart(circles) and every circle in circles {
    every member in circle { 0 <= member < fallback.size }
  }

  claim are_parties_of(result, circles, fallback)
  claim never panics

  var parties = List.filled_by(fallback.size, member => {
    if fallback[member] is none { some(member) } else { none }
  })

  for circle in circles {
    spec was = parties
    for done, member in circle {
      invariant parties.size == was.size and every other, party in parties {
        if circle[..done].has(other) {
          party == circle[circle.size - 1]
        } else {
          party == was[other]
        }
      }

      parties[member] = circle[circle.size - 1]
    }
  }

  parties
}

// Returns, at each party's number, whichever of its members came forward first.
fn first_volunteers(parties: [Int?], volunteers: [Int]) -> List<Int?> {
  proved require are_in_range(parties)
    and every volunteer in volunteers { 0 <= volunteer < parties.size }
  claim are_first_volunteers(result, parties, volunteers)
  claim never panics

  var volunteer_of = List<Int?>.filled(parties.size, none)
  for volunteer in volunteers {
    if parties[volunteer] is some(party) and volunteer_of[party] is none {
      volunteer_of[party] = volunteer
    }
  }

  volunteer_of
}

// Lists the offers in the order of their later members.
fn offers_among(rankings: [List<Int>], choices: [List<Choice>], parties: [Int?]) -> List<Offer> {
  proved require is_index_of(choices, rankings) and parties.size == rankings.size
  claim are_offers(rankings, parties, result, (_, _) => true)
  claim never panics

  var offers = List<Offer>()
  for later, row in choices {
    own = parties[later] else continue
    for rank, choice in row {
      invariant are_offers(rankings, parties, offers, (_, done) => done < later)
      invariant every earlier in rankings[later][..rank] {
        if earlier < later and is_offer(rankings, parties, earlier, later) {
          has_offer(offers, earlier, later)
        }
      }

      if choice.member > later or choice.rank_back == unranked { continue }
      if parties[choice.member] is some(party) and party != own {
        // Ranks count from 0, and places from 1.
        cost = (rank + 1) + (choice.rank_back + 1)
        offers.push(Offer { earlier: choice.member, later, cost })
      }
    }
  }

  offers
}

// These are radix sorts, so they take linear time. Each keeps ties in order, so offers with the
// same cost end up sorted by their earlier members, and then by their later ones.
fn cheapest_first(take offers: List<Offer>) -> List<Offer> {
  claim is_permutation(result, offers)
  claim never panics

  offers.sort_by_int(offer => offer.earlier)
  offers.sort_by_int(offer => offer.cost)
  offers
}

// Orders the offers by need. Within a lot, they stay in the order given.
fn in_lots(take offers: List<Offer>, parties: [Int?], volunteer_of: [Int?]) -> List<Offer> {
  proved require are_in_range(parties) and volunteer_of.size == parties.size
  proved require every offer in offers {
    is_in_party(parties, offer.earlier) and is_in_party(parties, offer.later)
  }

  claim every offer in result { offers.has(offer) }
  claim every offer in offers {
    if is_in_need(parties, volunteer_of, offer.earlier)
        or is_in_need(parties, volunteer_of, offer.later)
        or is_vital(parties, volunteer_of, offer.earlier, offer.later) {
      result.has(offer)
    }
  }

  claim never panics

  offers.retain(offer => lot_of(offer, parties, volunteer_of) != :dropped)
  offers.sort_by_int(offer => Int(lot_of(offer, parties, volunteer_of)))
  offers
}

// With neither side in need an offer spares nobody, so it only counts if it's between its parties'
// first volunteers: two who accept each other must never both be left alone.
fn lot_of(offer: Offer, parties: [Int?], volunteer_of: [Int?]) -> Lot {
  one = volunteer_of[party_of(offer.earlier, parties)]
  other = volunteer_of[party_of(offer.later, parties)]
  if one is none and other is none { return :both_in_need }
  if one is none or other is none { return :one_in_need }
  if one == offer.earlier and other == offer.later { :both_would_be_alone } else { :dropped }
}

// Returns the party of one of an offer's two members.
fn party_of(member: Int, parties: [Int?]) -> Int {
  parties[member] else panic("an offer is between parties")
}

// Keeps the fallback's pairs outside the parties, and makes each offer a pair too, unless one of
// its parties has already taken one.
fn take_offers(
  rankings: [List<Int>],
  offers: [Offer],
  parties: [Int?],
  fallback: [Int?],
) -> Partners {
  proved require is_pairing(rankings, fallback)
    and parties.size == rankings.size
    and are_in_range(parties)
  proved require every offer in offers { is_offer(rankings, parties, offer.earlier, offer.later) }
  proved require every member, party in parties {
    if party is none {
      fallback[member] is some(partner) and parties[partner] is none
    }
  }

  claim takes_one_each(rankings, parties, fallback, result)
  claim every offer in offers {
    is_either_served(parties, result, offer.earlier, offer.later)
  }

  claim never panics

  var partners = List.filled_by(parties.size, member => {
    if parties[member] is none { fallback[member] } else { none }
  })

  var has_taken = List.filled(parties.size, false)
  for at, offer in offers {
    // No party has taken two offers, and `has_taken` says which have taken one.
    invariant takes_one_each(rankings, parties, fallback, partners)
    invariant has_taken.size == parties.size
      and every party, is_taken in has_taken { is_taken == is_served(parties, partners, party) }

    // Each offer so far was either taken, or refused because one of its parties had another.
    invariant every done in offers[..at] {
      has_taken[parties[done.earlier] else 0] or has_taken[parties[done.later] else 0]
    }

    one = party_of(offer.earlier, parties)
    other = party_of(offer.later, parties)
    if has_taken[one] or has_taken[other] { continue }
    has_taken[one] = true
    has_taken[other] = true
    partners[offer.earlier] = offer.later
    partners[offer.later] = offer.earlier
  }

  partners
}

// Returns who stepped out of each circle.
fn step_out_of_each(
  circles: [List<Int>],
  volunteer_of: [Int?],
  edit partners: [Int?],
) -> List<Int> {
  proved require are_apart(circles) and every circle in circles {
    circle.size % 2 == 1
      and circle.all_distinct(member => member)
      and has_one_taker_at_most(circle, partners)
  }

  proved require volunteer_of.size == partners.size
    and every circle in circles { circle.has(single_in(circle, volunteer_of)) }
  claim have_stepped_out(circles, result, old partners, partners)
  claim are_takers_or_singles(circles, volunteer_of, result, old partners)
  claim never panics

  var stepped_out = List<Int>()
  for at, circle in circles {
    invariant have_stepped_out(circles[..at], stepped_out, old partners, partners)
    invariant are_takers_or_singles(circles[..at], volunteer_of, stepped_out, old partners)

    last = circle[circle.size - 1]
    stepped_out.push(step_out(circle, volunteer_of[last] else last, edit partners))
  }

  stepped_out
}

// Returns the member who took an offer, or else `single`, and pairs off the rest of the circle.
fn step_out(circle: [Int], single: Int, edit partners: [Int?]) -> Int {
  proved require circle.size % 2 == 1 and circle.all_distinct(member => member)
  proved require has_one_taker_at_most(circle, partners) and circle.has(single)
  claim has_stepped_out(circle, result, old partners, partners)
  claim result == single or (old partners)[result] is not none
  claim every other in 0..partners.size {
    circle.has(other) or partners[other] == (old partners)[other]
  }

  claim never panics

  at = circle.find_where(member => partners[member] is not none)
    else circle.find(single)
    else panic("they're in this circle")
  rest = circle[at + 1..] + circle[..at]
  pair_off(rest, edit partners)
  prove every place, member in rest {
    partner = rest[if place % 2 == 0 { place + 1 } else { place - 1 }]
    partners[member] == partner
      and partners[partner] == member
      and are_neighbors(circle, member, partner)
  }

  circle[at]
}
