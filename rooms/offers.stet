// Houses those whom the fallback leaves without a partner, by letting one member of each circle
// take an offer from outside it.
//
// A *party* can take one offer. It's either a whole circle, which goes by the number of its last
// member, or one member who's unpaired in the fallback. Nobody else is in a party.

import ../irving/circles { pair_off }
import ../irving/group { Choice, unranked }
import ../roommates { Impasse, Partners }

pub data Housing { partners: Partners, stepped_out: List<Int> }

// Two members of different parties who accept each other.
data Offer { earlier: Int, later: Int, cost: Int }

pub fn house(choices: [List<Choice>], impasse: Impasse) -> Housing {
  parties = parties_of(impasse)
  var partners = List.filled_by(parties.size, member => {
    if parties[member] is none { impasse.fallback[member] } else { none }
  })

  take_offers(cheapest_first(offers_among(choices, parties)), parties, edit partners)
  var stepped_out = List<Int>()
  for circle in impasse.circles { stepped_out.push(step_out(circle, edit partners)) }

  Housing { partners, stepped_out }
}

// Returns each member's party, if they're in one.
fn parties_of(impasse: Impasse) -> List<Int?> {
  var parties = List.filled_by(impasse.fallback.size, member => {
    if impasse.fallback[member] is none { some(member) } else { none }
  })

  for circle in impasse.circles {
    for member in circle { parties[member] = circle[circle.size - 1] }
  }

  parties
}

// Lists the offers in the order of their later members.
fn offers_among(choices: [List<Choice>], parties: [Int?]) -> List<Offer> {
  var offers = List<Offer>()
  for later, row in choices {
    own = parties[later] else continue
    for rank, choice in row {
      if choice.member > later or choice.rank_back == unranked { continue }
      if parties[choice.member] is some(party) and party != own {
        // Ranks count from 0, and places from 1.
        cost = (rank + 1) + (choice.rank_back + 1)
        offers.push(Offer { earlier: choice.member, later, cost })
      }
    }
  }

  offers
}

// These are radix sorts, so they take linear time. Each keeps ties in order, so offers that cost
// the same end up sorted by their earlier members, and then by their later ones.
fn cheapest_first(take offers: List<Offer>) -> List<Offer> {
  offers.sort_by_int(offer => offer.earlier)
  offers.sort_by_int(offer => offer.cost)
  offers
}

// Makes each offer a pair, unless one of its parties has already taken one.
fn take_offers(offers: [Offer], parties: [Int?], edit partners: [Int?]) {
  var has_taken = List.filled(parties.size, false)
  for offer in offers {
    one = parties[offer.earlier] else panic("an offer is between parties")
    other = parties[offer.later] else panic("an offer is between parties")
    if has_taken[one] or has_taken[other] { continue }
    has_taken[one] = true
    has_taken[other] = true
    partners[offer.earlier] = offer.later
    partners[offer.later] = offer.earlier
  }
}

// Returns the member who took an offer, or else the last, and pairs off the rest of the circle.
fn step_out(circle: [Int], edit partners: [Int?]) -> Int {
  at = circle.find_where(member => partners[member] is not none) else circle.size - 1
  pair_off(circle[at + 1..] + circle[..at], edit partners)
  circle[at]
}
