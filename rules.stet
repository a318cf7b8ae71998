// The terms that the package's claims are written in. They're only for proofs, and never run.

pub module

import ./roommates { InvalidChoice, InvalidPair, InvalidVolunteer }

// Each member ranks only other members, and none of them twice.
pub spec fn is_well_formed(rankings: [List<Int>]) -> Bool {
  every member, ranking in rankings {
    every at, choice in ranking {
      0 <= choice < rankings.size
        and choice != member
        and every earlier in 0..at { ranking[earlier] != choice }
    }
  }
}

// The rankings really do have this mistake.
pub spec fn has_mistake(rankings: [List<Int>], invalid: InvalidChoice<Int>) -> Bool {
  0 <= invalid.member < rankings.size
    and rankings[invalid.member].has(invalid.choice)
    and match invalid.mistake {
      :not_a_member => not 0 <= invalid.choice < rankings.size
      :themself => invalid.choice == invalid.member
      :repeated => rankings[invalid.member].count_of(invalid.choice) > 1
    }
}

// Where `member` comes in a ranking, counting from 0. Anyone who isn't in it comes after them all.
pub spec fn rank_in<Member: Equal + Exact>(ranking: [Member], member: Member) -> Int {
  ranking.find(member) else ranking.size
}

// The owner of this ranking would rather have `other` than their partner, or than being alone.
pub spec fn would_switch<Member: Equal + Exact>(
  ranking: [Member],
  partner: Member?,
  other: Member,
) -> Bool {
  if partner is some(current) {
    rank_in(ranking, other) < rank_in(ranking, current)
  } else {
    ranking.has(other)
  }
}

// Partners find each other acceptable, and each is the other's only partner.
pub spec fn is_pairing(rankings: [List<Int>], partners: [Int?]) -> Bool {
  partners.size == rankings.size and every member in 0..partners.size {
    if partners[member] is some(partner) {
      0 <= partner < partners.size and partners[partner] == member and rankings[member].has(partner)
    }
  }
}

// It's a pairing of those who aren't left out, and no two of those would both switch to each other.
pub spec fn is_stable(rankings: [List<Int>], partners: [Int?], left_out: [Int]) -> Bool {
  is_pairing(rankings, partners)
    and (every member in left_out { 0 <= member < partners.size and partners[member] is none })
    and every one in 0..rankings.size {
      every other in 0..rankings.size {
        left_out.has(one)
          or left_out.has(other)
          or not would_switch(rankings[one], partners[one], other)
          or not would_switch(rankings[other], partners[other], one)
      }
    }
}

// An odd number of different members, at least three. Each accepts both of their neighbors, and
// prefers the next one around the circle to the one before.
pub spec fn is_odd_circle(rankings: [List<Int>], circle: [Int]) -> Bool {
  circle.size >= 3
    and circle.size % 2 == 1
    and circle.all_distinct(member => member)
    and every at, member in circle {
      before = circle[if at == 0 { circle.size - 1 } else { at - 1 }]
      next = circle[if at == circle.size - 1 { 0 } else { at + 1 }]
      0 <= member < rankings.size
        and rankings[member].has(before)
        and would_switch(rankings[member], before, next)
    }
}

// Nobody is in two of these circles.
pub spec fn are_apart<Member: Equal + Exact>(circles: [List<Member>]) -> Bool {
  every at, circle in circles {
    every earlier in 0..at {
      every member in circle { not circles[earlier].has(member) }
    }
  }
}

// Whom a member comes after, around a circle that they're in.
pub spec fn one_before<Member: Equal + Exact>(circle: [Member], member: Member) -> Member {
  at = circle.find(member) else return member
  circle[if at == 0 { circle.size - 1 } else { at - 1 }]
}

// Whom a member is sure of: the one before them if they're in a circle, and else their partner.
pub spec fn sure_of<Member: Equal + Exact>(
  circles: [List<Member>],
  partner: Member?,
  member: Member,
) -> Member? {
  at = circles.find_where(circle => circle.has(member)) else return partner
  one_before(circles[at], member)
}

// These circles have no way out, as a ring that's merely odd may have. Their members only have
// partners in their own circle, and whoever they'd rather have is sure of someone at least as good.
pub spec fn are_to_blame(rankings: [List<Int>], circles: [List<Int>], partners: [Int?]) -> Bool {
  partners.size == rankings.size and every circle in circles {
    every member in circle {
      0 <= member < rankings.size
        and (if partners[member] is some(partner) { circle.has(partner) })
        and every other in 0..rankings.size {
          not would_switch(rankings[member], one_before(circle, member), other)
            or not would_switch(rankings[other], sure_of(circles, partners[other], other), member)
        }
    }
  }
}

// Each circle starts with its lowest-numbered member, and they're sorted by those.
pub spec fn are_in_order(circles: [List<Int>]) -> Bool {
  every at, circle in circles {
    circle.size > 0
      and (every member in circle { circle[0] <= member })
      and every earlier in 0..at {
        circles[earlier].size > 0 and circles[earlier][0] < circle[0]
      }
  }
}

// Both are members, and each has ranked the other.
pub spec fn accept_each_other(rankings: [List<Int>], one: Int, other: Int) -> Bool {
  0 <= one < rankings.size
    and 0 <= other < rankings.size
    and rankings[one].has(other)
    and rankings[other].has(one)
}

// Both would rather have each other than what they got.
pub spec fn is_switch(rankings: [List<Int>], partners: [Int?], one: Int, other: Int) -> Bool {
  partners.size == rankings.size
    and 0 <= one < rankings.size
    and 0 <= other < rankings.size
    and would_switch(rankings[one], partners[one], other)
    and would_switch(rankings[other], partners[other], one)
}

// None of the switches is invented, and none is missed.
pub spec fn are_the_switches(
  rankings: [List<Int>],
  partners: [Int?],
  switches: [(Int, Int)],
) -> Bool {
  (every two in switches { is_switch(rankings, partners, two.0, two.1) })
    and every one in 0..rankings.size {
      every other in one + 1..rankings.size {
        if is_switch(rankings, partners, one, other) { switches.has((one, other)) }
      }
    }
}

// Each two has its lower number first. They're sorted by that and then the other, with no repeats.
pub spec fn are_sorted(twos: [(Int, Int)]) -> Bool {
  every at, two in twos {
    two.0 < two.1 and every earlier in 0..at {
      twos[earlier].0 < two.0 or (twos[earlier].0 == two.0 and twos[earlier].1 < two.1)
    }
  }
}

pub spec fn share_a_member<Member: Equal + Exact>(
  pair: (Member, Member),
  other: (Member, Member),
) -> Bool {
  pair.0 == other.0 or pair.0 == other.1 or pair.1 == other.0 or pair.1 == other.1
}

// Each pair is of two members who accept each other, and nobody is in two pairs.
pub spec fn are_allowed(rankings: [List<Int>], pairs: [(Int, Int)]) -> Bool {
  every at, pair in pairs {
    pair.0 != pair.1
      and accept_each_other(rankings, pair.0, pair.1)
      and every earlier in 0..at { not share_a_member(pairs[earlier], pair) }
  }
}

// This pair is in the list where it's said to be, and really does have this mistake.
pub spec fn is_at_fault(
  rankings: [List<Int>],
  pairs: [(Int, Int)],
  invalid: InvalidPair<Int>,
) -> Bool {
  (one, other) = invalid.pair
  are_members = 0 <= one < rankings.size and 0 <= other < rankings.size
  0 <= invalid.at < pairs.size and pairs[invalid.at] == invalid.pair and match invalid.mistake {
    :not_a_member => not are_members
    :themself => are_members and one == other
    :in_two_pairs => are_members
      and any earlier in 0..invalid.at { share_a_member(pairs[earlier], invalid.pair) }
    :not_accepted => not accept_each_other(rankings, one, other)
  }
}

// Two members are partners just if they're one of these pairs, either way round.
pub spec fn has_just(partners: [Int?], pairs: [(Int, Int)]) -> Bool {
  (every pair in pairs {
    0 <= pair.0 < partners.size
      and 0 <= pair.1 < partners.size
      and partners[pair.0] == pair.1
      and partners[pair.1] == pair.0
  })
    and every member, entry in partners {
      if entry is some(partner) { pairs.has((member, partner)) or pairs.has((partner, member)) }
    }
}

// No two who accept each other are both alone.
pub spec fn leaves_no_two_alone(rankings: [List<Int>], partners: [Int?]) -> Bool {
  partners.size == rankings.size and every one in 0..rankings.size {
    every other in 0..rankings.size {
      if accept_each_other(rankings, one, other) {
        partners[one] is not none or partners[other] is not none
      }
    }
  }
}

pub spec fn is_in_any(circles: [List<Int>], member: Int) -> Bool {
  any circle in circles { circle.has(member) }
}

pub spec fn are_neighbors(circle: [Int], one: Int, other: Int) -> Bool {
  circle.has(one)
    and circle.has(other)
    and (one_before(circle, one) == other or one_before(circle, other) == one)
}

// `out` is in this circle, and each of the others is paired with a neighbor who isn't `out`.
pub spec fn pairs_off_without(circle: [Int], out: Int, partners: [Int?]) -> Bool {
  circle.has(out) and every member in circle {
    member == out
      or (0 <= member < partners.size
        and partners[member] is some(partner)
        and 0 <= partner < partners.size
        and partners[partner] == member
        and partner != out
        and are_neighbors(circle, member, partner))
  }
}

// Every pair of the fallback that's outside the circles is still a pair.
pub spec fn keeps_outside_pairs(circles: [List<Int>], fallback: [Int?], partners: [Int?]) -> Bool {
  partners.size == fallback.size and every member, entry in fallback {
    entry is none or is_in_any(circles, member) or partners[member] == entry
  }
}

pub spec fn are_in_group(rankings: [List<Int>], volunteers: [Int]) -> Bool {
  every volunteer in volunteers { 0 <= volunteer < rankings.size }
}

// This volunteer is in the list where they're said to be, and really isn't in the group.
pub spec fn is_stranger(
  rankings: [List<Int>],
  volunteers: [Int],
  invalid: InvalidVolunteer<Int>,
) -> Bool {
  0 <= invalid.at < volunteers.size
    and volunteers[invalid.at] == invalid.volunteer
    and not 0 <= invalid.volunteer < rankings.size
}

// If anyone in this circle volunteered, then everyone in it who didn't has a partner.
pub spec fn spares_the_rest(circle: [Int], volunteers: [Int], partners: [Int?]) -> Bool {
  if any member in circle { volunteers.has(member) } {
    every member in circle {
      volunteers.has(member) or (0 <= member < partners.size and partners[member] is not none)
    }
  }
}

// Whichever of a circle's members came forward first, or its last member if none did.
pub spec fn single_of<Member: Equal + Exact>(circle: [Member], volunteers: [Member]) -> Member? {
  at = volunteers.find_where(volunteer => circle.has(volunteer)) else return circle.last()
  volunteers[at]
}

// Nobody else in this circle is alone.
pub spec fn leaves_only(circle: [Int], single: Int?, partners: [Int?]) -> Bool {
  every member in circle {
    single == member or (0 <= member < partners.size and partners[member] is not none)
  }
}

// How many members are alone, though they didn't volunteer.
pub spec fn count_unwilling(partners: [Int?], volunteers: [Int]) -> Int {
  range_list(0, partners.size).count(member => {
    partners.get(member) == some(none) and not volunteers.has(member)
  })
}
