// Tan's theorem: if a stable partition has an odd circle, then no pairing is stable.
//
// Take any stable pairing, and compare each member's partner with their chaser. Around a circle,
// those who gain by it alternate with those who don't, so the circle has to be even.

import ./partitions { chaser_of, is_cycle, is_stable_partition }
import ./permutations
import ../../rules { is_stable, rank_in }

// How many places higher a member ranks their partner than their chaser. It's negative for a loss.
spec fn gain(rankings: [List<Int>], chases: [Int], partners: [Int?], member: Int) -> Int {
  require 0 <= member < rankings.size and partners.size == rankings.size

  ranking = rankings[member]
  rank_in(ranking, chaser_of(chases, member)) - rank_in(ranking, partners[member] else member)
}

// Someone who loses would switch to their chaser, so that chaser must have someone even better.
proof fn chaser_of_loser_gains(
  rankings: [List<Int>],
  chases: [Int],
  partners: [Int?],
  member: Int,
) {
  require is_stable_partition(rankings, chases) and is_stable(rankings, partners, [])
  require 0 <= member < chases.size and gain(rankings, chases, partners, member) < 0

  spec chaser = chaser_of(chases, member)
  claim gain(rankings, chases, partners, chaser) > 0 and partners[chaser] != member
}

// Two partners can't both beat their chasers, and they only break even by getting their chaser.
proof fn partner_of_gainer_loses(
  rankings: [List<Int>],
  chases: [Int],
  partners: [Int?],
  member: Int,
) {
  require is_stable_partition(rankings, chases) and is_stable(rankings, partners, [])
  require 0 <= member < chases.size and gain(rankings, chases, partners, member) > 0
  claim partners[member] is some(partner)
    and (partner == chases[member] or gain(rankings, chases, partners, partner) < 0)
}

// Going from a loser to their chaser's partner gives another loser, and never the same one twice.
// So every loser is reached in that way.
proof fn losers_have_chasers(rankings: [List<Int>], chases: [Int], partners: [Int?], member: Int) {
  require is_stable_partition(rankings, chases) and is_stable(rankings, partners, [])
  require 0 <= member < chases.size and gain(rankings, chases, partners, member) < 0
  claim partners[member] is some(partner) and gain(rankings, chases, partners, chases[partner]) < 0

  everyone = range_list(0, chases.size)
  loses = everyone.map(each => gain(rankings, chases, partners, each) < 0)
  chasers = everyone.map(each => chaser_of(chases, each))
  next = chasers.map(chaser => partners[chaser] else chaser)
  prove every each in 0..chases.size {
    if loses[each] {
      partners[chaser_of(chases, each)] == next[each] and loses[next[each]]
    }
  } by {
    chaser_of_loser_gains(rankings, chases, partners, each)
    partner_of_gainer_loses(rankings, chases, partners, chaser_of(chases, each))
  }

  permutations.one_to_one_is_onto(loses, next)
  prove loses[member]
}

// In a cycle of three or more, exactly one of a member and whom they chase gains.
proof fn gains_alternate(rankings: [List<Int>], chases: [Int], partners: [Int?], member: Int) {
  require is_stable_partition(rankings, chases) and is_stable(rankings, partners, [])
  require 0 <= member < chases.size and chases[chases[member]] != member

  spec chased = chases[member]
  claim (gain(rankings, chases, partners, member) > 0)
    != (gain(rankings, chases, partners, chased) > 0)

  if gain(rankings, chases, partners, member) > 0 {
    if partners[member] is some(partner) and partner != chased {
      losers_have_chasers(rankings, chases, partners, partner)
    }
  } else if gain(rankings, chases, partners, chased) < 0 {}
}

pub proof fn odd_cycle_rules_out(
  rankings: [List<Int>],
  chases: [Int],
  cycle: [Int],
  partners: [Int?],
) {
  require is_stable_partition(rankings, chases) and is_cycle(chases, cycle)
  require cycle.size >= 3 and cycle.size % 2 == 1
  claim not is_stable(rankings, partners, [])

  if is_stable(rankings, partners, []) {
    gains = cycle.map(member => gain(rankings, chases, partners, member) > 0)
    prove every at, member in cycle {
      gains[at] != gains[if at == cycle.size - 1 { 0 } else { at + 1 }]
    } by {
      gains_alternate(rankings, chases, partners, member)
    }

    prove every at in 0..cycle.size { (gains[at] == gains[0]) == (at % 2 == 0) }
  }
}
