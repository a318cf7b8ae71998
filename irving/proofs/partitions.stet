// The finished table is what J. J. M. Tan called a stable partition ("A necessary and sufficient
// condition for the existence of a complete stable matching", 1991).

import ../../rules { is_well_formed, rank_in }

pub spec fn chaser_of(chases: [Int], member: Int) -> Int { chases.find(member) else member }

// Everyone is chased by exactly one member, who may be themself.
pub spec fn is_permutation_of_members(chases: [Int]) -> Bool {
  every member in 0..chases.size {
    0 <= chases[member] < chases.size
      and chaser_of(chases, chases[member]) == member
      and chases[chaser_of(chases, member)] == member
  }
}

// Different members, each of whom chases the next.
pub spec fn is_trail(chases: [Int], members: [Int]) -> Bool {
  (every member in members { 0 <= member < chases.size })
    and members.all_distinct(member => member)
    and every at in 1..members.size { chases[members[at - 1]] == members[at] }
}

pub spec fn is_cycle(chases: [Int], members: [Int]) -> Bool {
  members.size > 0 and is_trail(chases, members) and chases[members[members.size - 1]] == members[0]
}

// A member would rather have `other` than their chaser. One who chases themself would take anyone
// whom they've ranked, since they aren't in their own ranking.
pub spec fn beats_chaser(rankings: [List<Int>], chases: [Int], member: Int, other: Int) -> Bool {
  require 0 <= member < rankings.size

  rank_in(rankings[member], other) < rank_in(rankings[member], chaser_of(chases, member))
}

// Each member accepts their chaser, and likes whom they chase at least as much. No two members both
// prefer each other to their chasers.
pub spec fn is_stable_partition(rankings: [List<Int>], chases: [Int]) -> Bool {
  is_well_formed(rankings)
    and chases.size == rankings.size
    and is_permutation_of_members(chases)
    and (every member in 0..chases.size {
      ranking = rankings[member]
      chases[member] == member
        or rank_in(ranking, chases[member])
          <= rank_in(ranking, chaser_of(chases, member))
          < ranking.size
    })
    and every one in 0..chases.size {
      every other in 0..chases.size {
        not (beats_chaser(rankings, chases, one, other)
          and beats_chaser(rankings, chases, other, one))
      }
    }
}
