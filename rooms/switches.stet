// Finds the switches in a pairing: the twos who would both rather have each other.

import ../irving/group { Choice, is_index_of }
import ../rules { are_sorted, are_the_switches, is_switch, is_well_formed, rank_in }

// Returns each switch once, with its lower-numbered member first, and sorted.
pub fn among(rankings: [List<Int>], choices: [List<Choice>], partners: [Int?]) -> List<(Int, Int)> {
  proved require is_well_formed(rankings) and is_index_of(choices, rankings)
  proved require partners.size == rankings.size
  claim are_the_switches(rankings, partners, result) and are_sorted(result)
  claim never panics

  var switches = by_later_member(rankings, choices, partners)

  // It's a radix sort, so it takes linear time. Ties stay in the order of their later members.
  switches.sort_by_int(two => two.0)
  switches
}

// Each switch is found once, in its later member's ranking.
fn by_later_member(
  rankings: [List<Int>],
  choices: [List<Choice>],
  partners: [Int?],
) -> List<(Int, Int)> {
  proved require is_well_formed(rankings) and is_index_of(choices, rankings)
  proved require partners.size == rankings.size
  claim are_the_switches(rankings, partners, result) and are_by_later_member(result)
  claim never panics

  // A member would switch to anyone whom they rank above this. Nobody ranks themself, so for
  // someone who's alone it's past the end.
  held = List.filled_by(rankings.size, member => {
    rankings[member].find(partners[member] else member) else rankings[member].size
  })

  var switches = List<(Int, Int)>()
  for later, row in choices {
    for rank in 0..held[later] {
      // Each switch is real, and none is listed twice.
      invariant are_by_later_member(switches)
      invariant every two in switches {
        two.1 <= later and is_switch(rankings, partners, two.0, two.1)
      }

      invariant every two in switches { two.1 < later or rank_in(rankings[later], two.0) < rank }

      // None has been missed, either of a member before this one or of this one's choices so far.
      invariant every other in 0..later {
        every one in 0..other {
          if is_switch(rankings, partners, one, other) { switches.has((one, other)) }
        }
      }

      invariant every one in 0..later {
        if rank_in(rankings[later], one) < rank and is_switch(rankings, partners, one, later) {
          switches.has((one, later))
        }
      }

      choice = row[rank]
      if choice.member < later and choice.rank_back < held[choice.member] {
        switches.push((choice.member, later))
      }
    }
  }

  switches
}

// Each two has its lower number first, and those that share it are in the order of their others.
spec fn are_by_later_member(twos: [(Int, Int)]) -> Bool {
  every at, two in twos {
    two.0 < two.1 and every earlier in 0..at { twos[earlier].0 != two.0 or twos[earlier].1 < two.1 }
  }
}
