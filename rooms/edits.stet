// Checks a list of pairs that someone has edited by hand.

import ../roommates { InvalidPair }
import ../rules { are_allowed, has_just, is_at_fault, is_pairing }

// Returns each member's partner in these pairs, or fails with the first pair that's at fault.
pub fn partners_in(rankings: [List<Int>], pairs: [(Int, Int)]) -> List<Int?>
    fails InvalidPair<Int> {
  claim succeeds == are_allowed(rankings, pairs)
  claim if fails invalid { is_at_fault(rankings, pairs, invalid) }
  claim if succeeds { is_pairing(rankings, result) and has_just(result, pairs) }
  claim never panics

  var partners = List<Int?>.filled(rankings.size, none)
  for at, pair in pairs {
    invariant is_pairing(rankings, partners) and has_just(partners, pairs[..at])

    (one, other) = pair
    if not (0 <= one < rankings.size and 0 <= other < rankings.size) {
      fail InvalidPair { at, pair, mistake: :not_a_member }
    }

    if one == other { fail InvalidPair { at, pair, mistake: :themself } }
    if partners[one] is not none or partners[other] is not none {
      fail InvalidPair { at, pair, mistake: :in_two_pairs }
    }

    // Each member only gets this far once, so no ranking is searched twice.
    if not (rankings[one].has(other) and rankings[other].has(one)) {
      fail InvalidPair { at, pair, mistake: :not_accepted }
    }

    partners[one] = other
    partners[other] = one
  }

  partners
}
