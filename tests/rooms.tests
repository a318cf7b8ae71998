// Compares the office's calls with slow, plain versions that share no code with them.

import random
import roommates { CheckedList, InvalidPair, PairMistake, Partners }
import ./model { random_group, would_switch }

// Lists every two members, in order.
fn twos(size: Int) -> List<(Int, Int)> {
  var found = List<(Int, Int)>()
  for one in 0..size {
    for other in one + 1..size { found.push((one, other)) }
  }

  found
}

fn accept_each_other(rankings: [List<Int>], one: Int, other: Int) -> Bool {
  (rankings.get(one) is some(mine) and mine.has(other)) and rankings[other].has(one)
}

fn partners_in(size: Int, pairs: [(Int, Int)]) -> Partners {
  var partners: Partners = List.filled(size, none)
  for (one, other) in pairs {
    partners[one] = other
    partners[other] = one
  }

  partners
}

fn plain_switches(rankings: [List<Int>], partners: Partners) -> List<(Int, Int)> {
  twos(rankings.size).filter(((one, other)) => {
    would_switch(rankings[one], partners[one], other)
      and would_switch(rankings[other], partners[other], one)
  })
}

fn is_at_fault(rankings: [List<Int>], pairs: [(Int, Int)], at: Int, mistake: PairMistake) -> Bool {
  (one, other) = pairs[at]
  match mistake {
    :not_a_member => rankings.get(one) is none or rankings.get(other) is none
    :themself => one == other
    :in_two_pairs => pairs[..at].any(((a, b)) => [a, b].has(one) or [a, b].has(other))
    :not_accepted => not accept_each_other(rankings, one, other)
  }
}

fn first_at_fault(rankings: [List<Int>], pairs: [(Int, Int)]) -> Int? {
  for at in 0..pairs.size {
    if PairMistake.all.any(mistake => is_at_fault(rankings, pairs, at, mistake)) { return at }
  }

  none
}

fn expect_right_check(rankings: [List<Int>], pairs: [(Int, Int)]) {
  checked = roommates.check_pairs(rankings, pairs) catch InvalidPair(invalid) {
    expect first_at_fault(rankings, pairs) == invalid.at and pairs[invalid.at] == invalid.pair
    expect is_at_fault(rankings, pairs, invalid.at, invalid.mistake)
    return
  }

  expect first_at_fault(rankings, pairs) is none
  partners = partners_in(rankings.size, pairs)
  expect checked == CheckedList { partners, switches: plain_switches(rankings, partners) }
}

test "any pairs at all are checked, or refused for a real mistake" (seed: Int, edits: [(i8, i8)]) {
  var rng = random.new(seed)
  rankings = random_group(edit rng, 8, 0.8)
  expect_right_check(rankings, edits.map(((one, other)) => (Int(one) % 9, Int(other) % 9)))
}

test "the check finds every switch, however the pairs are ordered" (seed: Int, size: u8) {
  var rng = random.new(seed), pairs = List<(Int, Int)>()
  rankings = random_group(edit rng, size / 4, each(0.3, 1.0))
  var members = List.filled_by(rankings.size, member => member)
  rng.shuffle(edit members)
  for pair in 0..rng.below(members.size / 2 + 1) {
    (one, other) = (members[2 * pair], members[2 * pair + 1])
    if accept_each_other(rankings, one, other) { pairs.push((one, other)) }
  }

  expect_right_check(rankings, pairs)
}
