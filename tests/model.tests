// Compares the package with a search of every pairing. This is written from SPEC.md's words, and
// shares no code with the package.

import random
import roommates { Impasse, Partners }
import ./generated { every_group_of_four, random_group, tangled_rings }

pub fn would_switch(ranking: [Int], partner: Int?, other: Int) -> Bool {
  rank = ranking.find(other) else return false
  current = partner else return true
  ranking[rank + 1..].has(current)
}

fn is_stable(rankings: [List<Int>], partners: Partners, left_out: [Int]) -> Bool {
  for member, ranking in rankings {
    for other in ranking {
      if left_out.has(member) or left_out.has(other) { continue }
      if would_switch(ranking, partners[member], other)
          and would_switch(rankings[other], partners[other], member) {
        return false
      }
    }
  }

  true
}

// Tries every way to pair those from `member` on who have no partner yet, and to leave out up to
// `limit` members in all.
fn can_be_stable(
  rankings: [List<Int>],
  edit partners: Partners,
  left_out: [Int],
  limit: Int,
  member: Int,
) -> Bool {
  if member == rankings.size { return is_stable(rankings, partners, left_out) }
  if can_be_stable(rankings, edit partners, left_out, limit, member + 1) { return true }
  if partners[member] is not none { return false }
  if left_out.size < limit
      and can_be_stable(rankings, edit partners, left_out + [member], limit, member + 1) {
    return true
  }

  for other in rankings[member] {
    if other < member or partners[other] is not none or not rankings[other].has(member) { continue }
    partners[member] = other
    partners[other] = member
    if can_be_stable(rankings, edit partners, left_out, limit, member + 1) { return true }
    partners[member] = none
    partners[other] = none
  }

  false
}

// It's 0 if the whole group has a stable pairing.
fn fewest_left_out(rankings: [List<Int>]) -> Int {
  var partners: Partners = List.filled(rankings.size, none), limit = 0
  while not can_be_stable(rankings, edit partners, [], limit, 0) { limit += 1 }
  limit
}

fn expect_stable(rankings: [List<Int>], partners: Partners, left_out: [Int]) {
  expect partners.size == rankings.size
  for member, entry in partners {
    partner = entry else continue
    expect partners[partner] == member and rankings[member].has(partner)
    expect not left_out.has(member)
  }

  expect is_stable(rankings, partners, left_out)
}

fn expect_odd_circle(rankings: [List<Int>], circle: [Int]) {
  expect circle.size % 2 == 1 and circle.size >= 3
  for at, member in circle {
    before = circle[(at + circle.size - 1) % circle.size]
    expect would_switch(rankings[member], before, circle[(at + 1) % circle.size])
  }
}

// It would be no use for anyone in a circle to look elsewhere, since everyone whom they prefer to
// the member before them would rather keep a partner, or the member before them in a circle.
fn expect_no_way_out(rankings: [List<Int>], impasse: Impasse) {
  var kept = impasse.fallback
  for circle in impasse.circles {
    for at, member in circle {
      if kept[member] is some(partner) { expect circle.has(partner) }
      kept[member] = circle[(at + circle.size - 1) % circle.size]
    }
  }

  expect is_stable(rankings, kept, [])
}

// Checks all that can be seen in the answer itself, and returns how many it leaves out.
fn checked_answer(rankings: [List<Int>]) -> Int {
  match roommates.pair_up(rankings) {
    :stable(partners) => {
      expect_stable(rankings, partners, [])
      0
    }
    :impossible(impasse) => {
      expect not impasse.circles.is_empty()
      for circle in impasse.circles { expect_odd_circle(rankings, circle) }

      in_circles = impasse.circles.flatten()
      expect Set.of(in_circles).size == in_circles.size
      expect impasse.circles.all(circle => circle.first() == circle.min())
      expect impasse.circles.is_sorted()
      expect impasse.left_out == impasse.circles.map(circle => circle[circle.size - 1])
      expect_stable(rankings, impasse.fallback, impasse.left_out)
      expect_no_way_out(rankings, impasse)
      impasse.left_out.size
    }
  }
}

test "every group of four agrees with the search" {
  set_time_limit(120s)
  for rankings in every_group_of_four() {
    expect checked_answer(rankings) == fewest_left_out(rankings)
  }
}

test "random groups of up to ten agree with the search, with either outcome" {
  set_time_limit(120s)
  var rng = random.new(1), impossible_count = 0
  chance = each(0.6, 0.8, 1.0)
  for round in 0..600 {
    rankings = random_group(edit rng, 5 + round % 6, chance)
    fewest = fewest_left_out(rankings)
    expect checked_answer(rankings) == fewest
    if fewest > 0 { impossible_count += 1 }
  }

  expect 0 < impossible_count < 600
}

test "with several rings, no more are left out than the search needs" {
  set_time_limit(120s)
  var rng = random.new(3), counts = Set<Int>()
  for _ in 0..300 {
    rankings = tangled_rings(edit rng)
    fewest = fewest_left_out(rankings)
    expect checked_answer(rankings) == fewest
    counts.add(fewest)
  }

  expect counts == Set.of([0, 1, 2, 3])
}

test "a larger group's answer keeps the rules" (seed: Int, size: u8) {
  var rng = random.new(seed)
  _ = checked_answer(random_group(edit rng, size / 2, each(0.3, 1.0)))
}

test "any lists at all get a right answer, or are refused for a real mistake" (lists: [List<i8>]) {
  rankings = lists.map(list => list.map(choice => Int(choice) % (lists.size + 1)))
  _ = checked_answer(rankings) catch invalid {
    ranking = rankings[invalid.member]
    expect ranking.has(invalid.choice)
    expect match invalid.mistake {
      :not_a_member => rankings.get(invalid.choice) is none
      :themself => invalid.choice == invalid.member
      :repeated => ranking.count(choice => choice == invalid.choice) > 1
    }

    0
  }
}
