// Generates small groups, and volunteers, for the tests that compare two ways to get an answer.

import random

// Lists every ranking of some or all of these members.
pub fn all_rankings(members: [Int]) -> List<List<Int>> {
  var rankings: List<List<Int>> = [[]]
  for best in members {
    for rest in all_rankings(members.filter(other => other != best)) {
      rankings.push([best] + rest)
    }
  }

  rankings
}

pub fn every_group_of_four() -> List<List<List<Int>>> {
  var groups = List<List<List<Int>>>()
  for a in all_rankings([1, 2, 3]) {
    for b in all_rankings([0, 2, 3]) {
      for c in all_rankings([0, 1, 3]) {
        for d in all_rankings([0, 1, 2]) { groups.push([a, b, c, d]) }
      }
    }
  }

  groups
}

// Each member ranks each other one with this chance, in a random order.
pub fn random_group(edit rng: random.Rng, size: Int, chance: F64) -> List<List<Int>> {
  List.filled_by(size, member => {
    var ranking = List<Int>()
    for other in 0..size {
      if other != member and rng.chance(chance) { ranking.push(other) }
    }

    rng.shuffle(edit ranking)
    ranking
  })
}

// Random groups seldom have two circles. This one starts as three rings of three and a loner, and
// then some other members rank each other too, which may or may not break their rings up.
pub fn tangled_rings(edit rng: random.Rng) -> List<List<Int>> {
  var rankings: List<List<Int>> = List.filled_by(9, member => [(member + 3) % 9, (member + 6) % 9])
  rankings.push([])
  for _ in 0..rng.below(12) {
    (one, other) = (rng.below(10), rng.below(10))
    if one == other or rankings[one].has(other) { continue }
    rankings[one].insert(rng.below(rankings[one].size + 1), other)
    rankings[other].insert(rng.below(rankings[other].size + 1), one)
  }

  rankings
}

// Rings of three, five or seven, and loners, with their numbers shuffled. Others are then ranked
// too, not always in return and mostly at the end, so there are many circles, offers and ties.
pub fn rings_with_offers(edit rng: random.Rng, size: Int) -> List<List<Int>> {
  var rankings = List.filled(size, List<Int>()), waiting = List.filled_by(size, member => member)
  rng.shuffle(edit waiting)
  while not waiting.is_empty() {
    ring = waiting.split_off(max(waiting.size - 1 - 2 * rng.below(4), 0))
    if ring.size < 3 { continue }
    for at, member in ring {
      rankings[member] = [ring[(at + 1) % ring.size], ring[(at + ring.size - 1) % ring.size]]
    }
  }

  for _ in 0..rng.below(2 * size) {
    (one, other) = (rng.below(size), rng.below(size))
    for (member, choice) in [(one, other), (other, one)] {
      if member == choice or rankings[member].has(choice) or rng.chance(0.1) { continue }
      edit ranking = rankings[member]
      ranking.insert(if rng.chance(0.1) { 0 } else { ranking.size }, choice)
    }
  }

  rankings
}

// There may be none or nearly everyone, and some are listed twice.
pub fn random_volunteers(edit rng: random.Rng, size: Int) -> List<Int> {
  List.filled_by(rng.below(size + 1), _ => rng.below(size))
}
