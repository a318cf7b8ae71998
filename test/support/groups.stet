// Builds groups of any size, in shapes that are typical or that are meant to be slow.

import random

// Everyone ranks all the others in the same order.
pub fn unanimous(size: Int) -> List<List<Int>> {
  everyone = List.filled_by(size, member => member)
  everyone.map(member => everyone.filter(other => other != member))
}

// Everyone ranks all the others, at random.
pub fn complete(size: Int) -> List<List<Int>> { shuffled(unanimous(size)) }

// Each friendship is two random members who rank each other.
pub fn sparse(size: Int, friendships: Int) -> List<List<Int>> {
  var rng = random.new(1), rankings = List.filled(size, List<Int>())
  for _ in 0..friendships {
    (one, other) = (rng.below(size), rng.below(size))
    if one == other { continue }
    rankings[one].push_unique(other)
    rankings[other].push_unique(one)
  }

  shuffled(rankings)
}

fn shuffled(take rankings: List<List<Int>>) -> List<List<Int>> {
  var rng = random.new(2)
  for edit ranking in rankings { rng.shuffle(edit ranking) }
  rankings
}

// Around a ring, each member ranks those who are these distances ahead, and then those as far
// behind, in the opposite order. So the rotations take everyone halfway down their ranking.
pub fn neighbors(size: Int, distances: [Int]) -> List<List<Int>> {
  steps = distances + distances.reversed().map(distance => -distance)
  List.filled_by(size, member => steps.map(step => (member + step).floor_mod(size)))
}

// It's the same group, but members who rank each other are no longer close together in memory.
pub fn renumbered(rankings: [List<Int>]) -> List<List<Int>> {
  var rng = random.new(6), numbers = List.filled_by(rankings.size, member => member)
  rng.shuffle(edit numbers)
  var result = List.filled(rankings.size, List<Int>())
  for member, ranking in rankings {
    result[numbers[member]] = ranking.map(other => numbers[other])
  }

  result
}

// The hub ranks the others in the opposite order to their proposals, so each displaces the last.
pub fn star(size: Int) -> List<List<Int>> {
  var rankings: List<List<Int>> = List.filled(size + 1, [0])
  rankings[0] = List.filled_by(size, rank => size - rank)
  rankings
}

// Each member ranks the next one around their circle, and then the one before.
pub fn circles(count: Int, size: Int) -> List<List<Int>> {
  List.filled_by(count * size, member => {
    start = member - member % size
    [start + (member + 1) % size, start + (member + size - 1) % size]
  })
}

pub fn beside_a_circle(take rankings: List<List<Int>>) -> List<List<Int>> {
  (a, b, c) = (rankings.size, rankings.size + 1, rankings.size + 2)
  rankings.append([[b, c], [c, a], [a, b]])
  rankings
}

// Puts everyone in a circle of three, so that all their other choices can only be offers.
pub fn after_circles(rankings: [List<Int>]) -> List<List<Int>> {
  var result = circles(rankings.size / 3, 3)
  for member, ranking in rankings {
    result[member].append(ranking.filter(other => other / 3 != member / 3))
  }

  result
}

// The first 2 * size members are an even circle, which makes a path of `size` members. The last of
// those also ranks one member in each of `size` circles of four, so the path leads to each in turn.
pub fn long_path(size: Int) -> List<List<Int>> {
  var rankings = List<List<Int>>()
  for member in 0..size { rankings.push([size + member, size + (member + 1) % size]) }
  for member in 0..size { rankings.push([(member + size - 1) % size, member]) }

  end = size - 1
  for _ in 0..size {
    (a, b, c, d) = (rankings.size, rankings.size + 1, rankings.size + 2, rankings.size + 3)
    rankings.append([[d, end, c], [c, d], [a, b], [b, a]])
    rankings[end].insert(rankings[end].size - 1, a)
  }

  rankings
}
