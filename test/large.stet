// Runs very large groups through the built package, checks each answer, and prints how long it
// took.

import random
import roommates { Outcome, Partners }
import ../named

// Each group takes under a second. Any quadratic step would take many minutes.
const time_limit = 60s

fn main() {
  _ = solved("3,000 members who rank everyone", complete(3_000))
  _ = solved("500,000 members who rank about 8", sparse(500_000, 2_000_000))
  _ = solved("2,000 members who all agree", unanimous(2_000))
  _ = solved("a long path that leads to many rotations", long_path(200_000))

  if solved("one circle of 1,000,001", circles(1, 1_000_001)) is not :impossible(_) {
    panic("the circle wasn't found")
  }

  outcome = solved("300,000 circles of 3", circles(300_000, 3))
  if not (outcome is :impossible(impasse) and impasse.circles.size == 300_000) {
    panic("some circles weren't found")
  }

  solve_by_name(circles(300_000, 3))
}

fn solve_by_name(triangles: [List<Int>]) {
  var rankings = Map<Text, List<Text>>()
  for member, ranking in triangles { rankings["#{member}"] = ranking.map(other => "#{other}") }

  started = Clock.monotonic()
  outcome = named.pair_up(rankings) catch invalid { panic("{invalid}") }
  report("the same circles by name", started)

  count = triangles.size / 3
  :impossible(impasse) = outcome else panic("the circles weren't found")
  if impasse.left_out.size != count or impasse.fallback.pairs.size != count {
    panic("each circle should give one pair, and leave out one member")
  }
}

fn report(title: Str, started: MonotonicTime) {
  elapsed = Clock.monotonic() - started
  Console.print("{title}: {elapsed.ms()} ms")
  if elapsed > time_limit { panic("that took too long") }
}

fn solved(title: Str, rankings: [List<Int>]) -> Outcome {
  started = Clock.monotonic()
  outcome = roommates.pair_up(rankings)
  report(title, started)

  match outcome {
    :stable(partners) => check_stable(rankings, partners, Set())
    :impossible(impasse) => check_stable(rankings, impasse.fallback, Set.of(impasse.left_out))
  }

  outcome
}

fn check_stable(rankings: [List<Int>], partners: Partners, left_out: Set<Int>) {
  var wishes = Set<(Int, Int)>()
  for member, ranking in rankings {
    if partners[member] is some(partner) {
      if partners[partner] != member or not ranking.has(partner) or left_out.has(member) {
        panic("{member} can't be paired with {partner}")
      }
    }

    if left_out.has(member) { continue }
    for other in ranking {
      if partners[member] == other { break }
      if wishes.has((other, member)) { panic("{member} and {other} prefer each other") }
      wishes.add((member, other))
    }
  }
}

fn unanimous(size: Int) -> List<List<Int>> {
  everyone = List.filled_by(size, member => member)
  everyone.map(member => everyone.filter(other => other != member))
}

fn complete(size: Int) -> List<List<Int>> { shuffled(unanimous(size)) }

fn sparse(size: Int, friendships: Int) -> List<List<Int>> {
  var rng = random.new(1), rankings = List.filled(size, List<Int>())
  for _ in 0..friendships {
    (one, other) = (rng.below(size), rng.below(size))
    if one == other { continue }
    rankings[one].push_unique(other)
    rankings[other].push_unique(one)
  }

  shuffled(rankings)
}

fn shuffled(take rankings: List<List<Int>>) -> List<List<Int>> {
  var rng = random.new(2)
  for edit ranking in rankings { rng.shuffle(edit ranking) }
  rankings
}

fn circles(count: Int, size: Int) -> List<List<Int>> {
  List.filled_by(count * size, member => {
    start = member - member % size
    [start + (member + 1) % size, start + (member + size - 1) % size]
  })
}

// The first 2 * size members are an even circle, which makes a path of `size` members. The last of
// those also ranks one member in each of `size` circles of four, so the path leads to each in turn.
fn long_path(size: Int) -> List<List<Int>> {
  var rankings = List<List<Int>>()
  for member in 0..size { rankings.push([size + member, size + (member + 1) % size]) }
  for member in 0..size { rankings.push([(member + size - 1) % size, member]) }

  end = size - 1
  for _ in 0..size {
    (a, b, c, d) = (rankings.size, rankings.size + 1, rankings.size + 2, rankings.size + 3)
    rankings.append([[d, end, c], [c, d], [a, b], [b, a]])
    rankings[end].insert(rankings[end].size - 1, a)
  }

  rankings
}
