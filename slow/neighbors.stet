// Times groups of README.md's sizes in which one member's move forces the next, numbered at random
// so that each step is far away in memory. Build it with `stet build slow/neighbors.stet -o
// tmp/neighbors`. The gate's build isn't optimized, and its yardstick lets too much through.

import random
import ../test/support/calls { time_and_check_neighbors, time_and_check_pair_up }
import ../test/support/groups { neighbors, renumbered }

const size = 500_000

fn main() {
  time_and_check_neighbors()

  // Those who are ranked may be near or far, so that some groups have no numbering that would keep
  // them together. Their sizes vary, and with them the number and length of their circles.
  var rng = random.new(7)
  for reach in [10, 10, 1_000, 1_000, 200_000, 200_000] {
    distances = rng.sample(List.filled_by(reach, at => at + 1), 4)
    run("neighbors at {distances}", neighbors(size - rng.below(100), distances))
  }

  // Here it's the proposals that form long chains, and not the rotations.
  run("neighbors in a line, who all prefer those nearer its start", List.filled_by(size, member => {
    [-4, -3, -2, -1, 1, 2, 3, 4].map(step => member + step).filter(other => 0 <= other < size)
  }))

  run("two sides, whose rankings are each other's reverse", List.filled_by(size, member => {
    List.filled_by(8, rank => {
      (member + 1 + 2 * rank - if member % 2 == 0 { 0 } else { 16 }).floor_mod(size)
    })
  }))

  run("a ring in which everyone ranks everyone", List.filled_by(3_000, member => {
    List.filled_by(2_999, rank => (member + 1 + rank) % 3_000)
  }))
}

fn run(title: Str, rankings: [List<Int>]) {
  _ = time_and_check_pair_up("{rankings.size} members, {title}", renumbered(rankings))
}
