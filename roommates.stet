// Pairs the members of one group by their rankings of one another, using Irving's algorithm. If no
// pairing is stable, it returns the odd circles that are to blame, and a fallback.

pub module

import ./irving/circles
import ./irving/group
import ./irving/table

pub type InvalidChoice<Member: Owned> = group.InvalidChoice<Member>
pub type Mistake = group.Mistake

// Has each member's partner at that member's number, or none if they have no partner.
pub type Partners = List<Int?>

pub type Outcome = stable(Partners) | impossible(Impasse)

// Why no pairing is stable, and what can be done instead.
pub data Impasse {
  // Each has an odd number of members, who all prefer the next one around it to the one before.
  circles: List<List<Int>>,
  // The last member of each circle, in the same order.
  left_out: List<Int>,
  // A pairing that's stable among everyone who isn't left out.
  fallback: Partners,
}

// Members are numbered from 0, and `rankings[member]` lists the partners that they'd accept, best
// first. It takes time and memory in proportion to the number of members and choices.
pub fn pair_up(rankings: [List<Int>]) -> Outcome fails InvalidChoice<Int> {
  group.check(rankings)
  split = circles.split(table.final_chases(rankings))
  if split.circles.is_empty() { return :stable(split.partners) }

  left_out = split.circles.map(circle => circle[circle.size - 1])
  :impossible(Impasse { circles: split.circles, left_out, fallback: split.partners })
}
