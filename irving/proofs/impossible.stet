// Tan's theorem: if a stable partition has odd circles, then a pairing can only be stable once as
// many members are left out.
//
// Take any such pairing, and compare each member's partner with their chaser. A member is *ahead*
// if they gain by it or are left out, and *strays* if they're ahead without getting whom they
// chase. Each stray is left out or is paired with a loser, and each loser is chased by a stray. An
// odd circle has a stray who doesn't chase a loser, so there's someone left out for each circle.

import ./partitions { chaser_of, is_cycle, is_stable_partition }
import ../../rules { are_apart, is_stable, rank_in }

// A stable partition, beside a pairing that's stable among those who aren't left out.
spec data Comparison {
  rankings: List<List<Int>>,
  chases: List<Int>,
  partners: List<Int?>,
  left_out: List<Int>,
}

spec fn Comparison.is_valid(self) -> Bool {
  is_stable_partition(@rankings, @chases) and is_stable(@rankings, @partners, @left_out)
}

spec fn Comparison.has_member(self, member: Int) -> Bool {
  0 <= member < @rankings.size and @rankings.size == @chases.size == @partners.size
}

// How many places higher a member ranks their partner than their chaser. It's negative for a loss.
spec fn Comparison.gain(self, member: Int) -> Int {
  require @has_member(member)

  ranking = @rankings[member]
  rank_in(ranking, chaser_of(@chases, member)) - rank_in(ranking, @partners[member] else member)
}

spec fn Comparison.is_ahead(self, member: Int) -> Bool {
  @has_member(member) and (@left_out.has(member) or @gain(member) > 0)
}

spec fn Comparison.loses(self, member: Int) -> Bool {
  @has_member(member) and not @left_out.has(member) and @gain(member) < 0
}

spec fn Comparison.strays(self, member: Int) -> Bool {
  @is_ahead(member) and @partners[member] != @chases[member]
}

// A stray who doesn't chase a loser.
spec fn Comparison.is_spare(self, member: Int) -> Bool {
  @strays(member) and not @loses(@chases[member])
}

// A loser would switch to their chaser, so that chaser is left out or has someone even better.
proof fn chaser_of_loser_strays(both: Comparison, member: Int) {
  require both.is_valid() and both.loses(member)
  claim both.strays(chaser_of(both.chases, member))
}

// Two partners can't both beat their chasers, and they only break even by getting their chaser.
proof fn partner_of_stray_loses(both: Comparison, member: Int) {
  require both.is_valid() and both.strays(member) and not both.left_out.has(member)
  claim both.partners[member] is some(partner) and both.loses(partner)
}

// In a cycle of three or more, just one of a member and whom they chase is ahead, or else that
// member is a spare stray.
proof fn neighbors_alternate(both: Comparison, member: Int) {
  require both.is_valid() and both.has_member(member)
  require both.chases[both.chases[member]] != member
  claim both.is_spare(member) or both.is_ahead(member) != both.is_ahead(both.chases[member])
}

proof fn odd_cycle_has_spare(both: Comparison, cycle: [Int]) {
  require both.is_valid() and is_cycle(both.chases, cycle)
  require cycle.size >= 3 and cycle.size % 2 == 1
  claim any member in cycle { both.is_spare(member) }

  if every member in cycle { not both.is_spare(member) } {
    ahead = cycle.map(member => both.is_ahead(member))
    prove every at, member in cycle {
      ahead[at] != ahead[if at == cycle.size - 1 { 0 } else { at + 1 }]
    } by {
      neighbors_alternate(both, member)
    }

    prove every at in 0..cycle.size { (ahead[at] == ahead[0]) == (at % 2 == 0) }
  }
}

// The losers' chasers and the spare strays are all different. Each is left out, or else has a loser
// for a partner, and the chasers alone are as many as the losers.
proof fn spares_are_left_out(both: Comparison, spares: [Int]) {
  require both.is_valid() and spares.all_distinct(member => member)
  require every member in spares { both.is_spare(member) }
  claim spares.size <= both.left_out.size

  losers = range_list(0, both.chases.size).filter(member => both.loses(member))
  prove losers.all_distinct(member => member)
  chasers = losers.map(loser => chaser_of(both.chases, loser))
  prove every at, loser in losers {
    both.strays(chasers[at]) and both.chases[chasers[at]] == loser and both.loses(loser)
  } by {
    chaser_of_loser_strays(both, loser)
  }

  strays = chasers + spares
  prove strays.all_distinct(member => member)
  prove every member in strays { both.strays(member) }
  reached = strays.map(member => both.partners[member] else member)
  prove every at, member in strays {
    losers.has(reached[at]) or both.left_out.has(reached[at])
  } by {
    if not both.left_out.has(member) {
      partner_of_stray_loses(both, member)
      prove both.loses(reached[at])
      prove range_list(0, both.chases.size)[reached[at]] == reached[at]
    }
  }

  prove reached.all_distinct(member => member)
  pigeonhole(reached, member => member, losers + both.left_out)
}

pub proof fn each_circle_costs_a_member(
  rankings: [List<Int>],
  chases: [Int],
  circles: [List<Int>],
  partners: [Int?],
  left_out: [Int],
) {
  require is_stable_partition(rankings, chases) and is_stable(rankings, partners, left_out)
  require are_apart(circles) and every circle in circles {
    is_cycle(chases, circle) and circle.size >= 3 and circle.size % 2 == 1
  }

  claim circles.size <= left_out.size

  both = Comparison { rankings, chases, partners, left_out }
  spares = circles.map(circle => circle.first_where(member => both.is_spare(member)) else 0)
  prove every at, circle in circles { circle.has(spares[at]) and both.is_spare(spares[at]) } by {
    odd_cycle_has_spare(both, circle)
  }

  spares_are_left_out(both, spares)
}
