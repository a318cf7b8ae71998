// What `split` makes of the chases, and why that's stable.

part of circles

// Each cycle has been seen either in full or not at all.
spec fn has_whole_cycles(chases: [Int], is_seen: [Bool]) -> Bool {
  is_seen.size == chases.size and every member, chased in chases {
    0 <= chased < chases.size and is_seen[member] == is_seen[chased]
  }
}

spec fn ends_a_circle(circles: [List<Int>], member: Int) -> Bool {
  any circle in circles { circle.size > 0 and circle[circle.size - 1] == member }
}

// Every partner is a neighbor in the same cycle.
spec fn pairs_neighbors(chases: [Int], partners: [Int?]) -> Bool {
  partners.size == chases.size and every member, entry in partners {
    if entry is some(partner) {
      0 <= partner < partners.size
        and partner != member
        and partners[partner] == member
        and (chases[member] == partner or chases[partner] == member)
    }
  }
}

// These members have been paired off in order, and nobody else's partner has changed.
spec fn has_paired(members: [Int], was: [Int?], now: [Int?]) -> Bool {
  now.size == was.size
    and members.size % 2 == 0
    and (every at, member in members {
      0 <= member < now.size and now[member] == members[if at % 2 == 0 { at + 1 } else { at - 1 }]
    })
    and every other in 0..now.size { members.has(other) or now[other] == was[other] }
}

// Each circle is an odd cycle, whose last member has no partner.
spec fn are_odd_cycles(chases: [Int], circles: [List<Int>], partners: [Int?]) -> Bool {
  partners.size == chases.size and are_apart(circles) and every circle in circles {
    is_cycle(chases, circle)
      and circle.size >= 3
      and circle.size % 2 == 1
      and partners[circle[circle.size - 1]] is none
  }
}

pub spec fn Split.is_of(self, chases: [Int]) -> Bool {
  pairs_neighbors(chases, @partners)
    and are_odd_cycles(chases, @circles, @partners)
    and every member, chased in chases {
      chased == member or @partners[member] is not none or ends_a_circle(@circles, member)
    }
}

proof fn new_partners_are_neighbors(chases: [Int], members: [Int], was: [Int?], now: [Int?]) {
  require is_trail(chases, members)
    and pairs_neighbors(chases, was)
    and has_paired(members, was, now)
  require every member in members { was[member] is none }
  claim pairs_neighbors(chases, now)
}

// Everyone who's paired does at least as well as their chaser, and no two members beat that.
pub proof fn split_is_stable(rankings: [List<Int>], chases: [Int], found: Split, left_out: [Int]) {
  require is_stable_partition(rankings, chases) and found.is_of(chases)
  require left_out.size == found.circles.size
  require every at, circle in found.circles { left_out[at] == circle[circle.size - 1] }
  claim is_stable(rankings, found.partners, left_out)
}

pub proof fn circles_are_odd(rankings: [List<Int>], chases: [Int], found: Split) {
  require is_stable_partition(rankings, chases) and found.is_of(chases)
  claim every circle in found.circles { is_odd_circle(rankings, circle) }
}

// Everyone is sure of someone at least as good as their chaser, and no two members beat that.
pub proof fn circles_are_to_blame(rankings: [List<Int>], chases: [Int], found: Split) {
  require is_stable_partition(rankings, chases) and found.is_of(chases)
  claim are_to_blame(rankings, found.circles, found.partners)

  prove every circle in found.circles {
    every member in circle {
      one_before(circle, member) == chaser_of(chases, member)
        and circle.has(chases[member])
        and circle.has(chaser_of(chases, member))
    }
  }
}
