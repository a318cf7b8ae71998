// Reads the answer from whom each member chases in the finished table. Everyone is chased by
// exactly one member, so the chases fall into cycles. A cycle of one is a member whom nobody would
// have, a cycle of two is a pair, and any longer one is an odd circle.

part proofs/circles

import ./proofs/partitions {
  chaser_of, is_cycle, is_permutation_of_members, is_stable_partition, is_trail,
}
import ../rules { are_apart, are_in_order, are_to_blame, is_odd_circle, is_stable, one_before }

pub data Split { partners: List<Int?>, circles: List<List<Int>> }

// Pairs off neighbors around each cycle, which leaves the last member of an odd one over.
pub fn split(chases: [Int]) -> Split {
  proved require is_permutation_of_members(chases)
  claim result.is_of(chases) and are_in_order(result.circles)
  claim never panics
  claim terminates

  var partners = List<Int?>.filled(chases.size, none), circles = List<List<Int>>()
  var is_seen = List.filled(chases.size, false)
  for start in 0..chases.size {
    invariant pairs_neighbors(chases, partners) and are_odd_cycles(chases, circles, partners)
    invariant circles.size <= start
      and every done in 0..start { is_seen[done] or chases[done] == done }
    invariant are_in_order(circles) and every circle in circles { circle[0] < start }
    invariant every circle in circles {
      every member in circle { is_seen[member] }
    }

    invariant every member in 0..chases.size {
      if is_seen[member] {
        partners[member] is not none or ends_a_circle(circles, member)
      } else {
        partners[member] is none
      }
    }

    if is_seen[start] or chases[start] == start { continue }

    cycle = trace_cycle(chases, start, edit is_seen)

    // Any lower member would have been seen, so each circle starts with its lowest.
    prove every member in cycle { start <= member }
    spec was = partners
    pair_off(cycle, edit partners)
    proof new_partners_are_neighbors(chases, cycle[..cycle.size / 2 * 2], was, partners)
    if cycle.size % 2 == 1 { circles.push(cycle) }
  }

  Split { partners, circles }
}

fn trace_cycle(chases: [Int], start: Int, edit is_seen: [Bool]) -> List<Int> {
  proved require is_permutation_of_members(chases) and has_whole_cycles(chases, is_seen)
  proved require 0 <= start < chases.size and not is_seen[start]
  claim is_cycle(chases, result) and result[0] == start and has_whole_cycles(chases, is_seen)
  claim every member in result { not (old is_seen)[member] }
  claim every member, seen in is_seen { seen == ((old is_seen)[member] or result.has(member)) }
  claim never panics
  claim terminates

  var cycle = List<Int>(), member = start
  while not is_seen[member] {
    invariant 0 <= member < chases.size and not (old is_seen)[member] and is_trail(chases, cycle)
    invariant if cycle.size == 0 {
      member == start
    } else {
      cycle[0] == start and member == chases[cycle[cycle.size - 1]]
    }

    invariant every other, seen in is_seen { seen == ((old is_seen)[other] or cycle.has(other)) }
    decreases is_seen.count(seen => not seen)

    is_seen[member] = true
    cycle.push(member)
    member = chases[member]
  }

  cycle
}

pub fn pair_off(cycle: [Int], edit partners: [Int?]) {
  proved require cycle.all_distinct(member => member)
  proved require every member in cycle { 0 <= member < partners.size }
  claim has_paired(cycle[..cycle.size / 2 * 2], old partners, partners)
  claim never panics

  for pair in 0..cycle.size / 2 {
    (chaser, chased) = (cycle[2 * pair], cycle[2 * pair + 1])
    partners[chaser] = chased
    partners[chased] = chaser
  }
}
