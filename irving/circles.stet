// Reads the answer from whom each member chases in the finished table. Everyone is chased by
// exactly one member, so the chases fall into cycles. A cycle of one is a member whom nobody would
// have, a cycle of two is a pair, and any longer one is an odd circle.

pub data Split { partners: List<Int?>, circles: List<List<Int>> }

// Pairs off neighbors around each cycle, which leaves the last member of an odd one over.
pub fn split(chases: [Int]) -> Split {
  var partners = List<Int?>.filled(chases.size, none), circles = List<List<Int>>()
  var is_seen = List.filled(chases.size, false)
  for start in 0..chases.size {
    if is_seen[start] or chases[start] == start { continue }

    cycle = trace_cycle(chases, start, edit is_seen)
    pair_off(cycle, edit partners)
    if cycle.size % 2 == 1 { circles.push(cycle) }
  }

  Split { partners, circles }
}

fn trace_cycle(chases: [Int], start: Int, edit is_seen: [Bool]) -> List<Int> {
  var cycle = List<Int>(), member = start
  while not is_seen[member] {
    is_seen[member] = true
    cycle.push(member)
    member = chases[member]
  }

  cycle
}

fn pair_off(cycle: [Int], edit partners: [Int?]) {
  for pair in 0..cycle.size / 2 {
    (chaser, chased) = (cycle[2 * pair], cycle[2 * pair + 1])
    partners[chaser] = chased
    partners[chased] = chaser
  }
}
