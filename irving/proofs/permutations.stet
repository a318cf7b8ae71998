// The counting arguments that the other proofs share.

// If `to` takes the members of a set to different members of that same set, it reaches them all.
pub proof fn one_to_one_is_onto(is_in: [Bool], to: [Int]) {
  require to.size == is_in.size
  require every x in 0..to.size {
    if is_in[x] { 0 <= to[x] < to.size and is_in[to[x]] }
  }

  require every x in 0..to.size {
    every y in 0..to.size {
      if is_in[x] and is_in[y] and to[x] == to[y] { x == y }
    }
  }

  claim every y in 0..to.size {
    if is_in[y] {
      any x in 0..to.size { is_in[x] and to[x] == y }
    }
  }

  // With everyone else left in place, this is a one-to-one map of the whole range.
  moved = range_list(0, to.size).map(x => if is_in[x] { to[x] } else { x })
  pigeonhole_in_range(moved, y => y, 0, to.size)
}

// A list of different members is no longer than the group that they're from.
pub proof fn distinct_members_fit(members: [Size], group_size: Size) {
  require members.all_distinct(member => member) and every member in members { member < group_size }
  claim members.size <= group_size
  decreases group_size

  if group_size > 0 {
    highest = Size(group_size - 1)
    if members.find(highest) is some(at) {
      distinct_members_fit(members[..at] + members[at + 1..], highest)
    } else {
      distinct_members_fit(members, highest)
    }
  }
}
