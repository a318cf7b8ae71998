// Why a rotation can be eliminated unless it's an odd circle, and why the walk stays good
// afterward.

part of table

// `member` has found their second choice, and that's who holds `displaced`.
spec fn Table.displaces(self, member: Int, displaced: Int) -> Bool {
  @has_member(member)
    and @has_member(displaced)
    and @first[member] < @second[member] < @choices[member].size
    and not @is_refused(member, @second[member])
    and @has_first(displaced)
    and @first_choice(displaced) == @second_choice(member)
}

spec fn Table.is_chain(self, members: [Size]) -> Bool {
  (every at in 0..members.size { @has_member(members[at]) })
    and members.all_distinct(member => member)
    and every at in 1..members.size { @displaces(members[at - 1], members[at]) }
}

spec fn Table.is_rotation(self, members: [Size]) -> Bool {
  members.size > 0
    and @is_chain(members)
    and @displaces(members[members.size - 1], members[0])
    and every at in 0..members.size { @has_second(members[at]) }
}

// Eliminating the rotation would have this member's first choice move down to them, so that they'd
// prune the very second choice that they're moving to.
spec fn Table.is_trapped(self, rotation: [Size], member: Int) -> Bool {
  @has_member(member)
    and @has_first(member)
    and rotation.has(@first_choice(member))
    and @displaces_onto(@first_choice(member), member)
}

spec fn Table.displaces_onto(self, member: Int, other: Int) -> Bool {
  @has_member(member)
    and @second[member] < @choices[member].size
    and @second_choice(member) == other
}

// A member's shortlist has nobody between their first choice and their last.
spec fn Table.has_two_at_most(self, member: Int) -> Bool {
  require @has_member(member)

  every rank in @first[member] + 1..min(@last[member], @choices[member].size) {
    @is_refused(member, rank)
  }
}

// A member has at most two choices, and those are marked as being in a circle too.
spec fn Table.is_enclosed(self, marks: [Mark], member: Int) -> Bool {
  require @has_member(member) and marks.size == @choices.size

  @has_two_at_most(member) and every rank in 0..@choices[member].size {
    if rank <= @last[member] and not @is_refused(member, rank) {
      marks[@choices[member][rank].member] == :in_circle
    }
  }
}

spec fn Table.has_closed_circles(self, marks: [Mark]) -> Bool {
  marks.size == @choices.size and every member in 0..marks.size {
    if marks[member] == :in_circle { @is_enclosed(marks, member) }
  }
}

// What holds between one step of the walk and the next.
spec fn Table.can_continue(self, walk: Walk) -> Bool {
  @is_settled()
    and @has_closed_circles(walk.marks)
    and @is_chain(walk.path)
    and (every member in 0..@choices.size {
      (walk.marks[member] == :on_path) == walk.path.has(member)
    })
    and (walk.path.size == 0 or @has_second(walk.path[walk.path.size - 1]))
}

// No shortlist has gained anyone since `was`.
spec fn Table.is_pruned_from(self, was: Table) -> Bool {
  @choices == was.choices and every member in 0..@choices.size {
    @first[member] >= was.first[member] and @last[member] <= was.last[member]
  }
}

// Since `was`, some searches for a second choice have begun, and nothing else has changed.
spec fn Table.has_only_searched(self, was: Table) -> Bool {
  @is_settled()
    and @choices == was.choices
    and @first == was.first
    and @last == was.last
    and every member in 0..@choices.size {
      was.second[member] <= was.first[member] or @second[member] == was.second[member]
    }
}

// Each rotation either prunes a shortlist or marks a circle, so this always goes down.
spec fn Table.work_left(self, walk: Walk) -> Int { @last.sum() + outside_circles(walk.marks) }

spec fn outside_circles(marks: [Mark]) -> Int { marks.count(mark => mark != :in_circle) }

// This is `was`, with these members moved down to their second choices.
spec fn Table.has_moved(self, was: Table, moved: [Size]) -> Bool {
  @choices == was.choices
    and @second == was.second
    and (every member in 0..@choices.size {
      @first[member] == if moved.has(member) { @second[member] } else { was.first[member] }
    })
    and (every member in moved { @has_member(member) and @is_held(member) })
    and every holder in 0..@choices.size {
      @last[holder] == was.last[holder] or any member in moved { @displaces_onto(member, holder) }
    }
}

// Someone with only one choice is that member's only choice too, so nobody else can displace them.
proof fn displaced_has_second(table: Table, member: Int, displaced: Int) {
  require table.is_settled() and table.displaces(member, displaced) and table.has_second(member)
  claim table.has_second(displaced)
}

proof fn chain_has_seconds(table: Table, chain: [Size], from: Int) {
  require table.is_settled() and table.is_chain(chain)
  require 0 <= from < chain.size and table.has_second(chain[from])
  claim every at in from..chain.size { table.has_second(chain[at]) }
  decreases chain.size - from

  if from + 1 < chain.size { chain_has_seconds(table, chain, from + 1) }
}

// These give the neighboring positions around a rotation of this size.
spec fn after(size: Int, at: Int) -> Int {
  if at == size - 1 { 0 } else { at + 1 }
}

spec fn before(size: Int, at: Int) -> Int {
  if at == 0 { size - 1 } else { at - 1 }
}

// A trapped member's first choice has only two choices, so the other is the one who displaces them.
proof fn first_choice_is_trapped(table: Table, rotation: [Size], at: Int) {
  require table.is_settled() and table.is_rotation(rotation)
  require 0 <= at < rotation.size and table.is_trapped(rotation, rotation[at])

  spec chased = table.first_choice(rotation[at])
  claim table.is_trapped(rotation, chased)
    and table.first_choice(chased) == rotation[before(rotation.size, at)]

  previous = rotation[before(rotation.size, at)]
  prove table.displaces(previous, rotation[at])
  prove table.second[chased] == table.last[chased]
  prove previous != rotation[at] and table.second_choice(previous) == chased
  prove table.choices[previous][table.second[previous]].rank_back < table.last[chased]
  prove table.first[chased] == table.choices[previous][table.second[previous]].rank_back
}

proof fn previous_is_trapped(table: Table, rotation: [Size], at: Int) {
  require table.is_settled() and table.is_rotation(rotation)
  require 0 <= at < rotation.size and table.is_trapped(rotation, rotation[at])
  claim table.is_trapped(rotation, rotation[before(rotation.size, at)])

  if rotation.find(table.first_choice(rotation[at])) is some(chased_at) {
    first_choice_is_trapped(table, rotation, chased_at)
  }
}

proof fn earlier_are_trapped(table: Table, rotation: [Size], at: Int) {
  require table.is_settled() and table.is_rotation(rotation)
  require 0 <= at < rotation.size and table.is_trapped(rotation, rotation[at])
  claim every earlier in 0..at + 1 { table.is_trapped(rotation, rotation[earlier]) }
  decreases at

  if at > 0 {
    previous_is_trapped(table, rotation, at)
    earlier_are_trapped(table, rotation, at - 1)
  }
}

proof fn all_or_none_are_trapped(table: Table, rotation: [Size]) {
  require table.is_settled() and table.is_rotation(rotation)
  claim every at in 0..rotation.size {
    table.is_trapped(rotation, rotation[at]) == table.is_trapped(rotation, rotation[0])
  }

  prove every at in 0..rotation.size {
    if table.is_trapped(rotation, rotation[at]) { table.is_trapped(rotation, rotation[0]) }
  }

  if table.is_trapped(rotation, rotation[0]) {
    previous_is_trapped(table, rotation, 0)
    earlier_are_trapped(table, rotation, rotation.size - 1)
  }
}

// In an odd circle, everyone's second choice is their last, and is in the circle too.
proof fn circle_is_closed(table: Table, rotation: [Size], marks: [Mark]) {
  require table.is_settled() and table.is_rotation(rotation)
  require every member in rotation { table.is_trapped(rotation, member) }
  require marks.size == table.choices.size
    and every member in rotation { marks[member] == :in_circle }
  claim every member in rotation { table.is_enclosed(marks, member) }

  prove every at, member in rotation {
    table.second[member] == table.last[member] and rotation.has(table.second_choice(member))
  } by {
    first_choice_is_trapped(table, rotation, after(rotation.size, at))
  }
}

// A member's second choice holds someone else in the rotation, and would rather hold this member.
proof fn second_choice_gains(table: Table, rotation: [Size], member: Int) {
  require table.is_settled() and table.is_rotation(rotation) and rotation.has(member)
  claim table.has_member(member)
    and table.first[member]
      < table.second[member]
      <= table.last[member]
      < table.choices[member].size
  claim table.choices[member][table.second[member]].rank_back
    < table.last[table.second_choice(member)]
  claim table.holds_proposal(table.second_choice(member))
    and rotation.has(table.last_choice(table.second_choice(member)))

  if rotation.find(member) is some(at) {
    prove table.displaces(member, rotation[after(rotation.size, at)])
  }
}

// A member's first choice is the second choice of someone else in the rotation.
proof fn first_choice_moves_on(table: Table, rotation: [Size], member: Int) {
  require table.is_rotation(rotation) and rotation.has(member)
  claim any other in rotation { table.displaces(other, member) }
}

proof fn second_choices_differ(table: Table, rotation: [Size], one: Int, other: Int) {
  require table.is_settled() and table.is_rotation(rotation)
  require 0 <= one < other < rotation.size
  claim table.second_choice(rotation[one]) != table.second_choice(rotation[other])

  prove table.displaces(rotation[one], rotation[one + 1])
  prove table.displaces(rotation[other], rotation[after(rotation.size, other)])
}

// After a rotation's members move down, everyone is still held, and still holds a proposal.
proof fn elimination_settles(was: Table, now: Table, rotation: [Size]) {
  require was.is_settled() and was.is_rotation(rotation) and now.has_moved(was, rotation)
  require every member in rotation { not was.is_trapped(rotation, member) }
  claim now.is_settled() and now.is_pruned_from(was)

  prove every member in rotation {
    was.first[member] < was.second[member] <= was.last[member] < was.choices[member].size
      and now.last[was.second_choice(member)] < was.last[was.second_choice(member)]
      and was.holds_proposal(was.second_choice(member))
      and rotation.has(was.last_choice(was.second_choice(member)))
  } by {
    second_choice_gains(was, rotation, member)
  }

  prove every member in rotation {
    now.last[was.first_choice(member)] < was.last[was.first_choice(member)]
  } by {
    first_choice_moves_on(was, rotation, member)
  }

  prove now.is_pruned_from(was)
  prove every member in 0..now.choices.size { now.first[member] <= now.last[member] } by {
    // This is where it matters that nobody is trapped.
    if rotation.first_where(other => now.displaces_onto(other, member)) is some(other) {
      rank = was.choices[other][was.second[other]].rank_back
      prove now.last[member] == rank and was.choices[member][rank].member == other
      prove not was.is_refused(member, rank) and was.first[member] <= rank
      prove if rotation.has(member) {
        not was.is_trapped(rotation, member) and rank != was.first[member]
      }
    }
  }

  prove every member in 0..now.choices.size {
    if now.has_first(member) { now.is_held(member) }
  }

  prove every holder in 0..now.choices.size {
    if now.holds_proposal(holder) {
      now.first[now.last_choice(holder)] == now.choices[holder][now.last[holder]].rank_back
    }
  } by {
    if now.last[holder] == was.last[holder] {
      prove was.first_choice(was.last_choice(holder)) == holder
      prove not rotation.has(was.last_choice(holder))
    } else if rotation.first_where(member => now.displaces_onto(member, holder)) is some(member) {
      prove now.is_held(member) and now.first_choice(member) == holder
      prove now.last_choice(holder) == member
    }
  }

  prove now.is_valid()
}

// Only those who held a member of the rotation have pruned anyone, so each link of the path stands.
proof fn chain_survives(was: Table, now: Table, rotation: [Size], path: [Size]) {
  require was.is_settled() and was.is_rotation(rotation) and now.has_moved(was, rotation)
  require was.is_chain(path) and every member in rotation { not path.has(member) }
  claim now.is_chain(path)

  prove every member in rotation { rotation.has(was.last_choice(was.second_choice(member))) } by {
    second_choice_gains(was, rotation, member)
  }

  prove every at in 1..path.size { now.displaces(path[at - 1], path[at]) } by {
    holder = was.first_choice(path[at])
    prove was.displaces(path[at - 1], path[at])
    prove not rotation.has(path[at]) and not rotation.has(path[at - 1])
    prove now.last[holder] == was.last[holder]
  }
}

proof fn circles_stay_closed(was: Table, now: Table, old_marks: [Mark], marks: [Mark]) {
  require was.has_closed_circles(old_marks)
    and now.is_pruned_from(was)
    and marks.size == old_marks.size
  require every member, mark in marks {
    if mark == :in_circle {
      old_marks[member] == :in_circle or now.is_enclosed(marks, member)
    } else {
      old_marks[member] != :in_circle
    }
  }

  claim now.has_closed_circles(marks)
}

proof fn fewer_outside_circles(was: [Mark], now: [Mark]) {
  require was.size == now.size
  require every member, mark in was {
    if mark == :in_circle { now[member] == :in_circle }
  }

  claim outside_circles(now) <= outside_circles(was)
  claim if any member, mark in was { mark != :in_circle and now[member] == :in_circle } {
    outside_circles(now) < outside_circles(was)
  }

  if was.size > 0 {
    fewer_outside_circles(was[..was.size - 1], now[..now.size - 1])
  }
}
