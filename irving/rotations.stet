// The second phase, which eliminates cycles of second choices.
//
// If a member gave up their first choice for their second, they'd displace whoever that one holds.
// Following such displacements leads to a cycle, called a rotation, whose members can all move down
// at once. The one rotation that can't is an odd circle, where the move would empty every
// shortlist.

part of table

type Mark = unvisited | on_path | in_circle

// A chain of members, each of whom would displace the next. What's left of it after a rotation is
// taken off is kept for the next search, since walking it again could take quadratic time.
type Walk { path: List<Size>, marks: List<Mark> }

// Eliminates rotations until everyone has at most one choice left, or is in an odd circle.
fn Table.eliminate_rotations(edit self) {
  proved require @is_settled()
  claim @is_settled() and @choices == old @choices
  claim every member in 0..@choices.size { @has_two_at_most(member) }
  claim never panics
  claim terminates

  @begin_searches(List.filled_by(@choices.size, member => Size(member)))
  var walk = Walk { path: [], marks: List.filled(@choices.size, Mark.unvisited) }
  for start in 0..@choices.size {
    while not walk.path.is_empty() or @is_undecided(walk, start) {
      decreases @work_left(walk)

      if walk.path.is_empty() { walk.visit(start) }
      @resolve_next_rotation(edit walk)
    }
  }
}

fn Table.is_undecided(self, walk: Walk, member: Size) -> Bool {
  @has_second(member) and walk.marks[member] != :in_circle
}

fn Table.resolve_next_rotation(edit self, edit walk: Walk) {
  proved require @can_continue(walk) and walk.path.size > 0
  claim @can_continue(walk) and @is_pruned_from(old self)
  claim every member, mark in old walk.marks {
    if mark == :in_circle { walk.marks[member] == :in_circle }
  }

  claim @work_left(walk) < (old self).work_left(old walk)
  claim never panics
  claim terminates

  rotation = @find_rotation(edit walk)
  if @is_odd_circle(rotation) {
    walk.mark_all(rotation, :in_circle)
    proof circle_is_closed(self, rotation, walk.marks)
  } else {
    walk.mark_all(rotation, :unvisited)
    spec was = self
    @eliminate(rotation)
    proof chain_survives(was, self, rotation, walk.path)
    @begin_searches(rotation)
  }

  // If the end of the path has no second choice left, then nor has anyone before it.
  if walk.path.last() is some(end) and not @has_second(end) {
    walk.mark_all(walk.path.take(), :unvisited)
  }

  proof circles_stay_closed(old self, self, old walk.marks, walk.marks)
  proof fewer_outside_circles(old walk.marks, walk.marks)
}

// Extends the path until it runs into itself, and takes that cycle off its end.
fn Table.find_rotation(edit self, edit walk: Walk) -> List<Size> {
  proved require @can_continue(walk) and walk.path.size > 0
  claim @is_settled() and @choices == old @choices and @first == old @first and @last == old @last
  claim @is_rotation(result)
    and @is_chain(walk.path)
    and every member in result { not walk.path.has(member) }
  claim walk.marks.size == @choices.size
  claim every member in 0..@choices.size {
    (walk.marks[member] == :on_path) == (walk.path.has(member) or result.has(member))
      and (walk.marks[member] == :in_circle) == ((old walk.marks)[member] == :in_circle)
  }

  claim never panics
  claim terminates

  loop {
    invariant @can_continue(walk) and walk.path.size > 0
    invariant @choices == old @choices and @first == old @first and @last == old @last
    invariant every member in 0..@choices.size {
      (walk.marks[member] == :in_circle) == ((old walk.marks)[member] == :in_circle)
    }

    decreases walk.marks.count(mark => mark != :on_path)

    member = walk.path[walk.path.size - 1]
    @find_second(member)
    holder = @at_second[member].member
    @prefetch_holder(@leads_to[holder])
    displaced = @at_last[holder]
    prove @displaces(member, displaced)
    proof displaced_has_second(self, member, displaced)
    prove walk.marks[displaced] != :in_circle
    prove @is_chain(walk.path)
    if walk.marks[displaced] == :on_path {
      start = walk.path.find_last(displaced) else panic("a marked member is on the path")
      proof chain_has_seconds(self, walk.path, start)
      return walk.path.split_off(start)
    }

    proof permutations.distinct_members_fit(walk.path + [displaced], @choices.size)
    walk.visit(displaced)
  }
}

fn Table.prefetch_holder(self, holder: Size) {
  @last.prefetch(holder)
  @at_last.prefetch(holder)
  @leads_to.prefetch(holder)
}

// The search needs no limit, since the member whose proposal is held never refuses.
fn Table.find_second(edit self, member: Size) {
  proved require @is_settled() and @has_member(member) and @has_second(member)
  claim @is_settled() and @choices == old @choices and @first == old @first and @last == old @last
  claim @first[member] < @second[member] <= @last[member]
    and not @is_refused(member, @second[member])
  claim every other in 0..@choices.size {
    other == member or @second[other] == (old @second)[other]
  }

  claim never panics
  claim terminates

  @begin_search(member)
  while @is_second_refused(member) {
    invariant @is_settled() and @first[member] < @second[member] <= @last[member]
    decreases @last[member] - @second[member]

    @move_second(member, @second[member] + 1)
  }
}

// The walk would begin each search as it got there, but it can only wait for one ranking at a time.
// Here the processor fetches many at once.
fn Table.begin_searches(edit self, members: [Size]) {
  proved require @is_settled() and every member in members { @has_member(member) }
  claim @has_only_searched(old self)
  claim never panics

  for at, member in members {
    invariant @has_only_searched(old self)

    @prefetch_rankings(members.get(at + far_ahead), members.get(at + near_ahead))
    @begin_search(member)
  }
}

// Moves the search for a second choice past the first, unless it's there already or can't be.
fn Table.begin_search(edit self, member: Size) {
  proved require @is_settled() and @has_member(member)

  if @second[member] <= @first[member] and @has_second(member) {
    @move_second(member, @first[member] + 1)
  }
}

fn Table.move_second(edit self, member: Size, rank: Size) {
  proved require @has_member(member) and @first[member] < rank < @choices[member].size

  @second[member] = rank
  @at_second[member] = @choices[member][rank]
  @leads_to[@first_choice(member)] = @at_second[member].member
}

// In an odd circle, a member's first choice is in the rotation too, and has that member as their
// second. If that's so for one member of a rotation it's so for all, so testing one is enough.
fn Table.is_odd_circle(self, rotation: [Size]) -> Bool {
  proved require @is_settled() and @is_rotation(rotation)
  claim every member in rotation { @is_trapped(rotation, member) == result }
  claim never panics

  proof all_or_none_are_trapped(self, rotation)
  chased = @first_choice(rotation[0])
  rotation.has(chased) and @second_choice(chased) == rotation[0]
}

// Moves each member's proposal down to their second choice, who then prunes everyone worse.
fn Table.eliminate(edit self, rotation: [Size]) {
  proved require @is_settled() and @is_rotation(rotation)
  proved require every member in rotation { not @is_trapped(rotation, member) }
  claim @has_moved(old self, rotation) and @is_settled() and @is_pruned_from(old self)
  claim @last.sum() < (old @last).sum()
  claim never panics

  for at, member in rotation {
    invariant @has_moved(old self, rotation[..at])
    invariant @last.sum() + at <= (old @last).sum()

    proof second_choice_gains(old self, rotation, member)
    prove every earlier in 0..at {
      @second_choice(rotation[earlier]) != @second_choice(member)
    } by {
      second_choices_differ(old self, rotation, earlier, at)
    }

    choice = @at_second[member]
    @first[member] = @second[member]
    @last[choice.member] = choice.rank_back
    @at_last[choice.member] = member
  }

  proof elimination_settles(old self, self, rotation)
}

fn Walk.visit(edit self, member: Size) {
  // Without a limit on the path's length, an importer can't prove that the search returns.
  proved require member < @marks.size and @path.size < @marks.size
  claim never panics

  @path.push(member)
  @marks[member] = :on_path
}

fn Walk.mark_all(edit self, members: [Size], mark: Mark) {
  proved require every member in members { member < @marks.size }
  claim @path == old @path and @marks.size == old @marks.size
  claim every member in 0..@marks.size {
    @marks[member] == if members.has(member) { mark } else { (old @marks)[member] }
  }

  claim never panics

  for member in members { @marks[member] = mark }
}
