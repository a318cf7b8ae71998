// The second phase, which eliminates cycles of second choices.
//
// If a member gave up their first choice for their second, they'd displace whoever that one holds.
// Following such displacements leads to a cycle, called a rotation, whose members can all move down
// at once. The one rotation that can't is an odd circle, where the move would empty every
// shortlist.

part of table

type Mark = unvisited | on_path | in_circle

// A chain of members, each of whom would displace the next. What's left of it after a rotation is
// taken off is kept for the next search, since walking it again could take quadratic time.
type Walk { path: List<Size>, marks: List<Mark> }

// Eliminates rotations until everyone has at most one choice left, or is in an odd circle.
pub fn Table.eliminate_rotations(edit self) {
  var walk = Walk { path: [], marks: List.filled(@choices.size, Mark.unvisited) }
  for start in 0..@choices.size {
    while not walk.path.is_empty() or @is_undecided(walk, start) {
      if walk.path.is_empty() { walk.visit(start) }
      @resolve_next_rotation(edit walk)
    }
  }
}

fn Table.is_undecided(self, walk: Walk, member: Size) -> Bool {
  @has_second(member) and walk.marks[member] != :in_circle
}

fn Table.resolve_next_rotation(edit self, edit walk: Walk) {
  rotation = @find_rotation(edit walk)
  if @is_odd_circle(rotation) {
    walk.mark_all(rotation, :in_circle)
  } else {
    walk.mark_all(rotation, :unvisited)
    @eliminate(rotation)
  }

  // If the end of the path has no second choice left, then nor has anyone before it.
  if walk.path.last() is some(end) and not @has_second(end) {
    walk.mark_all(walk.path.take(), :unvisited)
  }
}

// Extends the path until it runs into itself, and takes that cycle off its end.
fn Table.find_rotation(edit self, edit walk: Walk) -> List<Size> {
  loop {
    member = walk.path[walk.path.size - 1]
    @find_second(member)
    displaced = @last_choice(@second_choice(member))
    if walk.marks[displaced] == :on_path {
      start = walk.path.find_last(displaced) else panic("a marked member is on the path")
      return walk.path.split_off(start)
    }

    walk.visit(displaced)
  }
}

// The search needs no limit, since the member whose proposal is held never refuses.
fn Table.find_second(edit self, member: Size) {
  @second[member] = max(@second[member], @first[member] + 1)
  while @is_refused(member, @second[member]) { @second[member] += 1 }
}

// In an odd circle, a member's first choice is in the rotation too, and has that member as their
// second. If that's so for one member of a rotation it's so for all, so testing one is enough.
fn Table.is_odd_circle(self, rotation: [Size]) -> Bool {
  chased = @first_choice(rotation[0])
  rotation.has(chased) and @second_choice(chased) == rotation[0]
}

// Moves each member's proposal down to their second choice, who then prunes everyone worse.
fn Table.eliminate(edit self, rotation: [Size]) {
  for member in rotation {
    choice = @choices[member][@second[member]]
    @first[member] = @second[member]
    @last[choice.member] = choice.rank_back
  }
}

fn Walk.visit(edit self, member: Size) {
  @path.push(member)
  @marks[member] = :on_path
}

fn Walk.mark_all(edit self, members: [Size], mark: Mark) {
  for member in members { @marks[member] = mark }
}
