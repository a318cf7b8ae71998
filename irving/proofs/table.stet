// What stays true of the table, and why everyone who proposes ends up holding a proposal.

part of table

// A member's choices are all different. If one ranks them back, the two entries point at each
// other.
spec fn is_mirrored(choices: [List<Choice>]) -> Bool {
  every member in 0..choices.size {
    every rank in 0..choices[member].size {
      choice = choices[member][rank]
      choice.member < choices.size
        and choice.member != member
        and (every earlier in 0..rank { choices[member][earlier].member != choice.member })
        and (choice.rank_back == unranked
          or (choice.rank_back < choices[choice.member].size
            and choices[choice.member][choice.rank_back].member == member
            and choices[choice.member][choice.rank_back].rank_back == rank))
    }
  }
}

// A search for a second choice that's still at 0 hasn't begun, and has nothing to copy.
spec fn copies_seconds(copies: [Choice], choices: [List<Choice>], second: [Size]) -> Bool {
  opaque

  copies.size == choices.size and second.size == choices.size and every member, rank in second {
    if 0 < rank < choices[member].size { copies[member] == choices[member][rank] }
  }
}

spec fn copies_lasts(copies: [Size], choices: [List<Choice>], last: [Size]) -> Bool {
  opaque

  copies.size == choices.size and last.size == choices.size and every member, rank in last {
    if rank < choices[member].size { copies[member] == choices[member][rank].member }
  }
}

spec fn Table.last_choice(self, member: Int) -> Size {
  require @has_member(member) and @holds_proposal(member)

  @choices[member][@last[member]].member
}

spec fn Table.has_member(self, member: Int) -> Bool { 0 <= member < @choices.size }

// A member has only passed over choices who refuse them, and any proposal that they hold is from
// someone who has them first. This holds at every step of the proposals, and between rotations.
spec fn Table.is_valid(self) -> Bool {
  every member in 0..@choices.size {
    @first[member] <= @last[member] <= @choices[member].size
      and (every rank in 0..@first[member] { @is_refused(member, rank) })
      and (every rank in @first[member] + 1..min(@second[member], @choices[member].size) {
        @is_refused(member, rank)
      })
      and if @holds_proposal(member) {
        held = @choices[member][@last[member]]
        @first[held.member] == held.rank_back and held.rank_back < @choices[held.member].size
      }
  }
}

// A member's proposal is being held.
spec fn Table.is_held(self, member: Int) -> Bool {
  require @has_member(member)

  @has_first(member) and @last[@first_choice(member)] == @choices[member][@first[member]].rank_back
}

// These members have yet to propose, or to do so again. Anyone else is held, or has nobody to ask.
spec fn Table.awaits(self, waiting: [Size]) -> Bool {
  waiting.all_distinct(member => member)
    and (every member in waiting { @has_member(member) and not @is_held(member) })
    and every member in 0..@choices.size {
      waiting.has(member) or @is_held(member) or not @has_first(member)
    }
}

// Everyone either has a proposal held and holds one, or has been refused by all their choices.
spec fn Table.is_settled(self) -> Bool {
  @is_valid() and every member in 0..@choices.size {
    if @has_first(member) { @is_held(member) and @holds_proposal(member) }
  }
}

// Whoever holds a proposal has made one, and no two proposals are held by the same member. So there
// are just enough to go round.
proof fn proposers_hold_proposals(table: Table) {
  require table.is_valid()
  require every member in 0..table.choices.size {
    if table.has_first(member) { table.is_held(member) }
  }

  claim table.is_settled()

  everyone = range_list(0, table.choices.size)
  permutations.one_to_one_is_onto(
    everyone.map(member => table.has_first(member)),
    everyone.map(member => if table.has_first(member) {
      Int(table.first_choice(member))
    } else {
      member
    }),
  )
}

spec fn Table.chased_by(self, member: Int) -> Int {
  require @has_member(member)

  if @has_first(member) { Int(@first_choice(member)) } else { member }
}

// Two members who preferred each other to their chasers would still be on each other's shortlists,
// and above the last place. That only leaves the first, but a first choice has its proposer last.
proof fn table_is_stable_partition(rankings: [List<Int>], table: Table, chases: [Int]) {
  require is_well_formed(rankings) and group.is_index_of(table.choices, rankings)
  require table.is_settled() and chases.size == rankings.size
  require every member in 0..chases.size { chases[member] == table.chased_by(member) }
  require every member in 0..chases.size { table.has_two_at_most(member) }
  claim is_stable_partition(rankings, chases)

  prove every member in 0..chases.size {
    chaser_of(chases, member)
        == (if table.has_first(member) { Int(table.last_choice(member)) } else { member })
      and rank_in(rankings[member], chases[member]) == table.first[member]
      and rank_in(rankings[member], chaser_of(chases, member)) == table.last[member]
  }
}
