// Irving's table, which has a shortlist of the partners that each member could still end up with.
//
// Nothing is ever removed from a list. A member prunes theirs by moving `last` up, and whoever was
// cut off finds that out on reaching the entry. So all the markers only move one way, and the whole
// algorithm takes time in proportion to the size of the rankings.

part rotations, proofs/rotations, proofs/table

import ./group { Choice, unranked }
import ./proofs/partitions { chaser_of, is_stable_partition }
import ./proofs/permutations
import ../rules { is_well_formed, rank_in }

// How many members ahead in a queue `prefetch_rankings` fetches a ranking's place, and then its
// first choice. A fetch takes as long as several members' work, and the second needs the first's
// answer, so each gets the same head start.
const far_ahead = 2 * near_ahead
const near_ahead = 8

// Each marker is a rank in that member's own ranking.
type Table {
  choices: List<List<Choice>>,
  // Whom the member has proposed to. It's past the end if everyone has refused them.
  first: List<Size>,
  // How far the search for a second choice has got. Everyone between `first` and it has refused.
  second: List<Size>,
  // Whose proposal the member holds. It's past the end if they hold none.
  last: List<Size>,
  // These copy the choice at `second` and the member at `last`. Each step of the walk needs both,
  // and in a large group, reading them from the rankings would double its waits for memory.
  at_second: List<Choice>,
  at_last: List<Size>,
  // The likely second choice of whomever the member holds, which is where the walk goes from them.
  // It's only used to prefetch, so a stale one can't change an answer.
  leads_to: List<Size>,
}
  claim @first.size == @choices.size
    and @second.size == @choices.size
    and @last.size == @choices.size
    and @leads_to.size == @choices.size
  claim is_mirrored(@choices)
  claim copies_seconds(@at_second, @choices, @second) and copies_lasts(@at_last, @choices, @last)

// Runs both phases, and returns whom each member ends up chasing: their first choice that's left,
// or themself if everyone has refused them.
pub fn final_chases(rankings: [List<Int>]) -> List<Int> {
  proved require is_well_formed(rankings)
  claim is_stable_partition(rankings, result)
  claim never panics
  claim terminates

  choices = group.choices_of(rankings)
  var table = after_proposals(choices)
  table.eliminate_rotations()

  chases = List.filled_by(rankings.size, member => {
    if table.has_first(member) { Int(table.first_choice(member)) } else { member }
  })

  proof table_is_stable_partition(rankings, table, chases)
  chases
}

// Runs the first phase. Each member proposes down their ranking, and each holds on to the best
// proposal that they've had, until everyone is held or has nobody left to ask.
fn after_proposals(take choices: List<List<Choice>>) -> Table {
  proved require is_mirrored(choices)
  claim result.choices == old choices and result.is_settled()
  claim never panics
  claim terminates

  // Everyone starts at the top of their ranking, and holds no proposal.
  size = choices.size
  top_ranks = List.filled(size, Size(0))
  last: List<Size> = choices.map(ranking => ranking.size)

  // There's nothing to copy yet, and no answer depends on a copy until it's been made.
  placeholder = Choice { member: 0, rank_back: unranked }
  var table = Table {
    choices,
    first: top_ranks,
    second: top_ranks,
    last,
    at_second: List.filled(size, placeholder),
    at_last: List.filled(size, placeholder.member),
    leads_to: List.filled(size, placeholder.member),
  }

  // The order of the proposals doesn't change the result. Someone who's displaced goes to the back,
  // so that their ranking can be fetched while others propose.
  var waiting = Deque.of(List.filled_by(size, member => Size(member)))
  while not waiting.is_empty() {
    invariant table.choices == old choices and table.is_valid() and table.awaits(waiting.items())
    decreases table.last.sum() + waiting.size

    table.prefetch_rankings(waiting.get(far_ahead), waiting.get(near_ahead))
    member = waiting.pop_front() else panic("someone is waiting")
    if table.propose(member) is some(displaced) { waiting.push_back(displaced) }
  }

  proof proposers_hold_proposals(table)
  table
}

// Fetches where the ranking is of a member who'll be needed later, and the first choice of one
// who'll be needed sooner.
fn Table.prefetch_rankings(self, later: Size?, sooner: Size?) {
  if later is some(member) {
    @choices.prefetch(member)
    @first.prefetch(member)
  }

  if sooner is some(member) { @choices[member].prefetch(@first[member]) }
}

// Has a member propose to their best choice who doesn't refuse. Returns whoever that displaces.
fn Table.propose(edit self, member: Size) -> Size? {
  proved require @is_valid() and @has_member(member) and not @is_held(member)
  claim @is_valid() and @choices == old @choices
  claim @is_held(member) or not @has_first(member)
  claim if result is some(displaced) {
    @has_member(displaced)
      and (old self).is_held(displaced)
      and not @is_held(displaced)
      and @last.sum() < (old @last).sum()
  }

  claim @last.sum() <= (old @last).sum()
  claim every other in 0..@choices.size {
    other == member
      or (@first[other] == (old @first)[other]
        and (result == other or @is_held(other) == (old self).is_held(other)))
  }

  claim never panics
  claim terminates

  while @has_first(member) and @is_refused(member, @first[member]) {
    invariant @is_valid() and not @is_held(member)
    decreases @choices[member].size - @first[member]

    @first[member] += 1
  }

  if not @has_first(member) { return none }

  choice = @choices[member][@first[member]]
  displaced = if @holds_proposal(choice.member) { some(@at_last[choice.member]) } else { none }
  @last[choice.member] = choice.rank_back
  @at_last[choice.member] = member
  displaced
}

// Whether a member's choice at this rank holds someone better, or never ranked them.
fn Table.is_refused(self, member: Size, rank: Size) -> Bool {
  choice = @choices[member][rank]
  choice.rank_back > @last[choice.member]
}

// It's `is_refused` at `second`, read from the copy. The two share no helper, since an importer
// then fails to prove that the claims which call `is_refused` return.
fn Table.is_second_refused(self, member: Size) -> Bool {
  choice = @at_second[member]
  choice.rank_back > @last[choice.member]
}

fn Table.has_first(self, member: Size) -> Bool { @first[member] < @choices[member].size }

fn Table.holds_proposal(self, member: Size) -> Bool { @last[member] < @choices[member].size }

fn Table.has_second(self, member: Size) -> Bool { @first[member] < @last[member] }

fn Table.first_choice(self, member: Size) -> Size { @choices[member][@first[member]].member }

fn Table.second_choice(self, member: Size) -> Size { @choices[member][@second[member]].member }
