// Checks a group's rankings, and indexes them so that the algorithm never has to search one.

import ../roommates { InvalidChoice }
import ../rules { has_mistake, is_well_formed }

// A rank is a position in a ranking, so 0 is the best. This one is worse than any real one.
pub const unranked: Size = 1 << 56

// An entry in someone's ranking. `rank_back` is the rank that `member` gives them in return.
pub data Choice { member: Size, rank_back: Size }

// A ranking of up to this many choices is *short*. It's quicker to search than to list the mentions
// of.
const short_size = 16

// How many turns ahead `prefetch_ahead` fetches a ranking's place, and then its choices. Each has
// to arrive before it's read, so the first is twice the second. They're smaller than the table's
// distances, since one turn here fetches up to `short_size` rankings.
const far_ahead = 2 * near_ahead
const near_ahead = 2

// Says that `member`, whose ranking is long, has put someone at `rank`.
data Mention { member: Size, rank: Size }

// Fails with the first mistake in the rankings, if there is one.
pub fn check(rankings: [List<Int>]) fails InvalidChoice<Int> {
  claim succeeds == is_well_formed(rankings)
  claim if fails invalid { has_mistake(rankings, invalid) }
  claim never panics

  var last_ranked_by = List.filled(rankings.size, -1)
  for member, ranking in rankings {
    for at, choice in ranking {
      invariant every other, ranker in last_ranked_by {
        ranker <= member and (ranker == member) == ranking[..at].has(other)
      }

      if not 0 <= choice < rankings.size {
        fail InvalidChoice { member, choice, mistake: :not_a_member }
      }

      if choice == member { fail InvalidChoice { member, choice, mistake: :themself } }
      if last_ranked_by[choice] == member {
        fail InvalidChoice { member, choice, mistake: :repeated }
      }

      last_ranked_by[choice] = member
    }
  }
}

// Returns each member's choices, best first. The rankings have to have passed `check`.
//
// Searching a long ranking for each member in it would take quadratic time. So what the long ones
// say of a member is noted when that member's turn comes, and only the short ones are searched.
pub fn choices_of(rankings: [List<Int>]) -> List<List<Choice>> {
  proved require is_well_formed(rankings)
  claim is_index_of(result, rankings)
  claim never panics

  mentions = mentions_in_long_rankings(rankings)

  // This holds the rank that each long ranking gives to the member whose turn it is.
  var noted = List.filled(rankings.size, unranked)
  var choices = List<List<Choice>>()
  for member, ranking in rankings {
    invariant choices.size == member and noted.size == rankings.size
    invariant every rank in noted { rank == unranked }

    note(mentions[member], edit noted)

    // Without this step the search is long, and an importer has to make it afresh.
    prove every ranker, rank in noted {
      if rank == unranked {
        rankings[ranker].size <= short_size or not rankings[ranker].has(member)
      } else {
        rank < rankings[ranker].size and rankings[ranker][rank] == member
      }
    }

    prefetch_ahead(rankings, member)
    choices.push(ranking.map(other => {
      Choice { member: other, rank_back: rank_given(rankings, noted, other, member) }
    }))

    erase(mentions[member], edit noted)
  }

  choices
}

// Returns the rank that `ranker` gives `member`. It looks at the notes first, since a rank that's
// there saves reading the ranking at all.
fn rank_given(rankings: [List<Int>], noted: [Size], ranker: Int, member: Int) -> Size {
  if noted[ranker] != unranked { return noted[ranker] }
  if rankings[ranker].size > short_size { return unranked }
  rankings[ranker].find(member) else unranked
}

fn note(mentions: [Mention], edit noted: [Size]) {
  proved require every mention in mentions { mention.member < noted.size }
  claim every ranker, rank in noted {
    mentions.has(Mention { member: ranker, rank })
      or (rank == (old noted)[ranker] and not is_among(mentions, ranker))
  }

  claim never panics

  for mention in mentions { noted[mention.member] = mention.rank }
}

// It goes by mention and doesn't clear the whole list, so that a large group takes linear time.
fn erase(mentions: [Mention], edit noted: [Size]) {
  proved require every mention in mentions { mention.member < noted.size }
  claim every ranker, rank in noted {
    rank == if is_among(mentions, ranker) { unranked } else { (old noted)[ranker] }
  }

  claim never panics

  for mention in mentions { noted[mention.member] = unranked }
}

// Fetches the rankings that are about to be searched. That takes two reads, since a ranking's
// choices can't be fetched until its place in memory has been.
fn prefetch_ahead(rankings: [List<Int>], member: Int) {
  proved require is_well_formed(rankings) and 0 <= member < rankings.size
  claim never panics

  if member + far_ahead >= rankings.size { return }
  for other in rankings[member + far_ahead].first_items(short_size) { rankings.prefetch(other) }
  for other in rankings[member + near_ahead].first_items(short_size) {
    rankings[other].prefetch(0)
    rankings[other].prefetch(rankings[other].size - 1)
  }
}

// Lists, for each member, where the long rankings have put them.
fn mentions_in_long_rankings(rankings: [List<Int>]) -> List<List<Mention>> {
  proved require is_well_formed(rankings)
  claim result.size == rankings.size and are_real(result, rankings)
  claim every member, ranking in rankings {
    ranking.size <= short_size
      or every rank, other in ranking { result[other].has(Mention { member, rank }) }
  }

  claim never panics

  var mentions = List.filled(rankings.size, List<Mention>())
  for member, ranking in rankings {
    if ranking.size <= short_size { continue }
    for rank, other in ranking {
      invariant every at in 0..rank { mentions[ranking[at]].has(Mention { member, rank: at }) }

      mentions[other].push(Mention { member, rank })
    }
  }

  mentions
}

spec fn is_among(mentions: [Mention], ranker: Int) -> Bool {
  any mention in mentions { mention.member == ranker }
}

spec fn are_real(mentions: [List<Mention>], rankings: [List<Int>]) -> Bool {
  every member, list in mentions {
    every mention in list {
      mention.member < rankings.size
        and mention.rank < rankings[mention.member].size
        and rankings[mention.member][mention.rank] == member
    }
  }
}

// The choices are the rankings' own, and each `rank_back` is right.
pub spec fn is_index_of(choices: [List<Choice>], rankings: [List<Int>]) -> Bool {
  choices.size == rankings.size
    and every member, row in choices { is_row_of(row, rankings, member) }
}

spec fn is_row_of(row: [Choice], rankings: [List<Int>], member: Int) -> Bool {
  require 0 <= member < rankings.size

  row.size == rankings[member].size and every rank, choice in row {
    choice.member == rankings[member][rank]
      and choice.member < rankings.size
      and if choice.rank_back == unranked {
        not rankings[choice.member].has(member)
      } else {
        choice.rank_back < rankings[choice.member].size
          and rankings[choice.member][choice.rank_back] == member
      }
  }
}
