// Checks a group's rankings, and indexes them so that the algorithm never has to search one.

pub type Mistake = not_a_member | themself | repeated

// A choice that can't be in a ranking. `member` is whose ranking it's in.
pub data InvalidChoice<Member: Owned> { member: Member, choice: Member, mistake: Mistake }

InvalidChoice<Member: Owned + Shown> is Shown {
  fn text(self) -> Text {
    match @mistake {
      :not_a_member => "{@member} ranks {@choice}, who isn't in the group"
      :themself => "{@member} ranks themself"
      :repeated => "{@member} ranks {@choice} more than once"
    }
  }
}

// A rank is a position in a ranking, so 0 is the best. This one is worse than any real one.
pub const unranked: Size = 1 << 56

// An entry in someone's ranking. `rank_back` is the rank that `member` gives them in return.
pub data Choice { member: Size, rank_back: Size }

// Says that `member` has put someone at `rank`.
data Mention { member: Size, rank: Size }

// Fails with the first mistake in the rankings, if there is one.
pub fn check(rankings: [List<Int>]) fails InvalidChoice<Int> {
  var last_ranked_by = List.filled(rankings.size, -1)
  for member, ranking in rankings {
    for choice in ranking {
      if not 0 <= choice < rankings.size {
        fail InvalidChoice { member, choice, mistake: :not_a_member }
      }

      if choice == member { fail InvalidChoice { member, choice, mistake: :themself } }
      if last_ranked_by[choice] == member {
        fail InvalidChoice { member, choice, mistake: :repeated }
      }

      last_ranked_by[choice] = member
    }
  }
}

// Returns each member's choices, best first. The rankings have to have passed `check`.
pub fn choices_of(rankings: [List<Int>]) -> List<List<Choice>> {
  mentions = mentions_of(rankings)

  // This holds the rank that each member gives to the one whose turn it is. It's cleared by
  // mention and not as a whole, so that a large group with short rankings takes linear time.
  var rank_from = List.filled(rankings.size, unranked)
  var choices = List<List<Choice>>()
  for member, ranking in rankings {
    for mention in mentions[member] { rank_from[mention.member] = mention.rank }
    choices.push(ranking.map(other => Choice { member: other, rank_back: rank_from[other] }))
    for mention in mentions[member] { rank_from[mention.member] = unranked }
  }

  choices
}

// Lists, for each member, the places where others have ranked them.
fn mentions_of(rankings: [List<Int>]) -> List<List<Mention>> {
  var mentions = List.filled(rankings.size, List<Mention>())
  for member, ranking in rankings {
    for rank, other in ranking { mentions[other].push(Mention { member, rank }) }
  }

  mentions
}
