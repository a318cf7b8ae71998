import random

test "rankings may be empty, short or one-sided" {
  check([])
  check([[]])
  check([[2, 1], [2], []])
}

test "a choice has to be a member" {
  choice = each(-1, 2, Int.min_value(), Int.max_value())
  expect check([[1], [0, choice]]) fails InvalidChoice { member: 1, choice, mistake: :not_a_member }
}

test "nobody may rank themself, or anyone twice" {
  expect check([[1], [0, 1]]) fails InvalidChoice { member: 1, choice: 1, mistake: :themself }
  expect check([[1, 2, 1], [], []]) fails InvalidChoice { member: 0, choice: 1, mistake: :repeated }
}

test "a mistake says whose it is" {
  expect "{InvalidChoice { member: 1, choice: 7, mistake: :not_a_member }}"
    == "1 ranks 7, who isn't in the group"
  expect "{InvalidChoice { member: 1, choice: 1, mistake: :themself }}" == "1 ranks themself"
  expect "{InvalidChoice { member: 1, choice: 2, mistake: :repeated }}"
    == "1 ranks 2 more than once"
}

test "each choice knows the rank that it gives in return" {
  choices = choices_of([[1, 2], [2, 0], [1]])
  expect choices.map(row => row.map(choice => Int(choice.member))) == [[1, 2], [2, 0], [1]]
  expect choices.map(row => row.map(choice => choice.rank_back)) == [[1, unranked], [0, 0], [0]]
}

test "the rank in return is right whether the rankings are short, long or some of each" (
  seed: Int,
) {
  var rng = random.new(seed)
  everyone = List.filled_by(2 * short_size, member => member)
  rankings = everyone.map(member => {
    rng.sample(everyone.filter(other => other != member), rng.below(everyone.size))
  })

  for member, row in choices_of(rankings) {
    expect row == rankings[member].map(other => Choice {
      member: other,
      rank_back: rankings[other].find(member) else unranked,
    })
  }
}
