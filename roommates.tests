// What only the calls by number have to get right, and the failures' own types and messages. The
// cases that hold by name too are in tests/worked/.

const lone_circle: List<List<Int>> = [[1, 2], [2, 0], [0, 1]]
const pair_and_single: List<List<Int>> = [[1, 2], [0, 2], [0, 1]]
const circle_and_outsider: List<List<Int>> = [[1, 2, 3], [2, 0, 3], [0, 1, 3], [0, 1]]

fn each_out_of_range(rankings: [List<Int>]) -> Int {
  each(-1, rankings.size, Int.min_value(), Int.max_value())
}

test "a volunteer whose number is out of range is refused, after any mistake in the rankings" {
  var rankings = each(lone_circle, pair_and_single)
  volunteer = each_out_of_range(rankings)
  expect room_list_with_volunteers(rankings, [volunteer]) fails InvalidVolunteer {
    at: 0,
    volunteer,
  }

  expect room_list_with_volunteers(rankings, [1, volunteer, 7]) fails InvalidVolunteer {
    at: 1,
    volunteer,
  }

  rankings[0].push(0)
  expect room_list_with_volunteers(rankings, [1, volunteer]) fails InvalidChoice {
    member: 0,
    choice: 0,
    mistake: :themself,
  }
}

test "a pair with a number that's out of range is refused" {
  stranger = each_out_of_range(circle_and_outsider)
  expect check_pairs(circle_and_outsider, [(0, stranger)]) fails InvalidPair {
    at: 0,
    pair: (0, stranger),
    mistake: :not_a_member,
  }
}

test "by number, the first mistake in the rankings is reported, even before a stranger" {
  invalid = InvalidChoice { member: 0, choice: 1, mistake: :repeated }
  expect pair_up([[1, 1], [1], [3]]) fails invalid
  expect "{invalid}" == "0 ranks 1 more than once"
}

test "a caller without volunteers has only one type of failure to catch" {
  var mistakes = List<Mistake>()
  _ = room_list([[0]]) catch invalid { mistakes.push(invalid.mistake) }
  expect mistakes == [:themself]
}

test "a refused volunteer is named" {
  expect "{InvalidVolunteer { at: 0, volunteer: 7 }}"
    == "7 can't volunteer, since they aren't in the group"
}

test "a mistake in the pairs names its pair" {
  expect "{InvalidPair { at: 0, pair: (1, 7), mistake: :not_a_member }}"
    == "1 can't be paired with 7, since one of them isn't in the group"
  expect "{InvalidPair { at: 0, pair: (1, 1), mistake: :themself }}"
    == "1 can't be paired with 1, since they're the same member"
  expect "{InvalidPair { at: 1, pair: (2, 1), mistake: :in_two_pairs }}"
    == "2 can't be paired with 1, since one of them is already in a pair"
  expect "{InvalidPair { at: 0, pair: (1, 2), mistake: :not_accepted }}"
    == "1 can't be paired with 2, since they don't both accept each other"
}
