const four: List<List<Int>> = [[1, 2, 3], [2, 0, 3], [0, 1, 3], [0, 1]]

const ring: List<List<Int>> = [[1, 2], [2, 0], [0, 1]]
const stable_three: List<List<Int>> = [[1, 2], [0, 2], [0, 1]]

test "a volunteer who's a stranger is refused, after any mistake in the rankings" {
  rankings = each(ring, stable_three)
  volunteer = each(-1, 3, Int.min_value(), Int.max_value())
  expect room_list_with_volunteers(rankings, [volunteer]) fails InvalidVolunteer {
    at: 0,
    volunteer,
  }

  expect room_list_with_volunteers(rankings, [1, volunteer, 7]) fails InvalidVolunteer {
    at: 1,
    volunteer,
  }

  expect room_list_with_volunteers([rankings[0] + [0]] + rankings[1..], [
    1,
    volunteer,
  ]) fails InvalidChoice { member: 0, choice: 0, mistake: :themself }
}

test "a refused volunteer is named" {
  expect "{InvalidVolunteer { at: 0, volunteer: 7 }}"
    == "7 can't volunteer, since they aren't in the group"
}

test "a caller without volunteers still has only one type of failure to catch" {
  var mistakes = List<Mistake>()
  _ = room_list([[0]]) catch invalid { mistakes.push(invalid.mistake) }
  expect mistakes == [:themself]
}

test "the check keeps the pairs that it's given, and lists the switches" {
  expect check_pairs(four, [(3, 1), (2, 0)])
    == CheckedList { partners: [2, 3, 0, 1], switches: [(0, 1)] }
  expect check_pairs(four, [(3, 1)])
    == CheckedList { partners: [none, 3, none, 1], switches: [(0, 1), (0, 2), (0, 3), (1, 2)] }
  expect check_pairs([], []) == CheckedList { partners: [], switches: [] }
}

test "the check says which pair is at fault, and why" {
  stranger = each(-1, 4, Int.min_value(), Int.max_value())
  expect check_pairs(four, [(0, stranger)]) fails InvalidPair {
    at: 0,
    pair: (0, stranger),
    mistake: :not_a_member,
  }

  expect check_pairs(four, [(1, 1)]) fails InvalidPair { at: 0, pair: (1, 1), mistake: :themself }

  expect check_pairs(four, [(0, 1), (1, 0)]) fails InvalidPair {
    at: 1,
    pair: (1, 0),
    mistake: :in_two_pairs,
  }

  expect check_pairs(four, [(2, 3)]) fails InvalidPair {
    at: 0,
    pair: (2, 3),
    mistake: :not_accepted,
  }
}

test "a mistake in the rankings comes before one in the pairs" {
  rankings = [four[0] + [0]] + four[1..]
  lists: List<List<(Int, Int)>> = [[(0, 4)], [(1, 1)], [(0, 1), (1, 0)], [(2, 3)]]
  expect check_pairs(rankings, lists[each(0..4)]) fails InvalidChoice {
    member: 0,
    choice: 0,
    mistake: :themself,
  }
}

test "a mistake in the pairs names its pair" {
  expect "{InvalidPair { at: 0, pair: (1, 7), mistake: :not_a_member }}"
    == "1 can't be paired with 7, since one of them isn't in the group"
  expect "{InvalidPair { at: 0, pair: (1, 1), mistake: :themself }}"
    == "1 can't be paired with 1, since they're the same member"
  expect "{InvalidPair { at: 1, pair: (2, 1), mistake: :in_two_pairs }}"
    == "2 can't be paired with 1, since one of them is already in a pair"
  expect "{InvalidPair { at: 0, pair: (1, 2), mistake: :not_accepted }}"
    == "1 can't be paired with 2, since they don't both accept each other"
}
