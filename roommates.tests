const four: List<List<Int>> = [[1, 2, 3], [2, 0, 3], [0, 1, 3], [0, 1]]

const ring: List<List<Int>> = [[1, 2], [2, 0], [0, 1]]
const stable_three: List<List<Int>> = [[1, 2], [0, 2], [0, 1]]

test "a circle's volunteer stays alone, in place of its last member" {
  expect room_list_with_volunteers(ring, []) == RoomList {
    partners: [1, 0, none],
    circles: [[0, 1, 2]],
    stepped_out: [2],
    switches: [(1, 2)],
  }

  expect room_list_with_volunteers(ring, [1]) == RoomList {
    partners: [2, none, 0],
    circles: [[0, 1, 2]],
    stepped_out: [1],
    switches: [(0, 1)],
  }
}

test "of several volunteers it's the first, and a repeat counts at its first place" {
  expect room_list_with_volunteers(ring, [1, 0, 1]) == room_list_with_volunteers(ring, [1])
  expect room_list_with_volunteers(ring, [0, 1]) == RoomList {
    partners: [none, 2, 1],
    circles: [[0, 1, 2]],
    stepped_out: [0],
    switches: [(0, 2)],
  }
}

test "a circle pairs off from just after its volunteer" {
  expect room_list_with_volunteers([[1, 4], [2, 0], [3, 1], [4, 2], [0, 3]], [3, 1]) == RoomList {
    partners: [4, 2, 1, none, 0],
    circles: [[0, 1, 2, 3, 4]],
    stepped_out: [3],
    switches: [(2, 3)],
  }
}

test "an offer is still taken if either of its sides is in need" {
  expect room_list_with_volunteers(four, [each(2, 3)]) == RoomList {
    partners: [3, 2, 1, 0],
    circles: [[0, 1, 2]],
    stepped_out: [0],
    switches: [(0, 2)],
  }
}

const two_rings: List<List<Int>> = [[1, 2, 6], [2, 0], [0, 1], [4, 5, 6], [5, 3], [3, 4], [0, 3]]

test "an offer with both sides in need comes before a cheaper one" {
  expect room_list_with_volunteers(two_rings, []).partners == [6, 2, 1, 4, 3, none, 0]
  expect room_list_with_volunteers(two_rings, [1]) == RoomList {
    partners: [2, none, 0, 6, 5, 4, 3],
    circles: [[0, 1, 2], [3, 4, 5]],
    stepped_out: [1, 3],
    switches: [(0, 1), (3, 5)],
  }

  expect room_list_with_volunteers([[1, 2, 3], [2, 0, 4], [0, 1], [0], [0, 1]], [3]) == RoomList {
    partners: [2, 4, 0, none, 1],
    circles: [[0, 1, 2]],
    stepped_out: [1],
    switches: [(0, 1)],
  }
}

test "within a lot, the cheaper offer is taken" {
  expect room_list_with_volunteers(two_rings, [4, 1]) == RoomList {
    partners: [6, 2, 1, 5, none, 3, 0],
    circles: [[0, 1, 2], [3, 4, 5]],
    stepped_out: [0, 4],
    switches: [(0, 2), (3, 4)],
  }
}

test "an offer with neither side in need isn't taken" {
  expect room_list_with_volunteers(four, [2, 3, 0]) == RoomList {
    partners: [1, 0, none, none],
    circles: [[0, 1, 2]],
    stepped_out: [2],
    switches: [(1, 2)],
  }
}

test "but two volunteers who accept each other aren't both left alone" {
  // It's the volunteer who's paired with 3, though 0's offer is cheaper.
  expect room_list_with_volunteers(four, [1, 3]) == RoomList {
    partners: [2, 3, 0, 1],
    circles: [[0, 1, 2]],
    stepped_out: [1],
    switches: [(0, 1)],
  }

  // Their offer comes after one that spares someone, though it's cheaper.
  expect room_list_with_volunteers(two_rings, [0, 6]).partners == [none, 2, 1, 6, 5, 4, 3]
}

// There are two circles, and 6 and 7 are unpaired. Only 0 accepts 6, and only 3 accepts 7.
const eight: List<List<Int>> = [
  [1, 2, 6],
  [2, 0, 3],
  [0, 1],
  [4, 5, 1, 7],
  [5, 3],
  [3, 4],
  [0],
  [0, 3],
]

test "offers go by cost alone if that leaves fewer alone who didn't volunteer" {
  expect room_list_with_volunteers(eight, [6]) == RoomList {
    partners: [6, 2, 1, 7, 5, 4, 0, 3],
    circles: [[0, 1, 2], [3, 4, 5]],
    stepped_out: [0, 3],
    switches: [(0, 2), (3, 5)],
  }

  expect room_list_with_volunteers(eight, [6]) == room_list(eight)
}

test "a circle that then takes no offer still leaves its volunteer alone" {
  rankings = eight + [[9, 10], [10, 8], [8, 9]]
  expect room_list_with_volunteers(rankings, [6, 9]) == RoomList {
    partners: [6, 2, 1, 7, 5, 4, 0, 3, 10, none, 8],
    circles: [[0, 1, 2], [3, 4, 5], [8, 9, 10]],
    stepped_out: [0, 3, 9],
    switches: [(0, 2), (3, 5), (8, 9)],
  }

  expect room_list(rankings).partners == [6, 2, 1, 7, 5, 4, 0, 3, 9, 8, none]
}

test "offers go by need if that spares as many, though more volunteers are alone" {
  expect room_list_with_volunteers(eight, [6, 7]) == RoomList {
    partners: [2, 3, 0, 1, 5, 4, none, none],
    circles: [[0, 1, 2], [3, 4, 5]],
    stepped_out: [1, 3],
    switches: [(0, 1), (3, 5)],
  }
}

test "offers go by need if that spares more" {
  var rankings = copy eight[..7]
  rankings[3] = [4, 5, 1]
  expect room_list_with_volunteers(rankings, [6]) == RoomList {
    partners: [2, 3, 0, 1, 5, 4, none],
    circles: [[0, 1, 2], [3, 4, 5]],
    stepped_out: [1, 3],
    switches: [(0, 1), (3, 5)],
  }
}

test "one more volunteer can leave more alone than the first did, but not than with none" {
  rankings: List<List<Int>> = [[1, 2], [2, 0, 7], [0, 1, 6], [4, 5], [5, 3, 7], [3, 4], [2], [1, 4]]
  expect room_list(rankings).partners == [2, 7, 0, 4, 3, none, none, 1]
  expect room_list_with_volunteers(rankings, [1]).partners == [1, 0, 6, 5, 7, 3, 2, 4]
  expect room_list_with_volunteers(rankings, [1, 5]).partners == [2, 7, 0, 4, 3, none, none, 1]
}

test "a volunteer doesn't change a stable pairing" {
  expect room_list_with_volunteers(stable_three, [0])
    == RoomList { partners: [1, 0, none], circles: [], stepped_out: [], switches: [] }
}

test "a volunteer who's a stranger is refused, after any mistake in the rankings" {
  rankings = each(ring, stable_three)
  volunteer = each(-1, 3, Int.min_value(), Int.max_value())
  expect room_list_with_volunteers(rankings, [volunteer]) fails InvalidVolunteer {
    at: 0,
    volunteer,
  }

  expect room_list_with_volunteers(rankings, [1, volunteer, 7]) fails InvalidVolunteer {
    at: 1,
    volunteer,
  }

  expect room_list_with_volunteers([rankings[0] + [0]] + rankings[1..], [
    1,
    volunteer,
  ]) fails InvalidChoice { member: 0, choice: 0, mistake: :themself }
}

test "a refused volunteer is named" {
  expect "{InvalidVolunteer { at: 0, volunteer: 7 }}"
    == "7 can't volunteer, since they aren't in the group"
}

test "a caller without volunteers still has only one type of failure to catch" {
  var mistakes = List<Mistake>()
  _ = room_list([[0]]) catch invalid { mistakes.push(invalid.mistake) }
  expect mistakes == [:themself]
}

test "the check keeps the pairs that it's given, and lists the switches" {
  expect check_pairs(four, [(3, 1), (2, 0)])
    == CheckedList { partners: [2, 3, 0, 1], switches: [(0, 1)] }
  expect check_pairs(four, [(3, 1)])
    == CheckedList { partners: [none, 3, none, 1], switches: [(0, 1), (0, 2), (0, 3), (1, 2)] }
  expect check_pairs([], []) == CheckedList { partners: [], switches: [] }
}

test "the check says which pair is at fault, and why" {
  stranger = each(-1, 4, Int.min_value(), Int.max_value())
  expect check_pairs(four, [(0, stranger)]) fails InvalidPair {
    at: 0,
    pair: (0, stranger),
    mistake: :not_a_member,
  }

  expect check_pairs(four, [(1, 1)]) fails InvalidPair { at: 0, pair: (1, 1), mistake: :themself }

  expect check_pairs(four, [(0, 1), (1, 0)]) fails InvalidPair {
    at: 1,
    pair: (1, 0),
    mistake: :in_two_pairs,
  }

  expect check_pairs(four, [(2, 3)]) fails InvalidPair {
    at: 0,
    pair: (2, 3),
    mistake: :not_accepted,
  }
}

test "a mistake in the rankings comes before one in the pairs" {
  rankings = [four[0] + [0]] + four[1..]
  lists: List<List<(Int, Int)>> = [[(0, 4)], [(1, 1)], [(0, 1), (1, 0)], [(2, 3)]]
  expect check_pairs(rankings, lists[each(0..4)]) fails InvalidChoice {
    member: 0,
    choice: 0,
    mistake: :themself,
  }
}

test "a mistake in the pairs names its pair" {
  expect "{InvalidPair { at: 0, pair: (1, 7), mistake: :not_a_member }}"
    == "1 can't be paired with 7, since one of them isn't in the group"
  expect "{InvalidPair { at: 0, pair: (1, 1), mistake: :themself }}"
    == "1 can't be paired with 1, since they're the same member"
  expect "{InvalidPair { at: 1, pair: (2, 1), mistake: :in_two_pairs }}"
    == "2 can't be paired with 1, since one of them is already in a pair"
  expect "{InvalidPair { at: 0, pair: (1, 2), mistake: :not_accepted }}"
    == "1 can't be paired with 2, since they don't both accept each other"
}
