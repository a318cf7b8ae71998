import random
import ./tests/worked/groups { group }

test "pairs come in the order of the members" {
  expect pair_up(group(["Di Ann Bo", "Cy Bo", "Eve Ann", "Bo Di Cy", "Ann Di Eve"]))
    == :stable(Pairing { pairs: [("Di", "Ann"), ("Cy", "Bo")], unpaired: ["Eve"] })
}

// With so few names, strangers and repeats are common.
type Student = ann | bo | cy | di

test "any rankings at all get an answer, unless one of them has a mistake" (
  entries: [(Student, List<Student>)],
) {
  rankings = Map.of(entries, entry => entry)
  var mistakes = List<InvalidChoice<Student>>()
  for member, ranking in rankings {
    for at, choice in ranking {
      if not rankings.has(choice) {
        mistakes.push(InvalidChoice { member, choice, mistake: :not_a_member })
      }

      if choice == member {
        mistakes.push(InvalidChoice { member, choice, mistake: :themself })
      }

      if ranking[..at].has(choice) {
        mistakes.push(InvalidChoice { member, choice, mistake: :repeated })
      }
    }
  }

  _ = pair_up(rankings) catch invalid {
    expect mistakes.has(invalid)
    return
  }

  expect mistakes.is_empty()
}

fn four() -> Map<Text, List<Text>> {
  group(["Ann Bo Cy Di", "Bo Cy Ann Di", "Cy Ann Bo Di", "Di Ann Bo"])
}

fn ring() -> Map<Text, List<Text>> { group(["Ann Bo Cy", "Bo Cy Ann", "Cy Ann Bo"]) }

fn stable_three() -> Map<Text, List<Text>> { group(["Ann Bo Cy", "Bo Ann Cy", "Cy Ann Bo"]) }

fn two_rings() -> Map<Text, List<Text>> {
  group([
    "Ann Bo Cy Gus", "Bo Cy Ann", "Cy Ann Bo", "Di Ed Flo Gus", "Ed Flo Di", "Flo Di Ed",
    "Gus Ann Di",
  ])
}

test "a circle's volunteer stays alone, in place of its last member" {
  expect room_list_with_volunteers(ring(), []).stepped_out == ["Cy"]
  expect room_list_with_volunteers(ring(), ["Bo"]) == RoomList {
    pairs: [("Ann", "Cy")],
    alone: ["Bo"],
    circles: [["Ann", "Bo", "Cy"]],
    stepped_out: ["Bo"],
    switches: [("Ann", "Bo")],
  }
}

test "of several volunteers it's the first, and a repeat counts at its first place" {
  expect room_list_with_volunteers(ring(), ["Bo", "Ann", "Bo"])
    == room_list_with_volunteers(ring(), ["Bo"])
  expect room_list_with_volunteers(ring(), ["Ann", "Bo"]) == RoomList {
    pairs: [("Bo", "Cy")],
    alone: ["Ann"],
    circles: [["Ann", "Bo", "Cy"]],
    stepped_out: ["Ann"],
    switches: [("Ann", "Cy")],
  }
}

test "a circle pairs off from just after its volunteer" {
  rankings = group(["Ann Bo Ed", "Bo Cy Ann", "Cy Di Bo", "Di Ed Cy", "Ed Ann Di"])
  expect room_list_with_volunteers(rankings, ["Di", "Bo"]) == RoomList {
    pairs: [("Ann", "Ed"), ("Bo", "Cy")],
    alone: ["Di"],
    circles: [["Ann", "Bo", "Cy", "Di", "Ed"]],
    stepped_out: ["Di"],
    switches: [("Cy", "Di")],
  }
}

test "an offer is still taken if either of its sides is in need" {
  expect room_list_with_volunteers(four(), [each("Cy", "Di")]) == RoomList {
    pairs: [("Ann", "Di"), ("Bo", "Cy")],
    alone: [],
    circles: [["Ann", "Bo", "Cy"]],
    stepped_out: ["Ann"],
    switches: [("Ann", "Cy")],
  }
}

test "an offer with both sides in need comes before a cheaper one" {
  expect room_list_with_volunteers(two_rings(), []).alone == ["Flo"]
  expect room_list_with_volunteers(two_rings(), ["Bo"]) == RoomList {
    pairs: [("Ann", "Cy"), ("Di", "Gus"), ("Ed", "Flo")],
    alone: ["Bo"],
    circles: [["Ann", "Bo", "Cy"], ["Di", "Ed", "Flo"]],
    stepped_out: ["Bo", "Di"],
    switches: [("Ann", "Bo"), ("Di", "Flo")],
  }

  rankings = group(["Ann Bo Cy Di", "Bo Cy Ann Ed", "Cy Ann Bo", "Di Ann", "Ed Ann Bo"])
  expect room_list_with_volunteers(rankings, ["Di"]) == RoomList {
    pairs: [("Ann", "Cy"), ("Bo", "Ed")],
    alone: ["Di"],
    circles: [["Ann", "Bo", "Cy"]],
    stepped_out: ["Bo"],
    switches: [("Ann", "Bo")],
  }
}

test "within a lot, the cheaper offer is taken" {
  expect room_list_with_volunteers(two_rings(), ["Ed", "Bo"]) == RoomList {
    pairs: [("Ann", "Gus"), ("Bo", "Cy"), ("Di", "Flo")],
    alone: ["Ed"],
    circles: [["Ann", "Bo", "Cy"], ["Di", "Ed", "Flo"]],
    stepped_out: ["Ann", "Ed"],
    switches: [("Ann", "Cy"), ("Di", "Ed")],
  }
}

test "with neither side in need, two are only paired if they'd both be alone" {
  expect room_list_with_volunteers(four(), ["Cy", "Di"]).alone == ["Cy", "Di"]
  expect room_list_with_volunteers(four(), ["Ann", "Di"]).pairs == [("Ann", "Di"), ("Bo", "Cy")]
}

fn eight() -> Map<Text, List<Text>> {
  group([
    "Ann Bo Cy Gus", "Bo Cy Ann Di", "Cy Ann Bo", "Di Ed Flo Bo Hal", "Ed Flo Di", "Flo Di Ed",
    "Gus Ann", "Hal Ann Di",
  ])
}

test "offers go by cost alone if that leaves fewer alone who didn't volunteer" {
  expect room_list_with_volunteers(eight(), ["Gus"]) == RoomList {
    pairs: [("Ann", "Gus"), ("Bo", "Cy"), ("Di", "Hal"), ("Ed", "Flo")],
    alone: [],
    circles: [["Ann", "Bo", "Cy"], ["Di", "Ed", "Flo"]],
    stepped_out: ["Ann", "Di"],
    switches: [("Ann", "Cy"), ("Di", "Flo")],
  }

  expect room_list_with_volunteers(eight(), ["Gus"]) == room_list(eight())
}

test "a circle that then takes no offer still leaves its volunteer alone" {
  var rankings = eight()
  for member, ranking in group(["Ivy Jo Kit", "Jo Kit Ivy", "Kit Ivy Jo"]) {
    rankings[member] = ranking
  }

  expect room_list_with_volunteers(rankings, ["Gus", "Jo"]) == RoomList {
    pairs: [("Ann", "Gus"), ("Bo", "Cy"), ("Di", "Hal"), ("Ed", "Flo"), ("Ivy", "Kit")],
    alone: ["Jo"],
    circles: [["Ann", "Bo", "Cy"], ["Di", "Ed", "Flo"], ["Ivy", "Jo", "Kit"]],
    stepped_out: ["Ann", "Di", "Jo"],
    switches: [("Ann", "Cy"), ("Di", "Flo"), ("Ivy", "Jo")],
  }

  expect room_list(rankings).alone == ["Kit"]
}

test "offers go by need if that spares as many, though more volunteers are alone" {
  expect room_list_with_volunteers(eight(), ["Gus", "Hal"]) == RoomList {
    pairs: [("Ann", "Cy"), ("Bo", "Di"), ("Ed", "Flo")],
    alone: ["Gus", "Hal"],
    circles: [["Ann", "Bo", "Cy"], ["Di", "Ed", "Flo"]],
    stepped_out: ["Bo", "Di"],
    switches: [("Ann", "Bo"), ("Di", "Flo")],
  }
}

test "offers go by need if that spares more" {
  rankings = group([
    "Ann Bo Cy Gus", "Bo Cy Ann Di", "Cy Ann Bo", "Di Ed Flo Bo", "Ed Flo Di", "Flo Di Ed",
    "Gus Ann",
  ])
  expect room_list_with_volunteers(rankings, ["Gus"]) == RoomList {
    pairs: [("Ann", "Cy"), ("Bo", "Di"), ("Ed", "Flo")],
    alone: ["Gus"],
    circles: [["Ann", "Bo", "Cy"], ["Di", "Ed", "Flo"]],
    stepped_out: ["Bo", "Di"],
    switches: [("Ann", "Bo"), ("Di", "Flo")],
  }
}

test "a volunteer doesn't change a stable pairing" {
  expect room_list_with_volunteers(stable_three(), ["Ann"]) == RoomList {
    pairs: [("Ann", "Bo")],
    alone: ["Cy"],
    circles: [],
    stepped_out: [],
    switches: [],
  }
}

test "a volunteer who's a stranger is refused, after any mistake in the rankings" {
  var rankings = each(ring(), stable_three())
  expect room_list_with_volunteers(rankings, ["Bo", "Zed"]) fails InvalidVolunteer {
    at: 1,
    volunteer: "Zed",
  }

  rankings["Ann"].push("Ann")
  expect room_list_with_volunteers(rankings, ["Bo", "Zed"]) fails InvalidChoice {
    member: "Ann",
    choice: "Ann",
    mistake: :themself,
  }
}

test "the check puts the pairs in order, and lists the switches" {
  expect check_pairs(four(), [("Di", "Bo"), ("Cy", "Ann")])
    == CheckedList { pairs: [("Ann", "Cy"), ("Bo", "Di")], alone: [], switches: [("Ann", "Bo")] }
  expect check_pairs(four(), [("Di", "Bo")]) == CheckedList {
    pairs: [("Bo", "Di")],
    alone: ["Ann", "Cy"],
    switches: [("Ann", "Bo"), ("Ann", "Cy"), ("Ann", "Di"), ("Bo", "Cy")],
  }
}

// In each of these, it's the last pair that's at fault.
const bad_lists: List<(List<(Text, Text)>, roommates.PairMistake)> = [
  ([("Ann", "Zed")], :not_a_member),
  ([("Ann", "Bo"), ("Yan", "Zed")], :not_a_member),
  ([("Bo", "Bo")], :themself),
  ([("Ann", "Bo"), ("Bo", "Ann")], :in_two_pairs),
  ([("Cy", "Di")], :not_accepted),
]

test "the check says which pair is at fault, and why" {
  (pairs, mistake) = bad_lists[each(0..bad_lists.size)]
  at = pairs.size - 1
  pair = pairs[at]
  expect check_pairs(four(), pairs) fails InvalidPair { at, pair, mistake }
}

test "a mistake in the rankings comes before one in the pairs, and stops a room list too" {
  (pairs, _) = bad_lists[each(0..bad_lists.size)]
  mistakes: [(Text, roommates.Mistake); 3] = [
    ("Ann", :themself),
    ("Bo", :repeated),
    ("Zed", :not_a_member),
  ]
  (choice, mistake) = mistakes[each(0..3)]
  var rankings = four()
  rankings["Ann"].push(choice)
  expect check_pairs(rankings, pairs) fails InvalidChoice { member: "Ann", choice, mistake }
  expect room_list(rankings) fails InvalidChoice { member: "Ann", choice, mistake }
}

// This is README.md's way to withdraw a member. Keep the two the same.
fn withdraw(edit rankings: Map<Text, List<Text>>, leaver: Text) {
  rankings.retain((member, _) => member != leaver)
  for _, edit ranking in rankings { ranking.retain(choice => choice != leaver) }
}

fn with_zoe() -> Map<Text, List<Text>> { group(["Zoe", "Ann Bo Cy", "Bo Cy Ann", "Cy Ann Bo"]) }

test "withdrawing someone unrelated leaves the same member alone" {
  var rankings = with_zoe()
  expect room_list(rankings).alone == ["Zoe", "Cy"]
  withdraw(edit rankings, "Zoe")
  list = room_list(rankings)
  expect list.pairs == [("Ann", "Bo")] and list.alone == ["Cy"]
}

test "withdrawing someone who was ranked leaves no mistake" {
  var rankings = with_zoe()
  withdraw(edit rankings, "Bo")
  list = room_list(rankings)
  expect list.pairs == [("Ann", "Cy")] and list.alone == ["Zoe"]
}

test "`swap_remove` reorders the group, which changes who is alone" {
  var rankings = with_zoe()
  _ = rankings.swap_remove("Zoe")
  expect rankings == ring()
  expect room_list(rankings).alone == ["Bo"] and room_list(ring()).alone == ["Cy"]
}

test "after a withdrawal, the group is as if that member had never joined" (seed: Int, size: u8) {
  var rng = random.new(seed)
  everyone: List<Text> = List.filled_by(1 + size % 12, member => "#{member}")
  var rankings = Map.of(everyone, member => {
    (member, rng.sample(everyone.filter(other => other != member), rng.below(everyone.size)))
  })

  leaver = everyone[rng.below(everyone.size)]
  rest = everyone.filter(member => member != leaver)
  expected = Map.of(rest, member => (member, rankings[member].filter(other => other != leaver)))
  withdraw(edit rankings, leaver)
  expect rankings == expected and rankings.keys() == rest
}
