// Worked cases of a room list with no volunteers. Each runs by name and by number.

import roommates { InvalidChoice }
import ../../named { Impasse, Pairing, RoomList }
import ./both_ways { pair_up, room_list }
import ./groups { circle_and_outsider, each_bad_choice, group, pair_and_single }

test "a stable pairing is the room list" {
  expect room_list(pair_and_single) == RoomList {
    pairs: [("Ann", "Bo")],
    alone: ["Cy"],
    circles: [],
    stepped_out: [],
    switches: [],
  }

  expect room_list(group([]))
    == RoomList { pairs: [], alone: [], circles: [], stepped_out: [], switches: [] }
}

test "whoever has the cheapest offer steps out, though `pair_up` leaves out the last" {
  expect room_list(circle_and_outsider) == RoomList {
    pairs: [("Ann", "Di"), ("Bo", "Cy")],
    alone: [],
    circles: [["Ann", "Bo", "Cy"]],
    stepped_out: ["Ann"],
    switches: [("Ann", "Cy")],
  }

  expect pair_up(circle_and_outsider) == :impossible(Impasse {
    circles: [["Ann", "Bo", "Cy"]],
    left_out: ["Cy"],
    fallback: Pairing { pairs: [("Ann", "Bo")], unpaired: ["Di"] },
  })
}

test "an offer's cost counts choices who don't rank the member back" {
  rankings = group(["Ann Bo Cy Ed Flo Di", "Bo Cy Ann Di", "Cy Ann Bo", "Di Ann Bo", "Ed", "Flo"])
  expect room_list(rankings) == RoomList {
    pairs: [("Ann", "Cy"), ("Bo", "Di")],
    alone: ["Ed", "Flo"],
    circles: [["Ann", "Bo", "Cy"]],
    stepped_out: ["Bo"],
    switches: [("Ann", "Bo")],
  }
}

test "an offer's cost is exact far down a long ranking" {
  others: List<Text> = List.filled_by(14, at => "P{at + 1}")
  var rankings = group(["Ann Bo Cy", "Bo Cy Ann Di", "Cy Ann Bo", "Di Ann"])
  for other in others { rankings[other] = [] }
  rankings["Ann"] += others + ["Di"]
  rankings["Di"] += others[..12] + ["Bo"]

  // Di's offer with Ann costs 18, and the one with Bo costs 17.
  expect room_list(rankings) == RoomList {
    pairs: [("Ann", "Cy"), ("Bo", "Di")],
    alone: others,
    circles: [["Ann", "Bo", "Cy"]],
    stepped_out: ["Bo"],
    switches: [("Ann", "Bo")],
  }

  // With one more choice just before Bo, both cost 18.
  rankings["Di"].insert(13, "P13")
  expect room_list(rankings) == RoomList {
    pairs: [("Ann", "Di"), ("Bo", "Cy")],
    alone: others,
    circles: [["Ann", "Bo", "Cy"]],
    stepped_out: ["Ann"],
    switches: [("Ann", "Cy")],
  }
}

test "a circle pairs off from just after the member who steps out" {
  rankings = group(["Ann Bo Ed", "Bo Cy Ann", "Cy Di Bo Flo", "Di Ed Cy", "Ed Ann Di", "Flo Cy"])
  expect room_list(rankings) == RoomList {
    pairs: [("Ann", "Bo"), ("Cy", "Flo"), ("Di", "Ed")],
    alone: [],
    circles: [["Ann", "Bo", "Cy", "Di", "Ed"]],
    stepped_out: ["Cy"],
    switches: [("Bo", "Cy")],
  }
}

test "an offer can join two circles, and a tie goes to the earlier member" {
  rankings = group([
    "Ann Bo Cy Flo", "Bo Cy Ann Di", "Cy Ann Bo", "Di Ed Flo Bo", "Ed Flo Di", "Flo Di Ed Ann",
  ])
  expect room_list(rankings) == RoomList {
    pairs: [("Ann", "Flo"), ("Bo", "Cy"), ("Di", "Ed")],
    alone: [],
    circles: [["Ann", "Bo", "Cy"], ["Di", "Ed", "Flo"]],
    stepped_out: ["Ann", "Flo"],
    switches: [("Ann", "Cy"), ("Ed", "Flo")],
  }
}

test "a tie between one member's offers goes to whoever is earlier in the group" {
  circle: List<Str> = ["Ann Bo Cy Ed Di", "Bo Cy Ann", "Cy Ann Bo"]
  expect room_list(group(circle + ["Di Ann", "Ed Bo Ann"])) == RoomList {
    pairs: [("Ann", "Di"), ("Bo", "Cy")],
    alone: ["Ed"],
    circles: [["Ann", "Bo", "Cy"]],
    stepped_out: ["Ann"],
    switches: [("Ann", "Cy"), ("Ann", "Ed")],
  }

  expect room_list(group(circle + ["Ed Bo Ann", "Di Ann"])) == RoomList {
    pairs: [("Ann", "Ed"), ("Bo", "Cy")],
    alone: ["Di"],
    circles: [["Ann", "Bo", "Cy"]],
    stepped_out: ["Ann"],
    switches: [("Ann", "Cy")],
  }
}

test "a circle takes one offer at most, and with none its last member stays alone" {
  rankings = group([
    "Ann Bo Cy Di Gus", "Bo Cy Ann Gus", "Cy Ann Bo", "Di Ed Flo Ann", "Ed Flo Di", "Flo Di Ed",
    "Gus Ann Bo",
  ])
  expect room_list(rankings) == RoomList {
    pairs: [("Ann", "Gus"), ("Bo", "Cy"), ("Di", "Ed")],
    alone: ["Flo"],
    circles: [["Ann", "Bo", "Cy"], ["Di", "Ed", "Flo"]],
    stepped_out: ["Ann", "Flo"],
    switches: [("Ann", "Cy"), ("Ed", "Flo")],
  }
}

test "a room list needn't house the most people possible" {
  rankings = group([
    "Ann Bo Cy Gus", "Bo Cy Ann Hal", "Cy Ann Bo", "Di Ed Flo Gus", "Ed Flo Di", "Flo Di Ed",
    "Gus Ann Di", "Hal Bo",
  ])
  expect room_list(rankings) == RoomList {
    pairs: [("Ann", "Gus"), ("Bo", "Cy"), ("Di", "Ed")],
    alone: ["Flo", "Hal"],
    circles: [["Ann", "Bo", "Cy"], ["Di", "Ed", "Flo"]],
    stepped_out: ["Ann", "Flo"],
    switches: [("Ann", "Cy"), ("Ed", "Flo")],
  }
}

test "the room list refuses a mistake in the rankings" {
  (choice, mistake) = each_bad_choice()
  var rankings = copy circle_and_outsider
  rankings["Ann"].push(choice)
  expect room_list(rankings) fails InvalidChoice { member: "Ann", choice, mistake }
}
