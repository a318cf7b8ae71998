// Worked cases of a room list with volunteers. Each runs by name and by number.

import roommates { InvalidChoice, InvalidVolunteer }
import ../../named { RoomList }
import ./both_ways { room_list, room_list_with_volunteers }
import ./groups {
  circle_and_outsider, circles_sharing_an_outsider, circles_with_an_outsider_each, group,
  lone_circle, pair_and_single,
}

test "a circle's volunteer stays alone, in place of its last member" {
  expect room_list(lone_circle) == RoomList {
    pairs: [("Ann", "Bo")],
    alone: ["Cy"],
    circles: [["Ann", "Bo", "Cy"]],
    stepped_out: ["Cy"],
    switches: [("Bo", "Cy")],
  }

  expect room_list_with_volunteers(lone_circle, ["Bo"]) == RoomList {
    pairs: [("Ann", "Cy")],
    alone: ["Bo"],
    circles: [["Ann", "Bo", "Cy"]],
    stepped_out: ["Bo"],
    switches: [("Ann", "Bo")],
  }
}

test "of a circle's volunteers the first stays alone, and a repeat counts at its first place" {
  expect room_list_with_volunteers(lone_circle, ["Bo", "Ann", "Bo"])
    == room_list_with_volunteers(lone_circle, ["Bo"])
  expect room_list_with_volunteers(lone_circle, ["Ann", "Bo"]) == RoomList {
    pairs: [("Bo", "Cy")],
    alone: ["Ann"],
    circles: [["Ann", "Bo", "Cy"]],
    stepped_out: ["Ann"],
    switches: [("Ann", "Cy")],
  }
}

test "a circle pairs off from just after its volunteer" {
  rankings = group(["Ann Bo Ed", "Bo Cy Ann", "Cy Di Bo", "Di Ed Cy", "Ed Ann Di"])
  expect room_list_with_volunteers(rankings, ["Di", "Bo"]) == RoomList {
    pairs: [("Ann", "Ed"), ("Bo", "Cy")],
    alone: ["Di"],
    circles: [["Ann", "Bo", "Cy", "Di", "Ed"]],
    stepped_out: ["Di"],
    switches: [("Cy", "Di")],
  }
}

test "volunteers who are paired outside the circles change nothing" {
  rankings = group(["Ann Bo Cy Di", "Bo Cy Ann", "Cy Ann Bo", "Di Ed Ann", "Ed Di"])
  expect room_list_with_volunteers(rankings, ["Di", "Ed"]) == RoomList {
    pairs: [("Ann", "Bo"), ("Di", "Ed")],
    alone: ["Cy"],
    circles: [["Ann", "Bo", "Cy"]],
    stepped_out: ["Cy"],
    switches: [("Bo", "Cy")],
  }

  expect room_list_with_volunteers(rankings, ["Di", "Ed"]) == room_list(rankings)
  expect room_list_with_volunteers(rankings, ["Di", "Ed", "Bo"]) == RoomList {
    pairs: [("Ann", "Cy"), ("Di", "Ed")],
    alone: ["Bo"],
    circles: [["Ann", "Bo", "Cy"]],
    stepped_out: ["Bo"],
    switches: [("Ann", "Bo")],
  }
}

test "an offer is taken if just one of its sides is in need" {
  expect room_list_with_volunteers(circle_and_outsider, [each("Cy", "Di")]) == RoomList {
    pairs: [("Ann", "Di"), ("Bo", "Cy")],
    alone: [],
    circles: [["Ann", "Bo", "Cy"]],
    stepped_out: ["Ann"],
    switches: [("Ann", "Cy")],
  }
}

test "an offer with both sides in need comes before a cheaper one" {
  usual = room_list(circles_sharing_an_outsider)
  expect usual.pairs == [("Ann", "Gus"), ("Bo", "Cy"), ("Di", "Ed")] and usual.alone == ["Flo"]
  expect room_list_with_volunteers(circles_sharing_an_outsider, ["Bo"]) == RoomList {
    pairs: [("Ann", "Cy"), ("Di", "Gus"), ("Ed", "Flo")],
    alone: ["Bo"],
    circles: [["Ann", "Bo", "Cy"], ["Di", "Ed", "Flo"]],
    stepped_out: ["Bo", "Di"],
    switches: [("Ann", "Bo"), ("Di", "Flo")],
  }

  rankings = group(["Ann Bo Cy Di", "Bo Cy Ann Ed", "Cy Ann Bo", "Di Ann", "Ed Ann Bo"])
  expect room_list_with_volunteers(rankings, ["Di"]) == RoomList {
    pairs: [("Ann", "Cy"), ("Bo", "Ed")],
    alone: ["Di"],
    circles: [["Ann", "Bo", "Cy"]],
    stepped_out: ["Bo"],
    switches: [("Ann", "Bo")],
  }
}

test "within a lot, the cheaper offer is taken" {
  expect room_list_with_volunteers(circles_sharing_an_outsider, ["Ed", "Bo"]) == RoomList {
    pairs: [("Ann", "Gus"), ("Bo", "Cy"), ("Di", "Flo")],
    alone: ["Ed"],
    circles: [["Ann", "Bo", "Cy"], ["Di", "Ed", "Flo"]],
    stepped_out: ["Ann", "Ed"],
    switches: [("Ann", "Cy"), ("Di", "Ed")],
  }
}

test "going by need drops an offer with neither side in need, if one of its two wouldn't be alone" {
  // Di's offers are with Ann and Bo, but it's Cy who stays alone in their circle.
  expected = RoomList<Text> {
    pairs: [("Ann", "Bo")],
    alone: ["Cy", "Di"],
    circles: [["Ann", "Bo", "Cy"]],
    stepped_out: ["Cy"],
    switches: [("Bo", "Cy")],
  }

  expect room_list_with_volunteers(circle_and_outsider, ["Cy", "Di"]) == expected
  expect room_list_with_volunteers(circle_and_outsider, ["Cy", "Di", "Ann"]) == expected
}

test "two volunteers who accept each other aren't both left alone" {
  expect room_list_with_volunteers(circle_and_outsider, ["Ann", "Di"]).pairs
    == [("Ann", "Di"), ("Bo", "Cy")]

  // It's the volunteer who's paired with Di, though Ann's offer is cheaper.
  expect room_list_with_volunteers(circle_and_outsider, ["Bo", "Di"]) == RoomList {
    pairs: [("Ann", "Cy"), ("Bo", "Di")],
    alone: [],
    circles: [["Ann", "Bo", "Cy"]],
    stepped_out: ["Bo"],
    switches: [("Ann", "Bo")],
  }
}

test "an offer between two volunteers comes after a costlier one that spares someone" {
  expect room_list_with_volunteers(circles_sharing_an_outsider, ["Ann", "Gus"]).pairs
    == [("Bo", "Cy"), ("Di", "Gus"), ("Ed", "Flo")]
}

test "offers go by cost alone if that leaves fewer alone who didn't volunteer" {
  expect room_list_with_volunteers(circles_with_an_outsider_each, ["Gus"]) == RoomList {
    pairs: [("Ann", "Gus"), ("Bo", "Cy"), ("Di", "Hal"), ("Ed", "Flo")],
    alone: [],
    circles: [["Ann", "Bo", "Cy"], ["Di", "Ed", "Flo"]],
    stepped_out: ["Ann", "Di"],
    switches: [("Ann", "Cy"), ("Di", "Flo")],
  }

  expect room_list_with_volunteers(circles_with_an_outsider_each, ["Gus"])
    == room_list(circles_with_an_outsider_each)
}

test "when offers go by cost, a circle that takes none still leaves its volunteer alone" {
  var rankings = copy circles_with_an_outsider_each
  for member, ranking in group(["Ivy Jo Kit", "Jo Kit Ivy", "Kit Ivy Jo"]) {
    rankings[member] = ranking
  }

  expect room_list_with_volunteers(rankings, ["Gus", "Jo"]) == RoomList {
    pairs: [("Ann", "Gus"), ("Bo", "Cy"), ("Di", "Hal"), ("Ed", "Flo"), ("Ivy", "Kit")],
    alone: ["Jo"],
    circles: [["Ann", "Bo", "Cy"], ["Di", "Ed", "Flo"], ["Ivy", "Jo", "Kit"]],
    stepped_out: ["Ann", "Di", "Jo"],
    switches: [("Ann", "Cy"), ("Di", "Flo"), ("Ivy", "Jo")],
  }

  usual = room_list(rankings)
  expect usual.pairs == [("Ann", "Gus"), ("Bo", "Cy"), ("Di", "Hal"), ("Ed", "Flo"), ("Ivy", "Jo")]
  expect usual.alone == ["Kit"]
}

test "offers go by need if both ways spare as many, though more volunteers are alone" {
  expect room_list_with_volunteers(circles_with_an_outsider_each, ["Gus", "Hal"]) == RoomList {
    pairs: [("Ann", "Cy"), ("Bo", "Di"), ("Ed", "Flo")],
    alone: ["Gus", "Hal"],
    circles: [["Ann", "Bo", "Cy"], ["Di", "Ed", "Flo"]],
    stepped_out: ["Bo", "Di"],
    switches: [("Ann", "Bo"), ("Di", "Flo")],
  }
}

test "offers go by need if that leaves fewer alone who didn't volunteer" {
  rankings = group([
    "Ann Bo Cy Gus", "Bo Cy Ann Di", "Cy Ann Bo", "Di Ed Flo Bo", "Ed Flo Di", "Flo Di Ed",
    "Gus Ann",
  ])
  expect room_list_with_volunteers(rankings, ["Gus"]) == RoomList {
    pairs: [("Ann", "Cy"), ("Bo", "Di"), ("Ed", "Flo")],
    alone: ["Gus"],
    circles: [["Ann", "Bo", "Cy"], ["Di", "Ed", "Flo"]],
    stepped_out: ["Bo", "Di"],
    switches: [("Ann", "Bo"), ("Di", "Flo")],
  }
}

test "one more volunteer can leave more alone than the first did, but not than with none" {
  rankings = group([
    "Ann Bo Cy", "Bo Cy Ann Hal", "Cy Ann Bo Gus", "Di Ed Flo", "Ed Flo Di Hal", "Flo Di Ed",
    "Gus Cy", "Hal Bo Ed",
  ])
  usual = room_list(rankings)
  expect usual.pairs == [("Ann", "Cy"), ("Bo", "Hal"), ("Di", "Ed")]
  expect room_list_with_volunteers(rankings, ["Bo"]).pairs
    == [("Ann", "Bo"), ("Cy", "Gus"), ("Di", "Flo"), ("Ed", "Hal")]
  expect room_list_with_volunteers(rankings, ["Bo", "Flo"]).pairs == usual.pairs
}

test "a volunteer doesn't change a stable pairing" {
  expect room_list_with_volunteers(pair_and_single, ["Ann"]) == RoomList {
    pairs: [("Ann", "Bo")],
    alone: ["Cy"],
    circles: [],
    stepped_out: [],
    switches: [],
  }
}

test "a volunteer who's a stranger is refused, after any mistake in the rankings" {
  var rankings = each(lone_circle, pair_and_single)
  expect room_list_with_volunteers(rankings, ["Bo", "Zed"]) fails InvalidVolunteer {
    at: 1,
    volunteer: "Zed",
  }

  rankings["Ann"].push("Ann")
  expect room_list_with_volunteers(rankings, ["Bo", "Zed"]) fails InvalidChoice {
    member: "Ann",
    choice: "Ann",
    mistake: :themself,
  }
}

test "the first stranger among the volunteers is refused, and a repeat takes up a position" {
  volunteers: List<Text> = ["Bo", "Bo", "Yan", "Zed"]
  (at, volunteer) = (2, volunteers[2])
  expect room_list_with_volunteers(circle_and_outsider, volunteers) fails InvalidVolunteer {
    at,
    volunteer,
  }

  expect "{InvalidVolunteer { at, volunteer }}"
    == "Yan can't volunteer, since they aren't in the group"
}
