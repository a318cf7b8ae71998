// Worked cases of `pair_up`. Each runs by name and by number.

import roommates { InvalidChoice }
import ../../named { Impasse, Pairing, RoomList }
import ./both_ways { pair_up, room_list, room_list_with_volunteers }
import ./groups { group, pair_and_single }

test "an empty group, and a group of one, are stable" {
  expect pair_up(group([])) == :stable(Pairing { pairs: [], unpaired: [] })
  expect pair_up(group(["Ann"])) == :stable(Pairing { pairs: [], unpaired: ["Ann"] })
}

test "Irving's six members have a stable pairing" {
  rankings = group([
    "Ann Di Flo Bo Ed Cy",
    "Bo Flo Cy Ed Ann Di",
    "Cy Di Ed Ann Flo Bo",
    "Di Bo Flo Ed Ann Cy",
    "Ed Di Bo Cy Flo Ann",
    "Flo Ed Ann Di Bo Cy",
  ])
  expect pair_up(rankings)
    == :stable(Pairing { pairs: [("Ann", "Flo"), ("Bo", "Cy"), ("Di", "Ed")], unpaired: [] })
}

test "an odd number of members can be stable, with one of them alone" {
  expect pair_up(pair_and_single) == :stable(Pairing { pairs: [("Ann", "Bo")], unpaired: ["Cy"] })
}

test "members who don't both accept each other stay alone" {
  expect pair_up(group(["Ann Bo", "Bo Cy", "Cy Ann"]))
    == :stable(Pairing { pairs: [], unpaired: ["Ann", "Bo", "Cy"] })
}

test "of two stable pairings, every call gives the same one" {
  rankings = group(["Ann Bo Di", "Bo Cy Ann", "Cy Di Bo", "Di Ann Cy"])
  pairs: List<(Text, Text)> = [("Ann", "Di"), ("Bo", "Cy")]
  expect pair_up(rankings) == :stable(Pairing { pairs, unpaired: [] })
  expect room_list(rankings)
    == RoomList { pairs, alone: [], circles: [], stepped_out: [], switches: [] }
  expect room_list_with_volunteers(rankings, ["Ann"]) == room_list(rankings)
}

test "Gale and Shapley's four have no stable pairing, so one is left out and another is unpaired" {
  expect pair_up(group(["Ann Bo Cy Di", "Bo Cy Ann Di", "Cy Ann Bo Di", "Di Ann Bo Cy"]))
    == :impossible(Impasse {
      circles: [["Ann", "Bo", "Cy"]],
      left_out: ["Cy"],
      fallback: Pairing { pairs: [("Ann", "Bo")], unpaired: ["Di"] },
    })
}

test "every circle is reported, in the order that its members chase one another" {
  rankings = group([
    "Ann Cy Di", "Bo Di Ed", "Cy Ed Ann", "Di Ann Bo", "Ed Bo Cy", "Flo Hal Gus", "Gus Flo Hal",
    "Hal Gus Flo", "Ivy Jo", "Jo Ivy",
  ])
  expect pair_up(rankings) == :impossible(Impasse {
    circles: [["Ann", "Cy", "Ed", "Bo", "Di"], ["Flo", "Hal", "Gus"]],
    left_out: ["Di", "Gus"],
    fallback: Pairing {
      pairs: [("Ann", "Cy"), ("Bo", "Ed"), ("Flo", "Hal"), ("Ivy", "Jo")],
      unpaired: [],
    },
  })
}

test "an odd ring that isn't to blame costs nobody their place" {
  // Di, Ed and Flo chase one another too, but Flo and Gus are each other's first choice.
  rankings = group([
    "Ann Bo Cy", "Bo Cy Ann", "Cy Ann Bo", "Di Ed Flo", "Ed Flo Di", "Flo Gus Di Ed", "Gus Flo",
  ])
  expect pair_up(rankings) == :impossible(Impasse {
    circles: [["Ann", "Bo", "Cy"]],
    left_out: ["Cy"],
    fallback: Pairing { pairs: [("Ann", "Bo"), ("Di", "Ed"), ("Flo", "Gus")], unpaired: [] },
  })
}

test "a mistake in the rankings is reported" {
  expect pair_up(group(["Ann Bo", "Bo Anne"])) fails InvalidChoice {
    member: "Bo",
    choice: "Anne",
    mistake: :not_a_member,
  }

  expect pair_up(group(["Ann Bo", "Bo Bo"])) fails InvalidChoice {
    member: "Bo",
    choice: "Bo",
    mistake: :themself,
  }

  expect pair_up(group(["Ann Bo Bo", "Bo"])) fails InvalidChoice {
    member: "Ann",
    choice: "Bo",
    mistake: :repeated,
  }
}
