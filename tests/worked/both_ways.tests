// Lets a worked case be written once, by name, and run both ways. Each function here answers or
// fails as its namesake in named.stet does, once it has checked that the call by number agrees.

import roommates { InvalidChoice, InvalidPair, InvalidVolunteer, Partners }
import ../../named
import ./groups { Rankings }

pub fn pair_up(rankings: Rankings) -> named.Outcome<Text> {
  by_number = numbered(rankings)
  outcome = named.pair_up(rankings) catch invalid {
    expect roommates.pair_up(by_number) fails choice_by_number(rankings, invalid)
    fail invalid
  }

  expect roommates.pair_up(by_number) == outcome_by_number(rankings, outcome)
  outcome
}

// It also checks that an empty list of volunteers makes no difference.
pub fn room_list(rankings: Rankings) -> named.RoomList<Text> {
  by_number = numbered(rankings)
  list = named.room_list(rankings) catch invalid {
    expect roommates.room_list(by_number) fails choice_by_number(rankings, invalid)
    fail invalid
  }

  expect roommates.room_list(by_number) == list_by_number(rankings, list)
  expect room_list_with_volunteers(rankings, []) == list
  list
}

pub fn room_list_with_volunteers(rankings: Rankings, volunteers: [Text]) -> named.RoomList<Text> {
  by_number = numbered(rankings)
  numbers = numbers_of(rankings, volunteers)
  list = named.room_list_with_volunteers(rankings, volunteers) catch refusal {
    match refusal {
      InvalidChoice(invalid) => {
        InvalidChoice { member, choice, mistake } = choice_by_number(rankings, invalid)
        expect roommates.room_list_with_volunteers(by_number, numbers) fails InvalidChoice {
          member,
          choice,
          mistake,
        }
      }
      InvalidVolunteer(invalid) => {
        (at, volunteer) = (invalid.at, number_of(rankings, invalid.volunteer))
        expect roommates.room_list_with_volunteers(by_number, numbers) fails InvalidVolunteer {
          at,
          volunteer,
        }
      }
    }

    fail refusal
  }

  expect roommates.room_list_with_volunteers(by_number, numbers) == list_by_number(rankings, list)
  list
}

pub fn check_pairs(rankings: Rankings, pairs: [(Text, Text)]) -> named.CheckedList<Text> {
  by_number = numbered(rankings)
  twos = pairs.map(pair => pair_by_number(rankings, pair))
  checked = named.check_pairs(rankings, pairs) catch refusal {
    match refusal {
      InvalidChoice(invalid) => {
        InvalidChoice { member, choice, mistake } = choice_by_number(rankings, invalid)
        expect roommates.check_pairs(by_number, twos) fails InvalidChoice {
          member,
          choice,
          mistake,
        }
      }
      InvalidPair(invalid) => {
        (at, pair, mistake) = (invalid.at, pair_by_number(rankings, invalid.pair), invalid.mistake)
        expect roommates.check_pairs(by_number, twos) fails InvalidPair { at, pair, mistake }
      }
    }

    fail refusal
  }

  expect roommates.check_pairs(by_number, twos) == roommates.CheckedList {
    partners: partners_in(rankings, checked.pairs),
    switches: checked.switches.map(two => pair_by_number(rankings, two)),
  }

  checked
}

// A stranger gets the lowest number that no member has.
fn number_of(rankings: Rankings, name: Text) -> Int {
  rankings.keys().find(name) else rankings.size
}

fn numbers_of(rankings: Rankings, names: [Text]) -> List<Int> {
  names.map(name => number_of(rankings, name))
}

fn numbered(rankings: Rankings) -> List<List<Int>> {
  rankings.map((_, ranking) => numbers_of(rankings, ranking))
}

fn pair_by_number(rankings: Rankings, pair: (Text, Text)) -> (Int, Int) {
  (number_of(rankings, pair.0), number_of(rankings, pair.1))
}

fn partners_in(rankings: Rankings, pairs: [(Text, Text)]) -> Partners {
  var partners: Partners = List.filled(rankings.size, none)
  for pair in pairs {
    (one, other) = pair_by_number(rankings, pair)
    partners[one] = other
    partners[other] = one
  }

  partners
}

fn choice_by_number(rankings: Rankings, invalid: InvalidChoice<Text>) -> InvalidChoice<Int> {
  InvalidChoice {
    member: number_of(rankings, invalid.member),
    choice: number_of(rankings, invalid.choice),
    mistake: invalid.mistake,
  }
}

fn outcome_by_number(rankings: Rankings, outcome: named.Outcome<Text>) -> roommates.Outcome {
  match outcome {
    :stable(pairing) => :stable(partners_in(rankings, pairing.pairs))
    :impossible(impasse) => :impossible(roommates.Impasse {
      circles: impasse.circles.map(circle => numbers_of(rankings, circle)),
      left_out: numbers_of(rankings, impasse.left_out),
      fallback: partners_in(rankings, impasse.fallback.pairs),
    })
  }
}

fn list_by_number(rankings: Rankings, list: named.RoomList<Text>) -> roommates.RoomList {
  roommates.RoomList {
    partners: partners_in(rankings, list.pairs),
    circles: list.circles.map(circle => numbers_of(rankings, circle)),
    stepped_out: numbers_of(rankings, list.stepped_out),
    switches: list.switches.map(two => pair_by_number(rankings, two)),
  }
}
