// Gives numbered members short names, and says what a call by name should then answer.

import roommates { CheckedList, Outcome, Partners, RoomList }
import ../../named

pub fn name_of(member: Int) -> Text { "#{member}" }

pub fn names_of(two: (Int, Int)) -> (Text, Text) { (name_of(two.0), name_of(two.1)) }

pub fn with_names(rankings: [List<Int>]) -> Map<Text, List<Text>> {
  var by_name = Map<Text, List<Text>>()
  for member, ranking in rankings { by_name[name_of(member)] = ranking.map(name_of) }
  by_name
}

pub fn outcome_by_name(outcome: Outcome) -> named.Outcome<Text> {
  match outcome {
    :stable(partners) => :stable(pairing_by_name(partners, Set()))
    :impossible(impasse) => :impossible(named.Impasse {
      circles: impasse.circles.map(circle => circle.map(name_of)),
      left_out: impasse.left_out.map(name_of),
      fallback: pairing_by_name(impasse.fallback, Set.of(impasse.left_out)),
    })
  }
}

pub fn room_list_by_name(list: RoomList) -> named.RoomList<Text> {
  pairing = pairing_by_name(list.partners, Set())
  named.RoomList {
    pairs: pairing.pairs,
    alone: pairing.unpaired,
    circles: list.circles.map(circle => circle.map(name_of)),
    stepped_out: list.stepped_out.map(name_of),
    switches: list.switches.map(names_of),
  }
}

pub fn checked_list_by_name(checked: CheckedList) -> named.CheckedList<Text> {
  pairing = pairing_by_name(checked.partners, Set())
  named.CheckedList {
    pairs: pairing.pairs,
    alone: pairing.unpaired,
    switches: checked.switches.map(names_of),
  }
}

fn pairing_by_name(partners: Partners, left_out: Set<Int>) -> named.Pairing<Text> {
  included =
    List.filled_by(partners.size, member => member).filter(member => not left_out.has(member))
  named.Pairing {
    pairs: included.filter_map(member => {
      partner = try partners[member]
      if member < partner { (name_of(member), name_of(partner)) } else { none }
    }),
    unpaired: included.filter(member => partners[member] is none).map(name_of),
  }
}
