// Gives numbered members short names, and says what a call by name should then answer.

import roommates { Outcome, Partners }
import ../../named

pub fn name_of(member: Int) -> Text { "#{member}" }

pub fn names_of(two: (Int, Int)) -> (Text, Text) { (name_of(two.0), name_of(two.1)) }

pub fn with_names(rankings: [List<Int>]) -> Map<Text, List<Text>> {
  var by_name = Map<Text, List<Text>>()
  for member, ranking in rankings { by_name[name_of(member)] = ranking.map(name_of) }
  by_name
}

pub fn outcome_by_name(outcome: Outcome) -> named.Outcome<Text> {
  match outcome {
    :stable(partners) => :stable(pairing_by_name(partners, Set()))
    :impossible(impasse) => :impossible(named.Impasse {
      circles: impasse.circles.map(circle => circle.map(name_of)),
      left_out: impasse.left_out.map(name_of),
      fallback: pairing_by_name(impasse.fallback, Set.of(impasse.left_out)),
    })
  }
}

pub fn pairing_by_name(partners: Partners, left_out: Set<Int>) -> named.Pairing<Text> {
  included =
    List.filled_by(partners.size, member => member).filter(member => not left_out.has(member))
  named.Pairing {
    pairs: included.filter_map(member => {
      partner = try partners[member]
      if member < partner { (name_of(member), name_of(partner)) } else { none }
    }),
    unpaired: included.filter(member => partners[member] is none).map(name_of),
  }
}
