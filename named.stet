// Pairs members who are known by a name, an id or any other key, in place of a number.

pub module

import ./roommates { InvalidChoice }

// Its members are in the order of the rankings' keys.
pub data Pairing<Name: Owned> { pairs: List<(Name, Name)>, unpaired: List<Name> }

pub type Outcome<Name: Owned> = stable(Pairing<Name>) | impossible(Impasse<Name>)

// Why no pairing is stable, and what can be done instead.
pub data Impasse<Name: Owned> {
  // Each has an odd number of members, who all prefer the next one around it to the one before.
  circles: List<List<Name>>,
  // The last member of each circle, in the same order.
  left_out: List<Name>,
  // A stable pairing of everyone else. Those who are left out aren't in its `unpaired`.
  fallback: Pairing<Name>,
}

// Each key is a member, and its value lists the partners that they'd accept, best first.
pub fn pair_up<Name: Key + Copy + Owned>(rankings: Map<Name, List<Name>>) -> Outcome<Name>
    fails InvalidChoice<Name> {
  claim never panics
  claim terminates

  names = rankings.keys()
  by_number = numbered(names, rankings)
  outcome = roommates.pair_up(by_number) catch invalid {
    fail InvalidChoice {
      member: names[invalid.member],
      choice: names[invalid.choice],
      mistake: invalid.mistake,
    }
  }

  match outcome {
    :stable(partners) => :stable(pairing(names, partners, []))
    :impossible(impasse) => :impossible(Impasse {
      circles: impasse.circles.map(circle => names_of(names, circle)),
      left_out: names_of(names, impasse.left_out),
      fallback: pairing(names, impasse.fallback, impasse.left_out),
    })
  }
}

// Replaces each name with its position in `names`.
fn numbered<Name: Key + Copy + Owned>(
  names: [Name],
  rankings: Map<Name, List<Name>>,
) -> List<List<Int>> fails InvalidChoice<Name> {
  proved require names == rankings.keys()
  claim if succeeds {
    result.size == names.size and every member, ranking in result {
      ranking.size == rankings[names[member]].size and every rank, choice in ranking {
        0 <= choice < names.size and names[choice] == rankings[names[member]][rank]
      }
    }
  }

  claim never panics

  var numbers = Map<Name, Int>()
  for number, name in names {
    invariant every key, value in numbers { 0 <= value < number and names[value] == key }

    numbers[name] = number
  }

  rankings.map((member, ranking) => ranking.map(choice => {
    numbers.get(choice) else fail InvalidChoice { member, choice, mistake: :not_a_member }
  }))
}

fn names_of<Name: Copy + Owned>(names: [Name], members: [Int]) -> List<Name> {
  members.map(member => names[member])
}

fn pairing<Name: Copy + Owned>(names: [Name], partners: [Int?], left_out: [Int]) -> Pairing<Name> {
  excluded = Set.of(left_out)
  var pairs = List<(Name, Name)>(), unpaired = List<Name>()
  for member, entry in partners {
    if entry is some(partner) {
      if member < partner { pairs.push((names[member], names[partner])) }
    } else if not excluded.has(member) {
      unpaired.push(names[member])
    }
  }

  Pairing { pairs, unpaired }
}
