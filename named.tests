import random

// Reads lines such as "Ann Bo Cy", which says that Ann would like Bo best, and then Cy.
fn group(lines: [Str]) -> Map<Text, List<Text>> {
  var rankings = Map<Text, List<Text>>()
  for line in lines {
    words: List<Text> = line.words().map(word => "{word}")
    rankings[words[0]] = copy words[1..]
  }

  rankings
}

test "pairs come in the order of the members" {
  expect pair_up(group(["Di Ann Bo", "Cy Bo", "Eve Ann", "Bo Di Cy", "Ann Di Eve"]))
    == :stable(Pairing { pairs: [("Di", "Ann"), ("Cy", "Bo")], unpaired: ["Eve"] })
}

test "an empty group is stable" {
  expect pair_up(group([])) == :stable(Pairing { pairs: [], unpaired: [] })
}

test "being left out isn't the same as being unpaired" {
  expect pair_up(group(["Ann Bo Cy Di", "Bo Cy Ann Di", "Cy Ann Bo Di", "Di Ann Bo Cy"]))
    == :impossible(Impasse {
      circles: [["Ann", "Bo", "Cy"]],
      left_out: ["Cy"],
      fallback: Pairing { pairs: [("Ann", "Bo")], unpaired: ["Di"] },
    })
}

test "a mistake is reported by name" {
  expect pair_up(group(["Ann Bo", "Bo Anne"])) fails InvalidChoice {
    member: "Bo",
    choice: "Anne",
    mistake: :not_a_member,
  }

  expect pair_up(group(["Ann Bo", "Bo Bo"])) fails InvalidChoice {
    member: "Bo",
    choice: "Bo",
    mistake: :themself,
  }

  expect pair_up(group(["Ann Bo Bo", "Bo"])) fails InvalidChoice {
    member: "Ann",
    choice: "Bo",
    mistake: :repeated,
  }
}

// With so few names, strangers and repeats are common.
type Student = ann | bo | cy | di

test "any rankings at all get an answer, unless one of them has a mistake" (
  entries: [(Student, List<Student>)],
) {
  rankings = Map.of(entries, entry => entry)
  var mistakes = List<InvalidChoice<Student>>()
  for member, ranking in rankings {
    for at, choice in ranking {
      if not rankings.has(choice) {
        mistakes.push(InvalidChoice { member, choice, mistake: :not_a_member })
      }

      if choice == member {
        mistakes.push(InvalidChoice { member, choice, mistake: :themself })
      }

      if ranking[..at].has(choice) {
        mistakes.push(InvalidChoice { member, choice, mistake: :repeated })
      }
    }
  }

  _ = pair_up(rankings) catch invalid {
    expect mistakes.has(invalid)
    return
  }

  expect mistakes.is_empty()
}

// The ids go down as the numbers go up, so that a mix-up of the two would show.
fn id_of(member: Int) -> Int { 1000 - 7 * member }

fn expect_same(pairing: Pairing<Int>, partners: [Int?], left_out: [Int]) {
  expect 2 * pairing.pairs.size + pairing.unpaired.size + left_out.size == partners.size
  for member, entry in partners {
    if entry is some(partner) {
      expect pairing.pairs.has((id_of(min(member, partner)), id_of(max(member, partner))))
    } else {
      expect pairing.unpaired.has(id_of(member)) != left_out.has(member)
    }
  }
}

test "members with ids get the same answer as members with numbers" {
  var rng = random.new(2)
  for round in 0..1000 {
    size = 1 + round % 12
    everyone = List.filled_by(size, member => member)
    rankings = everyone.map(member => {
      rng.sample(everyone.filter(other => other != member), max(size - 1 - rng.below(3), 0))
    })

    by_id = Map.of(everyone, member => (id_of(member), rankings[member].map(id_of)))
    match (pair_up(by_id), roommates.pair_up(rankings)) {
      (:stable(pairing), :stable(partners)) => expect_same(pairing, partners, [])
      (:impossible(found), :impossible(expected)) => {
        expect found.circles == expected.circles.map(circle => circle.map(id_of))
        expect found.left_out == expected.left_out.map(id_of)
        expect_same(found.fallback, expected.fallback, expected.left_out)
      }
      else => panic("only one of them is stable")
    }
  }
}
