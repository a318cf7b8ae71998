// What only the calls by name have to get right: the keys' order and types, strangers and
// withdrawals. The cases that hold by number too are in tests/worked/.

import random
import ./tests/worked/groups { group, lone_circle }

test "pairs come in the order of the keys, and not of the alphabet" {
  expect pair_up(group(["Di Ann Bo", "Cy Bo", "Eve Ann", "Bo Di Cy", "Ann Di Eve"]))
    == :stable(Pairing { pairs: [("Di", "Ann"), ("Cy", "Bo")], unpaired: ["Eve"] })
}

fn refusal_of(rankings: Map<Text, List<Text>>) -> Text? {
  _ = pair_up(rankings) catch invalid { return "{invalid}" }
  none
}

test "by name, a stranger is reported before any other mistake in the rankings" {
  expect refusal_of(group(["Ann Bo Bo", "Bo Bo", "Cy bo"])) == "Cy ranks bo, who isn't in the group"
  expect refusal_of(group(["Ann Bo Bo", "Bo Bo", "Cy Bo"])) == "Ann ranks Bo more than once"
}

// With so few names, strangers and repeats are common.
type Student = ann | bo | cy | di

test "any rankings at all get an answer, unless one of them has a mistake" (
  entries: [(Student, List<Student>)],
) {
  rankings = Map.of(entries, entry => entry)
  var mistakes = List<InvalidChoice<Student>>()
  for member, ranking in rankings {
    for at, choice in ranking {
      if not rankings.has(choice) {
        mistakes.push(InvalidChoice { member, choice, mistake: :not_a_member })
      }

      if choice == member {
        mistakes.push(InvalidChoice { member, choice, mistake: :themself })
      }

      if ranking[..at].has(choice) {
        mistakes.push(InvalidChoice { member, choice, mistake: :repeated })
      }
    }
  }

  _ = pair_up(rankings) catch invalid {
    expect mistakes.has(invalid)
    return
  }

  expect mistakes.is_empty()
}

// This is README.md's way to withdraw a member. Keep the two the same.
fn withdraw(edit rankings: Map<Text, List<Text>>, leaver: Text) {
  rankings.retain((member, _) => member != leaver)
  for _, edit ranking in rankings { ranking.retain(choice => choice != leaver) }
}

// Zoe comes first in the group, and has nothing to do with the circle.
const bystander_and_circle = group(["Zoe", "Ann Bo Cy", "Bo Cy Ann", "Cy Ann Bo"])

test "withdrawing someone unrelated leaves the same member alone" {
  var rankings = copy bystander_and_circle
  expect room_list(rankings).alone == ["Zoe", "Cy"]
  withdraw(edit rankings, "Zoe")
  list = room_list(rankings)
  expect list.pairs == [("Ann", "Bo")] and list.alone == ["Cy"]
}

test "withdrawing someone who was ranked leaves no mistake" {
  var rankings = copy bystander_and_circle
  withdraw(edit rankings, "Bo")
  list = room_list(rankings)
  expect list.pairs == [("Ann", "Cy")] and list.alone == ["Zoe"]
}

test "`swap_remove` reorders the group, which changes who is alone" {
  var rankings = copy bystander_and_circle
  _ = rankings.swap_remove("Zoe")
  expect rankings == lone_circle
  expect room_list(rankings).alone == ["Bo"] and room_list(lone_circle).alone == ["Cy"]
}

test "after a withdrawal, the group is as if that member had never joined" (seed: Int, size: u8) {
  var rng = random.new(seed)
  everyone: List<Text> = List.filled_by(1 + size % 12, member => "#{member}")
  var rankings = Map.of(everyone, member => {
    (member, rng.sample(everyone.filter(other => other != member), rng.below(everyone.size)))
  })

  leaver = everyone[rng.below(everyone.size)]
  rest = everyone.filter(member => member != leaver)
  expected = Map.of(rest, member => (member, rankings[member].filter(other => other != leaver)))
  withdraw(edit rankings, leaver)
  expect rankings == expected and rankings.keys() == rest
}
