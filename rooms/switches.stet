// Finds the switches in a pairing: the twos who would both rather have each other.

import ../irving/group { Choice }

// Returns each switch once, with its lower-numbered member first, and sorted.
pub fn among(choices: [List<Choice>], partners: [Int?]) -> List<(Int, Int)> {
  // A member would switch to anyone whom they rank above this.
  held = List.filled_by(choices.size, member => {
    choices[member].find_where(choice => partners[member] == choice.member)
      else choices[member].size
  })

  var switches = List<(Int, Int)>()
  for later, row in choices {
    for choice in row[..held[later]] {
      if choice.member < later and choice.rank_back < held[choice.member] {
        switches.push((choice.member, later))
      }
    }
  }

  // It's a radix sort, so it takes linear time. Ties stay in the order of their later members.
  switches.sort_by_int(switch => switch.0)
  switches
}
