// Worked cases of the check of an edited list. Each runs by name and by number.

import roommates { InvalidChoice, InvalidPair, PairMistake }
import ../../named { CheckedList }
import ./both_ways { check_pairs }
import ./groups { circle_and_outsider, each_bad_choice, group }

test "the check keeps the pairs, puts them in order, and lists the switches" {
  expect check_pairs(circle_and_outsider, [("Di", "Bo"), ("Cy", "Ann")])
    == CheckedList { pairs: [("Ann", "Cy"), ("Bo", "Di")], alone: [], switches: [("Ann", "Bo")] }
  expect check_pairs(circle_and_outsider, [("Di", "Bo")]) == CheckedList {
    pairs: [("Bo", "Di")],
    alone: ["Ann", "Cy"],
    switches: [("Ann", "Bo"), ("Ann", "Cy"), ("Ann", "Di"), ("Bo", "Cy")],
  }

  expect check_pairs(group([]), []) == CheckedList { pairs: [], alone: [], switches: [] }
}

// In each of these, it's the last pair that's at fault.
const bad_lists: List<(List<(Text, Text)>, PairMistake)> = [
  ([("Ann", "Zed")], :not_a_member),
  ([("Zed", "Zed")], :not_a_member),
  ([("Ann", "Bo"), ("Yan", "Zed")], :not_a_member),
  ([("Bo", "Bo")], :themself),
  ([("Ann", "Bo"), ("Bo", "Ann")], :in_two_pairs),
  ([("Cy", "Di")], :not_accepted),
]

test "the check says which pair is at fault, and why" {
  (pairs, mistake) = bad_lists[each(0..bad_lists.size)]
  at = pairs.size - 1
  pair = pairs[at]
  expect check_pairs(circle_and_outsider, pairs) fails InvalidPair { at, pair, mistake }
}

test "of several pairs at fault, the check reports the first" {
  // Cy and Di don't accept each other either.
  pairs: List<(Text, Text)> = [("Ann", "Cy"), ("Cy", "Di"), ("Bo", "Zed")]
  (at, pair, mistake) = (1, pairs[1], PairMistake.in_two_pairs)
  expect check_pairs(circle_and_outsider, pairs) fails InvalidPair { at, pair, mistake }
  expect "{InvalidPair { at, pair, mistake }}"
    == "Cy can't be paired with Di, since one of them is already in a pair"
}

test "a mistake in the rankings comes before one in the pairs" {
  (pairs, _) = bad_lists[each(0..bad_lists.size)]
  (choice, mistake) = each_bad_choice()
  var rankings = copy circle_and_outsider
  rankings["Ann"].push(choice)
  expect check_pairs(rankings, pairs) fails InvalidChoice { member: "Ann", choice, mistake }
}
