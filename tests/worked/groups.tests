// The groups that several worked cases share. An *outsider* is unpaired in the fallback, and has an
// offer from a circle.

import roommates { Mistake }

pub type Rankings = Map<Text, List<Text>>

// Reads lines such as "Ann Bo Cy", which says that Ann would like Bo best, and then Cy.
pub fn group(lines: [Str]) -> Rankings {
  var rankings = Rankings()
  for line in lines {
    words: List<Text> = line.words().map(word => "{word}")
    rankings[words[0]] = copy words[1..]
  }

  rankings
}

// Ann and Bo are each other's first choice, so Cy is alone in a stable pairing.
pub const pair_and_single = group(["Ann Bo Cy", "Bo Ann Cy", "Cy Ann Bo"])

pub const lone_circle = group(["Ann Bo Cy", "Bo Cy Ann", "Cy Ann Bo"])

// Di has an offer with Ann, and a costlier one with Bo.
pub const circle_and_outsider = group(["Ann Bo Cy Di", "Bo Cy Ann Di", "Cy Ann Bo Di", "Di Ann Bo"])

// Gus has an offer with Ann, and a costlier one with Di, who's in the other circle.
pub const circles_sharing_an_outsider = group([
  "Ann Bo Cy Gus", "Bo Cy Ann", "Cy Ann Bo", "Di Ed Flo Gus", "Ed Flo Di", "Flo Di Ed",
  "Gus Ann Di",
])

// Gus has an offer with Ann, and Hal with Di. Bo and Di have one too, which joins the circles.
pub const circles_with_an_outsider_each = group([
  "Ann Bo Cy Gus", "Bo Cy Ann Di", "Cy Ann Bo", "Di Ed Flo Bo Hal", "Ed Flo Di", "Flo Di Ed",
  "Gus Ann", "Hal Ann Di",
])

// A test that calls this runs once for each kind of mistake that Ann could add to their ranking.
pub fn each_bad_choice() -> (Text, Mistake) {
  choices: [(Text, Mistake); 3] = [("Ann", :themself), ("Bo", :repeated), ("Zed", :not_a_member)]
  choices[each(0..3)]
}
