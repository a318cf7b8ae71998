# roommates
Pairs the members of one group, such as roommates or study partners, by their rankings of one another. A pairing is *stable* if no two members would both rather have each other than what they got. This package finds one with Irving's algorithm. Some groups have none, and then it returns the odd circles of members who chase one another, and a fallback that leaves out one member of each.

Add it to a Stet program with `stet add PATH/TO/THIS/FOLDER local/roommates`.

## Members with names
Give each member's acceptable partners, best first. A name can be any key, such as a Text or an id.

```stet
import local/roommates/named

fn main() {
  var rankings = Map<Text, List<Text>>()
  rankings["Ann"] = ["Bo", "Cy", "Di"]
  rankings["Bo"] = ["Cy", "Ann", "Di"]
  rankings["Cy"] = ["Ann", "Bo", "Di"]
  rankings["Di"] = ["Ann", "Bo"]

  match named.pair_up(rankings) {
    :stable(pairing) => Console.print("Pairs: {pairing.pairs}. Alone: {pairing.unpaired}.")
    :impossible(impasse) => {
      Console.print("No pairing is stable, because of {impasse.circles}.")
      Console.print("Without {impasse.left_out}, pair {impasse.fallback.pairs}.")
      Console.print("Alone: {impasse.fallback.unpaired}.")
    }
  }
}
```

Here Ann prefers Bo, who prefers Cy, who prefers Ann. So it reports that circle, leaves out Cy and pairs Ann with Bo. Di stays alone, since both of Di's choices have someone better. demo/main.stet shows both outcomes.

## Members with numbers
Members can also be numbered from 0. The answer then has each member's partner, or none.

```stet
import local/roommates

expect roommates.pair_up([[1, 2], [0, 2], [0, 1]]) == :stable([1, 0, none])
expect roommates.pair_up([[1, 2], [2, 0], [0, 1]])
  == :impossible(roommates.Impasse { circles: [[0, 1, 2]], left_out: [2], fallback: [1, 0, none] })
```

## What to expect
- A ranking can be short or empty, and the group can be of any size. Two members are only paired if each ranks the other, so even a stable pairing may leave some alone.
- A ranking that has a stranger, its own member or a repeat makes the call fail with a `roommates.InvalidChoice`, which says whose ranking it is and what's wrong.
- A circle starts with whichever of its members comes first in the rankings. Each member prefers the next to the one before, and the last is the one who's left out.
- Someone who's left out gets no partner, even if they and another member who has none would accept each other.
- The same rankings, in the same order, always get the same answer. If several pairings are stable, it's one of them, and not necessarily the fairest.
- Time and memory grow in proportion to the number of members and choices. 3,000 numbered members who all rank one another take under a second, as do 500,000 who rank about eight each. With short Text names, each takes under two.

## What's proved
These hold for every call of `roommates.pair_up` and of `named.pair_up`. They're proved of the algorithm itself, with no check of its answer at run time. The claims are at the top of those two functions, and their terms are in rules.stet and named_rules.stet.

- Partners always find each other acceptable, and nobody has two.
- Everyone is accounted for. By number, each member has one entry. By name, each is in the pairs, the unpaired or the left out exactly once, and no other name is.
- In a stable pairing, no two members both prefer each other to their result.
- Impossibility is only reported if no stable pairing exists, and always with at least one circle. Each circle is odd, each of its members prefers the next to the one before, and nobody is in two.
- Each circle is to blame, since it has no way out. Say that everyone in a circle is sure of the member before them, and everyone else of their result in the fallback. Then nobody whom a circle's member would rather have would switch to them.
- The fallback leaves out exactly one member of each circle, the last, and is stable among those who remain.
- Nobody is left out needlessly. No smaller set of members, whoever they are, could be left out so that the rest have a stable pairing.
- Each circle starts with its member who comes first in the rankings. The circles, the named pairs and the unpaired all follow that order too.
- Well-formed rankings always get an answer. Any others are refused, for a mistake that they really have. The call always ends, and never panics unless memory runs out.

### Where the proofs stop
- By name, they cover keys that are a Text, an Int, or the sample record in proved.stet. To have them for another type, put a claim on your own function that calls the package, as slow/importer.sh does.
- A function of yours that calls the package can prove any of these claims, including `never panics` and `terminates`. But a program that says `must not panic` or `must terminate` can't be released with a call of the package, since Stet doesn't meet those lines from the package's claims.
- They say that a call ends, but not how soon.
- They don't say which of several stable pairings is returned, or which of several mistakes is reported.

## What's only tested
- The running time, by number and by name. test/large.stet runs seven groups of up to 1.2 million members, including both of the sizes above and some that are built to be slow. It fails if a call's best of five tries takes a second by number, or two by name. A machine that's slower at a fixed job gets longer in proportion. Time that grew with the square of a group's size, or of a ranking's length, would be far over those limits.
- Memory use. tests/memory.tests counts the bytes that a call asks for, in five shapes of group with up to 735 members. It allows 200 for each member and 50 for each choice, or 450 and 60 with short Text names.
- That members with names get the same pairing as they would with numbers.
- The wording of a mistake's message.

As a check on the claims themselves, tests/model.tests compares the package with a search of every pairing and every set of members to leave out, for all groups of four and random groups of up to ten.
