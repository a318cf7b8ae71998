# Reviews

## 2027-01-07, of commit 10186de
**No bug found:** no wrong answer, panic or runaway time. There are three things for the owner to decide.

### What I tried
All of it was through programs that add the package, which aren't committed.
- 100,000 random groups of up to 41, through all four calls, by number and by name. They had rings, ties, one-sided and empty rankings, repeated volunteers, edited pairs, and mistakes such as the largest and smallest Int. 57,100 had circles. Every room list, check and refusal matched a model in Python, written from the tickets and NOTES.md. For the 51,726 groups of up to nine, a search of every pairing agreed on whether one is stable.
- Twelve large groups, of up to a million members or nine million choices, including huge circles, a hub and a mass of tied offers. Also a million repeated volunteers, and keys that are negative, multiples of 2^44, tuples, records or long non-ASCII names. No call took over 9 s, and none showed time growing faster than the input.
- README.md's examples, which give what it says, and a release of a program made of them. slow/importer.sh passes, and `must not panic` and `must terminate` are refused as README.md says.

### For the owner to decide
1. **Should a volunteer be able to cost someone else their roommate?** Take Ann: Bo, Cy, Gus. Bo: Cy, Ann, Di. Cy: Ann, Bo. Di: Ed, Flo, Bo, Hal. Ed: Flo, Di. Flo: Di, Ed. Gus: Ann. Hal: Ann, Di.
   - With no volunteers nobody is alone. The pairs are Ann–Gus, Bo–Cy, Di–Hal and Ed–Flo.
   - If Gus volunteers, the pairs are Ann–Cy, Bo–Di and Ed–Flo. Gus is alone, and so is Hal, who didn't volunteer.

   That follows the ticket's order of offers, and README.md says that a list needn't house the most people possible. But it works against the ticket's aim, and nothing warns the office. In 69 of my random groups, volunteers raised the number of others who were alone.
2. **Do README.md's times cover every group of those sizes?** It says that 500,000 members who rank about eight each take under a second. Have each member m rank m+1, m+2, m+3, m+4, m−4, m−3, m−2 and m−1, modulo 500,000, and then renumber the members at random.
   - `pair_up` took 2.8 s at best of five, or 4.4 s by name, where the limit is 2 s. `room_list` took 3.5 s, where it's also 2 s.
   - This machine is slow, and test/large.stet's yardstick would allow it about 1.4 times each limit. All three are still over. A random group like that test's took 1.2 s in `pair_up`, and this one took 0.4 s before it was renumbered.

   The time still grows in proportion, and it's only seconds. Either the figures are for typical groups, and README.md should say so, or this group needs tuning.
3. **Should two volunteers who accept each other both get single rooms?** This is the open question in NOTES.md, and its example behaves as described. The volunteers Ann and Di are paired with each other, though that spares nobody and the ticket has no lot for such an offer. Leaving both alone would break the earlier ticket's rule that no two who accept each other are both alone.

## 2027-01-07, of commit 63908f6
This looked where the review above didn't. **It found one minor bug, in what an importer can prove,** and no wrong answer, panic or runaway time. There are two more things for the owner to decide.

### Bug: an importer can't prove every rule if a name is a list
Run `stet prove --thorough` in a program that adds the package and has this:

```stet
import local/roommates/named
import local/roommates/named_rules
import local/roommates/rules

type Name = List<Text>  // Such as ["Ann", "Lee"].

pub fn rooms(rankings: Map<Name, List<Name>>, volunteers: [Name]) -> named.RoomList<Name> {
  claim if succeeds {
    every circle in result.circles {
      named_rules.leaves_only(circle, rules.single_of(circle, volunteers), result.pairs)
    }
  }

  named.room_list_with_volunteers(rankings, volunteers)
}

fn main() { _ = rooms(Map(), []) catch _ {} }
```

- **The right answer** is that it passes, as it does with `type Name = Text`. The claim is the package's own, on who in a circle is alone. README.md says that a name can be any key, that a caller gets the proofs for another type by putting a claim on their own function, and that it "can prove any of these claims".
- **What happened:** `prove: NOT READY: it compiles, but the claim at src/main.stet:8 isn't proved.` It's the same with `List<Int>`.
- slow/importer.sh fails on that claim too, if its `Guest` is `List<Text>` or `(Text, List<Text>)`. With `(Text?, List<Int>)` it also fails on `pair_up`'s claim that no stable pairing exists, and on one of the package's lemmas.

It's minor, since such keys are unusual and the answers for `List<Text>` were right when run. For some of these the prover says that it "may be a gap in Stet".

### What I tried
All of it was in scratch programs and clones, which aren't committed.
- **An importer's proofs for other keys.** slow/importer.sh passes with twelve other kinds, including ranged and distinct numbers, a Uuid, optionals, `(Text, Text)`, `List<u8>` and a record that holds a list. `stet prove deps` passes too.
- **Answers for other keys.** 2,000 groups for each of 18 kinds, including optionals, variants, lists, decimals, and texts that are empty or differ only by a NUL. All gave the same answer as by number.
- **One map, edited 100,000 times** as members joined and left, by `swap_remove`, `retain` and `clear`. Each answer matched the one by number, and a volunteer who had left was always refused.
- **Known answers.** Three textbook groups, and 20,000 groups of up to 2,000 that were built around chosen circles and then shuffled. Just those circles and unpaired members came back. Repeating the volunteers, dropping those who are paired outside the circles, or adding one whom nobody ranks changed no pair.
- **Other callers.** Those 20,000 ran through a wrapper built for JavaScript and for Wasm, which agreed. 64 tasks that shared one map got the same answers as calls made in turn. The tests and the demo from three earlier tickets pass unchanged on today's code.
- **Memory.** The real peak grew in proportion up to two million members or 16 million choices, at under 40% of the test's allowance for short names. 60,000 calls, a third of them refused, leaked nothing.
- **The messages** of refusals, with blank, multi-line and record names. Each named a real mistake.

### For the owner to decide
Both follow README.md and the tickets. The three questions above are still open too.

1. **Should it matter to me that an unrelated student withdraws?** Take Zoe, who ranks nobody and whom nobody ranks, and then Ann: Bo, Cy. Bo: Cy, Ann. Cy: Ann, Bo. Zoe and Cy are alone.
   - After `rankings.swap_remove("Zoe")`, Bo is alone in place of Cy, since that moves Cy to the front of the map.
   - If Zoe is removed by `retain`, it's still Cy. The two maps are `==`, and yet get different room lists.

   README.md says that the keys' order counts, but not that a Map's only call for removing one key changes it. A sentence there would warn an office that reruns its list.
2. **Should two be left alone when other offers would house everyone?** Take Ann: Bo, Cy, Gus. Bo: Cy, Ann, Hal. Cy: Ann, Bo. Di: Ed, Flo, Gus. Ed: Flo, Di. Flo: Di, Ed. Gus: Ann, Di. Hal: Bo, with no volunteers.
   - The room list takes Ann–Gus, and leaves Flo and Hal alone, with two switches.
   - Ann–Cy, Bo–Hal, Di–Gus and Ed–Flo house all eight, also with two switches.

   This is README.md's "needn't house the most people possible". Staff get no hint that a better list exists, since Flo and Hal don't accept each other.
