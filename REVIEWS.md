# Reviews

## 2027-01-07, of commit 10186de
**No bug found:** no wrong answer, panic or runaway time. There are three things for the owner to decide.

### What I tried
All of it was through programs that add the package, which aren't committed.
- 100,000 random groups of up to 41, through all four calls, by number and by name. They had rings, ties, one-sided and empty rankings, repeated volunteers, edited pairs, and mistakes such as the largest and smallest Int. 57,100 had circles. Every room list, check and refusal matched a model in Python, written from the tickets and NOTES.md. For the 51,726 groups of up to nine, a search of every pairing agreed on whether one is stable.
- Twelve large groups, of up to a million members or nine million choices, including huge circles, a hub and a mass of tied offers. Also a million repeated volunteers, and keys that are negative, multiples of 2^44, tuples, records or long non-ASCII names. No call took over 9 s, and none showed time growing faster than the input.
- README.md's examples, which give what it says, and a release of a program made of them. slow/importer.sh passes, and `must not panic` and `must terminate` are refused as README.md says.

### For the owner to decide
1. **Should a volunteer be able to cost someone else their roommate?** Take Ann: Bo, Cy, Gus. Bo: Cy, Ann, Di. Cy: Ann, Bo. Di: Ed, Flo, Bo, Hal. Ed: Flo, Di. Flo: Di, Ed. Gus: Ann. Hal: Ann, Di.
   - With no volunteers nobody is alone. The pairs are Ann–Gus, Bo–Cy, Di–Hal and Ed–Flo.
   - If Gus volunteers, the pairs are Ann–Cy, Bo–Di and Ed–Flo. Gus is alone, and so is Hal, who didn't volunteer.

   That follows the ticket's order of offers, and README.md says that a list needn't house the most people possible. But it works against the ticket's aim, and nothing warns the office. In 69 of my random groups, volunteers raised the number of others who were alone.
2. **Do README.md's times cover every group of those sizes?** It says that 500,000 members who rank about eight each take under a second. Have each member m rank m+1, m+2, m+3, m+4, m−4, m−3, m−2 and m−1, modulo 500,000, and then renumber the members at random.
   - `pair_up` took 2.8 s at best of five, or 4.4 s by name, where the limit is 2 s. `room_list` took 3.5 s, where it's also 2 s.
   - This machine is slow, and test/large.stet's yardstick would allow it about 1.4 times each limit. All three are still over. A random group like that test's took 1.2 s in `pair_up`, and this one took 0.4 s before it was renumbered.

   The time still grows in proportion, and it's only seconds. Either the figures are for typical groups, and README.md should say so, or this group needs tuning.
3. **Should two volunteers who accept each other both get single rooms?** This is the open question in NOTES.md, and its example behaves as described. The volunteers Ann and Di are paired with each other, though that spares nobody and the ticket has no lot for such an offer. Leaving both alone would break the earlier ticket's rule that no two who accept each other are both alone.
