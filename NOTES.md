# Notes

## Open questions
- SPEC.md doesn't say which member of a circle the fallback leaves out. Any one would keep the rest
  stable. For now it's the one who chases the circle's lowest-numbered member, so the same rankings
  always leave out the same people. A caller who wants a lottery has to shuffle the members first.
- Should those who are left out be offered one another, or someone who's unpaired? For now they
  aren't, as SPEC.md says. So an impasse among four who all rank one another gives one pair, and two
  without a partner. Pairing those two would house everyone, but wouldn't be stable.
- SPEC.md doesn't say which of several stable pairings to return. For now the members' order settles
  it, with no thought of fairness. Finding the best total rank is NP-hard, so it would cost rule 9.

## Rules that must always hold
1. I'm only paired with someone whom I ranked, and who ranked me.
2. I have at most one partner, and I'm my partner's partner.
3. No two included members would both rather have each other than what they got.
4. We're only told that it's impossible when no stable pairing exists, and we're shown an odd circle
   in which each of us prefers the next member to the one before. It's one that we can't get out of.
5. The fallback leaves out exactly one member of each circle, and is stable among everyone else.
6. I'm never left out needlessly: the rest couldn't be stable with fewer of us left out.
7. Well-formed rankings always get an answer, and a mistake in them is reported and never guessed at.
8. All of that holds by name too, where I'm listed exactly once: in a pair, unpaired or left out.
9. The time that a call takes is in proportion to the number of members and choices.

## Other rules
- Having any acceptable partner is better than having none.
- Ranking someone who doesn't rank you back isn't a mistake. The two of you are just never paired.
- It's a mistake to rank yourself, a stranger, or the same member twice.
- Only one mistake is reported. It's the first, except that by name a stranger comes before any other.
- Names are compared exactly, so "bo" and "Bo " are strangers in a group that has "Bo".
