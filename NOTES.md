# Notes

## Open questions
None.

## Rules that must always hold
Of every call:
1. I'm only paired with someone whom I ranked, and who ranked me.
2. I have at most one partner, and I'm my partner's partner.
3. Well-formed input always gets an answer, and a mistake in it is reported and never guessed at.
4. Every rule holds by name too, where I'm listed exactly once: in a pair, alone or left out.
5. A call's time and memory are in proportion to the number of members, choices, pairs and
   volunteers given.

Of `pair_up`:

6. No two included members would both rather have each other than what they got.
7. We're only told that it's impossible when no stable pairing exists, and we're shown an odd circle
   in which each of us prefers the next member to the one before. It's one that we can't get out of.
8. The fallback leaves out exactly one member of each circle, and is stable among everyone else.
9. I'm never left out needlessly: the rest couldn't be stable with fewer of us left out.

Of a room list, with or without volunteers, and of `check_pairs`:

10. In a room list, no two of us who accept each other are both alone, even if both volunteered.
11. The switches are exactly the twos who would both rather have each other than what they got.
12. Every switch in a room list includes someone who stepped out of a circle.
13. The check changes nobody's partner.

Of volunteers:

14. If I didn't volunteer and someone in my circle did, I have a partner.
15. Volunteers never change the circles, or split a pair of the fallback that's outside them.
16. With no volunteers, the room list is just `room_list`'s.
17. Of those of us who didn't volunteer, no more are alone than if nobody had.
18. Offers go by need, unless going by cost alone leaves fewer of us alone who didn't volunteer.

## Other rules
- Having any acceptable partner is better than having none.
- Ranking someone who doesn't rank you back isn't a mistake. The two of you are just never paired,
  though they still take up a place in your ranking when an offer's cost is counted.
- It's a mistake to rank yourself, a stranger, or the same member twice.
- Only one mistake is reported. In the rankings it's the first, except that by name a stranger comes
  before any other. In a list of pairs it's the first pair at fault, which for someone in two pairs
  is the second of those. Among volunteers it's the first stranger.
- Names are compared exactly, so "bo" and "Bo " are strangers in a group that has "Bo".
