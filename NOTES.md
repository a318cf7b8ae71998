# Notes

## Rules that must always hold
Of every call, by number and by name:
1. I have at most one partner. I'm my partner's partner, and we each ranked the other.
2. I'm in the answer exactly once: in a pair, alone or left out.
3. Well-formed input always gets an answer, and a mistake in it is reported and never guessed at.
4. A call's time and memory are in proportion to the number of members, choices, pairs and
   volunteers given.

Of `pair_up`:

5. No two included members would both rather have each other than what they got.
6. We're only told that it's impossible when no stable pairing exists, and we're shown an odd circle
   in which each of us prefers the next member to the one before. It's one that we can't get out of.
7. The fallback leaves out exactly one member of each circle, and the rest couldn't be stable with
   fewer of us left out.

Of a room list, whoever volunteers:

8. It has `pair_up`'s circles, and keeps the pairs outside them.
9. No two of us who accept each other are both alone, even if both volunteered.
10. The switches are exactly the twos who would both rather have each other than what they got, and
    each includes someone who stepped out of a circle.
11. If I didn't volunteer and someone in my circle did, I have a partner.
12. Of those of us who didn't volunteer, no more are alone than if nobody had. Offers go by need,
    unless going by cost alone leaves fewer of us alone.

Of `check_pairs`:

13. It changes nobody's partner, and its switches are exact, as a room list's are.

## Other rules
- Having any acceptable partner is better than having none.
- Only one mistake is reported. In the rankings it's the first, except that by name a stranger comes
  before any other. In a list of pairs it's the first pair at fault, which for someone in two pairs
  is the second of those. Among volunteers it's the first stranger.
- Names are compared exactly, so "bo" and "Bo " are strangers in a group that has "Bo".
