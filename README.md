# roommates
Pairs the members of one group, such as roommates or study partners, by their rankings of one another. A pairing is *stable* if no two members would both rather have each other than what they got. This package finds one with Irving's algorithm. Some groups have none, and then it returns the odd circles of members who chase one another, and a fallback that leaves out one member of each. For an office that has to house people anyway, it also makes a final room list, in which volunteers can take the single rooms, and checks one that staff have edited.

Add it to a Stet program with `stet add PATH/TO/THIS/FOLDER local/roommates`.

## Members with names
Give each member's acceptable partners, best first. A name can be any key, such as a Text or an id.

```stet
import local/roommates/named

fn main() {
  var rankings = Map<Text, List<Text>>()
  rankings["Ann"] = ["Bo", "Cy", "Di"]
  rankings["Bo"] = ["Cy", "Ann", "Di"]
  rankings["Cy"] = ["Ann", "Bo", "Di"]
  rankings["Di"] = ["Ann", "Bo"]

  match named.pair_up(rankings) {
    :stable(pairing) => Console.print("Pairs: {pairing.pairs}. Alone: {pairing.unpaired}.")
    :impossible(impasse) => {
      Console.print("No pairing is stable, because of {impasse.circles}.")
      Console.print("Without {impasse.left_out}, pair {impasse.fallback.pairs}.")
      Console.print("Alone: {impasse.fallback.unpaired}.")
    }
  }
}
```

Here Ann prefers Bo, who prefers Cy, who prefers Ann. So it reports that circle, leaves out Cy and pairs Ann with Bo. Di stays alone, since both of Di's choices have someone better. demo/main.stet shows both outcomes.

## Members with numbers
Members can also be numbered from 0. The answer then has each member's partner, or none.

```stet
import local/roommates

expect roommates.pair_up([[1, 2], [0, 2], [0, 1]]) == :stable([1, 0, none])
expect roommates.pair_up([[1, 2], [2, 0], [0, 1]])
  == :impossible(roommates.Impasse { circles: [[0, 1, 2]], left_out: [2], fallback: [1, 0, none] })
```

## A room list, and a check of edits
`room_list` finds partners for those whom the fallback leaves out, where it can. `check_pairs` takes a list of pairs that staff have edited, and changes nobody's partner. Both give the *switches*, which are the twos who would both rather have each other than what they got. With the rankings of Ann, Bo, Cy and Di from above:

```stet
list = named.room_list(rankings)
Console.print("Pairs: {list.pairs}. Alone: {list.alone}.")  // Ann with Di, and Bo with Cy.
Console.print("{list.stepped_out} stepped out of {list.circles}.")  // Ann stepped out.
Console.print("Switches: {list.switches}.")  // Ann and Cy.

edited: List<(Text, Text)> = [("Di", "Bo"), ("Cy", "Ann")]
checked = named.check_pairs(rankings, edited) catch roommates.InvalidPair(invalid) {
  Console.print("Please mend pair {invalid.at + 1}: {invalid}.")
  return
}

Console.print("Pairs: {checked.pairs}. Alone: {checked.alone}.")  // Ann with Cy, and Bo with Di.
Console.print("Switches: {checked.switches}.")  // Ann and Bo.
```

That needs `import local/roommates` too, for `InvalidPair`. By number, both answers have each member's partner, or none for those who are alone.

```stet
const four: List<List<Int>> = [[1, 2, 3], [2, 0, 3], [0, 1, 3], [0, 1]]

expect roommates.room_list(four) == roommates.RoomList {
  partners: [3, 2, 1, 0],
  circles: [[0, 1, 2]],
  stepped_out: [0],
  switches: [(0, 2)],
}

expect roommates.check_pairs(four, [(3, 1), (2, 0)])
  == roommates.CheckedList { partners: [2, 3, 0, 1], switches: [(0, 1)] }
```

If a stable pairing exists, the room list is `pair_up`'s. Otherwise:
- The fallback's pairs outside the circles stay.
- An *offer* is two members who accept each other. Each is in a circle or unpaired in the fallback, and they aren't in the same circle. Its cost is the sum of their places in each other's rankings, as given, counting from 1. Someone who doesn't rank a member back still takes up a place in that member's ranking.
- Offers are considered cheapest first. A tie goes to the one whose earlier member comes first in the group, and then likewise by its other member. An offer becomes a pair, unless either member, or anyone in either's circle, has already taken one.
- One member *steps out* of each circle: the one who took an offer, or else its last, who stays alone. The others pair off with their neighbors, starting just after that member.

**A room list isn't stable when it has circles.** It also needn't house the most people possible, or have the fewest switches, and it gives no hint that a better list exists.

The check takes pairs in any order, either way round, and they may leave anyone alone. It refuses a mistake in the rankings first. Then it fails with a `roommates.InvalidPair` if the list has a stranger (`:not_a_member`), someone paired with themself (`:themself`), someone in two pairs or a repeated pair (`:in_two_pairs`), or partners who don't both accept each other (`:not_accepted`). That has the pair at fault, and its position in the list, counting from 0.

In both answers, each pair and each switch appears once, with its earlier member first, sorted by that member and then the other. Those who are alone are in the group's order.

## Volunteers for single rooms
`room_list_with_volunteers` also takes those who wouldn't mind a single room, in the order that they came forward. Its answer is a room list like any other.

```stet
var rankings = Map<Text, List<Text>>()
rankings["Ann"] = ["Bo", "Cy"]
rankings["Bo"] = ["Cy", "Ann"]
rankings["Cy"] = ["Ann", "Bo"]

volunteers: List<Text> = ["Bo", "Ann"]
list = named.room_list_with_volunteers(rankings, volunteers) catch roommates.InvalidVolunteer(invalid) {
  Console.print("{invalid.volunteer} isn't in the group.")
  return
}

Console.print("Pairs: {list.pairs}. Alone: {list.alone}.")  // Ann with Cy. Bo is alone, and not Cy.
```

By number:

```stet
expect roommates.room_list_with_volunteers([[1, 2], [2, 0], [0, 1]], [1, 0]).partners == [2, none, 0]
```

Volunteers change nothing if a stable pairing exists. Otherwise they change these of the rules above:
- If a circle takes no offer, its volunteer steps out and stays alone, in place of its last member. Of several, it's the one who came forward first. Someone who's listed twice counts at their first place.
- A side of an offer is *in need* if neither that member nor anyone in their circle is a volunteer. Offers with both sides in need are considered first, and then those with one. Within each lot, costs and ties are as above.
- An offer with neither side in need is dropped, unless it's between two volunteers who would both be alone. Those offers are a last lot, so that no two who accept each other are both alone.

That list goes *by need*. It's compared with one that goes *by cost*, where all offers are considered by their costs and ties alone, as they are with no volunteers. There too, a circle that takes no offer has its first volunteer step out, or else its last member. You get the list by cost only if it leaves fewer members alone who didn't volunteer. On a tie, you get the list by need.

So of those who didn't volunteer, no more are alone than if nobody had. **This protects the number who are alone, and not each person.** Someone who'd have had a roommate may be alone in another's place. The comparison is only with having no volunteers, so one more volunteer can still leave more alone than the earlier ones did.

A volunteer may still get a roommate. A mistake in the rankings is refused first. Then a volunteer who isn't in the group makes the call fail with a `roommates.InvalidVolunteer`, which has the volunteer and their position in the list, counting from 0.

## When a member withdraws
The order of the map's keys decides ties, and who is last in a circle. **`rankings.swap_remove(name)` reorders the group,** since it moves the last member into the gap. That can change who is alone, even if whoever left had nothing to do with anyone. Comparing two maps won't show it, because `==` ignores their order.

Use `retain`, which keeps the order. Take the member out of the others' rankings too, or those are refused for ranking a stranger.

```stet
fn withdraw(edit rankings: Map<Text, List<Text>>, leaver: Text) {
  rankings.retain((member, _) => member != leaver)
  for _, edit ranking in rankings { ranking.retain(choice => choice != leaver) }
}
```

Call it as `withdraw(edit rankings, "Zoe")`, and take them off any list of volunteers or edited pairs as well. Others may still get new partners if the member had been ranked, since it's then a different group.

## What to expect
- A ranking can be short or empty, and the group can be of any size. Ranking someone who doesn't rank you back isn't a mistake, but two members are only paired if each ranks the other. So even a stable pairing may leave some alone.
- A ranking that has a stranger, its own member or a repeat makes the call fail with a `roommates.InvalidChoice`, which says whose ranking it is and what's wrong.
- A circle starts with whichever of its members comes first in the rankings. Each member prefers the next to the one before, and the last is the one whom `pair_up` leaves out.
- Someone whom `pair_up` leaves out gets no partner, even if they and another member who has none would accept each other.
- The same rankings, in the same order, always get the same answer. If several pairings are stable, it's one of them, and not necessarily the fairest.
- Time and memory grow in proportion to the number of members, choices, pairs and volunteers given. In `pair_up`, 3,000 numbered members who all rank one another take under a second, as do 500,000 who rank about eight each. With short Text names, each takes under two. A room list, with or without volunteers, or a check may take twice those limits. That covers groups who choose at random and groups who choose their neighbors, however they're numbered: 500,000 neighbors who are numbered at random take about half a second. The figures are for an optimized build, and were measured on the groups that are listed under "What's only tested".

## What's proved
These hold for every call, by number and by name, apart from the gaps listed below. They're proved of the algorithm itself, with no check of its answer at run time. The claims are at the top of each function, and their terms are in rules.stet and named_rules.stet. *The group's order* is that of the members' numbers, or of the map's keys.

Of `pair_up`:
- Partners always find each other acceptable, and nobody has two.
- Everyone is accounted for. By number, each member has one entry. By name, each is in the pairs, the unpaired or the left out exactly once, and no other name is.
- In a stable pairing, no two members both prefer each other to their result.
- Impossibility is only reported if no stable pairing exists, and always with at least one circle. Each circle is odd, each of its members prefers the next to the one before, and nobody is in two.
- No circle has a way out. If one of its members would rather have someone than the member before them, that someone wouldn't switch. They'd keep their result in the fallback or, if they're in a circle too, the member before them.
- The fallback leaves out exactly one member of each circle, the last, and is stable among those who remain.
- Nobody is left out needlessly. No smaller set of members, whoever they are, could be left out so that the rest have a stable pairing. Some of the rest may still be unpaired.
- Each circle starts with its earliest member in the group's order. The circles, the named pairs and the unpaired all follow that order too.
- Well-formed rankings always get an answer. Any others are refused, for a mistake that they really have. The call always ends, and never panics unless memory runs out.

Of `room_list`, `room_list_with_volunteers` and `check_pairs`:
- Partners always find each other acceptable, and nobody has two. Each member is either in a pair or alone, exactly once.
- The switches are exactly the twos who would both rather have each other. None is missed, invented or repeated.
- The pairs, the switches and those who are alone follow the group's order.
- In a room list, no two who accept each other are both alone.
- One member steps out of each circle, and the others are each paired with a neighbor in it.
- Every switch in a room list includes someone who stepped out.
- A room list only has circles if no stable pairing exists. They're odd, and nobody is in two.
- Whoever volunteers, a room list is `pair_up`'s stable pairing, or else has its circles and keeps its pairs outside them.
- If someone in a circle volunteered, everyone in it who didn't has a partner.
- Whoever volunteers, no more of the others are alone than in `room_list`'s answer. This claim is on `room_list`.
- At most one member of a circle is alone. It's whichever of them volunteered first, or the last member if none did.
- With no volunteers, `room_list_with_volunteers` gives `room_list`'s answer.
- The check gives back just the pairs that it was given.
- Input with no mistake always gets an answer. Any other is refused for a mistake that it really has, and a pair or a volunteer is only blamed if the rankings have none. The call always ends, and never panics unless memory runs out.

### Where the proofs stop
- That offers go first to those in need, and that the list by need is given unless the one by cost spares more, are only tested.
- That the rest of a circle are paired with neighbors is proved by number, and only tested by name.
- By name, the proofs cover keys that are a Text, an Int, or the sample record in proved.stet. To have them for another type, put a claim on your own function that calls the package. slow/importer.sh does that with every claim, for six kinds of name: a variant, a list of texts, a list of numbers, an optional list, a text with a list of texts, and an optional text with a list of numbers. Stet searches for the proofs afresh for each type, so use `stet prove --thorough`.
- A function of yours that calls the package can prove any of these claims, including `never panics` and `terminates`. But a program that says `must not panic` or `must terminate` can't be released with a call of the package, since Stet doesn't meet those lines from the package's claims.
- The proofs say that a call ends, but not how soon.
- They don't say which of several stable pairings is returned, or which of several mistakes is reported.

## What's only tested
- The running time, by number and by name. test/large.stet runs eight groups of up to 1.2 million members, including both of the sizes above, those 500,000 neighbors and some that are built to be slow. It fails if a call's best of five tries takes a second by number, or two by name. slow/neighbors.stet holds nine more to those limits, in which each move forces another and the members are numbered at random. test/large.stet holds the neighbors' room list to twice the limits. It does so for the room list and the check on four other groups, and slow/office.stet does on seven more, each also with a quarter of its members as volunteers. slow/office.stet has three where everyone volunteers, too. A machine that's slower at a fixed job gets longer in proportion. Time that grew with the square of a group's size, or of a ranking's length, would be far over those limits.
- Memory use. tests/memory.tests counts the bytes that a call asks for, in six shapes of group with up to 735 members. It allows 200 for each member and 50 for each choice, or 450 and 60 with short Text names. A room list or a check is allowed 400 and 150, or 900 and 160, and that's so even if everyone volunteers, once each.
- Which offers a room list takes, and so who steps out: their lots, their costs, the ties, and the choice between the two lists. tests/rooms.tests compares it with a slow, plain version of the rules above, for all groups of four and random groups of up to 65. It tries random volunteers too, each member in turn as the only one, and every order of volunteers in the groups of four that have a circle.
- That members with names get the same pairing, room list and check as they would with numbers.
- The wording of a mistake's message.

As a check on the claims themselves, tests/model.tests compares `pair_up` with a search of every pairing and every set of members to leave out, for all groups of four and random groups of up to ten.
