# roommates
This Stet package pairs the members of one group, such as roommates or study partners, by their rankings of one another.

It looks for a *stable* pairing, in which no two members would both rather have each other than what they got. Some groups have none, because of an odd *circle* of members who chase one another: Ann wants Bo, who wants Cy, who wants Ann. An office has to house those people anyway, so the package makes a final *room list* either way, and says who might then ask to move. It can give the single rooms to volunteers, and check a list that staff have edited.

## Make a room list
Run these commands in this folder. They create a program beside it, and add the package to that.

```sh
roommates=$PWD
stet new ../office tool empty
cd ../office
stet add "$roommates" local/roommates
```

Replace the new program's src/main.stet with this. Each member lists the partners that they'd accept, best first.

```stet
import local/roommates/named

fn main() {
  var rankings = Map<Text, List<Text>>()
  rankings["Ann"] = ["Bo", "Cy", "Di"]
  rankings["Bo"] = ["Cy", "Ann", "Di"]
  rankings["Cy"] = ["Ann", "Bo", "Di"]
  rankings["Di"] = ["Ann", "Bo"]
  rankings["Ed"] = ["Ann"]

  list = named.room_list(rankings)
  for (one, other) in list.pairs { Console.print("{one} shares with {other}.") }
  for member in list.alone { Console.print("{member} is alone.") }
  for circle in list.circles { Console.print("These chase one another: {circle.join(", ")}.") }
  for member in list.stepped_out { Console.print("{member} stepped out of their circle.") }
  for (one, other) in list.switches { Console.print("{one} and {other} would rather share.") }
}
```

Then run it.

```sh
stet run
```

It prints this:

```text
Ann shares with Di.
Bo shares with Cy.
Ed is alone.
These chase one another: Ann, Bo, Cy.
Ann stepped out of their circle.
Ann and Cy would rather share.
```

No pairing of this group is stable. Ann leaves the circle to share with Di, which lets Bo and Cy share. Ed is alone because Ann didn't rank Ed. Ann and Cy are a *switch*: two members who would both rather have each other than what they got.

A name can be any key, such as a Text or an id. *The group's order* is the order of the map's keys. Each pair and each switch appears once, with its earlier member first, and they're sorted by that member and then the other. Those who are alone are in the group's order too.

## Let volunteers take the single rooms
`room_list_with_volunteers` also takes those who wouldn't mind a single room, in the order that they came forward. It answers with the same kind of list. A volunteer may still get a roommate.

```stet
import local/roommates/named

fn main() {
  var rankings = Map<Text, List<Text>>()
  rankings["Ann"] = ["Bo", "Cy"]
  rankings["Bo"] = ["Cy", "Ann"]
  rankings["Cy"] = ["Ann", "Bo"]

  volunteers: List<Text> = ["Bo", "Ann"]
  list = named.room_list_with_volunteers(rankings, volunteers)
  Console.print("Alone: {list.alone.join(", ")}.")
}
```

With no volunteers Cy would be alone, but this prints:

```text
Alone: Bo.
```

Of those who didn't volunteer, no more are alone than if nobody had. **This protects the number who are alone, and not each person.** Someone who'd have had a roommate may be alone in another's place. The comparison is only with having no volunteers, so one more volunteer can still leave more of the others alone than the earlier ones did.

## How a list is made
If a stable pairing exists, that's the list, whoever volunteers. Otherwise the package starts from a *fallback*, which leaves out the last member of each circle and is stable among everyone else. A circle starts with its earliest member in the group's order, and each member prefers the next to the one before.

1. The fallback's pairs outside the circles stay.
2. The *offers* are listed. An offer is two members who accept each other, where each is in a circle or unpaired in the fallback, and they aren't in the same circle. Its cost is the sum of their places in each other's rankings, counting from 1. Someone who doesn't rank a member back still takes up a place in that member's ranking.
3. The offers are put in two orders, which are the same if nobody volunteers.
   - *By cost*, the cheapest comes first. A tie goes to the offer whose earlier member comes first in the group, and then likewise by its other member.
   - *By need*, they come in three lots, and go by cost within each. A side of an offer is *in need* if neither that member nor anyone in their circle is a volunteer. The first lot has both sides in need, and the second has one. The third has the offers between two volunteers who would both be alone. Any other offer is dropped.
4. Each order makes a list. In turn, each offer becomes a pair, unless either member, or anyone in either's circle, has already taken one.
5. In each list, one member *steps out* of each circle. It's the one who took an offer. If nobody did, it's the circle's first volunteer, or its last member if it has none, and they stay alone. Someone who volunteers twice counts at their first place. The rest of the circle pair off with their neighbors, starting just after whoever stepped out.
6. You get the list by need, unless the list by cost leaves fewer members alone who didn't volunteer.

**A room list isn't stable when it has circles.** It also needn't house the most people possible, or have the fewest switches, and it gives no hint that a better list exists.

## Check an edited list
`check_pairs` takes the pairs that staff have chosen, and finds the switches. It changes nobody's partner. The pairs may come in any order, either way round, and may leave anyone alone. The answer has its `pairs`, `alone` and `switches` in the same order as a room list's.

```stet
import local/roommates
import local/roommates/named

fn main() {
  var rankings = Map<Text, List<Text>>()
  rankings["Ann"] = ["Bo", "Cy", "Di"]
  rankings["Bo"] = ["Cy", "Ann", "Di"]
  rankings["Cy"] = ["Ann", "Bo", "Di"]
  rankings["Di"] = ["Ann", "Bo"]

  edited: List<(Text, Text)> = [("Di", "Bo"), ("Cy", "Ann")]
  checked = named.check_pairs(rankings, edited) catch roommates.InvalidPair(invalid) {
    Console.print("Please mend pair {invalid.at + 1}: {invalid}.")
    return
  }

  for (one, other) in checked.switches { Console.print("{one} and {other} would rather share.") }
}
```

It prints this:

```text
Ann and Bo would rather share.
```

## Ask only for a stable pairing
`pair_up` uses Irving's algorithm, and never gives a pairing that has a switch. It returns a stable pairing, or else the circles and the fallback.

```stet
import local/roommates/named

fn main() {
  var rankings = Map<Text, List<Text>>()
  rankings["Ann"] = ["Bo", "Cy", "Di"]
  rankings["Bo"] = ["Cy", "Ann", "Di"]
  rankings["Cy"] = ["Ann", "Bo", "Di"]
  rankings["Di"] = ["Ann", "Bo"]

  match named.pair_up(rankings) {
    :stable(pairing) => Console.print("Pairs: {pairing.pairs}. Alone: {pairing.unpaired}.")
    :impossible(impasse) => {
      Console.print("No pairing is stable, because of {impasse.circles}.")
      Console.print("Without {impasse.left_out}, pair {impasse.fallback.pairs}.")
      Console.print("Alone: {impasse.fallback.unpaired}.")
    }
  }
}
```

It prints this:

```text
No pairing is stable, because of [["Ann", "Bo", "Cy"]].
Without ["Cy"], pair [("Ann", "Bo")].
Alone: ["Di"].
```

Di is alone since both of Di's choices have someone better. Someone whom `pair_up` leaves out gets no partner, even if they and another member who has none would accept each other. demo/main.stet shows both outcomes.

## Use numbers in place of names
`local/roommates` has the same four calls for members who are numbered from 0. The group's order is then that of their numbers. An answer has each member's partner, or none for those who have no partner.

```stet
import local/roommates

const rankings: List<List<Int>> = [[1, 2, 3], [2, 0, 3], [0, 1, 3], [0, 1]]

expect roommates.room_list(rankings) == roommates.RoomList {
  partners: [3, 2, 1, 0],
  circles: [[0, 1, 2]],
  stepped_out: [0],
  switches: [(0, 2)],
}

expect roommates.room_list_with_volunteers([[1, 2], [2, 0], [0, 1]], [1, 0]).partners == [2, none, 0]

expect roommates.check_pairs(rankings, [(3, 1), (2, 0)])
  == roommates.CheckedList { partners: [2, 3, 0, 1], switches: [(0, 1)] }

expect roommates.pair_up([[1, 2], [0, 2], [0, 1]]) == :stable([1, 0, none])
expect roommates.pair_up([[1, 2], [2, 0], [0, 1]])
  == :impossible(roommates.Impasse { circles: [[0, 1, 2]], left_out: [2], fallback: [1, 0, none] })
```

## When the input has a mistake
A call fails with one mistake, and a mistake in the rankings comes before any other. Each failure prints as a sentence. To catch one by its type, import `local/roommates`, as the check above does.

- `roommates.InvalidChoice` means that a ranking has a stranger, its own member or a repeat. It says whose ranking it is and what's wrong.
- `roommates.InvalidVolunteer` means that a volunteer isn't in the group. It has the volunteer and their position in the list, counting from 0.
- `roommates.InvalidPair` means that an edited list has a stranger (`:not_a_member`), someone paired with themself (`:themself`), someone in two pairs or a repeated pair (`:in_two_pairs`), or partners who don't both accept each other (`:not_accepted`). It has the pair at fault and its position in the list, counting from 0.

## When a member withdraws
The order of the map's keys decides ties, and who is last in a circle. **`rankings.swap_remove(name)` reorders the group,** since it moves the last member into the gap. That can change who is alone, even if whoever left had nothing to do with anyone. Comparing two maps won't show it, because `==` ignores their order.

Use `retain`, which keeps the order. Take the member out of the others' rankings too, or those are refused for ranking a stranger.

```stet
fn withdraw(edit rankings: Map<Text, List<Text>>, leaver: Text) {
  rankings.retain((member, _) => member != leaver)
  for _, edit ranking in rankings { ranking.retain(choice => choice != leaver) }
}
```

Call it as `withdraw(edit rankings, "Zoe")`, and take them off any list of volunteers or edited pairs as well. Others may still get new partners if the member had been ranked, since it's then a different group.

## What to expect
- A ranking can be short or empty, and the group can be of any size.
- Ranking someone who doesn't rank you back isn't a mistake, but two members are only paired if each ranks the other. So even a stable pairing may leave some alone.
- The same rankings, in the same order, always get the same answer. If several pairings are stable, it's one of them, and not necessarily the fairest.

## What's proved
These hold for every call, by number and by name, apart from the gaps listed below. They're proved of the algorithm itself, with no check of its answer at run time. The claims are at the top of each function, and their terms are in rules.stet and named_rules.stet.

These are proved of `pair_up`:
- Partners always find each other acceptable, and nobody has two.
- Everyone is accounted for. By number, each member has one entry. By name, each is in the pairs, the unpaired or the left out exactly once, and no other name is.
- In a stable pairing, no two members both prefer each other to their result.
- Impossibility is only reported if no stable pairing exists, and always with at least one circle. Each circle is odd, each of its members prefers the next to the one before, and nobody is in two.
- No circle has a way out. If one of its members would rather have someone than the member before them, that someone wouldn't switch. They'd keep their result in the fallback or, if they're in a circle too, the member before them.
- The fallback leaves out exactly one member of each circle, the last, and is stable among those who remain.
- Nobody is left out needlessly. No smaller set of members, whoever they are, could be left out so that the rest have a stable pairing. Some of the rest may still be unpaired.
- Each circle starts with its earliest member in the group's order. The circles, the named pairs and the unpaired all follow that order too.
- Well-formed rankings always get an answer. Any others are refused, for a mistake that they really have. The call always ends, and never panics unless memory runs out.

These are proved of `room_list`, `room_list_with_volunteers` and `check_pairs`:
- Partners always find each other acceptable, and nobody has two. Each member is either in a pair or alone, exactly once.
- The switches are exactly the twos who would both rather have each other. None is missed, invented or repeated.
- The pairs, the switches and those who are alone follow the group's order.
- In a room list, no two who accept each other are both alone.
- One member steps out of each circle, and the others are each paired with a neighbor in it.
- Every switch in a room list includes someone who stepped out.
- A room list only has circles if no stable pairing exists. They're odd, and nobody is in two.
- Whoever volunteers, a room list is `pair_up`'s stable pairing, or else has its circles and keeps its pairs outside them.
- If someone in a circle volunteered, everyone in it who didn't has a partner.
- Whoever volunteers, no more of the others are alone than in `room_list`'s answer. This claim is on `room_list`.
- At most one member of a circle is alone. It's whichever of them volunteered first, or the last member if none did.
- With no volunteers, `room_list_with_volunteers` gives `room_list`'s answer.
- The check gives back just the pairs that it was given.
- Input with no mistake always gets an answer. Any other is refused for a mistake that it really has, and a pair or a volunteer is only blamed if the rankings have none. The call always ends, and never panics unless memory runs out.

### Where the proofs stop
- The proofs don't say which offers a room list takes, or whether it goes by need or by cost.
- That the rest of a circle are paired with neighbors is proved by number, and only tested by name.
- By name, the proofs cover keys that are a Text, an Int, or the sample record in proved.stet. To have them for another type, put a claim on your own function that calls the package. Every claim has been proved that way for six more kinds of name: a variant, a list of texts, a list of numbers, an optional list, a text with a list of texts, and an optional text with a list of numbers. Stet searches for the proofs afresh for each type, so use `stet prove --thorough`.
- A function of yours that calls the package can prove any of these claims, including `never panics` and `terminates`. But a program that says `must not panic` or `must terminate` can't be released with a call of the package, since Stet doesn't meet those lines from the package's claims.
- The proofs say that a call ends, but not how soon.
- They don't say which of several stable pairings is returned, or which of several mistakes is reported.

## What's only tested
You can rely on these too, but they've been tried on many groups and not proved for all.

- **A room list follows the steps above.** That includes the costs, the ties, the lots and the choice between the two lists, and so who steps out. It's compared with a slow, plain version of those steps, for every group of four and for random larger ones.
- **Names and numbers get the same answers,** from every call.
- **Time grows in proportion to the input,** which is the members, choices, pairs and volunteers given. In `pair_up`, 3,000 numbered members who all rank one another take under a second, as do 500,000 who rank about eight each. With short Text names, each takes under two. A room list, with or without volunteers, or a check may take twice those limits. That covers groups who choose at random, groups who choose their neighbors, however they're numbered, and some that are built to be slow. The figures are for an optimized build, and a slower machine needs longer: 500,000 neighbors who are numbered at random took about half a second on the machine that set the limits, and up to one and a half on another.
- **Memory grows in proportion too.** `pair_up` asks for at most 200 bytes for each member and 50 for each choice, or 450 and 60 with short Text names. A room list or a check asks for at most 400 and 150, or 900 and 160, even if everyone volunteers, once each. That's only measured on groups of up to 735 members.
- **A mistake's message** says who is at fault, and why.

AGENTS.md says how to work on the package, and where each of these is tested.
