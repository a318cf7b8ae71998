// Runs very large groups through the built package, by number and by name. It checks each answer,
// and holds each call to the time that README.md promises.

import random
import roommates { CheckedList, Outcome, Partners, RoomList }
import ../named

const limit_by_number = 1s
const limit_by_name = 2s

// What `yardstick` takes under `stet test --scripts`, on the machine that README.md was timed on.
const usual_yardstick = 200ms

fn main() {
  _ = solved("3,000 members who rank everyone", complete(3_000))
  _ = solved("500,000 members who rank about 8", sparse(500_000, 2_000_000))
  run_neighbors()
  _ = solved("2,000 members who all agree", unanimous(2_000))
  _ = solved("a long path that leads to many rotations", long_path(200_000))

  if solved("one circle of 1,000,001", circles(1, 1_000_001)) is not :impossible(_) {
    panic("the circle wasn't found")
  }

  outcome = solved("300,000 circles of 3", circles(300_000, 3))
  if not (outcome is :impossible(impasse) and impasse.circles.size == 300_000) {
    panic("some circles weren't found")
  }

  _ = solved("one member who ranks 500,000, and is ranked by them all", star(500_000))

  // The first two have README.md's sizes, and an impasse, which makes a room list do all its work.
  // slow/office.stet has the other groups.
  run_office_calls(
    "3,000 members in circles, with 4.5 million offers",
    after_circles(complete(3_000)),
  )
  run_office_calls(
    "500,000 members who rank about 8, and a circle",
    beside_a_circle(sparse(500_000, 2_000_000)),
  )
  run_office_calls("300,000 circles of 3", circles(300_000, 3))
  run_office_calls("one member who ranks 500,000", star(500_000))
}

// Students choose their eight neighbors, but are numbered in some unrelated order.
pub fn run_neighbors() {
  rankings = renumbered(neighbors(500_000, [1, 2, 3, 4]))
  :stable(partners) = solved("500,000 neighbors, numbered at random", rankings)
    else panic("the stable pairing wasn't found")

  // Several pairings are stable. This says which, so that tuning can't change it unnoticed.
  var fingerprint = 0
  for member, partner in partners {
    fingerprint += member * (partner else panic("nobody is alone"))
  }

  if fingerprint != 31_231_996_887_858_802 { panic("it's a different pairing") }

  list = timed("  room list", 2 * limit_by_number, () => {
    roommates.room_list(rankings) catch invalid { panic("{invalid}") }
  })

  by_name = with_names(rankings)
  named_list = timed("    by name", 2 * limit_by_name, () => {
    named.room_list(by_name) catch invalid { panic("{invalid}") }
  })

  if list.partners != partners or named_list.pairs != pairing_by_name(partners, Set()).pairs {
    panic("the room list isn't the stable pairing")
  }
}

// Times a fixed job that shares no code with the package, but jumps around in memory as it does.
fn yardstick() -> Duration {
  started = Clock.monotonic()
  var rng = random.new(3), items = List.filled_by(10_000_000, at => at)
  rng.shuffle(edit items)
  if items.is_sorted() { panic("the shuffle did nothing") }
  Clock.monotonic() - started
}

// A slower or busier machine gets longer, in proportion, and a call gets five tries.
fn timed<Answer: Owned>(title: Str, limit: Duration, call: fn() -> Answer) -> Answer {
  for _ in 0..5 {
    started = Clock.monotonic()
    answer = call()
    elapsed = Clock.monotonic() - started
    allowed = if elapsed < limit {
      limit
    } else {
      max(limit, limit * yardstick().ms() / usual_yardstick.ms())
    }

    Console.print("{title}: {elapsed.ms()} ms, out of {allowed.ms()}")
    if elapsed < allowed { return answer }
  }

  panic("that took too long")
}

pub fn solved(title: Str, rankings: [List<Int>]) -> Outcome {
  outcome = timed(title, limit_by_number, () => {
    roommates.pair_up(rankings) catch invalid { panic("{invalid}") }
  })

  match outcome {
    :stable(partners) => check_stable(rankings, partners, Set())
    :impossible(impasse) => check_stable(rankings, impasse.fallback, Set.of(impasse.left_out))
  }

  by_name = with_names(rankings)
  named_outcome = timed("  by name", limit_by_name, () => {
    named.pair_up(by_name) catch invalid { panic("{invalid}") }
  })

  if named_outcome != outcome_by_name(outcome) { panic("the answer by name is different") }
  outcome
}

// Makes a room list, and checks its pairs. Then it checks no pairs, which has the most switches.
// Last, a quarter of the group volunteers, which puts offers in every lot.
pub fn run_office_calls(title: Str, rankings: [List<Int>]) {
  Console.print("{title}:")
  by_name = with_names(rankings)
  list = timed("  room list", 2 * limit_by_number, () => {
    roommates.room_list(rankings) catch invalid { panic("{invalid}") }
  })

  check_switches(list)
  named_list = timed("    by name", 2 * limit_by_name, () => {
    named.room_list(by_name) catch invalid { panic("{invalid}") }
  })

  checked = checked_both_ways("  its check", rankings, by_name, list.partners)
  expected = named.RoomList {
    pairs: checked.pairs,
    alone: checked.alone,
    circles: list.circles.map(circle => circle.map(name_of)),
    stepped_out: list.stepped_out.map(name_of),
    switches: checked.switches,
  }

  if named_list != expected or named_list.switches != list.switches.map(names_of) {
    panic("the room list by name is different")
  }

  _ = checked_both_ways(
    "  a check of no pairs",
    rankings,
    by_name,
    List.filled(rankings.size, none),
  )

  run_with_volunteers(rankings, by_name, rankings.size / 4)
}

pub fn run_with_volunteers(rankings: [List<Int>], by_name: Map<Text, List<Text>>, count: Int) {
  var rng = random.new(5)
  volunteers = rng.sample(List.filled_by(rankings.size, member => member), count)
  list = timed("  room list with {count} volunteers", 2 * limit_by_number, () => {
    roommates.room_list_with_volunteers(rankings, volunteers) catch invalid { panic("{invalid}") }
  })

  check_switches(list)
  willing = Set.of(volunteers)
  for circle in list.circles {
    if circle.any(member => willing.has(member))
        and circle.any(member => not willing.has(member) and list.partners[member] is none) {
      panic("someone in {circle[0]}'s circle is alone in place of a volunteer")
    }
  }

  names = volunteers.map(name_of)
  named_list = timed("    by name", 2 * limit_by_name, () => {
    named.room_list_with_volunteers(by_name, names) catch invalid { panic("{invalid}") }
  })

  if named_list.pairs != pairing_by_name(list.partners, Set()).pairs {
    panic("the room list by name is different")
  }
}

fn check_switches(list: RoomList) {
  stepped_out = Set.of(list.stepped_out)
  for (one, other) in list.switches {
    if not stepped_out.has(one) and not stepped_out.has(other) {
      panic("{one} and {other} would switch, though neither stepped out")
    }

    if list.partners[one] is none and list.partners[other] is none {
      panic("{one} and {other} are both alone")
    }
  }
}

fn checked_both_ways(
  title: Str,
  rankings: [List<Int>],
  by_name: Map<Text, List<Text>>,
  partners: Partners,
) -> named.CheckedList<Text> {
  var pairs = List<(Int, Int)>(), rng = random.new(4)
  for member, entry in partners {
    if entry is some(partner) and partner < member { pairs.push((member, partner)) }
  }

  rng.shuffle(edit pairs)
  checked = timed(title, 2 * limit_by_number, () => {
    roommates.check_pairs(rankings, pairs) catch invalid { panic("{invalid}") }
  })

  if checked != (CheckedList { partners, switches: switches_in(rankings, partners) }) {
    panic("the check is wrong")
  }

  named_pairs = pairs.map(names_of)
  named_checked = timed("    by name", 2 * limit_by_name, () => {
    named.check_pairs(by_name, named_pairs) catch invalid { panic("{invalid}") }
  })

  pairing = pairing_by_name(partners, Set())
  expected = named.CheckedList {
    pairs: pairing.pairs,
    alone: pairing.unpaired,
    switches: checked.switches.map(names_of),
  }

  if named_checked != expected { panic("the check by name is different") }
  named_checked
}

// Sorts everyone's wishes, so that two members who wish for each other have theirs side by side.
fn switches_in(rankings: [List<Int>], partners: Partners) -> List<(Int, Int)> {
  var wishes = List<(Int, Int)>(), switches = List<(Int, Int)>()
  for member, ranking in rankings {
    for other in ranking {
      if partners[member] == other { break }
      wishes.push((min(member, other), max(member, other)))
    }
  }

  wishes.sort_by_int(wish => wish.0 * rankings.size + wish.1)
  for at in 1..wishes.size {
    if wishes[at - 1] == wishes[at] { switches.push(wishes[at]) }
  }

  switches
}

fn name_of(member: Int) -> Text { "#{member}" }

fn names_of(two: (Int, Int)) -> (Text, Text) { (name_of(two.0), name_of(two.1)) }

pub fn with_names(rankings: [List<Int>]) -> Map<Text, List<Text>> {
  var by_name = Map<Text, List<Text>>()
  for member, ranking in rankings { by_name[name_of(member)] = ranking.map(name_of) }
  by_name
}

fn outcome_by_name(outcome: Outcome) -> named.Outcome<Text> {
  match outcome {
    :stable(partners) => :stable(pairing_by_name(partners, Set()))
    :impossible(impasse) => :impossible(named.Impasse {
      circles: impasse.circles.map(circle => circle.map(name_of)),
      left_out: impasse.left_out.map(name_of),
      fallback: pairing_by_name(impasse.fallback, Set.of(impasse.left_out)),
    })
  }
}

fn pairing_by_name(partners: Partners, left_out: Set<Int>) -> named.Pairing<Text> {
  included =
    List.filled_by(partners.size, member => member).filter(member => not left_out.has(member))
  named.Pairing {
    pairs: included.filter_map(member => {
      partner = try partners[member]
      if member < partner { (name_of(member), name_of(partner)) } else { none }
    }),
    unpaired: included.filter(member => partners[member] is none).map(name_of),
  }
}

fn check_stable(rankings: [List<Int>], partners: Partners, left_out: Set<Int>) {
  var wishes = Set<(Int, Int)>()
  for member, ranking in rankings {
    if partners[member] is some(partner) {
      if partners[partner] != member or not ranking.has(partner) or left_out.has(member) {
        panic("{member} can't be paired with {partner}")
      }
    }

    if left_out.has(member) { continue }
    for other in ranking {
      if partners[member] == other { break }
      if wishes.has((other, member)) { panic("{member} and {other} prefer each other") }
      wishes.add((member, other))
    }
  }
}

pub fn unanimous(size: Int) -> List<List<Int>> {
  everyone = List.filled_by(size, member => member)
  everyone.map(member => everyone.filter(other => other != member))
}

pub fn complete(size: Int) -> List<List<Int>> { shuffled(unanimous(size)) }

pub fn sparse(size: Int, friendships: Int) -> List<List<Int>> {
  var rng = random.new(1), rankings = List.filled(size, List<Int>())
  for _ in 0..friendships {
    (one, other) = (rng.below(size), rng.below(size))
    if one == other { continue }
    rankings[one].push_unique(other)
    rankings[other].push_unique(one)
  }

  shuffled(rankings)
}

fn shuffled(take rankings: List<List<Int>>) -> List<List<Int>> {
  var rng = random.new(2)
  for edit ranking in rankings { rng.shuffle(edit ranking) }
  rankings
}

// Around a ring, each member ranks those who are these distances ahead, and then those as far
// behind, in the opposite order. So the rotations take everyone halfway down their ranking.
pub fn neighbors(size: Int, distances: [Int]) -> List<List<Int>> {
  steps = distances + distances.reversed().map(distance => -distance)
  List.filled_by(size, member => steps.map(step => (member + step).floor_mod(size)))
}

// It's the same group, but members who rank each other are no longer close together in memory.
pub fn renumbered(rankings: [List<Int>]) -> List<List<Int>> {
  var rng = random.new(6), numbers = List.filled_by(rankings.size, member => member)
  rng.shuffle(edit numbers)
  var result = List.filled(rankings.size, List<Int>())
  for member, ranking in rankings {
    result[numbers[member]] = ranking.map(other => numbers[other])
  }

  result
}

// The hub ranks the others in the opposite order to their proposals, so each displaces the last.
fn star(size: Int) -> List<List<Int>> {
  var rankings: List<List<Int>> = List.filled(size + 1, [0])
  rankings[0] = List.filled_by(size, rank => size - rank)
  rankings
}

pub fn circles(count: Int, size: Int) -> List<List<Int>> {
  List.filled_by(count * size, member => {
    start = member - member % size
    [start + (member + 1) % size, start + (member + size - 1) % size]
  })
}

fn beside_a_circle(take rankings: List<List<Int>>) -> List<List<Int>> {
  (a, b, c) = (rankings.size, rankings.size + 1, rankings.size + 2)
  rankings.append([[b, c], [c, a], [a, b]])
  rankings
}

// Puts everyone in a circle of three, so that all their other choices can only be offers.
pub fn after_circles(rankings: [List<Int>]) -> List<List<Int>> {
  var result = circles(rankings.size / 3, 3)
  for member, ranking in rankings {
    result[member].append(ranking.filter(other => other / 3 != member / 3))
  }

  result
}

// The first 2 * size members are an even circle, which makes a path of `size` members. The last of
// those also ranks one member in each of `size` circles of four, so the path leads to each in turn.
pub fn long_path(size: Int) -> List<List<Int>> {
  var rankings = List<List<Int>>()
  for member in 0..size { rankings.push([size + member, size + (member + 1) % size]) }
  for member in 0..size { rankings.push([(member + size - 1) % size, member]) }

  end = size - 1
  for _ in 0..size {
    (a, b, c, d) = (rankings.size, rankings.size + 1, rankings.size + 2, rankings.size + 3)
    rankings.append([[d, end, c], [c, d], [a, b], [b, a]])
    rankings[end].insert(rankings[end].size - 1, a)
  }

  rankings
}
