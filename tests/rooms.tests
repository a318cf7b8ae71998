// Compares the office's calls with slow, plain versions that share no code with them.

import random
import roommates { CheckedList, InvalidPair, PairMistake, Partners, RoomList }
import ./generated {
  all_rankings, every_group_of_four, random_group, random_volunteers, rings_with_offers,
}
import ./model { would_switch }

// Lists every two members, in order.
pub fn twos(size: Int) -> List<(Int, Int)> {
  var found = List<(Int, Int)>()
  for one in 0..size {
    for other in one + 1..size { found.push((one, other)) }
  }

  found
}

fn accept_each_other(rankings: [List<Int>], one: Int, other: Int) -> Bool {
  (rankings.get(one) is some(mine) and mine.has(other)) and rankings[other].has(one)
}

fn partners_in(size: Int, pairs: [(Int, Int)]) -> Partners {
  var partners: Partners = List.filled(size, none)
  for (one, other) in pairs {
    partners[one] = other
    partners[other] = one
  }

  partners
}

fn plain_switches(rankings: [List<Int>], partners: Partners) -> List<(Int, Int)> {
  twos(rankings.size).filter(((one, other)) => {
    would_switch(rankings[one], partners[one], other)
      and would_switch(rankings[other], partners[other], one)
  })
}

fn is_at_fault(rankings: [List<Int>], pairs: [(Int, Int)], at: Int, mistake: PairMistake) -> Bool {
  (one, other) = pairs[at]
  match mistake {
    :not_a_member => rankings.get(one) is none or rankings.get(other) is none
    :themself => one == other
    :in_two_pairs => pairs[..at].any(((a, b)) => [a, b].has(one) or [a, b].has(other))
    :not_accepted => not accept_each_other(rankings, one, other)
  }
}

fn first_at_fault(rankings: [List<Int>], pairs: [(Int, Int)]) -> Int? {
  for at in 0..pairs.size {
    if PairMistake.all.any(mistake => is_at_fault(rankings, pairs, at, mistake)) { return at }
  }

  none
}

fn expect_right_check(rankings: [List<Int>], pairs: [(Int, Int)]) {
  checked = roommates.check_pairs(rankings, pairs) catch InvalidPair(invalid) {
    expect first_at_fault(rankings, pairs) == invalid.at and pairs[invalid.at] == invalid.pair
    expect is_at_fault(rankings, pairs, invalid.at, invalid.mistake)
    return
  }

  expect first_at_fault(rankings, pairs) is none
  partners = partners_in(rankings.size, pairs)
  expect checked == CheckedList { partners, switches: plain_switches(rankings, partners) }
}

test "any pairs at all are checked, or refused for a real mistake" (seed: Int, edits: [(i8, i8)]) {
  var rng = random.new(seed)
  rankings = random_group(edit rng, 8, 0.8)
  expect_right_check(rankings, edits.map(((one, other)) => (Int(one) % 9, Int(other) % 9)))
}

test "the check finds every switch, however the pairs are ordered" (seed: Int, size: u8) {
  var rng = random.new(seed), pairs = List<(Int, Int)>()
  rankings = random_group(edit rng, size / 4, each(0.3, 1.0))
  var members = List.filled_by(rankings.size, member => member)
  rng.shuffle(edit members)
  for pair in 0..rng.below(members.size / 2 + 1) {
    (one, other) = (members[2 * pair], members[2 * pair + 1])
    if accept_each_other(rankings, one, other) { pairs.push((one, other)) }
  }

  expect_right_check(rankings, pairs)
}

fn place_in(ranking: [Int], member: Int) -> Int {
  1 + (ranking.find(member) else panic("they aren't ranked"))
}

// Who stays alone if this circle takes no offer.
fn single_of(circle: [Int], volunteers: [Int]) -> Int? {
  volunteers.filter(member => circle.has(member)).first() else circle.last()
}

// Lists those who are alone, though they didn't volunteer.
fn unwilling(list: RoomList, volunteers: [Int]) -> List<Int> {
  everyone = List.filled_by(list.partners.size, member => member)
  everyone.filter(member => list.partners[member] is none and not volunteers.has(member))
}

fn plain_room_list(rankings: [List<Int>], volunteers: [Int]) -> RoomList {
  first = plain_list(rankings, volunteers, :by_need)
  second = plain_list(rankings, volunteers, :by_cost)
  if unwilling(second, volunteers).size < unwilling(first, volunteers).size {
    second
  } else {
    first
  }
}

type Order = by_need | by_cost

fn plain_list(rankings: [List<Int>], volunteers: [Int], order: Order) -> RoomList {
  (circles, fallback) = match roommates.pair_up(rankings) {
    :stable(partners) => (List<List<Int>>(), partners)
    :impossible(impasse) => (impasse.circles, impasse.fallback)
  }

  everyone = List.filled_by(rankings.size, member => member)
  circle_of = everyone.map(member => circles.first_where(circle => circle.has(member)) else [])
  var pairs = twos(rankings.size).filter(((one, other)) => {
    fallback[one] == other and circle_of[one].is_empty() and circle_of[other].is_empty()
  })

  var offers = twos(rankings.size).filter(((one, other)) => {
    accept_each_other(rankings, one, other)
      and [one, other].all(member => not circle_of[member].is_empty() or fallback[member] is none)
      and not circle_of[one].has(other)
  })

  offers.sort_by(((one, other)) => {
    (place_in(rankings[one], other) + place_in(rankings[other], one), one, other)
  })

  // After the two lots, any two who accept each other and would both be alone are paired too.
  sides = everyone.map(member => circle_of[member] + [member])
  in_need = everyone.filter(member => not sides[member].any(other => volunteers.has(other)))
  singles =
    everyone.filter(member => (single_of(circle_of[member], volunteers) else member) == member)
  by_need = offers.filter(((one, other)) => in_need.has(one) and in_need.has(other))
    + offers.filter(((one, other)) => in_need.has(one) != in_need.has(other))
    + offers.filter(((one, other)) => singles.has(one) and singles.has(other))

  var takers = List<Int>()
  for (one, other) in if order == :by_need { by_need } else { offers } {
    if (sides[one] + sides[other]).any(member => takers.has(member)) { continue }
    takers.append([one, other])
    pairs.push((one, other))
  }

  var stepped_out = List<Int>()
  for circle in circles {
    // The circle turns until whoever steps out is last.
    var turned = copy circle
    out = takers.filter(member => circle.has(member)).first() else single_of(circle, volunteers)
    while turned.last() != out { turned.push(turned.remove(0)) }

    stepped_out.push(turned.remove(turned.size - 1))
    for two in turned.chunks(2) { pairs.push((two[0], two[1])) }
  }

  partners = partners_in(rankings.size, pairs)
  RoomList { partners, circles, stepped_out, switches: plain_switches(rankings, partners) }
}

// Returns the room list, once it has matched the plain one and kept the rules that must hold.
fn checked_room_list(rankings: [List<Int>], volunteers: [Int] = []) -> RoomList {
  list = roommates.room_list_with_volunteers(rankings, volunteers)
  expect list == plain_room_list(rankings, volunteers)
  usual = roommates.room_list(rankings)
  if volunteers.is_empty() { expect list == usual }
  expect unwilling(list, volunteers).size <= unwilling(usual, volunteers).size
  for circle in list.circles {
    if circle.any(member => volunteers.has(member)) {
      expect circle.all(member => volunteers.has(member) or list.partners[member] is not none)
    }
  }

  expect list.switches.all(
    ((one, other)) => list.stepped_out.has(one) or list.stepped_out.has(other)
  )
  expect list.switches.is_empty() == list.circles.is_empty()
  for (one, other) in twos(rankings.size) {
    if list.partners[one] is none and list.partners[other] is none {
      expect not accept_each_other(rankings, one, other)
    }
  }

  pairs = twos(rankings.size).filter(((one, other)) => list.partners[one] == other)
  expect roommates.check_pairs(rankings, pairs)
    == CheckedList { partners: list.partners, switches: list.switches }
  list
}

test "every group of four gets the plain room list" {
  set_time_limit(120s)
  for rankings in every_group_of_four() { _ = checked_room_list(rankings) }
}

test "a random group gets the plain room list" (seed: Int, size: u8) {
  var rng = random.new(seed)
  _ = checked_room_list(random_group(edit rng, size / 4, each(0.3, 1.0)))
}

test "groups with many circles get the plain room list, whether or not each takes an offer" {
  set_time_limit(120s)
  var rng = random.new(4), housed_count = 0, alone_count = 0
  for round in 0..600 {
    list = checked_room_list(rings_with_offers(edit rng, 6 + round % 60))
    housed_count += list.stepped_out.count(member => list.partners[member] is not none)
    alone_count += list.stepped_out.count(member => list.partners[member] is none)
  }

  expect housed_count > 300 and alone_count > 300
}

test "every group of four with a circle gets the plain room list, whoever volunteers" {
  set_time_limit(120s)
  lists = all_rankings([0, 1, 2, 3])
  for rankings in every_group_of_four() {
    if roommates.pair_up(rankings) is :stable(_) { continue }
    for volunteers in lists { _ = checked_room_list(rankings, volunteers) }
  }
}

test "a random group with volunteers gets the plain room list" (seed: Int, size: u8) {
  var rng = random.new(seed)
  rankings = random_group(edit rng, size / 4, each(0.3, 1.0))
  _ = checked_room_list(rankings, random_volunteers(edit rng, rankings.size))
}

test "groups with many circles and volunteers get the plain room list, with many in single rooms" {
  set_time_limit(120s)
  var rng = random.new(5), housed_count = 0, alone_count = 0
  for round in 0..600 {
    rankings = rings_with_offers(edit rng, 6 + round % 60)
    volunteers = random_volunteers(edit rng, rankings.size)
    list = checked_room_list(rankings, volunteers)
    out = list.stepped_out.filter(member => volunteers.has(member))
    housed_count += out.count(member => list.partners[member] is not none)
    alone_count += out.count(member => list.partners[member] is none)
  }

  expect housed_count > 150 and alone_count > 300
}

// A volunteer who's unpaired in the fallback moves the most offers, so these groups have many.
test "nobody's volunteering leaves more of the others alone" {
  set_time_limit(120s)
  var rng = random.new(6)
  for round in 0..600 {
    rankings = rings_with_offers(edit rng, 8 + round % 20)
    for volunteer in 0..rankings.size { _ = checked_room_list(rankings, [volunteer]) }
  }
}
