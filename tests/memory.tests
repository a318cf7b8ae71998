// Holds a call's memory to the number of members and choices. It counts every byte that the call
// asks for, freed or not, so the peak can't be higher.

import random
import roommates
import sim
import ../named

type Shape = complete | nobody | star | one_circle | small_circles | many_offers

// `size` has to be an odd multiple of 7, for the circles to come out as they're named.
fn group_of(shape: Shape, size: Int) -> List<List<Int>> {
  var rng = random.new(1)
  everyone = List.filled_by(size, member => member)
  everyone.map(member => match shape {
    :complete => rng.sample(everyone.filter(other => other != member), size - 1)
    :nobody => []
    :star => if member == 0 { everyone[1..].reversed() } else { [0] }
    :one_circle => neighbors(member, 0, size)
    :small_circles => {
      // A circle of three is reported, and one of four is split into pairs.
      start = member - member % 7
      if member < start + 3 { neighbors(member, start, 3) } else { neighbors(member, start + 3, 4) }
    }
    :many_offers => {
      start = member - member % 7
      neighbors(member, start, 7) + everyone[..start] + everyone[start + 7..]
    }
  })
}

// The next member and the one before, in a circle of `size` members who are numbered from `start`.
fn neighbors(member: Int, start: Int, size: Int) -> List<Int> {
  [1, -1].map(step => start + (member - start + step).floor_mod(size))
}

fn with_names(rankings: [List<Int>]) -> Map<Text, List<Text>> {
  var by_name = Map<Text, List<Text>>()
  for member, ranking in rankings { by_name["#{member}"] = ranking.map(other => "#{other}") }
  by_name
}

test "memory grows in proportion to the members and choices" {
  set_time_limit(120s)
  (shape, size) = (each(Shape.all), each(63, 735))
  rankings = group_of(shape, size)
  choice_count = rankings.sum(ranking => ranking.size)
  by_name = with_names(rankings)

  numbered_bytes = sim.bytes_allocated(() => { _ = roommates.pair_up(rankings) })
  named_bytes = sim.bytes_allocated(() => { _ = named.pair_up(by_name) })
  expect 0 < numbered_bytes <= 200 * size + 50 * choice_count
  expect 0 < named_bytes <= 450 * size + 60 * choice_count
}

test "so does a room list's, and a check's" {
  set_time_limit(120s)
  (shape, size) = (each(Shape.all), each(63, 735))
  rankings = group_of(shape, size)
  choice_count = rankings.sum(ranking => ranking.size)
  by_name = with_names(rankings)

  // With no pairs there are the most switches.
  partners = roommates.room_list(rankings).partners
  var pairs = List<(Int, Int)>()
  for member in 0..each(0, size) {
    if partners[member] is some(partner) and member < partner { pairs.push((member, partner)) }
  }

  named_pairs: List<(Text, Text)> = pairs.map(((one, other)) => ("#{one}", "#{other}"))
  numbered_bytes = [
    sim.bytes_allocated(() => { _ = roommates.room_list(rankings) }),
    sim.bytes_allocated(() => { _ = roommates.check_pairs(rankings, pairs) }),
  ]
  named_bytes = [
    sim.bytes_allocated(() => { _ = named.room_list(by_name) }),
    sim.bytes_allocated(() => { _ = named.check_pairs(by_name, named_pairs) }),
  ]
  expect numbered_bytes.all(bytes => 0 < bytes <= 400 * size + 150 * choice_count)
  expect named_bytes.all(bytes => 0 < bytes <= 900 * size + 160 * choice_count)
}

test "and a room list's with volunteers, within the same limits" {
  set_time_limit(120s)
  (shape, size) = (each(Shape.all), each(63, 735))
  rankings = group_of(shape, size)
  choice_count = rankings.sum(ranking => ranking.size)
  by_name = with_names(rankings)

  var rng = random.new(2)
  volunteers = rng.sample(List.filled_by(size, member => member), each(1, size / 10, size))
  names: List<Text> = volunteers.map(member => "#{member}")
  numbered_bytes = sim.bytes_allocated(() => {
    _ = roommates.room_list_with_volunteers(rankings, volunteers)
  })

  named_bytes = sim.bytes_allocated(() => { _ = named.room_list_with_volunteers(by_name, names) })
  expect 0 < numbered_bytes <= 400 * size + 150 * choice_count
  expect 0 < named_bytes <= 900 * size + 160 * choice_count
}
