// Holds a call's memory to the number of members and choices. It counts every byte that the call
// asks for, freed or not, so the peak can't be higher.

import random
import roommates
import sim
import ../named
import ../test/support/names { name_of, names_of, with_names }

type Shape = complete | nobody | star | one_circle | small_circles | many_offers

// `size` has to be an odd multiple of 7, for the circles to come out as they're named.
fn group_of(shape: Shape, size: Int) -> List<List<Int>> {
  var rng = random.new(1)
  everyone = List.filled_by(size, member => member)
  everyone.map(member => match shape {
    :complete => rng.sample(everyone.filter(other => other != member), size - 1)
    :nobody => []
    :star => if member == 0 { everyone[1..].reversed() } else { [0] }
    :one_circle => around(member, 0, size)
    :small_circles => {
      // A circle of three is reported, and one of four is split into pairs.
      start = member - member % 7
      if member < start + 3 { around(member, start, 3) } else { around(member, start + 3, 4) }
    }
    :many_offers => {
      start = member - member % 7
      around(member, start, 7) + everyone[..start] + everyone[start + 7..]
    }
  })
}

// The next member and the one before, in a circle of `size` members who are numbered from `start`.
fn around(member: Int, start: Int, size: Int) -> List<Int> {
  [1, -1].map(step => start + (member - start + step).floor_mod(size))
}

data Sample { rankings: List<List<Int>>, by_name: Map<Text, List<Text>> }

// A test that calls this runs once for each shape, at each of two sizes.
fn each_sample() -> Sample {
  rankings = group_of(each(Shape.all), each(63, 735))
  Sample { rankings, by_name: with_names(rankings) }
}

// How many bytes a call may ask for.
data Allowance { per_member: Int, per_choice: Int }

const pair_up_by_number = Allowance { per_member: 200, per_choice: 50 }
const pair_up_by_name = Allowance { per_member: 450, per_choice: 60 }
const list_by_number = Allowance { per_member: 400, per_choice: 150 }
const list_by_name = Allowance { per_member: 900, per_choice: 160 }

fn Sample.expect_within(self, allowance: Allowance, bytes: Int) {
  choice_count = @rankings.sum(ranking => ranking.size)
  expect 0 < bytes <= allowance.per_member * @rankings.size + allowance.per_choice * choice_count
}

test "`pair_up`'s memory grows in proportion to the members and choices" {
  set_time_limit(120s)
  sample = each_sample()
  sample.expect_within(pair_up_by_number, sim.bytes_allocated(() => {
    _ = roommates.pair_up(sample.rankings)
  }))

  sample.expect_within(pair_up_by_name, sim.bytes_allocated(() => {
    _ = named.pair_up(sample.by_name)
  }))
}

test "a room list's memory grows in proportion to the members and choices" {
  set_time_limit(120s)
  sample = each_sample()
  sample.expect_within(list_by_number, sim.bytes_allocated(() => {
    _ = roommates.room_list(sample.rankings)
  }))

  sample.expect_within(list_by_name, sim.bytes_allocated(() => {
    _ = named.room_list(sample.by_name)
  }))
}

test "a room list with volunteers needs no more memory than one without is allowed" {
  set_time_limit(120s)
  sample = each_sample()
  size = sample.rankings.size
  var rng = random.new(2)
  volunteers = rng.sample(List.filled_by(size, member => member), each(1, size / 10, size))
  sample.expect_within(list_by_number, sim.bytes_allocated(() => {
    _ = roommates.room_list_with_volunteers(sample.rankings, volunteers)
  }))

  named_volunteers = volunteers.map(name_of)
  sample.expect_within(list_by_name, sim.bytes_allocated(() => {
    _ = named.room_list_with_volunteers(sample.by_name, named_volunteers)
  }))
}

test "a check needs no more memory than a room list is allowed" {
  set_time_limit(120s)
  sample = each_sample()

  // With no pairs there are the most switches.
  partners = roommates.room_list(sample.rankings).partners
  var pairs = List<(Int, Int)>()
  for member in 0..each(0, partners.size) {
    if partners[member] is some(partner) and member < partner { pairs.push((member, partner)) }
  }

  sample.expect_within(list_by_number, sim.bytes_allocated(() => {
    _ = roommates.check_pairs(sample.rankings, pairs)
  }))

  named_pairs = pairs.map(names_of)
  sample.expect_within(list_by_name, sim.bytes_allocated(() => {
    _ = named.check_pairs(sample.by_name, named_pairs)
  }))
}
