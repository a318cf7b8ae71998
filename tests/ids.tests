// Compares the calls by name with the calls by number, on random groups whose names are ids.

import random
import roommates
import ../named
import ./generated { random_volunteers, rings_with_offers }
import ./rooms { twos }

// The ids go down as the numbers go up, so that mixing the two up or sorting by id would show.
fn id_of(member: Int) -> Int { 1000 - 7 * member }

fn ids_of(two: (Int, Int)) -> (Int, Int) { (id_of(two.0), id_of(two.1)) }

fn with_ids(rankings: [List<Int>]) -> Map<Int, List<Int>> {
  everyone = List.filled_by(rankings.size, member => member)
  Map.of(everyone, member => (id_of(member), rankings[member].map(id_of)))
}

fn expect_same(pairing: named.Pairing<Int>, partners: [Int?], left_out: [Int]) {
  expect 2 * pairing.pairs.size + pairing.unpaired.size + left_out.size == partners.size
  for member, entry in partners {
    if entry is some(partner) {
      expect pairing.pairs.has((id_of(min(member, partner)), id_of(max(member, partner))))
    } else {
      expect pairing.unpaired.has(id_of(member)) != left_out.has(member)
    }
  }
}

test "members with ids get the same pairing as members with numbers" {
  var rng = random.new(2)
  for round in 0..1000 {
    size = 1 + round % 12
    everyone = List.filled_by(size, member => member)
    rankings = everyone.map(member => {
      rng.sample(everyone.filter(other => other != member), max(size - 1 - rng.below(3), 0))
    })

    by_id = with_ids(rankings)
    match (named.pair_up(by_id), roommates.pair_up(rankings)) {
      (:stable(pairing), :stable(partners)) => expect_same(pairing, partners, [])
      (:impossible(found), :impossible(expected)) => {
        expect found.circles == expected.circles.map(circle => circle.map(id_of))
        expect found.left_out == expected.left_out.map(id_of)
        expect_same(found.fallback, expected.fallback, expected.left_out)
      }
      else => panic("only one of them is stable")
    }
  }
}

test "members with ids get the same lists as members with numbers" (seed: Int, size: u8) {
  var rng = random.new(seed)
  rankings = rings_with_offers(edit rng, 1 + size / 4)
  everyone = List.filled_by(rankings.size, member => member)
  by_id = with_ids(rankings)
  volunteers = if each(false, true) { random_volunteers(edit rng, rankings.size) } else { [] }
  list = roommates.room_list_with_volunteers(rankings, volunteers)
  pairs = twos(rankings.size).filter(((one, other)) => list.partners[one] == other).map(ids_of)
  alone = everyone.filter(member => list.partners[member] is none).map(id_of)
  switches = list.switches.map(ids_of)
  expected = named.RoomList {
    pairs,
    alone,
    circles: list.circles.map(circle => circle.map(id_of)),
    stepped_out: list.stepped_out.map(id_of),
    switches,
  }

  expect named.room_list_with_volunteers(by_id, volunteers.map(id_of)) == expected
  if volunteers.is_empty() { expect named.room_list(by_id) == expected }
  expect named.check_pairs(by_id, pairs.reversed().map(((one, other)) => (other, one)))
    == named.CheckedList { pairs, alone, switches }
}
