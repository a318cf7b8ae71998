// The gate's script. It runs very large groups through the built package, by number and by name,
// and fails if an answer is wrong or takes longer than README.md promises.

import ./support/calls {
  time_and_check_neighbors, time_and_check_office_calls, time_and_check_pair_up,
}
import ./support/groups {
  after_circles, beside_a_circle, circles, complete, long_path, sparse, star, unanimous,
}

fn main() {
  _ = time_and_check_pair_up("3,000 members who rank everyone", complete(3_000))
  _ = time_and_check_pair_up("500,000 members who rank about 8", sparse(500_000, 2_000_000))
  time_and_check_neighbors()
  _ = time_and_check_pair_up("2,000 members who all agree", unanimous(2_000))
  _ = time_and_check_pair_up("a long path that leads to many rotations", long_path(200_000))

  one = time_and_check_pair_up("one circle of 1,000,001", circles(1, 1_000_001))
  if one is not :impossible(_) { panic("the circle wasn't found") }

  many = time_and_check_pair_up("300,000 circles of 3", circles(300_000, 3))
  if not (many is :impossible(impasse) and impasse.circles.size == 300_000) {
    panic("some circles weren't found")
  }

  _ = time_and_check_pair_up(
    "one member who ranks 500,000, and is ranked by them all",
    star(500_000),
  )

  // The first two have README.md's sizes, and an impasse, which makes a room list do all its work.
  // slow/office.stet has the other groups.
  time_and_check_office_calls(
    "3,000 members in circles, with 4.5 million offers",
    after_circles(complete(3_000)),
  )
  time_and_check_office_calls(
    "500,000 members who rank about 8, and a circle",
    beside_a_circle(sparse(500_000, 2_000_000)),
  )
  time_and_check_office_calls("300,000 circles of 3", circles(300_000, 3))
  time_and_check_office_calls("one member who ranks 500,000", star(500_000))
}
