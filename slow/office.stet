// Times the room list and the check on the large groups that test/large.stet has no time for. Build
// it with `stet build slow/office.stet -o tmp/office`, since `stet run` doesn't optimize.

import ../test/support/calls { time_and_check_office_calls, time_and_check_volunteers }
import ../test/support/groups {
  after_circles, circles, complete, long_path, neighbors, renumbered, sparse, unanimous,
}
import ../test/support/names { with_names }

fn main() {
  time_and_check_office_calls("3,000 members who rank everyone", complete(3_000))
  time_and_check_office_calls("500,000 members who rank about 8", sparse(500_000, 2_000_000))
  time_and_check_office_calls(
    "500,001 members in circles, who rank about 8",
    after_circles(sparse(500_001, 1_500_000)),
  )
  time_and_check_office_calls(
    "500,001 neighbors in one circle, numbered at random",
    renumbered(neighbors(500_001, [1, 2, 3, 4])),
  )
  time_and_check_office_calls("2,000 members who all agree", unanimous(2_000))
  time_and_check_office_calls("a long path that leads to many rotations", long_path(200_000))
  time_and_check_office_calls("one circle of 1,000,001", circles(1, 1_000_001))

  Console.print("Everyone volunteers, in circles of 3,000 and 500,001 members, and in one circle:")
  for rankings in [
    after_circles(complete(3_000)),
    after_circles(sparse(500_001, 1_500_000)),
    circles(1, 1_000_001),
  ] {
    time_and_check_volunteers(rankings, with_names(rankings), rankings.size)
  }
}
