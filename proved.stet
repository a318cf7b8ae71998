// A generic function is only proved for the types that it's given, so this gives named.stet's
// calls the kinds of key that callers are likely to use.

import ./named { CheckedList, Outcome, RoomList }

pub data Badge { department: Text, number: Int }

pub fn by_text(rankings: Map<Text, List<Text>>) -> Outcome<Text> { named.pair_up(rankings) }

pub fn by_id(rankings: Map<Int, List<Int>>) -> Outcome<Int> { named.pair_up(rankings) }

pub fn by_record(rankings: Map<Badge, List<Badge>>) -> Outcome<Badge> { named.pair_up(rankings) }

pub fn room_list_by_text(rankings: Map<Text, List<Text>>) -> RoomList<Text> {
  named.room_list(rankings)
}

pub fn room_list_by_id(rankings: Map<Int, List<Int>>) -> RoomList<Int> { named.room_list(rankings) }

pub fn room_list_by_record(rankings: Map<Badge, List<Badge>>) -> RoomList<Badge> {
  named.room_list(rankings)
}

pub fn volunteers_by_text(rankings: Map<Text, List<Text>>, volunteers: [Text]) -> RoomList<Text> {
  named.room_list_with_volunteers(rankings, volunteers)
}

pub fn volunteers_by_id(rankings: Map<Int, List<Int>>, volunteers: [Int]) -> RoomList<Int> {
  named.room_list_with_volunteers(rankings, volunteers)
}

pub fn volunteers_by_record(
  rankings: Map<Badge, List<Badge>>,
  volunteers: [Badge],
) -> RoomList<Badge> {
  named.room_list_with_volunteers(rankings, volunteers)
}

pub fn check_by_text(rankings: Map<Text, List<Text>>, pairs: [(Text, Text)]) -> CheckedList<Text> {
  named.check_pairs(rankings, pairs)
}

pub fn check_by_id(rankings: Map<Int, List<Int>>, pairs: [(Int, Int)]) -> CheckedList<Int> {
  named.check_pairs(rankings, pairs)
}

pub fn check_by_record(
  rankings: Map<Badge, List<Badge>>,
  pairs: [(Badge, Badge)],
) -> CheckedList<Badge> {
  named.check_pairs(rankings, pairs)
}
