// A generic function is only proved for the types that it's given, so this gives named.stet's
// calls the kinds of key that callers are likely to use.

import ./named

pub data Badge { department: Text, number: Int }

pub fn by_text(rankings: Map<Text, List<Text>>) { call_each(rankings) }

pub fn by_id(rankings: Map<Int, List<Int>>) { call_each(rankings) }

pub fn by_record(rankings: Map<Badge, List<Badge>>) { call_each(rankings) }

// Only the types matter here. Each call is proved for all arguments, and not just for these.
fn call_each<Name: Key + Copy + Owned>(rankings: Map<Name, List<Name>>) {
  _ = named.pair_up(rankings)
  _ = named.room_list(rankings)
  _ = named.room_list_with_volunteers(rankings, [])
  _ = named.check_pairs(rankings, [])
}
