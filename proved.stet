// A generic function is only proved for the types that it's given, so this gives `named.pair_up`
// the kinds of key that callers are likely to use.

import ./named { Outcome }

pub data Badge { department: Text, number: Int }

pub fn by_text(rankings: Map<Text, List<Text>>) -> Outcome<Text> { named.pair_up(rankings) }

pub fn by_id(rankings: Map<Int, List<Int>>) -> Outcome<Int> { named.pair_up(rankings) }

pub fn by_record(rankings: Map<Badge, List<Badge>>) -> Outcome<Badge> { named.pair_up(rankings) }
