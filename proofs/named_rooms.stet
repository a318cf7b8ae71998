// Why the rules of the room list and the check carry over from numbers to names.

part of named

spec fn are_twos_of<Name: Key + Owned>(
  listed: [(Name, Name)],
  names: [Name],
  twos: [(Int, Int)],
) -> Bool {
  listed.size == twos.size and every at, two in twos {
    0 <= two.0 < names.size
      and 0 <= two.1 < names.size
      and listed[at].0 == names[two.0]
      and listed[at].1 == names[two.1]
  }
}

// `number` is this member's, or is nobody's if the name is a stranger's.
spec fn is_number_of<Name: Key + Owned>(number: Int, names: [Name], name: Name) -> Bool {
  if 0 <= number < names.size { names[number] == name } else { not names.has(name) }
}

spec fn are_numbered_twos<Name: Key + Owned>(
  twos: [(Int, Int)],
  names: [Name],
  pairs: [(Name, Name)],
) -> Bool {
  twos.size == pairs.size and every at, two in twos {
    is_number_of(two.0, names, pairs[at].0) and is_number_of(two.1, names, pairs[at].1)
  }
}

proof fn accepts_alike<Name: Key + Owned>(
  rankings: Map<Name, List<Name>>,
  names: [Name],
  by_number: [List<Int>],
  two: (Int, Int),
  pair: (Name, Name),
) {
  require is_numbering(rankings, names, by_number)
  require is_number_of(two.0, names, pair.0) and is_number_of(two.1, names, pair.1)
  claim accept_each_other(rankings, pair.0, pair.1)
    == rules.accept_each_other(by_number, two.0, two.1)
}

proof fn allowed_alike<Name: Key + Owned>(
  rankings: Map<Name, List<Name>>,
  names: [Name],
  by_number: [List<Int>],
  twos: [(Int, Int)],
  pairs: [(Name, Name)],
) {
  require is_numbering(rankings, names, by_number) and are_numbered_twos(twos, names, pairs)
  claim are_allowed(rankings, pairs) == rules.are_allowed(by_number, twos)
}

proof fn named_pairs_are_whole<Name: Key + Owned>(
  rankings: Map<Name, List<Name>>,
  names: [Name],
  by_number: [List<Int>],
  found: Pairing<Name>,
  partners: [Int?],
) {
  require is_numbering(rankings, names, by_number) and rules.is_pairing(by_number, partners)
  require are_mutual(partners) and has_pairs(found.pairs, names, partners)
  require has_listed(found.pairs, found.unpaired, names, partners, [], names.size)
  claim are_pairs_of(found.pairs, names, partners)
  claim is_pairing(rankings, found.pairs) and lists_everyone_once(rankings, found, [])

  partners_are_found(found.pairs, names, partners)
}

proof fn named_switches_are_exact<Name: Key + Owned>(
  rankings: Map<Name, List<Name>>,
  names: [Name],
  by_number: [List<Int>],
  pairs: [(Name, Name)],
  partners: [Int?],
  listed: [(Name, Name)],
  switches: [(Int, Int)],
) {
  require is_numbering(rankings, names, by_number) and rules.is_well_formed(by_number)
  require are_pairs_of(pairs, names, partners) and are_twos_of(listed, names, switches)
  require rules.are_the_switches(by_number, partners, switches)
  claim are_the_switches(rankings, pairs, listed)

  prove every one in 0..names.size {
    every other in 0..names.size {
      is_switch(rankings, pairs, names[one], names[other])
        == rules.is_switch(by_number, partners, one, other)
    }
  } by {
    switches_alike(
      rankings,
      names,
      by_number,
      one,
      partners[one],
      partner_in(pairs, names[one]),
      other,
    )
    switches_alike(
      rankings,
      names,
      by_number,
      other,
      partners[other],
      partner_in(pairs, names[other]),
      one,
    )
  }
}

proof fn named_twos_are_sorted<Name: Key + Owned>(
  names: [Name],
  listed: [(Name, Name)],
  twos: [(Int, Int)],
) {
  require names.all_distinct(name => name)
    and are_twos_of(listed, names, twos)
    and rules.are_sorted(twos)
  claim are_sorted(names, listed)
}

proof fn named_partners_are_kept<Name: Key + Owned>(
  names: [Name],
  found: [(Name, Name)],
  partners: [Int?],
  twos: [(Int, Int)],
  pairs: [(Name, Name)],
) {
  require are_mutual(partners) and has_pairs(found, names, partners)
  require are_numbered_twos(twos, names, pairs) and rules.has_just(partners, twos)
  claim are_same_pairs(found, pairs)
}

proof fn no_two_names_are_alone<Name: Key + Owned>(
  rankings: Map<Name, List<Name>>,
  names: [Name],
  by_number: [List<Int>],
  pairs: [(Name, Name)],
  partners: [Int?],
) {
  require is_numbering(rankings, names, by_number) and are_pairs_of(pairs, names, partners)
  require rules.leaves_no_two_alone(by_number, partners)
  claim leaves_no_two_alone(rankings, pairs)
}

proof fn names_step_out<Name: Key + Owned>(
  names: [Name],
  listed: [List<Name>],
  circles: [List<Int>],
  out_names: [Name],
  out: [Int],
) {
  require are_circles_of(listed, names, circles) and are_names_of(out_names, names, out)
  require out.size == circles.size and every at, circle in circles { circle.has(out[at]) }
  claim every at, circle in listed { circle.has(out_names[at]) }
}

proof fn named_switches_include<Name: Key + Owned>(
  names: [Name],
  listed: [(Name, Name)],
  switches: [(Int, Int)],
  out_names: [Name],
  out: [Int],
) {
  require are_twos_of(listed, names, switches) and are_names_of(out_names, names, out)
  require every two in switches { out.has(two.0) or out.has(two.1) }
  claim every two in listed { out_names.has(two.0) or out_names.has(two.1) }
}

proof fn none_is_stable_by_name<Name: Key + Owned>(
  rankings: Map<Name, List<Name>>,
  names: [Name],
  by_number: [List<Int>],
) {
  require is_numbering(rankings, names, by_number) and names.size <= 1 << 48
  require every partners: Partners { not rules.is_stable(by_number, partners, []) }
  claim every pairs: List<(Name, Name)> { not is_stable(rankings, pairs, []) }

  prove every pairs: List<(Name, Name)> { not is_stable(rankings, pairs, []) } by {
    if is_stable(rankings, pairs, []) { no_fewer_by_name(rankings, names, by_number, pairs, [], 1) }
  }
}

proof fn in_group_alike<Name: Key + Owned>(
  rankings: Map<Name, List<Name>>,
  names: [Name],
  by_number: [List<Int>],
  numbers: [Int],
  volunteers: [Name],
) {
  require is_numbering(rankings, names, by_number) and numbers.size == volunteers.size
  require every at, number in numbers { is_number_of(number, names, volunteers[at]) }
  claim are_in_group(rankings, volunteers) == rules.are_in_group(by_number, numbers)
}

proof fn named_singles_are_alone<Name: Key + Owned>(
  names: [Name],
  listed: [List<Name>],
  circles: [List<Int>],
  volunteers: [Name],
  numbers: [Int],
  pairs: [(Name, Name)],
  partners: [Int?],
) {
  require names.all_distinct(name => name) and are_circles_of(listed, names, circles)
  require are_names_of(volunteers, names, numbers) and are_pairs_of(pairs, names, partners)
  require every circle in circles {
    rules.leaves_only(circle, single_of(circle, numbers), partners)
  }

  claim every circle in listed { leaves_only(circle, single_of(circle, volunteers), pairs) }
  claim every circle in listed { spares_the_rest(circle, volunteers, pairs) }
}

proof fn named_outside_pairs_are_kept<Name: Key + Owned>(
  names: [Name],
  listed: [List<Name>],
  circles: [List<Int>],
  fallback: [Int?],
  pairs: [(Name, Name)],
  partners: [Int?],
) {
  require are_circles_of(listed, names, circles) and has_pairs(pairs, names, partners)
  require rules.keeps_outside_pairs(circles, fallback, partners)
  claim every before: List<(Name, Name)> {
    if has_pairs(before, names, fallback) { keeps_outside_pairs(listed, before, pairs) }
  }
}

// The names of those before `done` who have no partner.
spec fn alone_among<Name: Key + Owned>(names: [Name], partners: [Int?], done: Int) -> [Name] {
  decreases done

  if not (0 < done <= names.size and done <= partners.size) { return [] }
  before = alone_among(names, partners, done - 1)
  if partners[done - 1] is none { before + [names[done - 1]] } else { before }
}

proof fn unwilling_alike<Name: Key + Owned>(
  names: [Name],
  partners: [Int?],
  volunteers: [Name],
  numbers: [Int],
  done: Int,
) {
  require names.all_distinct(name => name) and are_names_of(volunteers, names, numbers)
  require partners.size == names.size and 0 <= done <= names.size
  claim count_unwilling(alone_among(names, partners, done), volunteers)
    == range_list(0, done).count(member => {
      partners.get(member) == some(none) and not numbers.has(member)
    })

  decreases done

  if done > 0 {
    unwilling_alike(names, partners, volunteers, numbers, done - 1)
    prove volunteers.has(names[done - 1]) == numbers.has(done - 1)
  }
}

// A room list by name leaves alone just those whom the same call by number does.
proof fn alone_alike<Name: Key + Copy + Owned>(
  rankings: Map<Name, List<Name>>,
  volunteers: [Name],
) {
  claim if room_list_with_volunteers(rankings, volunteers) returns listed {
    numbered_rankings(rankings.keys(), rankings) returns by_number
      and roommates.room_list_with_volunteers(
        by_number,
        numbered_members(rankings, volunteers),
      ) returns list
      and listed.alone == alone_among(rankings.keys(), list.partners, rankings.size)
  }

  unfold room_list_with_volunteers
}

proof fn volunteers_leave_no_more_alone<Name: Key + Copy + Owned>(rankings: Map<Name, List<Name>>) {
  claim every volunteers: List<Name> {
    if room_list_with_volunteers(rankings, volunteers) returns list
        and room_list_with_volunteers(rankings, []) returns usual {
      count_unwilling(list.alone, volunteers) <= count_unwilling(usual.alone, volunteers)
    }
  } by {
    alone_alike(rankings, volunteers)
    alone_alike(rankings, [])
    names = rankings.keys()
    numbers = numbered_members(rankings, volunteers)
    prove numbered_members(rankings, []) == []
    if numbered_rankings(names, rankings) returns by_number
        and roommates.room_list_with_volunteers(by_number, numbers) returns list
        and roommates.room_list(by_number) returns usual {
      unwilling_alike(names, list.partners, volunteers, numbers, names.size)
      unwilling_alike(names, usual.partners, volunteers, numbers, names.size)
    }
  }
}
