// Why a rule holds of the names exactly when it holds of their numbers.

part of named

// `listed` has the name of each of these numbers, in the same order.
spec fn are_names_of<Name: Key + Owned>(listed: [Name], names: [Name], numbers: [Int]) -> Bool {
  listed.size == numbers.size
    and every at, number in numbers { 0 <= number < names.size and listed[at] == names[number] }
}

// `by_number` is the same rankings, with each name replaced by its position in `names`.
spec fn is_numbering<Name: Key + Owned>(
  rankings: Map<Name, List<Name>>,
  names: [Name],
  by_number: [List<Int>],
) -> Bool {
  names.all_distinct(name => name)
    and by_number.size == names.size
    and (every name, _ in rankings { names.has(name) })
    and every member, name in names {
      rankings.has(name) and are_names_of(rankings[name], names, by_number[member])
    }
}

proof fn well_formed_alike<Name: Key + Owned>(
  rankings: Map<Name, List<Name>>,
  names: [Name],
  by_number: [List<Int>],
) {
  require is_numbering(rankings, names, by_number)
  claim is_well_formed(rankings) == rules.is_well_formed(by_number)
}

proof fn counts_alike<Name: Key + Owned>(
  listed: [Name],
  names: [Name],
  numbers: [Int],
  member: Int,
) {
  require names.all_distinct(name => name) and are_names_of(listed, names, numbers)
  require 0 <= member < names.size
  claim listed.count_of(names[member]) == numbers.count_of(member)

  if numbers.size > 0 {
    counts_alike(listed[..listed.size - 1], names, numbers[..numbers.size - 1], member)
  }
}

proof fn mistakes_alike<Name: Key + Owned>(
  rankings: Map<Name, List<Name>>,
  names: [Name],
  by_number: [List<Int>],
  invalid: InvalidChoice<Int>,
) {
  require is_numbering(rankings, names, by_number) and rules.has_mistake(by_number, invalid)
  claim 0 <= invalid.choice < names.size
    and rankings[names[invalid.member]].count_of(names[invalid.choice])
      == by_number[invalid.member].count_of(invalid.choice)
}

// `name` is the name of this number, or they're both none. It's `Exact` so that it can be given
// what `sure_of` returns, even if a name holds lists.
spec fn is_name_of<Name: Equal + Exact>(name: Name?, names: [Name], number: Int?) -> Bool {
  if number is some(member) {
    0 <= member < names.size and name == names[member]
  } else {
    name is none
  }
}

// These are the same pairing, by name and by number.
spec fn are_pairs_of<Name: Key + Owned>(
  pairs: [(Name, Name)],
  names: [Name],
  partners: [Int?],
) -> Bool {
  partners.size == names.size
    and every member, name in names { is_name_of(partner_in(pairs, name), names, partners[member]) }
}

proof fn switches_alike<Name: Key + Owned>(
  rankings: Map<Name, List<Name>>,
  names: [Name],
  by_number: [List<Int>],
  member: Int,
  partner: Int?,
  partner_name: Name?,
  other: Int,
) {
  require is_numbering(rankings, names, by_number) and is_name_of(partner_name, names, partner)
  require 0 <= member < names.size and 0 <= other < names.size
  claim would_switch(rankings[names[member]], partner_name, names[other])
    == would_switch(by_number[member], partner, other)
}

proof fn stable_alike<Name: Key + Owned>(
  rankings: Map<Name, List<Name>>,
  names: [Name],
  by_number: [List<Int>],
  pairs: [(Name, Name)],
  partners: [Int?],
  left_out_names: [Name],
  left_out: [Int],
) {
  require is_numbering(rankings, names, by_number) and are_names_of(left_out_names, names, left_out)
  require are_pairs_of(pairs, names, partners)
  require is_pairing(rankings, pairs) and rules.is_pairing(by_number, partners)
  claim is_stable(rankings, pairs, left_out_names) == rules.is_stable(by_number, partners, left_out)

  prove every member in 0..names.size { left_out_names.has(names[member]) == left_out.has(member) }
  prove every one in 0..names.size {
    every other in 0..names.size {
      would_switch(rankings[names[one]], partner_in(pairs, names[one]), names[other])
        == would_switch(by_number[one], partners[one], other)
    }
  } by {
    switches_alike(
      rankings,
      names,
      by_number,
      one,
      partners[one],
      partner_in(pairs, names[one]),
      other,
    )
  }
}

// Each is the other's partner, and nobody is their own.
spec fn are_mutual(partners: [Int?]) -> Bool {
  every member, entry in partners {
    if entry is some(partner) {
      0 <= partner < partners.size and partner != member and partners[partner] == member
    }
  }
}

// This is one of the pairs, by name.
spec fn is_pair_of<Name: Key + Owned>(pair: (Name, Name), names: [Name], partners: [Int?]) -> Bool {
  partners.size == names.size and any member, entry in partners {
    entry is some(partner)
      and member < partner < names.size
      and pair.0 == names[member]
      and pair.1 == names[partner]
  }
}

// `pairs` has each of these pairs.
spec fn has_pairs<Name: Key + Owned>(
  pairs: [(Name, Name)],
  names: [Name],
  partners: [Int?],
) -> Bool {
  partners.size == names.size
    and (every pair in pairs { is_pair_of(pair, names, partners) })
    and every member, entry in partners {
      if entry is some(partner) and member < partner {
        partner < names.size and pairs.has((names[member], names[partner]))
      }
    }
}

proof fn partners_are_found<Name: Key + Owned>(
  pairs: [(Name, Name)],
  names: [Name],
  partners: [Int?],
) {
  require names.all_distinct(name => name)
    and are_mutual(partners)
    and has_pairs(pairs, names, partners)
  claim are_pairs_of(pairs, names, partners)
}

proof fn named_pairs_are_stable<Name: Key + Owned>(
  rankings: Map<Name, List<Name>>,
  names: [Name],
  by_number: [List<Int>],
  pairs: [(Name, Name)],
  partners: [Int?],
  left_out_names: [Name],
  left_out: [Int],
) {
  require is_numbering(rankings, names, by_number) and are_names_of(left_out_names, names, left_out)
  require are_mutual(partners) and has_pairs(pairs, names, partners)
  require rules.is_stable(by_number, partners, left_out)
  claim is_stable(rankings, pairs, left_out_names)

  prove is_pairing(rankings, pairs)

  stable_alike(rankings, names, by_number, pairs, partners, left_out_names, left_out)
}

// Everyone before `done` who isn't left out is listed once, as are their partners. Nobody else is.
spec fn has_listed<Name: Key + Owned>(
  pairs: [(Name, Name)],
  unpaired: [Name],
  names: [Name],
  partners: [Int?],
  left_out: [Int],
  done: Int,
) -> Bool {
  partners.size == names.size
    and (every name in unpaired { names.has(name) })
    and every member, name in names {
      is_listed = if partners[member] is some(partner) {
        min(member, partner) < done
      } else {
        member < done and not left_out.has(member)
      }

      times_listed(pairs, unpaired, [], name) == if is_listed { 1 } else { 0 }
    }
}

proof fn everyone_is_listed<Name: Key + Owned>(
  rankings: Map<Name, List<Name>>,
  names: [Name],
  by_number: [List<Int>],
  found: Pairing<Name>,
  partners: [Int?],
  left_out_names: [Name],
  left_out: [Int],
) {
  require is_numbering(rankings, names, by_number) and are_names_of(left_out_names, names, left_out)
  require has_pairs(found.pairs, names, partners)
    and has_listed(found.pairs, found.unpaired, names, partners, left_out, names.size)
  require left_out.all_distinct(member => member)
    and every member in left_out { partners[member] is none }
  claim lists_everyone_once(rankings, found, left_out_names)

  prove every member, name in names {
    times_listed(found.pairs, found.unpaired, left_out_names, name) == 1
  } by {
    counts_alike(left_out_names, names, left_out, member)
  }
}

spec fn are_circles_of<Name: Key + Owned>(
  listed: [List<Name>],
  names: [Name],
  circles: [List<Int>],
) -> Bool {
  listed.size == circles.size
    and every at, circle in circles { are_names_of(listed[at], names, circle) }
}

proof fn named_circle_is_odd<Name: Key + Owned>(
  rankings: Map<Name, List<Name>>,
  names: [Name],
  by_number: [List<Int>],
  listed: [Name],
  circle: [Int],
) {
  require is_numbering(rankings, names, by_number) and are_names_of(listed, names, circle)
  require rules.is_odd_circle(by_number, circle)
  claim is_odd_circle(rankings, listed)

  prove every at, member in listed {
    before = listed[if at == 0 { listed.size - 1 } else { at - 1 }]
    next = listed[if at == listed.size - 1 { 0 } else { at + 1 }]
    rankings[member].has(before) and would_switch(rankings[member], before, next)
  } by {
    before_at = if at == 0 { circle.size - 1 } else { at - 1 }
    next_at = if at == circle.size - 1 { 0 } else { at + 1 }
    switches_alike(
      rankings,
      names,
      by_number,
      circle[at],
      circle[before_at],
      listed[before_at],
      circle[next_at],
    )
  }
}

proof fn named_circles_are_odd<Name: Key + Owned>(
  rankings: Map<Name, List<Name>>,
  names: [Name],
  by_number: [List<Int>],
  listed: [List<Name>],
  circles: [List<Int>],
) {
  require is_numbering(rankings, names, by_number) and are_circles_of(listed, names, circles)
  require are_apart(circles) and every circle in circles { rules.is_odd_circle(by_number, circle) }
  claim are_apart(listed) and every circle in listed { is_odd_circle(rankings, circle) }

  prove every at, circle in listed { is_odd_circle(rankings, circle) } by {
    named_circle_is_odd(rankings, names, by_number, circle, circles[at])
  }
}

proof fn ones_before_alike<Name: Key + Owned>(
  listed: [Name],
  names: [Name],
  circle: [Int],
  member: Int,
) {
  require names.all_distinct(name => name) and are_names_of(listed, names, circle)
  require 0 <= member < names.size
  claim is_name_of(one_before(listed, names[member]), names, one_before(circle, member))
}

proof fn sure_of_alike<Name: Key + Owned>(
  listed: [List<Name>],
  names: [Name],
  circles: [List<Int>],
  member: Int,
  partner: Int?,
  partner_name: Name?,
) {
  require names.all_distinct(name => name) and are_circles_of(listed, names, circles)
  require 0 <= member < names.size and is_name_of(partner_name, names, partner)
  claim is_name_of(
    sure_of(listed, partner_name, names[member]),
    names,
    sure_of(circles, partner, member),
  )

  if circles.find_where(circle => circle.has(member)) is some(at) {
    ones_before_alike(listed[at], names, circles[at], member)
  }
}

proof fn named_circles_are_to_blame<Name: Key + Owned>(
  rankings: Map<Name, List<Name>>,
  names: [Name],
  by_number: [List<Int>],
  listed: [List<Name>],
  circles: [List<Int>],
  pairs: [(Name, Name)],
  partners: [Int?],
) {
  require is_numbering(rankings, names, by_number) and are_circles_of(listed, names, circles)
  require are_pairs_of(pairs, names, partners) and rules.are_to_blame(by_number, circles, partners)
  claim are_to_blame(rankings, listed, pairs)

  prove every at, circle in listed {
    every place, member in circle {
      every number, other in names {
        not would_switch(rankings[member], one_before(circle, member), other)
          or not would_switch(
            rankings[other],
            sure_of(listed, partner_in(pairs, other), other),
            member,
          )
      }
    }
  } by {
    // The names are looked up by number, since `switches_alike` can't be given what `one_before`
    // and `sure_of` return without a proof that it fits in memory.
    own = circles[at][place]
    before = one_before(circles[at], own)
    ones_before_alike(circle, names, circles[at], own)
    switches_alike(rankings, names, by_number, own, before, names[before], number)

    sure = sure_of(circles, partners[number], number)
    sure_of_alike(listed, names, circles, number, partners[number], partner_in(pairs, other))
    if sure is some(kept) {
      switches_alike(rankings, names, by_number, number, kept, names[kept], own)
    } else {
      // They're sure of nobody.
      switches_alike(rankings, names, by_number, number, none, none, own)
    }
  }
}

proof fn partners_accept_by_number<Name: Key + Owned>(
  rankings: Map<Name, List<Name>>,
  names: [Name],
  by_number: [List<Int>],
  pairs: [(Name, Name)],
  partners: [Int?],
) {
  require is_numbering(rankings, names, by_number) and are_pairs_of(pairs, names, partners)
  require is_pairing(rankings, pairs)
  claim rules.is_pairing(by_number, partners)

  // The package's own keys don't need these steps, but an importer's may.
  prove every member, entry in partners {
    if entry is some(partner) {
      partners[partner] == member and by_number[member].has(partner)
    }
  } by {
    partner = entry else member

    // They're one of the pairs, either way round.
    prove pairs.has((names[member], names[partner])) or pairs.has((names[partner], names[member]))

    // Any pair accept each other.
    prove accept_each_other(rankings, names[member], names[partner])

    // Each is the other's partner.
    prove partner_in(pairs, names[partner]) == names[member]
    accepts_alike(rankings, names, by_number, (member, partner), (names[member], names[partner]))
  }
}

// A stable pairing of the names gives one of their numbers, with as many left out.
proof fn no_fewer_by_name<Name: Key + Owned>(
  rankings: Map<Name, List<Name>>,
  names: [Name],
  by_number: [List<Int>],
  pairs: [(Name, Name)],
  left_out_names: [Name],
  fewest: Int,
) {
  require is_numbering(rankings, names, by_number) and is_stable(rankings, pairs, left_out_names)
  require names.size <= 1 << 48 and left_out_names.size <= 1 << 48
  require every partners: Partners {
    every others: List<Int> {
      if rules.is_stable(by_number, partners, others) { others.size >= fewest }
    }
  }

  claim left_out_names.size >= fewest

  partners = names.map(name => if partner_in(pairs, name) is some(partner) {
    names.find(partner)
  } else {
    none
  })

  left_out = left_out_names.map(name => rank_in(names, name))
  prove are_pairs_of(pairs, names, partners)

  // Without this, the search is too long for some of an importer's keys.
  partners_accept_by_number(rankings, names, by_number, pairs, partners)
  stable_alike(rankings, names, by_number, pairs, partners, left_out_names, left_out)
}

proof fn named_circles_are_in_order<Name: Key + Owned>(
  names: [Name],
  listed: [List<Name>],
  circles: [List<Int>],
) {
  require names.all_distinct(name => name) and are_circles_of(listed, names, circles)
  require rules.are_in_order(circles)
  claim are_in_order(names, listed)
}
