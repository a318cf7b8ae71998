// The terms of named.stet's claims. They're rules.stet's terms again, in the caller's own names, so
// that no claim depends on how the members get numbered.

pub module

import ./named { Pairing }
import ./roommates { InvalidChoice, InvalidPair, InvalidVolunteer }
import ./rules { one_before, rank_in, share_a_member, sure_of, would_switch }

// Each member ranks only other members, and none of them twice.
pub spec fn is_well_formed<Name: Key + Owned>(rankings: Map<Name, List<Name>>) -> Bool {
  every member, ranking in rankings {
    every at, choice in ranking {
      rankings.has(choice)
        and choice != member
        and every earlier in 0..at { ranking[earlier] != choice }
    }
  }
}

// The rankings really do have this mistake.
pub spec fn has_mistake<Name: Key + Owned>(
  rankings: Map<Name, List<Name>>,
  invalid: InvalidChoice<Name>,
) -> Bool {
  rankings.has(invalid.member)
    and rankings[invalid.member].has(invalid.choice)
    and match invalid.mistake {
      :not_a_member => not rankings.has(invalid.choice)
      :themself => invalid.choice == invalid.member
      :repeated => rankings[invalid.member].count_of(invalid.choice) > 1
    }
}

pub spec fn partner_in<Name: Key + Owned>(pairs: [(Name, Name)], member: Name) -> Name? {
  at = pairs.find_where(pair => pair.0 == member or pair.1 == member) else return none
  if pairs[at].0 == member { pairs[at].1 } else { pairs[at].0 }
}

// Partners find each other acceptable, and each is the other's only partner.
pub spec fn is_pairing<Name: Key + Owned>(
  rankings: Map<Name, List<Name>>,
  pairs: [(Name, Name)],
) -> Bool {
  every pair in pairs {
    (one, other) = pair
    rankings.has(one)
      and rankings.has(other)
      and rankings[one].has(other)
      and rankings[other].has(one)
      and partner_in(pairs, one) == other
      and partner_in(pairs, other) == one
  }
}

// It's a pairing of those who aren't left out, and no two of those would both switch to each other.
pub spec fn is_stable<Name: Key + Owned>(
  rankings: Map<Name, List<Name>>,
  pairs: [(Name, Name)],
  left_out: [Name],
) -> Bool {
  is_pairing(rankings, pairs)
    and (every member in left_out { rankings.has(member) and partner_in(pairs, member) is none })
    and every one, _ in rankings {
      every other, _ in rankings {
        left_out.has(one)
          or left_out.has(other)
          or not would_switch(rankings[one], partner_in(pairs, one), other)
          or not would_switch(rankings[other], partner_in(pairs, other), one)
      }
    }
}

// How many times a name appears in a pairing, or among those who are left out of it.
pub spec fn times_listed<Name: Key + Owned>(
  pairs: [(Name, Name)],
  unpaired: [Name],
  left_out: [Name],
  name: Name,
) -> Int {
  pairs.count(pair => pair.0 == name)
    + pairs.count(pair => pair.1 == name)
    + unpaired.count_of(name)
    + left_out.count_of(name)
}

// Each member is in exactly one place: a pair, `unpaired` or `left_out`. Nobody else is in any.
pub spec fn lists_everyone_once<Name: Key + Owned>(
  rankings: Map<Name, List<Name>>,
  pairing: Pairing<Name>,
  left_out: [Name],
) -> Bool {
  every name: Name {
    times_listed(pairing.pairs, pairing.unpaired, left_out, name)
      == if rankings.has(name) { 1 } else { 0 }
  }
}

// An odd number of different members, at least three. Each accepts both of their neighbors, and
// prefers the next one around the circle to the one before.
pub spec fn is_odd_circle<Name: Key + Owned>(
  rankings: Map<Name, List<Name>>,
  circle: [Name],
) -> Bool {
  circle.size >= 3
    and circle.size % 2 == 1
    and circle.all_distinct(member => member)
    and every at, member in circle {
      before = circle[if at == 0 { circle.size - 1 } else { at - 1 }]
      next = circle[if at == circle.size - 1 { 0 } else { at + 1 }]
      rankings.has(member)
        and rankings[member].has(before)
        and would_switch(rankings[member], before, next)
    }
}

// These circles have no way out, as a ring that's merely odd may have. Their members only have
// partners in their own circle, and whoever they'd rather have is sure of someone at least as good.
pub spec fn are_to_blame<Name: Key + Owned>(
  rankings: Map<Name, List<Name>>,
  circles: [List<Name>],
  pairs: [(Name, Name)],
) -> Bool {
  every circle in circles {
    every member in circle {
      rankings.has(member)
        and (if partner_in(pairs, member) is some(partner) { circle.has(partner) })
        and every other, _ in rankings {
          not would_switch(rankings[member], one_before(circle, member), other)
            or not would_switch(
              rankings[other],
              sure_of(circles, partner_in(pairs, other), other),
              member,
            )
        }
    }
  }
}

// Each pair, the list of pairs and `unpaired` are all in the order of `names`.
pub spec fn is_in_order<Name: Key + Owned>(
  names: [Name],
  pairs: [(Name, Name)],
  unpaired: [Name],
) -> Bool {
  (every pair in pairs { rank_in(names, pair.0) < rank_in(names, pair.1) })
    and (every at in 1..pairs.size {
      rank_in(names, pairs[at - 1].0) < rank_in(names, pairs[at].0)
    })
    and every at in 1..unpaired.size {
      rank_in(names, unpaired[at - 1]) < rank_in(names, unpaired[at])
    }
}

// Each circle starts with its member who's first in `names`, and they're sorted by those.
pub spec fn are_in_order<Name: Key + Owned>(names: [Name], circles: [List<Name>]) -> Bool {
  every at, circle in circles {
    circle.size > 0
      and (every member in circle { rank_in(names, circle[0]) <= rank_in(names, member) })
      and every earlier in 0..at {
        circles[earlier].size > 0
          and rank_in(names, circles[earlier][0]) < rank_in(names, circle[0])
      }
  }
}

// Both are members, and each has ranked the other.
pub spec fn accept_each_other<Name: Key + Owned>(
  rankings: Map<Name, List<Name>>,
  one: Name,
  other: Name,
) -> Bool {
  rankings.has(one)
    and rankings.has(other)
    and rankings[one].has(other)
    and rankings[other].has(one)
}

// Both would rather have each other than what they got.
pub spec fn is_switch<Name: Key + Owned>(
  rankings: Map<Name, List<Name>>,
  pairs: [(Name, Name)],
  one: Name,
  other: Name,
) -> Bool {
  rankings.has(one)
    and rankings.has(other)
    and would_switch(rankings[one], partner_in(pairs, one), other)
    and would_switch(rankings[other], partner_in(pairs, other), one)
}

// These two are in the list, either way round.
pub spec fn has_two<Name: Key + Owned>(twos: [(Name, Name)], one: Name, other: Name) -> Bool {
  twos.has((one, other)) or twos.has((other, one))
}

// None of the switches is invented, and none is missed.
pub spec fn are_the_switches<Name: Key + Owned>(
  rankings: Map<Name, List<Name>>,
  pairs: [(Name, Name)],
  switches: [(Name, Name)],
) -> Bool {
  (every two in switches { is_switch(rankings, pairs, two.0, two.1) })
    and every one, _ in rankings {
      every other, _ in rankings {
        if is_switch(rankings, pairs, one, other) { has_two(switches, one, other) }
      }
    }
}

// Each two starts with whichever is first in `names`. They're sorted by that one and then the
// other, with no repeats.
pub spec fn are_sorted<Name: Key + Owned>(names: [Name], twos: [(Name, Name)]) -> Bool {
  every at, two in twos {
    rank_in(names, two.0) < rank_in(names, two.1) and every earlier in 0..at {
      rank_in(names, twos[earlier].0) < rank_in(names, two.0)
        or (twos[earlier].0 == two.0 and rank_in(names, twos[earlier].1) < rank_in(names, two.1))
    }
  }
}

// Each pair is of two members who accept each other, and nobody is in two pairs.
pub spec fn are_allowed<Name: Key + Owned>(
  rankings: Map<Name, List<Name>>,
  pairs: [(Name, Name)],
) -> Bool {
  every at, pair in pairs {
    pair.0 != pair.1
      and accept_each_other(rankings, pair.0, pair.1)
      and every earlier in 0..at { not share_a_member(pairs[earlier], pair) }
  }
}

// This pair is in the list where it's said to be, and really does have this mistake.
pub spec fn is_at_fault<Name: Key + Owned>(
  rankings: Map<Name, List<Name>>,
  pairs: [(Name, Name)],
  invalid: InvalidPair<Name>,
) -> Bool {
  (one, other) = invalid.pair
  are_members = rankings.has(one) and rankings.has(other)
  0 <= invalid.at < pairs.size and pairs[invalid.at] == invalid.pair and match invalid.mistake {
    :not_a_member => not are_members
    :themself => are_members and one == other
    :in_two_pairs => are_members
      and any earlier in 0..invalid.at { share_a_member(pairs[earlier], invalid.pair) }
    :not_accepted => not accept_each_other(rankings, one, other)
  }
}

// Both lists have the same pairs, in any order and either way round.
pub spec fn are_same_pairs<Name: Key + Owned>(
  pairs: [(Name, Name)],
  others: [(Name, Name)],
) -> Bool {
  (every pair in pairs { has_two(others, pair.0, pair.1) })
    and every pair in others { has_two(pairs, pair.0, pair.1) }
}

// No two who accept each other are both alone.
pub spec fn leaves_no_two_alone<Name: Key + Owned>(
  rankings: Map<Name, List<Name>>,
  pairs: [(Name, Name)],
) -> Bool {
  every one, _ in rankings {
    every other, _ in rankings {
      if accept_each_other(rankings, one, other) {
        partner_in(pairs, one) is not none or partner_in(pairs, other) is not none
      }
    }
  }
}

// Every pair of the fallback that's outside the circles is still a pair.
pub spec fn keeps_outside_pairs<Name: Key + Owned>(
  circles: [List<Name>],
  fallback: [(Name, Name)],
  pairs: [(Name, Name)],
) -> Bool {
  every pair in fallback {
    pairs.has(pair) or any circle in circles { circle.has(pair.0) }
  }
}

pub spec fn are_in_group<Name: Key + Owned>(
  rankings: Map<Name, List<Name>>,
  volunteers: [Name],
) -> Bool {
  every volunteer in volunteers { rankings.has(volunteer) }
}

// This volunteer is in the list where they're said to be, and really isn't in the group.
pub spec fn is_stranger<Name: Key + Owned>(
  rankings: Map<Name, List<Name>>,
  volunteers: [Name],
  invalid: InvalidVolunteer<Name>,
) -> Bool {
  0 <= invalid.at < volunteers.size
    and volunteers[invalid.at] == invalid.volunteer
    and not rankings.has(invalid.volunteer)
}

// If anyone in this circle volunteered, then everyone in it who didn't has a partner.
pub spec fn spares_the_rest<Name: Key + Owned>(
  circle: [Name],
  volunteers: [Name],
  pairs: [(Name, Name)],
) -> Bool {
  if any member in circle { volunteers.has(member) } {
    every member in circle {
      volunteers.has(member) or partner_in(pairs, member) is not none
    }
  }
}

// Nobody else in this circle is alone. Its names are `Exact` because `single_of`'s are. Otherwise a
// caller whose names hold lists would have to prove that `single` fits in memory.
pub spec fn leaves_only<Name: Equal + Exact>(
  circle: [Name],
  single: Name?,
  pairs: [(Name, Name)],
) -> Bool {
  every member in circle {
    single == member or any pair in pairs { pair.0 == member or pair.1 == member }
  }
}

// How many of those who are alone didn't volunteer.
pub spec fn count_unwilling<Name: Key + Owned>(alone: [Name], volunteers: [Name]) -> Int {
  alone.count(member => not volunteers.has(member))
}
