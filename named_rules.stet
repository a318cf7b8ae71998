// The terms of named.stet's claims. They're rules.stet's terms again, in the caller's own names, so
// that no claim depends on how the members get numbered.

pub module

import ./roommates { InvalidChoice }

// Each member ranks only other members, and none of them twice.
pub spec fn is_well_formed<Name: Key + Owned>(rankings: Map<Name, List<Name>>) -> Bool {
  every member, ranking in rankings {
    every at, choice in ranking {
      rankings.has(choice)
        and choice != member
        and every earlier in 0..at { ranking[earlier] != choice }
    }
  }
}

// The rankings really do have this mistake.
pub spec fn has_mistake<Name: Key + Owned>(
  rankings: Map<Name, List<Name>>,
  invalid: InvalidChoice<Name>,
) -> Bool {
  rankings.has(invalid.member)
    and rankings[invalid.member].has(invalid.choice)
    and match invalid.mistake {
      :not_a_member => not rankings.has(invalid.choice)
      :themself => invalid.choice == invalid.member
      :repeated => rankings[invalid.member].count_of(invalid.choice) > 1
    }
}
