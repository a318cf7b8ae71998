// The terms that the package's claims are written in. They're only for proofs, and never run.

pub module

// Each member ranks only other members, and none of them twice.
pub spec fn is_well_formed(rankings: [List<Int>]) -> Bool {
  every member, ranking in rankings {
    every at, choice in ranking {
      0 <= choice < rankings.size
        and choice != member
        and every earlier in 0..at { ranking[earlier] != choice }
    }
  }
}
