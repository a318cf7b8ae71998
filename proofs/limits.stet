// What a lemma has to require before it can pass its own values to the package's code.

import ../rules { are_in_group, is_well_formed }

// A lemma's lists and numbers have no limits, so an importer can only prove one that passes them to
// code if it requires this.
pub spec fn can_be_passed(rankings: [List<Int>], volunteers: [Int]) -> Bool {
  is_well_formed(rankings)
    and are_in_group(rankings, volunteers)
    and rankings.size <= Size.max_items()
    and volunteers.size <= Size.max_items()
    and every ranking in rankings { ranking.size <= Size.max_items() }
}
