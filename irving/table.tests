import ./group

fn proposals(rankings: [List<Int>]) -> Table { after_proposals(group.choices_of(rankings)) }

fn Table.shortlists(self) -> List<List<Int>> {
  List.filled_by(@choices.size, member => {
    var shortlist = List<Int>()
    for rank, choice in @choices[member] {
      if rank <= @last[member] and not @is_refused(member, rank) { shortlist.push(choice.member) }
    }

    shortlist
  })
}

// The first example in Irving's paper of 1985, with members numbered from 0.
const irvings_six: List<List<Int>> = [
  [3, 5, 1, 4, 2],
  [5, 2, 4, 0, 3],
  [3, 4, 0, 5, 1],
  [1, 5, 4, 0, 2],
  [3, 1, 2, 5, 0],
  [4, 0, 3, 1, 2],
]

test "proposals prune Irving's example" {
  expect proposals(irvings_six).shortlists() == [[5], [2, 4, 3], [4, 1], [1, 4], [3, 1, 2], [0]]
}

test "a member whom everyone refuses is left with an empty shortlist" {
  expect proposals([[1, 2], [0, 2], [0, 1]]).shortlists() == [[1], [0], []]
}

test "a proposal to someone who didn't rank the proposer is refused" {
  expect proposals([[1, 2], [], [0]]).shortlists() == [[2], [], [0]]
}

test "a displaced member proposes again, and may displace another" {
  expect proposals([[3, 4], [4, 5], [3], [2, 0], [0, 1], [1]]).shortlists()
    == [[4], [5], [3], [2], [0], [1]]
}
