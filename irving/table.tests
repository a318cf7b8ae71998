import ./group

fn proposals(rankings: [List<Int>]) -> Table { after_proposals(group.choices_of(rankings)) }

fn Table.shortlists(self) -> List<List<Int>> {
  List.filled_by(@choices.size, member => {
    var shortlist = List<Int>()
    for rank, choice in @choices[member] {
      if rank <= @last[member] and not @is_refused(member, rank) { shortlist.push(choice.member) }
    }

    shortlist
  })
}

// The first example in Irving's paper of 1985, with members numbered from 0.
const irvings_six: List<List<Int>> = [
  [3, 5, 1, 4, 2],
  [5, 2, 4, 0, 3],
  [3, 4, 0, 5, 1],
  [1, 5, 4, 0, 2],
  [3, 1, 2, 5, 0],
  [4, 0, 3, 1, 2],
]

test "proposals prune Irving's example" {
  expect proposals(irvings_six).shortlists() == [[5], [2, 4, 3], [4, 1], [1, 4], [3, 1, 2], [0]]
}

test "a member whom everyone refuses is left with an empty shortlist" {
  expect proposals([[1, 2], [0, 2], [0, 1]]).shortlists() == [[1], [0], []]
}

test "a proposal to someone who didn't rank the proposer is refused" {
  expect proposals([[1, 2], [], [0]]).shortlists() == [[2], [], [0]]
}

test "a displaced member proposes again, and may displace another" {
  expect proposals([[3, 4], [4, 5], [3], [2, 0], [0, 1], [1]]).shortlists()
    == [[4], [5], [3], [2], [0], [1]]
}

fn reduced(rankings: [List<Int>]) -> List<List<Int>> {
  var table = proposals(rankings)
  table.eliminate_rotations()
  table.shortlists()
}

test "eliminating rotations leaves Irving's example in pairs" {
  expect reduced(irvings_six) == [[5], [2], [1], [4], [3], [0]]
}

test "an even circle is split into pairs" {
  expect reduced([[1, 3], [2, 0], [3, 1], [0, 2]]) == [[3], [2], [1], [0]]
}

test "an odd circle is left as it is" {
  size = each(3, 5, 7)
  circle: List<List<Int>> = List.filled_by(size, at => [(at + 1) % size, (at + size - 1) % size])
  expect reduced(circle) == circle
}
