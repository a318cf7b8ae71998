// Why a rule holds between two calls.

part of roommates

// Volunteers only matter in an impasse, which is the same whoever they are.
proof fn volunteers_leave_no_more_alone(rankings: [List<Int>]) {
  require limits.can_be_passed(rankings, [])
  claim every volunteers: List<Int> {
    if room_list_with_volunteers(rankings, volunteers) returns list
        and room_list_with_volunteers(rankings, []) returns usual {
      count_unwilling(list.partners, volunteers) <= count_unwilling(usual.partners, volunteers)
    }
  } by {
    if pair_up(rankings) returns outcome and outcome is :impossible(impasse) {
      offers.volunteers_leave_no_more_alone(
        rankings,
        group.choices_of(rankings),
        impasse,
        volunteers,
      )
    }
  }
}
