// Helpers for tests that set up a room directly. The tests are beside its parts, in room/.

fn ann_at(stage: Stage) -> Applicant { Applicant { number: 1, stage, deadline: 10 } }

// Gives a ticket a row directly, whatever the rules say.
pub fn put_at(edit hall: Room, ticket: Str, stage: Stage) {
  hall.applicants.put(ticket, ann_at(stage))
}

// Moves the time without the checks that `tick` makes.
fn Room.skip(edit self, seconds: Int) {
  @clock += seconds
  @step_clock += seconds
  @call_clock += seconds
}
