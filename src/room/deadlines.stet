// How long someone has left, and what happens once that has run out.
part of room

// Returns how long until the last second of their stage. That can have passed just now, if the
// round has ticked but hasn't yet come to them.
pub fn Room.seconds_left(self, applicant: Applicant) -> Int {
  // The store's rules keep a session until its deadline, so this promises no more than they do.
  claim if applicant.deadline >= @clock {
    @clock + result == applicant.deadline
  } else {
    result == 0
  }

  max(applicant.deadline - @clock, 0)
}

spec fn Room.is_overdue(self, ticket: Str) -> Bool {
  @holder(ticket) is some(applicant) and applicant.deadline < @clock
}

// Someone who was waiting is away, with the whole grace period to come, and anyone else is gone.
spec fn Room.has_lapsed_since(self, before: Room, ticket: Str, timing: Timing) -> Bool {
  if before.holder(ticket) is some(was) and was.stage is :waiting {
    @holder(ticket) is some(now)
      and now.stage is :away
      and now.number == was.number
      and now.deadline == @clock + timing.grace_seconds
  } else {
    @holder(ticket) is none
  }
}

// Deals with at most `batch` applicants whose deadlines have passed, and returns how many.
pub fn Room.expire(edit self, batch: Headcount, timing: Timing) -> Size {
  claim @clock == old @clock and result <= batch
  claim every ticket: Text {
    @holder(ticket) == (old self).holder(ticket)
      or (old self).is_overdue(ticket) and @has_lapsed_since(old self, ticket, timing)
  }

  // A short batch means that it has finished, and any other has made progress.
  claim result == batch or every ticket: Text { not @is_overdue(ticket) }
  claim result == 0
    or any ticket: Text { (old self).is_overdue(ticket) and not @is_overdue(ticket) }

  overdue = @applicants.all_by(it => it.deadline).before(@clock).limit(batch).to_list()
  for (ticket, applicant) in overdue {
    if applicant.stage is :waiting {
      deadline = @clock + timing.grace_seconds
      @applicants.put(ticket, Applicant { ..applicant, stage: :away, deadline })
    } else {
      @applicants.remove(ticket)
    }
  }

  overdue.size
}
