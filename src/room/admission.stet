// Who gets a session next, and when.
part of room

// Returns how many of `wanted` newcomers the operator's controls let in.
pub fn Room.allowance(self, wanted: Size) -> Size {
  if @is_draining { return 0 }
  limit = @max_sessions else return wanted
  (limit - @session_count()).clamp(0, wanted)
}

// Returns the first of those who are waiting and present.
fn Room.front_of_line(self) -> (Text, Applicant)? {
  claim if result is some((ticket, first)) { @holder(ticket) == first and first.stage is :waiting }
  claim every ticket: Text {
    if @holder(ticket) is some(other) and other.stage is :waiting {
      result is some((_, first)) and first.number <= other.number
    }
  }

  @applicants.all_by(it => it.line).limit(1).to_list().first()
}

fn Room.start_session(edit self, ticket: Str, applicant: Applicant, timing: Timing) {
  proved require @holder(ticket) == applicant and applicant.stage is :waiting

  claim @holder(ticket) is some(now)
    and now.stage is :admitted
    and now.number == applicant.number
    and now.reminders == 0
    and @last_call_time(now) == @clock
    and now.wait_to_begin == 0
    and now.deadline == applicant.deadline + timing.grace_seconds + timing.start_seconds
  claim @applicants.differs_only_at(old @applicants, ticket)
  claim @has_more_sessions(old self, 1)

  // They may have just lost their connection, so the session outlasts their grace period.
  deadline = applicant.deadline + timing.grace_seconds + timing.start_seconds
  var session = Applicant {
    ..applicant,
    stage: :admitted,
    deadline,
    reminders: 0,
    wait_to_begin: 0,
  }

  @mark_heard(edit session)
  @applicants.put(ticket, session)

  // Only this ticket has changed its stage.
  prove every stage: Stage {
    @holders(stage).without(ticket).size() == (old self).holders(stage).without(ticket).size()
  } by {
    same_size(@holders(stage).without(ticket), (old self).holders(stage).without(ticket))
  }
}

proof fn same_size(these: SpecMap<Text, Applicant>, those: SpecMap<Text, Applicant>) {
  require every ticket: Text { these.has(ticket) == those.has(ticket) }

  claim these.size() == those.size()

  // One's tickets fit among the other's.
  pigeonhole(these.keys(), ticket => ticket, those.keys())
  pigeonhole(those.keys(), ticket => ticket, these.keys())  // and the other way round
}

spec fn Room.has_more_sessions(self, before: Room, count: Int) -> Bool {
  @headcount(:admitted) == before.headcount(:admitted) + count and every step: Step {
    @headcount(:applying(step)) == before.headcount(:applying(step))
  }
}

// Everyone is as they were, apart from some who were waiting and have been admitted.
spec fn Room.has_only_admitted_since(self, before: Room, timing: Timing) -> Bool {
  every ticket: Text {
    @holder(ticket) == before.holder(ticket)
      or before.holder(ticket) is some(was)
        and was.stage is :waiting
        and @holder(ticket) is some(now)
        and now.stage is :admitted
        and now.number == was.number
        and now.reminders == 0
        and @last_call_time(now) == @clock
        and now.wait_to_begin == 0
        and now.deadline == was.deadline + timing.grace_seconds + timing.start_seconds
  }
}

// Nobody is left waiting who arrived before someone who has been admitted.
spec fn Room.has_passed_nobody_since(self, before: Room) -> Bool {
  every chosen: Text, passed: Text {
    if before.holder(chosen)?.stage is some(:waiting)
        and @holder(chosen) is some(first)
        and first.stage is :admitted
        and @holder(passed) is some(second)
        and second.stage is :waiting {
      first.number < second.number
        or first.number == second.number and not before.has_distinct_numbers()
    }
  }
}

// Whether the operator and the portal allow the sessions that there are, and `newcomers` more.
// The portal counts those that weren't quiet `before`, and all that have been admitted since.
spec fn Room.has_space_for(self, newcomers: Int, before: Room, pace: Pace, timing: Timing) -> Bool {
  load = before.load(timing)
  admitted = @headcount(:admitted) - before.headcount(:admitted)
  awake = Crowd {
    identity: newcomers + admitted + load.identity,
    form: load.form,
    upload: load.upload,
  }

  crowd = Crowd {
    identity: newcomers + @headcount(:admitted) + @headcount(:applying(:identity)),
    form: @headcount(:applying(:form)),
    upload: @headcount(:applying(:upload)),
  }

  not @is_draining
    and pace.has_capacity(awake)
    and if @max_sessions is some(limit) { crowd.total() <= limit }
}

// Gives sessions to as many from the front of the line as the portal can bear, up to `batch`.
pub fn Room.admit(edit self, batch: Headcount, pace: Pace, silence: Duration, timing: Timing) {
  claim if (old self).is_paused(silence, timing) { identical(self, old self) }
  claim @has_only_admitted_since(old self, timing)
  claim @has_passed_nobody_since(old self)

  // If it admits anyone, then all of the sessions, old and new, fit within every limit.
  claim @has_space_for(0, old self, pace, timing) or identical(self, old self)

  // It only leaves someone waiting in a pause, after a whole batch, or if one more wouldn't fit.
  claim @headcount(:admitted) <= (old self).headcount(:admitted) + batch
  claim @headcount(:admitted) == (old self).headcount(:admitted) + batch
    or (old self).is_paused(silence, timing)
    or not @has_space_for(1, old self, pace, timing)
    or every ticket: Text { @holder(ticket)?.stage is not some(:waiting) }

  if @is_paused(silence, timing) { return }

  openings = pace.openings(@load(timing), @allowance(batch))
  for done in 0..openings {
    invariant @has_more_sessions(old self, done)

    (ticket, applicant) = @front_of_line() else break
    @start_session(ticket, applicant, timing)
  }
}
