// The calls that the gateway makes for an applicant.
part of room

// How soon an applicant says that they'll be back.
pub type BackInSeconds = Int where 1 <= it <= 3600

pub type Refusal = line_closed | line_full

// What a check-in at `room`'s time makes of someone who is already here.
spec fn Applicant.is_renewal_of(
  self,
  was: Applicant,
  room: Room,
  timing: Timing,
  back_in_seconds: BackInSeconds?,
) -> Bool {
  clock = room.clock
  present_until = clock + 2 * timing.check_in_seconds
  if was.stage.has_session() and not @has_timed_call_since(was, room, timing) { return false }

  match was.stage {
    :waiting => @stage is :waiting and @deadline == max(was.deadline, present_until)
    :away => @stage is :waiting and @deadline == present_until
    :admitted => if was.reminders * timing.check_in_seconds < timing.start_seconds {
      @stage is :admitted
        and @deadline == max(was.deadline, present_until + timing.grace_seconds)
        and @reminders == was.reminders + 1
    } else {
      self == Applicant { ..was, heard_at: @heard_at, wait_to_begin: @wait_to_begin, spent: @spent }
    }
    :applying(_) => {
      stalls_at = room.last_step_time(was) + timing.stall_seconds
      plain = if clock <= stalls_at {
        max(was.deadline, clock + timing.idle_seconds)
      } else {
        was.deadline
      }

      self == Applicant { ..was, deadline: @deadline, heard_at: @heard_at, spent: @spent }
        and @deadline == match back_in_seconds {
          none => plain
          some(asked) => max(plain, min(clock + asked, stalls_at + timing.idle_seconds))
        }
    }
  }
}

// Whether the ticket has a begun session that would outlast its last step call by more than a
// forgotten tab may.
spec fn Room.is_held_too_long(self, ticket: Str, timing: Timing) -> Bool {
  @holder(ticket) is some(applicant)
    and applicant.stage is :applying(_)
    and applicant.deadline - @last_step_time(applicant) > timing.stall_seconds + timing.idle_seconds
}

// Puts a new ticket at the back of the line. For one that's already here, it's just a check-in.
pub fn Room.join(
  edit self,
  ticket: Str,
  timing: Timing,
  max_tickets: Headcount,
  is_memory_full: Bool = false,
) -> Applicant {
  claim fails
    == ((old self).holder(ticket) is none
      and (@is_draining or is_memory_full or (old @applicants).size() >= max_tickets))
  claim if succeeds { @holder(ticket) == result }
  claim if succeeds {
    match (old self).holder(ticket) {
      none => result.stage is :waiting and result.deadline == @clock + 2 * timing.check_in_seconds
      some(was) => result.is_renewal_of(was, self, timing, back_in_seconds: none)
    }
  }

  claim if @is_held_too_long(ticket, timing) { (old self).is_held_too_long(ticket, timing) }
  claim @applicants.differs_only_at(old @applicants, ticket)

  if @check_in(ticket, timing) is some(known) { return known }
  if @is_draining { fail Refusal.line_closed }
  if is_memory_full or @applicants.size() >= max_tickets { fail Refusal.line_full }

  @last_number += 1
  deadline = @clock + timing.presence_seconds()
  applicant = Applicant { number: @last_number, stage: :waiting, deadline }
  @applicants.insert(ticket, applicant)
  applicant
}

// Returns none if the ticket holds nothing. Only a begun session is held for `back_in_seconds`.
pub fn Room.check_in(
  edit self,
  ticket: Str,
  timing: Timing,
  back_in_seconds: BackInSeconds? = none,
) -> Applicant? {
  claim result == @holder(ticket) and @applicants.differs_only_at(old @applicants, ticket)
  claim result?.number == (old self).holder(ticket)?.number
  claim if (old self).holder(ticket) is some(was) and result is some(now) {
    now.is_renewal_of(was, self, timing, back_in_seconds)
  }

  claim if @is_held_too_long(ticket, timing) { (old self).is_held_too_long(ticket, timing) }

  var applicant = try @applicants.get(ticket)
  @renew(edit applicant, timing)
  if back_in_seconds is some(asked) { @hold_until_back(edit applicant, asked, timing) }
  if applicant.stage.has_session() { @time_call(edit applicant, timing) }
  @applicants.put(ticket, applicant)
  applicant
}

fn Room.renew(self, edit applicant: Applicant, timing: Timing) {
  present_until = @clock + timing.presence_seconds()
  match applicant.stage {
    :waiting => applicant.hold_until(present_until)
    :away => {
      // What was left of the grace period isn't time for which they count as present.
      applicant.stage = :waiting
      applicant.deadline = present_until
    }
    :admitted => if applicant.reminders < timing.max_reminders() {
      applicant.reminders += 1
      applicant.hold_until(present_until + timing.grace_seconds)
    }
    :applying(_) => if @seconds_since_step(applicant) <= timing.stall_seconds {
      applicant.hold_until(@clock + timing.idle_seconds)
    }
  }
}

fn Room.hold_until_back(self, edit applicant: Applicant, asked: BackInSeconds, timing: Timing) {
  if applicant.stage is not :applying(_) { return }

  // With no such bound, a tab that kept asking could hold a session, and a drain, forever.
  longest = timing.stall_seconds + timing.idle_seconds - @seconds_since_step(applicant)
  applicant.hold_until(@clock + min(asked, longest))
}

// Compares saying "I'll be back" with a plain check-in. Only the prover uses this.
pub fn Room.is_never_worse_to_ask(
  self,
  ticket: Str,
  timing: Timing,
  back_in_seconds: BackInSeconds,
) -> ProofOnly<Bool> {
  claim result

  var plain = copy self, asked = copy self

  // allow(lost-edit): the copies are only compared.
  _ = plain.check_in(ticket, timing)

  // allow(lost-edit): the same.
  _ = asked.check_in(ticket, timing, back_in_seconds)
  proof_only(
    identical(asked, Room { ..plain, applicants: asked.applicants }) and every holder: Text {
      if holder == ticket and plain.holder(ticket) is some(usual) and usual.stage is :applying(_) {
        asked.holder(ticket) is some(held)
          and held.deadline >= usual.deadline
          and held == Applicant { ..usual, deadline: held.deadline }
      } else {
        asked.holder(holder) == plain.holder(holder)
      }
    }
  )
}

// Records the step that an applicant is on, and returns false if the ticket has no session. Steps
// may come in any order, since people go back to correct things.
pub fn Room.reach_step(edit self, ticket: Str, step: Step, timing: Timing) -> Bool {
  claim result == ((old self).holder(ticket)?.stage is some(:admitted | :applying(_)))
  claim if result {
    renewed = @clock + timing.idle_seconds
    (old self).holder(ticket) is some(was)
      and @holder(ticket) is some(now)
      and now.stage == :applying(step)
      and @last_step_time(now) == @clock
      and if was.stage is :admitted {
        @last_call_time(now) == @clock
          and now.wait_to_begin == was.wait_to_begin_until(self, timing)
          and now.spent is some(PerStep { identity: none, form: none, upload: none })
      } else {
        now.has_timed_call_since(was, self, timing)
      }
      and now.deadline == if was.stage is :admitted { renewed } else { max(was.deadline, renewed) }
  } else {
    identical(self, old self)
  }

  claim @applicants.differs_only_at(old @applicants, ticket)

  var applicant = @applicants.get(ticket) else return false
  if not applicant.stage.has_session() { return false }

  @time_call(edit applicant, timing)
  if applicant.stage is :admitted {
    applicant.deadline = @clock  // Any time that was left for beginning doesn't carry over.
    applicant.spent = PerStep<Int?> { identity: none, form: none, upload: none }
  }

  applicant.stage = :applying(step)
  @mark_step(edit applicant)
  applicant.hold_until(@clock + timing.idle_seconds)
  @applicants.put(ticket, applicant)
  true
}

pub fn Room.leave(edit self, ticket: Str, timing: Timing, step_samples: SampleCount?) {
  claim @holder(ticket) is none and @applicants.differs_only_at(old @applicants, ticket)
  claim if step_samples is not none
      and (old self).holder(ticket) is some(was)
      and was.has_called_every_step() {
    @last_finish == old @last_finish + 1
      and @finishers.row(@last_finish) is some(totals)
      and totals.identity == was.wait_to_begin + was.seconds_on(:identity, self, timing)
      and totals.form == was.seconds_on(:form, self, timing)
      and totals.upload == was.seconds_on(:upload, self, timing)
  } else {
    @last_finish == old @last_finish and identical(@finishers, old @finishers)
  }

  var leaver = @applicants.get(ticket) else return
  @last_to_leave = leaver.number
  @applicants.remove(ticket)

  @time_call(edit leaver, timing)
  if step_samples is not none and leaver.totals() is some(totals) { @add_finisher(totals) }
}
