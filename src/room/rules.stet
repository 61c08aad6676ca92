// What every saved change has to obey, whichever route or job makes it.
part of room

// No two applicants share a number, and nobody has one that's still to be given out.
spec fn Room.has_distinct_numbers(self) -> Bool {
  every ticket: Text, other: Text {
    if @holder(ticket) is some(applicant) {
      applicant.number <= @last_number
        and (other == ticket or @holder(other)?.number != applicant.number)
    }
  }
}

pub proof fn new_room_has_distinct_numbers() { claim Room {}.has_distinct_numbers() }

fn Room.is_within_limit(self) -> Bool {
  limit = @max_sessions else return true
  @session_count() <= limit
}

fn is_admission(was: Applicant?, now: Applicant?) -> Bool {
  now?.stage is some(:admitted) and was?.stage is not some(:admitted)
}

pub Room is saved_state.Stored {
  fn rules(before: Room, after: Room, edit tx: Tx) {
    numbers_in_order = after.applicants.all_changes(before.applicants, (_, was, now) => {
      applicant = now else return after.last_number == before.last_number
      if was is some(earlier) { return applicant.number == earlier.number }

      // Nobody is removed as a number is given out, so one more row means just one newcomer.
      applicant.number == after.last_number == before.last_number + 1
        and after.applicants.size() == before.applicants.size() + 1
    })

    kept_numbers = tx.keeps_rule(
      "a newcomer gets the next number, and keeps it",
      numbers_in_order and before.last_number <= after.last_number,
    )
    proved require kept_numbers
    if not tx.skips_proof {
      proved require if before.has_distinct_numbers() { after.has_distinct_numbers() }
    }

    kept_sessions = tx.keeps_rule(
      "a session goes only to someone who is present, and never turns back into a place",
      after.applicants.all_changes(before.applicants, (_, was, now) => {
        match (was?.stage, now?.stage) {
          (_, some(:admitted)) => was?.stage is some(:waiting | :admitted)
          (some(:admitted | :applying(_)), some(:waiting | :away)) => false
          (none | some(:waiting | :away), some(:applying(_))) => false
          else => true
        }
      }),
    )
    proved require kept_sessions

    kept_order = tx.keeps_rule(
      "nobody is admitted ahead of someone who is present",
      after.applicants.all_changes(before.applicants, (_, was, now) => {
        chosen = now else return true
        if not is_admission(was, now) { return true }
        (_, first) = after.front_of_line() else return true
        chosen.number <= first.number
      }),
    )
    proved require kept_order

    admits_nobody =
      after.applicants.all_changes(before.applicants, (_, was, now) => not is_admission(was, now))
    kept_limit = tx.keeps_rule(
      "nobody is admitted beyond the operator's limit",
      admits_nobody or after.is_within_limit(),
    )
    proved require kept_limit

    kept_drain = tx.keeps_rule(
      "nobody joins or is admitted during a drain",
      not before.is_draining or after.applicants.all_changes(before.applicants, (_, was, now) => {
        was is not none and not is_admission(was, now)
      }),
    )
    proved require kept_drain

    has_same_controls =
      after.max_sessions == before.max_sessions and after.is_draining == before.is_draining
    kept_controls = tx.keeps_rule(
      "a new limit or a drain leaves every applicant as they were",
      has_same_controls or after.applicants.all_old_rows(before.applicants, _ => false),
    )
    proved require kept_controls

    kept_clock = tx.keeps_rule(
      "the clock moves only forward, by a second, in a change that touches no applicant",
      after.is_later_than(before, seconds: 0)
        or after.is_later_than(before, seconds: 1)
          and after.applicants.all_changes(before.applicants, (_, _, _) => false),
    )
    proved require kept_clock

    kept_deadlines = tx.keeps_rule(
      "no deadline is brought forward, except that a return or a first step starts a new one",
      after.applicants.all_changes(before.applicants, (_, was, now) => {
        earlier = was else return true
        later = now else return true
        starts_anew = (earlier.stage, later.stage) is (:away, :waiting) | (:admitted, :applying(_))
        later.deadline >= earlier.deadline or starts_anew and later.deadline > after.clock
      }),
    )
    proved require kept_deadlines

    kept_presence = tx.keeps_rule(
      "nobody is marked away before their deadline, or without a grace period",
      after.applicants.all_changes(before.applicants, (_, was, now) => {
        later = now else return true
        later.stage is not :away
          or was is some(earlier)
            and (earlier.stage is :away or earlier.deadline < before.clock < later.deadline)
      }),
    )
    proved require kept_presence

    kept_applicants = tx.keeps_rule(
      "only someone who asked to leave is removed early, or straight from the line",
      after.applicants.all_changes(before.applicants, (_, was, now) => {
        removed = was else return true
        now is not none
          or after.last_to_leave == removed.number
          or removed.deadline < before.clock and removed.stage is not :waiting
      }),
    )
    proved require kept_applicants

    // A session that's removed can't finish again.
    measured_once = tx.keeps_rule(
      "a finisher is added once, as their session is removed, and is never edited",
      after.finishers.all_changes(before.finishers, (number, was, now) => {
        now is none
          or was is none
            and number == after.last_finish == before.last_finish + 1
            and after.applicants.size() == before.applicants.size() - 1
      }),
    )
    proved require measured_once

    has_same_finishers = after.finishers.all_changes(before.finishers, (_, _, _) => false)
    kept_others = tx.keeps_rule(
      "a change to the measurements touches nobody but a finisher who is leaving",
      has_same_finishers or after.applicants.all_changes(before.applicants, (_, was, now) => {
        now is none
          and was is some(leaver)
          and leaver.stage is :applying(_)
          and after.last_to_leave == leaver.number
      }),
    )
    proved require kept_others

    // This is only guarded, since a proof doesn't know that a signed-in caller has a name.
    tx.guard_rule(
      "the worker removes nobody before their deadline, unless a caller asks it to",
      tx.user_id != "" or after.applicants.all_changes(before.applicants, (_, was, now) => {
        now is not none or was is some(removed) and removed.deadline < before.clock
      }),
    )
  }
}
