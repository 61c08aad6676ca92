// These tests break the rules in `Room.rules` on purpose, so that it's noticed if one is weakened.

// Returns whether the rules let the worker change Ann's row from `was` to `now`.
fn may_change(was: Applicant?, now: Applicant?, is_draining: Bool = false) -> Bool {
  var before = Room { clock: 10, is_draining, last_number: was?.number else 0 }
  if was is some(applicant) { before.applicants.put("ann", applicant) }

  var after = copy before
  after.last_number = 1
  match now {
    some(applicant) => after.applicants.put("ann", applicant)
    none => after.applicants.remove("ann")
  }

  is_allowed(before, after)
}

fn is_allowed(before: Room, after: Room, caller: Str = "") -> Bool {
  var tx = saved_state.fake_tx(caller, Moment.epoch())
  saved_state.run_rules(before, after, edit tx)
  tx.broken_rule is none
}

test "a newcomer gets the next number, and keeps it" {
  earlier = Applicant { ..ann_at(:waiting), number: 0 }
  expect may_change(none, ann_at(:waiting))
  expect not may_change(none, earlier) and not may_change(ann_at(:waiting), earlier)
}

test "two newcomers can't share a number, even if someone is removed to make up for one" {
  var before = Room { clock: 11, last_number: 1 }
  before.applicants.put("ann", ann_at(:away))
  newcomer = Applicant { number: 2, stage: :waiting, deadline: 20 }
  var after = copy before
  after.last_number = 2
  after.applicants.put("bo", newcomer)
  expect is_allowed(before, after)

  after.applicants.put("cy", newcomer)
  if each(false, true) { after.applicants.remove("ann") }
  expect not is_allowed(before, after)
}

test "a session goes only to someone who is present, and never turns back into a place" {
  expect may_change(ann_at(:waiting), ann_at(:admitted))
  expect not may_change(ann_at(:away), ann_at(:admitted))
  expect not may_change(none, ann_at(:admitted))
  expect not may_change(ann_at(:waiting), ann_at(:applying(:form)))
  expect not may_change(ann_at(:applying(:form)), ann_at(:waiting))
}

test "nobody is admitted ahead of someone who is present, or beyond the operator's limit" {
  (stage, max_sessions, may_admit) = each(
    (Stage.waiting, 9, false),
    (Stage.away, 1, true),
    (Stage.away, 0, false),
    (Stage.applying(:upload), 2, true),
    (Stage.applying(:upload), 1, false),
  )

  var before = Room { last_number: 2, max_sessions }
  before.applicants.put("ann", ann_at(stage))
  before.applicants.put("bo", Applicant { ..ann_at(:waiting), number: 2 })
  var after = copy before
  after.applicants.put("bo", Applicant { ..ann_at(:admitted), number: 2 })
  expect is_allowed(before, after) == may_admit
}

test "nobody joins or is admitted during a drain" {
  expect may_change(ann_at(:admitted), ann_at(:applying(:identity)), is_draining: true)
  expect not may_change(none, ann_at(:waiting), is_draining: true)
  expect not may_change(ann_at(:waiting), ann_at(:admitted), is_draining: true)
}

test "a new limit or a drain leaves every applicant as they were" {
  var before = Room { last_number: 1 }
  before.applicants.put("ann", ann_at(:applying(:form)))
  var after = copy before
  if each(true, false) { after.max_sessions = 0 } else { after.is_draining = true }
  expect is_allowed(before, after)

  after.applicants.put("ann", Applicant { ..ann_at(:applying(:form)), deadline: 0 })
  expect not is_allowed(before, after)
}

test "the worker removes nobody before their deadline" {
  ann = ann_at(each(:away, :admitted, :applying(:upload)))
  expect may_change(Applicant { ..ann, deadline: 9 }, none) and not may_change(ann, none)
}

test "a call removes only the one who asked to leave, and the worker can't ask for them" {
  stage = each(Stage.waiting, :away, :admitted, :applying(:form))
  var before = Room { last_number: 2 }
  before.applicants.put("ann", ann_at(stage))
  before.applicants.put("bo", Applicant { ..ann_at(stage), number: 2 })
  var after = copy before
  after.leave("ann", Timing {}, step_samples: none)
  expect is_allowed(before, after, "gateway") and not is_allowed(before, after)

  after.applicants.remove("bo")
  expect not is_allowed(before, after, "gateway")

  var unasked = copy before
  unasked.applicants.remove("ann")
  expect not is_allowed(before, unasked, "gateway")
}

test "someone who falls silent in line isn't removed without a grace period" {
  expect not may_change(Applicant { ..ann_at(:waiting), deadline: 9 }, none)
}

test "the clock moves only forward, by a second, in a change that touches no applicant" {
  seconds = each(-1..=2)
  before = Room { clock: 10 }
  var after = copy before
  after.skip(seconds)
  expect is_allowed(before, after) == (seconds is 0 | 1)

  after.last_number = 1
  after.applicants.put("ann", ann_at(:waiting))
  expect is_allowed(before, after) == (seconds == 0)
}

test "the step clock and the call clock move with the clock" {
  clock = each(10, 11)
  step_clock = each(2..=5)
  call_clock = each(0..=3)
  before = Room { clock: 10, step_clock: 3, call_clock: 1 }
  expect is_allowed(before, Room { clock, step_clock, call_clock })
    == (step_clock == clock - 7 and call_clock == clock - 9)
}

test "no deadline is brought forward" {
  ann = Applicant { ..ann_at(each(:waiting, :away, :applying(:form))), deadline: 20 }
  expect may_change(ann, Applicant { ..ann, deadline: 21 })
  expect not may_change(ann, Applicant { ..ann, deadline: 19 })
  expect not may_change(Applicant { ..ann, stage: :waiting }, ann_at(:admitted))
}

test "only a return or a first step starts a new deadline, which is still to come" {
  (from, to) = each((Stage.away, Stage.waiting), (Stage.admitted, Stage.applying(:form)))
  was = Applicant { ..ann_at(from), deadline: 20 }
  now = Applicant { ..ann_at(to), deadline: 11 }
  expect may_change(was, now)
  expect not may_change(was, Applicant { ..now, deadline: 10 })
  expect not may_change(Applicant { ..was, stage: :applying(:identity) }, now)
}

test "nobody is marked away before their deadline, or without a grace period" {
  silent = Applicant { ..ann_at(:waiting), deadline: 9 }
  away = Applicant { ..ann_at(:away), deadline: 11 }
  expect may_change(silent, away)
  expect not may_change(ann_at(:waiting), away) and not may_change(none, away)
  expect not may_change(silent, ann_at(:away))
}

test "a finisher is added once, as their session is removed, and is never edited" {
  var before = Room { last_number: 1, last_finish: 1 }
  before.applicants.put("ann", ann_at(:applying(:upload)))
  before.finishers.put(1, per_step(_ => 5))
  var after = copy before
  after.last_finish = 2
  after.finishers.put(2, per_step(_ => 6))
  expect not is_allowed(before, after, "gateway")

  after.leave("ann", Timing {}, step_samples: none)
  expect is_allowed(before, after, "gateway")
  after.finishers.put(each(1, 3), per_step(_ => 6))
  expect not is_allowed(before, after, "gateway")
}

test "forgetting the finishers touches nobody" {
  var before = Room { last_number: 1, last_finish: 1 }
  before.applicants.put("ann", ann_at(:waiting))
  before.finishers.put(1, per_step(_ => 5))
  var after = copy before
  after.forget_finishers()
  expect is_allowed(before, after)

  after.applicants.put("ann", ann_at(:admitted))
  expect not is_allowed(before, after)
}
