// What the clocks make of data from older builds.

// Such data has neither `step_clock` nor `last_step_at`, so both take their defaults.
test "a session from before steps were timed gets the whole of stall_seconds" {
  timing = Timing { check_in_seconds: 1, grace_seconds: 1, idle_seconds: 10, stall_seconds: 8 }
  var hall = Room { last_number: 1, clock: 5000 }
  hall.applicants.put("ann", Applicant { number: 1, stage: :applying(:form), deadline: 5010 })
  for _ in 0..12 {
    hall.tick(silence: 0s, timing)
    _ = hall.check_in("ann", timing)
  }

  expect hall.applicants.get("ann")?.deadline == 5000 + 8 + 10
}

test "a session from before steps were timed can be held for as long as one that has just stepped" {
  timing = Timing { check_in_seconds: 1, grace_seconds: 1, idle_seconds: 10, stall_seconds: 8 }
  var hall = Room { last_number: 1, clock: 5000 }
  hall.applicants.put("ann", Applicant { number: 1, stage: :applying(:form), deadline: 5010 })
  expect hall.check_in("ann", timing, back_in_seconds: 60)?.deadline == 5000 + 8 + 10
}

// Such data has neither `call_clock` nor `heard_at`.
test "a session from before calls were timed counts as heard from at the upgrade" {
  timing = Timing { check_in_seconds: 1, quiet_seconds: 5 }
  stage = each(Stage.admitted, :applying(:identity))
  var hall = Room { last_number: 1, clock: 5000, step_clock: 3000 }
  hall.applicants.put("ann", Applicant { number: 1, stage, deadline: 5010, last_step_at: 2500 })
  for second in 0..=6 {
    expect hall.load(timing).identity == if second <= 5 { 1 } else { 0 }
    hall.tick(silence: 0s, timing)
  }
}
