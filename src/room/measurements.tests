// The means, and which sessions from older builds are measured. ../finishers.tests has the scenes.

fn services_taking(step_seconds: Seconds) -> PerStep<Service> {
  per_step(_ => Service { capacity: 1, step_seconds, target_ms: 500 })
}

// Ann's session is at `stage`. She then spends so many seconds on each step, and leaves.
fn Room.see_ann_through(edit self, stage: Stage, seconds: Int) {
  @applicants.put("ann", ann_at(stage))
  for step in Step.all {
    expect @reach_step("ann", step, Timing {})
    @skip(seconds)
  }

  @leave("ann", Timing {}, step_samples: 1)
}

test "a session from before calls were timed is measured only if it hadn't begun" {
  (stage, measured) = each((Stage.admitted, 1), (Stage.applying(:identity), 0))
  var hall = Room {}
  hall.see_ann_through(stage, seconds: 5)
  expect hall.measured(1).size == measured
}

// Such data has no `wait_to_begin`.
test "a session from before the wait to begin was timed counts it from its last call" {
  var hall = Room { call_clock: 50 }
  hall.applicants.put("ann", Applicant { ..ann_at(:admitted), heard_at: 43 })
  for step in Step.all { expect hall.reach_step("ann", step, Timing {}) }
  hall.leave("ann", Timing {}, step_samples: 1)
  expect hall.measured(1) == [PerStep { identity: 7, form: 0, upload: 0 }]
}

test "just the latest 1,000 finishers are kept" {
  var hall = Room {}
  for seconds in 1..=1500 { hall.see_ann_through(:admitted, seconds) }
  expect hall.finishers.size() == 1000 and hall.measured(1000).size == 1000
  expect hall.times_in_use(services_taking(200), 1000).form == 1001  // the mean of 501 to 1,500
}

test "no total counts as more than a day" {
  var hall = Room {}
  hall.see_ann_through(:admitted, seconds: 90_000)
  expect hall.times_in_use(services_taking(10_000), 2).form == (86_400 + 10_000) / 2
}
