// Uploads are the bottleneck here, at one applicant every two seconds.
const usual = Pace {
  limits: PerStep { identity: 100, form: 1000, upload: 60 },
  ceilings: PerStep { identity: 100, form: 1000, upload: 60 },
  step_seconds: PerStep { identity: 60, form: 600, upload: 120 },
}

fn load(identity: Size, form: Size, upload: Size) -> Load { PerStep { identity, form, upload } }

test "a steady flow is predicted to stay as it is" {
  expect usual.forecast(load(30, 300, 60)) == PerStep { identity: 30, form: 300, upload: 60 }
}

test "people filling in forms are expected at the upload service" {
  expect usual.forecast(load(0, 301, 0)).upload == 61
}

test "a service never expects more people than there are" {
  expect usual.forecast(load(2, 1, 0)) == PerStep { identity: 2, form: 3, upload: 3 }
}

test "admissions are paced for the slowest service" {
  expect usual.openings(load(0, 0, 0), 1000) == 60
  expect usual.openings(load(0, 0, 0), 7) == 7
  expect usual.openings(load(25, 200, 10), 1000) == 5
}

test "an idle upload service is reserved for those who are filling in forms" {
  expect usual.openings(load(0, 300, 0), 1000) == 30
  expect usual.openings(load(0, 301, 0), 1000) == 0
}

test "a service that can bear nobody stops admissions" {
  var pace = usual
  pace.limits.at(each(steps.Step.all)) = 0
  expect pace.openings(load(0, 0, 0), 1000) == 0
}

test "a wait for a full portal is estimated from the tightest limit" {
  expect usual.services_delay(load(30, 300, 60), 100) == 200
  expect usual.limit_delay(5000, 100) == 16
  expect usual.limit_delay(78, 100) == 1000
  expect usual.limit_delay(0, 100) is none
}

test "a slow service adds its recovery to the wait of those who wouldn't fit even then" {
  slowed = Pace { ..usual, limits: PerStep { ..usual.limits, upload: 6 }, recovery_seconds: 90 }
  empty = load(0, 0, 0)
  expect slowed.services_delay(empty, 6) == 0
  expect slowed.services_delay(empty, 7) == 14  // The usual rate is quicker.
  expect slowed.services_delay(empty, 60) == 90
  expect slowed.services_delay(empty, 100) == 90 + 80
}

type Few = Int where 0 <= it <= 40
data Drawn { limit: Few, shortfall: Few, users: Few, step_seconds: Seconds }

test "free room only shortens a wait, and only a service that bears nobody makes it unknown" (
  drawn: PerStep<Drawn>,
  recovery_seconds: Few,
  people: Few,
) {
  pace = Pace {
    limits: per_step(step => Headcount(drawn.at(step).limit)),
    ceilings: per_step(step => Headcount(drawn.at(step).limit + drawn.at(step).shortfall)),
    step_seconds: per_step(step => drawn.at(step).step_seconds),
    recovery_seconds,
  }

  delay = pace.services_delay(per_step(step => Size(drawn.at(step).users)), people)
  expect (delay is none) == Step.all.any(step => drawn.at(step).limit == 0)
  seconds = delay else return
  expect Step.all.any(step => {
    (seconds - 1) * pace.ceilings.at(step) < people * pace.step_seconds.at(step)
  })
}
