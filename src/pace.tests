// Uploads are the bottleneck here, at one applicant every two seconds.
pub const usual = Pace {
  limits: PerStep { identity: 100, form: 1000, upload: 60 },
  ceilings: PerStep { identity: 100, form: 1000, upload: 60 },
  step_seconds: PerStep { identity: 60, form: 600, upload: 120 },
}

pub fn load(identity: Size, form: Size, upload: Size) -> Load { PerStep { identity, form, upload } }

test "a steady flow is predicted to stay as it is" {
  expect usual.forecast(load(30, 300, 60)) == PerStep { identity: 30, form: 300, upload: 60 }
}

test "people filling in forms are expected at the upload service" {
  expect usual.forecast(load(0, 301, 0)).upload == 61
}

test "a service never expects more people than there are" {
  expect usual.forecast(load(2, 1, 0)) == PerStep { identity: 2, form: 3, upload: 3 }
}

test "admissions are paced for the slowest service" {
  expect usual.openings(load(0, 0, 0), 1000) == 60
  expect usual.openings(load(0, 0, 0), 7) == 7
  expect usual.openings(load(25, 200, 10), 1000) == 5
}

test "an idle upload service is reserved for those who are filling in forms" {
  expect usual.openings(load(0, 300, 0), 1000) == 30
  expect usual.openings(load(0, 301, 0), 1000) == 0
}

test "a service that can bear nobody stops admissions" {
  var pace = usual
  pace.limits.at(each(steps.Step.all)) = 0
  expect pace.openings(load(0, 0, 0), 1000) == 0
}
