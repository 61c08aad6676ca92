const service = Service { capacity: 100, step_seconds: 60, target_ms: 500 }

fn Gauge.repeat(edit self, probes: Int, response_ms: Int?, users: Size = 0) {
  for _ in 0..probes { @record(service, response_ms, users) }
}

test "the limit is cut quickly, and comes all the way back after a blip" {
  var gauge = Gauge(service)
  expect gauge.usable_limit() == 0
  gauge.repeat(6, 500)
  expect gauge.usable_limit() == 80
  gauge.repeat(1, 501)
  expect gauge.usable_limit() == 60
  gauge.repeat(4, none)
  expect gauge.usable_limit() == 0
  gauge.repeat(20, 0)
  expect gauge.usable_limit() == 100
}

test "after an overload, the limit stays under the load that caused it, and creeps up with use" {
  var gauge = Gauge(service)
  gauge.repeat(1, 2000, users: 70)
  gauge.repeat(5, 2000, users: 90)
  gauge.repeat(1000, 100, users: 0)
  expect gauge.usable_limit() == 63
  gauge.repeat(144, 100, users: 73)
  expect gauge.usable_limit() == 73
  gauge.repeat(1000, 100, users: 73)
  expect gauge.usable_limit() == 100
}

test "a service that's slow when idle gets a trickle, and its whole capacity once it's mended" {
  var gauge = Gauge(service)
  gauge.repeat(1000, 2000)
  expect gauge.usable_limit() == 1
  gauge.repeat(20, 100)
  expect gauge.usable_limit() == 100
}

test "recovery takes as long as it says" {
  var gauge = Gauge(service)
  gauge.repeat(each(0..=16), 2000, users: each(0, 70))
  var probed = copy gauge, seconds = 0
  while probed.limit < probed.ceiling {
    probed.repeat(1, 100)
    seconds += 5
  }

  expect gauge.recovery_seconds(service) == seconds
}

test "one spell of trouble at most halves the ceiling" {
  var gauge = Gauge(service)
  gauge.repeat(1000, none, users: 25)
  expect gauge.ceiling == 50
}

test "outages leave the ceiling alone while one person is on the service" {
  var gauge = Gauge(service)
  for _ in 0..3 {
    gauge.repeat(7, none, users: 1)
    gauge.repeat(20, 100, users: 1)
    expect gauge.usable_limit() == 100
  }
}

test "the quarter is of the ceiling, and of those who were there when the trouble began" {
  (at_onset, ceiling) = each((12, 50), (13, 25))
  var gauge = Gauge(service)
  gauge.repeat(6, 2000, users: 25)
  gauge.repeat(1, 100)
  gauge.repeat(1, 2000, users: at_onset)
  gauge.repeat(5, 2000, users: each(0, 50))
  expect gauge.ceiling == ceiling
}
