// The arithmetic comes first, and then scenes about the estimates that people are given.
import server/scenarios { set_peer, wait }
import ./configs { Config, ServiceConfig, adaptive_portal }
import ./gauge { Gauge, Service }
import ./pace { load, usual }
import ./scenes {
  begin, check_in, join, next_second, olga, pass_seconds, reach, set_limit, status, with_config,
  with_full_limits, with_worker,
}
import ./steps { PerStep }
import ./units { Seconds }

test "a wait for a full portal is estimated from the tightest limit" {
  expect services_delay(usual, load(30, 300, 60), 100) == 200
  expect limit_delay(usual, 5000, 100) == 16
  expect limit_delay(usual, 78, 100) == 1000
  expect limit_delay(usual, 0, 100) is none
}

test "a slow service adds its recovery to the wait of those who wouldn't fit even then" {
  slowed = Pace { ..usual, limits: PerStep { ..usual.limits, upload: 6 }, recovery_seconds: 90 }
  empty = load(0, 0, 0)
  expect services_delay(slowed, empty, 6) == 0
  expect services_delay(slowed, empty, 7) == 14  // The usual rate is quicker.
  expect services_delay(slowed, empty, 60) == 90
  expect services_delay(slowed, empty, 100) == 90 + 80
}

type Count = Int where 0 <= it <= 40
data Drawn { limit: Count, shortfall: Count, users: Count, step_seconds: Seconds }

test "free room only shortens a wait, and only a service that bears nobody makes it unknown" (
  drawn: PerStep<Drawn>,
  recovery_seconds: Count,
  people: Count,
) {
  pace = Pace {
    limits: per_step(step => Headcount(drawn.at(step).limit)),
    ceilings: per_step(step => Capacity(max(1, drawn.at(step).limit + drawn.at(step).shortfall))),
    step_seconds: per_step(step => drawn.at(step).step_seconds),
    recovery_seconds,
  }

  delay = services_delay(pace, per_step(step => Size(drawn.at(step).users)), people)
  expect (delay is none) == Step.all.any(step => drawn.at(step).limit == 0)
  seconds = delay else return
  expect Step.all.any(step => {
    (seconds - 1) * pace.ceilings.at(step) < people * pace.step_seconds.at(step)
  })
}

type Few = Int where 0 <= it <= 8
type People = Int where 1 <= it <= 40
type Seats = Int where 1 <= it <= 80

data Situation { capacity: Seats, step_seconds: Seconds, slow_probes: Few }

// This draws a portal and a line, and judges the estimates by when the last in line really gets in.
// Nobody finishes here, so whoever gets in was only ever waiting for the limits to climb.
test "someone who'll fit is never told to wait for longer than the limits take to recover" (
  situations: PerStep<Situation>,
  max_sessions: Seats?,
  crowd: People,
) {
  timing = Timing {}
  services = per_step(step => {
    Situation { capacity, step_seconds, .. } = situations.at(step)
    Service { capacity, step_seconds, target_ms: 500 }
  })

  var gauges = per_step(step => Gauge(services.at(step)))
  for step in Step.all {
    for _ in 0..situations.at(step).slow_probes {
      gauges.at(step).record(services.at(step), response_ms: 501, users: 0)
    }
  }

  var hall = Room.new()
  hall.set_limit(max_sessions)
  for number in 1..=crowd { _ = hall.join("{number}", timing, max_tickets: 99) }

  // The last in line asks after each probe, before the round.
  var estimates = List<Int>(), probes = 0
  while probes == 0 or Step.all.any(step => gauges.at(step).limit < gauges.at(step).ceiling) {
    for step in Step.all {
      gauges.at(step).record(services.at(step), response_ms: 0, users: 0)
    }

    probes += 1

    current = Pace.of(services, hall.times_in_use(services, step_samples: none), gauges)
    last = hall.check_in("{crowd}", timing) else panic("no time has passed in the room")
    if not last.stage.has_session() {
      estimate = seconds_to_wait(hall, hall.count_ahead(last), current, timing)
      estimates.push(estimate else panic("every service answers"))
    }

    hall.admit(1000, current, silence: 0s, timing)
  }

  if hall.session_count() < crowd { return }
  for at, estimate in estimates { expect 1 <= estimate <= max(1, 5 * (probes - 1 - at)) }
}

test "those waiting get estimates, unless nobody is being admitted" with scenarios {
  with_worker(() => {
    wait(1s)
    expect join("ann").int_at("check_in_seconds") == 1
    expect join("bo").int_at("estimate_seconds") == 1
    for ticket in ["cy", "di"] { _ = join(ticket) }
    wait(2s)
    expect check_in("cy").int_at("estimate_seconds") == 300
    expect check_in("di").int_at("estimate_seconds") == 600
    expect check_in("di").int_at("check_in_seconds") == 15

    is_drained = each(false, true)
    if is_drained { _ = olga().put("/drain", "") } else { set_peer("form", :down) }
    wait(6s)
    expect check_in("di").json_at("estimate_seconds") == "null"
    expect check_in("di").json_at("is_draining") == "{is_drained}"
  })
}

test "the operator's limit delays only those beyond its free seats" with scenarios {
  config = adaptive_portal
    .with_services([:identity], capacity: 10)
    .with_services([:form, :upload], capacity: 1000, step_seconds: 100)
  with_full_limits(config, () => {
    set_limit(30)
    for number in 1..=30 { _ = join("t{number}") }
    next_second()
    expect status().int_at("sessions") == 10

    for (limit, estimate) in [(30, "20"), (25, "42"), (10, "420"), (0, "null")] {
      set_limit(limit)
      last = check_in("t30")
      expect last.int_at("ahead") == 19 and last.json_at("estimate_seconds") == estimate
    }
  })
}

const roomy_portal = Config {
  services: PerStep {
    identity: ServiceConfig { capacity: 2000, step_seconds: 120, target_ms: 800 },
    form: ServiceConfig { capacity: 1000, step_seconds: 900 },
    upload: ServiceConfig { capacity: 1000, step_seconds: 180, target_ms: 1500 },
  },
  check_in_seconds: 15,
  grace_seconds: 120,
  quiet_seconds: 45,
}

test "limits that are still climbing delay nobody who'll fit for longer than the climb"
    with scenarios {
  set_time_limit(120s)
  with_config(roomy_portal, () => {
    wait(100ms)
    for number in 1..1000 { _ = join("t{number}") }
    var last = join("last")
    while last.text_at("state") == "waiting" {
      expect last.int_at("estimate_seconds") <= 50
      wait(Duration.from_seconds(last.int_at("check_in_seconds")))
      last = check_in("last")
    }
  })
}

test "quiet sessions still take up the operator's seats in an estimate" with scenarios {
  with_full_limits(adaptive_portal, () => {
    set_limit(2)
    begin("ann", ahead_of: ["bob"])
    expect reach("bob", "form") == 204
    for ticket in ["cy", "dee"] { _ = join(ticket) }
    pass_seconds(7, ["cy", "dee"])
    expect status().int_at("quiet") == 2 and status().int_at("waiting") == 2

    for (limit, for_cy, for_dee) in [(2, 15, 30), (1, 30, 60)] {
      set_limit(limit)
      expect check_in("cy").int_at("estimate_seconds") == for_cy
      expect check_in("dee").int_at("estimate_seconds") == for_dee
    }
  })
}
