// Draws a portal and a line, and judges the estimates by when the last in line really gets in.
import ./gauge { Gauge, Service }
import ./pace { Pace }
import ./room { Room }
import ./steps { PerStep, Step, per_step }
import ./timings { Timing }
import ./units { Seconds }

type Few = Int where 0 <= it <= 8
type People = Int where 1 <= it <= 40
type Seats = Int where 1 <= it <= 80

data Situation { capacity: Seats, step_seconds: Seconds, slow_probes: Few }

// Nobody finishes here, so whoever gets in was only ever waiting for the limits to climb.
test "someone who'll fit is never told to wait for longer than the limits take to recover" (
  situations: PerStep<Situation>,
  max_sessions: Seats?,
  crowd: People,
) {
  timing = Timing {}
  services = per_step(step => {
    Situation { capacity, step_seconds, .. } = situations.at(step)
    Service { capacity, step_seconds, target_ms: 500 }
  })

  var gauges = per_step(step => Gauge(services.at(step)))
  for step in Step.all {
    for _ in 0..situations.at(step).slow_probes {
      gauges.at(step).record(services.at(step), response_ms: 501, users: 0)
    }
  }

  var hall = Room.new()
  hall.set_limit(max_sessions)
  for number in 1..=crowd { _ = hall.join("{number}", timing, max_tickets: 99) }

  // The last in line asks after each probe, before the round.
  var estimates = List<Int>(), probes = 0
  while probes == 0 or Step.all.any(step => gauges.at(step).limit < gauges.at(step).ceiling) {
    for step in Step.all {
      gauges.at(step).record(services.at(step), response_ms: 0, users: 0)
    }

    probes += 1

    current = Pace.of(services, hall.times_in_use(services, step_samples: none), gauges)
    last = hall.check_in("{crowd}", timing) else panic("no time has passed in the room")
    if not last.stage.has_session() {
      estimate = hall.estimate_seconds(hall.count_ahead(last), current, timing)
      estimates.push(estimate else panic("every service answers"))
    }

    hall.admit(1000, current, silence: 0s, timing)
  }

  if hall.session_count() < crowd { return }
  for at, estimate in estimates { expect 1 <= estimate <= max(1, 5 * (probes - 1 - at)) }
}
