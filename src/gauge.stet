// Turns one service's response times into a limit on how many applicants it can bear.
import json { Json }
import ./units { Headcount, Seconds }

type Capacity = Headcount where it >= 1
type Milliseconds = Int where 1 <= it <= 60_000

// What the operator tells us about a service.
pub data Service is Json {
  capacity: Capacity,       // how many applicants it can bear at once on a good day
  step_seconds: Seconds,    // how long an applicant typically spends on its step
  target_ms: Milliseconds,  // A slower response means that it's struggling.
}

pub data Gauge {
  limit: Headcount,
  response_ms: Int?,  // It's none before the first probe, and after one that failed.
}

// The worker may have been restarted in the middle of a rush, so it begins with caution.
pub fn Gauge.new(service: Service) -> Gauge {
  Gauge { limit: service.capacity / 2, response_ms: none }
}

// Cuts the limit quickly when the service struggles, and raises it slowly when it doesn't. A
// service that's slow even when idle still gets a trickle of applicants.
pub fn Gauge.after_probe(self, service: Service, response_ms: Int?) -> Gauge {
  claim 1 <= result.limit <= service.capacity
  claim (result.usable_limit() == 0) == (response_ms is none)
  claim if response_ms is some(ms) and ms <= service.target_ms {
    result.limit > @limit or result.limit == service.capacity
  } else {
    result.limit < @limit or result.limit == 1
  }

  limit = match response_ms {
    some(ms) if ms <= service.target_ms => @limit + service.capacity.ceil_div(20)
    some(_) => @limit * 3 / 4
    none => @limit / 2
  }

  Gauge { limit: limit.clamp(1, service.capacity), response_ms }
}

// Nobody should be sent toward a service that isn't answering.
pub fn Gauge.usable_limit(self) -> Headcount {
  if @response_ms is none { 0 } else { @limit }
}
