// Turns one service's response times into a limit on how many applicants it can bear.
import json { Json }
import ./units { Headcount, Seconds }

pub type Capacity = Headcount where it >= 1
type Milliseconds = Int where 1 <= it <= 60_000

// What the operator tells us about a service.
pub data Service is Json {
  capacity: Capacity,       // how many applicants it can bear at once on a good day
  step_seconds: Seconds,    // how long an applicant typically spends on its step
  target_ms: Milliseconds,  // A slower response means that it's struggling.
}

// What a good probe adds to its limit.
fn Service.rise(self) -> Int { @capacity.ceil_div(20) }

pub const probe_interval = 5s

// Half a minute of bad probes is an overload, unless the service was under a quarter full.
const overload_probes = 6

// It takes two hours of good probes at full load to regain a whole capacity.
const recovery_probes = 1440

// `limit` reacts within seconds. But newcomers take many minutes to reach a later service, so a
// limit that sprang all the way back would send it another overload before it had felt the first
// newcomer. So an overload also lowers a ceiling on the limit, which only creeps back up.
pub type Gauge {
  pub readonly limit: Headcount,
  pub readonly ceiling: Capacity,
  pub readonly response_ms: Int? = none,  // It's none before the first probe, and if one fails.
  bad_probes: Int = 0,  // in a row
  users_at_onset: Size = 0,  // at the first of those probes
  credit: Size = 0,  // toward the ceiling's next rise, which costs `recovery_probes`
}
  claim @limit <= @ceiling

// The worker may have been restarted in the middle of a rush, so it begins with caution.
pub fn Gauge.new(service: Service) -> Gauge {
  Gauge { limit: service.capacity / 2, ceiling: service.capacity }
}

// `users` is how many sessions were on the service's step when it was probed. It leaves out those
// that were quiet or hadn't begun.
pub fn Gauge.record(edit self, service: Service, response_ms: Int?, users: Size) {
  claim if old @ceiling <= service.capacity { @ceiling <= service.capacity }
  claim (@usable_limit() == 0) == (response_ms is none)
  claim if response_ms is some(ms) and ms <= service.target_ms {
    @limit > old @limit or @limit == @ceiling
  } else {
    @limit < old @limit or @limit == 1
  }

  // A ceiling falls only once in a spell of trouble, and only if the service was a quarter full
  // at that spell's first probe.
  claim if @ceiling < old @ceiling <= service.capacity {
    @bad_probes == 6 and 4 * @users_at_onset >= old @ceiling
  }

  claim if response_ms is some(ms) and ms <= service.target_ms {
    @bad_probes == 0
  } else {
    @bad_probes == old @bad_probes + 1
      and @ceiling <= old @ceiling
      and @users_at_onset == if old @bad_probes == 0 { users } else { old @users_at_onset }
  }

  is_good = response_ms is some(ms) and ms <= service.target_ms
  @response_ms = response_ms
  @bad_probes = if is_good { 0 } else { @bad_probes + 1 }
  if @bad_probes == 1 { @users_at_onset = users }

  if is_good {
    // A quick answer from a nearly idle service says little about what it can bear.
    credit = @credit + service.capacity * min(users, @ceiling) / @ceiling
    @ceiling = min(@ceiling + credit / recovery_probes, service.capacity)
    @credit = credit % recovery_probes
  } else if @bad_probes == overload_probes and 4 * @users_at_onset >= @ceiling {
    // Even then the load may not be to blame, so one spell of trouble can at most halve it.
    @ceiling = (@users_at_onset * 9 / 10).clamp(@ceiling.ceil_div(2), @ceiling)
  }

  // A service that's slow even when idle still gets a trickle of applicants.
  wanted = if is_good { @limit + service.rise() } else { @limit * 3 / 4 }
  @limit = wanted.clamp(1, @ceiling)
}

// Returns how long good probes need to bring the limit back to the ceiling.
pub fn Gauge.recovery_seconds(self, service: Service) -> Size {
  (@ceiling - @limit).ceil_div(service.rise()) * probe_interval.seconds()
}

// Nobody should be sent toward a service that isn't answering.
pub fn Gauge.usable_limit(self) -> Headcount {
  if @response_ms is none { 0 } else { @limit }
}
