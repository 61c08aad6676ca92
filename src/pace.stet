// Predicts the load on each service, and from that how many more applicants the portal can take.
import ./gauge { Capacity, Gauge, Service }
import ./steps { PerStep, Step, per_step }
import ./units { Headcount, Seconds }

// How many sessions are at each step, leaving out the quiet ones. Those that haven't begun count on
// identity.
pub type Load = PerStep<Size>

pub fn awake_count(load: Load) -> Int { load.identity + load.form + load.upload }

pub data Pace {
  limits: PerStep<Headcount>,      // how many applicants each service can bear at once, for now
  ceilings: PerStep<Capacity>,     // what the limits return to once any trouble has passed
  step_seconds: PerStep<Seconds>,  // how long an applicant typically spends on each step
  recovery_seconds: Size = 0,      // how long good probes need to bring every limit to its ceiling
}

pub fn Pace.of(
  services: PerStep<Service>,
  step_seconds: PerStep<Seconds>,
  gauges: PerStep<Gauge>,
) -> Pace {
  claim every step: Step {
    gauge = gauges.at(step)
    result.limits.at(step) == (if gauge.response_ms is none { 0 } else { gauge.limit })
      and result.step_seconds.at(step) == step_seconds.at(step)
  }

  recovery = per_step(step => gauges.at(step).recovery_seconds(services.at(step)))
  Pace {
    limits: per_step(step => gauges.at(step).usable_limit()),
    ceilings: per_step(step => gauges.at(step).ceiling),
    step_seconds,
    recovery_seconds: max(recovery.identity, max(recovery.form, recovery.upload)),
  }
}

// A Load for claims, whose sums can't overflow.
pub spec data Crowd { identity: Int, form: Int, upload: Int }

pub spec fn Crowd.total(self) -> Int { @identity + @form + @upload }

spec fn crowd_of(load: Load, newcomers: Int) -> Crowd {
  Crowd { identity: load.identity + newcomers, form: load.form, upload: load.upload }
}

// Whether `seats` at a later step let people out as fast as `count` at an earlier one send them on.
spec fn Pace.keeps_up(self, seats: Int, later: Step, count: Int, earlier: Step) -> Bool {
  count * @step_seconds.at(later) <= seats * @step_seconds.at(earlier)
}

// Whether `seats` at a step are enough for those who are there and those on their way. Either there
// is a seat for each of them, or the step keeps up with every earlier one. This is what the
// forecast is proved against, so it must share no code with it.
spec fn Pace.is_enough(self, seats: Int, step: Step, crowd: Crowd) -> Bool {
  match step {
    :identity => crowd.identity <= seats
    :form => crowd.identity + crowd.form <= seats
      or crowd.form <= seats and @keeps_up(seats, :form, crowd.identity, :identity)
    :upload => crowd.total() <= seats
      or crowd.upload <= seats
        and @keeps_up(seats, :upload, crowd.identity, :identity)
        and @keeps_up(seats, :upload, crowd.form, :form)
  }
}

pub spec fn Pace.has_capacity(self, crowd: Crowd) -> Bool {
  @is_enough(@limits.identity, :identity, crowd)
    and @is_enough(@limits.form, :form, crowd)
    and @is_enough(@limits.upload, :upload, crowd)
}

// By Little's law, a step with `count` people passes on `count / from` of them a second, and that
// flow keeps this many busy at a later step that takes `to` seconds.
fn wave(count: Size, from: Seconds, to: Seconds) -> Int {
  claim every seats: Int { (result <= seats) == (count * to <= seats * from) }

  (count * to).ceil_div(from)
}

// Returns the most applicants that each service should expect at once. That's the largest wave
// that has reached it or is on its way, though never more people than could still arrive.
pub fn Pace.forecast(self, load: Load) -> PerStep<Int> {
  claim result.identity == load.identity
  claim result.form >= load.form and result.upload >= load.upload

  // It's the fewest seats that are enough.
  claim every step: Step, seats: Int {
    (result.at(step) <= seats) == @is_enough(seats, step, crowd_of(load, 0))
  }

  PerStep { identity, form, upload } = @step_seconds
  toward_form = wave(load.identity, identity, form)
  toward_upload = max(wave(load.identity, identity, upload), wave(load.form, form, upload))
  PerStep {
    identity: load.identity,
    form: min(max(load.form, toward_form), load.identity + load.form),
    upload: min(max(load.upload, toward_upload), awake_count(load)),
  }
}

pub fn Pace.can_bear(self, load: Load, newcomers: Size) -> Bool {
  claim result == @has_capacity(crowd_of(load, newcomers))

  peak = @forecast(PerStep { ..load, identity: load.identity + newcomers })
  peak.identity <= @limits.identity and peak.form <= @limits.form and peak.upload <= @limits.upload
}

// Returns how many of `wanted` newcomers can be admitted now.
pub fn Pace.openings(self, load: Load, wanted: Size) -> Size {
  claim result <= wanted
  claim result == 0 or @has_capacity(crowd_of(load, result))
  claim result == wanted or not @has_capacity(crowd_of(load, result + 1))

  // Whatever the forecast says, nobody is let in toward a service that's already over its limit,
  // and an empty portal that works is never left idle.
  claim result == 0 or load.identity + result <= @limits.identity
  claim if load.form > @limits.form or load.upload > @limits.upload { result == 0 }
  claim if load.identity + load.form + load.upload == 0 and wanted > 0 {
    result > 0 or @limits.identity == 0 or @limits.form == 0 or @limits.upload == 0
  }

  // Every check-in asks this for its estimate, so it doesn't count them one by one.
  var fewest: Size = 0, most = wanted
  while fewest < most {
    invariant fewest <= most <= wanted

    middle = most - (most - fewest) / 2
    if @can_bear(load, middle) { fewest = middle } else { most = middle - 1 }
  }

  fewest
}
