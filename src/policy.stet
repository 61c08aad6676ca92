// What the operator's config file holds.
import json { Json }
import settings
import ./gauge { Service }
import ./steps { PerStep }
import ./timings { Timing }
import ./units { Headcount, SampleCount }

pub data Policy is Json {
  timing: Timing = Timing {},
  services: PerStep<Service>,

  // The default is about as many as four cores can hear from at the default interval.
  max_tickets: Headcount = 200_000,

  // How many of the latest finishers set the step times. Without it, nobody is measured.
  step_samples: SampleCount? = none,
}

pub fn current() -> Policy { settings.Given<Policy>.get() }
