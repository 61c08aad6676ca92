// What the operator's config file holds.
import json { Json }
import settings
import ./gauge { Service }
import ./room { Timing }
import ./steps { PerStep }
import ./units { Headcount }

pub data Policy is Json {
  timing: Timing = Timing {},
  services: PerStep<Service>,

  // If newcomers could fill the memory, the store would refuse those who are reconnecting too.
  max_tickets: Headcount = 1_000_000,
}

pub fn current() -> Policy { settings.Given<Policy>.get() }
