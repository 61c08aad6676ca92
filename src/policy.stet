// What the operator's config file holds.
import json { Json }
import settings
import ./gauge { Service }
import ./room { Timing }
import ./steps { PerStep }

pub data Policy is Json { timing: Timing = Timing {}, services: PerStep<Service> }

pub fn current() -> Policy { settings.Given<Policy>.get() }
