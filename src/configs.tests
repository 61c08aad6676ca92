// The config files that scenes start the worker with. These types aren't the worker's own, so they
// can hold values that it has to refuse.
import json { Json }
import ./steps { PerStep, Step, per_step }

// A setting that's none is left out of the file.
pub data Config {
  services: PerStep<ServiceConfig>,
  max_tickets: Int? = none,
  step_samples: Int? = none,
  check_in_seconds: Int? = none,
  grace_seconds: Int? = none,
  start_seconds: Int? = none,
  idle_seconds: Int? = none,
  stall_seconds: Int? = none,
  quiet_seconds: Int? = none,
}

pub data ServiceConfig is Json { capacity: Int, step_seconds: Int, target_ms: Int = 500 }

// Changes the values that are given, for each of these services.
pub fn Config.with_services(
  self,
  steps: [Step],
  capacity: Int? = none,
  step_seconds: Int? = none,
  target_ms: Int? = none,
) -> Config {
  var changed = self
  for step in steps {
    usual = @services.at(step)
    changed.services.at(step) = ServiceConfig {
      capacity: capacity else usual.capacity,
      step_seconds: step_seconds else usual.step_seconds,
      target_ms: target_ms else usual.target_ms,
    }
  }

  changed
}

pub fn Config.file_text(self) -> Text {
  timing = object_of([
    ("check_in_seconds", @check_in_seconds),
    ("grace_seconds", @grace_seconds),
    ("start_seconds", @start_seconds),
    ("idle_seconds", @idle_seconds),
    ("stall_seconds", @stall_seconds),
    ("quiet_seconds", @quiet_seconds),
  ]).finish()

  var file = object_of([("max_tickets", @max_tickets), ("step_samples", @step_samples)])
  if timing != `{}` { file = file.raw("timing", timing) }
  file.put("services", @services).finish()
}

fn object_of(settings: [(Str, Int?)]) -> json.Writer {
  var object = json.object()
  for (name, setting) in settings {
    if setting is some(value) { object = object.put(name, value) }
  }

  object
}

// The upload service is the bottleneck, and bears two applicants.
pub const small_portal = Config {
  max_tickets: 4,
  services: PerStep {
    identity: ServiceConfig { capacity: 20, step_seconds: 60 },
    form: ServiceConfig { capacity: 20, step_seconds: 60 },
    upload: ServiceConfig { capacity: 2, step_seconds: 600 },
  },
}

// A portal with space for everyone, and timings that run out in seconds.
pub const short_timings = Config {
  services: per_step(_ => ServiceConfig { capacity: 100, step_seconds: 10 }),
  check_in_seconds: 2,
  grace_seconds: 6,
  start_seconds: 4,
  idle_seconds: 10,
  stall_seconds: 8,
}

// A portal whose pace follows what its applicants do.
pub const adaptive_portal = Config {
  services: per_step(_ => ServiceConfig { capacity: 100, step_seconds: 10 }),
  step_samples: 1,
  check_in_seconds: 2,
  grace_seconds: 6,
  start_seconds: 4,
  idle_seconds: 30,
  quiet_seconds: 5,
}
