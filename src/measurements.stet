// How long applicants really spend on each step.
part of room

// Adds the gap since a session's last call to the step that it was on.
fn Applicant.record_call(edit self, now: Int, timing: Timing) {
  gap = now - @heard_at
  @heard_at = now

  :applying(step) = @stage else return
  edit spent = @spent else return
  spent.at(step) = (spent.at(step) else 0) + min(gap, timing.quiet_seconds else gap)
}

// Returns a leaver's total on each step, or none if they aren't a finisher.
fn Applicant.totals(self) -> PerStep<Int>? {
  spent = try @spent
  PerStep { identity: try spent.identity, form: try spent.form, upload: try spent.upload }
}

fn Room.add_finisher(edit self, totals: PerStep<Int>) {
  @last_finish += 1
  @finishers.insert(@last_finish, totals)
  @finishers.remove(@last_finish - max_samples)
}

pub fn Room.forget_finishers(edit self) { @finishers.clear() }

// Returns the totals of the finishers who are in the mean.
pub fn Room.measured(self, step_samples: SampleCount?) -> List<PerStep<Int>> {
  samples = step_samples else return []
  @finishers.all().reversed().limit(samples).values()
}

// This is worked out afresh each time, since a restart may have changed the settings.
pub fn Room.times_in_use(
  self,
  services: PerStep<Service>,
  step_samples: SampleCount?,
) -> PerStep<Seconds> {
  configured = per_step(step => services.at(step).step_seconds)
  samples = step_samples else return configured
  finishers = @measured(samples)
  per_step(step => mean_seconds(finishers, step, samples, configured.at(step)))
}

fn mean_seconds(
  finishers: [PerStep<Int>],
  step: Step,
  samples: SampleCount,
  configured: Seconds,
) -> Seconds {
  require finishers.size <= samples

  longest = min(10 * configured, 86_400)
  measured = finishers.sum(totals => totals.at(step).clamp(1, longest))
  missing = (samples - finishers.size) * configured
  (measured + missing).ceil_div(samples)
}
