// How long applicants really spend on each step.
part of room

spec fn Applicant.has_called(self, step: Step) -> Bool {
  @spent is some(spent) and (spent.at(step) is not none or @stage == :applying(step))
}

spec fn Applicant.has_called_every_step(self) -> Bool {
  @stage is :applying(_) and @has_called(:identity) and @has_called(:form) and @has_called(:upload)
}

// How much of the gap since their last call counts, if the next comes at `room`'s time.
spec fn Applicant.gap_until(self, room: Room, timing: Timing) -> Int {
  last_call = room.last_call_time(self)
  if timing.quiet_seconds is some(quiet) and room.clock > last_call + quiet { return quiet }
  room.clock - last_call
}

spec fn Applicant.wait_to_begin_until(self, room: Room, timing: Timing) -> Int {
  if @stage is :admitted { @wait_to_begin + @gap_until(room, timing) } else { @wait_to_begin }
}

// The total of their visits to a step, if their next call comes at `room`'s time.
spec fn Applicant.seconds_on(self, step: Step, room: Room, timing: Timing) -> Int {
  spent = @spent else return 0
  earlier = spent.at(step) else 0
  if @stage == :applying(step) { earlier + @gap_until(room, timing) } else { earlier }
}

spec fn Applicant.has_timed_call_since(self, was: Applicant, room: Room, timing: Timing) -> Bool {
  room.last_call_time(self) == room.clock
    and @wait_to_begin == was.wait_to_begin_until(room, timing)
    and match @spent {
      none => was.spent is none
      some(spent) => was.spent is not none and every step: Step {
        match spent.at(step) {
          none => not was.has_called(step)
          some(seconds) => was.has_called(step) and seconds == was.seconds_on(step, room, timing)
        }
      }
    }
}

// Adds the gap since a session's last call to the step that it was on, or to its wait to begin.
fn Room.time_call(self, edit session: Applicant, timing: Timing) {
  silence = @seconds_since_call(session)
  gap = min(silence, timing.quiet_seconds else silence)
  @mark_heard(edit session)
  if session.stage is :admitted { session.wait_to_begin += gap }

  :applying(step) = session.stage else return
  edit spent = session.spent else return
  spent.at(step) = (spent.at(step) else 0) + gap
}

// Returns a leaver's total on each step, or none if they aren't a finisher.
fn Applicant.totals(self) -> PerStep<Int>? {
  if @stage is not :applying(_) { return none }
  spent = try @spent

  // They counted as load on identity while they waited to begin, so that time has to count there
  // too.
  identity = @wait_to_begin + try spent.identity
  PerStep { identity, form: try spent.form, upload: try spent.upload }
}

fn Room.add_finisher(edit self, totals: PerStep<Int>) {
  @last_finish += 1
  @finishers.insert(@last_finish, totals)
  @finishers.remove(@last_finish - max_samples)
}

pub fn Room.forget_finishers(edit self) { @finishers.clear() }

// Returns the totals of the finishers who are in the mean.
pub fn Room.measured(self, step_samples: SampleCount?) -> List<PerStep<Int>> {
  samples = step_samples else return []
  @finishers.all().reversed().limit(samples).values()
}

// This is worked out afresh each time, since a restart may have changed the settings.
pub fn Room.times_in_use(
  self,
  services: PerStep<Service>,
  step_samples: SampleCount?,
) -> PerStep<Seconds> {
  claim every step: Step {
    match step_samples {
      none => result.at(step) == services.at(step).step_seconds
      some(samples) =>
        is_mean(result.at(step), @measured(samples), step, samples, services.at(step).step_seconds)
    }
  }

  configured = per_step(step => services.at(step).step_seconds)
  samples = step_samples else return configured
  finishers = @measured(samples)
  per_step(step => mean_seconds(finishers, step, samples, configured.at(step)))
}

// Whether `seconds` is the mean of `samples` totals, rounded up.
spec fn is_mean(
  seconds: Int,
  finishers: [PerStep<Int>],
  step: Step,
  samples: Int,
  configured: Int,
) -> Bool {
  sum = finishers.sum(totals => max(1, min(totals.at(step), min(10 * configured, 86_400))))
    + (samples - finishers.size) * configured
  (seconds - 1) * samples < sum <= seconds * samples
}

fn mean_seconds(
  finishers: [PerStep<Int>],
  step: Step,
  samples: SampleCount,
  configured: Seconds,
) -> Seconds {
  require finishers.size <= samples

  claim is_mean(result, finishers, step, samples, configured)
  claim result <= 10 * configured

  longest = min(10 * configured, 86_400)
  measured = finishers.sum(totals => totals.at(step).clamp(1, longest))
  missing = (samples - finishers.size) * configured
  (measured + missing).ceil_div(samples)
}
