// The room's clock, and the pause that stops it.
//
// There's one time, `clock`, but it's saved three times over. Step calls, and later all calls,
// began to be timed in upgrades. Sessions from before then are read with a `last_step_at` or a
// `heard_at` of 0, which has to mean "at the upgrade". So those are counted on `step_clock` and
// `call_clock`, which were 0 at that moment. Other files use the functions here, and not those two.
part of room

// These two give times on `clock`, for claims.
spec fn Room.last_step_time(self, session: Applicant) -> Int {
  @clock - (@step_clock - session.last_step_at)
}

spec fn Room.last_call_time(self, session: Applicant) -> Int {
  @clock - (@call_clock - session.heard_at)
}

fn Room.seconds_since_step(self, session: Applicant) -> Int { @step_clock - session.last_step_at }
fn Room.seconds_since_call(self, session: Applicant) -> Int { @call_clock - session.heard_at }

fn Room.mark_step(self, edit session: Applicant) { session.last_step_at = @step_clock }
fn Room.mark_heard(self, edit session: Applicant) { session.heard_at = @call_clock }

// Returns the `heard_at` of a session that has been silent for so long, to look up in its index.
fn Room.heard_at_after(self, silent_seconds: Seconds) -> Int { @call_clock - silent_seconds }

fn Room.is_later_than(self, before: Room, seconds: Int) -> Bool {
  @clock == before.clock + seconds
    and @step_clock == before.step_clock + seconds
    and @call_clock == before.call_clock + seconds
}

spec fn Room.differs_only_in_time(self, other: Room) -> Bool {
  identical(self, Room { ..other, clock: @clock, step_clock: @step_clock, call_clock: @call_clock })
}

// A shorter line that falls silent may just have left.
const min_paused_line = 20

// Whether the gateway's `silence` is taken for an outage.
pub fn Room.is_paused(self, silence: Duration, timing: Timing) -> Bool {
  claim result
    == (@headcount(:waiting) + @headcount(:away) >= 20
      and silence > Duration.from_seconds(timing.check_in_seconds))

  silence > Duration.from_seconds(timing.check_in_seconds)
    and @count(:waiting) + @count(:away) >= min_paused_line
}

// An empty room has nothing to time.
pub fn Room.tick(edit self, silence: Duration, timing: Timing) {
  claim @is_later_than(
    old self,
    seconds: if @applicants.size() == 0 or (old self).is_paused(silence, timing) { 0 } else { 1 },
  )
  claim @differs_only_in_time(old self)

  if @applicants.size() == 0 or @is_paused(silence, timing) { return }

  @clock += 1
  @step_clock += 1
  @call_clock += 1
}
