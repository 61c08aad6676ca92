// The saved state: who holds a place, and every way in which that can change.
part room/admission, room/applicants, room/calls, room/clock, room/deadlines
part room/load, room/measurements, room/rules

import server/saved_state { Tx }
import server/store
import ./gauge { Service }
import ./pace { Crowd, Load, Pace }
import ./steps { PerStep, Step, per_step }
import ./timings { Timing }
import ./units { Headcount, SampleCount, Seconds, max_samples }

// The gateway's name for one applicant.
pub type Ticket = Text where 1 <= it.size <= 256

pub type Room {
  // By ticket, so that a ticket can't have two places.
  applicants: store.Table<Text, Applicant, store.InMemory, ApplicantIndexes> = store.Table(),
  last_number: Int = 0,

  // The number of whoever last asked to leave. The store's rules can't see a request, so this is
  // how they tell leaving from being thrown out.
  last_to_leave: Int? = none,

  // The seconds for which the room has been working. Unlike the machine's clock, it stands still
  // while the worker is down or the room is paused, when nobody can check in.
  clock: Int = 0,

  // These are only for room/clock.stet, which says why they're saved.
  step_clock: Int = 0,
  call_clock: Int = 0,

  // The latest finishers' seconds on each step, by the number of their finish. There are enough
  // for any `step_samples`.
  finishers: store.Table<Int, PerStep<Int>> = store.Table(),
  last_finish: Int = 0,

  // This gives the health check something to save, since a change that edits nothing isn't written.
  heartbeats: Int = 0,

  // A memory limit that's known to hold everyone: the one under which the latest newcomer joined,
  // or a smaller one that has been accepted since.
  pub readonly memory_limit: Int? = none,

  // The operator's controls. They only affect who gets in, and never who stays.
  pub readonly max_sessions: Headcount? = none,
  pub readonly is_draining: Bool = false,
}

pub Room is store.Tables

pub fn Room.new() -> Room { Room {} }

pub const database = saved_state.Database<Room>.new()

spec fn Room.holder(self, ticket: Str) -> Applicant? { @applicants.row(ticket) }

spec fn Room.holders(self, stage: Stage) -> SpecMap<Text, Applicant> {
  @applicants.contents().filter((_, applicant) => applicant.stage == stage)
}

spec fn Room.headcount(self, stage: Stage) -> Int { @holders(stage).size() }

pub fn Room.count(self, stage: Stage) -> Size {
  claim result == min(@headcount(stage), 1 << 50)  // The store counts no higher.

  @applicants.count_by(it => it.stage, stage_key(stage))
}

pub fn Room.has_ticket(self, ticket: Str) -> Bool { @applicants.has(ticket) }

pub fn Room.has_session(self, ticket: Str) -> Bool {
  @applicants.get(ticket) is some(applicant) and applicant.stage.has_session()
}

// This includes the quiet ones.
pub fn Room.session_count(self) -> Int {
  @count(:admitted)
    + @count(:applying(:identity))
    + @count(:applying(:form))
    + @count(:applying(:upload))
}

// Returns about how many bytes one index needs for everyone at a stage.
pub fn Room.bytes_per_copy(self, stage: Stage) -> Int {
  @applicants.sum_by(it => it.stage, stage_key(stage))
}

// Counts those who are present and will be admitted first.
pub fn Room.count_ahead(self, applicant: Applicant) -> Size {
  @applicants.all_by(it => it.line).before(applicant.number).count()
}

pub fn Room.set_limit(edit self, max_sessions: Headcount?) { @max_sessions = max_sessions }
pub fn Room.set_draining(edit self, is_draining: Bool) { @is_draining = is_draining }
pub fn Room.set_memory_limit(edit self, bytes: Int?) { @memory_limit = bytes }
pub fn Room.count_heartbeat(edit self) { @heartbeats += 1 }
