// The saved state: who holds a place, and every way in which that can change.
part admission, measurements, room_rules

import json { Json }
import server/saved_state { Tx }
import server/store
import ./gauge { Service }
import ./pace { Crowd, Load, Pace }
import ./steps { PerStep, Step, per_step }
import ./units { Headcount, SampleCount, Seconds, max_samples }

// The gateway's name for one applicant.
pub type Ticket = Text where 1 <= it.size <= 256

// How soon an applicant says that they'll be back.
pub type BackInSeconds = Int where 1 <= it <= 3600

pub data Timing is Json {
  check_in_seconds: Seconds = 15,
  grace_seconds: Seconds = 120,
  start_seconds: Seconds = 60,     // how long it may take to act on being admitted
  idle_seconds: Seconds = 900,     // how long a session lasts with no sign of life
  stall_seconds: Seconds = 3600,   // how long after a step call a check-in is still a sign of life
  quiet_seconds: Seconds? = none,  // how long a silent session keeps its reserved capacity
}
  where idle_seconds >= 2 * check_in_seconds + grace_seconds,
    "idle_seconds must cover two check-ins and the grace period",
    if quiet_seconds is some(quiet) { quiet >= 2 * check_in_seconds },
    "quiet_seconds must cover two check-ins"

// One late check-in doesn't make anyone absent.
pub fn Timing.presence_seconds(self) -> Int { 2 * @check_in_seconds }

// How many check-ins renew a session that hasn't begun. They stand for `start_seconds` of being
// connected. With no such limit, a forgotten tab could hold a session forever without using it.
fn Timing.max_reminders(self) -> Int { @start_seconds.ceil_div(@check_in_seconds) }

pub type Stage =
  | waiting   // in line, and checking in
  | away      // in line, but silent, so others may pass
  | admitted  // has a session, but hasn't begun
  | applying(Step)

table stage_key(stage: Stage) -> Text {
  :waiting             => "waiting"
  :away                => "away"
  :admitted            => "admitted"
  :applying(:identity) => "identity"
  :applying(:form)     => "form"
  :applying(:upload)   => "upload"
}

pub fn Stage.has_session(self) -> Bool { self is :admitted | :applying(_) }

pub data Applicant {
  number: Int,  // Numbers are given out in order of arrival.
  stage: Stage,
  deadline: Int,          // The last second on the room's clock for which this stage is held.
  reminders: Int = 0,     // The check-ins that renewed their session before they began.
  last_step_at: Int = 0,  // When they last made a step call, on the room's `step_clock`.
  heard_at: Int = 0,      // A session's admission or its last call, on the room's `call_clock`.
  hesitation: Int = 0,    // Their seconds from admission to their first step call, so far.

  // Their seconds on each step that they were on before their last call. It's none until they
  // begin, and stays so for a session that began before calls were timed.
  spent: PerStep<Int?>? = none,
}

// The timing may have been shortened by a restart, which takes back no time that was promised.
fn Applicant.hold_until(edit self, deadline: Int) { @deadline = max(@deadline, deadline) }

const entry_overhead = 16

data ApplicantIndexes {
  line: store.Index<Int>,  // the numbers of those who are waiting and present
  deadline: store.Index<Int>,
  stage: store.Index<Text>,  // Its amounts are about the bytes that one entry in an index takes.
  heard: store.Index<(Text, Int)>,  // each session's stage, and when it was last heard from
}

ApplicantIndexes is store.Indexes<Text, Applicant> {
  fn add_keys(edit self, ticket: Text, applicant: Applicant) {
    if applicant.stage is :waiting { @line.add(applicant.number) }
    @deadline.add(applicant.deadline)
    @stage.add_amount(stage_key(applicant.stage), ticket.size + entry_overhead)
    if applicant.stage.has_session() {
      @heard.add((stage_key(applicant.stage), applicant.heard_at))
    }
  }
}

pub type Room {
  // By ticket, so that a ticket can't have two places.
  applicants: store.Table<Text, Applicant, store.InMemory, ApplicantIndexes> = store.Table(),
  last_number: Int = 0,

  // The number of whoever last asked to leave. The store's rules can't see a request, so this is
  // how they tell leaving from being thrown out.
  last_to_leave: Int? = none,

  // The seconds for which the room has been working. Unlike the machine's clock, it stands still
  // while the worker is down or the room is paused, when nobody can check in.
  clock: Int = 0,

  // This moves with `clock`, but in data from before steps were timed, it starts at the upgrade. So
  // do those sessions, whose `last_step_at` is 0, and which thus get the whole of `stall_seconds`.
  step_clock: Int = 0,

  // The same for data from before calls were timed, whose sessions count as heard from at the
  // upgrade.
  call_clock: Int = 0,

  // The latest finishers' seconds on each step, by the number of their finish. There are enough
  // for any `step_samples`.
  finishers: store.Table<Int, PerStep<Int>> = store.Table(),
  last_finish: Int = 0,

  // This gives the health check something to save, since a change that edits nothing isn't written.
  heartbeats: Int = 0,

  // A memory limit that's known to hold everyone: the one under which the latest newcomer joined,
  // or a smaller one that has been accepted since.
  pub readonly memory_limit: Int? = none,

  // The operator's controls. They only affect who gets in, and never who stays.
  pub readonly max_sessions: Headcount? = none,
  pub readonly is_draining: Bool = false,
}

pub Room is store.Tables

pub fn Room.new() -> Room { Room {} }

pub type Refusal = line_closed | line_full

pub const database = saved_state.Database<Room>.new()

spec fn Room.holder(self, ticket: Str) -> Applicant? { @applicants.row(ticket) }

spec fn Room.holders(self, stage: Stage) -> SpecMap<Text, Applicant> {
  @applicants.contents().filter((_, applicant) => applicant.stage == stage)
}

spec fn Room.headcount(self, stage: Stage) -> Int { @holders(stage).size() }

pub fn Room.count(self, stage: Stage) -> Size {
  claim result == min(@headcount(stage), 1 << 50)  // The store counts no higher.

  @applicants.count_by(it => it.stage, stage_key(stage))
}

pub fn Room.has_ticket(self, ticket: Str) -> Bool { @applicants.has(ticket) }

pub fn Room.has_session(self, ticket: Str) -> Bool {
  @applicants.get(ticket) is some(applicant) and applicant.stage.has_session()
}

pub fn Room.session_count(self) -> Int {
  @count(:admitted)
    + @count(:applying(:identity))
    + @count(:applying(:form))
    + @count(:applying(:upload))
}

// Returns by how much the applicants' memory would grow if all who are away came back. A row and
// each of its index entries hold a copy of the ticket, which makes three for them and four for
// others.
pub fn Room.percent_added_by_returns(self) -> Int {
  away = @bytes_per_copy(:away)
  if away == 0 { return 0 }

  others = @bytes_per_copy(:waiting)
    + @bytes_per_copy(:admitted)
    + Step.all.sum(step => @bytes_per_copy(:applying(step)))
  100 * away / (3 * away + 4 * others)
}

fn Room.bytes_per_copy(self, stage: Stage) -> Int {
  @applicants.sum_by(it => it.stage, stage_key(stage))
}

// The sessions at a stage that aren't quiet. Nobody is ever marked as quiet, so going quiet can't
// change a session.
fn Room.awake(
  self,
  stage: Stage,
  quiet_seconds: Seconds,
) -> store.Iter<Text, Applicant, store.InMemory, store.ByIndex<(Text, Int)>> {
  require stage.has_session()

  claim every ticket: Text {
    result.to_list().any(row => row.0 == ticket)
      == (@holder(ticket) is some(session)
        and session.stage == stage
        and @call_clock - session.heard_at <= quiet_seconds)
  }

  key = stage_key(stage)
  @applicants.all_by(it => it.heard).from((key, @call_clock - quiet_seconds)).through(key)
}

pub fn Room.count_awake(self, stage: Stage, timing: Timing) -> Size {
  // The store claims nothing about counting a range of an index, so the other case is only tested.
  claim if timing.quiet_seconds is none { result == min(@headcount(stage), 1 << 50) }

  quiet_seconds = timing.quiet_seconds else return @count(stage)
  @awake(stage, quiet_seconds).count()
}

// Those who haven't begun may reach the identity service at any moment.
pub fn Room.load(self, timing: Timing) -> Load {
  claim result.identity
    == @count_awake(:admitted, timing) + @count_awake(:applying(:identity), timing)
  claim result.form == @count_awake(:applying(:form), timing)
  claim result.upload == @count_awake(:applying(:upload), timing)

  PerStep {
    identity: @count_awake(:admitted, timing) + @count_awake(:applying(:identity), timing),
    form: @count_awake(:applying(:form), timing),
    upload: @count_awake(:applying(:upload), timing),
  }
}

// Counts those who are present and will be admitted first.
pub fn Room.count_ahead(self, applicant: Applicant) -> Size {
  @applicants.all_by(it => it.line).before(applicant.number).count()
}

// Returns how long until the last second of their stage. That can have passed just now, if the
// round has ticked but hasn't yet come to them.
pub fn Room.seconds_left(self, applicant: Applicant) -> Int {
  // The store's rules keep a session until its deadline, so this promises no more than they do.
  claim if applicant.deadline >= @clock {
    @clock + result == applicant.deadline
  } else {
    result == 0
  }

  max(applicant.deadline - @clock, 0)
}

// What a check-in at `room`'s time makes of someone who is already here.
spec fn Applicant.is_renewal_of(
  self,
  was: Applicant,
  room: Room,
  timing: Timing,
  back_in_seconds: BackInSeconds?,
) -> Bool {
  clock = room.clock
  present_until = clock + 2 * timing.check_in_seconds
  if was.stage.has_session() and not @has_timed_call_since(was, room.call_clock, timing) {
    return false
  }

  match was.stage {
    :waiting => @stage is :waiting and @deadline == max(was.deadline, present_until)
    :away => @stage is :waiting and @deadline == present_until
    :admitted => if was.reminders * timing.check_in_seconds < timing.start_seconds {
      @stage is :admitted
        and @deadline == max(was.deadline, present_until + timing.grace_seconds)
        and @reminders == was.reminders + 1
    } else {
      self == Applicant { ..was, heard_at: @heard_at, hesitation: @hesitation, spent: @spent }
    }
    :applying(_) => {
      stalls_at = clock + (was.last_step_at + timing.stall_seconds - room.step_clock)
      plain = if clock <= stalls_at {
        max(was.deadline, clock + timing.idle_seconds)
      } else {
        was.deadline
      }

      self == Applicant { ..was, deadline: @deadline, heard_at: @heard_at, spent: @spent }
        and @deadline == match back_in_seconds {
          none => plain
          some(asked) => max(plain, min(clock + asked, stalls_at + timing.idle_seconds))
        }
    }
  }
}

// Whether the ticket has a begun session that would outlast its last step call by more than a
// forgotten tab may.
spec fn Room.is_held_too_long(self, ticket: Str, timing: Timing) -> Bool {
  @holder(ticket) is some(applicant)
    and applicant.stage is :applying(_)
    and (@step_clock - applicant.last_step_at) + (applicant.deadline - @clock)
      > timing.stall_seconds + timing.idle_seconds
}

// Puts a new ticket at the back of the line. For one that's already here, it's just a check-in.
pub fn Room.join(edit self, ticket: Str, timing: Timing, max_tickets: Headcount) -> Applicant {
  claim fails
    == ((old self).holder(ticket) is none
      and (@is_draining or (old @applicants).size() >= max_tickets))
  claim if succeeds { @holder(ticket) == result }
  claim if succeeds {
    match (old self).holder(ticket) {
      none => result.stage is :waiting and result.deadline == @clock + 2 * timing.check_in_seconds
      some(was) => result.is_renewal_of(was, self, timing, back_in_seconds: none)
    }
  }

  claim if @is_held_too_long(ticket, timing) { (old self).is_held_too_long(ticket, timing) }
  claim @applicants.differs_only_at(old @applicants, ticket)

  if @check_in(ticket, timing) is some(known) { return known }
  if @is_draining { fail Refusal.line_closed }
  if @applicants.size() >= max_tickets { fail Refusal.line_full }

  @last_number += 1
  deadline = @clock + timing.presence_seconds()
  applicant = Applicant { number: @last_number, stage: :waiting, deadline }
  @applicants.insert(ticket, applicant)
  applicant
}

// Returns none if the ticket holds nothing. Only a begun session is held for `back_in_seconds`.
pub fn Room.check_in(
  edit self,
  ticket: Str,
  timing: Timing,
  back_in_seconds: BackInSeconds? = none,
) -> Applicant? {
  claim result == @holder(ticket) and @applicants.differs_only_at(old @applicants, ticket)
  claim result?.number == (old self).holder(ticket)?.number
  claim if (old self).holder(ticket) is some(was) and result is some(now) {
    now.is_renewal_of(was, self, timing, back_in_seconds)
  }

  claim if @is_held_too_long(ticket, timing) { (old self).is_held_too_long(ticket, timing) }

  var applicant = try @applicants.get(ticket)
  match applicant.stage {
    :waiting => applicant.hold_until(@clock + timing.presence_seconds())
    :away => {
      // What was left of the grace period isn't time for which they count as present.
      applicant.stage = :waiting
      applicant.deadline = @clock + timing.presence_seconds()
    }
    :admitted => if applicant.reminders < timing.max_reminders() {
      applicant.reminders += 1
      applicant.hold_until(@clock + timing.presence_seconds() + timing.grace_seconds)
    }
    :applying(_) => {
      since_step = @step_clock - applicant.last_step_at
      if since_step <= timing.stall_seconds { applicant.hold_until(@clock + timing.idle_seconds) }
      if back_in_seconds is some(asked) {
        // With no such bound, a tab that kept asking could hold a session, and a drain, forever.
        longest = timing.stall_seconds + timing.idle_seconds - since_step
        applicant.hold_until(@clock + min(asked, longest))
      }
    }
  }

  if applicant.stage.has_session() { applicant.record_call(@call_clock, timing) }

  @applicants.put(ticket, applicant)
  applicant
}

// Compares saying "I'll be back" with a plain check-in. Only the prover uses this.
pub fn Room.is_never_worse_to_ask(
  self,
  ticket: Str,
  timing: Timing,
  back_in_seconds: BackInSeconds,
) -> ProofOnly<Bool> {
  claim result

  var plain = copy self, asked = copy self

  // allow(lost-edit): the copies are only compared.
  _ = plain.check_in(ticket, timing)

  // allow(lost-edit): the same.
  _ = asked.check_in(ticket, timing, back_in_seconds)
  proof_only(
    identical(asked, Room { ..plain, applicants: asked.applicants }) and every holder: Text {
      if holder == ticket and plain.holder(ticket) is some(usual) and usual.stage is :applying(_) {
        asked.holder(ticket) is some(held)
          and held.deadline >= usual.deadline
          and held == Applicant { ..usual, deadline: held.deadline }
      } else {
        asked.holder(holder) == plain.holder(holder)
      }
    }
  )
}

// Records the step that an applicant is on, and returns false if the ticket has no session. Steps
// may come in any order, since people go back to correct things.
pub fn Room.reach_step(edit self, ticket: Str, step: Step, timing: Timing) -> Bool {
  claim result == ((old self).holder(ticket)?.stage is some(:admitted | :applying(_)))
  claim if result {
    renewed = @clock + timing.idle_seconds
    (old self).holder(ticket) is some(was)
      and @holder(ticket) is some(now)
      and now.stage == :applying(step)
      and now.last_step_at == @step_clock
      and if was.stage is :admitted {
        now.heard_at == @call_clock
          and now.hesitation == was.hesitation_by(@call_clock, timing)
          and now.spent is some(PerStep { identity: none, form: none, upload: none })
      } else {
        now.has_timed_call_since(was, @call_clock, timing)
      }
      and now.deadline == if was.stage is :admitted { renewed } else { max(was.deadline, renewed) }
  } else {
    identical(self, old self)
  }

  claim @applicants.differs_only_at(old @applicants, ticket)

  var applicant = @applicants.get(ticket) else return false
  if not applicant.stage.has_session() { return false }

  applicant.record_call(@call_clock, timing)
  if applicant.stage is :admitted {
    applicant.deadline = @clock  // Any time that was left for beginning doesn't carry over.
    applicant.spent = PerStep<Int?> { identity: none, form: none, upload: none }
  }

  applicant.stage = :applying(step)
  applicant.last_step_at = @step_clock
  applicant.hold_until(@clock + timing.idle_seconds)
  @applicants.put(ticket, applicant)
  true
}

pub fn Room.leave(edit self, ticket: Str, timing: Timing, step_samples: SampleCount?) {
  claim @holder(ticket) is none and @applicants.differs_only_at(old @applicants, ticket)
  claim if step_samples is not none
      and (old self).holder(ticket) is some(was)
      and was.has_called_every_step() {
    @last_finish == old @last_finish + 1
      and @finishers.row(@last_finish) is some(totals)
      and totals.identity == was.hesitation + was.seconds_on(:identity, @call_clock, timing)
      and totals.form == was.seconds_on(:form, @call_clock, timing)
      and totals.upload == was.seconds_on(:upload, @call_clock, timing)
  } else {
    @last_finish == old @last_finish and identical(@finishers, old @finishers)
  }

  var leaver = @applicants.get(ticket) else return
  @last_to_leave = leaver.number
  @applicants.remove(ticket)

  leaver.record_call(@call_clock, timing)
  if step_samples is not none and leaver.totals() is some(totals) { @add_finisher(totals) }
}

pub fn Room.set_limit(edit self, max_sessions: Headcount?) { @max_sessions = max_sessions }
pub fn Room.set_draining(edit self, is_draining: Bool) { @is_draining = is_draining }
pub fn Room.set_memory_limit(edit self, bytes: Int?) { @memory_limit = bytes }
pub fn Room.count_heartbeat(edit self) { @heartbeats += 1 }

// A shorter line that falls silent may just have left.
const min_paused_line = 20

// Whether the gateway's `silence` is taken for an outage.
pub fn Room.is_paused(self, silence: Duration, timing: Timing) -> Bool {
  claim result
    == (@headcount(:waiting) + @headcount(:away) >= 20
      and silence > Duration.from_seconds(timing.check_in_seconds))

  silence > Duration.from_seconds(timing.check_in_seconds)
    and @count(:waiting) + @count(:away) >= min_paused_line
}

// An empty room has nothing to time.
pub fn Room.tick(edit self, silence: Duration, timing: Timing) {
  claim @clock
    == old @clock
      + if @applicants.size() == 0 or (old self).is_paused(silence, timing) { 0 } else { 1 }
  claim @step_clock - old @step_clock == @clock - old @clock
  claim @call_clock - old @call_clock == @clock - old @clock
  claim identical(self, Room {
    ..old self,
    clock: @clock,
    step_clock: @step_clock,
    call_clock: @call_clock,
  })

  if @applicants.size() == 0 or @is_paused(silence, timing) { return }

  @clock += 1
  @step_clock += 1
  @call_clock += 1
}

spec fn Room.is_overdue(self, ticket: Str) -> Bool {
  @holder(ticket) is some(applicant) and applicant.deadline < @clock
}

// Someone who was waiting is away, with the whole grace period to come, and anyone else is gone.
spec fn Room.has_lapsed_since(self, before: Room, ticket: Str, timing: Timing) -> Bool {
  if before.holder(ticket) is some(was) and was.stage is :waiting {
    @holder(ticket) is some(now)
      and now.stage is :away
      and now.number == was.number
      and now.deadline == @clock + timing.grace_seconds
  } else {
    @holder(ticket) is none
  }
}

// Deals with at most `batch` applicants whose deadlines have passed, and returns how many.
pub fn Room.expire(edit self, batch: Headcount, timing: Timing) -> Size {
  claim @clock == old @clock and result <= batch
  claim every ticket: Text {
    @holder(ticket) == (old self).holder(ticket)
      or (old self).is_overdue(ticket) and @has_lapsed_since(old self, ticket, timing)
  }

  // A short batch means that it has finished, and any other has made progress.
  claim result == batch or every ticket: Text { not @is_overdue(ticket) }
  claim result == 0
    or any ticket: Text { (old self).is_overdue(ticket) and not @is_overdue(ticket) }

  overdue = @applicants.all_by(it => it.deadline).before(@clock).limit(batch).to_list()
  for (ticket, applicant) in overdue {
    if applicant.stage is :waiting {
      deadline = @clock + timing.grace_seconds
      @applicants.put(ticket, Applicant { ..applicant, stage: :away, deadline })
    } else {
      @applicants.remove(ticket)
    }
  }

  overdue.size
}
