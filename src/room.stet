// The saved state: who holds a place, and every way in which that can change.
import json { Json }
import server/saved_state { Tx }
import server/store
import ./pace { Crowd, Load, Pace, session_count }
import ./steps { PerStep, Step }
import ./units { Headcount, Seconds }

// The gateway's name for one applicant.
pub type Ticket = Text where 1 <= it.size <= 256

pub data Timing is Json {
  check_in_seconds: Seconds = 15,
  grace_seconds: Seconds = 120,
  start_seconds: Seconds = 60,  // how long it may take to act on being admitted
  idle_seconds: Seconds = 900,  // how long a session lasts with no sign of life
}
  where idle_seconds >= 2 * check_in_seconds + grace_seconds,
    "idle_seconds must cover two check-ins and the grace period"

// One late check-in doesn't make anyone absent.
fn Timing.presence_seconds(self) -> Int { 2 * @check_in_seconds }

pub type Stage =
  | waiting   // in line, and checking in
  | away      // in line, but silent, so others may pass
  | admitted  // has a session, but hasn't begun
  | applying(Step)

table stage_key(stage: Stage) -> Text {
  :waiting             => "waiting"
  :away                => "away"
  :admitted            => "admitted"
  :applying(:identity) => "identity"
  :applying(:form)     => "form"
  :applying(:upload)   => "upload"
}

pub fn Stage.has_session(self) -> Bool { self is :admitted | :applying(_) }

pub data Applicant {
  number: Int,  // Numbers are given out in order of arrival.
  stage: Stage,
  deadline: Int,  // The last second on the room's clock for which this stage is held.
}

data ApplicantIndexes {
  line: store.Index<Int>,  // the numbers of those who are waiting and present
  deadline: store.Index<Int>,
  stage: store.Index<Text>,
}

ApplicantIndexes is store.Indexes<Text, Applicant> {
  fn add_keys(edit self, _ticket: Text, applicant: Applicant) {
    if applicant.stage is :waiting { @line.add(applicant.number) }
    @deadline.add(applicant.deadline)
    @stage.add(stage_key(applicant.stage))
  }
}

pub type Room {
  // By ticket, so that a ticket can't have two places.
  applicants: store.Table<Text, Applicant, store.InMemory, ApplicantIndexes> = store.Table(),
  last_number: Int = 0,

  // The seconds for which the room has been working. Unlike the machine's clock, it stands still
  // while the worker is down, when nobody can check in.
  clock: Int = 0,

  // The operator's controls. They only affect who gets in, and never who stays.
  pub max_sessions: Headcount? = none,
  pub is_draining: Bool = false,
}

pub Room is store.Tables

pub fn Room.new() -> Room { Room {} }

pub type Refusal = line_closed | line_full

pub const database = saved_state.Database<Room>.new()

spec fn Room.holder(self, ticket: Str) -> Applicant? { @applicants.row(ticket) }

spec fn Room.holders(self, stage: Stage) -> SpecMap<Text, Applicant> {
  @applicants.contents().filter((_, applicant) => applicant.stage == stage)
}

spec fn Room.headcount(self, stage: Stage) -> Int { @holders(stage).size() }

pub fn Room.count(self, stage: Stage) -> Size {
  claim result == min(@headcount(stage), 1 << 50)  // The store counts no higher.

  @applicants.count_by(it => it.stage, stage_key(stage))
}

// Those who haven't begun may reach the identity service at any moment.
pub fn Room.load(self) -> Load {
  claim result.identity == @count(:admitted) + @count(:applying(:identity))
  claim result.form == @count(:applying(:form)) and result.upload == @count(:applying(:upload))

  PerStep {
    identity: @count(:admitted) + @count(:applying(:identity)),
    form: @count(:applying(:form)),
    upload: @count(:applying(:upload)),
  }
}

// Counts those who are present and will be admitted first.
pub fn Room.count_ahead(self, applicant: Applicant) -> Size {
  @applicants.all_by(it => it.line).before(applicant.number).count()
}

// Puts a new ticket at the back of the line. For one that's already here, it's just a check-in.
pub fn Room.join(edit self, ticket: Str, timing: Timing, max_tickets: Headcount) -> Applicant {
  claim fails
    == ((old self).holder(ticket) is none
      and (@is_draining or (old @applicants).size() >= max_tickets))
  claim if succeeds { @holder(ticket) == result }
  claim @applicants.differs_only_at(old @applicants, ticket)

  if @check_in(ticket, timing) is some(known) { return known }
  if @is_draining { fail Refusal.line_closed }
  if @applicants.size() >= max_tickets { fail Refusal.line_full }

  @last_number += 1
  deadline = @clock + timing.presence_seconds()
  applicant = Applicant { number: @last_number, stage: :waiting, deadline }
  @applicants.insert(ticket, applicant)
  applicant
}

// Returns none if the ticket holds nothing.
pub fn Room.check_in(edit self, ticket: Str, timing: Timing) -> Applicant? {
  claim result == @holder(ticket) and @applicants.differs_only_at(old @applicants, ticket)
  claim result?.number == (old self).holder(ticket)?.number
  claim if (old self).holder(ticket) is some(was) and result is some(now) {
    match was.stage {
      :waiting | :away =>
        now.stage is :waiting and now.deadline == @clock + 2 * timing.check_in_seconds
      :admitted => now == was
      :applying(_) => now.stage == was.stage and now.deadline == @clock + timing.idle_seconds
    }
  }

  var applicant = try @applicants.get(ticket)
  match applicant.stage {
    :waiting | :away => {
      applicant.stage = :waiting
      applicant.deadline = @clock + timing.presence_seconds()
    }
    :admitted => {}  // Otherwise a forgotten tab could hold a session forever without using it.
    :applying(_) => applicant.deadline = @clock + timing.idle_seconds
  }

  @applicants.put(ticket, applicant)
  applicant
}

// Records the step that an applicant is on, and returns false if the ticket has no session. Steps
// may come in any order, since people go back to correct things.
pub fn Room.reach_step(edit self, ticket: Str, step: Step, timing: Timing) -> Bool {
  claim result == ((old self).holder(ticket)?.stage is some(:admitted | :applying(_)))
  claim if result {
    @holder(ticket) is some(now)
      and now.stage == :applying(step)
      and now.deadline == @clock + timing.idle_seconds
  }

  claim @applicants.differs_only_at(old @applicants, ticket)

  var applicant = @applicants.get(ticket) else return false
  if not applicant.stage.has_session() { return false }

  applicant.stage = :applying(step)
  applicant.deadline = @clock + timing.idle_seconds
  @applicants.put(ticket, applicant)
  true
}

pub fn Room.leave(edit self, ticket: Str) { @applicants.remove(ticket) }

// An empty room has nothing to time, so it spares the disk.
pub fn Room.tick(edit self) {
  if @applicants.size() > 0 { @clock += 1 }
}

// Deals with at most `batch` applicants whose deadlines have passed, and returns how many. Someone
// who was waiting begins their grace period, and anyone else is removed.
pub fn Room.expire(edit self, batch: Size, timing: Timing) -> Size {
  claim every ticket: Text {
    if (old self).holder(ticket) is some(was) {
      if was.deadline >= @clock {
        @holder(ticket) == was
      } else if was.stage is :waiting {
        @holder(ticket) is some(now)
          and (now == was or now.deadline == @clock + timing.grace_seconds)
      }
    }
  }

  overdue = @applicants.all_by(it => it.deadline).before(@clock).limit(batch).to_list()
  for (ticket, applicant) in overdue {
    if applicant.stage is :waiting {
      deadline = @clock + timing.grace_seconds
      @applicants.put(ticket, Applicant { ..applicant, stage: :away, deadline })
    } else {
      @applicants.remove(ticket)
    }
  }

  overdue.size
}

// Returns how many of `wanted` newcomers the operator's controls let in.
fn Room.allowance(self, wanted: Size) -> Size {
  if @is_draining { return 0 }
  limit = @max_sessions else return wanted
  (limit - session_count(@load())).clamp(0, wanted)
}

// Estimates the wait of someone who has `ahead` people before them, or returns none while nobody
// is being admitted.
pub fn Room.estimate_seconds(self, ahead: Size, pace: Pace) -> Int? {
  if @is_draining { return none }
  people = ahead + 1
  if @allowance(people) == people and pace.can_bear(@load(), people) { return 1 }
  pace.seconds_to_admit(people, @max_sessions)
}

// Returns the first of those who are waiting and present.
fn Room.front_of_line(self) -> (Text, Applicant)? {
  claim if result is some((ticket, first)) { @holder(ticket) == first and first.stage is :waiting }
  claim every ticket: Text {
    if @holder(ticket) is some(other) and other.stage is :waiting {
      result is some((_, first)) and first.number <= other.number
    }
  }

  @applicants.all_by(it => it.line).limit(1).to_list().first()
}

fn Room.start_session(edit self, ticket: Str, applicant: Applicant, timing: Timing) {
  proved require @holder(ticket) == applicant and applicant.stage is :waiting

  claim @holder(ticket) is some(now)
    and now.stage is :admitted
    and now.number == applicant.number
    and now.deadline == applicant.deadline + timing.grace_seconds + timing.start_seconds
  claim @applicants.differs_only_at(old @applicants, ticket)
  claim @has_more_sessions(old self, 1)

  // They may have just lost their connection, so the session outlasts their grace period.
  deadline = applicant.deadline + timing.grace_seconds + timing.start_seconds
  @applicants.put(ticket, Applicant { ..applicant, stage: :admitted, deadline })
  prove every stage: Stage {
    @holders(stage).without(ticket).size() == (old self).holders(stage).without(ticket).size()
  } by {
    same_size(@holders(stage).without(ticket), (old self).holders(stage).without(ticket))
  }
}

proof fn same_size(these: SpecMap<Text, Applicant>, those: SpecMap<Text, Applicant>) {
  require every ticket: Text { these.has(ticket) == those.has(ticket) }

  claim these.size() == those.size()

  pigeonhole(these.keys(), ticket => ticket, those.keys())
  pigeonhole(those.keys(), ticket => ticket, these.keys())
}

spec fn Room.has_more_sessions(self, before: Room, count: Int) -> Bool {
  @headcount(:admitted) == before.headcount(:admitted) + count and every step: Step {
    @headcount(:applying(step)) == before.headcount(:applying(step))
  }
}

// Everyone is as they were, apart from some who were waiting and have been admitted.
spec fn Room.has_only_admitted_since(self, before: Room, timing: Timing) -> Bool {
  every ticket: Text {
    @holder(ticket) == before.holder(ticket)
      or before.holder(ticket) is some(was)
        and was.stage is :waiting
        and @holder(ticket) is some(now)
        and now.stage is :admitted
        and now.number == was.number
        and now.deadline == was.deadline + timing.grace_seconds + timing.start_seconds
  }
}

// Nobody is left waiting who arrived before someone who has been admitted.
spec fn Room.has_passed_nobody_since(self, before: Room) -> Bool {
  every chosen: Text, passed: Text {
    if before.holder(chosen)?.stage is some(:waiting)
        and @holder(chosen) is some(first)
        and first.stage is :admitted
        and @holder(passed) is some(second)
        and second.stage is :waiting {
      first.number <= second.number
    }
  }
}

// Whether the operator and the portal allow the sessions that there are, and `newcomers` more.
spec fn Room.has_space_for(self, newcomers: Int, pace: Pace) -> Bool {
  crowd = Crowd {
    identity: newcomers + @headcount(:admitted) + @headcount(:applying(:identity)),
    form: @headcount(:applying(:form)),
    upload: @headcount(:applying(:upload)),
  }

  not @is_draining
    and pace.has_capacity(crowd)
    and if @max_sessions is some(limit) { crowd.total() <= limit }
}

// Gives sessions to as many from the front of the line as the portal can bear, up to `batch`.
pub fn Room.admit(edit self, batch: Headcount, pace: Pace, timing: Timing) {
  claim @has_only_admitted_since(old self, timing)
  claim @has_passed_nobody_since(old self)

  // If it admits anyone, then all of the sessions, old and new, fit within every limit.
  claim @has_space_for(0, pace) or identical(self, old self)

  // It only leaves someone waiting if it has admitted a whole batch, or one more wouldn't fit.
  claim @headcount(:admitted) <= (old self).headcount(:admitted) + batch
  claim @headcount(:admitted) == (old self).headcount(:admitted) + batch
    or not @has_space_for(1, pace)
    or every ticket: Text { @holder(ticket)?.stage is not some(:waiting) }

  openings = pace.openings(@load(), @allowance(batch))
  for done in 0..openings {
    invariant @has_more_sessions(old self, done)
    invariant done > 0 or identical(self, old self)
    invariant @has_only_admitted_since(old self, timing)
    invariant @has_passed_nobody_since(old self)

    (ticket, applicant) = @front_of_line() else break
    @start_session(ticket, applicant, timing)
  }
}

pub Room is saved_state.Stored {
  fn rules(before: Room, after: Room, edit tx: Tx) {
    numbers_in_order = after.applicants.all_changes(before.applicants, (_, was, now) => {
      applicant = now else return true
      if was is some(earlier) { return applicant.number == earlier.number }
      applicant.number == after.last_number == before.last_number + 1
    })

    kept_numbers = tx.keeps_rule(
      "a newcomer gets the next number, and keeps it",
      numbers_in_order and before.last_number <= after.last_number,
    )
    proved require kept_numbers

    kept_sessions = tx.keeps_rule(
      "a session goes only to someone who is present, and never turns back into a place",
      after.applicants.all_changes(before.applicants, (_, was, now) => {
        match (was?.stage, now?.stage) {
          (_, some(:admitted)) => was?.stage is some(:waiting)
          (some(:admitted | :applying(_)), some(:waiting | :away)) => false
          (none | some(:waiting | :away), some(:applying(_))) => false
          else => true
        }
      }),
    )
    proved require kept_sessions

    kept_drain = tx.keeps_rule(
      "nobody joins or is admitted during a drain",
      not before.is_draining or after.applicants.all_changes(before.applicants, (_, was, now) => {
        was is not none and now?.stage is not some(:admitted)
      }),
    )
    proved require kept_drain

    has_same_controls =
      after.max_sessions == before.max_sessions and after.is_draining == before.is_draining
    kept_controls = tx.keeps_rule(
      "a new limit or a drain leaves every applicant as they were",
      has_same_controls or after.applicants.all_old_rows(before.applicants, _ => false),
    )
    proved require kept_controls

    // This is only guarded, since a proof doesn't know that a signed-in caller has a name.
    tx.guard_rule(
      "the worker removes nobody before their deadline, unless a caller asks it to",
      tx.user_id != "" or after.applicants.all_changes(before.applicants, (_, was, now) => {
        now is not none or was is some(removed) and removed.deadline < before.clock
      }),
    )
  }
}
