// The saved state: who holds a place, and every way in which that can change.
import json { Json }
import server/saved_state { Tx }
import server/store
import ./units { Seconds }

// The gateway's name for one applicant.
pub type Ticket = Text where 1 <= it.size <= 256

pub data Timing is Json { check_in_seconds: Seconds = 15, grace_seconds: Seconds = 120 }

// One late check-in doesn't make anyone absent.
fn Timing.presence_seconds(self) -> Int { 2 * @check_in_seconds }

pub type Stage =
  | waiting  // in line, and checking in
  | away     // in line, but silent, so others may pass

pub data Applicant {
  number: Int,  // Numbers are given out in order of arrival.
  stage: Stage,
  deadline: Int,  // The last second on the room's clock for which this stage is held.
}

data ApplicantIndexes {
  line: store.Index<Int>,  // the numbers of those who are waiting and present
  deadline: store.Index<Int>,
}

ApplicantIndexes is store.Indexes<Text, Applicant> {
  fn add_keys(edit self, _ticket: Text, applicant: Applicant) {
    if applicant.stage is :waiting { @line.add(applicant.number) }
    @deadline.add(applicant.deadline)
  }
}

pub type Room {
  // By ticket, so that a ticket can't have two places.
  applicants: store.Table<Text, Applicant, store.InMemory, ApplicantIndexes> = store.Table(),
  last_number: Int = 0,

  // The seconds for which the room has been working. Unlike the machine's clock, it stands still
  // while the worker is down, when nobody can check in.
  clock: Int = 0,
}

pub Room is store.Tables

pub const database = saved_state.Database<Room>.new()

// Counts those who are present and will be admitted first.
pub fn Room.count_ahead(self, applicant: Applicant) -> Size {
  @applicants.all_by(it => it.line).before(applicant.number).count()
}

// Puts a new ticket at the back of the line. For one that's already here, it's just a check-in.
pub fn Room.join(edit self, ticket: Str, timing: Timing) -> Applicant {
  if @check_in(ticket, timing) is some(known) { return known }

  @last_number += 1
  deadline = @clock + timing.presence_seconds()
  applicant = Applicant { number: @last_number, stage: :waiting, deadline }
  @applicants.insert(ticket, applicant)
  applicant
}

// Returns none if the ticket holds nothing.
pub fn Room.check_in(edit self, ticket: Str, timing: Timing) -> Applicant? {
  var applicant = try @applicants.get(ticket)
  applicant.stage = :waiting
  applicant.deadline = @clock + timing.presence_seconds()
  @applicants.put(ticket, applicant)
  applicant
}

pub fn Room.leave(edit self, ticket: Str) { @applicants.remove(ticket) }

// An empty room has nothing to time, so it spares the disk.
pub fn Room.tick(edit self) {
  if @applicants.size() > 0 { @clock += 1 }
}

// Deals with at most `batch` applicants whose deadlines have passed, and returns how many. Someone
// who was waiting begins their grace period, and anyone else is removed.
pub fn Room.expire(edit self, batch: Size, timing: Timing) -> Size {
  overdue = @applicants.all_by(it => it.deadline).before(@clock).limit(batch).to_list()
  for (ticket, applicant) in overdue {
    if applicant.stage is :waiting {
      deadline = @clock + timing.grace_seconds
      @applicants.put(ticket, Applicant { ..applicant, stage: :away, deadline })
    } else {
      @applicants.remove(ticket)
    }
  }

  overdue.size
}

pub Room is saved_state.Stored {
  fn rules(before: Room, after: Room, edit tx: Tx) {
    numbers_in_order = after.applicants.all_changes(before.applicants, (_, was, now) => {
      applicant = now else return true
      if was is some(earlier) { return applicant.number == earlier.number }
      applicant.number == after.last_number == before.last_number + 1
    })

    kept_numbers = tx.keeps_rule(
      "a newcomer gets the next number, and keeps it",
      numbers_in_order and before.last_number <= after.last_number,
    )
    proved require kept_numbers
  }
}
