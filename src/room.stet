// The saved state: who holds a place, and every way in which that can change.
import server/saved_state { Tx }
import server/store

// The gateway's name for one applicant.
pub type Ticket = Text where 1 <= it.size <= 256

pub data Applicant {
  number: Int,  // Numbers are given out in order of arrival.
}

pub type Room {
  applicants: store.Table<Text, Applicant> = store.Table(),  // by ticket
  last_number: Int = 0,
}

pub Room is store.Tables

pub const database = saved_state.Database<Room>.new()

// Puts a new ticket at the back of the line. One that's already here keeps what it has.
pub fn Room.join(edit self, ticket: Str) -> Applicant {
  if @applicants.get(ticket) is some(known) { return known }
  @last_number += 1
  applicant = Applicant { number: @last_number }
  @applicants.insert(ticket, applicant)
  applicant
}

pub Room is saved_state.Stored {
  fn rules(before: Room, after: Room, edit tx: Tx) {
    numbers_in_order = after.applicants.all_changes(before.applicants, (_, was, now) => {
      applicant = now else return true
      if was is some(earlier) { return applicant.number == earlier.number }
      applicant.number == after.last_number == before.last_number + 1
    })

    kept_numbers = tx.keeps_rule(
      "a newcomer gets the next number, and keeps it",
      numbers_in_order and before.last_number <= after.last_number,
    )
    proved require kept_numbers
  }
}
