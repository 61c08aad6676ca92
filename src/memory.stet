// What the process's memory limit leaves room for. The store refuses changes that add data once
// 75% of it is in use, or a little later for those that may use its reserve.
import logging
import runtime
import settings
import server/rules
import ./room { Room, database }

const min_limit = 64 << 20

// The most that the line may come to with everyone back. What's left before the store refuses is
// for their sessions, and for the gaps that edits leave in its pages.
const max_line_percent = 60

// Versions that didn't save their limit could fill half of it with people who were away.
const max_old_line_percent = 66

fn limit() -> Int? { runtime.read(:memory_limit) }

pub fn check_minimum() {
  if limit() is some(bytes) and bytes < min_limit {
    fail settings.invalid("STET_MEMORY", "more memory is needed, at least {min_limit >> 20}M")
  }
}

// A change copies several of the store's pages for each row that it edits, which comes to about
// 20 KB with the longest tickets. Returns how many rows keep that to a few percent of the limit.
pub fn rows_per_change() -> Int? { limit().map(bytes => bytes / (512 << 10)) }

// How much of the limit was in use at one moment.
pub type Usage { pub readonly limit: Int?, percent: Int }

pub fn usage() -> Usage {
  (some(bytes), some(used)) = (limit(), runtime.read(:memory_long_lived))
    else return Usage { limit: none, percent: 0 }
  Usage { limit: bytes, percent: (100 * used).ceil_div(bytes) }
}

pub fn Usage.is_short(self) -> Bool { @percent > 50 }

// Whether a change that has just been refused for want of space was refused for memory's sake, and
// not the disk's. Some may have been freed since.
pub fn Usage.is_nearly_full(self) -> Bool { @percent > 70 }

fn Usage.with_everyone_back(self, room: Room) -> Int {
  @percent * (100 + room.percent_added_by_returns()) / 100
}

pub fn Usage.has_room_for_newcomer(self, room: Room) -> Bool {
  not @is_short() and @with_everyone_back(room) <= max_line_percent
}

// Whether everyone in a room that has just been loaded could reconnect.
fn Usage.has_room_for_everyone(self, room: Room) -> Bool {
  // What a line takes varies from one start to the next, so that alone mustn't rule its limit out.
  claim if room.memory_limit is some(known) and @limit is some(bytes) and bytes >= known { result }

  known = room.memory_limit else return @with_everyone_back(room) <= max_old_line_percent
  bytes = @limit else return true
  bytes >= known or @with_everyone_back(room) <= max_line_percent
}

// Call this before anything is served, so that a refusal leaves the room as it was.
pub fn check_saved_line() {
  loaded = usage()
  if not loaded.has_room_for_everyone(database.state()) {
    fail settings.invalid(
      "STET_MEMORY",
      "more memory is needed for everyone saved to reconnect, such as the limit they joined under",
    )
  }

  // A restart under this limit mustn't be refused once the line has spread out in it.
  (some(bytes), some(known)) = (loaded.limit, database.state().memory_limit) else return
  if bytes >= known { return }
  database.change(rules.no_caller(), (room, _) => room.set_memory_limit(bytes)) catch e {
    logging.error("the memory limit couldn't be saved", [("problem", "{e}")])
  }
}

// When a call was last refused for lack of memory.
pub locked port Refusals = LatestRefusal { record, has_any_within }

pub type LatestRefusal { at: MonotonicTime }

pub fn LatestRefusal.new() -> LatestRefusal { LatestRefusal { at: MonotonicTime.distant_past() } }

fn LatestRefusal.record(edit self) { @at = Clock.monotonic() }
fn LatestRefusal.has_any_within(self, span: Duration) -> Bool { Clock.monotonic() <= @at + span }
