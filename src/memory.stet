// All of the rules about the process's memory limit. The store refuses changes that add data once
// 75% of it is in use, or a little later for those that may use its reserve.
import error
import logging
import runtime
import settings
import server/rules
import server/saved_state { Tx }
import ./room { Room, database }
import ./steps { Step }
import ./timings { Timing }

const min_limit = 64 << 20

// With more than this in use, the rest is kept for those who are already in.
const max_percent_for_newcomers = 50

// The most that the line may come to with everyone back. What's left before the store refuses is
// for their sessions, and for the gaps that edits leave in its pages.
const max_line_percent = 60

// Versions that didn't save their limit could fill half of it with people who were away.
const max_old_line_percent = 66

// The store gives 507 for a full disk as well. With more than this in use, memory is to blame. It's
// under the store's 75, because some may have been freed since the refusal.
const max_percent_to_blame_disk = 70

fn limit() -> Int? { runtime.read(:memory_limit) }

// How much of the limit was in use at one moment.
pub type Usage { limit: Int?, percent: Int }

pub fn usage() -> Usage {
  (some(bytes), some(used)) = (limit(), runtime.read(:memory_long_lived))
    else return Usage { limit: none, percent: 0 }
  Usage { limit: bytes, percent: (100 * used).ceil_div(bytes) }
}

// Returns by how much the applicants' memory would grow if all who are away came back. A row and
// each of its index entries hold a copy of the ticket, which makes three for them and four for
// others.
fn percent_added_by_returns(room: Room) -> Int {
  away = room.bytes_per_copy(:away)
  if away == 0 { return 0 }

  others = room.bytes_per_copy(:waiting)
    + room.bytes_per_copy(:admitted)
    + Step.all.sum(step => room.bytes_per_copy(:applying(step)))
  100 * away / (3 * away + 4 * others)
}

fn Usage.with_everyone_back(self, room: Room) -> Int {
  @percent * (100 + percent_added_by_returns(room)) / 100
}

// Starting

pub fn check_minimum() {
  if limit() is some(bytes) and bytes < min_limit {
    fail settings.invalid("STET_MEMORY", "more memory is needed, at least {min_limit >> 20}M")
  }
}

// Whether everyone in a room that has just been loaded could reconnect.
fn Usage.has_room_for_everyone(self, room: Room) -> Bool {
  // What a line takes varies from one start to the next, so that alone mustn't rule its limit out.
  claim if room.memory_limit is some(known) and @limit is some(bytes) and bytes >= known { result }

  known = room.memory_limit else return @with_everyone_back(room) <= max_old_line_percent
  bytes = @limit else return true
  bytes >= known or @with_everyone_back(room) <= max_line_percent
}

// Call this before anything is saved or served, so that a refusal leaves the room as it was.
pub fn check_saved_line() {
  if not usage().has_room_for_everyone(database.state()) {
    fail settings.invalid(
      "STET_MEMORY",
      "more memory is needed for everyone saved to reconnect, such as the limit they joined under",
    )
  }
}

// Once a limit has been accepted, a restart under it mustn't be refused, though the line may have
// spread out in it by then.
pub fn save_limit_if_smaller() {
  (some(bytes), some(known)) = (usage().limit, database.state().memory_limit) else return
  if bytes >= known { return }
  database.change(rules.no_caller(), (room, _) => room.set_memory_limit(bytes)) catch e {
    logging.error("the memory limit couldn't be saved", [("problem", "{e}")])
  }
}

// Calls

pub fn Usage.has_room_for_newcomer(self, room: Room) -> Bool {
  @percent <= max_percent_for_newcomers and @with_everyone_back(room) <= max_line_percent
}

// The line has grown, so a smaller limit that was saved may no longer hold it.
pub fn Usage.save_limit_for_newcomer(self, edit room: Room) { room.set_memory_limit(@limit) }

// Timing a session's calls adds a few bytes to its row, for which the store might refuse them. The
// reserve is also for a full disk, so it isn't asked for while there's plenty of memory.
pub fn Usage.let_session_use_reserve(self, room: Room, ticket: Str, edit tx: Tx) {
  if @percent > max_percent_for_newcomers and room.has_session(ticket) { tx.allow_when_full() }
}

// When a call was last refused for lack of memory.
pub locked port Shortage = LatestShortage { record, was_within }

pub type LatestShortage { at: MonotonicTime }

pub fn LatestShortage.new() -> LatestShortage {
  LatestShortage { at: MonotonicTime.distant_past() }
}

fn LatestShortage.record(edit self) { @at = Clock.monotonic() }
fn LatestShortage.was_within(self, span: Duration) -> Bool { Clock.monotonic() <= @at + span }

pub fn note_failed_call(failure: error.Error) {
  if failure.status == 507 and usage().percent > max_percent_to_blame_disk { Shortage.record() }
}

// Rounds

// Time mustn't run against someone who is retrying a call that there's no memory for.
pub fn must_skip_round(timing: Timing) -> Bool {
  Shortage.was_within(Duration.from_seconds(timing.presence_seconds()))
}

// A change copies several of the store's pages for each row that it edits, which comes to about
// 20 KB with the longest tickets. Returns how many rows keep that to a few percent of the limit.
pub fn rows_per_change() -> Int? { limit().map(bytes => bytes / (512 << 10)) }
