// What the process's memory limit leaves room for. The store refuses changes that add data once
// 75% of it is in use, or a little later for those that may use its reserve.
import runtime
import settings
import ./room { Room }

const min_limit = 64 << 20

// The most that the line may come to with everyone back. What's left before the store refuses is
// for their sessions, and for the gaps that edits leave in its pages.
const max_line_percent = 60

fn limit() -> Int? { runtime.read(:memory_limit) }

pub fn check_minimum() {
  if limit() is some(bytes) and bytes < min_limit {
    fail settings.invalid("STET_MEMORY", "more memory is needed, at least {min_limit >> 20}M")
  }
}

// A change copies several of the store's pages for each row that it edits, which comes to about
// 20 KB with the longest tickets. Returns how many rows keep that to a few percent of the limit.
pub fn rows_per_change() -> Int? { limit().map(bytes => bytes / (512 << 10)) }

// How much of the limit was in use at one moment.
pub type Usage { percent: Int }

pub fn usage() -> Usage {
  (some(bytes), some(used)) = (limit(), runtime.read(:memory_long_lived))
    else return Usage { percent: 0 }
  Usage { percent: (100 * used).ceil_div(bytes) }
}

pub fn Usage.is_short(self) -> Bool { @percent > 50 }

fn Usage.with_everyone_back(self, room: Room) -> Int {
  @percent * (100 + room.percent_added_by_returns()) / 100
}

pub fn Usage.has_room_for_newcomer(self, room: Room) -> Bool {
  not @is_short() and @with_everyone_back(room) <= max_line_percent
}
