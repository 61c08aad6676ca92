// The `timing` section of the config file.
import json { Json }
import ./units { Seconds }

pub data Timing is Json {
  check_in_seconds: Seconds = 15,
  grace_seconds: Seconds = 120,
  start_seconds: Seconds = 60,     // how long it may take to act on being admitted
  idle_seconds: Seconds = 900,     // how long a session lasts with no sign of life
  stall_seconds: Seconds = 3600,   // how long after a step call a check-in is still a sign of life
  quiet_seconds: Seconds? = none,  // how long a silent session keeps its reserved capacity
}
  where idle_seconds >= 2 * check_in_seconds + grace_seconds,
    "idle_seconds must cover two check-ins and the grace period",
    if quiet_seconds is some(quiet) { quiet >= 2 * check_in_seconds },
    "quiet_seconds must cover two check-ins"

// One late check-in doesn't make anyone absent.
pub fn Timing.presence_seconds(self) -> Int { 2 * @check_in_seconds }

// How many check-ins renew a session that hasn't begun. They stand for `start_seconds` of being
// connected. With no such limit, a forgotten tab could hold a session forever without using it.
pub fn Timing.max_reminders(self) -> Int { @start_seconds.ceil_div(@check_in_seconds) }
