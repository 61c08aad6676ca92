// Finds out whether the rounds are going on, and whether the worker can save. For that it tries
// once a second, since the rounds save nothing while the room is empty or paused.
import logging
import tasks
import server/http
import server/rules
import ./room { database }

pub locked port Health = Verdict { record_heartbeat, record_progress, record_failure, is_good }

pub type Verdict {
  last_heartbeat: MonotonicTime,
  last_progress: MonotonicTime,
  last_failure: MonotonicTime,
}

// How long each counts for. These leave time to report trouble, and recovery, within 5 seconds.
const heartbeat_life = 4s
const failure_life = 3s

// This leaves time to report within 10 seconds that the rounds have stopped.
const progress_life = 9s

// Opening the store counts as a heartbeat, and as a round.
pub fn Verdict.new() -> Verdict {
  now = Clock.monotonic()
  Verdict { last_heartbeat: now, last_progress: now, last_failure: MonotonicTime.distant_past() }
}

fn Verdict.record_heartbeat(edit self) { @last_heartbeat = Clock.monotonic() }
fn Verdict.record_progress(edit self) { @last_progress = Clock.monotonic() }
fn Verdict.record_failure(edit self) { @last_failure = Clock.monotonic() }

// A disk that hangs reports no failure, and one that's nearly full may still take a heartbeat.
fn Verdict.is_good(self) -> Bool {
  now = Clock.monotonic()
  now < @last_heartbeat + heartbeat_life
    and now < @last_progress + progress_life
    and now > @last_failure + failure_life
}

pub fn watch() {
  while not http.is_stopping() {
    http.finish_before_shutdown(save_heartbeat) catch e {
      Health.record_failure()
      logging.error("a heartbeat couldn't be saved", [("problem", "{e}")])
    }

    if tasks.sleep(1s) is not :woke { return }
  }
}

fn save_heartbeat() {
  database.change(rules.no_caller(), (room, _) => room.count_heartbeat())
  Health.record_heartbeat()
}
